// Annotations sit beside the text and never in it, so nothing needs escaping, and the pieces of a
// text always add up to it.
import json { Json }

// A stretch of text, which is plain if it has no note.
pub data Piece<T> { text: Text, note: T? }

pub Piece<T: Json> is Json

// `start` and `end` are byte offsets.
pub data Span<T> { start: Int, end: Int, note: T }

// The text with its annotations removed.
pub spec fn joined<T>(pieces: [Piece<T>]) -> [u8] { pieces.flat_map(piece => piece.text.bytes) }

// A Span whose offsets can be any size.
pub spec data Placed<T> { start: Int, end: Int, note: T }

// Each note, and the bytes of the text that it's on.
pub spec fn placed<T>(pieces: [Piece<T>]) -> [Placed<T>] {
  claim every span in result {
    any piece in pieces { piece.note is some(note) and identical(span.note, note) }
  }

  last = pieces.last() else return []
  before = pieces[..pieces.size - 1]
  note = last.note else return placed(before)
  start = joined(before).size
  placed(before) + [Placed { start, end: start + last.text.size, note }]
}

pub spec fn as_placed<T>(spans: [Span<T>]) -> [Placed<T>] {
  spans.map(span => Placed { start: span.start, end: span.end, note: span.note })
}

// The spans have to be in order, and mustn't overlap.
pub fn cut<T>(text: Str, take spans: List<Span<T>>) -> List<Piece<T>> {
  claim joined(result) == text.bytes
  claim has_only_notes_of(result, old spans)
  claim identical(placed(result), as_placed(old spans))

  var pieces = List<Piece<T>>(), done = 0
  for at, span in take spans {
    invariant 0 <= done <= text.size and joined(pieces) == text.bytes[..done]
    invariant identical(placed(pieces), as_placed((old spans)[..at]))

    Span { start, end, note } = take span
    if done != start { pieces.push(Piece { text: text[done..start], note: none }) }
    pieces.push(Piece { text: text[start..end], note })
    done = end
  }

  if done < text.size { pieces.push(Piece { text: text[done..], note: none }) }
  pieces
}

spec fn has_only_notes_of<T>(pieces: [Piece<T>], spans: [Span<T>]) -> Bool {
  every piece in pieces {
    if piece.note is some(note) {
      any span in spans { identical(span.note, note) }
    }
  }
}

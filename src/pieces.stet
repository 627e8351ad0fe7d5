// Annotations sit beside the text and never in it, so nothing needs escaping, and the pieces of a
// text always add up to it.

// A stretch of text, which is plain if it has no note.
pub data Piece<T> { text: Text, note: T? }

// `start` and `end` are byte offsets.
pub data Span<T> { start: Int, end: Int, note: T }

// The text with its annotations removed.
pub spec fn joined<T>(pieces: [Piece<T>]) -> [u8] { pieces.flat_map(piece => piece.text.bytes) }

// The spans have to be in order, and mustn't overlap.
pub fn cut<T>(text: Str, take spans: List<Span<T>>) -> List<Piece<T>> {
  claim joined(result) == text.bytes
  claim has_only_notes_of(result, old spans)

  var pieces = List<Piece<T>>(), done = 0
  for span in take spans {
    invariant 0 <= done <= text.size and joined(pieces) == text.bytes[..done]

    Span { start, end, note } = take span
    if done != start { pieces.push(Piece { text: text[done..start], note: none }) }
    pieces.push(Piece { text: text[start..end], note })
    done = end
  }

  if done < text.size { pieces.push(Piece { text: text[done..], note: none }) }
  pieces
}

spec fn has_only_notes_of<T>(pieces: [Piece<T>], spans: [Span<T>]) -> Bool {
  every piece in pieces {
    if piece.note is some(note) {
      any span in spans { identical(span.note, note) }
    }
  }
}

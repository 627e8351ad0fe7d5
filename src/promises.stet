// The terms in which Document's claims say what its messages promise the editor.
import ./pieces { Piece, joined }
import ./protocol { Event, Outcome }
import ./targets { Note, is_in_scope }
import ./waitlist { Entry }

// The entries from `first` on are pieces of this paragraph, and each of its marks is one of them.
pub spec fn are_pieces_of(
  entries: [Entry],
  first: Int,
  paragraph: Int,
  pieces: [Piece<Note>],
) -> Bool {
  (every mark, entry in entries {
    if mark >= first {
      entry.paragraph == paragraph
        and pieces.get(entry.piece) is some(piece)
        and stands_for(piece, mark, entry)
    }
  })
    and every at, piece in pieces {
      if piece.note is some(:pending(mark)) {
        mark >= first and entries.get(mark) is some(entry) and entry.piece == at
      }
    }
}

spec fn stands_for(piece: Piece<Note>, mark: Int, entry: Entry) -> Bool {
  piece.text == entry.text and match piece.note {
    some(:pending(found)) => entry.is_marked and found == mark
    none => not entry.is_marked
    else => false
  }
}

// Each event is the settlement or the late link of one of the entries.
pub spec fn fit_their_entries(entries: [Entry], events: [Event]) -> Bool {
  every event in events {
    any mark, entry in entries { fits(event, mark, entry) }
  }
}

pub spec fn fits(event: Event, mark: Int, entry: Entry) -> Bool {
  match event {
    :settled(reply) => entry.is_marked
      and reply.mark == mark
      and can_replace(entry, reply.paragraph, reply.piece, reply.pieces)
      and has_outcome(reply.pieces, reply.outcome)
    :late_link(reply) => not entry.is_marked
      and can_replace(entry, reply.paragraph, reply.piece, reply.pieces)
      and has_outcome(reply.pieces, :link)
    else => false
  }
}

// The pieces go where the entry was, and have its text, no further marks, and only terms that
// apply there.
spec fn can_replace(entry: Entry, paragraph: Int, piece: Int, pieces: [Piece<Note>]) -> Bool {
  paragraph == entry.paragraph
    and piece == entry.piece
    and joined(pieces) == entry.text.bytes
    and every each in pieces {
      each.note is none | some(:link(_) | :fault(_)) and is_in_scope(each.note, entry.annex)
    }
}

spec fn has_outcome(pieces: [Piece<Note>], outcome: Outcome) -> Bool {
  has_fault = any piece in pieces { piece.note is some(:fault(_)) }
  match outcome {
    :fault => has_fault
    :link => not has_fault and any piece in pieces { piece.note is some(:link(_)) }
  }
}

part of document

proof fn has_no_notes(paragraph: Int, pieces: [Piece<Note>]) {
  require every piece in pieces { recorded(paragraph, piece.note).is_empty() }
  claim notes_in(paragraph, pieces).is_empty()

  if not pieces.is_empty() { has_no_notes(paragraph, pieces[..pieces.size - 1]) }
}

// The pieces that define an annex are just those that were scanned as its heading.
proof fn only_its_heading_defines_an_annex(
  scanned: [Piece<Found>],
  pieces: [Piece<Note>],
  annex: Text?,
  resolver: Resolver,
) {
  require pieces.size == scanned.size
  require every at, piece in pieces { is_note_for(scanned[at].note, piece.note, resolver) }
  require if annex is some(name) {
    any piece in scanned {
      piece.note is some(:declaration(:annex(found))) and found == name
    }
  } else {
    every piece in scanned { piece.note is not some(:declaration(:annex(_))) }
  }

  claim if annex is some(name) {
    any piece in pieces {
      piece.note is some(:defines(target)) and target.kind is :annex and target.name.value == name
    }
  } else {
    every piece in pieces {
      piece.note is not some(:defines(Target { kind: :annex, .. }))
    }
  }
}

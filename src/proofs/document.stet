part of document

proof fn has_no_notes(paragraph: Int, pieces: [Piece<Note>]) {
  require every piece in pieces { recorded(paragraph, piece.note).is_empty() }
  claim notes_in(paragraph, pieces).is_empty()

  if not pieces.is_empty() { has_no_notes(paragraph, pieces[..pieces.size - 1]) }
}

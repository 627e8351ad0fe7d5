// One contract, as far as it has arrived.
import ./protocol { Draft, Event, Paragraph, Piece, Report }

pub unique type Document { paragraphs: Int = 0 }

pub fn Document.new() -> Document { Document {} }

pub fn Document.add(edit self, draft: Draft) -> List<Event> {
  @paragraphs += 1
  [:paragraph(Paragraph { paragraph: @paragraphs, pieces: [Piece { text: draft.text }] })]
}

pub fn Document.close(take self) -> List<Event> { [:report(Report { paragraphs: @paragraphs })] }

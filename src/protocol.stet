// What the editor and the server say to each other. Each message is one line of JSON.
import json { Json }

pub type Request = paragraph(Draft) | close
pub Request is Json { tag = :member("type") }

// A paragraph as the editor sends it.
pub data Draft { text: Text }

pub type Event = paragraph(Paragraph) | error(Problem) | report(Report)
pub Event is Json { tag = :member("type") }

// A paragraph as it's returned. The first one's `paragraph` is 1.
pub data Paragraph { paragraph: Int, pieces: List<Piece> }

// A stretch of a paragraph's text.
pub data Piece { text: Text }

// Why a document is being closed before the editor asked for that.
pub data Problem { message: Text }

// The last message about a document.
pub data Report { paragraphs: Int }

pub fn encode(events: [Event]) -> Text {
  var lines = ""
  for event in events { lines.add("{json.encode(event)}\n") }
  lines
}

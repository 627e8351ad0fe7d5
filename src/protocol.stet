// What the editor and the server say to each other. Each message is one line of JSON.
import json { Json }
import ./pieces { Piece }
import ./targets { Kind, Note }

pub type Request = known(Known) | paragraph(Draft) | close
pub Request is Json { tag = :member("type") }

// Names that need no definition, or the terms that another document, the `source`, defines.
pub data Known { names: List<Text>, source: SourceName? = none }

pub type SourceName = Text where not it.is_empty(), "can't be empty"

// A paragraph as the editor sends it. A listing is a line in a table of contents or the like. A
// heading starts the annex or the clause that it opens with, unless it's also a listing.
pub data Draft { text: Text, listing: Bool = false, heading: Bool = false }

pub type Event =
  | known(KnownReply)
  | paragraph(Paragraph)
  | settled(Settlement)
  | late_link(LateLink)
  | error(Problem)
  | report(Report)

pub Event is Json { tag = :member("type") }

// `ignored` are the names that would be unusable as terms.
pub data KnownReply { ignored: List<Text> }

// A paragraph as it's returned. The first one's `paragraph` is 1.
pub data Paragraph { paragraph: Int, pieces: List<Piece<Note>> }

// `pieces` take the place of the piece that had the mark.
pub data Settlement {
  mark: Int,
  outcome: Outcome,
  paragraph: Int,
  piece: Int,
  pieces: List<Piece<Note>>,
}

pub type Outcome = link | fault

// `pieces` take the place of a plain piece, which turned out to use a term.
pub data LateLink { paragraph: Int, piece: Int, pieces: List<Piece<Note>> }

// Why a document is being closed before the editor asked for that.
pub data Problem { message: Text }

// The last message about a document.
pub data Report {
  paragraphs: Int,
  missing: List<Finding>,
  repeated: List<Finding>,
  unused: List<Finding>,
  unusable: List<Finding>,  // definitions whose uses couldn't be recognized, and broken pointers
}

// `annex` is the part that the paragraphs are in, or none for the body. `source` is the other
// document whose term they define again.
pub data Finding {
  kind: Kind,
  name: Text,
  annex: Text?,
  source: Text? = none,
  paragraphs: List<Int>,
}

pub fn encode(events: [Event]) -> Text {
  var lines = ""
  for event in events { lines.add("{json.encode(event)}\n") }
  lines
}

// How many of these pieces have this pending mark.
pub spec fn times_marked(pieces: [Piece<Note>], mark: Int) -> Int {
  pieces.count(piece => piece.note is some(:pending(found)) and found == mark)
}

pub spec fn times_settled(events: [Event], mark: Int) -> Int {
  events.count(event => event is :settled(settlement) and settlement.mark == mark)
}

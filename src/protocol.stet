// What the editor and the server say to each other. Each message is one line of JSON.
import json { Json }
import ./pieces { Piece }
import ./targets { Kind, Note }

pub type Request = known(Known) | paragraph(Draft) | close
pub Request is Json { tag = :member("type") }

// Names that need no definition, or the terms that another document, the `source`, defines.
pub data Known { names: List<Text>, source: SourceName? = none }

pub type SourceName = Text where not it.is_empty(), "can't be empty"

// A paragraph as the editor sends it. A listing is a line in a table of contents or the like. A
// heading starts the annex or the clause that it opens with, unless it's also a listing.
pub data Draft { text: Text, listing: Bool = false, heading: Bool = false }

pub type Event =
  | known(KnownReply)
  | paragraph(Paragraph)
  | settled(Settlement)
  | late_link(LateLink)
  | error(Problem)
  | report(Report)

pub Event is Json { tag = :member("type") }

// `ignored` are the names that would be unusable as terms.
pub data KnownReply { ignored: List<Text> }

// A paragraph as it's returned. The first one's `paragraph` is 1.
pub data Paragraph { paragraph: Int, pieces: List<Piece<Note>> }

// `pieces` take the place of the piece that had the mark.
pub data Settlement {
  mark: Int,
  outcome: Outcome,
  paragraph: Int,
  piece: Int,
  pieces: List<Piece<Note>>,
}

pub type Outcome = link | fault

// `pieces` take the place of a plain piece, which turned out to use a term.
pub data LateLink { paragraph: Int, piece: Int, pieces: List<Piece<Note>> }

// Why a document is being closed before the editor asked for that.
pub data Problem { message: Text }

// The last message about a document.
pub data Report {
  paragraphs: Int,
  missing: List<Finding>,
  repeated: List<Finding>,
  unused: List<Finding>,
  unusable: List<Finding>,  // definitions whose uses couldn't be recognized, and broken pointers
}

// `annex` is the part that the paragraphs are in, or none for the body. `source` is the other
// document whose term they define again.
pub data Finding is Json {
  kind: Kind,
  name: Text,
  annex: Text?,
  source: Frozen<Text>? = none,
  paragraphs: List<Int>,
}

pub fn encode(event: Event) -> Text { "{json.encode(event)}\n" }

// Passes on the same line in fragments. Each of its links and findings may repeat a long source, so
// the whole needn't fit in memory.
pub fn encode_in_fragments<E>(event: Event, write: fn(Str) fails E) fails E {
  match event {
    :settled(reply) =>
      fill_lists(:settled(Settlement { ..reply, pieces: [] }), [reply.pieces[..]], write)
    :late_link(reply) =>
      fill_lists(:late_link(LateLink { ..reply, pieces: [] }), [reply.pieces[..]], write)
    :report(Report { paragraphs, missing, repeated, unused, unusable }) => fill_lists(
      :report(Report { paragraphs, missing: [], repeated: [], unused: [], unusable: [] }),
      [missing[..], repeated[..], unused[..], unusable[..]],
      write,
    )
    :known(_) | :paragraph(_) | :error(_) => write(encode(event))
  }
}

// Writes `frame`, which holds no text, with `lists` in the place of its empty ones.
fn fill_lists<T: Json, E>(frame: Event, lists: [[T]], write: fn(Str) fails E) fails E {
  line = encode(frame)
  var rest = line[..]
  for items in lists {
    opening = rest.find('[') else panic("the frame has each list")
    write(rest[..opening + 1])
    rest = rest[opening + 1..]
    for at, item in items {
      if at > 0 { write(",") }
      write(json.encode(item))
    }
  }

  write(rest)
}

// How many of these pieces have this pending mark.
pub spec fn times_marked(pieces: [Piece<Note>], mark: Int) -> Int {
  pieces.count(piece => piece.note is some(:pending(found)) and found == mark)
}

pub spec fn times_settled(events: [Event], mark: Int) -> Int {
  events.count(event => event is :settled(settlement) and settlement.mark == mark)
}

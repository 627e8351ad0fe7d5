// Plays the editor: it applies the server's events to its copy of the contract, and checks the
// protocol's promises as it does.
import ./document { Document }
import ./model { Given, Line, Message }
import ./pieces { Piece }
import ./protocol { Draft, Event, Finding, Known, Report, Request }
import ./targets { Note, Target }

pub data Editor {
  // For each paragraph and each piece that it came with, what now stands there.
  paragraphs: List<List<List<Piece<Note>>>> = [],
  marks: Set<Int> = Set(),
  replaced: Set<(Int, Int)> = Set(),
  report: Report? = none,
}

pub fn Editor.apply(edit self, events: [Event]) {
  for event in events {
    expect @report is none
    match event {
      :known(_) => {}
      :paragraph(reply) => {
        @paragraphs.push(reply.pieces.map(piece => List.filled(1, piece)))
        expect reply.paragraph == @paragraphs.size
        for piece in reply.pieces {
          if piece.note is some(:pending(mark)) { expect @marks.add(mark) }
        }
      }
      :settled(reply) => {
        expect @replace(reply.paragraph, reply.piece, reply.pieces) == :pending(reply.mark)
        expect reply.pieces.any(piece => piece.note is some(:link(_) | :fault(_)))
        expect (reply.outcome is :fault) == has_fault(reply.pieces)
      }
      :late_link(reply) => {
        expect @replace(reply.paragraph, reply.piece, reply.pieces) is none
        expect not has_fault(reply.pieces)
      }
      :error(_) => {}
      :report(report) => {
        for at in 0..@paragraphs.size {
          expect not @pieces(at).any(piece => piece.note is some(:pending(_)))
        }

        @report = report
      }
    }
  }
}

fn has_fault(pieces: [Piece<Note>]) -> Bool { pieces.any(piece => piece.note is some(:fault(_))) }

// Returns the note that was there.
fn Editor.replace(edit self, paragraph: Int, piece: Int, pieces: [Piece<Note>]) -> Note? {
  expect @replaced.add((paragraph, piece))
  before = replace(edit @paragraphs[paragraph - 1][piece], pieces)
  expect text_of(pieces) == before[0].text
  before[0].note
}

pub fn Editor.pieces(self, at: Int) -> List<Piece<Note>> {
  @paragraphs[at].flat_map(pieces => pieces)
}

// The paragraphs, with each link as `[text>paragraph]`, each pending mark as `[text?]`, and each
// fault as `[text!]`. A link to what's known has its source, or "name", for a paragraph.
pub fn Editor.shown(self) -> List<Text> {
  List.filled_by(@paragraphs.size, at => @pieces(at).map(show).join(""))
}

fn show(piece: Piece<Note>) -> Text {
  match piece.note {
    some(:link(target)) => "[{piece.text}>{destination(target)}]"
    some(:pending(_)) => "[{piece.text}?]"
    some(:fault(_)) => "[{piece.text}!]"
    some(:defines(_)) | none => piece.text
  }
}

fn destination(target: Target) -> Text {
  if target.paragraph is some(paragraph) { "{paragraph}" } else { target.source?.value else "name" }
}

// Each link's paragraph and target, in order, such as "3 to term Fee in Annex A".
pub fn Editor.links(self) -> List<Text> {
  var links = List<Text>()
  for at in 0..@paragraphs.size {
    for piece in @pieces(at) {
      some(:link(target)) = piece.note else continue
      links.push("{at + 1} to {target.kind.name} {target.name.value}{home(target)}")
    }
  }

  links
}

fn home(target: Target) -> Text {
  part = if target.paragraph is none and target.annex is none {
    ""
  } else {
    " in {target.annex else "the body"}"
  }

  if target.source is some(source) { "{part} from {source.value}" } else { part }
}

// The report, with a line for each finding, such as "missing term Fee in Annex A [2, 3]".
pub fn Editor.findings(self) -> List<Text> {
  report = @report else panic("the document is still open")
  lines("missing", report.missing)
    + lines("repeated", report.repeated)
    + lines("unused", report.unused)
    + lines("unusable", report.unusable)
}

fn lines(list: Str, findings: [Finding]) -> List<Text> {
  findings.map(finding => {
    part = finding.annex else "the body"
    from = if finding.source is some(source) { " from {source.value}" } else { "" }
    "{list} {finding.kind.name} {finding.name} in {part}{from} {finding.paragraphs}"
  })
}

fn text_of(pieces: [Piece<Note>]) -> Text { pieces.map(piece => piece.text).join("") }

// Compares a closed document with what the model gives for its lines and all that was known.
pub fn Editor.expect_as_modeled(self, lines: [Line], known: [Given]) {
  expected = model.expected(lines, known, is_closed: true)
  expect @shown() == expected.shown
  expect @links() == expected.links
  expect @findings().sorted() == expected.findings.sorted()
}

pub fn message_for(given: Given) -> Known {
  source = given.source else return Known { names: [given.name()] }
  Known { names: [given.name()], source: source.name }
}

pub fn as_request(message: Message) -> Request {
  match message {
    :known(given) => :known(message_for(given))
    :line(line) => :paragraph(Draft { text: line.text(), heading: line.is_flagged() })
  }
}

// Returns the editor while the document is still open, and after it has closed.
pub fn stream(texts: [Str], known: [Known] = []) -> (Editor, Editor) {
  stream_drafts(texts.map(text => Draft { text }), known)
}

pub fn stream_drafts(drafts: [Draft], known: [Known] = []) -> (Editor, Editor) {
  stream_requests(
    known.map(each => Request.known(each)) + drafts.map(each => Request.paragraph(each))
  )
}

// Fails if what's known is refused.
pub fn stream_requests(requests: [Request]) -> (Editor, Editor) {
  var contract = Document(), open = Editor {}, texts = List<Text>()
  for request in requests {
    match request {
      :known(known) => open.apply([:known(contract.add_known(known))])
      :paragraph(draft) => {
        (paragraph, settled) = contract.add(draft)
        open.apply([:paragraph(paragraph)] + settled)
        texts.push(draft.text)
      }
      :close => break
    }
  }

  var closed = copy open
  closed.apply(contract.close())
  expect closed.report?.paragraphs == texts.size
  for at, text in texts { expect text_of(closed.pieces(at)) == text }
  (open, closed)
}

// The messages have " / " between them. Each is a paragraph, or what's known, which is written
// "Names: A, B" or "Source Lease: A, B".
pub fn stream_messages(messages: Str) -> (Editor, Editor) {
  stream_requests(messages.split_text(" / ").map(request_for))
}

pub fn after_close(messages: Str) -> Editor { stream_messages(messages).1 }

pub fn findings_of(messages: Str) -> List<Text> { after_close(messages).findings() }

fn request_for(message: Str) -> Request {
  if message.strip_prefix("Names: ") is some(list) { return :known(names(list)) }
  if message.strip_prefix("Source ") is some(rest) and rest.cut_text(": ") is (source, some(list)) {
    return :known(Known { ..names(list), source })
  }

  :paragraph(Draft { text: message })
}

pub fn names(list: Str) -> Known { Known { names: list.split_text(", ").map(name => "{name}") } }

// One contract, as far as it has arrived. This decides when each mention is settled.
import ./definitions { Form }
import ./findings { Findings }
import ./outline
import ./pieces { Piece }
import ./protocol { Draft, Event, LateLink, Outcome, Paragraph, Settlement }
import ./resolver { Resolver }
import ./scanner { Found, Mention, Scanner }
import ./targets { Note, Target }
import ./waitlist { Entry, Waitlist }

// A quota on memory, which a real contract of the largest size doesn't reach.
const max_items = 250_000

pub unique type Document {
  paragraphs: Int = 0,
  items: Int = 0,  // the references and the words of phrases that have had to wait
  scanner: Scanner = Scanner(),
  resolver: Resolver = Resolver {},
  waitlist: Waitlist = Waitlist(),
  findings: Findings = Findings(),
}

pub fn Document.new() -> Document { Document {} }

pub fn Document.is_full(self) -> Bool { @items + @findings.target_count() >= max_items }

// Returns the annotated paragraph, followed by whatever it settles.
pub fn Document.add(edit self, draft: Draft) -> List<Event> {
  @paragraphs += 1
  var pieces = List<Piece<Note>>(), settled = List<Event>()
  for at, found in @scanner.scan(draft.text, draft.listing) {
    pieces.push(Piece { text: found.text, note: @annotate(at, found, edit settled) })
  }

  [:paragraph(Paragraph { paragraph: @paragraphs, pieces })] + settled
}

// Settles all that's left, and ends with the report.
pub fn Document.close(take self) -> List<Event> {
  var events = List<Event>()
  for mark in 0..@waitlist.entries.size { @settle(mark, edit events) }
  events.push(:report(@findings.report(@paragraphs)))
  events
}

fn Document.annotate(edit self, at: Int, piece: Piece<Found>, edit settled: List<Event>) -> Note? {
  var ready = List<Int>()
  target = match try piece.note {
    :mention(mention) => return @link_or_wait(at, piece.text, mention)
    :unusable(name) => {
      @findings.add_unusable(name, @resolver.glossary.annex, @paragraphs)
      return none
    }
    :definition(name, stems, form) => @define_term(name, stems, form, edit ready)
    :clauses(numbers, form) => @start_clauses(numbers, form, edit ready)
    :annex(name) => {
      // This has to come first, while the ending part's definitions still apply.
      @settle_each(@waitlist.end_part(), edit settled)
      @start_annex(name, edit ready)
    }
  }

  @settle_each(ready, edit settled)
  :defines(target)
}

fn Document.link_or_wait(edit self, piece: Int, text: Str, mention: Mention) -> Note? {
  annex = @resolver.glossary.annex
  if @resolver.find_certain(mention) is some(target) {
    @findings.add_note(:link(target), annex, @paragraphs)
    return :link(target)
  }

  @items += if mention is :phrase(phrase) { phrase.words.size } else { 1 }
  is_marked = if mention is :phrase(phrase) { phrase.needs_term() } else { true }
  mark = @waitlist.add(Entry { paragraph: @paragraphs, piece, annex, text, mention, is_marked })
  if is_marked { :pending(mark) } else { none }
}

// This and the next two add to `ready` the marks that were waiting for the new target.
fn Document.define_term(
  edit self,
  name: Str,
  stems: [Text],
  form: Form,
  edit ready: List<Int>,
) -> Target {
  target = @resolver.glossary.define(stems, name, @paragraphs)
  @findings.add_declaration(target, name, form, @paragraphs)
  ready.append(@waitlist.take_awaiting(:term(stems)))
  target
}

fn Document.start_annex(edit self, name: Str, edit ready: List<Int>) -> Target {
  @resolver.glossary.start_annex(name)
  target = @resolver.outline.start_annex(name, @paragraphs)
  @findings.add_declaration(target, name, :full, @paragraphs)
  ready.append(@waitlist.take_awaiting(:place(:annex(name))))
  target
}

fn Document.start_clause(edit self, number: Str, form: Form, edit ready: List<Int>) -> Target {
  target = @resolver.outline.add_clause(number, @paragraphs)
  @findings.add_declaration(target, number, form, @paragraphs)
  for reference in @resolver.outline.references_to(number) {
    ready.append(@waitlist.take_awaiting(:place(reference)))
  }

  target
}

// Starts all of a heading's clauses, and returns the innermost.
fn Document.start_clauses(edit self, numbers: [Text], form: Form, edit ready: List<Int>) -> Target {
  for number in outline.enclosing_clauses(numbers[0]) {
    _ = @start_clause(number, :supporting, edit ready)
  }

  last = numbers.size - 1
  for number in numbers[..last] { _ = @start_clause(number, form, edit ready) }
  @start_clause(numbers[last], form, edit ready)
}

fn Document.settle_each(edit self, marks: [Int], edit events: List<Event>) {
  for mark in marks { @settle(mark, edit events) }
}

// Does nothing if the entry has been settled already.
fn Document.settle(edit self, mark: Int, edit events: List<Event>) {
  if not @waitlist.close(mark) { return }

  Entry { paragraph, piece, annex, text, mention, is_marked } = @waitlist.entries[mark]
  pieces = @resolver.resolve(text, mention)
  for each in pieces {
    @findings.add_note(each.note else continue, annex, paragraph)
  }

  if is_marked {
    events.push(:settled(Settlement {
      mark,
      outcome: outcome_of(pieces),
      paragraph,
      piece,
      pieces,
    }))
  } else if pieces.any(each => each.note is not none) {
    events.push(:late_link(LateLink { paragraph, piece, pieces }))
  }
}

// A phrase may have several terms, and is a fault if any of them is missing.
fn outcome_of(pieces: [Piece<Note>]) -> Outcome {
  if pieces.any(piece => piece.note is some(:fault(_))) { :fault } else { :link }
}

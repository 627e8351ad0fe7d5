// One contract, as far as it has arrived. This decides when each mention is settled.
import ./outline
import ./pieces { Piece }
import ./protocol { Draft, Event, LateLink, Outcome, Paragraph, Report, Settlement }
import ./resolver { Resolver }
import ./scanner { Found, Mention, Scanner }
import ./targets { Note, Target }
import ./waitlist { Entry, Waitlist }

pub unique type Document {
  paragraphs: Int = 0,
  scanner: Scanner = Scanner(),
  resolver: Resolver = Resolver {},
  waitlist: Waitlist = Waitlist(),
}

pub fn Document.new() -> Document { Document {} }

// Returns the annotated paragraph, followed by whatever it settles.
pub fn Document.add(edit self, draft: Draft) -> List<Event> {
  @paragraphs += 1
  var pieces = List<Piece<Note>>(), settled = List<Event>()
  for at, found in @scanner.scan(draft.text, draft.listing) {
    pieces.push(Piece { text: found.text, note: @annotate(at, found, edit settled) })
  }

  [:paragraph(Paragraph { paragraph: @paragraphs, pieces })] + settled
}

// Settles all that's left, and ends with the report.
pub fn Document.close(take self) -> List<Event> {
  var events = List<Event>()
  for mark in 0..@waitlist.entries.size { @settle(mark, edit events) }
  events.push(:report(Report { paragraphs: @paragraphs }))
  events
}

fn Document.annotate(edit self, at: Int, piece: Piece<Found>, edit settled: List<Event>) -> Note? {
  var ready = List<Int>()
  target = match try piece.note {
    :mention(mention) => return @link_or_wait(at, piece.text, mention)
    :unusable(_) => return none
    :definition(name, stems, _) => @define_term(name, stems, edit ready)
    :clauses(numbers, _) => @start_clauses(numbers, edit ready)
    :annex(name) => {
      // This has to come first, while the ending part's definitions still apply.
      @settle_each(@waitlist.end_part(), edit settled)
      @start_annex(name, edit ready)
    }
  }

  @settle_each(ready, edit settled)
  :defines(target)
}

fn Document.link_or_wait(edit self, piece: Int, text: Str, mention: Mention) -> Note? {
  if @resolver.find_certain(mention) is some(target) { return :link(target) }

  is_marked = if mention is :phrase(phrase) { phrase.needs_term() } else { true }
  annex = @resolver.glossary.annex
  mark = @waitlist.add(Entry { paragraph: @paragraphs, piece, annex, text, mention, is_marked })
  if is_marked { :pending(mark) } else { none }
}

// This and the next two add to `ready` the marks that were waiting for the new target.
fn Document.define_term(edit self, name: Str, stems: [Text], edit ready: List<Int>) -> Target {
  ready.append(@waitlist.take_awaiting(:term(stems)))
  @resolver.glossary.define(stems, name, @paragraphs)
}

fn Document.start_annex(edit self, name: Str, edit ready: List<Int>) -> Target {
  ready.append(@waitlist.take_awaiting(:place(:annex(name))))
  @resolver.glossary.start_annex(name)
  @resolver.outline.start_annex(name, @paragraphs)
}

// Returns the innermost.
fn Document.start_clauses(edit self, numbers: [Text], edit ready: List<Int>) -> Target {
  var innermost: Target? = none
  for number in outline.enclosing_clauses(numbers[0]) + numbers {
    innermost = @resolver.outline.add_clause(number, @paragraphs)
    for reference in @resolver.outline.references_to(number) {
      ready.append(@waitlist.take_awaiting(:place(reference)))
    }
  }

  innermost else panic("a heading has a number")
}

fn Document.settle_each(edit self, marks: [Int], edit events: List<Event>) {
  for mark in marks { @settle(mark, edit events) }
}

// Does nothing if the entry has been settled already.
fn Document.settle(edit self, mark: Int, edit events: List<Event>) {
  if not @waitlist.close(mark) { return }

  Entry { paragraph, piece, text, mention, is_marked, .. } = @waitlist.entries[mark]
  pieces = @resolver.resolve(text, mention)
  if is_marked {
    events.push(:settled(Settlement {
      mark,
      outcome: outcome_of(pieces),
      paragraph,
      piece,
      pieces,
    }))
  } else if pieces.any(each => each.note is not none) {
    events.push(:late_link(LateLink { paragraph, piece, pieces }))
  }
}

// A phrase may have several terms, and is a fault if any of them is missing.
fn outcome_of(pieces: [Piece<Note>]) -> Outcome {
  if pieces.any(piece => piece.note is some(:fault(_))) { :fault } else { :link }
}

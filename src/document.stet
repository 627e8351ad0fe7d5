// One contract, as far as it has arrived. This decides when each mention is settled.
// promises.stet has the words that its claims use, and proofs/document.stet has its lemmas.
part promises, proofs/document

import ./definitions { Form, Meaning }
import ./ended { Ended }
import ./findings { Findings, Sent, is_report_of, names_just, recorded }
import ./glossary { Glossary }
import ./lists { Series, main_series }
import ./meanings { Meanings }
import ./outline
import ./pieces { Piece, joined }
import ./protocol {
  Draft, Event, Known, KnownReply, LateLink, Outcome, Paragraph, Problem, Settlement, times_marked,
  times_settled,
}
import ./resolver { Resolver, only_links_to }
import ./scanner { Clause, Declaration, Found, Mention, Scanner }
import ./targets { Note, Part, Target, body, is_in_scope }
import ./waitlist { Entry, Waitlist }

// A quota on memory, which a real contract of the largest size doesn't reach.
const max_items = 250_000

pub unique type Document {
  paragraphs: Int = 0,
  items: Int = 0,  // what's known, and the references and the words that have had to wait
  scanner: Scanner = Scanner(),
  resolver: Resolver = Resolver {},
  waitlist: Waitlist = Waitlist(),
  ended: Ended = Ended(),
  findings: Findings = Findings(),
  meanings: Meanings = Meanings(),

  // The part that each paragraph is in. Paragraphs count from 1, so the first item is a filler.
  parts: ProofOnly<List<Part>> = proof_only([body]),
}
  claim @parts.size == @paragraphs + 1 and @paragraphs >= 0
  claim @parts[@paragraphs].annex == @resolver.glossary.annex == @resolver.outline.annex
  claim @parts[@paragraphs].heading <= @paragraphs
  claim @parts[@paragraphs].annex is not none or @parts[@paragraphs] == body
  claim every _, target in @resolver.glossary.own { target.is_in(@parts[@paragraphs], @parts) }
  claim every _, target in @resolver.glossary.inherited { target.is_in(body, @parts) }

  // Only the current part's mentions are waiting, apart from those that name an annex, so none can
  // be matched with another part's terms or clauses.
  claim every mark, entry in @waitlist.entries {
    if @waitlist.waits_in_part(mark) {
      mark >= @waitlist.part_start
        and @parts.get(entry.paragraph) == @parts[@paragraphs]
        and entry.annex == @resolver.glossary.annex
    }
  }

  // Only words that had no mark are left plain.
  claim every mark in @ended.plain {
    @waitlist.entries.get(mark) is some(entry) and not entry.is_marked
  }

pub fn Document.new() -> Document {
  claim every mark: Int { result.waitlist.owed(mark) == 0 }
  claim result.findings.notes.is_empty() and result.paragraphs == 0 and result.parts == [body]
  claim result.findings.in_full.is_empty() and result.resolver.glossary.known.is_empty()

  Document {}
}

pub fn Document.is_full(self) -> Bool {
  @items + @findings.item_count() + @meanings.pointer_count() >= max_items
}

// The mentions that are still waiting will be settled with these names too. It fails, and adds none
// of them, if one would change how a part that has ended was settled.
pub fn Document.add_known(edit self, known: Known) -> KnownReply {
  claim fails == any name in known.names {
    scanner.stems_of_name(name) is some(stems)
      and (old @ended).would_change(stems, known.source is not none)
  }

  claim if fails { identical(@resolver, old @resolver) }
  claim @ended.keeps_records_of(old @ended)

  // Nothing known replaces a definition, or changes which of them would repeat a source's term.
  claim identical(@resolver.glossary.own, old @resolver.glossary.own)
    and identical(@resolver.glossary.inherited, old @resolver.glossary.inherited)
    and identical(@findings, old @findings)

  var usable = List<(Str, List<Text>)>(), ignored = List<Text>()
  for name in known.names {
    stems = scanner.stems_of_name(name) else {
      ignored.push(name)
      continue
    }

    if @ended.is_too_late_for(stems, known.source is not none) {
      fail Problem {
        message: "bad request: \"{name}\" had to be known before a part that uses it ended",
      }
    }

    usable.push((name, stems))
  }

  source = known.source.map(name => Frozen.of<Text>(name))
  for (name, stems) in usable { @resolver.glossary.add_known(stems, name, source) }
  @items += usable.size
  KnownReply { ignored }
}

// Returns the annotated paragraph, and whatever it settles.
pub fn Document.add(edit self, draft: Draft) -> (Paragraph, List<Event>) {
  // Removing the annotations gives back the paragraph, which has the next number.
  claim joined(result.0.pieces) == draft.text.bytes
  claim result.0.paragraph == @paragraphs == old @paragraphs + 1

  claim @keeps_pieces_in_place(old self, result.0, result.1)
  claim @keeps_terms_to_their_parts(old self, result.0, result.1)
  claim @settles_just_what_is_due(old self, result.1)
  claim @records_ended_phrases(old self)
  claim @carries_terms_over(old self)
  claim @takes_no_link_back(old self)
  claim @records_sent_notes(old self, result.0, result.1)
  claim @settles_each_mark_once(old self, result.0, result.1)
  claim last Scanner.scan(_, _, _, _) returned found
    and @records_repeats_of_sources(old self, found)

  scanned = @scanner.scan(draft.text, draft.listing, draft.heading)
  annex = scanner.annex_started_by(scanned)

  // This has to come first, while the ending part's definitions still apply.
  due: List<Int> = if annex is none { [] } else { @waitlist.due_at_end_of_part() }
  @record_phrases(due)
  var settled = @settle_each(due)

  @start_paragraph(annex)
  var ready = List<Int>()
  pieces = @annotate(scanned, edit ready)
  proof only_its_heading_defines_an_annex(scanned, pieces, annex, @resolver)
  settled.append(@settle_each(ready))
  (Paragraph { paragraph: @paragraphs, pieces }, settled)
}

// Settles all that's left, and ends with the report.
pub fn Document.close(take self) -> List<Event> {
  claim every mark: Int { times_settled(result, mark) == (old @waitlist).owed(mark) }
  claim keep_to_scope(result, old @parts)
  claim result.last() is some(:report(report)) and report.paragraphs == old @paragraphs
  claim result.size > 0 and fit_their_entries(old @waitlist.entries, result[..result.size - 1])

  // Each mention gets the links and faults that it should, by all that has been defined.
  claim every event in result[..result.size - 1] {
    (old self).is_due(event, :end_of_document) or (old self).links_plain_words(event)
  }

  claim (old self).leaves_no_plain_name(result)
  claim (old self).leaves_no_term_unlinked(result, :end_of_document)

  // What's missing and unused agrees with all the notes that the editor has been sent, and with
  // what each term relies on.
  claim result.last() is some(:report(report))
    and is_report_of(
      report,
      old @findings.notes + notes_in_events(result),
      (old @meanings).follow(old @resolver.outline).relies_on,
    )

  // It names each source's term that the body defines in full, whichever came first, and gives a
  // source for no other.
  claim result.last() is some(:report(report))
    and names_just(report.repeated, old @findings.in_full, old @resolver.glossary.known)

  // Besides the names that can't be terms, what's unusable is just the broken pointers.
  claim result.last() is some(:report(report))
    and is_permutation(
      report.unusable,
      (old @meanings).follow(old @resolver.outline).broken + old @findings.unusable,
    )

  var events = @settle_each(List.filled_by(@waitlist.entries.size, mark => Int(mark)))
  events.append(@link_plain_words())
  followed = @meanings.follow(@resolver.outline)
  events.push(:report(@findings.report(@paragraphs, followed, @resolver.glossary.known)))
  events
}

// Links the words that their part left plain to what's become known since. No definition of the
// contract's matched them then, and a later annex's doesn't apply to them.
fn Document.link_plain_words(edit self) -> List<Event> {
  claim every event in result { (old self).links_plain_words(event) }
  claim (old self).leaves_no_plain_name(result)
  claim notes_in_events(result).is_empty() and keep_to_scope(result, @parts)
  claim every mark: Int { times_settled(result, mark) == 0 }
  claim identical(@resolver.glossary.known, old @resolver.glossary.known)

  @resolver.glossary.forget_definitions()
  var events = List<Event>()
  for at, mark in @ended.plain {
    invariant notes_in_events(events).is_empty()
    invariant every done in @ended.plain[..at] { (old self).is_linked_if_known(done, events) }

    Entry { paragraph, piece, text, mention, .. } = @waitlist.entries[mark]
    pieces = @resolver.resolve(text, mention)
    prove every each in pieces { recorded(paragraph, each.note).is_empty() }
    proof has_no_notes(paragraph, pieces)
    if pieces.any(each => each.note is not none) {
      events.push(:late_link(LateLink { paragraph, piece, pieces }))
    }
  }

  events
}

// `marks` are about to be settled because their part is ending.
fn Document.record_phrases(edit self, marks: [Int]) {
  claim @ended.keeps_records_of(old @ended)
  claim every mark in marks { (old self).is_recorded_in(@ended, mark) }

  for at, mark in marks {
    invariant @ended.keeps_records_of(old @ended)
    invariant every done in marks[..at] { (old self).is_recorded_in(@ended, done) }

    if @waitlist.is_open[mark] and @waitlist.entries[mark].mention is :phrase(phrase) {
      @ended.add(mark, phrase, @resolver.glossary)
    }
  }
}

// `annex` is the one that the paragraph starts, if it does.
fn Document.start_paragraph(edit self, annex: Text?) {
  proved require annex is none
    or every mark in 0..@waitlist.entries.size { not @waitlist.waits_in_part(mark) }

  @paragraphs += 1
  @parts = proof_only(
    @parts
      + [if annex is none { @parts[@paragraphs - 1] } else { Part { annex, heading: @paragraphs } }]
  )
  name = annex else return
  @waitlist.start_part()
  @meanings.end_part(@resolver.outline)
  @resolver.glossary.start_annex(name)
  @resolver.outline.start_annex(name)
}

// Adds to `ready` the marks that were waiting for the paragraph's targets.
fn Document.annotate(
  edit self,
  scanned: [Piece<Found>],
  edit ready: List<Int>,
) -> List<Piece<Note>> {
  claim joined(result) == joined(scanned)
  claim result.size == scanned.size
    and every at, piece in result { is_note_for(scanned[at].note, piece.note, @resolver) }
  claim are_unlinked_mentions(@waitlist.entries, old @waitlist.entries.size, scanned, result)
  claim @resolver.keeps_links_of(old @resolver)
  claim if (old self).are_certain(old ready) { @are_certain(ready) }
  claim @findings.notes == old @findings.notes + notes_in(@paragraphs, result)
  claim records_full_definitions(
    old @findings.in_full,
    @findings.in_full,
    scanned.map(piece => piece.note),
    @resolver.glossary,
  )
  claim are_in_scope(result, @paragraphs, @parts)
  claim are_pieces_of(@waitlist.entries, old @waitlist.entries.size, @paragraphs, result)
  claim (old @waitlist.entries).is_prefix_of(@waitlist.entries)
  claim every mark: Int {
    times_marked(result, mark)
      <= if old @waitlist.entries.size <= mark < @waitlist.entries.size { 1 } else { 0 }
  }

  claim every mark: Int {
    @waitlist.owed(mark) == (old @waitlist).owed(mark) + times_marked(result, mark)
  }

  var pieces = List<Piece<Note>>()
  for at, found in scanned {
    // The pieces so far have the text so far, and those that wait are in the waitlist.
    invariant joined(pieces) == joined(scanned[..at])
      and are_pieces_of(@waitlist.entries, old @waitlist.entries.size, @paragraphs, pieces)

    invariant pieces.size == at
      and every done, piece in pieces { is_note_for(scanned[done].note, piece.note, @resolver) }
    invariant @findings.notes == old @findings.notes + notes_in(@paragraphs, pieces)

    // Just the mentions that weren't linked are waiting.
    invariant are_unlinked_mentions(@waitlist.entries, old @waitlist.entries.size, scanned, pieces)

    // A mark is only ready once its link is certain.
    invariant if (old self).are_certain(old ready) { @are_certain(ready) }

    invariant records_full_definitions(
      old @findings.in_full,
      @findings.in_full,
      scanned[..at].map(piece => piece.note),
      @resolver.glossary,
    )

    // No link so far leads into another annex.
    invariant are_in_scope(pieces, @paragraphs, @parts)

    invariant every mark: Int {
      @waitlist.owed(mark) == (old @waitlist).owed(mark) + times_marked(pieces, mark)
    }

    note = match found.note {
      none => none
      some(:mention(mention)) => @link_or_wait(at, found.text, mention)
      some(:declaration(declaration)) => @declare(declaration, edit ready)
    }

    pieces.push(Piece { text: found.text, note })
  }

  pieces
}

fn Document.declare(edit self, declaration: Declaration, edit ready: List<Int>) -> Note? {
  claim @waitlist.entries == old @waitlist.entries and @waitlist.is_open == old @waitlist.is_open
  claim is_note_for(:declaration(declaration), result, @resolver)
  claim records_full_definitions(
    old @findings.in_full,
    @findings.in_full,
    [:declaration(declaration)],
    @resolver.glossary,
  )
  claim @findings.notes == old @findings.notes + recorded(@paragraphs, result)
  claim @resolver.keeps_links_of(old @resolver)
  claim if (old self).are_certain(old ready) { @are_certain(ready) }

  match declaration {
    :unusable(name) => {
      @findings.add_unusable(name, @resolver.glossary.annex, @paragraphs)
      none
    }
    :definition(name, stems, form, meaning) =>
      :defines(@define_term(name, stems, form, meaning, edit ready))
    :clauses(clauses) => :defines(@start_clauses(clauses, edit ready))
    :annex(name) => :defines(@add_annex(name, edit ready))
  }
}

fn Document.link_or_wait(edit self, piece: Int, text: Str, mention: Mention) -> Note? {
  claim is_in_scope(result, @paragraphs, @parts)
  claim @findings.notes == old @findings.notes + recorded(@paragraphs, result)

  annex = @resolver.glossary.annex
  if @resolver.find_certain(mention) is some(target) {
    @findings.add_note(:link(target), annex, @paragraphs)
    return :link(target)
  }

  @items += if mention is :phrase(phrase) { phrase.words.size } else { 1 }
  is_marked = mention.needs_target()
  mark = @waitlist.add(Entry { paragraph: @paragraphs, piece, annex, text, mention, is_marked })
  if is_marked { :pending(mark) } else { none }
}

// This and the next three add to `ready` the marks that were waiting for the new target.
fn Document.define_term(
  edit self,
  name: Str,
  stems: [Text],
  form: Form,
  meaning: Meaning,
  edit ready: List<Int>,
) -> Target {
  target = @resolver.glossary.define(stems, name, @paragraphs)
  @findings.add_declaration(target, name, can_repeat: form is :full, paragraph: @paragraphs)
  if form is :full and @resolver.glossary.annex is none { @findings.add_in_full(target, stems) }

  @meanings.add(
    target,
    stems,
    meaning,
    @resolver.glossary.inherited.get(stems),
    @paragraphs,
    () => {
      // References lead to the first clause or annex of a name, which doesn't hold a second's text.
      @resolver.outline.around(@scanner.position)
        .filter(place => not @findings.is_given_again(place))
    },
  )

  ready.append(@waitlist.take_awaiting(:term(stems)))
  target
}

fn Document.add_annex(edit self, name: Str, edit ready: List<Int>) -> Target {
  target = @resolver.outline.add_annex(name, @paragraphs)
  @findings.add_declaration(target, name, can_repeat: true, paragraph: @paragraphs)
  ready.append(@waitlist.take_awaiting(:place(:annex(name))))
  target
}

// Clause 4 is implied by 4.1, and may still get a paragraph of its own.
fn Document.start_clause(
  edit self,
  number: Str,
  series: Series,
  edit ready: List<Int>,
  is_implied: Bool = false,
) -> Target {
  claim @resolver.keeps_links_of(old @resolver)
  claim if (old self).are_certain(old ready) { @are_certain(ready) }
  claim @resolver.outline.find_certain(:clause(number, :this_part)) == result
    and result.kind is :clause
  claim @findings.notes == old @findings.notes

  target = @resolver.outline.add_clause(number, @paragraphs)
  @findings.add_declaration(
    target,
    number,
    can_repeat: not is_implied,
    paragraph: @paragraphs,
    series: series,
  )
  for reference in @resolver.outline.references_to(number) {
    ready.append(@waitlist.take_awaiting(:place(reference)))
  }

  target
}

// Starts all of a heading's clauses, and returns the innermost.
fn Document.start_clauses(edit self, clauses: [Clause], edit ready: List<Int>) -> Target {
  claim @resolver.keeps_links_of(old @resolver)
  claim if (old self).are_certain(old ready) { @are_certain(ready) }
  claim clauses.last() is some(clause)
    and @resolver.outline.find_certain(:clause(clause.number, :this_part)) == result
    and result.kind is :clause
  claim @findings.notes == old @findings.notes

  for number in outline.enclosing_clauses(clauses[0].number) {
    _ = @start_clause(number, main_series, edit ready, is_implied: true)
  }

  last = clauses.size - 1
  for clause in clauses[..last] { _ = @start_clause(clause.number, clause.series, edit ready) }

  @start_clause(clauses[last].number, clauses[last].series, edit ready)
}

fn Document.settle_each(edit self, marks: [Int]) -> List<Event> {
  claim only_settles(old @waitlist, @waitlist, result) and keep_to_scope(result, @parts)
  claim every mark, is_open in @waitlist.is_open {
    is_open == ((old @waitlist.is_open)[mark] and not marks.has(mark))
  }

  claim every event in result {
    any mark in marks { (old self).is_answer(event, mark) }
  }

  claim every mark in marks { (old self).is_answered(mark, result) }
  claim @findings.notes == old @findings.notes + notes_in_events(result)

  var events = List<Event>()
  for at, mark in marks {
    invariant every other, is_open in @waitlist.is_open {
      is_open == ((old @waitlist.is_open)[other] and not marks[..at].has(other))
    }

    invariant every event in events {
      any done in marks { (old self).is_answer(event, done) }
    }

    invariant every done in marks[..at] { (old self).is_answered(done, events) }
    invariant @findings.notes == old @findings.notes + notes_in_events(events)
    invariant only_settles(old @waitlist, @waitlist, events) and keep_to_scope(events, @parts)

    events.push(@settle(mark) else continue)
  }

  events
}

// Returns none if the entry has been settled already, or turned out to be ordinary words.
fn Document.settle(edit self, mark: Int) -> Event? {
  claim 0 <= mark < @waitlist.entries.size
  claim @waitlist.entries == old @waitlist.entries
  claim @waitlist.is_open == (old @waitlist.is_open).with_item_at(mark, false)
  claim match result {
    some(event) => (old self).is_answer(event, mark) and keep_to_scope([event], @parts)
    none => (old @waitlist).owed(mark) == 0 and (old self).is_answered(mark, [])
  }

  claim @findings.notes
    == old @findings.notes
      + if result is some(event) {
        notes_in(replacement(event).0, replacement(event).1)
      } else {
        []
      }

  if not @waitlist.close(mark) { return none }

  Entry { paragraph, piece, annex, text, mention, is_marked } = @waitlist.entries[mark]
  pieces = @resolver.resolve(text, mention)
  for at, each in pieces {
    invariant @findings.notes == old @findings.notes + notes_in(paragraph, pieces[..at])

    @findings.add_note(each.note else continue, annex, paragraph)
  }

  if is_marked {
    :settled(Settlement { mark, outcome: outcome_of(pieces), paragraph, piece, pieces })
  } else if pieces.any(each => each.note is not none) {
    :late_link(LateLink { paragraph, piece, pieces })
  } else {
    none
  }
}

// A phrase may have several terms, and is a fault if any of them is missing.
fn outcome_of(pieces: [Piece<Note>]) -> Outcome {
  if pieces.any(piece => piece.note is some(:fault(_))) { :fault } else { :link }
}

// Every spec function that's written for Document's claims, and no code. Those about another type
// stay with that type.
part of document

// First come the promises of Document.add. In each, `before` is the document without the paragraph,
// `reply` is the paragraph as it's returned, and `settled` is what follows that.

// The waitlist has each waiting piece's place and text for good, and whatever replaces a piece has
// that place and text.
spec fn Document.keeps_pieces_in_place(
  self,
  before: Document,
  reply: Paragraph,
  settled: [Event],
) -> Bool {
  are_pieces_of(@waitlist.entries, before.waitlist.entries.size, @paragraphs, reply.pieces)
    and before.waitlist.entries.is_prefix_of(@waitlist.entries)
    and fit_their_entries(@waitlist.entries, settled)
}

// An annex's term is only linked from that very annex, whether at once or later.
spec fn Document.keeps_terms_to_their_parts(
  self,
  before: Document,
  reply: Paragraph,
  settled: [Event],
) -> Bool {
  before.parts.is_prefix_of(@parts)
    and is_part_of(reply, @parts[@paragraphs], before: before.parts[before.paragraphs])
    and are_in_scope(reply.pieces, @paragraphs, @parts)
    and keep_to_scope(settled, @parts)
}

// A mention is settled once its link is certain, or else by all that its part has defined when the
// next one starts. So nothing is a fault while its target could still come.
spec fn Document.settles_just_what_is_due(self, before: Document, settled: [Event]) -> Bool {
  (every event in settled {
    @is_due(event, :target) or @has_just_started_part() and before.is_due(event, :end_of_part)
  }) and if @has_just_started_part() { before.leaves_no_term_unlinked(settled, :end_of_part) }
}

// Each phrase that's settled because its part ends is recorded, for good.
spec fn Document.records_ended_phrases(self, before: Document) -> Bool {
  @ended.keeps_records_of(before.ended)
    and if @has_just_started_part() {
      every mark in 0..before.waitlist.entries.size { before.is_recorded_in(@ended, mark) }
    }
}

// What's known applies in every part, and the body's terms apply in every annex.
spec fn Document.carries_terms_over(self, before: Document) -> Bool {
  earlier = before.resolver.glossary
  identical(@resolver.glossary.known, earlier.known)
    and if @has_just_started_part() {
      @resolver.glossary.inherited
        == if earlier.annex is none { earlier.own } else { earlier.inherited }
    }
}

// A link that's certain is never taken back.
spec fn Document.takes_no_link_back(self, before: Document) -> Bool {
  @resolver.keeps_named_links_of(before.resolver)
    and if not @has_just_started_part() { @resolver.keeps_links_of(before.resolver) }
}

// The report will be made from just the notes that the editor has been sent.
spec fn Document.records_sent_notes(
  self,
  before: Document,
  reply: Paragraph,
  settled: [Event],
) -> Bool {
  is_permutation(
    @findings.notes,
    before.findings.notes + notes_in(@paragraphs, reply.pieces) + notes_in_events(settled),
  )
}

// No mark is given out twice. One is owed a settlement from when it's given out until it gets one,
// and gets no other.
spec fn Document.settles_each_mark_once(
  self,
  before: Document,
  reply: Paragraph,
  settled: [Event],
) -> Bool {
  (every mark: Int {
    times_marked(reply.pieces, mark)
      <= if before.waitlist.entries.size <= mark < @waitlist.entries.size { 1 } else { 0 }
  })
    and every mark: Int {
      @waitlist.owed(mark) + times_settled(settled, mark)
        == before.waitlist.owed(mark) + times_marked(reply.pieces, mark)
    }
}

// Just the body's full definitions are recorded as ones that would repeat a source's term.
spec fn Document.records_repeats_of_sources(
  self,
  before: Document,
  scanned: [Piece<Found>],
) -> Bool {
  records_full_definitions(
    before.findings.in_full,
    @findings.in_full,
    scanned.map(piece => piece.note),
    @resolver.glossary,
  )
}

// The rest are the words that those promises and Document's other claims are made of.

// Between the two states, the marks that stopped being owed are just those that got a settlement.
spec fn only_settles(before: Waitlist, after: Waitlist, sent: [Event]) -> Bool {
  after.entries == before.entries and fit_their_entries(after.entries, sent) and every mark: Int {
    after.owed(mark) + times_settled(sent, mark) == before.owed(mark)
  }
}

// What has come, that lets an entry be settled.
type Occasion = target | end_of_part | end_of_document

spec fn Document.is_due(self, event: Event, occasion: Occasion) -> Bool {
  any mark, entry in @waitlist.entries {
    @is_right(event, mark, entry) and match occasion {
      :target => @resolver.find_certain(entry.mention) is some(target)
        and only_links_to(replacement(event).1, target)
      :end_of_part => not entry.mention.names_annex()
      :end_of_document => true
    }
  }
}

// The event gives an entry the links and faults that it should have, by its own part's definitions.
spec fn Document.is_right(self, event: Event, mark: Int, entry: Entry) -> Bool {
  fits(event, mark, entry)
    and (entry.mention.names_annex() or @parts.get(entry.paragraph) == @parts[@paragraphs])
    and @resolver.is_right(entry.mention, replacement(event).1)
}

// Each entry that's due gets an event, unless it's rightly left plain.
spec fn Document.leaves_no_term_unlinked(self, events: [Event], occasion: Occasion) -> Bool {
  every mark in 0..@waitlist.entries.size {
    if occasion is :end_of_document or @waitlist.waits_in_part(mark) { @is_answered(mark, events) }
  }
}

// The event gives words that an ended part left plain their links to what's known.
spec fn Document.links_plain_words(self, event: Event) -> Bool {
  any mark in @ended.plain {
    @waitlist.entries.get(mark) is some(entry)
      and fits(event, mark, entry)
      and @by_what_is_known().is_right(entry.mention, replacement(event).1)
  }
}

spec fn Document.leaves_no_plain_name(self, events: [Event]) -> Bool {
  every mark in @ended.plain { @is_linked_if_known(mark, events) }
}

spec fn Document.is_linked_if_known(self, mark: Int, events: [Event]) -> Bool {
  @waitlist.entries.get(mark) is some(entry)
    and (@by_what_is_known().is_right(entry.mention, [])
      or any event in events { fits(event, mark, entry) })
}

spec fn Document.by_what_is_known(self) -> Resolver {
  Resolver { ..@resolver, glossary: @resolver.glossary.without_definitions() }
}

spec fn Document.is_recorded_in(self, ended: Ended, mark: Int) -> Bool {
  if @waitlist.is_open.get(mark) == true
      and @waitlist.entries.get(mark) is some(entry)
      and entry.mention is :phrase(phrase) {
    ended.has_recorded(mark, phrase, @resolver.glossary)
  }
}

spec fn Document.is_answer(self, event: Event, mark: Int) -> Bool {
  @waitlist.is_open.get(mark) == true
    and @waitlist.entries.get(mark) is some(entry)
    and @is_right(event, mark, entry)
    and if @resolver.find_certain(entry.mention) is some(target) {
      only_links_to(replacement(event).1, target)
    }
}

spec fn Document.is_answered(self, mark: Int, events: [Event]) -> Bool {
  if @waitlist.is_open.get(mark) == true and @waitlist.entries.get(mark) is some(entry) {
    @resolver.is_right(entry.mention, []) or any event in events { fits(event, mark, entry) }
  }
}

spec fn Document.are_certain(self, marks: [Int]) -> Bool {
  every mark in marks {
    @waitlist.entries.get(mark) is some(entry) and @resolver.find_certain(entry.mention) is not none
  }
}

spec fn Document.has_just_started_part(self) -> Bool { @parts[@paragraphs].heading == @paragraphs }

// The entries from `first` on are pieces of this paragraph, and each of its marks is one of them.
spec fn are_pieces_of(entries: [Entry], first: Int, paragraph: Int, pieces: [Piece<Note>]) -> Bool {
  (every mark, entry in entries {
    if mark >= first {
      entry.paragraph == paragraph
        and pieces.get(entry.piece) is some(piece)
        and stands_for(piece, mark, entry)
    }
  })
    and every at, piece in pieces {
      if piece.note is some(:pending(mark)) {
        mark >= first and entries.get(mark) is some(entry) and entry.piece == at
      }
    }
}

spec fn stands_for(piece: Piece<Note>, mark: Int, entry: Entry) -> Bool {
  piece.text == entry.text and match piece.note {
    some(:pending(found)) => entry.is_marked and found == mark
    none => not entry.is_marked
    else => false
  }
}

// Each event is the settlement or the late link of one of the entries.
spec fn fit_their_entries(entries: [Entry], events: [Event]) -> Bool {
  every event in events {
    any mark, entry in entries { fits(event, mark, entry) }
  }
}

spec fn fits(event: Event, mark: Int, entry: Entry) -> Bool {
  match event {
    :settled(reply) => entry.is_marked
      and reply.mark == mark
      and can_replace(entry, reply.paragraph, reply.piece, reply.pieces)
      and has_outcome(reply.pieces, reply.outcome)
    :late_link(reply) => not entry.is_marked
      and can_replace(entry, reply.paragraph, reply.piece, reply.pieces)
      and has_outcome(reply.pieces, :link)
    else => false
  }
}

// The pieces go where the entry was, and have its text and no further marks.
spec fn can_replace(entry: Entry, paragraph: Int, piece: Int, pieces: [Piece<Note>]) -> Bool {
  paragraph == entry.paragraph
    and piece == entry.piece
    and joined(pieces) == entry.text.bytes
    and every each in pieces { each.note is none | some(:link(_) | :fault(_)) }
}

spec fn has_outcome(pieces: [Piece<Note>], outcome: Outcome) -> Bool {
  has_fault = any piece in pieces { piece.note is some(:fault(_)) }
  match outcome {
    :fault => has_fault
    :link => not has_fault and any piece in pieces { piece.note is some(:link(_)) }
  }
}

// The paragraph and the pieces of a settlement or a late link.
spec fn replacement(event: Event) -> (Int, [Piece<Note>]) {
  match event {
    :settled(reply) => (reply.paragraph, reply.pieces[..])
    :late_link(reply) => (reply.paragraph, reply.pieces[..])
    else => (0, [])
  }
}

spec fn are_in_scope(pieces: [Piece<Note>], paragraph: Int, parts: [Part]) -> Bool {
  every piece in pieces { is_in_scope(piece.note, paragraph, parts) }
}

spec fn keep_to_scope(events: [Event], parts: [Part]) -> Bool {
  every event in events {
    are_in_scope(replacement(event).1, replacement(event).0, parts)
  }
}

// A paragraph starts a new part if it defines an annex, and is otherwise in the one before's.
spec fn is_part_of(reply: Paragraph, part: Part, before: Part) -> Bool {
  if any piece in reply.pieces {
    piece.note is some(:defines(target)) and target.kind is :annex
  } {
    part.heading == reply.paragraph and any piece in reply.pieces {
      piece.note is some(:defines(target))
        and target.kind is :annex
        and part.annex == target.name.value
    }
  } else {
    part == before
  }
}

// What's declared can be found from now on, and a mention is only linked at once if that's certain.
spec fn is_note_for(found: Found?, note: Note?, resolver: Resolver) -> Bool {
  match found {
    none | some(:declaration(:unusable(_))) => note is none
    some(:declaration(declaration)) =>
      note is some(:defines(target)) and is_target_of(declaration, target, resolver)
    some(:mention(mention)) => match note {
      some(:link(target)) => resolver.find_certain(mention) == target
      else => note is none | some(:pending(_))
    }
  }
}

spec fn is_target_of(declaration: Declaration, target: Target, resolver: Resolver) -> Bool {
  match declaration {
    :annex(name) => target.kind is :annex
      and target.name.value == name
      and resolver.outline.find_certain(:annex(name)) == target
    :clauses(clauses) => target.kind is :clause
      and clauses.last() is some(clause)
      and resolver.outline.find_certain(:clause(clause.number, :this_part)) == target
    :definition(_, stems, _, _) =>
      target.kind is :term and resolver.glossary.own.get(stems) == target
    :unusable(_) => false
  }
}

// This is a full definition of `term`, in the body, and has these stems.
spec fn defines_in_full(found: Found?, term: Target, stems: [Text], glossary: Glossary) -> Bool {
  found is some(:declaration(:definition(_, defined, :full, _)))
    and defined == stems
    and glossary.annex is none
    and glossary.own.get(stems) == term
}

// `after` has the terms of `before` and all that the body defines in full here, and nothing else.
spec fn records_full_definitions(
  before: Map<Target, List<Text>>,
  after: Map<Target, List<Text>>,
  scanned: [Found?],
  glossary: Glossary,
) -> Bool {
  (every term, _ in before { after.has(term) })
    and (every found in scanned { is_recorded(found, after, glossary) })
    and every term, stems in after {
      before.get(term) == stems
        or any found in scanned { defines_in_full(found, term, stems, glossary) }
    }
}

spec fn is_recorded(found: Found?, in_full: Map<Target, List<Text>>, glossary: Glossary) -> Bool {
  if found is some(:declaration(:definition(_, stems, :full, _))) and glossary.annex is none {
    glossary.own.get(stems) is some(term) and in_full.has(term)
  }
}

// The entries from `first` on are just the mentions that weren't linked at once.
spec fn are_unlinked_mentions(
  entries: [Entry],
  first: Int,
  scanned: [Piece<Found>],
  pieces: [Piece<Note>],
) -> Bool {
  (every mark, entry in entries {
    if mark >= first {
      scanned.get(entry.piece) is some(found)
        and found.note is some(:mention(mention))
        and mention == entry.mention
    }
  })
    and every at, piece in pieces {
      if scanned.get(at) is some(found)
          and found.note is some(:mention(_))
          and piece.note is not some(:link(_)) {
        any mark, entry in entries { mark >= first and entry.piece == at }
      }
    }
}

// The links, faults and definitions of terms among a paragraph's pieces.
spec fn notes_in(paragraph: Int, pieces: [Piece<Note>]) -> [Sent] {
  pieces.flat_map(piece => recorded(paragraph, piece.note))
}

spec fn notes_in_events(events: [Event]) -> [Sent] {
  events.flat_map(event => notes_in(replacement(event).0, replacement(event).1))
}

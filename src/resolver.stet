// Turns a mention into links and faults, by what has been defined so far.
part proofs/resolver

import unicode
import ./glossary { Glossary }
import ./outline { Outline }
import ./phrases { Phrase, Run }
import ./pieces { Piece, Placed, Span, as_placed, joined, placed }
import ./references { Reference }
import ./scanner { Mention }
import ./targets { Fault, Note, Target }

pub data Resolver { glossary: Glossary = Glossary(), outline: Outline = Outline() }

// Returns a mention's target if nothing that comes later could change it. For a phrase, that takes
// one term that covers it all, or a longer one might come. And it has to be the part's own, or an
// annex might yet define it again.
pub fn Resolver.find_certain(self, mention: Mention) -> read Target? {
  match mention {
    :phrase(phrase) => @glossary.own.get(phrase.stems)
    :reference(reference) => @outline.find_certain(reference)
  }
}

// Whatever else its part defines, a mention that was certain would get the same link at the end.
pub proof fn certain_link_is_final(
  earlier: Resolver,
  later: Resolver,
  text: Str,
  mention: Mention,
) {
  require later.keeps_links_of(earlier)
  claim if earlier.find_certain(mention) is some(target) {
    later.find_certain(mention) == target
      and if later.resolve(text, mention) returns pieces { only_links_to(pieces, target) }
  }
}

// Annotates a mention's text, supposing that nothing more will be defined.
pub fn Resolver.resolve(self, text: Str, mention: Mention) -> List<Piece<Note>> {
  claim joined(result) == text.bytes
  claim every piece in result { piece.note is none | some(:link(_) | :fault(_)) }
  claim every piece in result { @glossary.allows(piece.note) }
  claim if mention is :reference(_) {
    every piece in result { piece.note is not some(:link(Target { kind: :term, .. })) }
  }

  claim @is_right(mention, result)

  // What needs a target gets a link or a fault, and nothing else is ever a fault.
  claim if mention.needs_target() {
    any piece in result { piece.note is not none }
  } else {
    every piece in result { piece.note is not some(:fault(_)) }
  }

  // Waiting wouldn't have changed a link that's given at once.
  claim if @find_certain(mention) is some(target) { only_links_to(result, target) }

  match mention {
    :phrase(phrase) => pieces.cut(text, @term_spans(text, phrase))
    :reference(reference) => [Piece { text, note: @reference_note(reference) }]
  }
}

fn Resolver.reference_note(self, reference: Reference) -> Note {
  if @outline.find(reference) is some(target) { return :link(target) }
  :fault(Fault {
    kind: if reference is :annex(_) { :annex } else { :clause },
    name: reference.name(),
  })
}

fn Resolver.term_spans(self, text: Str, phrase: Phrase) -> List<Span<Note>> {
  claim every span in result { span.note is :link(_) | :fault(_) }
  claim every span in result { @glossary.allows(span.note) }
  claim @explains(phrase, as_placed(result))
  spec whole = @glossary.own.get(phrase.stems)
  claim if whole is some(target) {
    result.size == 1 and result[0].note is :link(found) and found == target
  }

  cover = @glossary.cover(phrase.stems)
  prove if whole is not none {
    every found in cover {
      found is some(run) and run.start == 0 and run.end == cover.size
    }
  }

  var spans = List<Span<Note>>()
  for at, chosen in cover {
    invariant if whole is some(target) {
      spans.size == min(at, 1)
        and every span in spans { span.note is :link(found) and found == target }
    }

    invariant every found in cover {
      if found is some(run) and run.start < at { has_link(phrase, as_placed(spans), run) }
    }

    if chosen is some(run) and run.start == at {
      target = @glossary.find(phrase.stems[run.start..run.end]) else panic("a cover only has terms")
      (start, end) = byte_range(phrase, run)
      spans.push(Span { start, end, note: :link(target) })
    }
  }

  missing = phrase.missing_terms(cover.map(chosen => chosen is not none))
  for at, run in missing {
    invariant every span in as_placed(spans) { @is_justified(phrase, span) }
    invariant every found in cover {
      if found is some(term) { has_link(phrase, as_placed(spans), term) }
    }

    invariant every done in missing[..at] { has_note(phrase, as_placed(spans), done) }

    (start, end) = byte_range(phrase, run)
    name = unicode.words(text[start..end]).join(" ")
    spans.push(Span { start, end, note: :fault(Fault { kind: :term, name }) })
  }

  spec unsorted = as_placed(spans)
  spans.sort_by(span => span.start)
  prove every span in unsorted { as_placed(spans).has(span) }
  prove every found in cover {
    if found is some(term) { has_link(phrase, as_placed(spans), term) }
  }

  proof linking_a_cover_links_longest_terms(self, phrase, cover, as_placed(spans))
  spans
}

fn byte_range(phrase: Phrase, run: Run) -> (Int, Int) {
  (phrase.words[run.start].start, phrase.words[run.end - 1].end)
}

pub spec fn only_links_to(pieces: [Piece<Note>], target: Target) -> Bool {
  placed(pieces).size == 1 and placed(pieces)[0].note is :link(found) and found == target
}

// Whatever was certain earlier in this part still has the same target.
pub spec fn Resolver.keeps_links_of(self, earlier: Resolver) -> Bool {
  @outline.keeps_links_of(earlier.outline)
    and identical(@glossary.inherited, earlier.glossary.inherited)
    and every stems, target in earlier.glossary.own { @glossary.own.get(stems) == target }
}

// What's certain of the body or a named annex stays so in every later part.
pub spec fn Resolver.keeps_named_links_of(self, earlier: Resolver) -> Bool {
  every reference: Reference {
    if reference is not :clause(_, :nearest | :this_part)
        and earlier.outline.find_certain(reference) is some(target) {
      @outline.find_certain(reference) == target
    }
  }
}

// The pieces have the links and faults that the mention should get from what's defined so far.
pub spec fn Resolver.is_right(self, mention: Mention, pieces: [Piece<Note>]) -> Bool {
  match mention {
    :phrase(phrase) => @explains(phrase, placed(pieces))
    :reference(reference) => pieces.size == 1 and match @outline.find(reference) {
      some(target) => pieces[0].note is some(:link(found)) and found == target
      none => pieces[0].note is some(:fault(_))
    }
  }
}

spec fn Resolver.explains(self, phrase: Phrase, spans: [Placed<Note>]) -> Bool {
  (every span in spans { @is_justified(phrase, span) })
    and @links_longest_terms(phrase, spans)
    and has_note_on_each_required_word(phrase, spans)
}

// A link is on just the words of a term, and leads to its definition. A fault is on words that
// needed a term.
spec fn Resolver.is_justified(self, phrase: Phrase, span: Placed<Note>) -> Bool {
  any run: Run {
    is_on(phrase, span, run) and match span.note {
      :link(target) => @glossary.find(phrase.stems[run.start..run.end]) == target
      :fault(_) => phrase.needs_term_in(run)
      else => false
    }
  }
}

// Wherever the words spell a term, it's linked, or else it overlaps a link that beats it.
spec fn Resolver.links_longest_terms(self, phrase: Phrase, spans: [Placed<Note>]) -> Bool {
  every term: Run {
    if phrase.has(term) and @glossary.is_term(phrase.stems[term.start..term.end]) {
      any winner: Run {
        has_link(phrase, spans, winner)
          and winner.start < term.end
          and term.start < winner.end
          and winner.is_no_worse_than(term.end - term.start, term.start)
      }
    }
  }
}

spec fn has_note_on_each_required_word(phrase: Phrase, spans: [Placed<Note>]) -> Bool {
  every at, word in phrase.words {
    if word.role is :required {
      any run: Run { run.start <= at < run.end and has_note(phrase, spans, run) }
    }
  }
}

spec fn has_link(phrase: Phrase, spans: [Placed<Note>], run: Run) -> Bool {
  any span in spans { span.note is :link(_) and is_on(phrase, span, run) }
}

spec fn has_note(phrase: Phrase, spans: [Placed<Note>], run: Run) -> Bool {
  any span in spans { is_on(phrase, span, run) }
}

spec fn is_on(phrase: Phrase, span: Placed<Note>, run: Run) -> Bool {
  phrase.has(run)
    and span.start == phrase.words[run.start].start
    and span.end == phrase.words[run.end - 1].end
}

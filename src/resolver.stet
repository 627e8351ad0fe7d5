// Turns a mention into links and faults, by what has been defined so far.
import unicode
import ./glossary { Glossary }
import ./outline { Outline }
import ./phrases { Phrase, Run }
import ./pieces { Piece, Span, joined }
import ./references { Reference }
import ./scanner { Mention }
import ./targets { Fault, Note, Target, is_in_scope }

pub data Resolver { glossary: Glossary = Glossary(), outline: Outline = Outline() }

// Returns a mention's target if nothing that comes later could change it. For a phrase, that takes
// one term that covers it all, or a longer one might come. And it has to be the part's own, or an
// annex might yet define it again.
pub fn Resolver.find_certain(self, mention: Mention) -> read Target? {
  match mention {
    :phrase(phrase) => @glossary.own.get(phrase.stems)
    :reference(reference) => @outline.find_certain(reference)
  }
}

// Annotates a mention's text, supposing that nothing more will be defined.
pub fn Resolver.resolve(self, text: Str, mention: Mention) -> List<Piece<Note>> {
  claim joined(result) == text.bytes
  claim every piece in result { piece.note is none | some(:link(_) | :fault(_)) }
  claim every piece in result { is_in_scope(piece.note, @glossary.annex) }

  match mention {
    :phrase(phrase) => pieces.cut(text, @term_spans(text, phrase))
    :reference(reference) => [Piece { text, note: @reference_note(reference) }]
  }
}

fn Resolver.reference_note(self, reference: Reference) -> Note {
  if @outline.find(reference) is some(target) { return :link(target) }
  :fault(Fault {
    kind: if reference is :annex(_) { :annex } else { :clause },
    name: reference.name(),
  })
}

fn Resolver.term_spans(self, text: Str, phrase: Phrase) -> List<Span<Note>> {
  claim every span in result { span.note is :link(_) | :fault(_) }
  claim every span in result { is_in_scope(span.note, @glossary.annex) }

  cover = @glossary.cover(phrase.stems)
  var spans = List<Span<Note>>()
  for at, chosen in cover {
    if chosen is some(run) and run.start == at {
      target = @glossary.find(phrase.stems[run.start..run.end]) else panic("a cover only has terms")
      (start, end) = byte_range(phrase, run)
      spans.push(Span { start, end, note: :link(target) })
    }
  }

  for run in phrase.missing_terms(cover.map(chosen => chosen is not none)) {
    (start, end) = byte_range(phrase, run)
    name = unicode.words(text[start..end]).join(" ")
    spans.push(Span { start, end, note: :fault(Fault { kind: :term, name }) })
  }

  spans.sort_by(span => span.start)
  spans
}

fn byte_range(phrase: Phrase, run: Run) -> (Int, Int) {
  (phrase.words[run.start].start, phrase.words[run.end - 1].end)
}

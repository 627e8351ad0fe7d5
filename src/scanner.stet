// Cuts each paragraph into numbers, definitions, mentions and plain text. It doesn't know what's
// defined, so what it finds doesn't depend on where the definitions are.
import ./capitals
import ./definitions { Definition, Form, Meaning }
import ./headings { Heading }
import ./lists { Lists, Series, main_series }
import ./numbering { Numbering }
import ./phrases { Phrase }
import ./pieces { Piece, Span, joined }
import ./references { Reference, has_citation }
import ./rewrites { Rewritten }
import ./tokens { Token, spell, tokenize }

// Matching a phrase takes time in proportion to the square of this.
const max_term_words = 16

pub type Found = declaration(Declaration) | mention(Mention)

pub type Declaration =
  | annex(name: Text)
  | clauses(List<Clause>)  // "4.2 (a)" starts both 4.2 and 4.2(a)
  | definition(name: Text, stems: List<Text>, form: Form, meaning: Meaning)
  | unusable(name: Text)  // a definition whose uses couldn't be recognized

pub data Clause { number: Text, series: Series }

pub type Mention = phrase(Phrase) | reference(Reference)

// Returns false for a phrase that may be ordinary words, and so is never a fault.
pub fn Mention.needs_target(self) -> Bool {
  if self is :phrase(phrase) { phrase.needs_term() } else { true }
}

// Any later annex could satisfy such a reference.
pub spec fn Mention.names_annex(self) -> Bool {
  match self {
    :phrase(_) => false
    :reference(:annex(_)) => true
    :reference(:clause(_, within)) => within is :annex(_)
  }
}

pub type Scanner {
  pub readonly position: Numbering = Numbering(),
  follows_colon: Bool = false,
  lists: Lists = Lists(),
}

pub fn Scanner.new() -> Scanner { Scanner {} }

// A listing, such as a line in a table of contents, starts no clause or annex.
pub fn Scanner.scan(
  edit self,
  text: Str,
  is_listing: Bool,
  is_heading: Bool = false,
) -> List<Piece<Found>> {
  claim joined(result) == text.bytes

  pieces.cut(text, @find_spans(text, is_listing, is_heading))
}

// Returns the annex whose heading a scanned paragraph is.
pub fn annex_started_by(scanned: [Piece<Found>]) -> Text? {
  claim if result is some(name) {
    any piece in scanned {
      piece.note is some(:declaration(:annex(found))) and found == name
    }
  } else {
    every piece in scanned { piece.note is not some(:declaration(:annex(_))) }
  }

  for piece in scanned {
    if piece.note is some(:declaration(:annex(name))) { return name }
  }

  none
}

fn Scanner.find_spans(
  edit self,
  text: Str,
  is_listing: Bool,
  is_heading: Bool,
) -> List<Span<Found>> {
  Rewritten { heading, tokens } = rewrites.paragraph(text, @position, is_listing, is_heading)
  last = tokens.last() else return []
  var reading = Reading { text, tokens, explained: capitals.explained(tokens, heading) }
  if @follow(heading) is some(started) { reading.add(0, heading.size, :declaration(started)) }
  @follows_colon = last.text == ":"

  for definition in definitions.find(tokens[heading.size..], @position) {
    (start, end) = (heading.size + definition.start, heading.size + definition.end)
    reading.add_mentions_before(start, @position)
    reading.add(start, end, :declaration(defined(text, tokens[start..end], definition)))
  }

  reading.add_mentions_before(tokens.size, @position)
  reading.spans.sort_by(span => span.start)  // Captions were added after their list's numbers.
  reading.spans
}

// Moves to the annex or the clause that a heading starts.
fn Scanner.follow(edit self, heading: Heading) -> Declaration? {
  if heading.annex is some(name) {
    self = Scanner()
    return :annex(name)
  }

  if heading.size == 0 {
    @lists.add_unnumbered()
    return none
  }

  :clauses(@start_clauses(heading))
}

// This leaves out a number that only says where an item is, like the 4.2 in "4.2 (b)" after
// "4.2 (a)".
fn Scanner.start_clauses(edit self, heading: Heading) -> List<Clause> {
  previous = @position.number()
  var clauses = List<Clause>()
  if heading.decimal is some(number) {
    @position.start_clause(number)
    if heading.labels.is_empty() or not is_within(previous, number) {
      @lists.start_clause()
      clauses.push(Clause { number, series: main_series })
    }
  }

  for at, label in heading.labels {
    follows_number = at > 0 or heading.decimal is not none
    @position.start_item(
      label,
      is_introduced: @follows_colon or follows_number,
      may_restart: @lists.follows_text,
    )
    number = @position.number()
    if at == heading.labels.size - 1 or not is_within(previous, number) {
      series = @lists.add_item(@position, is_introduced: @follows_colon or not clauses.is_empty())
      clauses.push(Clause { number, series })
    }
  }

  clauses
}

fn is_within(inner: Str, outer: Str) -> Bool { inner == outer or inner.starts_with("{outer}(") }

fn defined(text: Str, name: [Token], definition: Definition) -> Declaration {
  if usable_stems(name) is some(stems) {
    return :definition(spell(name), stems, definition.form, definition.meaning)
  }

  // The name is reported as it's written, with any "No." that its tokens leave out.
  :unusable(spell(tokenize(text[name[0].start..name[name.size - 1].end()])))
}

// Returns the stems of a name that stands alone, or none if it would be unusable as a term.
pub fn stems_of_name(name: Str) -> List<Text>? { usable_stems(rewrites.name(name)) }

fn usable_stems(name: [Token]) -> List<Text>? {
  stems = try phrases.stems_of_term(name)
  if stems.size <= max_term_words and not has_citation(name) { stems } else { none }
}

// A paragraph whose first `done` tokens have been read.
type Reading {
  text: Str,
  tokens: [Token],
  explained: List<Bool>,
  done: Int = 0,
  spans: List<Span<Found>> = [],
}

fn Reading.add(edit self, start: Int, end: Int, take note: Found) {
  @spans.push(Span { start: @tokens[start].start, end: @tokens[end - 1].end(), note })
  @done = end
}

fn Reading.add_mentions_before(edit self, end: Int, position: Numbering) {
  for at in @done..end {
    if at < @done { continue }
    citation = references.read(@tokens[..end], at, position) else continue
    @add_phrases_before(at)
    for cited in citation.cited {
      @add(cited.start, cited.end, :mention(:reference(cited.reference)))
    }

    for caption in citation.captions {
      words = @tokens[caption.start..caption.end]
      var inner = Reading {
        text: @text,
        tokens: words,
        explained: capitals.explained_in_caption(words),
      }

      // allow(may-not-terminate): a caption holds no brackets, and so no caption of its own
      inner.add_mentions_before(words.size, position)
      @spans.append(take inner.spans)
    }

    @done = citation.end
  }

  @add_phrases_before(end)
}

fn Reading.add_phrases_before(edit self, end: Int) {
  for phrase in take phrases.find(@text, @tokens[@done..end], @explained[@done..end]) {
    @spans.push(Span { start: phrase.start, end: phrase.end, note: :mention(:phrase(phrase)) })
  }

  @done = end
}

// Reads the start of a paragraph, which may begin an annex, a clause or an item.
import ./dashes
import ./definitions { starts_with_meaning }
import ./numbering { Numbering }
import ./quotations { closing_quote }
import ./tokens { Token, compound_end, is_capitalized, is_one_of }
import ./vocabulary

pub data Heading {
  annex: Text? = none,      // such as "Annex A"
  decimal: Text? = none,    // such as "4.2"
  labels: List<Text> = [],  // such as "a" and "i", in "4.2 (a) (i) The Supplier …"
  size: Size = 0,           // in tokens
}

pub table AnnexKind | singular: Str | plural: Str {
  annex             | "Annex"       | "Annexes"
  appendix          | "Appendix"    | "Appendices"
  exhibit           | "Exhibit"     | "Exhibits"
  schedule          | "Schedule"    | "Schedules"
}

pub const clause_words: [Str] = ["clause", "section", "sec.", "article", "art.", "paragraph", "§"]

// `is_flagged` says that the editor calls the paragraph a heading, so its wording needn't show it.
// `tokens` still have their numbers' own dots (see rewrites.stet).
pub fn read(tokens: [Token], position: Numbering, is_flagged: Bool = false) -> Heading {
  if annex_at(tokens, 0) is some((annex, size))
      and (is_flagged
        or is_title_at(tokens, size)
        or parent_title_size(tokens[size..]) is not none) {
    return Heading { annex, size }
  }

  var heading = read_decimal(tokens, position, is_flagged) else Heading {}
  while label_at(tokens, heading.size) is some((label, end)) {
    heading.labels.push(label)
    heading.size = end
  }

  heading
}

// Returns where the title after this heading ends, or the heading itself if it has none.
pub fn Heading.title_end(self, tokens: [Token]) -> Int {
  if not @labels.is_empty() { return @size }
  rest = tokens[@size..]
  if @annex is not none and parent_title_size(rest) is some(size) { return @size + size }
  @size + title_size(rest)
}

// Reads a word such as "Annex" or "Schedules".
pub fn annex_kind_at(tokens: [Token], at: Int) -> AnnexKind? {
  AnnexKind.all.first_where(kind => is_one_of(tokens, at, [kind.singular, kind.plural]))
}

// Skips a "No." or "Nr" that stands before what could be an annex's number or letter.
pub fn skip_number_sign(tokens: [Token], at: Int) -> Int {
  if not is_one_of(tokens, at, ["no", "nr"]) or tokens[at].gap is :line_break { return at }
  end = if is_one_of(tokens, at + 1, ["."]) { at + 2 } else { at + 1 }
  if tokens.get(end) is some(id) and is_annex_id(id) { end } else { at }
}

// Reads a name such as "ANNEX A". Returns it as "Annex A", and where it ends.
pub fn annex_at(tokens: [Token], at: Int) -> (Text, Int)? {
  kind = try AnnexKind.all.first_where(kind => is_one_of(tokens, at, [kind.singular]))
  annex_name(kind, tokens, at + 1)
}

// Returns the annex whose name ends just at `end`.
pub fn annex_before(tokens: [Token], end: Int) -> Text? {
  // "Annex A" has two tokens, and "Exhibit A-1" has four.
  for size in [2, 4] {
    if annex_at(tokens, end - size) is some((name, name_end)) and name_end == end { return name }
  }

  none
}

// Reads "A", "2" or "A-2". Returns the annex's whole name, and where it ends.
pub fn annex_name(kind: AnnexKind, tokens: [Token], at: Int) -> (Text, Int)? {
  id = try tokens.get(at)
  if not is_annex_id(id) { return none }

  // Two letters or two numbers, as in "A-C" and "1-3", are a range.
  if tokens.get(at + 2) is some(inner)
      and tokens[at + 1].is_hyphen()
      and inner.gap is :nothing
      and inner.kind != id.kind
      and is_annex_id(inner) {
    return ("{kind.singular} {id.text}-{inner.text}", at + 3)
  }

  ("{kind.singular} {id.text}", at + 1)
}

pub fn is_annex_id(id: Token) -> Bool {
  is_lettered =
    id.text[0] is 'A'..='Z' and (id.text.size == 1 or numbering.is_decimal(id.text[1..]))
  id.gap is not :line_break and (is_lettered or is_clause_number(id))
}

// Returns true for what can follow the word "clause".
pub fn is_clause_number(token: Token) -> Bool {
  numbering.is_decimal(token.text) or numbering.is_capital_roman(token.text)
}

// Reads a label such as "(a)", which takes three tokens.
pub fn bracketed_label_at(tokens: [Token], at: Int) -> Str? {
  if not is_one_of(tokens, at, ["("]) or not is_one_of(tokens, at + 2, [")"]) { return none }
  label = tokens[at + 1].text
  if numbering.is_label(label) { label } else { none }
}

// Reads "(a)" or "a)", and returns the label and where it ends.
fn label_at(tokens: [Token], at: Size) -> (Str, Size)? {
  if bracketed_label_at(tokens, at) is some(label) { return (label, at + 3) }
  if is_one_of(tokens, at + 1, [")"]) and numbering.is_label(tokens[at].text) {
    (tokens[at].text, at + 2)
  } else {
    none
  }
}

fn read_decimal(tokens: [Token], position: Numbering, is_flagged: Bool) -> Heading? {
  if is_one_of(tokens, 0, clause_words) {
    number = try tokens.get(1)
    is_heading = is_clause_number(number)
      and (is_flagged or is_title_at(tokens, 2) or opens_sentence(tokens[2..]))
    if not is_heading { return none }
    return Heading { decimal: number.text, size: 2 }
  }

  decimal = (try tokens.first()).text
  if not numbering.is_decimal(decimal) { return none }
  if is_one_of(tokens, 1, ["."]) { return Heading { decimal, size: 2 } }

  // Without any dot it may be a quantity, as in "30 Business Days after …".
  is_number = is_flagged
    or decimal.has('.')
    or position.is_next_main_clause(decimal)
      and (is_title_at(tokens, 1) or starts_with_subject(tokens[1..]))
  if is_number { Heading { decimal, size: 1 } } else { none }
}

// Tells "5 The Customer pays." and `5 "Fee" means …` from "5 Business Days are allowed."
fn starts_with_subject(tokens: [Token]) -> Bool {
  is_capitalized(tokens, 0) and vocabulary.determiners.has(tokens[0].text.lower_ascii())
    or starts_with_meaning(tokens)
}

// Tells "Section 5 The buyer pays." from "Section 5 Payment applies."
fn opens_sentence(tokens: [Token]) -> Bool {
  first = tokens.first() else return false

  // "All-risk Insurance" and "No 2" only look as if they did.
  if compound_end(tokens, 0) > 1 or skip_number_sign(tokens, 0) > 0 { return false }

  starts_with_subject(tokens)
    or vocabulary.opening_words.has(first.text)
    or first.text == "Subject" and is_one_of(tokens, 1, ["to"])
}

// Tells the heading "Annex A – Prices" from the sentence "Annex A sets out the prices."
fn is_title_at(tokens: [Token], start: Int) -> Bool {
  at = skip_range(tokens, start)
  next = tokens.get(at) else return true
  if next.gap is :line_break or is_one_of(tokens, at, dashes.or_colon) { return true }
  if caption_end(tokens, at) is some(end) {
    return end == tokens.size or tokens[end].gap is :line_break
  }

  if next.text == "." {
    return at + 1 == tokens.size
      or is_capitalized(tokens, at + 1)
      or closing_quote(tokens, at + 1) is not none
  }

  // A capital isn't enough, since a sentence can start "Schedule 1 Part B sets out".
  is_sentence = ends_as_sentence(tokens) and title_size(tokens[at..]) == 0
  next.has_capital() and not is_sentence
}

// Skips the "-7" of "Clause 5-7", whose dash doesn't lead into a title.
fn skip_range(tokens: [Token], at: Int) -> Int {
  is_range = is_one_of(tokens, at, dashes.of_range)
    and tokens[at].gap is :nothing
    and tokens.get(at + 1) is some(id)
    and id.gap is :nothing
    and is_annex_id(id)
  if is_range { at + 2 } else { at }
}

fn ends_as_sentence(tokens: [Token]) -> Bool {
  ends_in_quotation = is_one_of(tokens, tokens.size - 1, ["\"", "”", "“", "'", "’"])
  last = tokens.size - if ends_in_quotation { 2 } else { 1 }
  is_one_of(tokens, last, [".", ";", ":", ",", "and", "or"])
}

// Reads a title in quotation marks or brackets, such as "(Service Levels (SLA))".
fn caption_end(tokens: [Token], start: Int) -> Int? {
  if closing_quote(tokens, start) is some(closing) { return closing + 1 }
  if not is_one_of(tokens, start, ["("]) or bracketed_label_at(tokens, start) is not none {
    return none
  }

  var open_brackets = 0
  for at in start..tokens.size {
    if tokens[at].text == "(" { open_brackets += 1 }
    if tokens[at].text == ")" { open_brackets -= 1 }
    if open_brackets == 0 { return at + 1 }
  }

  none
}

// Reads a title that says what an annex belongs to, such as "(Prices) to Contract No. 15". It has
// to fill its line, since a sentence can go on after a dot in "No." or "Ltd.".
fn parent_title_size(tokens: [Token]) -> Int? {
  to_at = caption_end(tokens, 0) else 0
  if not is_one_of(tokens, to_at, ["to"]) { return none }
  rest = tokens[to_at + 1..]
  line = rest[..rest.find_where(token => token.gap is :line_break) else rest.size]

  // Starting an annex at "Appendix 1 to Annex A" would cut it off from Annex A's definitions.
  if annex_kind_at(line, 0) is not none and line.get(1) is some(id) and is_annex_id(id) {
    return none
  }

  var at = 0
  while at < line.size {
    end = compound_end(line, at)
    is_allowed = line[at].kind is not :word
      or line[at..end].any(token => token.has_capital())
      or vocabulary.small_words.has(line[at].text)
    if not is_allowed { return none }
    at = end
  }

  // "Annex 1 to 3" and "Annex A to C" are ranges.
  if line.any(token => token.has_capital() and not is_annex_id(token)) {
    to_at + 1 + line.size
  } else {
    none
  }
}

// A title is a first sentence or a first line with capitals on all but its minor words.
fn title_size(tokens: [Token]) -> Size {
  var has_words = false
  for at, token in tokens {
    if has_words and (token.ends_sentence() or token.gap is :line_break) { return at }
    if token.kind is not :word { continue }

    // "Pay the Fees" is a sentence, while "Scope of the Work" is a title.
    if token.text is "a" | "an" | "the" and is_capitalized(tokens, at - 1) { return 0 }

    is_minor = has_words and vocabulary.minor_words.has(token.text)
    if not is_minor and not token.has_capital() { return 0 }
    has_words = true
  }

  tokens.size
}

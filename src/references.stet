// Reads references to clauses and annexes, such as "clauses 4.2(a) and 5 of Annex B".
import ./capitals
import ./captions { Caption }
import ./et_seq
import ./headings
import ./numbering { Numbering }
import ./places { Place }
import ./tokens { Token, is_capitalized, is_one_of }
import ./vocabulary

pub type Reference = annex(name: Text) | clause(number: Text, within: Within)

// Which part a reference says that its clause is in. A part is the body or one annex. `nearest` is
// the reference's own part, or failing that, the body.
pub type Within = nearest | this_part | body | annex(name: Text)

// The tokens from `start` up to `end` stand for `reference`.
pub data Cited { start: Int, end: Int, reference: Reference }

// A keyword and the list after it. `cited` is empty if they point into some other document.
pub data Citation { cited: List<Cited>, end: Int, captions: List<Caption> = [] }

const plural_clause_words: [Str] = ["clauses", "sections", "articles", "paragraphs"]
pub const paragraph_words: [Str] = ["paragraph", "paragraphs"]
const point_words: [Str] = ["point", "points"]

const place_words: [Str] = [
  ",", "above", "agreement", "below", "body", "contract", "hereof", "hereto", "in", "main", "of",
  "the", "this",
]

const conjunctions: [Str] = ["and", "or"]
const dashes: [Str] = ["-", "–", "—", "\u{2010}", "\u{2011}"]
const range_words: [Str] = ["to", "through", "-", "–"]
const law_words: [Str] = ["Act", "Convention", "Directive", "Regulation", "Regulations"]
pub const law_abbreviations: [Str] = ["GDPR", "TFEU", "CISG", "VÕS"]

// These name laws too, but not after "to", as in "Annex 1 to the Source Code Agreement".
const loose_law_words: [Str] = ["Code", "Decree", "Law", "Ordinance", "Statute", "Treaty"]

// These keep a long paragraph from taking quadratic time.
const max_parents = 6  // one more than there are styles of label
const max_law_words = 12

pub fn Reference.name(self) -> Text {
  match self {
    :annex(name) => name
    :clause(number, :annex(name)) => "{number} of {name}"
    :clause(number, _) => number
  }
}

// Reads the citation that starts at `at`, if one does. `position` is the paragraph's own number.
pub fn read(tokens: [Token], at: Size, position: Numbering) -> Citation? {
  citation = try (read_clauses(tokens, at, position) else read_annexes(tokens, at))

  // There's no Schedule 10 in "the Delivery Schedule 10 days before".
  if may_end_term(tokens, at) and is_period(tokens, at + 1) { none } else { citation }
}

// Turns "clauses 1.1. and 1.9. apply" into "clauses 1.1 and 1.9 apply", so that no later step takes
// a cited number's own dot for the end of a sentence.
pub fn without_own_dots(tokens: [Token]) -> List<Token> {
  var kept = List<Token>(), dots = Set<Int>()
  for at, token in tokens {
    if first_number_at(tokens, at) is some(start) { dots.extend(own_dots_in_list(tokens, start)) }
    if not dots.has(at) { kept.push(token) }
  }

  kept
}

// Returns where the numbers would start, if there's a keyword or a word such as "Annex" at `at`.
pub fn first_number_at(tokens: [Token], at: Int) -> Int? {
  is_point = is_one_of(tokens, at - 1, [","]) and is_one_of(tokens, at, point_words)
  if is_point or headings.annex_kind_at(tokens, at) is not none { return at + 1 }
  read_keyword(tokens, at)?.0
}

fn own_dots_in_list(tokens: [Token], first: Int) -> List<Int> {
  var dots = List<Int>(), at = first, separators = Separators {}
  loop {
    start = at
    while number_or_label_end(tokens, at) is some(end) {
      at = end
      if is_own_dot(tokens, at) {
        dots.push(at)
        at += 1
      }
    }

    if at == start { return dots }
    end = captions.skip(tokens, et_seq.skip(tokens, at))
    at = headings.skip_number_sign(tokens, separators.skip(tokens, end) else return dots)
  }
}

fn number_or_label_end(tokens: [Token], at: Int) -> Int? {
  if headings.bracketed_label_at(tokens, at) is not none { return at + 3 }
  token = try tokens.get(at)
  if token.kind is :number or headings.is_annex_id(token) { at + 1 } else { none }
}

// `at` is where a cited number ends.
fn is_own_dot(tokens: [Token], at: Int) -> Bool {
  if not is_one_of(tokens, at, ["."]) or tokens[at].gap is not :nothing { return false }
  next = tokens.get(at + 1) else return false
  if next.gap is :line_break { return false }
  if headings.bracketed_label_at(tokens, at + 1) is not none { return next.gap is :nothing }
  caption = captions.read(tokens, at + 1) else return sentence_goes_on(tokens, at + 1)

  // A remark in brackets may be a sentence of its own.
  words = tokens[caption.start..caption.end]
  capitals.is_title(words) and not tokens[caption.end - 1].ends_sentence()
    or sentence_goes_on(tokens, caption.end + 1)
}

fn sentence_goes_on(tokens: [Token], at: Int) -> Bool {
  next = tokens.get(at) else return false
  next.gap is not :line_break
    and (next.kind is :word and not next.has_capital() or next.text == "," or dashes.has(next.text))
}

// Returns the clause or the annex of this contract that's cited at `start`, unless it's one of
// several.
pub fn read_single(tokens: [Token], start: Int, position: Numbering) -> Reference? {
  at = if is_one_of(tokens, start, ["the", "this"]) { start + 1 } else { start }
  var citation = try read(tokens, at, position)

  // "Schedule 1, paragraph 3" is just that paragraph.
  inner_at = citation.end + if is_one_of(tokens, citation.end, [","]) { 1 } else { 0 }
  if citation.cited.first()?.reference is some(:annex(name))
      and read_clauses(tokens, inner_at, position) is some(inner)
      and inner.cited.all(cited => cited.reference is :clause(_, :annex(other)) and other == name) {
    citation = inner
  }

  [only] = citation.cited else return none
  if is_joined_to_another(tokens, citation.end) { none } else { only.reference }
}

// Looks past words such as "of Annex A (Prices)" for "or clause 3", "and B" or "et seq.".
fn is_joined_to_another(tokens: [Token], citation_end: Int) -> Bool {
  var at = citation_end, has_list_comma = false
  loop {
    if read(tokens, at, Numbering()) is some(citation) {
      if tokens[at - 1].text == "," { has_list_comma = true }
      at = citation.end
    } else if captions.read(tokens, at) is some(caption) {
      at = caption.end + 1
    } else if is_one_of(tokens, at, ["to"]) and is_one_of(tokens, at + 1, ["the", "this"]) {
      at += 2
    } else if is_one_of(tokens, at, place_words) or headings.annex_kind_at(tokens, at) is not none {
      at += 1
    } else {
      break
    }
  }

  if et_seq.read(tokens, at) is not none { return true }

  // A list of two has no comma, so "clause 2, and clause 3 applies" isn't one.
  if tokens[at - 1].text == "," and is_one_of(tokens, at, ["and"]) and not has_list_comma {
    return false
  }

  var separators = Separators {}
  var next = separators.skip(tokens, at) else return false
  if tokens.get(next) is some(id) and headings.is_annex_id(id) {
    return not is_period(tokens, next)
  }

  while is_one_of(tokens, next, ["in", "the", "this"]) { next += 1 }
  read(tokens, next, Numbering()) is not none
}

pub fn has_citation(tokens: [Token]) -> Bool {
  for at in 0..tokens.size {
    if read(tokens, at, Numbering()) is not none { return true }
  }

  false
}

// Tells "Delivery Schedule" from "In Schedule" and "See Schedule".
fn may_end_term(tokens: [Token], at: Int) -> Bool {
  if not is_capitalized(tokens, at) or not is_capitalized(tokens, at - 1) { return false }
  before = tokens[at - 1].text.lower_ascii()
  before != "see"
    and not vocabulary.everyday_words.has(before)
    and not vocabulary.determiners.has(before)
}

// Looks for "10 days", "10 (ten) Business Days" or the like.
fn is_period(tokens: [Token], start: Int) -> Bool {
  var at = start + 1
  if is_one_of(tokens, at, ["("]) and is_one_of(tokens, at + 2, [")"]) { at += 3 }
  if is_one_of(tokens, at, ["business", "calendar", "working"]) { at += 1 }
  tokens[start].kind is :number
    and tokens.get(at) is some(unit)
    and vocabulary.time_units.has(unit.text.lower_ascii())
}

fn read_annexes(tokens: [Token], start: Size) -> Citation? {
  kind = try headings.annex_kind_at(tokens, start)
  if tokens[start].text is "schedule" | "exhibit" { return none }  // These are verbs too.
  (first, first_end) = try headings.annex_name(kind, tokens, start + 1)
  var end = first_end
  var cited: List<Cited> = [Cited { start, end, reference: :annex(first) }]
  var separators = Separators {}, titles = List<Caption>()
  loop {
    if captions.read(tokens, end) is some(caption) {
      titles.push(caption)
      end = caption.end + 1
    }

    if not is_one_of(tokens, start, [kind.plural]) { break }
    at = separators.skip(tokens, end) else break
    id_at = headings.skip_number_sign(tokens, at)  // as in "Annexes No. 1 and No. 2"
    (name, name_end) = headings.annex_name(kind, tokens, id_at) else break
    end = name_end
    cited.push(Cited { start: at, end, reference: :annex(name) })
  }

  if read_law(tokens, end, titles) is some(law) { return law }
  Citation {
    cited: if places.is_other_documents_annex(tokens, end) { [] } else { cited },
    end,
    captions: titles,
  }
}

fn read_clauses(tokens: [Token], start: Size, position: Numbering) -> Citation? {
  if read_keyword(tokens, start) is none { return none }  // A "point" can't start a citation.
  first = try read_law_list(tokens, start)
  if read_law(tokens, first.end, first.captions) is some(law) { return law }

  (list, named_after) = try read_with_parents(tokens, start, position, max_parents)
  part: Within = match named_after else places.before_keyword(tokens, start, list.parents_end) {
    some(:another_document) => return Citation { cited: [], end: list.end, captions: list.captions }
    some(:this_contract(named)) => named
    none => if list.is_relative { :this_part } else { :nearest }
  }

  cited = list.numbers.map(((from, to, number)) => Cited {
    start: from,
    end: to,
    reference: :clause(number, part),
  })

  Citation { cited, end: list.end, captions: list.captions }
}

// Reads on from a citation's first list, through "of section 1159" or ", paragraph 1, point (b)".
// Returns the whole citation if that leads to a law's name.
fn read_law(tokens: [Token], list_end: Int, take titles: List<Caption>) -> Citation? {
  var end = aside_end(tokens, list_end, is_subdivided: false), is_subdivided = false
  for _ in 0..max_parents {
    is_subdivision = is_one_of(tokens, end, [","])
      and (is_one_of(tokens, end + 1, paragraph_words) or is_one_of(tokens, end + 1, point_words))

    // In "Despite clause 9, paragraph 1 of Article 6 GDPR applies", clause 9 isn't the law's.
    is_parent = is_one_of(tokens, end, ["of"]) and not is_subdivided
    if not is_subdivision and not is_parent { break }
    list = read_law_list(tokens, end + 1) else break
    titles.extend(list.captions)
    is_subdivided = is_subdivision
    end = aside_end(tokens, list.end, is_subdivided)
  }

  annex_end = places.cited_annex_at(tokens, end + 1)?.1
  if is_subdivided and annex_end is not none { return none }
  if places.after_list(tokens, end) != :another_document { return none }
  is_law = is_one_of(tokens, end, law_abbreviations)
    or names_law(tokens, (annex_end else end) + 1, other_words: loose_law_words)
  if is_law { Citation { cited: [], end, captions: titles } } else { none }
}

// An aside may close with a comma too, as in "Article 6(1), point (b), of the GDPR".
fn aside_end(tokens: [Token], end: Int, is_subdivided: Bool) -> Int {
  is_aside = is_subdivided or is_one_of(tokens, end - 2, et_seq.last_words)
  has_comma = is_aside and is_one_of(tokens, end, [","]) and is_one_of(tokens, end + 1, ["of"])
  if has_comma { end + 1 } else { end }
}

fn read_law_list(tokens: [Token], start: Int) -> NumberList? {
  read_list(tokens, start, Numbering(), :parent, is_of_law: true)
}

// "Paragraph (b)" is in the current clause, unless it goes on "of clause 4".
fn read_with_parents(
  tokens: [Token],
  start: Int,
  position: Numbering,
  parents_left: Int,
) -> (NumberList, Place?)? {
  decreases parents_left

  list = try read_list(tokens, start, position, :own_number)
  of_at = et_seq.resume_after(tokens, list.end) else list.end
  if is_counted_in_parent(tokens, list, of_at) { return (list, :another_document) }

  // allow(deep-input): it goes no deeper than max_parents
  if parents_left > 0
      and is_one_of(tokens, of_at, ["of"])
      and read_with_parents(tokens, of_at + 1, position, parents_left - 1)
        is some((parent, place)) {
    items = try read_list(tokens, start, parent.last, :parent)
    NumberList { is_relative, parents_end, .. } = parent
    return (NumberList { ..items, is_relative, parents_end }, place)
  }

  (list, places.after_list(tokens, list.end))
}

// "Paragraph 2 of clause 5" may be 5.2, 5(2) or a paragraph with no number, but isn't clause 2.
fn is_counted_in_parent(tokens: [Token], list: NumberList, of_at: Int) -> Bool {
  keyword = of_at + if is_one_of(tokens, of_at + 1, ["this"]) { 2 } else { 1 }
  not list.is_relative
    and not list.last.number().has('.')
    and is_one_of(tokens, of_at, ["of"])
    and read_keyword(tokens, keyword) is not none
}

type NumberList {
  numbers: List<(Int, Int, Text)>,  // where each starts and ends, and what it is in full
  captions: List<Caption>,
  last: Numbering,
  is_relative: Bool,  // whether it has only labels, and so is in the current clause
  end: Int,
  parents_end: Int,  // where "of clause 4" ends, if that follows, and otherwise `end`
}

// What a bare label is read from: the number of its own paragraph, that of the clause that it says
// it's "of", or the one before it in a list.
type Origin = own_number | parent | previous

// A law's list may also have points, numbers of four digits and "et seq.".
fn read_list(
  tokens: [Token],
  start: Int,
  position: Numbering,
  origin: Origin,
  is_of_law: Bool = false,
) -> NumberList? {
  point = if is_of_law { read_point_keyword(tokens, start) } else { none }
  (first_at, is_plural) = try (point else read_keyword(tokens, start))
  var last = copy position
  var end = try read_number(tokens, first_at, edit last, origin, is_of_law)
  var numbers: List<(Int, Int, Text)> = [(start, end, last.number())]
  var separators = Separators {}, titles = List<Caption>()
  loop {
    if is_of_law { end = et_seq.skip(tokens, end) }
    if captions.read(tokens, end) is some(caption) {
      titles.push(caption)
      end = caption.end + 1
    }

    at = separators.skip(tokens, end) else break
    has_et_seq = is_of_law and et_seq.read(tokens, at + 1) is not none
    if not is_plural and not has_et_seq and not is_alike(tokens, at, last.number()) { break }
    end = read_number(tokens, at, edit last, :previous, is_of_law) else break
    numbers.push((at, end, last.number()))
  }

  is_relative = tokens[first_at].text == "("
  NumberList { numbers, captions: titles, last, is_relative, end, parents_end: end }
}

// Reads "clause", "Sub-clauses", "§§" or the like. Returns where it ends, and whether it's plural.
fn read_keyword(tokens: [Token], start: Int) -> (Int, Bool)? {
  if is_one_of(tokens, start, ["§"]) and is_one_of(tokens, start + 1, ["§"]) {
    return (start + 2, true)
  }

  has_prefix =
    is_one_of(tokens, start, ["sub"]) and tokens.get(start + 1) is some(next) and next.is_hyphen()
  at = if has_prefix { start + 2 } else { start }
  lower = (try tokens.get(at)).text.lower_ascii()
  word = lower.trim_prefix("sub")
  is_plural = plural_clause_words.has(word)
  if is_plural or headings.clause_words.has(word) { (at + 1, is_plural) } else { none }
}

// The same for the "point" of "Article 6, point (b)".
fn read_point_keyword(tokens: [Token], at: Int) -> (Int, Bool)? {
  if not is_one_of(tokens, at, point_words) { return none }
  (at + 1, is_one_of(tokens, at, ["points"]))
}

fn starts_with_four_digits(token: Token) -> Bool {
  token.text.size >= 4 and token.text.bytes[..4].all(byte => byte.is_digit())
}

// Reads "4.2", "4.2(a)(i)" or "(b)", moves `number` there, and returns where it ends.
fn read_number(
  tokens: [Token],
  start: Int,
  edit number: Numbering,
  origin: Origin,
  is_of_law: Bool,
) -> Int? {
  first = try tokens.get(start)
  var end = start
  if headings.is_clause_number(first) or is_of_law and starts_with_four_digits(first) {
    number.start_clause(first.text)
    end += 1
  }

  while headings.bracketed_label_at(tokens, end) is some(label) {
    if end > start and starts_list_in_sentence(tokens, end) { break }
    if number.number().size > numbering.max_number_size { break }
    if end > start or origin is :parent {
      number.start_subitem(label)
    } else if origin is :previous {
      number.move_beside(label)
    } else if is_one_of(tokens, end + 3, ["below"]) or not number.move_back_to(label) {
      number.start_item(label, is_introduced: false)
    }

    end += 3
  }

  if end > start { end } else { none }
}

// Tells the label in "under clause 5 (a) pay, and (b) deliver" from that in "clause 5 (a) above".
fn starts_list_in_sentence(tokens: [Token], at: Int) -> Bool {
  after = et_seq.resume_after(tokens, at + 3) else (at + 3)
  tokens[at].gap is not :nothing
    and tokens.get(at + 3) is some(next)
    and next.is_word_or_number()
    and not is_one_of(tokens, after, ["above", "below", "of", "and", "or", "applies", "shall"])
}

// After a singular keyword, a list only goes on with a number in the same form as the last, as in
// "clause 4.1 or 4.2", "clause 4(a) or (b)" and "clause 4 or 5.", but not "clause 4 and 30 days".
fn is_alike(tokens: [Token], at: Int, last: Str) -> Bool {
  next = tokens.get(at) else return false
  if next.text == "(" { return last.ends_with(")") }
  if next.text.has('.') and last.has('.') { return true }
  ends_citation = is_one_of(tokens, at + 1, ["above", "below", ".", ",", ";"])
    or places.after_list(tokens, at + 1) is not none
  next.kind is :number and is_one_of(tokens, at - 1, conjunctions) and ends_citation
}

// Reads what's between the items of one list.
pub data Separators { has_had_conjunction: Bool = false }

// Returns where the next item would start. A comma after the "and" belongs to the sentence, as in
// "under clauses 4 and 5, 30 days are allowed".
pub fn Separators.skip(edit self, tokens: [Token], at: Int) -> Int? {
  if is_one_of(tokens, at, range_words) { return at + 1 }

  has_comma = is_one_of(tokens, at, [","]) and not @has_had_conjunction
  next = if has_comma { at + 1 } else { at }
  if is_one_of(tokens, next, conjunctions) {
    @has_had_conjunction = true
    is_double = is_one_of(tokens, next + 1, ["/"]) and is_one_of(tokens, next + 2, conjunctions)
    return next + if is_double { 3 } else { 1 }
  }

  if has_comma { next } else { none }
}

// Looks for a name such as "the 1980 Vienna Convention" or "the Law of Obligations Act".
pub fn names_law(tokens: [Token], start: Int, other_words: [Str] = []) -> Bool {
  first = if is_one_of(tokens, start, ["the"]) { start + 1 } else { start }
  for token in tokens[first..].first_items(max_law_words) {
    if law_words.has(token.text) or law_abbreviations.has(token.text) { return true }
    if other_words.has(token.text) { return true }
    if not token.has_capital() and token.kind is not :number and token.text != "of" { return false }
  }

  false
}

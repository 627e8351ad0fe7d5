// Reads a keyword and the list of numbers after it, as in "clauses 1 (Fees), 2.1(a) and 3".
import ./captions { Caption }
import ./dashes
import ./et_seq
import ./headings
import ./numbering { Numbering }
import ./places
import ./tokens { Token, is_one_of }

// A list's captions, and where its last item or that item's caption ends.
pub data Walked { captions: List<Caption>, end: Int }

pub data ClauseList {
  numbers: List<(Int, Int, Text)>,  // where each starts and ends, and what it is in full
  captions: List<Caption>,
  last: Numbering,
  is_relative: Bool,  // whether it has only labels, and so is in the current clause
  end: Int,
}

// What a bare label is read from: the number of its own paragraph, that of the clause that it says
// it's "of", or the one before it in a list.
pub type Origin = own_number | parent | previous

pub const paragraph_words: [Str] = ["paragraph", "paragraphs"]
pub const point_words: [Str] = ["point", "points"]
const plural_clause_words: [Str] = ["clauses", "sections", "articles", "paragraphs"]
const conjunctions: [Str] = ["and", "or"]
const range_words: [Str] = ["to", "through"]

// Goes on from a list's first item, past each caption and separator. Lists differ only in their
// items, so `read_item` reads the one at a position and returns its end, or none to end the list.
pub inline fn walk(tokens: [Token], first_end: Int, read_item: fn(Int) -> Int?) -> Walked {
  var found = List<Caption>(), end = first_end, separators = Separators {}
  loop {
    if captions.read(tokens, end) is some(caption) {
      found.push(caption)
      end = caption.end + 1
    }

    at = separators.skip(tokens, end) else break
    end = read_item(at) else break
  }

  Walked { captions: found, end }
}

// Reads what's between the items of one list.
pub data Separators { has_had_conjunction: Bool = false }

// Returns where the next item would start. A comma after the "and" belongs to the sentence, as in
// "under clauses 4 and 5, 30 days are allowed".
pub fn Separators.skip(edit self, tokens: [Token], at: Int) -> Int? {
  if is_one_of(tokens, at, range_words) or is_one_of(tokens, at, dashes.of_range) { return at + 1 }

  has_comma = is_one_of(tokens, at, [","]) and not @has_had_conjunction
  next = if has_comma { at + 1 } else { at }
  if is_one_of(tokens, next, conjunctions) {
    @has_had_conjunction = true
    is_double = is_one_of(tokens, next + 1, ["/"]) and is_one_of(tokens, next + 2, conjunctions)
    return next + if is_double { 3 } else { 1 }
  }

  if has_comma { next } else { none }
}

// Reads a list of the contract's clauses, whose keyword is at `start`.
pub fn read_clauses(
  tokens: [Token],
  start: Int,
  position: Numbering,
  origin: Origin,
) -> ClauseList? {
  (first_at, is_plural) = try read_keyword(tokens, start)
  var last = copy position
  first_end = try read_number(tokens, first_at, edit last, origin)
  var numbers: List<(Int, Int, Text)> = [(start, first_end, last.number())]
  list = walk(tokens, first_end, at => {
    if not is_plural and not is_alike(tokens, at, last.number()) { return none }
    end = try read_number(tokens, at, edit last, :previous)
    numbers.push((at, end, last.number()))
    end
  })

  is_relative = tokens[first_at].text == "("
  ClauseList { numbers, captions: list.captions, last, is_relative, end: list.end }
}

// Reads "clause", "Sub-clauses", "§§" or the like. Returns where it ends, and whether it's plural.
pub fn read_keyword(tokens: [Token], start: Int) -> (Int, Bool)? {
  if is_one_of(tokens, start, ["§"]) and is_one_of(tokens, start + 1, ["§"]) {
    return (start + 2, true)
  }

  has_prefix =
    is_one_of(tokens, start, ["sub"]) and tokens.get(start + 1) is some(next) and next.is_hyphen()
  at = if has_prefix { start + 2 } else { start }
  lower = (try tokens.get(at)).text.lower_ascii()
  word = lower.trim_prefix("sub")
  is_plural = plural_clause_words.has(word)
  if is_plural or headings.clause_words.has(word) { (at + 1, is_plural) } else { none }
}

// Returns where the numbers would start, if there's a keyword or a word such as "Annex" at `at`.
pub fn first_number_at(tokens: [Token], at: Int) -> Int? {
  is_point = is_one_of(tokens, at - 1, [","]) and is_one_of(tokens, at, point_words)
  if is_point or headings.annex_kind_at(tokens, at) is not none { return at + 1 }
  read_keyword(tokens, at)?.0
}

// Reads "4.2", "4.2(a)(i)" or "(b)", moves `number` there, and returns where it ends.
pub fn read_number(tokens: [Token], start: Int, edit number: Numbering, origin: Origin) -> Int? {
  first = try tokens.get(start)
  if headings.is_clause_number(first) {
    number.start_clause(first.text)
    return read_sublabels(tokens, start + 1, edit number)
  }

  label = try headings.bracketed_label_at(tokens, start)
  if is_too_long(number) { return none }
  match origin {
    :parent => number.start_subitem(label)
    :previous => number.move_beside(label)
    :own_number => if is_one_of(tokens, start + 3, ["below"]) or not number.move_back_to(label) {
      number.start_item(label, is_introduced: false)
    }
  }

  read_sublabels(tokens, start + 3, edit number)
}

// Reads any labels that go on from `number`, like the "(a)(i)" of "4.2(a)(i)".
pub fn read_sublabels(tokens: [Token], start: Int, edit number: Numbering) -> Int {
  var end = start
  while headings.bracketed_label_at(tokens, end) is some(label) {
    if starts_list_in_sentence(tokens, end) or is_too_long(number) { break }
    number.start_subitem(label)
    end += 3
  }

  end
}

fn is_too_long(number: Numbering) -> Bool { number.number().size > numbering.max_number_size }

// Tells the label in "under clause 5 (a) pay, and (b) deliver" from that in "clause 5 (a) above".
fn starts_list_in_sentence(tokens: [Token], at: Int) -> Bool {
  after = et_seq.resume_after(tokens, at + 3) else (at + 3)
  tokens[at].gap is not :nothing
    and tokens.get(at + 3) is some(next)
    and next.is_word_or_number()
    and not is_one_of(tokens, after, ["above", "below", "of", "and", "or", "applies", "shall"])
}

// After a singular keyword, a list only goes on with a number in the same form as the last, as in
// "clause 4.1 or 4.2", "clause 4(a) or (b)" and "clause 4 or 5.", but not "clause 4 and 30 days".
pub fn is_alike(tokens: [Token], at: Int, last: Str) -> Bool {
  next = tokens.get(at) else return false
  if next.text == "(" { return last.ends_with(")") }
  if next.text.has('.') and last.has('.') { return true }
  ends_citation = is_one_of(tokens, at + 1, ["above", "below", ".", ",", ";"])
    or places.after_list(tokens, at + 1) is not none
  next.kind is :number and is_one_of(tokens, at - 1, conjunctions) and ends_citation
}

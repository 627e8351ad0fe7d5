// Reads references to clauses and annexes, such as "clauses 4.2(a) and 5 of Annex B".
import ./captions { Caption }
import ./cited_lists { ClauseList }
import ./et_seq
import ./headings
import ./laws
import ./numbering { Numbering }
import ./places { Place }
import ./tokens { Token, is_capitalized, is_one_of }
import ./vocabulary

pub type Reference = annex(name: Text) | clause(number: Text, within: Within)

// Which part a reference says that its clause is in. A part is the body or one annex. `nearest` is
// the reference's own part, or failing that, the body.
pub type Within = nearest | this_part | body | annex(name: Text)

// The tokens from `start` up to `end` stand for `reference`.
pub data Cited { start: Int, end: Int, reference: Reference }

// A keyword and the list after it. `cited` is empty if they point into some other document.
pub data Citation { cited: List<Cited>, end: Int, captions: List<Caption> = [] }

// This keeps a long paragraph from taking quadratic time.
pub const max_parents = 6  // one more than there are styles of label

pub fn Reference.name(self) -> Text {
  match self {
    :annex(name) => name
    :clause(number, :annex(name)) => "{number} of {name}"
    :clause(number, _) => number
  }
}

// Reads the citation that starts at `at`, if one does. `position` is the paragraph's own number.
pub fn read(tokens: [Token], at: Size, position: Numbering) -> Citation? {
  citation = try (read_clauses(tokens, at, position) else read_annexes(tokens, at))

  // There's no Schedule 10 in "the Delivery Schedule 10 days before".
  if may_end_term(tokens, at) and is_period(tokens, at + 1) { none } else { citation }
}

pub fn has_citation(tokens: [Token]) -> Bool {
  for at in 0..tokens.size {
    if read(tokens, at, Numbering()) is not none { return true }
  }

  false
}

// Tells "Delivery Schedule" from "In Schedule" and "See Schedule".
fn may_end_term(tokens: [Token], at: Int) -> Bool {
  if not is_capitalized(tokens, at) or not is_capitalized(tokens, at - 1) { return false }
  before = tokens[at - 1].text.lower_ascii()
  before != "see"
    and not vocabulary.everyday_words.has(before)
    and not vocabulary.determiners.has(before)
}

// Looks for "10 days", "10 (ten) Business Days" or the like.
pub fn is_period(tokens: [Token], start: Int) -> Bool {
  var at = start + 1
  if is_one_of(tokens, at, ["("]) and is_one_of(tokens, at + 2, [")"]) { at += 3 }
  if is_one_of(tokens, at, ["business", "calendar", "working"]) { at += 1 }
  tokens[start].kind is :number
    and tokens.get(at) is some(unit)
    and vocabulary.time_units.has(unit.text.lower_ascii())
}

fn read_annexes(tokens: [Token], start: Size) -> Citation? {
  kind = try headings.annex_kind_at(tokens, start)
  if tokens[start].text is "schedule" | "exhibit" { return none }  // These are verbs too.
  (first, first_end) = try headings.annex_name(kind, tokens, start + 1)
  var cited: List<Cited> = [Cited { start, end: first_end, reference: :annex(first) }]
  list = cited_lists.walk(tokens, first_end, at => {
    if not is_one_of(tokens, start, [kind.plural]) { return none }
    id_at = headings.skip_number_sign(tokens, at)  // as in "Annexes No. 1 and No. 2"
    (name, end) = try headings.annex_name(kind, tokens, id_at)
    cited.push(Cited { start: at, end, reference: :annex(name) })
    end
  })

  if laws.read_after_annexes(tokens, list) is some(law) { return law }
  if places.is_other_documents_annex(tokens, list.end) { cited.clear() }
  Citation { cited, end: list.end, captions: list.captions }
}

pub fn read_clauses(tokens: [Token], start: Size, position: Numbering) -> Citation? {
  // A "point" can't start a citation, even a law's.
  if cited_lists.read_keyword(tokens, start) is none { return none }
  if laws.read_clauses(tokens, start) is some(law) { return law }

  Nested { list, parents_end, place } = try read_with_parents(tokens, start, position, max_parents)
  part: Within = match place else places.before_keyword(tokens, start, parents_end) {
    some(:another_document) => return Citation { cited: [], end: list.end, captions: list.captions }
    some(:this_contract(named)) => named
    none => if list.is_relative { :this_part } else { :nearest }
  }

  cited = list.numbers.map(((from, to, number)) => Cited {
    start: from,
    end: to,
    reference: :clause(number, part),
  })

  Citation { cited, end: list.end, captions: list.captions }
}

// A list, where the last of any parents such as "of clause 4" ends, and the place that follows.
type Nested { list: ClauseList, parents_end: Int, place: Place? }

// "Paragraph (b)" is in the current clause, unless it goes on "of clause 4".
fn read_with_parents(
  tokens: [Token],
  start: Int,
  position: Numbering,
  parents_left: Int,
) -> Nested? {
  decreases parents_left

  list = try cited_lists.read_clauses(tokens, start, position, :own_number)
  end = list.end
  of_at = et_seq.resume_after(tokens, end) else end

  // It can't be checked, so it's left alone as another document's would be.
  if is_counted_in_parent(tokens, list, of_at) {
    return Nested { list, parents_end: end, place: :another_document }
  }

  // allow(deep-input): it goes no deeper than max_parents
  if parents_left > 0
      and is_one_of(tokens, of_at, ["of"])
      and read_with_parents(tokens, of_at + 1, position, parents_left - 1) is some(parent) {
    items = try cited_lists.read_clauses(tokens, start, parent.list.last, :parent)
    return Nested { ..parent, list: ClauseList { ..items, is_relative: parent.list.is_relative } }
  }

  Nested { list, parents_end: end, place: places.after_list(tokens, end) }
}

// "Paragraph 2 of clause 5" may be 5.2, 5(2) or a paragraph with no number, but isn't clause 2.
fn is_counted_in_parent(tokens: [Token], list: ClauseList, of_at: Int) -> Bool {
  keyword = of_at + if is_one_of(tokens, of_at + 1, ["this"]) { 2 } else { 1 }
  not list.is_relative
    and not list.last.number().has('.')
    and is_one_of(tokens, of_at, ["of"])
    and cited_lists.read_keyword(tokens, keyword) is not none
}

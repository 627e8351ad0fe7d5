// Reads where a definition says that its meaning is, as in `"Fee" is defined in clause 2`.
import ./captions
import ./cited_lists { Separators }
import ./definitions { Meaning }
import ./et_seq
import ./headings
import ./numbering { Numbering }
import ./quotations { closing_quote }
import ./references { Reference }
import ./tokens { Token, compound_end, has_any_at, is_capitalized, is_one_of }

// After "has the meaning", one of these starts another thought, so a later "in" isn't a pointer's.
const turning_words: [Str] = [
  ";", "and", "but", "except", "meaning", "meanings", "save", "than", "unless",
]

const place_words: [Str] = [
  ",", "above", "agreement", "below", "body", "contract", "hereof", "hereto", "in", "main", "of",
  "the", "this",
]

// Reads on from "has the meaning" through its "in", past asides such as ", if any,".
pub fn pointing_words_end(tokens: [Token], start: Int) -> Int? {
  var is_in_commas = false, open_brackets = 0, quotation_end = 0
  for at in start..tokens.size {
    if at <= quotation_end { continue }
    quotation_end = closing_quote(tokens, at) else quotation_end
    if tokens[at].text == "(" { open_brackets += 1 }
    if tokens[at].text == ")" { open_brackets -= 1 }
    if open_brackets < 0 or starts_another_thought(tokens, at) { return none }
    if open_brackets > 0 { continue }
    if tokens[at].text == "," { is_in_commas = not is_in_commas }

    // This isn't the first "in" of "the same meaning in this Annex as in clause 2".
    is_compared = has_any_at(tokens, at - 2, ["same meaning"])
      and is_one_of(tokens, captions.skip(tokens, at + 3), ["as"])
    if is_one_of(tokens, at, ["in"]) and not is_in_commas and not is_compared { return at + 1 }
  }

  none
}

// "When used in Annex A" says where a meaning applies, while "as used in Annex A" points there.
fn starts_another_thought(tokens: [Token], at: Int) -> Bool {
  if is_one_of(tokens, at, ["used"]) {
    return not is_one_of(tokens, at - 1, ["as"]) and not is_one_of(tokens, at - 2, ["as"])
  }

  tokens[at].ends_sentence() or is_one_of(tokens, at, turning_words)
}

// Reads what follows the "in", if that's the Agreement or one of its clauses or annexes.
pub fn read_destination(tokens: [Token], at: Int, position: Numbering) -> Meaning? {
  if names_this_agreement(tokens, at) { return :agreement }
  :pointer(try read_single(tokens, at, position))
}

fn names_this_agreement(tokens: [Token], at: Int) -> Bool {
  is_one_of(tokens, at, ["the", "this"])
    and is_one_of(tokens, at + 1, ["agreement", "contract"])
    and not starts_longer_name(tokens, at + 1)
}

// Recognizes the first word of "Contract Law Act", "Contract 15" or "Agreement on the EEA".
fn starts_longer_name(tokens: [Token], at: Int) -> Bool {
  next = tokens.get(at + 1) else return false
  if next.gap is :line_break { return false }
  if is_one_of(tokens, at + 1, ["for", "of", "on", "to"]) {
    return is_capitalized(tokens, at + if is_one_of(tokens, at + 2, ["the"]) { 3 } else { 2 })
  }

  next.has_capital() or next.kind is :number | :possessive or compound_end(tokens, at) > at + 1
}

// Returns the clause or the annex of this contract that's cited at `start`, unless it's one of
// several.
fn read_single(tokens: [Token], start: Int, position: Numbering) -> Reference? {
  at = if is_one_of(tokens, start, ["the", "this"]) { start + 1 } else { start }
  var citation = try references.read(tokens, at, position)

  // "Schedule 1, paragraph 3" is just that paragraph.
  inner_at = citation.end + if is_one_of(tokens, citation.end, [","]) { 1 } else { 0 }
  if citation.cited.first()?.reference is some(:annex(name))
      and references.read_clauses(tokens, inner_at, position) is some(inner)
      and inner.cited.all(cited => cited.reference is :clause(_, :annex(other)) and other == name) {
    citation = inner
  }

  [only] = citation.cited else return none
  if is_joined_to_another(tokens, citation.end) { none } else { only.reference }
}

// Looks past words such as "of Annex A (Prices)" for "or clause 3", "and B" or "et seq.".
fn is_joined_to_another(tokens: [Token], citation_end: Int) -> Bool {
  var at = citation_end, has_list_comma = false
  loop {
    if references.read(tokens, at, Numbering()) is some(citation) {
      if tokens[at - 1].text == "," { has_list_comma = true }
      at = citation.end
    } else if captions.read(tokens, at) is some(caption) {
      at = caption.end + 1
    } else if is_one_of(tokens, at, ["to"]) and is_one_of(tokens, at + 1, ["the", "this"]) {
      at += 2
    } else if is_one_of(tokens, at, place_words) or headings.annex_kind_at(tokens, at) is not none {
      at += 1
    } else {
      break
    }
  }

  if et_seq.read(tokens, at) is not none { return true }

  // A list of two has no comma, so "clause 2, and clause 3 applies" isn't one.
  if tokens[at - 1].text == "," and is_one_of(tokens, at, ["and"]) and not has_list_comma {
    return false
  }

  var separators = Separators {}
  var next = separators.skip(tokens, at) else return false
  if tokens.get(next) is some(id) and headings.is_annex_id(id) {
    return not references.is_period(tokens, next)
  }

  while is_one_of(tokens, next, ["in", "the", "this"]) { next += 1 }
  references.read(tokens, next, Numbering()) is not none
}

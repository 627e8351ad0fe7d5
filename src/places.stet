// Reads the words around a citation that say where its clauses are, such as "of Annex B".
import ./captions
import ./cited_lists { Separators, paragraph_words }
import ./et_seq
import ./headings { AnnexKind }
import ./laws { names_law }
import ./references { Within }
import ./tokens { Token, is_capitalized, is_one_of }

// A function that returns a `Place?` gives none if the words name no place.
pub type Place = this_contract(Within) | another_document

const closing_marks: [Str] = [")", "]", "\"", "”", "“", "'", "’", "»"]

// Reads the place after a list of clauses, as in "clause 2 of Annex B" and "Article 28 GDPR".
pub fn after_list(tokens: [Token], list_end: Int) -> Place? {
  // Past "et seq.", only this contract's parts count. A law's name there is read with its citation.
  if et_seq.resume_after(tokens, list_end) is some(at)
      and of_annex_or_document(tokens, at) is some(:this_contract(part)) {
    return :this_contract(part)
  }

  of_annex_or_document(tokens, list_end)
}

// Reads the place before a keyword, as in "Schedule 1 paragraph 2" and "GDPR Article 28".
pub fn before_keyword(tokens: [Token], keyword: Int, citation_end: Int) -> Place? {
  if tokens[keyword].gap is :line_break { return none }

  // Any other comma belongs to the sentence, as in "Subject to Schedule 1, clause 3 applies".
  has_inner_comma = is_one_of(tokens, keyword - 1, [","])
    and (is_one_of(tokens, keyword, paragraph_words) or is_sentence_end(tokens, citation_end))
  place_end = if has_inner_comma { keyword - 1 } else { keyword }
  name_end = captions.opening_before(tokens, place_end) else place_end
  if headings.annex_before(tokens, name_end) is some(name) { return :this_contract(:annex(name)) }

  follows_law = is_one_of(tokens, keyword - 1, laws.abbreviations)
    and not is_one_of(tokens, keyword, ["clause", "clauses"])
  if follows_law { :another_document } else { none }
}

// `end` is where an annex's name and any caption end.
pub fn is_other_documents_annex(tokens: [Token], end: Int) -> Bool {
  if is_one_of(tokens, end, ["to"]) { return names_law(tokens, end + 1) }
  headings.annex_at(tokens, end + 1) is none and of_document(tokens, end) == :another_document
}

// Reads "Annex A" or "Annex A (Prices)". Returns the annex's name, and where all of that ends.
pub fn cited_annex_at(tokens: [Token], at: Int) -> (Text, Int)? {
  (name, end) = try headings.annex_at(tokens, at)
  (name, captions.skip(tokens, end))
}

fn of_annex_or_document(tokens: [Token], at: Int) -> Place? {
  of_named_annex(tokens, at) else of_document(tokens, at)
}

// Reads "of Annex B", or "in Annex I to the Regulation".
fn of_named_annex(tokens: [Token], at: Int) -> Place? {
  if not is_one_of(tokens, at, ["of", "in"]) { return none }
  (name, end) = try cited_annex_at(tokens, at + 1)
  if is_other_documents_annex(tokens, end) { return :another_document }
  :this_contract(:annex(name))
}

// Reads "of this Agreement", "in this Annex", "of the Lease" or "GDPR".
fn of_document(tokens: [Token], at: Int) -> Place? {
  // This comes first, or "of the Contract Law Act" would be this contract.
  if is_one_of(tokens, at, ["of"]) and names_law(tokens, at + 1) { return :another_document }
  if own_part_at(tokens, at) is some(part) { return :this_contract(part) }
  if names_other_document(tokens, at) { :another_document } else { none }
}

fn own_part_at(tokens: [Token], at: Int) -> Within? {
  if not is_one_of(tokens, at, ["of", "in"]) { return none }
  if not is_one_of(tokens, at + 1, ["this", "these", "the"]) { return none }
  if is_one_of(tokens, at + 2, ["agreement", "contract", "main", "body"]) { return :body }
  is_this_annex = is_one_of(tokens, at + 1, ["this"])
    and AnnexKind.all.any(kind => is_one_of(tokens, at + 2, [kind.singular]))
  if is_this_annex { :this_part } else { none }
}

fn names_other_document(tokens: [Token], at: Int) -> Bool {
  if is_one_of(tokens, at, ["of"]) {
    name_at = if is_one_of(tokens, at + 1, ["the"]) { at + 2 } else { at + 1 }
    return is_capitalized(tokens, name_at) and not is_one_of(tokens, name_at, ["this", "these"])
  }

  is_one_of(tokens, at, laws.abbreviations)
}

// Closing brackets and quotation marks may come first.
fn is_sentence_end(tokens: [Token], citation_end: Int) -> Bool {
  var at = captions.skip(tokens, uncited_number_end(tokens, citation_end) else citation_end)
  while is_one_of(tokens, at, closing_marks) and tokens[at].gap is :nothing { at += 1 }
  mark = tokens.get(at) else return true
  mark.ends_sentence()
}

// Reads a number that a singular keyword leaves out of its list, like the "-3" of "clause 2-3".
fn uncited_number_end(tokens: [Token], start: Int) -> Int? {
  var separators = Separators {}
  at = try separators.skip(tokens, start)
  if headings.is_clause_number(try tokens.get(at)) { at + 1 } else { none }
}

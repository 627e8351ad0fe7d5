// Reads a citation that leads to a law's name, such as "§§ 115 and 1043 of the Civil Code". Its
// wording may be looser than that of the contract's own references.
import ./cited_lists { Origin, Walked, paragraph_words, point_words }
import ./et_seq
import ./numbering { Numbering }
import ./places
import ./references { Citation, max_parents }
import ./tokens { Token, is_one_of }

pub const abbreviations: [Str] = ["GDPR", "TFEU", "CISG", "VÕS"]
const law_words: [Str] = ["Act", "Convention", "Directive", "Regulation", "Regulations"]

// These name laws too, but not after "to", as in "Annex 1 to the Source Code Agreement".
const loose_law_words: [Str] = ["Code", "Decree", "Law", "Ordinance", "Statute", "Treaty"]

// This keeps a long paragraph from taking quadratic time.
const max_law_words = 12

// One of a citation's lists. An aside may have a comma between it and its "of".
type Step { list: Walked, ends_in_aside: Bool }

// Reads a law's citation whose keyword is at `start`.
pub fn read_clauses(tokens: [Token], start: Int) -> Citation? {
  read_to_name(tokens, try read_step(tokens, start, is_subdivision: false))
}

// Returns the whole citation if a list of annexes goes on to a law's name.
pub fn read_after_annexes(tokens: [Token], annexes: Walked) -> Citation? {
  read_to_name(tokens, Step { list: annexes, ends_in_aside: false })
}

// Reads on from a citation's first list, through "of section 1159" or ", paragraph 1, point (b)".
fn read_to_name(tokens: [Token], first: Step) -> Citation? {
  var all_captions = copy first.list.captions, end = first.end(tokens), is_subdivided = false
  for _ in 0..max_parents {
    is_subdivision = is_one_of(tokens, end, [","])
      and (is_one_of(tokens, end + 1, paragraph_words) or is_one_of(tokens, end + 1, point_words))

    // In "Despite clause 9, paragraph 1 of Article 6 GDPR applies", clause 9 isn't the law's.
    is_parent = is_one_of(tokens, end, ["of"]) and not is_subdivided
    if not is_subdivision and not is_parent { break }
    step = read_step(tokens, end + 1, is_subdivision) else break
    all_captions.extend(step.list.captions)
    is_subdivided = is_subdivision
    end = step.end(tokens)
  }

  annex_end = places.cited_annex_at(tokens, end + 1)?.1
  if is_subdivided and annex_end is not none { return none }
  if places.after_list(tokens, end) != :another_document { return none }
  is_law = is_one_of(tokens, end, abbreviations)
    or names_law(tokens, (annex_end else end) + 1, other_words: loose_law_words)
  if is_law { Citation { cited: [], end, captions: all_captions } } else { none }
}

// Unlike a list of the contract's clauses, a law's may have points, numbers of four digits, and
// "et seq." after any number.
fn read_step(tokens: [Token], start: Int, is_subdivision: Bool) -> Step? {
  (first_at, is_plural) =
    try (read_point(tokens, start) else cited_lists.read_keyword(tokens, start))
  var last = Numbering()
  var number_end = try read_number(tokens, first_at, edit last, :parent)
  list = cited_lists.walk(tokens, et_seq.skip(tokens, number_end), at => {
    goes_on = is_plural
      or et_seq.read(tokens, at + 1) is not none
      or cited_lists.is_alike(tokens, at, last.number())
    if not goes_on { return none }
    number_end = try read_number(tokens, at, edit last, :previous)
    et_seq.skip(tokens, number_end)
  })

  // "Et seq." is only an aside with its dot.
  ends_in_et_seq = et_seq.read(tokens, number_end) == list.end and tokens[list.end - 1].text == "."
  Step { list, ends_in_aside: is_subdivision or ends_in_et_seq }
}

// Takes in the comma that closes an aside, as in "Article 6(1), point (b), of the GDPR" and
// "section 5 et seq., of the Companies Act". A last caption such as "(Fees et seq)" is one too.
fn Step.end(self, tokens: [Token]) -> Int {
  end = @list.end
  if not is_one_of(tokens, end, [","]) or not is_one_of(tokens, end + 1, ["of"]) { return end }
  ends_in_seq_caption = @list.captions.last() is some(caption)
    and caption.end + 1 == end
    and is_one_of(tokens, caption.end - 1, et_seq.last_words)
  if @ends_in_aside or ends_in_seq_caption { end + 1 } else { end }
}

// Reads the "point" of "Article 6, point (b)". Returns where it ends, and whether it's plural.
fn read_point(tokens: [Token], at: Int) -> (Int, Bool)? {
  if not is_one_of(tokens, at, point_words) { return none }
  (at + 1, is_one_of(tokens, at, ["points"]))
}

fn read_number(tokens: [Token], start: Int, edit number: Numbering, origin: Origin) -> Int? {
  text = (try tokens.get(start)).text
  has_four_digits = text.size >= 4 and text.bytes[..4].all(byte => byte.is_digit())
  if not has_four_digits {
    return cited_lists.read_number(tokens, start, edit number, origin)
  }

  number.start_clause(text)
  cited_lists.read_sublabels(tokens, start + 1, edit number)
}

// Looks for a name such as "the 1980 Vienna Convention" or "the Law of Obligations Act".
pub fn names_law(tokens: [Token], start: Int, other_words: [Str] = []) -> Bool {
  first = if is_one_of(tokens, start, ["the"]) { start + 1 } else { start }
  for token in tokens[first..].first_items(max_law_words) {
    if law_words.has(token.text) or abbreviations.has(token.text) { return true }
    if other_words.has(token.text) { return true }
    if not token.has_capital() and token.kind is not :number and token.text != "of" { return false }
  }

  false
}

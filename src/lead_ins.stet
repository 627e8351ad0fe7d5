// Reads the words that lead into a name, which tell `(the "Goods")` from `(marked "Fragile")`.
import ./dashes
import ./quotations { Quoted, joint_words }
import ./tokens { Token, has_any_at, has_any_before, is_one_of }
import ./vocabulary { articles }

// A mark and then an article may stand between the words and the name.
type LeadIn { words_end: Int, has_mark: Bool, has_article: Bool }

// What may come just before a name that's defined in brackets.
const naming_words: [Str] = [
  "(", ",", "a", "an", "collectively", "each", "individually", "jointly", "the", "this", "together",
]

// After one of these, a name is only mentioned, as in `(including the "Fee")`.
const asides: [Str] = ["including", "such as", "other than", "not limited to", "without limitation"]

// So it is after these, but only in brackets.
const citing_words: [Str] = [
  "by", "click", "e . g .", "example", "except", "excluding", "from", "in", "of", "see", "through",
  "under", "using", "via", "with", "within",
]

fn lead_in_of(tokens: [Token], name: Quoted) -> LeadIn {
  has_article = is_one_of(tokens, name.opening - 1, articles)
  end = if has_article { name.opening - 1 } else { name.opening }
  has_mark = is_one_of(tokens, end - 1, dashes.or_colon_or_comma)
  LeadIn { words_end: if has_mark { end - 1 } else { end }, has_mark, has_article }
}

// Returns how many of a list's first names are only mentioned, as in `(such as the "Tax", the
// "Toll" or the "Fee")`. One that has only a comma isn't joined to the mention, so `(such as the
// "Tax", the "Fee")` still defines its last.
pub fn mentioned_count(tokens: [Token], list: [Quoted], is_in_brackets: Bool) -> Int {
  if not is_mentioned(tokens, list[0], is_in_brackets) { return 0 }
  var count = 1
  for at in 1..list.size {
    joiner = list[at].joiner
    if joiner.tie is :joint or joiner.has_comma and not is_in_brackets { break }
    if joiner.has_conjunction { count = at + 1 } else if count > 1 { break }
  }

  count
}

// Outside brackets a mark may lead into a definition, as in `Without limitation, "Fee" …`.
fn is_mentioned(tokens: [Token], name: Quoted, is_in_brackets: Bool) -> Bool {
  LeadIn { words_end, has_mark, .. } = lead_in_of(tokens, name)
  if has_mark and not is_in_brackets { return false }
  has_any_before(tokens, words_end, asides)
    or is_in_brackets and has_any_before(tokens, words_end, citing_words)
}

// Returns how many of a list's first names share one "hereinafter", as in `hereinafter jointly the
// "Parties" or separately a "Party"`. Here a mark may always stand before a name.
pub fn joint_count(tokens: [Token], list: [Quoted]) -> Int {
  end = lead_in_of(tokens, list[0]).words_end
  if is_one_of(tokens, end - 2, ["hereinafter"]) and is_one_of(tokens, end - 1, joint_words) {
    list.find_where(name => name.joiner.tie is :loose) else list.size
  } else {
    0
  }
}

// Whether the words before a name give it as one. Outside brackets, only "hereinafter" and "as" may
// have a mark after them.
pub fn is_being_named(tokens: [Token], name: Quoted, is_in_brackets: Bool) -> Bool {
  if is_in_brackets and is_one_of(tokens, name.opening - 1, naming_words) { return true }
  LeadIn { words_end: end, has_mark, has_article } = lead_in_of(tokens, name)
  if has_mark and not is_in_brackets and not is_one_of(tokens, end - 1, ["hereinafter", "as"]) {
    return false
  }

  is_one_of(tokens, end - 1, [
    "hereinafter", "hereafter", "collectively", "individually", "together",
  ])
    or has_article and is_one_of(tokens, end - 1, ["each"])
    or has_any_at(tokens, end - 3, ["referred to as"])
    or has_any_at(tokens, end - 2, [
      "hereinafter called", "herein as", "collectively as", "individually as", "jointly as",
      "together as",
    ])
}

// Reads "hereinafter the" or "hereinafter referred to as the", and returns where a name would
// start.
pub inline fn skip_hereinafter(tokens: [Token], start: Int) -> Int? {
  if not is_one_of(tokens, start, ["hereinafter"]) { return none }
  if is_one_of(tokens, start - 1, ["as"]) { return none }  // "(AS HEREINAFTER DEFINED)"

  var at = start + 1
  if has_any_at(tokens, at, ["referred to as"]) { at += 3 }
  if is_one_of(tokens, at, dashes.or_colon_or_comma) { at += 1 }
  has_article = is_one_of(tokens, at, articles) and tokens[at].text != "A"  // "A Shares"
  if has_article { at + 1 } else { at }
}

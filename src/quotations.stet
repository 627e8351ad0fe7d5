// Reads what's in quotation marks, and lists of it such as `"Fee", "Charge" or the "Price"`.
import ./dashes
import ./phrases
import ./tokens { Token, has_any_at, is_one_of }
import ./vocabulary { articles }

// One name of a list, whose quotation marks are at `opening` and `closing`. Names of one `group`
// are tied closely, and so share their verb and the words that lead into them.
pub data Quoted { opening: Int, closing: Int, joiner: Joiner, group: Int }

// What stands between a name and the one before it.
pub data Joiner { has_comma: Bool = false, has_conjunction: Bool = false, tie: Tie = :close }

pub type Tie =
  | close  // at most a comma and "and" or "or"
  | loose  // with an article or "and/or"
  | joint  // with "or separately" or "and jointly"

pub const joint_words: [Str] = ["jointly", "separately"]

pub fn Quoted.end(self) -> Int { @closing + 1 }

// Returns an empty list unless a quotation opens at `start`.
pub inline fn read_list(tokens: [Token], start: Int) -> List<Quoted> {
  var names = List<Quoted>(), opening = start, joiner = Joiner {}, group = 0
  while closing_quote(tokens, opening) is some(closing) {
    if joiner.tie is not :close { group += 1 }
    names.push(Quoted { opening, closing, joiner, group })
    (joiner, opening) = read_joiner(tokens, closing + 1)
  }

  names
}

// Also returns where the next name would open.
fn read_joiner(tokens: [Token], start: Int) -> (Joiner, Int) {
  has_comma = is_one_of(tokens, start, [","])
  var at = if has_comma { start + 1 } else { start }
  var tie = Tie.close
  has_conjunction = is_one_of(tokens, at, ["and", "or"])
  if has_conjunction {
    if is_one_of(tokens, at + 1, joint_words) {
      tie = :joint
      at += if is_one_of(tokens, at + 2, dashes.or_colon_or_comma) { 3 } else { 2 }
    } else if has_any_at(tokens, at, ["and / or"]) {
      tie = :loose
      at += 3
    } else {
      at += 1
    }
  }

  if is_one_of(tokens, at, articles) {
    if tie is :close { tie = :loose }
    at += 1
  }

  (Joiner { has_comma, has_conjunction, tie }, at)
}

// Estonian opens with „ and closes with “, which is what English opens with.
table closers_of(opener: Str) -> Str? {
  "\"" or "“" or "„" => "\"”“"
  "'" or "‘"         => "'’"
  "«"                => "»"
  else               => none
}

// If a quotation opens at `start`, returns the token that closes it.
pub fn closing_quote(tokens: [Token], start: Int) -> Int? {
  opener = try tokens.get(start)
  closers = try closers_of(opener.text)
  first = try tokens.get(start + 1)
  is_inches = opener.gap is :nothing and start > 0 and tokens[start - 1].is_word_or_number()
  if is_inches or not first.is_word_or_number() { return none }

  var closing = try next_closer(tokens, start + 1, opener.text, closers)

  // An apostrophe doesn't close ‘Shareholders’ Agreement’.
  while tokens[closing].kind is :possessive
      and next_closer(tokens, closing + 1, opener.text, closers) is some(next)
      and tokens[next].gap is :nothing
      and phrases.stems_of_term(tokens[closing + 1..name_end(tokens, next)]) is not none {
    closing = next
  }

  closing
}

// Stopping at the next opener keeps a paragraph of unclosed ones from taking quadratic time.
fn next_closer(tokens: [Token], from: Int, opener: Str, closers: Str) -> Int? {
  size =
    try tokens[from..].find_where(token => closers.contains(token.text) or token.text == opener)
  if closers.contains(tokens[from + size].text) { from + size } else { none }
}

// American drafts put a sentence's comma or dot inside the quotation marks.
pub fn name_end(tokens: [Token], closing: Int) -> Int {
  if tokens[closing - 1].text is "," | "." { closing - 1 } else { closing }
}

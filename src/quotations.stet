// Reads what's in quotation marks.
import ./phrases
import ./tokens { Token }

// Estonian opens with „ and closes with “, which is what English opens with.
table closers_of(opener: Str) -> Str? {
  "\"" or "“" or "„" => "\"”“"
  "'" or "‘"         => "'’"
  "«"                => "»"
  else               => none
}

// If a quotation opens at `start`, returns the token that closes it.
pub fn closing_quote(tokens: [Token], start: Int) -> Int? {
  opener = try tokens.get(start)
  closers = try closers_of(opener.text)
  first = try tokens.get(start + 1)
  is_inches = opener.gap is :nothing and start > 0 and tokens[start - 1].is_word_or_number()
  if is_inches or not first.is_word_or_number() { return none }

  var closing = try next_closer(tokens, start + 1, opener.text, closers)

  // An apostrophe doesn't close ‘Shareholders’ Agreement’.
  while tokens[closing].kind is :possessive
      and next_closer(tokens, closing + 1, opener.text, closers) is some(next)
      and tokens[next].gap is :nothing
      and phrases.stems_of_term(tokens[closing + 1..name_end(tokens, next)]) is not none {
    closing = next
  }

  closing
}

// Stopping at the next opener keeps a paragraph of unclosed ones from taking quadratic time.
fn next_closer(tokens: [Token], from: Int, opener: Str, closers: Str) -> Int? {
  size =
    try tokens[from..].find_where(token => closers.contains(token.text) or token.text == opener)
  if closers.contains(tokens[from + size].text) { from + size } else { none }
}

// American drafts put a sentence's comma or dot inside the quotation marks.
pub fn name_end(tokens: [Token], closing: Int) -> Int {
  if tokens[closing - 1].text is "," | "." { closing - 1 } else { closing }
}

// Reads the caption that may follow a cited number or name, as in "clause 9 (Liability)".
import ./cited_lists
import ./headings
import ./tokens { Token, is_capitalized, is_one_of }

// The tokens between the brackets.
pub data Caption { start: Int, end: Int }

// "(Tier 1 Support)" is a caption, while "(Annex A)" and "(See clause 2)" are references.
pub fn read(tokens: [Token], at: Int) -> Caption? {
  if not is_one_of(tokens, at, ["("]) or not is_capitalized(tokens, at + 1) { return none }
  size = try tokens[at + 1..].find_where(token => token.text is "(" | ")")
  closing = at + 1 + size
  for inner in at + 2..closing {
    if tokens[inner].kind is :number and cited_lists.first_number_at(tokens, inner - 1) == inner {
      return none
    }
  }

  is_caption = tokens[closing].text == ")" and headings.annex_at(tokens, closing - 2) is none
  if is_caption { Caption { start: at + 1, end: closing } } else { none }
}

pub fn skip(tokens: [Token], at: Int) -> Int {
  if read(tokens, at) is some(caption) { caption.end + 1 } else { at }
}

// Returns the opening bracket of a caption that comes just before `end`.
pub fn opening_before(tokens: [Token], end: Int) -> Int? {
  if not is_one_of(tokens, end - 1, [")"]) { return none }
  opening = try tokens[..end - 1].find_last_where(token => token.text is "(" | ")")
  if skip(tokens, opening) == end { opening } else { none }
}

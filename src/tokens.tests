fn split(text: Str) -> Text { tokenize(text).map(token => token.text).join("|") }

expect split("") == ""
expect split(" see clause 4.2(a), or 5.") == "see|clause|4.2|(|a|)|,|or|5|."
expect split("the Seller’s and Buyers' R&D") == "the|Seller|’s|and|Buyers|'|R&D"
expect split("O'Brien doesn't") == "O'Brien|doesn't"
expect split("„Töövõtja“\u{a0}OÜ") == "„|Töövõtja|“|OÜ"
expect split("To\u{308}o\u{308} Sup\u{ad}plier") == "To\u{308}o\u{308}|Sup\u{ad}plier"

expect tokenize("a-b \n c d").map(token => token.gap)
  == [:nothing, :nothing, :nothing, :line_break, :space]

expect spell(tokenize("Third-Party \n Software")) == "Third-Party Software"

test "tokens are in order, and are where they say" (text: Text) {
  var end = 0
  for token in tokenize(text) {
    expect end <= token.start < token.end()
    expect text[token.start..token.end()] == token.text
    end = token.end()
  }
}

import ./editor { after_close }

fn split(text: Str) -> Text { tokenize(text).map(token => token.text).join("|") }

expect split("") == ""
expect split(" see clause 4.2(a), or 5.") == "see|clause|4.2|(|a|)|,|or|5|."
expect split("the Seller’s and Buyers' R&D") == "the|Seller|’s|and|Buyers|'|R&D"
expect split("O'Brien doesn't") == "O'Brien|doesn't"
expect split("„Töövõtja“\u{a0}OÜ") == "„|Töövõtja|“|OÜ"
expect split("To\u{308}o\u{308} Sup\u{ad}plier") == "To\u{308}o\u{308}|Sup\u{ad}plier"

expect tokenize("a-b \n c d").map(token => token.gap)
  == [:nothing, :nothing, :nothing, :line_break, :space]

expect spell(tokenize("Third-Party \n Software")) == "Third-Party Software"

test "tokens are in order, and are where they say" (text: Text) {
  var end = 0
  for token in tokenize(text) {
    expect end <= token.start < token.end()
    expect text[token.start..token.end()] == token.text
    end = token.end()
  }
}

test "a long dash makes no range, but leads into a meaning or a title" {
  closed = after_close(
    "1. The buyer pays."
      + " / 2. Clauses 1-7 apply, as do clauses 1–8. Clauses 1 and 2—9 pages in all—survive."
      + " / “Fee”—5 euros. The buyer pays the Fee under Annex A. / Annex A—Prices"
  )
  expect closed.shown()[1..3] == [
    "2. [Clauses 1>1]-[7!] apply, as do [clauses 1>1]–[8!]."
      + " [Clauses 1>1] and [2>2]—9 pages in all—survive.",
    "“Fee”—5 euros. The buyer pays the [Fee>3] under [Annex A>4].",
  ]
  expect closed.findings()
    == ["missing clause 7 in the body [2]", "missing clause 8 in the body [2]"]
}

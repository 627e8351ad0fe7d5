import ./editor { after_close, findings_of }

test "a long dash makes no range, but leads into a meaning or a title" {
  closed = after_close(
    "1. The buyer pays."
      + " / 2. Clauses 1-7 apply, as do clauses 1–8. Clauses 1 and 2—9 pages in all—survive."
      + " / “Fee”—5 euros. The buyer pays the Fee under Annex A. / Annex A—Prices"
  )
  expect closed.shown()[1..3] == [
    "2. [Clauses 1>1]-[7!] apply, as do [clauses 1>1]–[8!]."
      + " [Clauses 1>1] and [2>2]—9 pages in all—survive.",
    "“Fee”—5 euros. The buyer pays the [Fee>3] under [Annex A>4].",
  ]
  expect closed.findings()
    == ["missing clause 7 in the body [2]", "missing clause 8 in the body [2]"]
}

test "Unicode's hyphens keep a sentence going after a number's dot, but are no dashes elsewhere" {
  hyphen = each("\u{2010}", "\u{2011}")
  expect findings_of("1. see clause 1. {hyphen} Payment")
    == ["missing term Payment in the body [1]"]
  expect findings_of("1. see clauses 1{hyphen}9") == []
  expect findings_of("“Fee” {hyphen} 5 euros / the Fee") == ["missing term Fee in the body [2]"]
  expect findings_of("Annex A {hyphen} prices") == ["missing annex Annex A in the body [1]"]
}

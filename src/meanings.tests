import ./editor { after_close, findings_of, stream }

test "a pointer to its own clause, or to a missing one, is unusable" {
  expect findings_of(
    "1. “Fee” has the meaning given in clause 1. “Rate” has the meaning given to it in clause 9."
      + " / 2. The buyer pays the Fee at the Rate."
  )
    == [
      "missing clause 9 in the body [1]",
      "unusable term Fee in the body [1]",
      "unusable term Rate in the body [1]",
    ]
}

// Whether a pointer to `place` finds the definition that stands for the * in `draft`. It's tried
// before the draft, and in an annex after it.
fn holds(place: Str, draft: Str) -> Bool {
  pointer = "“Fee” is defined in {place}."
  rest = draft.replace("*", "“Fees” means 5")
  [before, after] = ["{pointer} / {rest}", "{rest} / Annex Z / {pointer}"].map(
    whole => not findings_of(whole).any(line => line.starts_with("unusable"))
  ) else panic("there are two drafts")
  expect before == after
  before
}

test "a clause holds its paragraph, its sub-clauses and items, and the text after them" {
  expect holds(
    "clause 2",
    each(
      "2. *",
      "2. / text / *",
      "2. / 2.1 *",
      "2.1.1 / *",
      "2. / (a) / (i) *",
      "2. / 2.1 (a) / *",
      "2. / 3. / 2.1 *",
      "2.1 / 2. *",
    ),
  )
  expect holds("clause 2(a)", each("2. (a) *", "2. / (a) / *", "2. / (a) / (i) *"))
  expect holds("Article II", "Article II / Section 2.1 / (a) *")
}

test "a clause holds no text before it, in another clause or in another part" {
  expect not holds(
    "clause 2",
    each(
      "* / 2.",
      "2. / 3. *",
      "2. / 3. / *",
      "2. / 21. *",
      "2. / 2A. *",
      "2. / 1.2 *",
      "2. / Annex A / *",
      "2. / Annex A / 2. *",
    ),
  )
  expect not holds("clause 2.1", each("2. * / 2.1", "2.1 / 2.2 *", "2.1 / 2.10 *"))
  expect not holds("clause 2(a)", each("2. * / (a)", "2. / (a) / (b) *"))
  expect not holds("Article II", "Article II / Article III / Section 3.1 *")
}

test "an annex holds all that comes before the next" {
  expect holds("Annex A", each("Annex A: *", "Annex A / *", "Annex A / 1. / (a) * / Annex B"))
  expect not holds("Annex A", each("* / Annex A", "Annex A / Annex B / *"))
  expect holds("clause 1 of Annex A", "1. / Annex A / 1. *")
  expect not holds("clause 1 of Annex A", "1. * / Annex A / 1. / 2. *")
}

test "a pointer leads where its link does, and not to a second place of that name" {
  expect holds("clause 2", "2. * / 2.")
  expect not holds("clause 2", each("2. / 2. *", "2. / 2. / 2.1 *"))
  expect holds("clause 2.1", "2. / 2. / 2.1 *")
  expect not holds("clause 2(a)", "2. / (a) / also: / (a) *")
  expect holds("clause 2", "2. / (a) / also: / (a) *")
  expect not holds("Annex A", "Annex A / Annex A / *")
}

test "in an annex, a pointer leads to that annex's clause before the body's" {
  draft = "1. “Fee” means the Fee / Annex A / “Fee” is defined in clause 1 / 1. pay the Fee"
  expect findings_of(draft + each("", " / Annex B")) == ["unusable term Fee in Annex A [3]"]
}

test "a pointer needs a definition of its own term that isn't a pointer" {
  pointer = "1. “Fee” is defined in clause 2. / pay the Fee"
  expect findings_of("{pointer} / 2. “Net Fee” means the Net Fee")
    == ["unusable term Fee in the body [1]"]
  expect findings_of("{pointer} / 2. “Fee” is defined in clause 3. / 3. “Fee” means 5")
    == ["unusable term Fee in the body [1]"]

  definition = each("“Fee” includes tax", "5 (hereinafter the Fee)", "“Fee” is defined in the Act")
  expect findings_of("{pointer} / 2. {definition}") == []
}

test "each broken pointer is listed once, in order among the other unusable definitions" {
  expect findings_of(
    "1. “Fee” or “Fees” is defined in clause 1 / “day” is defined in clause 1"
      + " / “Fees” is defined in clause 1"
  )
    == [
      "unused term Fee in the body [1]",
      "unusable term Fee in the body [1]",
      "unusable term day in the body [2]",
      "unusable term Fee in the body [3]",
    ]
}

test "only the pointer that leads nowhere is reported, and no link changes" {
  (_, closed) = stream([
    "1. “Fee” has the meaning given in clause 2. “Rate” has the meaning set out in clause 3. "
      + "“Credit” is defined in Annex A. "
      + "“Consumer” has the meaning given in section 1 of the Law of Obligations Act.",
    "2. The Consumer pays the Fee at the Rate, less the Credit.",
    "3. Prices",
    "3.1 In this clause:",
    "“Rate” means 5 euros. “Fee” means 100 euros.",
    "Annex A",
    "“Credit” means 1 euro.",
  ])
  expect closed.shown()[1]
    == "2. The [Consumer>1] pays the [Fee>1] at the [Rate>1], less the [Credit>1]."
  expect closed.findings() == ["unusable term Fee in the body [1]"]
}

test "a pointer leads past an annex's caption to its paragraph, and to a qualified definition" {
  closed = after_close(
    "1. Terms / “Fee”: has the meaning given in Annex A (Prices), paragraph 2."
      + " / “Rate” is defined in Annex A (Prices), paragraph 1."
      + " / 2. The buyer pays the Fee at the Rate. / Annex A / 1. Scope"
      + " / 2. In this Annex, “Fee”, for support, means 5 euros. “Rate” means 1 euro."
  )
  expect closed.shown()[3] == "2. The buyer pays the [Fee>2] at the [Rate>3]."
  expect closed.findings()
    == ["unused term Rate in Annex A [7]", "unusable term Rate in the body [3]"]
}

test "the body's term isn't unused if an annex's used term adds to it or points to it" {
  (_, closed) = stream([
    "1. “Fee” means 100 euros. “Rate” means 5 euros. “Tax” means 1 euro.",
    "Annex A",
    "1. “Fee” includes postage. “Rate” has the meaning given in clause 1 of this Agreement. "
      + "“Tax” means 2 euros.",
    "2. The buyer pays the Fee, the Rate and the Tax.",
  ])
  expect closed.shown()[3] == "2. The buyer pays the [Fee>3], the [Rate>3] and the [Tax>3]."
  expect closed.findings() == ["unused term Tax in the body [1]"]
}

test "an annex's term that has more than 'includes' doesn't rely on the body's" {
  both = each("“Fee” includes tax / “Fee” means 6", "“Fee” means 6 / “Fee” includes tax")
  expect findings_of("“Fee” means 5 / Annex A / {both} / the Fee")
    == ["unused term Fee in the body [1]"]
}

test "an annex's term that has the Agreement's meaning relies on the body's, as 'includes' does" {
  taken = "Annex A / “Fee” {each("has the meaning given", "is defined")} in the Contract"
  body = "“Contract” means this. “Fee” means 5"
  expect findings_of("{body} / {taken}{each("", " / “Fee” includes tax")} / the Fee") == []
  expect findings_of("{body} / {taken} / “Fee” means 6 / the Fee")
    == ["unused term Fee in the body [1]"]
  expect findings_of("{body} / {taken}")
    == ["unused term Fee in the body [1]", "unused term Fee in Annex A [3]"]
  expect findings_of("“Contract” means this / {taken} / the Fee") == []
}

test "a chain of terms is needed just if its start is used" {
  chain = "“Fee” means 5 / Annex A / “Fee” includes tax / Annex B / “Fee” is defined in Annex A"
  expect findings_of("{chain} / the Fee") == []
  expect findings_of(chain) == [
    "unused term Fee in the body [1]",
    "unused term Fee in Annex A [3]",
    "unused term Fee in Annex B [5]",
  ]
}

test "terms that only rely on each other are unused" {
  annex = "Annex 1 / “Fee” means 5. “Fee” is defined in Annex 2"
  other = "Annex 2 / “Fee” means 6. “Fee” is defined in Annex 1"
  expect findings_of("{annex} / {other} / the Fee") == []
  expect findings_of("{annex} / {other}")
    == ["unused term Fee in Annex 1 [2]", "unused term Fee in Annex 2 [4]"]
}

test "a broken pointer relies on nothing" {
  expect findings_of(
    "“Fee” is defined in clause 1 of Annex A / the Fee / Annex A / 1. / 2. “Fee” means 5"
  ) == ["unused term Fee in Annex A [5]", "unusable term Fee in the body [1]"]
}

import ./editor { stream }

// The paragraphs have " / " between them.
fn findings_of(draft: Str) -> List<Text> { stream(draft.split_text(" / ").list()).1.findings() }

test "a pointer to its own clause, or to a missing one, is unusable" {
  expect findings_of(
    "1. “Fee” has the meaning given in clause 1. “Rate” has the meaning given to it in clause 9."
      + " / 2. The buyer pays the Fee at the Rate."
  )
    == [
      "missing clause 9 in the body [1]",
      "unusable term Fee in the body [1]",
      "unusable term Rate in the body [1]",
    ]
}

// Whether a pointer to `place` finds the definition that stands for the * in `draft`. It's tried
// before the draft, and in an annex after it.
fn holds(place: Str, draft: Str) -> Bool {
  pointer = "“Fee” is defined in {place}."
  rest = draft.replace("*", "“Fees” means 5")
  [before, after] = ["{pointer} / {rest}", "{rest} / Annex Z / {pointer}"].map(
    whole => not findings_of(whole).any(line => line.starts_with("unusable"))
  ) else panic("there are two drafts")
  expect before == after
  before
}

test "a clause holds its paragraph, its sub-clauses and items, and the text after them" {
  expect holds(
    "clause 2",
    each(
      "2. *",
      "2. / text / *",
      "2. / 2.1 *",
      "2.1.1 / *",
      "2. / (a) / (i) *",
      "2. / 2.1 (a) / *",
      "2. / 3. / 2.1 *",
      "2.1 / 2. *",
    ),
  )
  expect holds("clause 2(a)", each("2. (a) *", "2. / (a) / *", "2. / (a) / (i) *"))
  expect holds("Article II", "Article II / Section 2.1 / (a) *")
}

test "a clause holds nothing else" {
  expect not holds(
    "clause 2",
    each(
      "* / 2.",
      "2. / 3. *",
      "2. / 3. / *",
      "2. / 21. *",
      "2. / 2A. *",
      "2. / 1.2 *",
      "2. / Annex A / *",
      "2. / Annex A / 2. *",
    ),
  )
  expect not holds("clause 2.1", each("2. * / 2.1", "2.1 / 2.2 *", "2.1 / 2.10 *"))
  expect not holds("clause 2(a)", each("2. * / (a)", "2. / (a) / (b) *"))
  expect not holds("Article II", "Article II / Article III / Section 3.1 *")
}

test "an annex holds all that comes before the next" {
  expect holds("Annex A", each("Annex A: *", "Annex A / *", "Annex A / 1. / (a) * / Annex B"))
  expect not holds("Annex A", each("* / Annex A", "Annex A / Annex B / *"))
  expect holds("clause 1 of Annex A", "1. / Annex A / 1. *")
  expect not holds("clause 1 of Annex A", "1. * / Annex A / 1. / 2. *")
}

test "a pointer leads where its link does, and not to a second place of that name" {
  expect holds("clause 2", "2. * / 2.")
  expect not holds("clause 2", each("2. / 2. *", "2. / 2. / 2.1 *"))
  expect holds("clause 2.1", "2. / 2. / 2.1 *")
  expect not holds("clause 2(a)", "2. / (a) / also: / (a) *")
  expect holds("clause 2", "2. / (a) / also: / (a) *")
  expect not holds("Annex A", "Annex A / Annex A / *")
}

test "in an annex, a pointer leads to that annex's clause before the body's" {
  draft = "1. “Fee” means the Fee / Annex A / “Fee” is defined in clause 1 / 1. pay the Fee"
  expect findings_of(draft + each("", " / Annex B")) == ["unusable term Fee in Annex A [3]"]
}

test "a pointer needs a definition of its own term that isn't a pointer" {
  pointer = "1. “Fee” is defined in clause 2. / pay the Fee"
  expect findings_of("{pointer} / 2. “Net Fee” means the Net Fee")
    == ["unusable term Fee in the body [1]"]
  expect findings_of("{pointer} / 2. “Fee” is defined in clause 3. / 3. “Fee” means 5")
    == ["unusable term Fee in the body [1]"]

  definition = each("“Fee” includes tax", "5 (hereinafter the Fee)", "“Fee” is defined in the Act")
  expect findings_of("{pointer} / 2. {definition}") == []
}

test "each broken pointer is listed once, in order among the other unusable definitions" {
  expect findings_of(
    "1. “Fee” or “Fees” is defined in clause 1 / “day” is defined in clause 1"
      + " / “Fees” is defined in clause 1"
  )
    == [
      "unused term Fee in the body [1]",
      "unusable term Fee in the body [1]",
      "unusable term day in the body [2]",
      "unusable term Fee in the body [3]",
    ]
}

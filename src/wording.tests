// Whole drafts whose wording is easy to misread.
import ./editor { after_close, findings_of }

test "an annex's definition with a qualifier takes that annex's uses" {
  closed = after_close(
    "1. “Fee” means 5 euros. The buyer pays the Fee."
      + " / Annex A / 1. “Fee”, in relation to support, shall mean 7 euros. The buyer pays the Fee."
      + " / Annex B / 1. The “Fee” for this Annex means 8 euros. The buyer pays the Fee."
      + " / Annex C / 1. In this Annex, “Fee”, in relation to hosting, means 9 euros."
      + " The buyer pays the Fee."
      + " / Annex D / 1. The “Fee” for support is paid by electronic means only."
  )
  expect closed.shown().filter(text => text.has('[')) == [
    "1. “Fee” means 5 euros. The buyer pays the [Fee>1].",
    "1. “Fee”, in relation to support, shall mean 7 euros. The buyer pays the [Fee>3].",
    "1. The “Fee” for this Annex means 8 euros. The buyer pays the [Fee>5].",
    "1. In this Annex, “Fee”, in relation to hosting, means 9 euros. The buyer pays the [Fee>7].",
    "1. The “[Fee>1]” for support is paid by electronic means only.",
  ]
  expect closed.findings() == []
}

test "a term that's only mentioned in brackets isn't defined there" {
  closed = after_close(
    "1. The buyer pays all sums (including, without limitation, the “Fee”) and costs"
      + " (such as the “Tax” or the “Toll”) to Kask OÜ (including its successors, the “Supplier”)."
      + " / 2. “Rate” means 5 euros. The Supplier keeps the Fee. / Annex A"
      + " / 1. The buyer pays all sums (other than the “Rate”) and costs"
      + " (including but not limited to the “Rate”)."
  )
  expect closed.links() == [
    "2 to term Supplier in the body",
    "4 to term Rate in the body",
    "4 to term Rate in the body",
  ]
  expect closed.findings() == [
    "missing term Fee in the body [1, 2]",
    "missing term Tax in the body [1]",
    "missing term Toll in the body [1]",
  ]
}

test "a pointer after a colon or a dash makes no repeat" {
  closed = after_close(
    "1. Terms / “Fee”: has the meaning given in clause 2. / “Rate” – is defined in clause 2."
      + " / 2. The buyer pays 100 euros (the “Fee”). The Fee is due at the Rate."
  )
  expect closed.shown()[3].ends_with("The [Fee>2] is due at the [Rate>3].")
  expect closed.findings() == ["unusable term Rate in the body [3]"]
}

test "a colon or a dash before a supporting verb changes no link and no finding" {
  verb = each("has the meaning given in clause 2", "is defined in clause 9", "shall include tax")
  entry = each("“Fee”* {verb}", "(a) “Fee” or “Fees”* {verb}", "terms (the “Fee”* {verb})")
  draft = each("1. / {entry} / 2. “Fee” means 5 / the Fee", "2. “Fee” means 5 / {entry} / {entry}")
  without = after_close(draft.replace("*", ""))
  for mark in [":", " -", " –", "—"] {
    marked = after_close(draft.replace("*", mark))
    expect (marked.links(), marked.findings()) == (without.links(), without.findings())
  }
}

test "before any other words, it still makes a full definition" {
  expect findings_of("“Fee”{each(":", " –")} {each("", "means ")}5 euros / “Fee” means the Fee")
    == ["repeated term Fee in the body [1, 2]"]
}

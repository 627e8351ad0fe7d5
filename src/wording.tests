// Whole drafts whose wording is easy to misread.
import ./editor { after_close, findings_of }
import ./reading { each_reference, reading_of, written }

test "any reference reads the same with its annexes' captions" {
  text = each("see *, Fees aside.", "see *.", "“Fee” is defined in * only. Pay the Fee.")
    .replace("*", each_reference())
  for caption in [
    " (Prices)",
    " (Rents, Costs and other Sums)",
    " (Prices that we agreed)",
    " (Part 2)",
  ] {
    expect reading_of(written(text, caption: caption)) == reading_of(written(text))
  }
}

test "brackets are read alike after an annex's name and a clause's number" {
  words = each(
    "Late payment",
    "Buyers must pay the Fee",
    "as to the Fee",
    "“Fee”",
    "Annex C",
    "Annex C Prices",
    "Annexes A and C",
    "See clause 9",
    "Article IV",
  )
  expect findings_of("1. see Annex A ({words}) / Annex A")
    == findings_of("1. see clause 1 ({words}) / Annex A")
}

test "a reference in such brackets is checked" {
  for (words, missing) in [("Annex C Prices", "annex Annex C"), ("Article IV", "clause IV")] {
    expect findings_of("1. see {each("Annex A", "clause 1")} ({words}) / Annex A")
      == ["missing {missing} in the body [1]"]
  }
}

test "an annex's definition with a qualifier takes that annex's uses" {
  closed = after_close(
    "1. “Fee” means 5 euros. The buyer pays the Fee."
      + " / Annex A / 1. “Fee”, in relation to support, shall mean 7 euros. The buyer pays the Fee."
      + " / Annex B / 1. The “Fee” for this Annex means 8 euros. The buyer pays the Fee."
      + " / Annex C / 1. In this Annex, “Fee”, in relation to hosting, means 9 euros."
      + " The buyer pays the Fee."
      + " / Annex D / 1. The “Fee” for support is paid by electronic means only."
  )
  expect closed.shown().filter(text => text.has('[')) == [
    "1. “Fee” means 5 euros. The buyer pays the [Fee>1].",
    "1. “Fee”, in relation to support, shall mean 7 euros. The buyer pays the [Fee>3].",
    "1. The “Fee” for this Annex means 8 euros. The buyer pays the [Fee>5].",
    "1. In this Annex, “Fee”, in relation to hosting, means 9 euros. The buyer pays the [Fee>7].",
    "1. The “[Fee>1]” for support is paid by electronic means only.",
  ]
  expect closed.findings() == []
}

test "a term that's only mentioned in brackets isn't defined there" {
  closed = after_close(
    "1. The buyer pays all sums (including, without limitation, the “Fee”) and costs"
      + " (such as the “Tax” or the “Toll”) to Kask OÜ (including its successors, the “Supplier”)."
      + " / 2. “Rate” means 5 euros. The Supplier keeps the Fee. / Annex A"
      + " / 1. The buyer pays all sums (other than the “Rate”) and costs"
      + " (including but not limited to the “Rate”)."
  )
  expect closed.links() == [
    "2 to term Supplier in the body",
    "4 to term Rate in the body",
    "4 to term Rate in the body",
  ]
  expect closed.findings() == [
    "missing term Fee in the body [1, 2]",
    "missing term Tax in the body [1]",
    "missing term Toll in the body [1]",
  ]
}

test "an annex's caption doesn't send its paragraph to the body" {
  closed = after_close(
    "1. The buyer pays."
      + " / 2. The rates in Annex A (Prices), paragraph 1 apply,"
      + " and so does Annex A (Prices) clause 2."
      + " / 3. Subject to Annex A (Prices), clause 1 applies. / Annex A / 1. Rates"
  )
  expect closed.shown()[1..3] == [
    "2. The rates in [Annex A>4] (Prices), [paragraph 1>5] apply,"
      + " and so does [Annex A>4] (Prices) [clause 2!].",
    "3. Subject to [Annex A>4] (Prices), [clause 1>1] applies.",
  ]
  expect closed.findings() == ["missing clause 2 of Annex A in the body [2]"]
}

test "an annex's caption is no missing term, and hides nothing of its list" {
  closed = after_close(
    "1. The buyer pays."
      + " / 2. Schedules 1 (Prices) and 2 (Scope) apply, as does Schedule 1 (“Price List”)."
      + " / 3. The buyer reads the Price List and Schedule 1 (Payment is made by the Bank)."
      + " / Schedule 1 (Prices)"
  )
  expect closed.shown()[1..3] == [
    "2. [Schedules 1>4] (Prices) and [2!] (Scope) apply, as does [Schedule 1>4] (“Price List”).",
    "3. The buyer reads the [Price List>2] and [Schedule 1>4] (Payment is made by the [Bank!]).",
  ]
  expect closed.findings()
    == ["missing annex Schedule 2 in the body [2]", "missing term Bank in the body [3]"]
}

test "nor does a caption with a number in it" {
  closed = after_close(
    "1. See Annex A (Prices 2027), paragraph 1, and Annexes A (Tier 1 Support) and B."
      + " / 2. Clauses 1 (Tier 1 Support) and 9 survive. / Annex A / 1. Rates"
  )
  expect closed.shown()[0].contains("[paragraph 1>4]")
  expect closed.findings()
    == ["missing annex Annex B in the body [1]", "missing clause 9 in the body [2]"]
}

test "a pointer after a colon or a dash makes no repeat" {
  closed = after_close(
    "1. Terms / “Fee”: has the meaning given in clause 2. / “Rate” – is defined in clause 2."
      + " / 2. The buyer pays 100 euros (the “Fee”). The Fee is due at the Rate."
  )
  expect closed.shown()[3].ends_with("The [Fee>2] is due at the [Rate>3].")
  expect closed.findings() == ["unusable term Rate in the body [3]"]
}

test "a colon or a dash before a supporting verb changes no link and no finding" {
  verb = each("has the meaning given in clause 2", "is defined in clause 9", "shall include tax")
  entry = each("“Fee”* {verb}", "(a) “Fee” or “Fees”* {verb}", "terms (the “Fee”* {verb})")
  draft = each("1. / {entry} / 2. “Fee” means 5 / the Fee", "2. “Fee” means 5 / {entry} / {entry}")
  without = after_close(draft.replace("*", ""))
  for mark in [":", " -", " –", "—"] {
    marked = after_close(draft.replace("*", mark))
    expect (marked.links(), marked.findings()) == (without.links(), without.findings())
  }
}

test "before any other words, it still makes a full definition" {
  expect findings_of("“Fee”{each(":", " –")} {each("", "means ")}5 euros / “Fee” means the Fee")
    == ["repeated term Fee in the body [1, 2]"]
}

test "'et seq.' leads on to a clause" {
  closed = after_close(
    "1. See paragraph (b) et seq. of clause 2. / (a) one / (b) two / 2. Payment / (a) one / (b) two"
  )
  expect closed.shown()[0] == "1. See [paragraph (b)>6] et seq. of [clause 2>4]."
  expect closed.findings() == []
}

test "a reference reads the same with it before any clause" {
  text = each(
    "see paragraph (b)* of clause 2 too",
    "see paragraphs (a) and (c)* of clause 1 of Annex A",
    "see Annex A, paragraph (b)* of clause 1",
    "see sub-paragraph (i)* of paragraph (b)* of clause 1",
    "see paragraph (b) (i)* of clause 1",
    "see paragraph 1.1* of Article 1 of Annex A",
    "see paragraph 2* of clause 1",
    "see paragraph 2* of this clause",
    "see paragraph (b)* of clause 2 of the Lease",
    "see paragraph (b)* of section 1159 of the Companies Act",
  )
  for words in [" et seq.", " et seq", " et seqq.", ", et seq.", ", et seq.,", " et seq.,"] {
    expect reading_of(text.replace("*", words)) == reading_of(text.replace("*", ""))
  }
}

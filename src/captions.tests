import ./editor { after_close, findings_of, stream }
import ./reading { each_reference, reading_of, written }

test "a caption's capitals need no term, but those of a remark in brackets do" {
  caption = each("Limitation of Liability", "Late payment", "Fees, Costs and other Sums")
  expect stream(["1. see clause 1 ({caption})"]).1.findings() == []
  expect stream(["1. see clause 1 (Buyers must pay the Fee)"]).1.findings()
    == ["missing term Fee in the body [1]"]
}

test "any reference reads the same with its annexes' captions" {
  text = each("see *, Fees aside.", "see *.", "“Fee” is defined in * only. Pay the Fee.")
    .replace("*", each_reference())
  for caption in [
    " (Prices)",
    " (Rents, Costs and other Sums)",
    " (Prices that we agreed)",
    " (Part 2)",
  ] {
    expect reading_of(written(text, caption: caption)) == reading_of(written(text))
  }
}

test "brackets are read alike after an annex's name and a clause's number" {
  words = each(
    "Late payment",
    "Buyers must pay the Fee",
    "as to the Fee",
    "“Fee”",
    "Annex C",
    "Annex C Prices",
    "Annexes A and C",
    "See clause 9",
    "Article IV",
  )
  expect findings_of("1. see Annex A ({words}) / Annex A")
    == findings_of("1. see clause 1 ({words}) / Annex A")
}

test "a reference in the brackets after another is checked" {
  for (words, missing) in [("Annex C Prices", "annex Annex C"), ("Article IV", "clause IV")] {
    expect findings_of("1. see {each("Annex A", "clause 1")} ({words}) / Annex A")
      == ["missing {missing} in the body [1]"]
  }
}

test "an annex's caption doesn't send its paragraph to the body" {
  closed = after_close(
    "1. The buyer pays."
      + " / 2. The rates in Annex A (Prices), paragraph 1 apply,"
      + " and so does Annex A (Prices) clause 2."
      + " / 3. Subject to Annex A (Prices), clause 1 applies. / Annex A / 1. Rates"
  )
  expect closed.shown()[1..3] == [
    "2. The rates in [Annex A>4] (Prices), [paragraph 1>5] apply,"
      + " and so does [Annex A>4] (Prices) [clause 2!].",
    "3. Subject to [Annex A>4] (Prices), [clause 1>1] applies.",
  ]
  expect closed.findings() == ["missing clause 2 of Annex A in the body [2]"]
}

test "an annex's caption is no missing term, and hides nothing of its list" {
  closed = after_close(
    "1. The buyer pays."
      + " / 2. Schedules 1 (Prices) and 2 (Scope) apply, as does Schedule 1 (“Price List”)."
      + " / 3. The buyer reads the Price List and Schedule 1 (Payment is made by the Bank)."
      + " / Schedule 1 (Prices)"
  )
  expect closed.shown()[1..3] == [
    "2. [Schedules 1>4] (Prices) and [2!] (Scope) apply, as does [Schedule 1>4] (“Price List”).",
    "3. The buyer reads the [Price List>2] and [Schedule 1>4] (Payment is made by the [Bank!]).",
  ]
  expect closed.findings()
    == ["missing annex Schedule 2 in the body [2]", "missing term Bank in the body [3]"]
}

test "a caption with a number in it is no missing term, and hides nothing of its reference" {
  closed = after_close(
    "1. See Annex A (Prices 2027), paragraph 1, and Annexes A (Tier 1 Support) and B."
      + " / 2. Clauses 1 (Tier 1 Support) and 9 survive. / Annex A / 1. Rates"
  )
  expect closed.shown()[0].contains("[paragraph 1>4]")
  expect closed.findings()
    == ["missing annex Annex B in the body [1]", "missing clause 9 in the body [2]"]
}

import ./editor { stream }

fn findings_of(texts: [Str]) -> List<Text> { stream(texts).1.findings() }

expect findings_of([]) == []

test "a missing term is listed with its plural, once for each part" {
  expect findings_of(["the Fee, the Fees, Annex B", "the Fees, clause 2", "Annex A", "the Fee"])
    == [
      "missing term Fee in the body [1, 2]",
      "missing annex Annex B in the body [1]",
      "missing clause 2 in the body [2]",
      "missing term Fee in Annex A [4]",
    ]
}

test "a second definition in one part is a repeat" {
  expect findings_of([`"Fee" means 1`, `"Fees" means 2`, "the Fee"])
    == ["repeated term Fee in the body [1, 2]"]
  expect findings_of([`"Fee" means 1, "Fee" means 2`, "the Fee"])
    == ["repeated term Fee in the body [1, 1]"]
}

test "a plural beside its singular, or a pointer to a definition, isn't a repeat" {
  expect findings_of([`(each a "Party" and together the "Parties")`, "the Parties"]) == []
  expect findings_of([`"Fee" has the meaning below`, `5 euros (the "Fee")`, "the Fee"]) == []
}

test "a use of an annex's own term doesn't use the body's" {
  expect findings_of([`"Fee" means 1`, "Annex A", "the Fee", `"Fee" means 2`])
    == ["unused term Fee in the body [1]"]
}

test "a number that's given twice in one part is a repeat" {
  texts = ["1.", "1.1 (a)", "1.1 (b)", "1.2 (a)", "1.2", "Annex A", "1.", "Annex A", "1."]
  expect findings_of(texts)
    == ["repeated clause 1.2 in the body [4, 5]", "repeated annex Annex A in the body [6, 8]"]
}

expect findings_of([`"work day" means 1`]) == ["unusable term work day in the body [1]"]

test "a label that's given twice is a repeat, though an unnumbered line leads into its list" {
  expect findings_of([
    "1. Payment", "The buyer shall:", "(a) pay on time;", "(b) pay in euros;", "(b) give notice.",
  ]) == ["repeated clause 1(b) in the body [4, 5]"]
}

test "a list that starts again only clashes with itself" {
  texts = [
    "1. Payment", "The buyer shall:", "(a) pay on time;", "(b) pay in euros.",
    "The seller shall:", "(a) deliver;", "(b) insure.", "(b) pack.", "see clause 1(b)",
  ]
  expect findings_of(texts[..7]) == []
  expect findings_of(texts[..8]) == ["repeated clause 1(b) in the body [7, 8]"]
  expect stream(texts).1.shown()[8] == "see [clause 1(b)>4]"
}

test "a list goes on after an unnumbered line" {
  expect findings_of([
    "1. Payment",
    "(a) pay on time;",
    "(b) pay in euros,",
    "unless agreed otherwise;",
    "(b) give notice.",
  ]) == ["repeated clause 1(b) in the body [3, 5]"]
}

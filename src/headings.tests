import ./editor { stream, stream_drafts }
import ./protocol { Draft }
import ./rewrites

// Reads a paragraph that follows clause 4.1.
fn heading_of(text: Str, is_flagged: Bool = false) -> Heading {
  var position = Numbering()
  position.start_clause("4.1")
  rewrites.paragraph(text, position, is_flagged: is_flagged).heading
}

expect heading_of(each("Annex A", "ANNEX A – PRICES", "Annex A Prices", "Annex A (Prices)")).annex
  == "Annex A"

expect heading_of("Schedule IV\nto the contract").annex == "Schedule IV"

test "an annex's name is a heading if the rest of its line is a title that starts with 'to'" {
  text = each(
    "Annex 1 to this Agreement.",
    "Annex 1 to Contract No. 15 dated 8 January 2027",
    "Annex 1 to the Non-disclosure Agreement with Kask Ltd. (Prices)",
    "Annex 1 to the Agreement\nThe buyer pays.",
    "ANNEX 1 TO ANNEX A",
  )
  expect heading_of(text).annex == "Annex 1"
}

expect heading_of(each("5. Payment", "5 Payment", "Clause 5: Payment", "§ 5 Payment")).decimal
  == "5"

expect heading_of(each("5 The Customer pays.", "Section 5. The Customer pays.")).decimal == "5"
expect heading_of("4.2 (a)(i) pay") == Heading { decimal: "4.2", labels: ["a", "i"], size: 7 }
expect heading_of(each("(b) pay", "b) pay")).labels == ["b"]

test "an opening word after a keyword and a number starts that clause" {
  keyword = each("Section", "Clause", "Article")
  sentence =
    each("The buyer shall pay:", "Each Party pays.", "If asked, pay.", "Subject to this, pay.")
  expect heading_of("{keyword} 1.2 {sentence}") == Heading { decimal: "1.2", size: 2 }
}

test "a definition starts a clause after any form of its number, but a quoted caption doesn't" {
  name = each("“Fee”", "„Net Fee“", "'Fees'")
  number = each("5", "5.", "Section 5", "Section 5.", "§ 5", "Clause 5:")
  verb = each("means", "shall mean", "has the meaning of", "shall have the same meaning as")
  expect heading_of("{number} {name} {verb} the price.").decimal == "5"
  expect heading_of("Section 5 {name} {each("sets", "includes", "refers to")} the price.")
    == Heading {}
}

test "an ordinary sentence starts nothing" {
  text = each(
    "",
    "Annex A sets out the prices.",
    "Annex A (Prices) applies.",
    "Annex 1 to this Agreement sets out the Fee.",
    "Annex 1 to this Contract No. 15 sets out the Fee.",
    "Annex 1 to the Agreement with Kask Ltd. applies.",
    "Annex 1 to",
    "Annex 1 to 3",
    "Annex A to C",
    "Appendix 1 to Annex A",
    "Appendix 1 to Annexes A and B",
    "Clause 5 to the Agreement",
    "Clause 5 applies.",
    "Schedule 1 Part B sets out the prices.",
    "Clause 5 Payment applies.",
    "Clause 5 All-risk Insurance applies.",
    "Clause 5 IT Services applies.",
    "Clause 5 Subject Matter applies.",
    "Clause 5 if it applies.",
    "Article 5 No 2 applies.",
    "Section 2.1. applies.",
    "5 Business Days are allowed.",
    "Clause 5(a)",
    "30 Business Days later",
    "5 copies",
    "8.1.2027",
    "(see below)",
  )
  expect heading_of(text) == Heading {}
}

test "no sentence whose subject is a reference starts anything" {
  keyword = each("Annex", "Schedule", "Clause", "Section")
  cited = each("5", "5-7", "5–7", "5.1-5.3", "II–IV", "5 Part B", "5-7 Part B", "5 (Prices)")
  ending = each(".", ";", ":", ",", "; and", ", or", " the “Fee.”")
  expect heading_of("{keyword} {cited} shall cover{ending}") == Heading {}
}

test "a title after a dash makes a heading, however it's spaced" {
  title =
    each("-Prices", "–Prices", " - Prices", " – 24 Hour Support", "-A Short List", "—3D Plans")
  expect heading_of("Annex 5{title}").annex is not none
  expect heading_of("Clause 5{title}").decimal == "5"
}

test "a flag makes a heading of any paragraph that opens with a name or a number" {
  rest =
    each("", " sets it out.", " Buyer shall pay.", " (Prices).", "(a)", "-9 apply.", " to Annex A")
  expect heading_of("Schedule 7{rest}", is_flagged: true)
    == Heading { annex: "Schedule 7", size: 2 }
  for keyword in ["", "Section ", "§"] {
    expect heading_of("{keyword}7{rest}", is_flagged: true).decimal == "7"
  }
}

expect heading_of("Section 1.3 (a) The buyer pays.", is_flagged: true).labels == ["a"]

test "a flag changes nothing in a paragraph that opens with no name or number" {
  text = each(
    "",
    "Other terms",
    "The Annex 1",
    "Annexes 1 and 2",
    "Section one",
    "2027 Prices",
    "I agree",
    "(b) pay",
  )
  expect heading_of(text, is_flagged: true) == heading_of(text)
}

test "a listing's 'Art.' and number cite a clause, and start none" {
  (_, closed) = stream_drafts([
    Draft { text: "Art. 1 Payment", listing: true },
    Draft { text: "Art. 2 Notices", listing: true },
    Draft { text: "Art. 1 Payment" },
  ])
  expect closed.shown()[0] == "[Art. 1>3] Payment"
  expect closed.findings() == ["missing clause 2 in the body [2]"]
}

test "an annex's heading may say what it's an annex to" {
  (_, closed) = stream([
    "1. The buyer pays the Fee in Annex 1.",
    "Annex 1 to the Services Agreement",
    "1. “Fee” means 100 euros.",
  ])
  expect closed.shown()[0] == "1. The buyer pays the [Fee!] in [Annex 1>2]."
  expect closed.findings() == ["missing term Fee in the body [1]", "unused term Fee in Annex 1 [3]"]
}

test "a sentence that starts with an annex's name is a reference" {
  (_, closed) = stream([
    "1. “Fee” means 5 euros.",
    "Annex 1 to this Agreement sets out the Fee.",
    "Annex No. 1 applies.",
    "Annex 1 to this Contract No. 15 sets out the Fee.",
  ])
  expect closed.findings() == ["missing annex Annex 1 in the body [2, 3, 4]"]
}

test "a sentence may come straight after 'Section' and its number" {
  (_, closed) = stream([
    "Section 1.1 The price is due under Section 1.2(a).",
    "Section 1.2 The buyer shall pay:",
    "(a) in euros.",
  ])
  for at, number in ["1.1", "1.2", "1.2(a)"] {
    expect closed.pieces(at)[0].note is some(:defines(clause)) and clause.name.value == number
  }

  expect closed.shown()[0] == "Section 1.1 The price is due under [Section 1.2(a)>3]."
  expect closed.findings() == []
}

test "an annex's title may be in quotation marks or brackets" {
  heading = each("Annex 1 „Price List“", "Annex 1 (Prices) to the Services Agreement")
  (_, closed) = stream(["pay the Fee in Annex 1", heading, "“Fee” means 100 euros."])
  expect closed.findings() == ["missing term Fee in the body [1]", "unused term Fee in Annex 1 [3]"]
}

test "a sentence that starts with a range, or ends an item, starts no annex" {
  sentence = each("Annex 1-3 form part of this Agreement.", "Annex 1 Part B sets out the rest; and")
  (_, closed) = stream(["pay the Fee", sentence, "“Fee” means 100 euros."])
  expect closed.shown()[0] == "pay the [Fee>3]"
}

test "a definition may come straight after 'Section' and its number" {
  number = each("1.2", "1.2.")
  (_, closed) = stream(["Section {number} “Fee” means 5 euros.", "pay the Fee in Section 1.2"])
  expect closed.findings() == []
}

test "a flagged heading starts its clause or annex, whatever follows" {
  (_, closed) = stream_drafts([
    Draft { text: "Section 1.1 The buyer pays the Fee under Section 1.2 and Annexes 1 and 2." },
    Draft { text: "Section 1.2 Buyer shall pay.", heading: true },
    Draft { text: "Annex 1 to the services agreement", heading: true },
    Draft { text: "1. “Fee” means 100 euros." },
    Draft { text: "Annex 2. 2027 Prices", heading: true },
    Draft { text: "Other terms", heading: true },
  ])
  expect closed.shown()[0]
    == "Section 1.1 The buyer pays the [Fee!] under [Section 1.2>2] and [Annexes 1>3] and [2>5]."
  expect closed.pieces(5).all(piece => piece.note is none)
  expect closed.findings() == ["missing term Fee in the body [1]", "unused term Fee in Annex 1 [4]"]
}

test "a sentence after a flagged heading is still checked" {
  (_, closed) = stream_drafts([Draft { text: "Annex A sets out the Fee.", heading: true }])
  expect closed.findings() == ["missing term Fee in Annex A [1]"]
}

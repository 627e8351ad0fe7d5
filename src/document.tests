import ./editor { stream, stream_drafts }
import ./reading { jumble }

// Returns one paragraph as the editor has it just before the document closes, and then after.
fn before_and_after(texts: [Str], paragraph: Int) -> (Text, Text) {
  (open, closed) = stream(texts)
  (open.shown()[paragraph - 1], closed.shown()[paragraph - 1])
}

fn before_close(texts: [Str], paragraph: Int) -> Text { before_and_after(texts, paragraph).0 }

test "what's already there is linked at once" {
  expect before_close([`1. "Party" means us`, "The Parties accept clause 1."], 2)
    == "The [Parties>1] accept [clause 1>1]."
}

test "a mark is settled as soon as its target arrives" {
  texts = [
    "pay the Fees in clause 2.1(a) and clause 1 of Annex A",
    `"Fee" means 5`,
    "2.1 (a) now",
    "Annex A",
    "1. later",
  ]
  expect before_close(texts[..1], 1)
    == "pay the [Fees?] in [clause 2.1(a)?] and [clause 1?] of [Annex A?]"
  expect before_close(texts[..3], 1)
    == "pay the [Fees>2] in [clause 2.1(a)>3] and [clause 1?] of [Annex A?]"
  expect before_close(texts, 1)
    == "pay the [Fees>2] in [clause 2.1(a)>3] and [clause 1>5] of [Annex A>4]"
}

test "a mark is a fault once its target can't arrive" {
  expect before_and_after(["the Fee, clause 9, Annex B", "Annex A"], 1)
    == ("the [Fee!], [clause 9!], [Annex B?]", "the [Fee!], [clause 9!], [Annex B!]")
}

test "a longer term wins even if it's defined after its use" {
  texts = [`"Service" means work`, "the Service Levels", `"Service Level" means speed`]
  expect before_close(texts, 2) == "the [Service Levels>3]"
  expect before_and_after(texts[..2], 2) == ("the [Service Levels?]", "the [Service>1] [Levels!]")
}

test "one mark can settle as several terms" {
  expect before_and_after([`(the "Buyer") (the "Seller")`, "by Buyer and Seller"], 2).1
    == "by [Buyer>1] and [Seller>1]"
}

test "an annex's definition applies to all of that annex, and nowhere else" {
  use = "the Fee, the Site"
  texts = [`"Fee" means 1`, use, "Annex A", use, `"Fee" and "Site" mean 2`, "Annex B", use]
  expect before_and_after(texts, 2).1 == "the [Fee>1], the [Site!]"
  expect before_and_after(texts, 4).1 == "the [Fee>5], the [Site>5]"
  expect before_and_after(texts, 7).1 == "the [Fee>1], the [Site!]"
}

test "two annexes of one name keep separate definitions" {
  texts = ["Annex A", "the Fee", `"Site" means 1`, "Annex A", "Site work", `"Fee" means 2`]
  (_, closed) = stream(texts)
  expect closed.shown()[1] == "the [Fee!]"
  expect closed.shown()[4] == "Site work"
}

test "a sentence's first word is never a fault, but is linked if it turns out to be a term" {
  texts = ["Payment is due. Goods follow.", `"Goods" means nails`]
  expect before_and_after(texts[..1], 1) == (texts[0], texts[0])
  expect before_close(texts, 1) == "Payment is due. [Goods>2] follow."
}

expect before_close(["see clause 4", "4.1 pay"], 1) == "see [clause 4>2]"

test "any text comes back exactly" (texts: List<Text>) { _ = stream(texts.map(text => text[..])) }

test "any jumble of a contract's fragments comes back exactly" (paragraphs: List<List<u8>>) {
  texts = paragraphs.map(choices => jumble(choices))
  for heading in [false, true] {
    _ = stream_drafts(texts.map(text => Draft { text, heading }))
  }
}

test "an annex's heading may say what it's an annex to" {
  (_, closed) = stream([
    "1. The buyer pays the Fee in Annex 1.",
    "Annex 1 to the Services Agreement",
    "1. “Fee” means 100 euros.",
  ])
  expect closed.shown()[0] == "1. The buyer pays the [Fee!] in [Annex 1>2]."
  expect closed.findings() == ["missing term Fee in the body [1]", "unused term Fee in Annex 1 [3]"]
}

test "a sentence that starts with an annex's name is a reference" {
  (_, closed) = stream([
    "1. “Fee” means 5 euros.",
    "Annex 1 to this Agreement sets out the Fee.",
    "Annex No. 1 applies.",
    "Annex 1 to this Contract No. 15 sets out the Fee.",
  ])
  expect closed.findings() == ["missing annex Annex 1 in the body [2, 3, 4]"]
}

test "a sentence may come straight after 'Section' and its number" {
  (_, closed) = stream([
    "Section 1.1 The price is due under Section 1.2(a).",
    "Section 1.2 The buyer shall pay:",
    "(a) in euros.",
  ])
  for at, number in ["1.1", "1.2", "1.2(a)"] {
    expect closed.pieces(at)[0].note is some(:defines(clause)) and clause.name.value == number
  }

  expect closed.shown()[0] == "Section 1.1 The price is due under [Section 1.2(a)>3]."
  expect closed.findings() == []
}

test "an annex's title may be in quotation marks or brackets" {
  heading = each("Annex 1 „Price List“", "Annex 1 (Prices) to the Services Agreement")
  (_, closed) = stream(["pay the Fee in Annex 1", heading, "“Fee” means 100 euros."])
  expect closed.findings() == ["missing term Fee in the body [1]", "unused term Fee in Annex 1 [3]"]
}

test "a sentence that starts with a range, or ends an item, starts no annex" {
  sentence = each("Annex 1-3 form part of this Agreement.", "Annex 1 Part B sets out the rest; and")
  (_, closed) = stream(["pay the Fee", sentence, "“Fee” means 100 euros."])
  expect closed.shown()[0] == "pay the [Fee>3]"
}

test "a definition may come straight after 'Section' and its number" {
  number = each("1.2", "1.2.")
  (_, closed) = stream(["Section {number} “Fee” means 5 euros.", "pay the Fee in Section 1.2"])
  expect closed.findings() == []
}

test "'No Fault Termination' is a longer term than 'Fault Termination'" {
  (_, closed) = stream([
    "“Fault Termination” means one for breach.",
    "“No Fault Termination” means any other.",
    "on a No Fault Termination or a Fault Termination",
  ])
  expect closed.shown()[2] == "on a [No Fault Termination>2] or a [Fault Termination>1]"
  expect closed.findings() == []
}

test "a number and a hyphen don't cut a term in two" {
  (_, closed) = stream(["“30-Day Notice” means a letter.", "A 30-Day Notice is due."])
  expect closed.findings() == []
}

table Modifier | text: Str {
  adjective    | "Initial"
  negation     | "No"
  quantifier   | "All"
  compound     | "Non-stop"
  period       | "12-Month"
  numbered     | "Tier 1"
  possessive   | "Buyer’s"
  joined       | "Change of"
}

type Modifiers = List<Modifier> where 1 <= it.size <= 4

test "a term is linked whole, whatever it starts with and whatever comes before it" (
  modifiers: Modifiers,
) {
  term = modifiers.map(modifier => modifier.text).join(" ") + " Risk"
  before = each("", "a ", "A ", "The ", "No ", "For All ", "on 5 ")
  (_, closed) = stream(["“Risk” means this", "“{term}” means that", "{before}{term} ends"])
  expect closed.shown()[2] == "{before}[{term}>2] ends"
  expect closed.findings() == ["unused term Risk in the body [1]"]
}

test "a flagged heading starts its clause or annex, whatever follows" {
  (_, closed) = stream_drafts([
    Draft { text: "Section 1.1 The buyer pays the Fee under Section 1.2 and Annexes 1 and 2." },
    Draft { text: "Section 1.2 Buyer shall pay.", heading: true },
    Draft { text: "Annex 1 to the services agreement", heading: true },
    Draft { text: "1. “Fee” means 100 euros." },
    Draft { text: "Annex 2. 2027 Prices", heading: true },
    Draft { text: "Other terms", heading: true },
  ])
  expect closed.shown()[0]
    == "Section 1.1 The buyer pays the [Fee!] under [Section 1.2>2] and [Annexes 1>3] and [2>5]."
  expect closed.pieces(5).all(piece => piece.note is none)
  expect closed.findings() == ["missing term Fee in the body [1]", "unused term Fee in Annex 1 [4]"]
}

test "a sentence after a flagged heading is still checked" {
  (_, closed) = stream_drafts([Draft { text: "Annex A sets out the Fee.", heading: true }])
  expect closed.findings() == ["missing term Fee in Annex A [1]"]
}

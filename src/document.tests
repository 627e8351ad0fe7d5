import ./editor { stream, stream_drafts }
import ./reading { jumble }

// Returns one paragraph as the editor has it just before the document closes, and then after.
fn before_and_after(texts: [Str], paragraph: Int) -> (Text, Text) {
  (open, closed) = stream(texts)
  (open.shown()[paragraph - 1], closed.shown()[paragraph - 1])
}

fn before_close(texts: [Str], paragraph: Int) -> Text { before_and_after(texts, paragraph).0 }

test "what's already there is linked at once" {
  expect before_close([`1. "Party" means us`, "The Parties accept clause 1."], 2)
    == "The [Parties>1] accept [clause 1>1]."
}

test "a mark is settled as soon as its target arrives" {
  texts = [
    "pay the Fees in clause 2.1(a) and clause 1 of Annex A",
    `"Fee" means 5`,
    "2.1 (a) now",
    "Annex A",
    "1. later",
  ]
  expect before_close(texts[..1], 1)
    == "pay the [Fees?] in [clause 2.1(a)?] and [clause 1?] of [Annex A?]"
  expect before_close(texts[..3], 1)
    == "pay the [Fees>2] in [clause 2.1(a)>3] and [clause 1?] of [Annex A?]"
  expect before_close(texts, 1)
    == "pay the [Fees>2] in [clause 2.1(a)>3] and [clause 1>5] of [Annex A>4]"
}

test "a mark is a fault once its target can't arrive" {
  expect before_and_after(["the Fee, clause 9, Annex B", "Annex A"], 1)
    == ("the [Fee!], [clause 9!], [Annex B?]", "the [Fee!], [clause 9!], [Annex B!]")
}

test "a longer term wins even if it's defined after its use" {
  texts = [`"Service" means work`, "the Service Levels", `"Service Level" means speed`]
  expect before_close(texts, 2) == "the [Service Levels>3]"
  expect before_and_after(texts[..2], 2) == ("the [Service Levels?]", "the [Service>1] [Levels!]")
}

test "one mark can settle as several terms" {
  expect before_and_after([`(the "Buyer") (the "Seller")`, "by Buyer and Seller"], 2).1
    == "by [Buyer>1] and [Seller>1]"
}

test "an annex's definition applies to all of that annex, and nowhere else" {
  use = "the Fee, the Site"
  texts = [`"Fee" means 1`, use, "Annex A", use, `"Fee" and "Site" mean 2`, "Annex B", use]
  expect before_and_after(texts, 2).1 == "the [Fee>1], the [Site!]"
  expect before_and_after(texts, 4).1 == "the [Fee>5], the [Site>5]"
  expect before_and_after(texts, 7).1 == "the [Fee>1], the [Site!]"
}

test "two annexes of one name keep separate definitions" {
  texts = ["Annex A", "the Fee", `"Site" means 1`, "Annex A", "Site work", `"Fee" means 2`]
  (_, closed) = stream(texts)
  expect closed.shown()[1] == "the [Fee!]"
  expect closed.shown()[4] == "Site work"
}

test "a sentence's first word is never a fault, but is linked if it turns out to be a term" {
  texts = ["Payment is due. Goods follow.", `"Goods" means nails`]
  expect before_and_after(texts[..1], 1) == (texts[0], texts[0])
  expect before_close(texts, 1) == "Payment is due. [Goods>2] follow."
}

expect before_close(["see clause 4", "4.1 pay"], 1) == "see [clause 4>2]"

test "any text comes back exactly" (texts: List<Text>) { _ = stream(texts.map(text => text[..])) }

test "any jumble of a contract's fragments comes back exactly" (paragraphs: List<List<u8>>) {
  texts = paragraphs.map(choices => jumble(choices))
  for heading in [false, true] {
    _ = stream_drafts(texts.map(text => Draft { text, heading }))
  }
}

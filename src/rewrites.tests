import ./editor { after_close, stream }
import ./reading { each_reference, jumble, reading_of, written }

test "'Art.' and 'Sec.' are keywords, and not missing terms" {
  closed = after_close(
    "1. The buyer pays under Art. 2 and Sec. 9,"
      + " and keeps to Art. 28 of the General Data Protection Regulation. / Art. 2 Payment"
  )
  expect closed.shown()[0]
    == "1. The buyer pays under [Art. 2>2] and [Sec. 9!],"
      + " and keeps to Art. 28 of the General Data Protection Regulation."
  expect closed.pieces(1)[0].note is some(:defines(clause)) and clause.name.value == "2"
  expect closed.findings() == ["missing clause 9 in the body [1]"]
}

test "before a number, 'Art.' and 'Sec.' are read as the whole words are" {
  (short, whole) =
    each(("Art.", "Article"), ("Sec.", "Section"), ("ART.", "ARTICLE"), ("art.", "article"))
  for text in [
    "see * 2, * IV and * 1(b) of Annex A",
    "see * 1.1. or 1.9. too",
    "see paragraph (b) of * 2, and Schedule 1, * 2.",
    "see GDPR * 28, * 6(1) GDPR and * 1043 of the Civil Code",
    "see * 1043 and the Fee",
    "“Fee” is defined in * 2. Pay the Fee.",
    "the “Fee”, under * 2, means 5. Pay the Fee.",
    "see clause 4 / * 4 Late Payment",
    "see clause IV / * IV. The buyer pays the Fee.",
    "see clause 4 / * 4 applies.",
  ] {
    expect reading_of(text.replace("*", short)) == reading_of(text.replace("*", whole))
  }
}

expect after_close("1. see Art.1").shown() == ["1. see [Art.1>1]"]

test "where they cite no number, 'Art.' and 'Sec.' are words that end a sentence" {
  text = each(
    "see the Art* It applies.",
    "see the Art* A buyer pays.",
    "see the Art*\n9 copies",
    "see the Sec* (b) pay",
    "wait 30 sec* 9 tries are free.",
    "use the state of the art* 9 copies are due.",
    "be state-of-the-art* 9 copies are due.",
    "sell works of art* I agree.",
  )
  expect reading_of(text.replace("*", ".")) == reading_of(text.replace("*", "!"))
}

test "Annex No. 2 is Annex 2" {
  (_, closed) = stream([
    "1. “Fee” means 5 euros, except in Annex No. 2.",
    "Annex No. 2 – Prices",
    "1. “Fee” means 6 euros.",
    "2. The Fee is due under clause 1 of Annex No. 2.",
  ])
  expect closed.shown()[3] == "2. The [Fee>3] is due under [clause 1>3] of [Annex No. 2>2]."
  expect closed.shown()[0] == "1. “Fee” means 5 euros, except in [Annex No. 2>2]."
  expect closed.pieces(0)
    .any(piece => piece.note is some(:link(annex)) and annex.name.value == "Annex 2")
  expect closed.findings() == ["unused term Fee in the body [1]"]
}

fn expect_same_reading_with_number_sign(before: Str, after: Str) {
  (_, plain) = stream(["{before}Appendix B{after}"])
  (_, signed) = stream(["{before}Appendix No. B{after}"])
  expect signed.shown()[0].replace("Appendix No. B", "Appendix B") == plain.shown()[0]
  expect signed.findings().map(line => line.replace("Appendix No. B", "Appendix B"))
    == plain.findings()
}

test "'No.' in an annex's name changes nothing around it" (before: List<u8>, after: List<u8>) {
  expect_same_reading_with_number_sign("{jumble(before)} ", " {jumble(after)}")
}

test "'No.' in an annex's name ends no title or definition, and makes no caption" {
  expect_same_reading_with_number_sign("5. Prices in ", " and Payment Terms")
  expect_same_reading_with_number_sign("Schedule 1 Part 2 of ", " sets out the prices.")
  expect_same_reading_with_number_sign("“Fee”, in ", ", means 5 euros.")
  expect_same_reading_with_number_sign("see clause 2 (", ")")
}

test "a number's own dot hides nothing of its reference" {
  closed = after_close(
    "1.1. The buyer pays: / (a) rent."
      + " / 1.2. The rates in clause 1.1. of Annex A apply. Clauses 1.1., 1.2. and 1.9. survive."
      + " Clause 1.1.(b) applies."
      + " / 1.3. See clause 1.1. (Rates) of Annex A. Clauses 1.2.-1.8. survive."
      + " See § 1. of the Companies Act."
      + " / 1.4. See clause 1.1. (c) The seller agrees. See clause 1.1. In Annex A it differs."
      + " / Annex A / 1.1. Rates"
  )
  expect closed.shown()[2..5] == [
    "1.2. The rates in [clause 1.1>7]. of [Annex A>6] apply."
      + " [Clauses 1.1>1]., [1.2>3]. and [1.9!]. survive. [Clause 1.1.(b)!] applies.",
    "1.3. See [clause 1.1>7]. (Rates) of [Annex A>6]. [Clauses 1.2>3].-[1.8!]. survive."
      + " See § 1. of the Companies Act.",
    "1.4. See [clause 1.1>1]. (c) The seller agrees."
      + " See [clause 1.1>1]. In [Annex A>6] it differs.",
  ]
  expect closed.findings() == [
    "missing clause 1.9 in the body [3]",
    "missing clause 1.1(b) in the body [3]",
    "missing clause 1.8 in the body [4]",
  ]
}

test "any reference reads the same with its numbers' own dots" {
  text = each("see *, Fees aside.", "“Fee” is defined in * only. Pay the Fee.")
    .replace("*", each_reference())
  expect reading_of(written(text, dot: ".")) == reading_of(written(text))
}

test "any reference reads the same with both its own dots and its annexes' captions" {
  text = "see {each_reference()} too"
  expect reading_of(written(text, dot: ".", caption: " (Prices)")) == reading_of(written(text))
}

test "a dot that isn't a cited number's own ends the sentence, as an exclamation mark does" {
  reference = each("clause 1", "clauses 1 and 2", "Schedule 1", "Schedule 1, clause 2")
  next = each(
    " In Annex A it differs.",
    " (c) The seller agrees.",
    " (B) In Annex A it differs.",
    " (Buyers must pay late.) In Annex A it differs.",
    " (See below.) In Annex A it differs.",
    " (as amended) of Annex A",
    " “Fee” means 5.",
    " Paragraph 2 applies.",
    "\nof Annex A",
    "\n– Payment is due.",
    "\n(Rates) of Annex A",
    "; and 9 more",
  )
  expect reading_of("see {reference}.{next}") == reading_of("see {reference}!{next}")
}

test "a dot after a number that isn't cited ends the sentence" {
  text = each("pay 5", "see clause 1 and pay 5", "see clause 1. 5", "at point 5")
  expect reading_of("{text}. – Payment is due.") == reading_of("{text}! – Payment is due.")
}

test "short keywords, number signs and own dots are all read in one reference" {
  closed = after_close(
    "1. See Art. 2. of Annex No. 1. (Prices), and Sec. 2.(b) of Annex No. 1."
      + " / Art. 2 Payment / Annex No. 1 (Prices) / Sec. 2 Rates"
  )
  expect closed.shown()[0]
    == "1. See [Art. 2>4]. of [Annex No. 1>3]. (Prices), and [Sec. 2.(b)!] of [Annex No. 1>3]."
  expect closed.findings() == ["missing clause 2(b) of Annex 1 in the body [1]"]
}

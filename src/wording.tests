// Whole drafts whose wording is easy to misread.
import ./editor { after_close, findings_of }

test "a number's own dot hides nothing of its reference" {
  closed = after_close(
    "1.1. The buyer pays: / (a) rent."
      + " / 1.2. The rates in clause 1.1. of Annex A apply. Clauses 1.1., 1.2. and 1.9. survive."
      + " Clause 1.1.(b) applies."
      + " / 1.3. See clause 1.1. (Rates) of Annex A. Clauses 1.2.-1.8. survive."
      + " See § 1. of the Companies Act."
      + " / 1.4. See clause 1.1. (c) The seller agrees. See clause 1.1. In Annex A it differs."
      + " / Annex A / 1.1. Rates"
  )
  expect closed.shown()[2..5] == [
    "1.2. The rates in [clause 1.1>7]. of [Annex A>6] apply."
      + " [Clauses 1.1>1]., [1.2>3]. and [1.9!]. survive. [Clause 1.1.(b)!] applies.",
    "1.3. See [clause 1.1>7]. (Rates) of [Annex A>6]. [Clauses 1.2>3].-[1.8!]. survive."
      + " See § 1. of the Companies Act.",
    "1.4. See [clause 1.1>1]. (c) The seller agrees."
      + " See [clause 1.1>1]. In [Annex A>6] it differs.",
  ]
  expect closed.findings() == [
    "missing clause 1.9 in the body [3]",
    "missing clause 1.1(b) in the body [3]",
    "missing clause 1.8 in the body [4]",
  ]
}

// The links, what's defined and the report, when `text` is clause 3 of a draft with some targets.
fn reading_of(text: Str) -> List<Text> {
  closed = after_close(
    "1. pay / (a) now / (b) later / 1.1 wait / 2. sign / (b) twice / 3. so: {text}"
      + " / Annex A / 1. pay / (b) later / 2. sign / Schedule 1 / 2. sign / Exhibit B-1"
  )
  closed.links() + closed.findings()
}

// Each ^ is where a number may have its dot, and each @ is where an annex may have its caption.
fn each_reference() -> Str {
  each(
    "clause 1^ of Annex A^@",
    "clause 1^(b)^ in Annex A^@",
    "clause 1^ (Rates) of Schedule No. 1^@",
    "clause 1^ (Rates that we agreed) of Schedule 1^@",
    "clause 1.1^ or 1.9^ of this Agreement",
    "clause 1^ or 9^",
    "clause 2^ or 9^ of Schedule 1^@",
    "clauses 1^, 1.1^ (Rates), 2^(b), and 9^",
    "clauses 1^-9^ and/or 2^ – 8^",
    "clause 1^—as amended—and Articles II^ through IV^",
    "sub-paragraph (b) of clause 1^ of Annex A^@",
    "paragraph 2^ of clause 1^",
    "clause 2^ et seq. of Schedule 1^@",
    "Schedule 1^@ clause 2^",
    "Schedule 1^@, paragraphs 2^ and 9^",
    "Schedule 1^@, clause 2^",
    "Schedule 1^@, clause 2^-3^",
    "Exhibit B-1^@, paragraph 2^",
    "Schedules 1^@, 2^@ and No. 3^@",
    "Exhibits B-1^@ to B-3^@",
    "Schedule 1^@ of the Lease",
    "Schedules 1^@ and 2^@ to the Companies Act",
    "clause 2^ of Schedule 1^@ of the Lease",
    "§ 1^ of the Companies Act",
    "§§ 1^ et seq. and 1043^ of the Civil Code",
    "Article 1^, paragraph 2^, point 7^, of the GDPR",
    "Schedule 1^@, paragraph 2^ of the Companies Act",
    "section 2^ et seq. of Schedule 1^@ to the Companies Act",
  )
}

fn written(reference: Str, dot: Str = "", caption: Str = "") -> Text {
  reference.replace("^", dot).replace("@", caption)
}

test "any reference reads the same with its numbers' own dots" {
  text = each("see *, Fees aside.", "“Fee” is defined in * only. Pay the Fee.")
    .replace("*", each_reference())
  expect reading_of(written(text, dot: ".")) == reading_of(written(text))
}

test "any reference reads the same with its annexes' captions" {
  text = each("see *, Fees aside.", "see *.", "“Fee” is defined in * only. Pay the Fee.")
    .replace("*", each_reference())
  for caption in [
    " (Prices)",
    " (Rents, Costs and other Sums)",
    " (Prices that we agreed)",
    " (Part 2)",
  ] {
    expect reading_of(written(text, caption: caption)) == reading_of(written(text))
  }
}

test "and with both" {
  text = "see {each_reference()} too"
  expect reading_of(written(text, dot: ".", caption: " (Prices)")) == reading_of(written(text))
}

test "brackets are read alike after an annex's name and a clause's number" {
  words = each(
    "Late payment",
    "Buyers must pay the Fee",
    "as to the Fee",
    "“Fee”",
    "Annex C",
    "Annex C Prices",
    "Annexes A and C",
    "See clause 9",
    "Article IV",
  )
  expect findings_of("1. see Annex A ({words}) / Annex A")
    == findings_of("1. see clause 1 ({words}) / Annex A")
}

test "a reference in such brackets is checked" {
  for (words, missing) in [("Annex C Prices", "annex Annex C"), ("Article IV", "clause IV")] {
    expect findings_of("1. see {each("Annex A", "clause 1")} ({words}) / Annex A")
      == ["missing {missing} in the body [1]"]
  }
}

test "any other dot ends the sentence, as an exclamation mark does" {
  reference = each("clause 1", "clauses 1 and 2", "Schedule 1", "Schedule 1, clause 2")
  next = each(
    " In Annex A it differs.",
    " (c) The seller agrees.",
    " (B) In Annex A it differs.",
    " (Buyers must pay late.) In Annex A it differs.",
    " (See below.) In Annex A it differs.",
    " (as amended) of Annex A",
    " “Fee” means 5.",
    " Paragraph 2 applies.",
    "\nof Annex A",
    "\n– Payment is due.",
    "\n(Rates) of Annex A",
    "; and 9 more",
  )
  expect reading_of("see {reference}.{next}") == reading_of("see {reference}!{next}")
}

test "a dot after a number that isn't cited ends the sentence too" {
  text = each("pay 5", "see clause 1 and pay 5", "see clause 1. 5", "at point 5")
  expect reading_of("{text}. – Payment is due.") == reading_of("{text}! – Payment is due.")
}

test "an annex's definition with a qualifier takes that annex's uses" {
  closed = after_close(
    "1. “Fee” means 5 euros. The buyer pays the Fee."
      + " / Annex A / 1. “Fee”, in relation to support, shall mean 7 euros. The buyer pays the Fee."
      + " / Annex B / 1. The “Fee” for this Annex means 8 euros. The buyer pays the Fee."
      + " / Annex C / 1. In this Annex, “Fee”, in relation to hosting, means 9 euros."
      + " The buyer pays the Fee."
      + " / Annex D / 1. The “Fee” for support is paid by electronic means only."
  )
  expect closed.shown().filter(text => text.has('[')) == [
    "1. “Fee” means 5 euros. The buyer pays the [Fee>1].",
    "1. “Fee”, in relation to support, shall mean 7 euros. The buyer pays the [Fee>3].",
    "1. The “Fee” for this Annex means 8 euros. The buyer pays the [Fee>5].",
    "1. In this Annex, “Fee”, in relation to hosting, means 9 euros. The buyer pays the [Fee>7].",
    "1. The “[Fee>1]” for support is paid by electronic means only.",
  ]
  expect closed.findings() == []
}

test "a term that's only mentioned in brackets isn't defined there" {
  closed = after_close(
    "1. The buyer pays all sums (including, without limitation, the “Fee”) and costs"
      + " (such as the “Tax” or the “Toll”) to Kask OÜ (including its successors, the “Supplier”)."
      + " / 2. “Rate” means 5 euros. The Supplier keeps the Fee. / Annex A"
      + " / 1. The buyer pays all sums (other than the “Rate”) and costs"
      + " (including but not limited to the “Rate”)."
  )
  expect closed.links() == [
    "2 to term Supplier in the body",
    "4 to term Rate in the body",
    "4 to term Rate in the body",
  ]
  expect closed.findings() == [
    "missing term Fee in the body [1, 2]",
    "missing term Tax in the body [1]",
    "missing term Toll in the body [1]",
  ]
}

test "an annex's caption doesn't send its paragraph to the body" {
  closed = after_close(
    "1. The buyer pays."
      + " / 2. The rates in Annex A (Prices), paragraph 1 apply,"
      + " and so does Annex A (Prices) clause 2."
      + " / 3. Subject to Annex A (Prices), clause 1 applies. / Annex A / 1. Rates"
  )
  expect closed.shown()[1..3] == [
    "2. The rates in [Annex A>4] (Prices), [paragraph 1>5] apply,"
      + " and so does [Annex A>4] (Prices) [clause 2!].",
    "3. Subject to [Annex A>4] (Prices), [clause 1>1] applies.",
  ]
  expect closed.findings() == ["missing clause 2 of Annex A in the body [2]"]
}

test "an annex's caption is no missing term, and hides nothing of its list" {
  closed = after_close(
    "1. The buyer pays."
      + " / 2. Schedules 1 (Prices) and 2 (Scope) apply, as does Schedule 1 (“Price List”)."
      + " / 3. The buyer reads the Price List and Schedule 1 (Payment is made by the Bank)."
      + " / Schedule 1 (Prices)"
  )
  expect closed.shown()[1..3] == [
    "2. [Schedules 1>4] (Prices) and [2!] (Scope) apply, as does [Schedule 1>4] (“Price List”).",
    "3. The buyer reads the [Price List>2] and [Schedule 1>4] (Payment is made by the [Bank!]).",
  ]
  expect closed.findings()
    == ["missing annex Schedule 2 in the body [2]", "missing term Bank in the body [3]"]
}

test "nor does a caption with a number in it" {
  closed = after_close(
    "1. See Annex A (Prices 2027), paragraph 1, and Annexes A (Tier 1 Support) and B."
      + " / 2. Clauses 1 (Tier 1 Support) and 9 survive. / Annex A / 1. Rates"
  )
  expect closed.shown()[0].contains("[paragraph 1>4]")
  expect closed.findings()
    == ["missing annex Annex B in the body [1]", "missing clause 9 in the body [2]"]
}

test "a pointer after a colon or a dash makes no repeat" {
  closed = after_close(
    "1. Terms / “Fee”: has the meaning given in clause 2. / “Rate” – is defined in clause 2."
      + " / 2. The buyer pays 100 euros (the “Fee”). The Fee is due at the Rate."
  )
  expect closed.shown()[3].ends_with("The [Fee>2] is due at the [Rate>3].")
  expect closed.findings() == ["unusable term Rate in the body [3]"]
}

test "a colon or a dash before a supporting verb changes no link and no finding" {
  verb = each("has the meaning given in clause 2", "is defined in clause 9", "shall include tax")
  entry = each("“Fee”* {verb}", "(a) “Fee” or “Fees”* {verb}", "terms (the “Fee”* {verb})")
  draft = each("1. / {entry} / 2. “Fee” means 5 / the Fee", "2. “Fee” means 5 / {entry} / {entry}")
  without = after_close(draft.replace("*", ""))
  for mark in [":", " -", " –", "—"] {
    marked = after_close(draft.replace("*", mark))
    expect (marked.links(), marked.findings()) == (without.links(), without.findings())
  }
}

test "before any other words, it still makes a full definition" {
  expect findings_of("“Fee”{each(":", " –")} {each("", "means ")}5 euros / “Fee” means the Fee")
    == ["repeated term Fee in the body [1, 2]"]
}

test "'Art.' and 'Sec.' are keywords, and not missing terms" {
  closed = after_close(
    "1. The buyer pays under Art. 2 and Sec. 9,"
      + " and keeps to Art. 28 of the General Data Protection Regulation. / Art. 2 Payment"
  )
  expect closed.shown()[0]
    == "1. The buyer pays under [Art. 2>2] and [Sec. 9!],"
      + " and keeps to Art. 28 of the General Data Protection Regulation."
  expect closed.pieces(1)[0].note is some(:defines(clause)) and clause.name.value == "2"
  expect closed.findings() == ["missing clause 9 in the body [1]"]
}

test "before a number, they're read as the whole words are" {
  (short, whole) =
    each(("Art.", "Article"), ("Sec.", "Section"), ("ART.", "ARTICLE"), ("art.", "article"))
  for text in [
    "see * 2, * IV and * 1(b) of Annex A",
    "see * 1.1. or 1.9. too",
    "see paragraph (b) of * 2, and Schedule 1, * 2.",
    "see GDPR * 28, * 6(1) GDPR and * 1043 of the Civil Code",
    "see * 1043 and the Fee",
    "“Fee” is defined in * 2. Pay the Fee.",
    "the “Fee”, under * 2, means 5. Pay the Fee.",
    "see clause 4 / * 4 Late Payment",
    "see clause IV / * IV. The buyer pays the Fee.",
    "see clause 4 / * 4 applies.",
  ] {
    expect reading_of(text.replace("*", short)) == reading_of(text.replace("*", whole))
  }
}

expect after_close("1. see Art.1").shown() == ["1. see [Art.1>1]"]

test "anywhere else, they're words that end a sentence" {
  text = each(
    "see the Art* It applies.",
    "see the Art* A buyer pays.",
    "see the Art*\n9 copies",
    "see the Sec* (b) pay",
    "wait 30 sec* 9 tries are free.",
    "use the state of the art* 9 copies are due.",
    "be state-of-the-art* 9 copies are due.",
    "sell works of art* I agree.",
  )
  expect reading_of(text.replace("*", ".")) == reading_of(text.replace("*", "!"))
}

test "'et seq.' leads on to a clause" {
  closed = after_close(
    "1. See paragraph (b) et seq. of clause 2. / (a) one / (b) two / 2. Payment / (a) one / (b) two"
  )
  expect closed.shown()[0] == "1. See [paragraph (b)>6] et seq. of [clause 2>4]."
  expect closed.findings() == []
}

test "a reference reads the same with it before any clause" {
  text = each(
    "see paragraph (b)* of clause 2 too",
    "see paragraphs (a) and (c)* of clause 1 of Annex A",
    "see Annex A, paragraph (b)* of clause 1",
    "see sub-paragraph (i)* of paragraph (b)* of clause 1",
    "see paragraph (b) (i)* of clause 1",
    "see paragraph 1.1* of Article 1 of Annex A",
    "see paragraph 2* of clause 1",
    "see paragraph 2* of this clause",
    "see paragraph (b)* of clause 2 of the Lease",
    "see paragraph (b)* of section 1159 of the Companies Act",
  )
  for words in [" et seq.", " et seq", " et seqq.", ", et seq.", ", et seq.,", " et seq.,"] {
    expect reading_of(text.replace("*", words)) == reading_of(text.replace("*", ""))
  }
}

import ./editor { after_close, stream }
import ./reading { cited_in, each_citation, names_in, reading_of, references_in }
import ./references { Reference }

test "'et seq.' keeps no citation from the annex that it's of" {
  (citation, numbers) = each_citation()
  annex = each("Annex B", "Exhibit A-1")
  for words in [" et seq.", " et seq", " et seqq.", ", et seq.,", " ET SEQ."] {
    expect cited_in("*{words} of {annex}", citation)
      == numbers.words().map(number => Reference.clause(number, :annex(annex)))
  }
}

test "'et seq.' keeps no citation from any wording that names a part" {
  (citation, _) = each_citation()
  for place in [
    "in Annex B", "of this Agreement", "in the Contract", "of the main body", "in this Schedule",
  ] {
    without = cited_in("* {place}", citation)
    expect without != cited_in("*", citation)
    for words in [" et seq.", " et seq", " et seqq.", ", et seq.", ", et seq.,"] {
      expect cited_in("*{words} {place}", citation) == without
    }

    expect cited_in("* ET SEQ. {place.upper_ascii()}", citation) == without
  }
}

expect references_in("clause 2 et seq., of this Agreement") == [:clause("2", :body)]

test "'et seq.' after a caption keeps no citation from its annex" {
  (citation, _) = each_citation()
  expect cited_in("* (Prices) et seq. of Annex B", citation)
    == cited_in("* (Prices) of Annex B", citation)
}

test "a place that's named further on, past 'et seq.' or a paragraph, takes no citation" {
  rest = each(
    " et seq. In Annex A, it's due",
    " et seq. In this Agreement, it's due",
    " et seq., in Annex A it's due",
    " et seq. in Annex A of the Lease",
    " et seq. of the Lease",
    " et seq. and Annex A",
    " et seq. of Annex A of the Lease",
    ", paragraph 1 of Annex A",
  )
  expect references_in("clause 2{rest}") == [:clause("2", :nearest)]
}

test "a comma before a law's 'of' closes 'et seq.' only with its dot, or in a caption" {
  for aside in [" et seq.", " et seqq.", " (Fees et seq)"] {
    expect names_in("section 2{aside}, of the Companies Act") == ""
  }

  for other in ["", " et seq", " (Fees)", " et seq. (Fees)"] {
    expect names_in("section 2{other}, of the Companies Act") == "2"
  }
}

test "'et seq.' leads on to either part, and an annex's term may be defined in this Agreement" {
  (_, closed) = stream([
    "1. “Fee” means 100 euros. See clause 2 et seq. in Annex A.",
    "2. Payment",
    "Annex A",
    "1. “Fee” is defined in this Agreement. See clause 2 et seq. of this Agreement.",
    "2. The buyer pays the Fee.",
  ])
  expect closed.shown()[0].ends_with("See [clause 2>5] et seq. in [Annex A>3].")
  expect closed.shown()[3].ends_with("See [clause 2>2] et seq. of this Agreement.")
  expect closed.findings() == []
}

test "'et seq.' leads on to an annex, and an annex may take a meaning from this Agreement" {
  (_, closed) = stream([
    "1. “Fee” means 100 euros. “Rate” means 5 euros. "
      + "See clause 2 et seq. of Annex A, and clause 3 et seq. of Annex A.",
    "2. Payment",
    "3. Notices",
    "Annex A",
    "1. “Fee” has the meaning given in this Agreement. "
      + "“Rate” has the meaning given in the Income Tax Act.",
    "2. The buyer pays the Fee at the Rate.",
  ])
  expect closed.shown()[0]
    .ends_with("[clause 2>6] et seq. of [Annex A>4], and [clause 3!] et seq. of [Annex A>4].")
  expect closed.findings()
    == ["missing clause 3 of Annex A in the body [1]", "unused term Rate in the body [1]"]
}

test "'et seq.' leads on to a clause" {
  closed = after_close(
    "1. See paragraph (b) et seq. of clause 2. / (a) one / (b) two / 2. Payment / (a) one / (b) two"
  )
  expect closed.shown()[0] == "1. See [paragraph (b)>6] et seq. of [clause 2>4]."
  expect closed.findings() == []
}

test "a reference reads the same with 'et seq.' before any clause" {
  text = each(
    "see paragraph (b)* of clause 2 too",
    "see paragraphs (a) and (c)* of clause 1 of Annex A",
    "see Annex A, paragraph (b)* of clause 1",
    "see sub-paragraph (i)* of paragraph (b)* of clause 1",
    "see paragraph (b) (i)* of clause 1",
    "see paragraph 1.1* of Article 1 of Annex A",
    "see paragraph 2* of clause 1",
    "see paragraph 2* of this clause",
    "see paragraph (b)* of clause 2 of the Lease",
    "see paragraph (b)* of section 1159 of the Companies Act",
  )
  for words in [" et seq.", " et seq", " et seqq.", ", et seq.", ", et seq.,", " et seq.,"] {
    expect reading_of(text.replace("*", words)) == reading_of(text.replace("*", ""))
  }
}

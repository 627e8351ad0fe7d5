import ./editor { stream }
import ./reading { cited_in, each_citation, references_in }
import ./references { Reference }

test "a reference can say where its clause is" {
  expect references_in(each("clause 2", "clause 2 of these Terms")) == [:clause("2", :nearest)]
  expect references_in("CLAUSE 2 OF THIS AGREEMENT") == [:clause("2", :body)]
  expect references_in("clause 2 of this Annex") == [:clause("2", :this_part)]
}

test "another document's clauses are left alone" {
  expect references_in(
    each("Article 28 GDPR", "section 5 of the Companies Act", "Annex II of Regulation 5")
  ) == []
}

test "every citation is in the annex that it names" {
  (citation, numbers) = each_citation()
  annex = each("Annex B", "Exhibit A-1")
  place = each("* of {annex}", "* in {annex} applies", "{annex} *.")
  expect cited_in(place, citation)
    == numbers.words().map(number => Reference.clause(number, :annex(annex)))
}

test "a comma after an annex changes nothing if the citation ends its sentence" {
  (citation, numbers) = each_citation()
  annex = each("Annex B", "Exhibit A-1")
  for ending in ["", ".", ". It applies", "?", ":", " (Prices).", ").", "”."] {
    expect cited_in("see {annex}, *{ending}", citation)
      == cited_in("see {annex} *{ending}", citation)
  }

  expect cited_in("see {annex}, *.", citation)
    == numbers.words().map(number => Reference.clause(number, :annex(annex)))
}

test "after an annex and a comma, only a paragraph is in that annex if the sentence goes on" {
  annex = each("Annex B", "Exhibit A-1")
  rest = each(
    " applies.",
    ", as amended, applies.",
    " (Prices) applies.",
    ") applies.",
    "; and",
    ". applies.",
  )
  for keyword in ["paragraph", "Paragraph", "paragraphs", "PARAGRAPHS"] {
    expect cited_in("{annex}, *{rest}", "{keyword} 2") == [:clause("2", :annex(annex))]
  }

  for keyword in ["clause", "Sections", "Article", "§", "sub-paragraph"] {
    expect cited_in("{annex}, *{rest}", "{keyword} 2") == [:clause("2", :nearest)]
  }
}

test "an annex before a comma gives way to a later place, or to a line break" {
  expect cited_in("Annex B, * of this Agreement.", "paragraph 2") == [:clause("2", :body)]
  expect cited_in("Annex B, * of Annex C.", "paragraph 2") == [:clause("2", :annex("Annex C"))]
  expect cited_in("Annex B,\n*.", "paragraph 2") == [:clause("2", :nearest)]
}

test "a reference to somewhere else doesn't link to the body's clause of that number" {
  (text, expected) = each(
    ("see Schedule 1 paragraph 2", "see [Schedule 1>4] [paragraph 2>5]"),
    ("see clause 2 or 3 of Schedule 1", "see [clause 2>5] or [3!] of [Schedule 1>4]"),
    ("see paragraph 2 of clause 5", "see paragraph 2 of [clause 5>2]"),
    ("see section 2 of the Contract Law Act", "see section 2 of the Contract Law Act"),
    ("see Schedule 1 to the Companies Act", "see Schedule 1 to the Companies Act"),
  )
  expect stream(["2. pay", "5. wait", text, "Schedule 1", "2. sign"]).1.shown()[2] == expected
}

test "'Schedule 1, paragraph 3' cites the schedule's paragraph" {
  (_, closed) = stream([
    "1. The price is in Schedule 1, paragraph 3.",
    "2. Subject to Schedule 1, clause 3 applies. Schedule 1, paragraph 2 gives the rates.",
    "3. See Schedule 1, Section 1. Despite Schedule 1, paragraph 2 of this Agreement applies.",
    "Schedule 1",
    "1. Prices",
    "2. Rates",
  ])
  expect closed.findings() == ["missing clause 3 of Schedule 1 in the body [1]"]
  expect closed.shown()[..3] == [
    "1. The price is in [Schedule 1>4], [paragraph 3!].",
    "2. Subject to [Schedule 1>4], [clause 3>3] applies. "
      + "[Schedule 1>4], [paragraph 2>6] gives the rates.",
    "3. See [Schedule 1>4], [Section 1>5]. "
      + "Despite [Schedule 1>4], [paragraph 2>2] of this Agreement applies.",
  ]
}

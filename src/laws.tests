import ./editor { stream }
import ./reading { cited_in, each_citation, names_in, references_in }

test "every citation of a law is left alone" {
  (citation, _) = each_citation()
  law = each("the Contract Law Act", "the 1980 Vienna Convention", "Regulation 5", "the GDPR")
  for place in ["* of {law}", "* of Annex I of {law}", "* of Annex I to {law}", "GDPR *"] {
    expect cited_in(place, citation) == []
  }

  expect references_in("Annexes I and II to {law}") == []
}

test "a law that's only named nearby takes no reference away" {
  expect names_in("Annex 1 to the Customer under the Act") == "Annex 1"
  expect names_in("Annex 1 to this Agreement and the Act") == "Annex 1"
  expect names_in(each("clause 2 of the Agreement and the Act", "clause 2 to the Act")) == "2"
  expect cited_in("under the GDPR * applies", "clause 2") == [:clause("2", :nearest)]
}

// A way to cite a law that keeps its name from coming straight after a clause's number.
fn each_long_citation() -> Str {
  each(
    "§§ 2 and 1043",
    "Sections 1043 and 2",
    "section 2 or 1043",
    "sections 2–1067",
    "sections 2, 1159(1)(a) and 3",
    "sections 2 and 1798.100",
    "sections 2 and 1159A (Meaning of Subsidiary)",
    "paragraph (b) of section 1159",
    "section 2 et seq.",
    "section 2, et seq.,",
    "section 2 or 3 et seq",
    "sections 2 et seqq. and 1043 et seq.",
    "Article 2, paragraph 1",
    "Article 2, paragraphs 1 and 2",
    "Article 2, paragraph 1, point (b)",
    "Article 2(1), Point (b)",
    "Article 2(1), points (a) and (b),",
    "Article 2, point 7",
    "Schedule 1, paragraph 2",
    "Annex I, point (b)",
    "section 2 et seq. of Annex I",
  )
}

test "a law's citation gets no link and no fault, whatever stands before its name" {
  citation = each_long_citation()
  for law in ["the Contract Law Act", "Regulation 5", "the Civil Code", "the 1980 Convention"] {
    text = "see {citation} of {law}, and clause 2"
    (_, closed) = stream(["1. “Civil Code” means a law", "2. pay", text, "Schedule 1", "2. sign"])
    expect closed.shown()[2]
      == text.replace("clause 2", "[clause 2>2]").replace("Civil Code", "[Civil Code>1]")
  }
}

test "four digits, 'et seq.' and points take no reference away unless a law's name follows" {
  rest = each(" and 1043", ", 1000", " et seq.", ", paragraph 1", ", point (b)")
  for ending in ["", " of this Agreement", " of the Goods", " and the Act", " under the GDPR"] {
    expect names_in("clauses 1 to 2{rest}{ending}") == "1, 2"
  }

  expect names_in("sections 1 to 2{rest} GDPR") == ""
}

test "a clause before a law's own citation is still the contract's" {
  rest = each(
    ", section 5 of the Act",
    ", section 1159 of the Act",
    ", paragraph 1 of Article 6 of the GDPR",
    ", paragraph 1 of Schedule 2 to the Act",
    ", and paragraph 1 of the Act",
    ", of the GDPR",
  )
  expect names_in("clause 9{rest}") == "9"
  expect names_in("clause 9 of Annex A Code of Conduct") == "9 of Annex A"
}

expect cited_in("the gate, * of the Regulation Zone", "Point 1") is none

test "a law is left alone with four digits, 'et seq.', a paragraph or a point" {
  (_, closed) = stream([
    "1. See §§ 115 and 1043 of the Law of Obligations Act, "
      + "and sections 2 to 1067 of the Law of Obligations Act.",
    "2. See section 5 et seq. of the Companies Act, and clause 1 et seq. of this Agreement.",
    "3. “GDPR” means the data protection regulation. See Article 6, paragraph 1 of the GDPR, "
      + "and Article 6(1), point (b) of the GDPR.",
    "4. Despite clause 9, section 5 of the Companies Act applies.",
  ])
  expect closed.findings() == ["missing clause 9 in the body [4]"]
  expect closed.shown()[1].contains("[clause 1>1]")
  expect closed.links()
    == ["2 to clause 1 in the body", "3 to term GDPR in the body", "3 to term GDPR in the body"]
}

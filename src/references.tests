import ./editor { stream }
import ./reading { cited_in, each_citation, names_in, references_in, tokens_of }

expect names_in(each("clause 4.2", "Section 4.2.", "Sub-clause 4.2", "subsection 4.2", "§4.2"))
  == "4.2"

expect names_in("clause 4(h)(i) applies") == "4(h)(i)"
expect names_in("clause 4(a)(b)") == "4(a)(b)"
expect names_in("clause 5 (a) pay") == "5"
expect names_in(each("clause 5 (a).", "clause 5 (a) above")) == "5(a)"
expect names_in("Article IV") == "IV"
expect names_in("paragraph (b) below") == "7.1(b)"
expect names_in("paragraph (ii) below") == "7.1(a)(ii)"
expect names_in("paragraph (i) of clause 4(h)") == "4(h)(i)"

expect names_in(each("clause", "clause shall", "Annex", "schedule a visit", "sub-", "Annex Prices"))
  is none

test "a list has a reference for each number" {
  expect names_in("clauses 1, 2.1 to 2.4, and 5") == "1, 2.1, 2.4, 5"
  expect names_in("clause 4.2(a)(i) or (b)") == "4.2(a)(i), 4.2(b)"
  expect names_in("clauses 1 (Fees) and 2 (Limits of Use) of Annex B")
    == "1 of Annex B, 2 of Annex B"
  expect names_in("Annexes A, B and C") == "Annex A, Annex B, Annex C"
  expect names_in("Schedules 1–3") == "Schedule 1, Schedule 3"
}

test "a quantity isn't a reference" {
  expect names_in("clause 4 and " + each("30 days", "30 of the units", "5 in all", "I, too")) == "4"
  expect names_in("clauses 4 and 5, 30 days") == "4, 5"
  expect names_in("Annex 1 and 2 copies") == "Annex 1"
  expect names_in("schedule 3 meetings") is none
}

test "a unit of time may follow a reference" {
  expect cited_in(each("In", "Under", "See", "This", "in") + " * Business Days count", "Clause 1")
    == [:clause("1", :nearest)]
  expect cited_in("for the Buyer * days count", "clause 1") == [:clause("1", :nearest)]
}

test "a reference can say where its clause is" {
  expect references_in(each("clause 2", "clause 2 of these Terms")) == [:clause("2", :nearest)]
  expect references_in("CLAUSE 2 OF THIS AGREEMENT") == [:clause("2", :body)]
  expect references_in("clause 2 of this Annex") == [:clause("2", :this_part)]
}

test "a bare label belongs to the clause that it names, or else to the current one" {
  expect references_in("paragraph (b) of clause 2 of Annex A")
    == [:clause("2(b)", :annex("Annex A"))]
  expect references_in("paragraph (b)") == [:clause("7.1(b)", :this_part)]
}

test "another document's clauses are left alone" {
  expect references_in(
    each("Article 28 GDPR", "section 5 of the Companies Act", "Annex II of Regulation 5")
  ) == []
}

fn label_of(letter: Int) -> Str { "abcdefghijklmnopqrstuvwxyz"[letter..letter + 1] }

test "a list that goes on with any later letter stays at its level" {
  for first in 0..26 {
    from = label_of(first)
    expect names_in("clause 4({from})(i) or (ii)") == "4({from})(i), 4({from})(ii)"
    for second in first + 1..26 {
      to = label_of(second)
      expect names_in("clauses 4({from}) to ({to})") == "4({from}), 4({to})"
    }
  }
}

test "a bare label finds any item that its list has reached" {
  var position = Numbering()
  position.start_clause("4")
  current = each(0..26)
  for letter in 0..=current { position.start_item(label_of(letter), is_introduced: false) }
  for letter in 0..=current {
    expect number_cited("paragraph ({label_of(letter)})", position) == "4({label_of(letter)})"
  }

  for numeral in ["i", "ii"] { position.start_item(numeral, is_introduced: true) }
  expect number_cited("paragraph (i) above", position) == "4({label_of(current)})(i)"
}

fn number_cited(text: Str, position: Numbering) -> Text? {
  (try read(tokens_of(text), 0, position)).cited[0].reference.name()
}

test "every citation is in the annex that it names" {
  (citation, numbers) = each_citation()
  annex = each("Annex B", "Exhibit A-1")
  place = each("* of {annex}", "* in {annex} applies", "{annex} *.")
  expect cited_in(place, citation)
    == numbers.words().map(number => Reference.clause(number, :annex(annex)))
}

test "a comma after an annex changes nothing if the citation ends its sentence" {
  (citation, numbers) = each_citation()
  annex = each("Annex B", "Exhibit A-1")
  for ending in ["", ".", ". It applies", "?", ":", " (Prices).", ").", "”."] {
    expect cited_in("see {annex}, *{ending}", citation)
      == cited_in("see {annex} *{ending}", citation)
  }

  expect cited_in("see {annex}, *.", citation)
    == numbers.words().map(number => Reference.clause(number, :annex(annex)))
}

test "where the sentence goes on, only a paragraph is in the annex before its comma" {
  annex = each("Annex B", "Exhibit A-1")
  rest = each(
    " applies.",
    ", as amended, applies.",
    " (Prices) applies.",
    ") applies.",
    "; and",
    ". applies.",
  )
  for keyword in ["paragraph", "Paragraph", "paragraphs", "PARAGRAPHS"] {
    expect cited_in("{annex}, *{rest}", "{keyword} 2") == [:clause("2", :annex(annex))]
  }

  for keyword in ["clause", "Sections", "Article", "§", "sub-paragraph"] {
    expect cited_in("{annex}, *{rest}", "{keyword} 2") == [:clause("2", :nearest)]
  }
}

test "an annex before a comma gives way to a later place, or to a line break" {
  expect cited_in("Annex B, * of this Agreement.", "paragraph 2") == [:clause("2", :body)]
  expect cited_in("Annex B, * of Annex C.", "paragraph 2") == [:clause("2", :annex("Annex C"))]
  expect cited_in("Annex B,\n*.", "paragraph 2") == [:clause("2", :nearest)]
}

test "every citation of a law is left alone" {
  (citation, _) = each_citation()
  law = each("the Contract Law Act", "the 1980 Vienna Convention", "Regulation 5", "the GDPR")
  for place in ["* of {law}", "* of Annex I of {law}", "* of Annex I to {law}", "GDPR *"] {
    expect cited_in(place, citation) == []
  }

  expect references_in("Annexes I and II to {law}") == []
}

test "a law that's only named nearby takes no reference away" {
  expect names_in("Annex 1 to the Customer under the Act") == "Annex 1"
  expect names_in("Annex 1 to this Agreement and the Act") == "Annex 1"
  expect names_in(each("clause 2 of the Agreement and the Act", "clause 2 to the Act")) == "2"
  expect cited_in("under the GDPR * applies", "clause 2") == [:clause("2", :nearest)]
}

// A way to cite a law that keeps its name from coming straight after a clause's number.
fn each_long_citation() -> Str {
  each(
    "§§ 2 and 1043",
    "Sections 1043 and 2",
    "section 2 or 1043",
    "sections 2–1067",
    "sections 2, 1159(1)(a) and 3",
    "sections 2 and 1798.100",
    "sections 2 and 1159A (Meaning of Subsidiary)",
    "paragraph (b) of section 1159",
    "section 2 et seq.",
    "section 2, et seq.,",
    "section 2 or 3 et seq",
    "sections 2 et seqq. and 1043 et seq.",
    "Article 2, paragraph 1",
    "Article 2, paragraphs 1 and 2",
    "Article 2, paragraph 1, point (b)",
    "Article 2(1), Point (b)",
    "Article 2(1), points (a) and (b),",
    "Article 2, point 7",
    "Schedule 1, paragraph 2",
    "Annex I, point (b)",
    "section 2 et seq. of Annex I",
  )
}

test "a law's citation gets no link and no fault, whatever stands before its name" {
  citation = each_long_citation()
  for law in ["the Contract Law Act", "Regulation 5", "the Civil Code", "the 1980 Convention"] {
    text = "see {citation} of {law}, and clause 2"
    (_, closed) = stream(["1. “Civil Code” means a law", "2. pay", text, "Schedule 1", "2. sign"])
    expect closed.shown()[2]
      == text.replace("clause 2", "[clause 2>2]").replace("Civil Code", "[Civil Code>1]")
  }
}

test "the same words take no reference away unless a law's name follows" {
  rest = each(" and 1043", ", 1000", " et seq.", ", paragraph 1", ", point (b)")
  for ending in ["", " of this Agreement", " of the Goods", " and the Act", " under the GDPR"] {
    expect names_in("clauses 1 to 2{rest}{ending}") == "1, 2"
  }

  expect names_in("sections 1 to 2{rest} GDPR") == ""
}

test "a clause before a law's own citation is still the contract's" {
  rest = each(
    ", section 5 of the Act",
    ", section 1159 of the Act",
    ", paragraph 1 of Article 6 of the GDPR",
    ", paragraph 1 of Schedule 2 to the Act",
    ", and paragraph 1 of the Act",
    ", of the GDPR",
  )
  expect names_in("clause 9{rest}") == "9"
  expect names_in("clause 9 of Annex A Code of Conduct") == "9 of Annex A"
}

expect cited_in("the gate, * of the Regulation Zone", "Point 1") is none

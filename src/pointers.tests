import ./reading { meaning_in }

fn each_pointing() -> Str {
  each(
    "“Fee” is defined in",
    "“Fee” has the meaning in",
    "“Fee” has the meaning given in",
    "“Fee” shall have the meaning ascribed to such term in",
    "“Fee in Kind” has the meaning given to the term “Fee in Kind” in",
    "“Fee” has the meaning, if any, set forth in",
    "“Fee” has the meaning (in each case) set out in",
    "“Fee” has the same meaning as in",
    "“Fee” has the same meaning as when used in",
    "“Fee” has the same meaning in Annex C as in",
    "“Fee” has the same meaning in Annex C (Prices) as in",
    "“Fee” and “Rate” have the meanings given to them in",
    "“Fee”: has the meaning given in",
    "“FEE” HAS THE MEANING GIVEN IN",
  )
}

test "any pointing words before a single clause or annex are a pointer" {
  pointing = each_pointing()
  places: List<(Str, Reference)> = [
    ("clause 2", :clause("2", :nearest)),
    ("this Section 2.1(a)", :clause("2.1(a)", :nearest)),
    ("clause 2 (Prices) above", :clause("2", :nearest)),
    ("paragraph (b) of clause 2", :clause("2(b)", :nearest)),
    ("clause 2 of this Agreement", :clause("2", :body)),
    ("clause 2 of this Annex", :clause("2", :this_part)),
    ("clause 2 of Annex A", :clause("2", :annex("Annex A"))),
    ("Annex A clause 2", :clause("2", :annex("Annex A"))),
    ("Annex A, paragraph 2", :clause("2", :annex("Annex A"))),
    ("Annex A", :annex("Annex A")),
    ("Annex A – Prices", :annex("Annex A")),
    ("the Annex A to this Agreement", :annex("Annex A")),
  ]
  for (place, reference) in places {
    for ending in ["", ".", "; and", " and is net.", ", and clause 3 applies.", ". Clause 3 too."] {
      expect meaning_in("{pointing} {place}{ending}") == :pointer(reference)
    }
  }
}

test "pointing words before several places, or another document's, are no pointer" {
  pointing = each_pointing()
  for place in [
    "",
    "this Annex",
    "the Master Agreement",
    "the order described in clause 2",
    "clauses 2 and 3",
    "clause 2 or 3 as needed",
    "clause 2-4",
    "clause 2 et seq",
    "clause 2 or in clause 3",
    "clause 2, clause 3, and clause 4",
    "clause 2 of this Annex and Annex A",
    "Annexes A and B",
    "Annex A or B",
    "Annex A to this Agreement or in the Annex B",
    "Annex A (Prices) and/or Annex B",
    "Annex A, paragraphs 2 and 3",
    "paragraph 2 of clause 5",
    "section 2 of the Companies Act",
    "Article 4, point 7 GDPR",
    "Annex I to Regulation 5",
  ] {
    expect meaning_in("{pointing} {place}.") == :own
  }
}

test "a reference further on in a definition makes no pointer" {
  words = each(
    "means the sum in",
    "has the meaning given by",
    "has the meaning given below. It is in",
    "has the meaning given below; it is in",
    "has the meaning given below, as stated in",
    "has the meaning given below (as stated in",
    "has the meaning given below except in",
    "has the meaning given below when used in",
    "has the meaning given by law and is due as in",
  )
  expect meaning_in("“Fee” {words} clause 2") == :own
}

test "any pointing words may take a meaning from the Agreement or the Contract" {
  pointing = each_pointing()
  for place in [
    "the Agreement", "this Agreement", "the Contract", "this contract", "THE CONTRACT",
  ] {
    for ending in [
      "", ".", "; and", ", as amended", " and is net", " for each day", "\nIt is net",
    ] {
      expect meaning_in("{pointing} {place}{ending}") == :agreement
    }
  }
}

test "a name that only starts with 'Agreement' or 'Contract' is another document's" {
  pointing = each_pointing()
  for place in [
    "that Agreement",
    "the Agreements",
    "the Contract Law Act",
    "the Contract No. 15",
    "the Contract 15",
    "the Contract for Works",
    "the Agreement on the European Economic Area",
    "the Agreement’s annexes",
    "the Contract-specific Terms",
  ] {
    expect meaning_in("{pointing} {place}.") == :own
  }
}

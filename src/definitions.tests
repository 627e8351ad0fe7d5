import ./reading { tokens_of }
import ./tokens { spell }

fn defined_in(text: Str) -> Text {
  found = tokens_of(text)
  find(found, Numbering())
    .map(definition => spell(found[definition.start..definition.end]))
    .join("|")
}

expect defined_in(
  each(`"Fee"`, "“Fee”", "„Fee“", "„Fee”", "‘Fee’", "'Fee'", "«Fee»") + " means 5 euros"
) == "Fee"

expect defined_in(`"Fee"` + each(" shall mean", " refers to", ":", " –") + " the price") == "Fee"
expect defined_in(`"Fee," "Charge" or "Net Price" means the price`) == "Fee|Charge|Net Price"

expect defined_in(`Kask OÜ (registry code 1, the "Supplier") and Tamm AS ("Customer")`)
  == "Supplier|Customer"

expect defined_in(`(each a "Party" and together the "Parties")`) == "Party|Parties"
expect defined_in(`Kask OÜ, hereinafter referred to as the "Supplier"`) == "Supplier"
expect defined_in(`each a "Party" and together the "Parties"`) == "Party|Parties"
expect defined_in(`"Affiliate", in relation to a Party, means its owner`) == "Affiliate"
expect defined_in("Net Charges means the price") == "Net Charges"
expect defined_in(each("This means war", "By means of it", "Electronic means may be used")) == ""
expect defined_in(`a 5" disk (the "Disk")`) == "Disk"
expect find(tokens_of(`"Fee" has the meaning given below`), Numbering())[0].form == :supporting

test "any wording defines just its name, in any quotation marks" {
  name = each("Fee", "Services", "Buyer’s Site", "Sellers’ Agents", "Sellers' Agents' Net Fee")
  quoted = each(`"*"`, "“*”", "„*“", "‘*’", "'*'", "«*»")
  (wording, inside) = each(
    ("* means this", ""),
    ("* is defined as this", ""),
    ("* shall be defined as this", ""),
    ("*: Buyers’ goods", ""),
    ("Kask (the *) and the Buyers’ Agents’ Site", ""),
    ("Kask (the * as amended)", ","),
    ("Kask (hereinafter: *)", ""),
    ("Kask (hereinafter – the *)", ""),
    ("Kask, hereinafter, the *", ""),
    ("Kask, referred to as: *", ""),
    ("Kask, hereinafter the * It pays.", "."),
  )
  expect defined_in(wording.replace("*", quoted.replace("*", name + inside))) == name
}

test "other quotations define nothing" {
  text = each(
    `the "Fee" is due`,
    `each "Fee" is due`,
    `Together, the "Fee" and tax are due`,
    `Hereafter, the "Fee" is due`,
    `"Fee" is due. That means now`,
    `boxes (marked "Fragile")`,
    `marked "Fragile": boxes`,
    `"" means`,
    `"Fee means`,
    `(a) the "Fee"`,
  )
  expect defined_in(text) == ""
}

test "a quotation in brackets is only defined by words that give it as a name" {
  article = each("", "the ", "a ")
  naming = each("", "each ", "together, ", "code 1, ", "such sum, ", "hereinafter referred to as ")
  citing = each("including ", "see ", "as defined in ", "part of ", "e.g., ", "for example, ")
  expect defined_in("sums ({naming}{article}“Fee”) are due") == "Fee"
  expect defined_in("sums ({citing}{article}“Fee”) are due") == ""
}

fn each_citing() -> Str {
  each(
    "including",
    "see",
    "such as",
    "other than",
    "including but not limited to",
    "including, without limitation",
    "SUCH AS",
  )
}

test "no name in a list of mentions is defined" {
  citing = each_citing() + each(" ", ", ")
  article = each("", "the ", "a ")
  for names in [
    "*“Tax”",
    "*“Tax” and *“Toll”",
    "*“Tax”, or *“Toll”",
    "*“Tax” and/or *“Toll”",
    "*“Tax” or *“Toll” or *“Fee”",
    "*“Tax”, *“Toll” and *“Fee”",
    "*“Tax,” *“Toll,” or *“Fee”",
    "*“Tax”, “Toll” or “Rent”, and *“Fee”",
  ] {
    expect defined_in("sums ({citing}{names.replace("*", article)}) are due") == ""
  }
}

test "a mention keeps no other name from being defined" {
  mention = each_citing() + each(" rent", " the “Tax”", " the “Tax” or the “Toll”")
  for rest in [
    ", the “Fee”)",
    " and together the “Fee”)",
    ", hereinafter the “Fee”)",
    ") and (the “Fee”)",
    "), and “Fee” means 5",
    "), and the “Fee” in this Annex means 5",
  ] {
    expect defined_in("sums ({mention}{rest}") == "Fee"
  }

  expect defined_in("sums (the “Fee” or the “Price”, {mention})") == "Fee|Price"
}

test "a mention doesn't take the verb of the definition that it's in" {
  names = each("the “Tax”", "the “Tax” or the “Toll”")
  citing = each("including", "such as", "other than")
  expect defined_in("“Fee”, {citing} {names}, for support, means 5") == "Fee"
}

expect defined_in("Without limitation, “Fee”{each("", ", for support,")} means 5") == "Fee"

test "'means' defines its subject as a verb, and nothing as a noun" {
  subject = each("Fee", "“Fee”", "“Fee”, for a day that is late,", "“Fee” of a buyer")
  expect defined_in("{subject} means{each(" the price.", " May 1", ":", ", for now, 5", "")}")
    == "Fee"

  adjective = each("Reasonable", "“Fee” payments by electronic")
  expect defined_in("{adjective} means {each("of payment", "must do", "will do", "include it")}")
    == ""
  expect defined_in("“Fee” {each("is", "shall be", "may be")} paid by any means in 5 days.") == ""
}

test "'shall mean' defines a quoted name just where 'means' does" {
  before = each("", "The ", "It is due. ", "sums (marked ")
  between = each("", " of a buyer", ", if due,", ", if due, or late,", " is due, which", ". That")
  text = "{before}“Fee”{between} * 5 euros"
  expect defined_in(text.replace("*", "shall mean")) == defined_in(text.replace("*", "means"))
}

test "a qualifier keeps no name from being defined, wherever it stands" {
  before = each("", "The ", "In this Annex, ", "It is due. ", "pay (where ", "5; and the ")
  verb = each("means", "shall mean", "SHALL MEAN")
  for (names, defined) in [("“Fee”", "Fee"), ("“Fee” or “Net Fee”", "Fee|Net Fee")] {
    for qualifier in [
      ", in relation to support,",
      ", if it is paid by any means of payment,",
      ", for use with the “Site” (if any),",
      " for this Annex",
      " in this sub-clause",
    ] {
      expect defined_in("{before}{names}{qualifier} {verb} 5 euros.") == defined
    }
  }

  expect defined_in("{before}“Fee,” in relation to support, {verb} 5 euros.") == "Fee"
}

test "further on in a paragraph, no other words may stand before 'means'" {
  rest = each(
    " for support means 5",
    " for this new Annex means 5",
    " under this Annex means 5",
    " in this means 5",
    ", for support means 5",
    " for support, means 5",
    ", if due, or late, means 5",
    ", if due. If late, means 5",
    ", if due) or the rent, means 5",
    ", by any means, is due",
    ", by cheque or other, means of payment",
    " in this electronic means is due",
  )
  expect defined_in("pay (the rent or “Fee”{rest}") == ""
}

test "each manner of naming after 'hereinafter' defines a quoted name" {
  manner = each("jointly", "separately", "collectively", "individually", "together")
  naming = each("hereinafter *", "Hereinafter *")
  name = each("", "the ", "a ") + "“Party”"
  for text in ["Kask and Tamm, * {name}, agree", "Kask and Tamm (* {name})", "both (*: {name})"] {
    expect defined_in(text.replace("*", naming.replace("*", manner))) == "Party"
  }
}

test "one 'hereinafter' may give a joint name and a separate one" {
  (first, second) = each(("jointly", "separately"), ("separately", "jointly"))
  names = "{first} the “Group”{each(" or", " and", ", and")} {second} a “Member”"
  expect defined_in("Kask and Tamm, hereinafter {names}, agree") == "Group|Member"
  expect defined_in("Kask and Tamm pay {names}") == ""
}

fn each_naming() -> Text {
  each("hereinafter", "hereinafter referred to as", "code 1, hereinafter", "HEREINAFTER")
    + each(" ", ": ", " – ")
    + each("", "the ", "a ", "The ")
}

test "a term that runs from 'hereinafter' to the closing bracket needs no quotation marks" {
  naming = each_naming()
  for name in ["Agent", "Main Buyer", "Scope of Work", "Sub-agent", "Buyer’s Site", "A Shares"] {
    expect defined_in("Kask ({naming}{name}) and Tamm (the “Bank”) ({naming}Tier 1)")
      == "{name}|Bank|Tier 1"
  }
}

test "nothing else after 'hereinafter' is defined without quotation marks" {
  naming = each_naming()
  for rest in [")", "agent)", "Agent pays)", "Agent, Bank)", "Agent", "Annex A)", "Clause 5)"] {
    expect defined_in("Kask ({naming}{rest} agrees") == ""
  }

  expect defined_in("Kask, {naming}Agent) agrees") == ""
}

expect defined_in(each("(as hereinafter agreed with the Bank)", "(AS HEREINAFTER DEFINED)")) == ""

fn meaning_in(text: Str) -> Meaning { find(tokens_of(text), Numbering())[0].meaning }

expect meaning_in("“Fee”" + each(" includes", " shall include", ": includes") + " tax") == :addition

test "a comma before a supporting verb keeps where the meaning is, but makes a full definition" {
  for (mark, form) in [("", Form.supporting), (":", :supporting), (",", :full)] {
    definition = find(tokens_of("(the “Fee”{mark} includes tax)"), Numbering())[0]
    expect (definition.form, definition.meaning) == (form, :addition)
  }
}

fn each_pointing() -> Str {
  each(
    "“Fee” is defined in",
    "“Fee” has the meaning in",
    "“Fee” has the meaning given in",
    "“Fee” shall have the meaning ascribed to such term in",
    "“Fee in Kind” has the meaning given to the term “Fee in Kind” in",
    "“Fee” has the meaning, if any, set forth in",
    "“Fee” has the meaning (in each case) set out in",
    "“Fee” has the same meaning as in",
    "“Fee” has the same meaning as when used in",
    "“Fee” has the same meaning in Annex C as in",
    "“Fee” has the same meaning in Annex C (Prices) as in",
    "“Fee” and “Rate” have the meanings given to them in",
    "“Fee”: has the meaning given in",
    "“FEE” HAS THE MEANING GIVEN IN",
  )
}

test "any pointing words before a single clause or annex are a pointer" {
  pointing = each_pointing()
  places: List<(Str, Reference)> = [
    ("clause 2", :clause("2", :nearest)),
    ("this Section 2.1(a)", :clause("2.1(a)", :nearest)),
    ("clause 2 (Prices) above", :clause("2", :nearest)),
    ("paragraph (b) of clause 2", :clause("2(b)", :nearest)),
    ("clause 2 of this Agreement", :clause("2", :body)),
    ("clause 2 of this Annex", :clause("2", :this_part)),
    ("clause 2 of Annex A", :clause("2", :annex("Annex A"))),
    ("Annex A clause 2", :clause("2", :annex("Annex A"))),
    ("Annex A, paragraph 2", :clause("2", :annex("Annex A"))),
    ("Annex A", :annex("Annex A")),
    ("Annex A – Prices", :annex("Annex A")),
    ("the Annex A to this Agreement", :annex("Annex A")),
  ]
  for (place, reference) in places {
    for ending in ["", ".", "; and", " and is net.", ", and clause 3 applies.", ". Clause 3 too."] {
      expect meaning_in("{pointing} {place}{ending}") == :pointer(reference)
    }
  }
}

test "they aren't before several, or before anything but this contract's" {
  pointing = each_pointing()
  for place in [
    "",
    "this Annex",
    "the Master Agreement",
    "the order described in clause 2",
    "clauses 2 and 3",
    "clause 2 or 3 as needed",
    "clause 2-4",
    "clause 2 et seq",
    "clause 2 or in clause 3",
    "clause 2, clause 3, and clause 4",
    "clause 2 of this Annex and Annex A",
    "Annexes A and B",
    "Annex A or B",
    "Annex A to this Agreement or in the Annex B",
    "Annex A (Prices) and/or Annex B",
    "Annex A, paragraphs 2 and 3",
    "paragraph 2 of clause 5",
    "section 2 of the Companies Act",
    "Article 4, point 7 GDPR",
    "Annex I to Regulation 5",
  ] {
    expect meaning_in("{pointing} {place}.") == :own
  }
}

test "a reference further on in a definition makes no pointer" {
  words = each(
    "means the sum in",
    "has the meaning given by",
    "has the meaning given below. It is in",
    "has the meaning given below; it is in",
    "has the meaning given below, as stated in",
    "has the meaning given below (as stated in",
    "has the meaning given below except in",
    "has the meaning given below when used in",
    "has the meaning given by law and is due as in",
  )
  expect meaning_in("“Fee” {words} clause 2") == :own
}

test "any pointing words may take a meaning from the Agreement or the Contract" {
  pointing = each_pointing()
  for place in [
    "the Agreement", "this Agreement", "the Contract", "this contract", "THE CONTRACT",
  ] {
    for ending in [
      "", ".", "; and", ", as amended", " and is net", " for each day", "\nIt is net",
    ] {
      expect meaning_in("{pointing} {place}{ending}") == :agreement
    }
  }
}

test "a longer name is another document's" {
  pointing = each_pointing()
  for place in [
    "that Agreement",
    "the Agreements",
    "the Contract Law Act",
    "the Contract No. 15",
    "the Contract 15",
    "the Contract for Works",
    "the Agreement on the European Economic Area",
    "the Agreement’s annexes",
    "the Contract-specific Terms",
  ] {
    expect meaning_in("{pointing} {place}.") == :own
  }
}

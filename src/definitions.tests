import ./editor { after_close, findings_of, stream }
import ./reading { defined_in, meaning_in, tokens_of }

expect defined_in(
  each(`"Fee"`, "“Fee”", "„Fee“", "„Fee”", "‘Fee’", "'Fee'", "«Fee»") + " means 5 euros"
) == "Fee"

expect defined_in(`"Fee"` + each(" shall mean", " refers to", ":", " –") + " the price") == "Fee"
expect defined_in(`"Fee," "Charge" or "Net Price" means the price`) == "Fee|Charge|Net Price"

expect defined_in(`Kask OÜ (registry code 1, the "Supplier") and Tamm AS ("Customer")`)
  == "Supplier|Customer"

expect defined_in(`(each a "Party" and together the "Parties")`) == "Party|Parties"
expect defined_in(`Kask OÜ, hereinafter referred to as the "Supplier"`) == "Supplier"
expect defined_in(`each a "Party" and together the "Parties"`) == "Party|Parties"
expect defined_in(`"Affiliate", in relation to a Party, means its owner`) == "Affiliate"
expect defined_in("Net Charges means the price") == "Net Charges"
expect defined_in(each("This means war", "By means of it", "Electronic means may be used")) == ""
expect defined_in(`a 5" disk (the "Disk")`) == "Disk"
expect find(tokens_of(`"Fee" has the meaning given below`), Numbering())[0].form == :supporting

test "any wording defines just its name, in any quotation marks" {
  name = each("Fee", "Services", "Buyer’s Site", "Sellers’ Agents", "Sellers' Agents' Net Fee")
  quoted = each(`"*"`, "“*”", "„*“", "‘*’", "'*'", "«*»")
  (wording, inside) = each(
    ("* means this", ""),
    ("* is defined as this", ""),
    ("* shall be defined as this", ""),
    ("*: Buyers’ goods", ""),
    ("Kask (the *) and the Buyers’ Agents’ Site", ""),
    ("Kask (the * as amended)", ","),
    ("Kask (hereinafter: *)", ""),
    ("Kask (hereinafter – the *)", ""),
    ("Kask, hereinafter, the *", ""),
    ("Kask, referred to as: *", ""),
    ("Kask, hereinafter the * It pays.", "."),
  )
  expect defined_in(wording.replace("*", quoted.replace("*", name + inside))) == name
}

test "a quotation with no naming words and no defining verb defines nothing" {
  text = each(
    `the "Fee" is due`,
    `each "Fee" is due`,
    `Together, the "Fee" and tax are due`,
    `Hereafter, the "Fee" is due`,
    `"Fee" is due. That means now`,
    `boxes (marked "Fragile")`,
    `marked "Fragile": boxes`,
    `"" means`,
    `"Fee means`,
    `(a) the "Fee"`,
  )
  expect defined_in(text) == ""
}

test "'means' defines its subject as a verb, and nothing as a noun" {
  subject = each("Fee", "“Fee”", "“Fee”, for a day that is late,", "“Fee” of a buyer")
  expect defined_in("{subject} means{each(" the price.", " May 1", ":", ", for now, 5", "")}")
    == "Fee"

  adjective = each("Reasonable", "“Fee” payments by electronic")
  expect defined_in("{adjective} means {each("of payment", "must do", "will do", "include it")}")
    == ""
  expect defined_in("“Fee” {each("is", "shall be", "may be")} paid by any means in 5 days.") == ""
}

test "'shall mean' defines a quoted name just where 'means' does" {
  before = each("", "The ", "It is due. ", "sums (marked ")
  between = each("", " of a buyer", ", if due,", ", if due, or late,", " is due, which", ". That")
  text = "{before}“Fee”{between} * 5 euros"
  expect defined_in(text.replace("*", "shall mean")) == defined_in(text.replace("*", "means"))
}

test "a qualifier keeps no name from being defined, wherever it stands" {
  before = each("", "The ", "In this Annex, ", "It is due. ", "pay (where ", "5; and the ")
  verb = each("means", "shall mean", "SHALL MEAN")
  for (names, defined) in [("“Fee”", "Fee"), ("“Fee” or “Net Fee”", "Fee|Net Fee")] {
    for qualifier in [
      ", in relation to support,",
      ", if it is paid by any means of payment,",
      ", for use with the “Site” (if any),",
      " for this Annex",
      " in this sub-clause",
    ] {
      expect defined_in("{before}{names}{qualifier} {verb} 5 euros.") == defined
    }
  }

  expect defined_in("{before}“Fee,” in relation to support, {verb} 5 euros.") == "Fee"
}

test "further on in a paragraph, no other words may stand before 'means'" {
  rest = each(
    " for support means 5",
    " for this new Annex means 5",
    " under this Annex means 5",
    " in this means 5",
    ", for support means 5",
    " for support, means 5",
    ", if due, or late, means 5",
    ", if due. If late, means 5",
    ", if due) or the rent, means 5",
    ", by any means, is due",
    ", by cheque or other, means of payment",
    " in this electronic means is due",
  )
  expect defined_in("pay (the rent or “Fee”{rest}") == ""
}

expect meaning_in("“Fee”" + each(" includes", " shall include", ": includes") + " tax") == :addition

test "a comma before a supporting verb keeps where the meaning is, but makes a full definition" {
  for (mark, form) in [("", Form.supporting), (":", :supporting), (",", :full)] {
    definition = find(tokens_of("(the “Fee”{mark} includes tax)"), Numbering())[0]
    expect (definition.form, definition.meaning) == (form, :addition)
  }
}

test "an annex's definition with a qualifier takes that annex's uses" {
  closed = after_close(
    "1. “Fee” means 5 euros. The buyer pays the Fee."
      + " / Annex A / 1. “Fee”, in relation to support, shall mean 7 euros. The buyer pays the Fee."
      + " / Annex B / 1. The “Fee” for this Annex means 8 euros. The buyer pays the Fee."
      + " / Annex C / 1. In this Annex, “Fee”, in relation to hosting, means 9 euros."
      + " The buyer pays the Fee."
      + " / Annex D / 1. The “Fee” for support is paid by electronic means only."
  )
  expect closed.shown().filter(text => text.has('[')) == [
    "1. “Fee” means 5 euros. The buyer pays the [Fee>1].",
    "1. “Fee”, in relation to support, shall mean 7 euros. The buyer pays the [Fee>3].",
    "1. The “Fee” for this Annex means 8 euros. The buyer pays the [Fee>5].",
    "1. In this Annex, “Fee”, in relation to hosting, means 9 euros. The buyer pays the [Fee>7].",
    "1. The “[Fee>1]” for support is paid by electronic means only.",
  ]
  expect closed.findings() == []
}

test "a pointer after a colon or a dash makes no repeat" {
  closed = after_close(
    "1. Terms / “Fee”: has the meaning given in clause 2. / “Rate” – is defined in clause 2."
      + " / 2. The buyer pays 100 euros (the “Fee”). The Fee is due at the Rate."
  )
  expect closed.shown()[3].ends_with("The [Fee>2] is due at the [Rate>3].")
  expect closed.findings() == ["unusable term Rate in the body [3]"]
}

test "a colon or a dash before a supporting verb changes no link and no finding" {
  verb = each("has the meaning given in clause 2", "is defined in clause 9", "shall include tax")
  entry = each("“Fee”* {verb}", "(a) “Fee” or “Fees”* {verb}", "terms (the “Fee”* {verb})")
  draft = each("1. / {entry} / 2. “Fee” means 5 / the Fee", "2. “Fee” means 5 / {entry} / {entry}")
  without = after_close(draft.replace("*", ""))
  for mark in [":", " -", " –", "—"] {
    marked = after_close(draft.replace("*", mark))
    expect (marked.links(), marked.findings()) == (without.links(), without.findings())
  }
}

test "a colon or a dash before anything but a supporting verb makes a full definition" {
  expect findings_of("“Fee”{each(":", " –")} {each("", "means ")}5 euros / “Fee” means the Fee")
    == ["repeated term Fee in the body [1, 2]"]
}

test "ordinary wordings define their terms, some without quotation marks" {
  (_, closed) = stream([
    "1. Kask OÜ (hereinafter the Agent) and Mänd AS (hereinafter referred to as the Main Buyer), "
      + "hereinafter jointly the “Parties” or separately a “Party”, agree.",
    "2. “Goods” shall be defined as chairs.",
    "3. The Main Buyer pays the Agent for the Goods, and each Party signs "
      + "(as hereinafter agreed with the Bank).",
  ])
  expect closed.findings() == ["missing term Bank in the body [3]"]
  expect closed.shown()[2]
    == "3. The [Main Buyer>1] pays the [Agent>1] for the [Goods>2], and each [Party>1] signs "
      + "(as hereinafter agreed with the [Bank!])."
}

test "punctuation doesn't hide a definition" {
  (definition, use) = each(
    ("Kask OÜ (hereinafter: “Supplier”)", "the Supplier"),
    ("Kask OÜ, hereinafter the “Supplier.”", "the Supplier"),
    ("‘Shareholders’ Agreement’ means this", "the Shareholders’ Agreement"),
  )
  expect findings_of("{definition} / {use}") == []
}

test "a term that's only quoted is still missing" {
  expect findings_of(`all sums (including the "Fee") are due / the Fee`)
    == ["missing term Fee in the body [1, 2]"]
  expect findings_of(`"Fee" shall be paid by electronic means. / the Fee`)
    == ["missing term Fee in the body [2]"]
}

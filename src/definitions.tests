import ./tokens { spell, tokenize }

fn defined_in(text: Str) -> Text {
  found = tokenize(text)
  find(found).map(definition => spell(found[definition.start..definition.end])).join("|")
}

expect defined_in(
  each(`"Fee"`, "“Fee”", "„Fee“", "„Fee”", "‘Fee’", "'Fee'", "«Fee»") + " means 5 euros"
) == "Fee"

expect defined_in(`"Fee"` + each(" shall mean", " refers to", ":", " –") + " the price") == "Fee"
expect defined_in(`"Fee," "Charge" or "Net Price" means the price`) == "Fee|Charge|Net Price"

expect defined_in(`Kask OÜ (registry code 1, the "Supplier") and Tamm AS ("Customer")`)
  == "Supplier|Customer"

expect defined_in(`(each a "Party" and together the "Parties")`) == "Party|Parties"
expect defined_in(`Kask OÜ, hereinafter referred to as the "Supplier"`) == "Supplier"
expect defined_in(`each a "Party" and together the "Parties"`) == "Party|Parties"
expect defined_in(`"Affiliate", in relation to a Party, means its owner`) == "Affiliate"
expect defined_in("Net Charges means the price") == "Net Charges"
expect defined_in(each("This means war", "By means of it", "Electronic means may be used")) == ""
expect defined_in(`a 5" disk (the "Disk")`) == "Disk"
expect find(tokenize(`"Fee" has the meaning given below`))[0].form == :supporting

test "any wording defines just its name, in any quotation marks" {
  name = each("Fee", "Services", "Buyer’s Site", "Sellers’ Agents", "Sellers' Agents' Net Fee")
  quoted = each(`"*"`, "“*”", "„*“", "‘*’", "'*'", "«*»")
  (wording, inside) = each(
    ("* means this", ""),
    ("* is defined as this", ""),
    ("* shall be defined as this", ""),
    ("*: Buyers’ goods", ""),
    ("Kask (the *) and the Buyers’ Agents’ Site", ""),
    ("Kask (the * as amended)", ","),
    ("Kask (hereinafter: *)", ""),
    ("Kask (hereinafter – the *)", ""),
    ("Kask, hereinafter, the *", ""),
    ("Kask, referred to as: *", ""),
    ("Kask, hereinafter the * It pays.", "."),
  )
  expect defined_in(wording.replace("*", quoted.replace("*", name + inside))) == name
}

test "other quotations define nothing" {
  text = each(
    `the "Fee" is due`,
    `each "Fee" is due`,
    `Together, the "Fee" and tax are due`,
    `Hereafter, the "Fee" is due`,
    `"Fee" is due. That means now`,
    `boxes (marked "Fragile")`,
    `marked "Fragile": boxes`,
    `"" means`,
    `"Fee means`,
    `(a) the "Fee"`,
  )
  expect defined_in(text) == ""
}

test "a quotation in brackets is only defined by words that give it as a name" {
  article = each("", "the ", "a ")
  naming = each("", "each ", "together, ", "code 1, ", "such sum, ", "hereinafter referred to as ")
  citing = each("including ", "see ", "as defined in ", "part of ", "e.g., ", "for example, ")
  expect defined_in("sums ({naming}{article}“Fee”) are due") == "Fee"
  expect defined_in("sums ({citing}{article}“Fee”) are due") == ""
}

test "'means' defines its subject as a verb, and nothing as a noun" {
  subject = each("Fee", "“Fee”", "“Fee”, for a day that is late,", "“Fee” of a buyer")
  expect defined_in("{subject} means{each(" the price.", " May 1", ":", ", for now, 5", "")}")
    == "Fee"

  adjective = each("Reasonable", "“Fee” payments by electronic")
  expect defined_in("{adjective} means {each("of payment", "must do", "will do", "include it")}")
    == ""
  expect defined_in("“Fee” {each("is", "shall be", "may be")} paid by any means in 5 days.") == ""
}

test "each manner of naming after 'hereinafter' defines a quoted name" {
  manner = each("jointly", "separately", "collectively", "individually", "together")
  naming = each("hereinafter *", "Hereinafter *")
  name = each("", "the ", "a ") + "“Party”"
  for text in ["Kask and Tamm, * {name}, agree", "Kask and Tamm (* {name})", "both (*: {name})"] {
    expect defined_in(text.replace("*", naming.replace("*", manner))) == "Party"
  }
}

test "one 'hereinafter' may give a joint name and a separate one" {
  (first, second) = each(("jointly", "separately"), ("separately", "jointly"))
  names = "{first} the “Group”{each(" or", " and", ", and")} {second} a “Member”"
  expect defined_in("Kask and Tamm, hereinafter {names}, agree") == "Group|Member"
  expect defined_in("Kask and Tamm pay {names}") == ""
}

fn each_naming() -> Text {
  each("hereinafter", "hereinafter referred to as", "code 1, hereinafter", "HEREINAFTER")
    + each(" ", ": ", " – ")
    + each("", "the ", "a ", "The ")
}

test "a term that runs from 'hereinafter' to the closing bracket needs no quotation marks" {
  naming = each_naming()
  for name in ["Agent", "Main Buyer", "Scope of Work", "Sub-agent", "Buyer’s Site", "A Shares"] {
    expect defined_in("Kask ({naming}{name}) and Tamm (the “Bank”) ({naming}Tier 1)")
      == "{name}|Bank|Tier 1"
  }
}

test "nothing else after 'hereinafter' is defined without quotation marks" {
  naming = each_naming()
  for rest in [")", "agent)", "Agent pays)", "Agent, Bank)", "Agent", "Annex A)", "Clause 5)"] {
    expect defined_in("Kask ({naming}{rest} agrees") == ""
  }

  expect defined_in("Kask, {naming}Agent) agrees") == ""
}

expect defined_in(each("(as hereinafter agreed with the Bank)", "(AS HEREINAFTER DEFINED)")) == ""

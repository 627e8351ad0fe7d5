import ./editor { after_close }
import ./reading { defined_in }

test "a quotation in brackets is only defined by words that give it as a name" {
  article = each("", "the ", "a ")
  naming = each("", "each ", "together, ", "code 1, ", "such sum, ", "hereinafter referred to as ")
  citing = each("including ", "see ", "as defined in ", "part of ", "e.g., ", "for example, ")
  expect defined_in("sums ({naming}{article}“Fee”) are due") == "Fee"
  expect defined_in("sums ({citing}{article}“Fee”) are due") == ""
}

fn each_citing() -> Str {
  each(
    "including",
    "see",
    "such as",
    "other than",
    "including but not limited to",
    "including, without limitation",
    "SUCH AS",
  )
}

test "no name in a list of mentions is defined" {
  citing = each_citing() + each(" ", ", ")
  article = each("", "the ", "a ")
  for names in [
    "*“Tax”",
    "*“Tax” and *“Toll”",
    "*“Tax”, or *“Toll”",
    "*“Tax” and/or *“Toll”",
    "*“Tax” or *“Toll” or *“Fee”",
    "*“Tax”, *“Toll” and *“Fee”",
    "*“Tax,” *“Toll,” or *“Fee”",
    "*“Tax”, “Toll” or “Rent”, and *“Fee”",
  ] {
    expect defined_in("sums ({citing}{names.replace("*", article)}) are due") == ""
  }
}

test "a mention keeps no other name from being defined" {
  mention = each_citing() + each(" rent", " the “Tax”", " the “Tax” or the “Toll”")
  for rest in [
    ", the “Fee”)",
    " and together the “Fee”)",
    ", hereinafter the “Fee”)",
    ") and (the “Fee”)",
    "), and “Fee” means 5",
    "), and the “Fee” in this Annex means 5",
  ] {
    expect defined_in("sums ({mention}{rest}") == "Fee"
  }

  expect defined_in("sums (the “Fee” or the “Price”, {mention})") == "Fee|Price"
}

test "a mention doesn't take the verb of the definition that it's in" {
  names = each("the “Tax”", "the “Tax” or the “Toll”")
  citing = each("including", "such as", "other than")
  expect defined_in("“Fee”, {citing} {names}, for support, means 5") == "Fee"
}

expect defined_in("Without limitation, “Fee”{each("", ", for support,")} means 5") == "Fee"

test "a term that's only mentioned in brackets isn't defined there" {
  closed = after_close(
    "1. The buyer pays all sums (including, without limitation, the “Fee”) and costs"
      + " (such as the “Tax” or the “Toll”) to Kask OÜ (including its successors, the “Supplier”)."
      + " / 2. “Rate” means 5 euros. The Supplier keeps the Fee. / Annex A"
      + " / 1. The buyer pays all sums (other than the “Rate”) and costs"
      + " (including but not limited to the “Rate”)."
  )
  expect closed.links() == [
    "2 to term Supplier in the body",
    "4 to term Rate in the body",
    "4 to term Rate in the body",
  ]
  expect closed.findings() == [
    "missing term Fee in the body [1, 2]",
    "missing term Tax in the body [1]",
    "missing term Toll in the body [1]",
  ]
}

test "each manner of naming after 'hereinafter' defines a quoted name" {
  manner = each("jointly", "separately", "collectively", "individually", "together")
  naming = each("hereinafter *", "Hereinafter *")
  name = each("", "the ", "a ") + "“Party”"
  for text in ["Kask and Tamm, * {name}, agree", "Kask and Tamm (* {name})", "both (*: {name})"] {
    expect defined_in(text.replace("*", naming.replace("*", manner))) == "Party"
  }
}

test "one 'hereinafter' may give a joint name and a separate one" {
  (first, second) = each(("jointly", "separately"), ("separately", "jointly"))
  names = "{first} the “Group”{each(" or", " and", ", and")} {second} a “Member”"
  expect defined_in("Kask and Tamm, hereinafter {names}, agree") == "Group|Member"
  expect defined_in("Kask and Tamm pay {names}") == ""
}

fn each_naming() -> Text {
  each("hereinafter", "hereinafter referred to as", "code 1, hereinafter", "HEREINAFTER")
    + each(" ", ": ", " – ")
    + each("", "the ", "a ", "The ")
}

test "a term that runs from 'hereinafter' to the closing bracket needs no quotation marks" {
  naming = each_naming()
  for name in ["Agent", "Main Buyer", "Scope of Work", "Sub-agent", "Buyer’s Site", "A Shares"] {
    expect defined_in("Kask ({naming}{name}) and Tamm (the “Bank”) ({naming}Tier 1)")
      == "{name}|Bank|Tier 1"
  }
}

test "after 'hereinafter', only a term that ends its brackets is defined without quotation marks" {
  naming = each_naming()
  for rest in [")", "agent)", "Agent pays)", "Agent, Bank)", "Agent", "Annex A)", "Clause 5)"] {
    expect defined_in("Kask ({naming}{rest} agrees") == ""
  }

  expect defined_in("Kask, {naming}Agent) agrees") == ""
}

expect defined_in(each("(as hereinafter agreed with the Bank)", "(AS HEREINAFTER DEFINED)")) == ""

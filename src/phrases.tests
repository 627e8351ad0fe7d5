import ./editor { findings_of, stream }
import ./reading { tokens_of }
import ./rewrites

// Only the first word's capital is explained.
fn phrases_in(text: Str) -> List<Phrase> {
  found = tokens_of(text)
  find(text, found, List.filled_by(found.size, at => at == 0))
}

fn texts_in(text: Str) -> Text {
  phrases_in(text).map(phrase => text[phrase.start..phrase.end]).join("|")
}

// The terms that would be missing if nothing were defined.
fn missing_in(text: Str) -> Text {
  phrases_in(text)
    .flat_map(phrase => {
      runs = phrase.missing_terms(List.filled(phrase.words.size, false))
      runs.map(
        run => "{text[phrase.start..][phrase.words[run.start].start..phrase.words[run.end - 1].end]}"
      )
    })
    .join("|")
}

fn term(name: Str) -> List<Text>? { stems_of_term(rewrites.name(name)) }

expect texts_in("The Supplier and the Customer, or Each Party") == "Supplier|Customer|Party"

expect texts_in("a Statement of Work for the Seller's Tier 1 Support")
  == "Statement of Work|Seller's Tier 1 Support"

expect texts_in("a well-known Sub-processor's own e-Invoice - No-Show")
  == "Sub-processor|e-Invoice|No-Show"

expect missing_in("Payment is due") == ""

expect missing_in("Purchase Orders bind Supplier and Customer")
  == "Purchase Orders|Supplier|Customer"

expect missing_in("Upon Change of Control 30 days run") == "Change of Control"
expect missing_in("in Harju County Court in Tallinn, by Kask OÜ, on Monday 1 March") == ""
expect missing_in("by Nordic Timber AS, in EUR, for IT Systems") == "IT Systems"
expect missing_in("in this Agreement, this Annex and the Payment Schedule") == "Payment Schedule"

expect term("Statements of Work") == term("The Statement of Work")
expect term("Third-Party Licences") == term("Third Party Licence")
expect term("Shareholders' Agreement") == term("Shareholder’s Agreement")
expect term(each("", "The", "business day", "Fees, Costs", "Change of")) is none

test "'No Fault Termination' is a longer term than 'Fault Termination'" {
  (_, closed) = stream([
    "“Fault Termination” means one for breach.",
    "“No Fault Termination” means any other.",
    "on a No Fault Termination or a Fault Termination",
  ])
  expect closed.shown()[2] == "on a [No Fault Termination>2] or a [Fault Termination>1]"
  expect closed.findings() == []
}

test "a number and a hyphen don't cut a term in two" {
  (_, closed) = stream(["“30-Day Notice” means a letter.", "A 30-Day Notice is due."])
  expect closed.findings() == []
}

table Modifier | text: Str {
  adjective    | "Initial"
  negation     | "No"
  quantifier   | "All"
  compound     | "Non-stop"
  period       | "12-Month"
  numbered     | "Tier 1"
  possessive   | "Buyer’s"
  joined       | "Change of"
}

type Modifiers = List<Modifier> where 1 <= it.size <= 4

test "a term is linked whole, whatever it starts with and whatever comes before it" (
  modifiers: Modifiers,
) {
  term = modifiers.map(modifier => modifier.text).join(" ") + " Risk"
  before = each("", "a ", "A ", "The ", "No ", "For All ", "on 5 ")
  (_, closed) = stream(["“Risk” means this", "“{term}” means that", "{before}{term} ends"])
  expect closed.shown()[2] == "{before}[{term}>2] ends"
  expect closed.findings() == ["unused term Risk in the body [1]"]
}

test "a term beside a number is still a use" {
  use = each(
    "send the Delivery Schedule 10 days before",
    "send all papers in clause 1 (Delivery Schedule excepted)",
  )
  expect findings_of("1. “Delivery Schedule” means the plan. / {use}") == []
}

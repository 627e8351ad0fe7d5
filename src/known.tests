// What the editor says is already known: names, and the terms of other documents.
import ./document { Document }
import ./editor { Editor, stream }
import ./protocol { Known }

fn names(list: Str) -> Known { Known { names: list.split_text(", ").map(name => "{name}") } }

fn terms(source: Str, list: Str) -> Known { Known { ..names(list), source } }

// The paragraphs have " / " between them.
fn closed_with(known: [Known], draft: Str) -> Editor {
  stream(draft.split_text(" / ").list(), known).1
}

test "a name needs no definition, though a word beside it does" {
  closed = closed_with(
    [names("Finland, Amazon Web Services, PDF, Mari Tamm, Helsinki")],
    "1. “Services” means hosting. / 2. The Services run on Amazon Web Services in Finland, "
      + "with the PDFs sent to Mari Tamm’s Helsinki Office. / 3. Finland is the place of work.",
  )
  expect closed.shown()[1..] == [
    "2. The [Services>1] run on [Amazon Web Services>name] in [Finland>name], "
      + "with the [PDFs>name] sent to [Mari Tamm>name]’s [Helsinki>name] [Office!].",
    "3. [Finland>name] is the place of work.",
  ]
  expect closed.findings() == ["missing term Office in the body [2]"]
}

test "the longest match wins, whether it's known or defined" {
  closed = closed_with(
    [names("Customer Portal, Bank, Data Room")],
    "1. “Customer” means the buyer. “Bank Account” means its account. “Room Fee” means 5 euros."
      + " / 2. The Customer pays the Data Room Fee from the Bank Account, "
      + "through the Customer Portal.",
  )
  expect closed.shown()[1]
    == "2. The [Customer>1] pays the [Data Room>name] [Fee!] from the [Bank Account>1], "
      + "through the [Customer Portal>name]."
  expect closed.findings()
    == ["missing term Fee in the body [2]", "unused term Room Fee in the body [1]"]
}

test "a use of what's known waits until it's defined, or its part ends" {
  texts = [
    "1. The buyer uses the Platform, and Jira.",
    "2. “Platform” means the website.",
    "Annex A",
    "1. The buyer uses Jira.",
  ]
  known = [names("Platform, Jira")]
  expect stream(texts[..1], known).0.shown()[0].ends_with("[Platform?], and [Jira?].")
  expect stream(texts[..2], known).0.shown()[0].ends_with("[Platform>2], and [Jira?].")
  expect stream(texts[..3], known).0.shown()[0].ends_with("[Platform>2], and [Jira>name].")

  (open, closed) = stream(texts, known)
  expect open.shown()[3] == "1. The buyer uses [Jira?]."
  expect closed.shown()[3] == "1. The buyer uses [Jira>name]."
  expect closed.findings() == []
}

test "a source's term comes before a name, and otherwise the first that was sent wins" {
  (known, link) = each(
    ([names("Fees"), names("Fee")], "name Fees"),
    ([names("Fee"), terms("Lease", "Fees, Fee")], "term Fees from Lease"),
    ([terms("Lease", "The  Fee"), names("Fee")], "term The  Fee from Lease"),
    ([terms("Lease", "Fee"), terms("Order", "Fee")], "term Fee from Lease"),
  )
  closed = closed_with(known, "the Fee / Annex A / the Fee")
  expect closed.links() == ["1 to {link}", "3 to {link}"]
  expect closed.findings() == []
}

test "nothing known satisfies a pointer or a reference" {
  closed = closed_with(
    [names("force majeure, Node.js, , Annex A, Smart-ID"), terms("Lease", "Fee")],
    "1. “Fee” has the meaning given in clause 2."
      + " / 2. The buyer pays the Fee by Smart ID, under Annex A.",
  )
  expect closed.shown()[1] == "2. The buyer pays the [Fee>1] by [Smart ID>name], under [Annex A!]."
  expect closed.links().last() == "2 to name Smart-ID"
  expect closed.findings()
    == ["missing annex Annex A in the body [2]", "unusable term Fee in the body [1]"]
}

fn ignored_of(known: Known) -> List<Text> {
  var contract = Document()
  contract.add_known(known).ignored
}

test "what would be unusable as a term is ignored, and listed as it was sent" {
  unusable = " work  day, , The, Node.js, Annex No 2, Kask Inc., Node.js, {"Aa ".repeat(17)}"
  expect ignored_of(names("eID, {unusable}, 3M, {"Aa ".repeat(16)}")) == names(unusable).names
}

test "any text can be sent as a name, and then used" (texts: List<Text>) {
  _ = stream(texts.map(text => text[..]), [Known { names: texts }])
}

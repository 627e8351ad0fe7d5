// What the editor says is already known: names, and the terms of other documents.
import ./document { Document }
import ./editor { after_close, findings_of, names, stream, stream_messages }
import ./protocol { Known, Problem }

test "a name needs no definition, though a word beside it does" {
  closed = after_close(
    "Names: Finland, Amazon Web Services, PDF, Mari Tamm, Helsinki"
      + " / 1. “Services” means hosting. / 2. The Services run on Amazon Web Services in Finland, "
      + "with the PDFs sent to Mari Tamm’s Helsinki Office. / 3. Finland is the place of work."
  )
  expect closed.shown()[1..] == [
    "2. The [Services>1] run on [Amazon Web Services>name] in [Finland>name], "
      + "with the [PDFs>name] sent to [Mari Tamm>name]’s [Helsinki>name] [Office!].",
    "3. [Finland>name] is the place of work.",
  ]
  expect closed.findings() == ["missing term Office in the body [2]"]
}

test "the longest match wins, whether it's known or defined" {
  closed = after_close(
    "Names: Customer Portal, Bank, Data Room"
      + " / 1. “Customer” means the buyer. “Bank Account” means its account."
      + " “Room Fee” means 5 euros."
      + " / 2. The Customer pays the Data Room Fee from the Bank Account, "
      + "through the Customer Portal."
  )
  expect closed.shown()[1]
    == "2. The [Customer>1] pays the [Data Room>name] [Fee!] from the [Bank Account>1], "
      + "through the [Customer Portal>name]."
  expect closed.findings()
    == ["missing term Fee in the body [2]", "unused term Room Fee in the body [1]"]
}

test "a use of what's known waits until it's defined, or its part ends" {
  texts = [
    "1. The buyer uses the Platform, and Jira.",
    "2. “Platform” means the website.",
    "Annex A",
    "1. The buyer uses Jira.",
  ]
  known = [names("Platform, Jira")]
  expect stream(texts[..1], known).0.shown()[0].ends_with("[Platform?], and [Jira?].")
  expect stream(texts[..2], known).0.shown()[0].ends_with("[Platform>2], and [Jira?].")
  expect stream(texts[..3], known).0.shown()[0].ends_with("[Platform>2], and [Jira>name].")

  (open, closed) = stream(texts, known)
  expect open.shown()[3] == "1. The buyer uses [Jira?]."
  expect closed.shown()[3] == "1. The buyer uses [Jira>name]."
  expect closed.findings() == []
}

test "a source's term comes before a name, and otherwise the first that was sent wins" {
  (known, link) = each(
    ("Names: Fees / Names: Fee", "name Fees"),
    ("Names: Fee / Source Lease: Fees, Fee", "term Fees from Lease"),
    ("Source Lease: The  Fee / Names: Fee", "term The  Fee from Lease"),
    ("Source Lease: Fee / Source Order: Fee", "term Fee from Lease"),
  )
  closed = after_close("{known} / the Fee / Annex A / the Fee")
  expect closed.links() == ["1 to {link}", "3 to {link}"]
  expect closed.findings() == []
}

test "nothing known satisfies a pointer or a reference" {
  closed = after_close(
    "Names: force majeure, Node.js, , Annex A, Smart-ID / Source Lease: Fee"
      + " / 1. “Fee” has the meaning given in clause 2."
      + " / 2. The buyer pays the Fee by Smart ID, under Annex A."
  )
  expect closed.shown()[1] == "2. The buyer pays the [Fee>1] by [Smart ID>name], under [Annex A!]."
  expect closed.links().last() == "2 to name Smart-ID"
  expect closed.findings()
    == ["missing annex Annex A in the body [2]", "unusable term Fee in the body [1]"]
}

test "a source's term gives way to the contract's own, and is repeated if the body defines it" {
  closed = after_close(
    "Source Master Agreement: Supplier, Customer, Customer Data, Business Day, Fee, Term"
      + " / 1. The Supplier sends the Customer the Customer Data within five Business Days,"
      + " for the Fee."
      + " / 2. “Business Day” means a weekday. “Fee” includes postage."
      + " / Annex A / 1. “Supplier” means the carrier. The Supplier serves the Customer."
      + " / Annex B / 1. The buyer pays the Supplier."
  )
  shown = closed.shown().map(text => text.replace("Master Agreement", "source"))
  expect shown[0]
    == "1. The [Supplier>source] sends the [Customer>source] the [Customer Data>source] "
      + "within five [Business Days>2], for the [Fee>2]."
  expect shown[3].ends_with("The [Supplier>4] serves the [Customer>source].")
  expect shown[5] == "1. The buyer pays the [Supplier>source]."
  expect closed.findings() == ["repeated term Business Day in the body from Master Agreement [2]"]
}

test "a source's term that the body defines twice gets one finding" {
  closed = after_close(
    "Names: Fee, API, APIs / Source Lease: Fees / Source Order: Fee, Rate"
      + " / 1. The buyer pays the Fee at the Rate for the APIs."
      + " / 2. “Rate” means 5 euros. / 3. “Rate” means 6 euros."
  )
  expect closed.shown()[0]
    == "1. The buyer pays the [Fee>Lease] at the [Rate>2] for the [APIs>name]."
  expect closed.links()
    == ["1 to term Fees from Lease", "1 to term Rate in the body", "1 to name API"]
  expect closed.findings() == ["repeated term Rate in the body from Order [2, 3]"]
}

test "a source's repeat has the first source's spelling, and just the full definitions" {
  closed = after_close(
    "Names: Fee / Source Lease: Fees / Source Order: Fee"
      + " / “Fee” includes tax / {each("“Fee” means 5", "“Fee”: 5 euros", "5 euros (the “Fee”)")}"
  )
  expect closed.findings()
    == ["repeated term Fees in the body from Lease [2]", "unused term Fee in the body [1]"]
}

test "'includes' and 'has the meaning' repeat no source's term, even after a colon or a dash" {
  verb =
    each("includes tax", "shall have the meaning given in the lease", "is defined in the lease")
  closed = after_close("Source Lease: Fee / “Fee”{each("", ":", " –")} {verb} / the Fee")
  expect closed.shown()[1] == "the [Fee>1]"
  expect closed.findings() == []
}

test "a name is no repeat, and gives none a source" {
  expect findings_of("Names: Fee / “Fee” means 5 / the Fee") == []
  expect findings_of("Names: Fee / “Fee” means 5 / “Fee” means the Fee")
    == ["repeated term Fee in the body [1, 2]"]
}

fn ignored_of(known: Known) -> List<Text> {
  var contract = Document()
  contract.add_known(known).ignored
}

test "what would be unusable as a term is ignored, and listed as it was sent" {
  unusable = " work  day, , The, Node.js, Annex No 2, Kask Inc., Node.js, {"Aa ".repeat(17)}"
  expect ignored_of(names("eID, {unusable}, 3M, {"Aa ".repeat(16)}")) == names(unusable).names
}

test "any text can be sent as a name, and then used" (texts: List<Text>) {
  _ = stream(texts.map(text => text[..]), [Known { names: texts }])
}

test "a name that's sent later still beats a shorter term" {
  (_, closed) = stream_messages(
    "1. “Customer” means the buyer. / 2. The Customer uses the Customer Portal."
      + " / Names: Customer Portal, Node.js"
  )
  expect closed.shown()[1] == "2. The [Customer>1] uses the [Customer Portal>name]."
  expect closed.findings() == []
}

test "a caption's plain words get one late link, to both a term and a name" {
  body = "1. The buyer pays as Schedule 1 (Fees for Jira) says. / 2. “Fee” means 5 euros."
    + " / Names: Jira"
  (before, _) = stream_messages(body)
  expect before.pieces(0).any(piece => piece.text == "Fees for Jira" and piece.note is none)

  (after, closed) = stream_messages("{body} / Schedule 1")
  expect after.shown()[0] == "1. The buyer pays as [Schedule 1>3] ([Fees>2] for [Jira>name]) says."
  expect closed.findings() == []
}

test "a source that's sent later is repeated by the body's definition, and takes no use from it" {
  (_, closed) = stream_messages(
    "1. “Business Day” means a weekday. “Fee” includes postage."
      + " / 2. The Supplier sends the Fee each Business Day."
      + " / Source Master Agreement: Supplier, Business Day, Fee"
  )
  expect closed.shown()[1]
    == "2. The [Supplier>Master Agreement] sends the [Fee>1] each [Business Day>1]."
  expect closed.findings() == ["repeated term Business Day in the body from Master Agreement [1]"]
}

test "a use waits for what's sent after it, which has the usual order of precedence" {
  (open, closed) = stream_messages(
    "Names: Fee / 1. The buyer pays the Fee at the Rate."
      + " / Source Lease: Fees, Rate / Source Order: Fee / 2. “Rate” means 5 euros."
  )
  expect open.shown()[0] == "1. The buyer pays the [Fee?] at the [Rate>2]."
  expect closed.links() == ["1 to term Fees from Lease", "1 to term Rate in the body"]
  expect closed.findings() == ["repeated term Rate in the body from Lease [2]"]
}

test "what's known may be sent in an annex, and still be repeated by the body" {
  (open, closed) = stream_messages(
    "1. “Rate” means 5 euros. The buyer pays the Rate. / Annex A / 1. The buyer uses Jira."
      + " / Names: Jira / Source Lease: Rate / Annex B / 1. The buyer uses Jira at the Rate."
  )
  expect open.shown()[2] == "1. The buyer uses [Jira>name]."
  expect open.shown()[4] == "1. The buyer uses [Jira?] at the [Rate?]."
  expect closed.shown()[0].ends_with("pays the [Rate>1].")
  expect closed.shown()[4] == "1. The buyer uses [Jira>name] at the [Rate>1]."
  expect closed.findings() == ["repeated term Rate in the body from Lease [1]"]
}

test "what's known is refused if it would change how a part that has ended was settled" {
  (part, late) = each(
    ("in Finland", "Names: Finland"),
    ("the Main Data Rooms", "Names: Data Room"),
    ("“Customer” means us / the Customer Portal", "Names: Customer Portal"),
    ("“Bank” and “Fee” mean it / the Bank Fee", "Names: Bank Fee"),
    ("“Room Fee” means 5 / the Data Room Fee", "Names: Data Room"),
    ("“Customer” means us / 2. Customer Portal", "Names: Portal"),
    ("Names: Fee / the Fee", "Source Lease: Fee"),
    ("the Data Fee / Annex Y / Names: Data Room / the Data Room Fee", "Names: Data Room Fee"),
    ("“Fee” means 5 / the Fee / Annex Y / the Fee / Annex Z / the Fee Rate", "Names: Rate"),
  )
  draft = "{each("", "Annex A / ")}{part}"
  _ = stream_messages("{draft} / {late} / Annex B")
  expect stream_messages("{draft} / Annex B / {late}") fails Problem { .. }
}

test "what's known is accepted if each ended part would have been the same with it" {
  (part, late) = each(
    ("in Finland", "Names: Helsinki, Finland Office, Finland."),
    ("the Data, Room", "Names: Data Room"),
    ("“Data Room” means it / the Data Room Fee", "Names: Data, Room, Room Fee, Data Room"),
    ("the Fee Rate / “Fee” means 5", "Source Lease: Fee"),
    ("Names: Fee / the Fee", "Names: Fees"),
    ("Source Lease: Fee / the Fee", "Source Order: Fee"),
    ("Names: Fee, Fee Rate / the Fee Rate", "Source Lease: Fee"),
    ("Names: Fee / “Fee” means 5 / the Fee Rate", "Source Lease: Fee"),
  )
  draft = "{each("", "Annex A / ")}{part}"
  ending = "the Helsinki Data Room Fee"
  early = stream_messages("{draft} / {late} / Annex B / {ending}")
  expect stream_messages("{draft} / Annex B / {late} / {ending}") == early
}

test "words that an ended part left plain are linked at the close, by all that's known then" {
  (open, closed) = stream_messages(
    "Finland is near. / 2. Data Room Access / Annex A / Jira is slow. / Annex B"
      + " / Names: Finland, Jira, Data / Source Lease: Finland, Data Room"
  )
  expect open.links() == []
  expect closed.shown()[..4] == [
    "[Finland>Lease] is near.",
    "2. [Data Room>Lease] Access",
    "Annex A",
    "[Jira>name] is slow.",
  ]
  expect closed.findings() == []
}

test "a later annex's definition neither links an ended part's plain words nor hides a name from them" {
  (_, closed) = stream_messages(
    "1. Data Room / Jira is slow. / Annex A / “Data Room”, “Room” and “Jira” mean it / Names: Data, Jira"
  )
  expect closed.shown()[..2] == ["1. [Data>name] Room", "[Jira>name] is slow."]
}

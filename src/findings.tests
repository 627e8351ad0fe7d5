import ./editor { after_close, findings_of, stream }

expect stream([]).1.findings() == []

test "a missing term is listed with its plural, once for each part" {
  expect findings_of("the Fee, the Fees, Annex B / the Fees, clause 2 / Annex A / the Fee") == [
    "missing term Fee in the body [1, 2]",
    "missing annex Annex B in the body [1]",
    "missing clause 2 in the body [2]",
    "missing term Fee in Annex A [4]",
  ]
}

test "a second definition in one part is a repeat" {
  expect findings_of(`"Fee" means 1 / "Fees" means 2 / the Fee`)
    == ["repeated term Fee in the body [1, 2]"]
  expect findings_of(`"Fee" means 1, "Fee" means 2 / the Fee`)
    == ["repeated term Fee in the body [1, 1]"]
}

test "a plural beside its singular, or a pointer to a definition, isn't a repeat" {
  expect findings_of(`(each a "Party" and together the "Parties") / the Parties`) == []
  expect findings_of(`"Fee" has the meaning below / 5 euros (the "Fee") / the Fee`) == []
}

test "a spelling that's given twice in a paragraph is a repeat, whatever comes before it" {
  expect findings_of(`"Fees" means 1, "Fee" means 2, "Fee" means 3 / the Fee`)
    == ["repeated term Fees in the body [1, 1]"]
}

test "a use of an annex's own term doesn't use the body's" {
  expect findings_of(`"Fee" means 1 / Annex A / the Fee / "Fee" means 2`)
    == ["unused term Fee in the body [1]"]
}

test "a number that's given twice in one part is a repeat" {
  expect findings_of("1. / 1.1 (a) / 1.1 (b) / 1.2 (a) / 1.2 / Annex A / 1. / Annex A / 1.")
    == ["repeated clause 1.2 in the body [4, 5]", "repeated annex Annex A in the body [6, 8]"]
}

test "a number that starts again under an article is a repeat, and a term in capitals is another" {
  closed = after_close(
    "Article I / 1. “Supplier” means the seller. / Article II"
      + " / 1. The Supplier delivers under clause 1, and the buyer pays the SUPPLIER."
  )
  expect closed.shown()[3]
    == "1. The [Supplier>2] delivers under [clause 1>2], and the buyer pays the [SUPPLIER!]."
  expect closed.findings()
    == ["missing term SUPPLIER in the body [4]", "repeated clause 1 in the body [2, 4]"]
}

expect findings_of(`"work day" means 1`) == ["unusable term work day in the body [1]"]

test "a label that's given twice is a repeat, though an unnumbered line leads into its list" {
  expect findings_of(
    "1. Payment / The buyer shall: / (a) pay on time; / (b) pay in euros; / (b) give notice."
  ) == ["repeated clause 1(b) in the body [4, 5]"]
}

test "a list that starts again only clashes with itself" {
  lists = "1. Payment / The buyer shall: / (a) pay on time; / (b) pay in euros."
    + " / The seller shall: / (a) deliver; / (b) insure."
  expect findings_of(lists) == []
  expect findings_of("{lists} / (b) pack.") == ["repeated clause 1(b) in the body [7, 8]"]
  expect after_close("{lists} / (b) pack. / see clause 1(b)").shown()[8] == "see [clause 1(b)>4]"
}

test "a list goes on after an unnumbered line" {
  expect findings_of(
    "1. Payment / (a) pay on time; / (b) pay in euros,"
      + " / unless agreed otherwise; / (b) give notice."
  ) == ["repeated clause 1(b) in the body [3, 5]"]
}

// Each word is a paragraph of clause 1.
fn repeats_in(words: Str) -> Text {
  findings_of("1. {words}".replace(" ", " / "))
    .join(", ")
    .replace("repeated clause ", "")
    .replace(" in the body", "")
}

test "only an unnumbered line just before a first label starts a list again" {
  expect repeats_in("so: (a) (b) (a)") == "1(a) [3, 5]"
  expect repeats_in("(a) or (b) (a)") == "1(a) [2, 5]"
  expect repeats_in("(a) (b) (i) so: (i) (b)") == "1(b) [3, 7]"
  expect repeats_in("(a) (b) (b) so: (a) (b) so: (a) (b) (b)") == "1(b) [3, 4], 1(b) [10, 11]"
}

test "a number that says where an item is doesn't change its list" {
  expect repeats_in("so: (a) (b) 1.(b)") == "1(b) [4, 5]"
  expect repeats_in("(a)(i) (a)(ii) or (a)(ii)") == "1(a)(ii) [3, 5]"
  expect repeats_in("(a)(i) (a)(ii) so: (a)(i) (a)(ii)") == ""
}

test "a list that starts again at (i) isn't taken for the letter" {
  expect repeats_in("(i) (ii) (ix) (x) so: (i) (ii)") == ""
  expect repeats_in("(g) (i) (ii) so: (i) (ii) (h) (i)") == ""
  expect repeats_in("(h): (i) (ii) or (i) (j) (h)") == "1(h) [2, 8]"
}

test "a later list's sublists don't clash with an earlier list of their style" {
  expect repeats_in("so: (i) (ii) so: (a): (i) (ii) (b)(i) (ii)") == ""
}

test "any labels in any order come back exactly" (paragraphs: List<List<u8>>) {
  starts = ["1.", "(a)", "(b)", "(h)", "(i)", "(ii)", "(A)", "(1)", ":"]
  texts = paragraphs.map(choices => choices.map(choice => starts[choice % starts.size]).join(""))
  _ = stream(texts.map(text => text[..]))
}

// Lists are drawn by their structure, so the test knows which items are in one list, while the
// server gets only the text. Each has its first label, and then `later` ones in any order.
type DrawnList { later: List<Later>, sublist_under: Position, sublists: List<List<Later>> }

// An unnumbered line may interrupt a list, though not before a first label, which would start
// another.
type Later { position: Position, is_interrupted: Bool }

type Position = Int where 0 <= it < 4

// Whether an item is written "(ii)", or "1.1 (b)(ii)".
type Layout { is_in_full: Bool, has_first_lead_in: Bool }

// In longer lists, the text alone can't say whether a stray "(i)" is a letter or a numeral.
const letters: [Str] = ["(a)", "(b)", "(c)", "(d)"]
const numerals: [Str] = ["(i)", "(ii)", "(iii)", "(iv)"]

type Drafter {
  layout: Layout,
  texts: List<Text> = ["1.1 Payment"],

  // The paragraphs with each number, under each line that leads into a list.
  items: Map<(Int, Text), List<Int>> = Map(),
}

fn Drafter.write_lists(edit self, lists: [DrawnList]) {
  for at, list in lists {
    lead_in = @lead_in(at)
    var has_sublists = false
    for item in with_first(list.later) {
      @write_item(lead_in, "1.1", letters, item)
      if item.position != list.sublist_under or has_sublists { continue }
      has_sublists = true
      @write_sublists("1.1{letters[item.position]}", list.sublists)
    }
  }
}

fn Drafter.write_sublists(edit self, parent: Str, lists: [List<Later>]) {
  for at, later in lists {
    lead_in = @lead_in(at)
    for item in with_first(later) { @write_item(lead_in, parent, numerals, item) }
  }
}

fn with_first(later: [Later]) -> List<Later> {
  [Later { position: 0, is_interrupted: false }] + later
}

// Returns the paragraph that the next list comes after.
fn Drafter.lead_in(edit self, lists_before: Int) -> Int {
  if lists_before > 0 or @layout.has_first_lead_in { @texts.push("The buyer shall:") }
  @texts.size
}

fn Drafter.write_item(edit self, lead_in: Int, parent: Str, labels: [Str], item: Later) {
  if item.is_interrupted and item.position > 0 { @texts.push("unless agreed otherwise;") }
  label = labels[item.position]
  @texts.push(if @layout.is_in_full { "{parent}{label} pay;" } else { "{label} pay;" })
  @items.get_or_insert((lead_in, "{parent}{label}"), []).push(@texts.size)
}

test "the report has each number that's given twice in one list, and no others" (
  layout: Layout,
  lists: List<DrawnList>,
) {
  var drafter = Drafter { layout }, expected = List<Text>()
  drafter.write_lists(lists)
  for (_, number), paragraphs in drafter.items {
    if paragraphs.size > 1 {
      expected.push("repeated clause {number} in the body {paragraphs}")
    }
  }

  expect findings_of(drafter.texts.join(" / ")).sorted() == expected.sorted()
}

// A plain model of the spec, which sees the whole contract at once and calls none of the server's
// code. It works on a contract's structure, while the server gets only the text.

pub table Annex | kind: Str  | plural: Str | id: Str {
  lettered      | "Annex"    | "Annexes"   | "A"
  numbered      | "Schedule" | "Schedules" | "2"
  under_letter  | "Annex"    | "Annexes"   | "A-1"
  under_number  | "Schedule" | "Schedules" | "2-B"
}

pub table Number | text: Str {
  one            | "1"
  one_one        | "1.1"
  two            | "2"
  one_two        | "1.2"
  one_one_one    | "1.1.1"
}

pub type Style = letter | numeral | capital

pub table Label | text: Str | style: Style | is_first: Bool {
  a             | "(a)"     | :letter      | true
  b             | "(b)"     | :letter      | false
  i             | "(i)"     | :numeral     | true
  ii            | "(ii)"    | :numeral     | false
  capital_a     | "(A)"     | :capital     | true
}

// The labels in a reference such as "clause 1.1(a)(i)".
pub type Labels = List<Label> where it.size <= 2

pub type Noun = fee | party | tax

// A term's words. With three nouns, random terms often overlap.
pub type Nouns = List<Noun> where 1 <= it.size <= 3

// One way to write an annex's name.
pub data Name { annex: Annex, sign: NumberSign = :nothing }

pub table NumberSign | text: Str {
  nothing            | ""
  english            | "No. "
  capitals           | "NO "
  estonian           | "nr "
  unspaced           | "Nr."
}

pub type Place = unsaid | body | this_part | annex(Name)

// One number in a list of references, such as "1.1.(a) (Price List)".
pub data Cited { number: Number, has_dot: Bool, labels: Labels, caption: CitedCaption }

pub table Separator | text: Str {
  comma             | ", "
  conjunction       | " and "
  range             | " to "
  hyphen            | "-"
  dash              | " – "
}

// An annex's name in a reference, such as "Annex No. A. (Price List)".
pub data CitedAnnex { name: Name, has_dot: Bool, caption: CitedCaption }

pub table CitedCaption | text: Str {
  nothing              | ""
  plain                | " (Price List)"
  numbered             | " (Tier 1 Support)"
  dated                | " (Prices for 2027)"
}

// What follows an annex's name in its heading.
pub data Title { caption: Caption, parent: List<TitleWords>?, has_second_line: Bool }

pub table Caption | text: Str {
  nothing         | ""
  dashed          | " – Price List"
  bracketed       | " (Price List)"
  nested          | " (Service Levels (SLA))"
  quoted          | " “Price list”"
  estonian        | " „Price List“"
  flagged         | " sets out the prices"
}

// What may follow "to the Agreement".
pub table TitleWords | text: Str {
  capitalized        | "Supply"
  small              | "of this Project"
  parties            | "between Kask and Tamm"
  possessive         | "on the Buyer’s Site"
  compound           | "for Non-disclosure"
  numbered           | "No. 15"
  numbered_small     | "nr. 2027/15"
  dated              | "dated 8 January 2027"
  subtitle           | "– Part 1: Price List"
}

// How a clause's paragraph is worded: "1. pay", "Section 1 Payment" or "Section 1 The buyer pays:".
// "Section 1 Buyer shall pay." needs the editor's flag.
pub type Wording = bare | titled(Keyword) | sentence(Keyword, Opening) | flagged(Keyword)

pub table Keyword | text: Str {
  clause          | "Clause"
  section         | "Section"
  article         | "ARTICLE"
  sign            | "§"
  short_article   | "Art."
  short_section   | "SEC."
}

pub table Opening | text: Str {
  definite        | "The buyer shall pay:"
  indefinite      | "A buyer pays"
  quantifier      | "Each side pays."
  negation        | "No price is due."
  condition       | "If asked, pay;"
  preposition     | "In that case, pay."
}

// One way to define a term. A paragraph may define it several times.
pub data Definition {
  verb: Verb,
  is_plural: Bool,
  qualifier: Qualifier = :nothing,
  mark: Mark = :nothing,
}

pub type Definitions = List<Definition> where 1 <= it.size <= 4

pub table Verb | text: Str                          | is_full: Bool {
  means        | "means it"                         | true
  shall_mean   | "shall mean it"                    | true
  refers       | "refers to it"                     | true
  includes     | "includes it"                      | false
  points       | "has the meaning given below"      | false
  inherits     | "has the meaning in this Contract" | false
  is_defined   | "is defined in this Contract"      | false
}

// What may follow a name that opens its paragraph.
pub table Mark | text: Str {
  nothing      | ""
  colon        | ":"
  hyphen       | " -"
  dash         | " –"
  long_dash    | "—"
}

// What may stand before "means" or "shall mean".
pub table Qualifier | text: Str {
  nothing           | ""
  aside             | ", in relation to support,"
  for_this          | " for this purpose"
  in_this           | " in this Annex"
}

// What may stand before a quoted term that's only mentioned in brackets.
pub table Aside | text: Str {
  including     | "including"
  such_as       | "such as"
  other_than    | "other than"
  not_limited   | "including but not limited to"
  unlimited     | "including, without limitation,"
}

pub type Mentioned = List<Nouns> where 1 <= it.size <= 3

// What follows "has the meaning given in".
pub type Destination = clause(Number, Labels, Place) | annex(Name)

// One paragraph.
pub type Line =
  | define(Nouns, Definitions, after: Nouns?)  // a paragraph may use terms before it defines one
  | point(Nouns, Destination)
  | use(Nouns, Nouns?, is_plural: Bool)
  | mention(Aside, Mentioned)
  | open_with(Nouns)  // a sentence whose first word would have a capital anyway
  | clause(Number, Wording)
  | item(Label)
  | apply(Number, Keyword)  // a sentence that starts as a clause's heading does
  | see(Number, Labels, Place)
  | see_both(Cited, Separator, Cited, Place)
  | see_under(CitedAnnex, Number)  // "Annex A (Price List), paragraph 1"
  | see_annexes(CitedAnnex, CitedAnnex)
  | see_then(Number, Name)  // "clause 1. In Annex A it differs", which is two sentences
  | see_onward(Number, Place)  // "clause 1 et seq. of Annex A"
  | see_items_onward(Label, Number, Place)  // "paragraph (b) et seq. of clause 1 of Annex A"
  | see_item(Label)  // "paragraph (b)", which is in the clause that the line is in
  | annex(Name, Title)
  | describe(Name)  // a sentence that starts as an annex's heading does

// What the editor says is known: a name, or a term of another document.
pub data Given { nouns: Nouns, is_plural: Bool, source: Source? }

pub type Source = lease | order

pub type Message = line(Line) | known(Given)

pub fn Given.name(self) -> Text { spell(@nouns, @is_plural) }

table spelling(noun: Noun, is_plural: Bool) -> Str {
  :fee   | false => "Fee"
  :fee   | true  => "Fees"
  :party | false => "Party"
  :party | true  => "Parties"
  :tax   | false => "Tax"
  :tax   | true  => "Taxes"
}

fn spell(nouns: [Noun], is_plural: Bool = false) -> Text {
  nouns.map(noun => spelling(noun, is_plural)).join(" ")
}

fn joined(first: Nouns, second: Nouns?) -> List<Noun> {
  if second is some(more) { first + more } else { first }
}

fn Name.text(self) -> Text { "{@annex.kind} {@sign.text}{@annex.id}" }

// The name in targets and the report.
fn Name.plain(self) -> Text { "{@annex.kind} {@annex.id}" }

fn Keyword.before(self, number: Number) -> Text { "{@text} {number.text}" }

fn Number.under(self, labels: [Label]) -> Text { @text + labels.map(label => label.text).join("") }

// The text that gets the link, and what stands after it.
fn Cited.text(self) -> (Text, Text) {
  dot = if @has_dot { "." } else { "" }
  if @labels.is_empty() { return ("{@number.text}", dot + @caption.text) }
  (@number.text + dot + @labels.map(label => label.text).join(""), "{@caption.text}")
}

fn Cited.whole_text(self) -> Text { @text().0 + @text().1 }

// What stands after the name.
fn CitedAnnex.after(self) -> Text { "{if @has_dot { "." } else { "" }}{@caption.text}" }

// The texts that get the links. Only annexes of one kind can share a plural.
fn listed(first: Name, second: Name) -> (Text, Text) {
  if first.annex.kind != second.annex.kind { return (first.text(), second.text()) }
  ("{first.annex.plural} {first.sign.text}{first.annex.id}", "{second.sign.text}{second.annex.id}")
}

fn Title.text(self) -> Text {
  var text = "{@caption.text}"
  if @parent is some(words) and @caption is not :dashed | :flagged {
    text += " to the Agreement" + words.map(each => " {each.text}").join("")
  }

  if @has_second_line { text + "\nIt applies from today." } else { text }
}

fn Definition.text(self, nouns: Nouns, opens_paragraph: Bool) -> Text {
  mark = if opens_paragraph { @mark.text } else { "" }
  qualifier = if @verb is :means | :shall_mean { @qualifier.text } else { "" }
  "“{spell(nouns, @is_plural)}”{mark}{qualifier} {@verb.text}"
}

fn define(nouns: Nouns, definitions: Definitions, opens_paragraph: Bool = false) -> Text {
  List
    .filled_by(definitions.size, at => definitions[at].text(nouns, opens_paragraph and at == 0))
    .join("; ")
}

// Writes `pay all (such as the “Fee”, the “Tax” or the “Party”)`.
fn mention(aside: Aside, names: [Text]) -> Text {
  var text = "pay all ({aside.text}"
  for at, name in names {
    text += if at == 0 { "" } else if at < names.size - 1 { "," } else { " or" }
    text += " the “{name}”"
  }

  text + ")"
}

fn point(nouns: Nouns) -> Text { "“{spell(nouns)}” has the meaning given in" }

fn Place.text(self) -> Text {
  match self {
    :unsaid => ""
    :body => " of the main body"
    :this_part => " of this Annex"
    :annex(name) => " of {name.text()}"
  }
}

const description = " to this Contract No. 15 sets it out"

pub fn Line.text(self) -> Text {
  match self {
    :define(nouns, definitions, none) => define(nouns, definitions, opens_paragraph: true)
    :define(nouns, definitions, some(used)) => "pay {spell(used)}; {define(nouns, definitions)}"
    :use(first, second, is_plural) => "pay {spell(joined(first, second), is_plural)}"
    :mention(aside, terms) => mention(aside, terms.map(nouns => spell(nouns)))
    :open_with(nouns) => "{spell(nouns)} is due"
    :clause(number, :bare) => "{number.text}. pay"
    :clause(number, :titled(keyword)) => "{keyword.before(number)} Late Payment"
    :clause(number, :sentence(keyword, opening)) => "{keyword.before(number)} {opening.text}"
    :clause(number, :flagged(keyword)) => "{keyword.before(number)} Buyer shall pay."
    :apply(number, keyword) => "{keyword.before(number)} applies."
    :item(label) => "{label.text} pay;"
    :see(number, labels, place) => "see clause {number.under(labels)}{place.text()}"
    :point(nouns, :clause(number, labels, place)) =>
      "{point(nouns)} clause {number.under(labels)}{place.text()}"
    :point(nouns, :annex(name)) => "{point(nouns)} {name.text()}"
    :see_both(first, separator, second, place) =>
      "see clauses {first.whole_text()}{separator.text}{second.whole_text()}{place.text()} too"
    :see_under(annex, number) =>
      "see {annex.name.text()}{annex.after()}, paragraph {number.text} too"
    :see_annexes(first, second) => {
      (one, other) = listed(first.name, second.name)
      "see {one}{first.after()} and {other}{second.after()} too"
    }
    :see_then(number, name) => "see clause {number.text}. In {name.text()} it differs"
    :see_onward(number, place) => "see clause {number.text} et seq.{place.text()}"
    :see_items_onward(label, number, place) =>
      "see paragraph {label.text} et seq. of clause {number.text}{place.text()}"
    :see_item(label) => "see paragraph {label.text}"
    :annex(name, title) => name.text() + title.text()
    :describe(name) => name.text() + description
  }
}

// Whether the editor has to say that the line is a heading.
pub fn Line.is_flagged(self) -> Bool {
  self is :clause(_, :flagged(_)) | :annex(_, Title { caption: :flagged, .. })
}

// An item, and the line at which its list started again, if it did.
type Item { label: Label, list: Int? }

// The clause that a line is in, and the items that it's under, outermost first.
type Position { clause: Text = "", items: List<Item> = [] }

fn Position.number(self) -> Text { @clause + @items.map(item => item.label.text).join("") }

// A label joins the open list of its style, or else opens a list inside the innermost.
fn Position.moved_to(self, label: Label, new_list: Int? = none) -> Position {
  depth = @items.find_where(item => item.label.style == label.style) else @items.size
  list = new_list else (@items.get(depth) else @items.last())?.list
  Position { clause: @clause, items: @items[..depth] + [Item { label, list }] }
}

fn position(lines: [Line], at: Int) -> Position {
  if at < 0 { return Position {} }
  match lines[at] {
    :annex(_, _) => Position {}
    :clause(number, _) => Position { clause: number.text }
    :item(label) => {
      follows_text = at > 0 and lines[at - 1] is not :annex(_, _) | :clause(_, _) | :item(_)
      position(lines, at - 1)
        .moved_to(label, if label.is_first and follows_text { at } else { none })
    }
    else => position(lines, at - 1)
  }
}

// A term, a clause or an annex that a line declares. A term's `key` is its name in the singular.
// Only those that are given in full, and in one list, can repeat each other.
type Declared {
  at: Int,
  kind: Text,
  key: Text,
  name: Text,
  is_full: Bool = true,
  list: Int? = none,
}

// What a mention asks for, and the name that it's missing under.
type Wanted { kind: Str, key: Text, name: Text }

// Lines count from 0 here, and paragraphs from 1.
type Contract { known: [Given], lines: [Line], declared: List<Declared>, is_closed: Bool }

fn declarations(lines: [Line], at: Int) -> List<Declared> {
  match lines[at] {
    :define(nouns, definitions, _) => definitions.map(each => Declared {
      at,
      kind: "term",
      key: spell(nouns),
      name: spell(nouns, each.is_plural),
      is_full: each.verb.is_full,
    })
    :point(nouns, _) => [
      Declared { at, kind: "term", key: spell(nouns), name: spell(nouns), is_full: false },
    ]
    :clause(number, _) => {
      // Clause 1 exists once 1.1 does.
      implied = Number.all.filter(outer => number.text.starts_with("{outer.text}."))
      implied.map(outer => Declared { ..clause_in(at, outer.text), is_full: false })
        + [clause_in(at, number.text)]
    }
    :item(_) => {
      here = position(lines, at)
      [Declared { ..clause_in(at, here.number()), list: here.items.last()?.list }]
    }
    :annex(name, _) => [Declared { at, kind: "annex", key: name.plain(), name: name.plain() }]
    else => []
  }
}

fn clause_in(at: Int, number: Str) -> Declared {
  Declared { at, kind: "clause", key: number, name: number }
}

// The heading of the annex that a line is in, or none in the body.
fn Contract.part(self, at: Int) -> Int? {
  @lines[..at + 1].find_last_where(line => line is :annex(_, _))
}

fn Contract.part_name(self, at: Int) -> Text {
  if @part(at) is some(heading) and @lines[heading] is :annex(name, _) {
    name.plain()
  } else {
    "the body"
  }
}

// An annex itself belongs to the body.
fn Contract.home(self, declared: Declared) -> Int? {
  if declared.kind == "annex" { none } else { @part(declared.at) }
}

fn Contract.describe(self, declared: Declared) -> Text {
  part = if @home(declared) is none { "the body" } else { @part_name(declared.at) }
  "{declared.kind} {declared.name} in {part}"
}

// The positions in `declared` of everything with this key.
fn Contract.all_of(self, kind: Str, key: Str) -> List<Int> {
  List
    .filled_by(@declared.size, id => Int(id))
    .filter(id => @declared[id].kind == kind and @declared[id].key == key)
}

// Returns the target of a mention in line `at`.
fn Contract.find(self, at: Int, wanted: Wanted, place: Place) -> Int? {
  all = @all_of(wanted.kind, wanted.key)
  in_body = all.first_where(id => @home(@declared[id]) is none)
  in_part = all.first_where(id => @home(@declared[id]) == @part(at))
  match place {
    :unsaid => in_part else in_body
    :body => in_body
    :this_part => in_part
    :annex(name) => all.first_where(id => @part_name(@declared[id].at) == name.plain())
  }
}

// The first source's term of these words, or else the first name.
fn Contract.find_known(self, key: Str) -> Given? {
  all = @known.filter(given => spell(given.nouns) == key)
  all.first_where(given => given.source is not none) else all.first()
}

// Whether line `at` is in a clause or an annex, and not in a second one of its name.
fn Contract.holds(self, holder: Declared, at: Int) -> Bool {
  if @part(at) != @part(holder.at) { return false }
  if holder.kind == "annex" { return true }

  number = position(@lines, at).number()
  times_given = @all_of("clause", holder.key)
    .map(id => @declared[id])
    .count(other => other.is_full and other.at <= at and @part(other.at) == @part(at))
  times_given <= 1
    and (number == holder.key or [".", "("].any(mark => number.starts_with(holder.key + mark)))
}

// Returns the term whose definition the pointer in line `at` leads to.
fn Contract.follow(self, at: Int) -> Int? {
  :point(nouns, destination) = @lines[at] else return none
  link = try match destination {
    :clause(number, labels, place) => @find(at, clause_at(number.under(labels), place), place)
    :annex(name) => @find(at, annex_named(name), :body)
  }

  for other, line in @lines {
    if line is :define(defined, _, _) and defined == nouns and @holds(@declared[link], other) {
      return @find(other, term_of(nouns, false), :this_part)
    }
  }

  none
}

// Returns the terms that a term relies on.
fn Contract.relied_on_by(self, id: Int) -> List<Int> {
  term = @declared[id]
  all = @all_of("term", term.key)
  lines = all.map(other => @declared[other].at).filter(at => @part(at) == @part(term.at))
  only_builds_on_body = lines.all(at => {
    @lines[at] is :define(_, definitions, _)
      and definitions.all(each => each.verb is :includes | :inherits | :is_defined)
  })

  if only_builds_on_body {
    return all.filter(other => @home(@declared[other]) is none).first_items(1)
  }

  lines.filter_map(at => @follow(at))
}

// Whether more paragraphs could still change what a mention in line `at` links to.
fn Contract.could_change(self, at: Int, wanted: Wanted, place: Place) -> Bool {
  if @is_closed { return false }
  target = @find(at, wanted, place)
  if wanted.kind == "annex" or place is :annex(_) { return target is none }
  if @part(at) != @part(@lines.size - 1) { return false }
  @find(at, wanted, if place is :unsaid { :this_part } else { place }) is none
}

// The first three are in the forms of Editor's methods of the same names.
pub data Expected {
  shown: List<Text> = [],
  links: List<Text> = [],
  findings: List<Text> = [],
  used: Set<Int> = Set(),
  missing: Map<Text, (Text, List<Int>)> = Map(),  // each finding's start and paragraphs, by its key
}

// The links and the findings are only complete if the document is closed.
pub fn expected(lines: [Line], known: [Given], is_closed: Bool) -> Expected {
  declared = List.filled_by(lines.size, at => declarations(lines, at)).flat_map(all => all)
  contract = Contract { known, lines, declared, is_closed }
  var result = Expected {}
  for at in 0..lines.size {
    shown = result.annotate(contract, at)
    result.shown.push(shown)
  }

  for _, (start, paragraphs) in result.missing {
    result.findings.push("missing {start} {paragraphs}")
  }

  for at, line in lines {
    if line is :point(nouns, _) and contract.follow(at) is none {
      term = contract.find(at, term_of(nouns, false), :this_part) else panic("the line defines it")
      result.findings.push("unusable {contract.describe(contract.declared[term])} [{at + 1}]")
    }
  }

  for id, first in contract.declared {
    same = contract.all_of(first.kind, first.key)
      .filter(other => contract.home(contract.declared[other]) == contract.home(first))
    if same[0] != id { continue }

    for _, list in same.map(other => contract.declared[other]).group_by(other => other.list) {
      paragraphs = times_given(list)
      if contract.home(first) is none
          and not paragraphs.is_empty()
          and contract.find_known(first.key) is some(given)
          and given.source is some(source) {
        result.findings.push("repeated term {given.name()} in the body from {source} {paragraphs}")
      } else if paragraphs.size > 1 {
        result.findings.push("repeated {contract.describe(first)} {paragraphs}")
      }
    }

    if first.kind == "term" and not result.used.has(id) {
      result.findings.push("unused {contract.describe(first)} [{first.at + 1}]")
    }
  }

  result
}

pub fn lines_of(messages: [Message]) -> List<Line> {
  messages.filter_map(message => if message is :line(line) { line } else { none })
}

pub fn known_of(messages: [Message]) -> List<Given> {
  messages.filter_map(message => if message is :known(given) { given } else { none })
}

// Until the close, a part that has ended stays as it was settled, by what was known then.
pub fn shown_while_open(messages: [Message]) -> List<Text> {
  lines = lines_of(messages)
  var shown = List<Text>()
  for end in 0..=messages.size {
    if messages.get(end) is none | some(:line(:annex(_, _))) {
      then = expected(lines, known_of(messages[..end]), is_closed: false).shown
      shown.extend(then[shown.size..lines_of(messages[..end]).size])
    }
  }

  shown
}

// What's known is refused if a line that has a link or a fault would have had others with it.
pub fn is_refused(given: Given, after: [Message]) -> Bool {
  with_it = expected(lines_of(after), known_of(after) + [given], is_closed: false).shown
  for at, line in shown_while_open(after) {
    if line.has('[') and line != with_it[at] { return true }
  }

  false
}

// Returns a paragraph for each time that something is declared in full. A singular and its plural
// in one paragraph are one definition, so the spelling that's given most often there counts.
fn times_given(all: [Declared]) -> List<Int> {
  var paragraphs = List<Int>()
  in_full = all.filter(declared => declared.is_full)
  for line in in_full.chunks_by(declared => declared.at) {
    times = line.map(one => line.count(other => other.name == one.name)).max() else 0
    paragraphs.grow_by(times, line[0].at + 1)
  }

  paragraphs
}

fn Expected.annotate(edit self, contract: Contract, at: Int) -> Text {
  match contract.lines[at] {
    :define(nouns, definitions, some(used)) =>
      "pay {@annotate_phrase(contract, at, used)}; {define(nouns, definitions)}"
    :use(first, second, is_plural) =>
      "pay " + @annotate_phrase(contract, at, joined(first, second), is_plural)
    :mention(aside, terms) =>
      mention(aside, terms.map(nouns => @annotate_phrase(contract, at, nouns)))
    :open_with(nouns) => @annotate_phrase(contract, at, nouns, opens_sentence: true) + " is due"
    :see(number, labels, place) =>
      "see {@annotate_clause(contract, at, number.under(labels), place)}"
    :point(nouns, :clause(number, labels, place)) =>
      "{point(nouns)} {@annotate_clause(contract, at, number.under(labels), place)}"
    :point(nouns, :annex(name)) => "{point(nouns)} {@annotate_annex(contract, at, name)}"
    :see_both(first, separator, second, place) => "see "
      + @annotate_cited(contract, at, "clauses ", first, place)
      + separator.text
      + @annotate_cited(contract, at, "", second, place)
      + "{@annotate_place(contract, at, place)} too"
    :see_under(annex, number) => {
      place = Place.annex(annex.name)
      "see {@annotate_annex(contract, at, annex.name)}{annex.after()}, "
        + @note(contract, at, "paragraph {number.text}", clause_at(number.text, place), place)
        + " too"
    }
    :see_annexes(first, second) => {
      (one, other) = listed(first.name, second.name)
      "see {@note(contract, at, one, annex_named(first.name), :body)}{first.after()} and "
        + "{@note(contract, at, other, annex_named(second.name), :body)}{second.after()} too"
    }
    :see_then(number, name) => "see {@annotate_clause(contract, at, number.text, :unsaid)}."
      + " In {@annotate_annex(contract, at, name)} it differs"
    :see_onward(number, place) =>
      "see {@annotate_clause(contract, at, number.text, place, then: " et seq.")}"
    :see_items_onward(label, number, place) => {
      wanted = clause_at(number.under([label]), place)
      "see {@note(contract, at, "paragraph {label.text}", wanted, place)} et seq. of "
        + @annotate_clause(contract, at, number.text, place)
    }
    :see_item(label) => {
      wanted = clause_at(position(contract.lines, at).moved_to(label).number(), :this_part)
      "see " + @note(contract, at, "paragraph {label.text}", wanted, :this_part)
    }
    :apply(number, keyword) =>
      @note(contract, at, keyword.before(number), clause_at(number.text, :unsaid)) + " applies."
    :describe(name) => @annotate_annex(contract, at, name) + description
    else => contract.lines[at].text()
  }
}

fn clause_at(number: Str, place: Place) -> Wanted {
  name = if place is :annex(annex) { "{number} of {annex.plain()}" } else { "{number}" }
  Wanted { kind: "clause", key: number, name }
}

fn Expected.annotate_clause(
  edit self,
  contract: Contract,
  at: Int,
  number: Str,
  place: Place,
  then: Str = "",
) -> Text {
  clause = @note(contract, at, "clause {number}", clause_at(number, place), place) + then
  clause + @annotate_place(contract, at, place)
}

fn Expected.annotate_cited(
  edit self,
  contract: Contract,
  at: Int,
  keyword: Str,
  cited: Cited,
  place: Place,
) -> Text {
  (text, after) = cited.text()
  wanted = clause_at(cited.number.under(cited.labels), place)
  @note(contract, at, keyword + text, wanted, place) + after
}

fn Expected.annotate_place(edit self, contract: Contract, at: Int, place: Place) -> Text {
  if place is :annex(name) { " of {@annotate_annex(contract, at, name)}" } else { place.text() }
}

fn Expected.annotate_annex(edit self, contract: Contract, at: Int, name: Name) -> Text {
  @note(contract, at, name.text(), annex_named(name), :body)
}

fn annex_named(name: Name) -> Wanted {
  Wanted { kind: "annex", key: name.plain(), name: name.plain() }
}

fn term_of(nouns: [Noun], is_plural: Bool) -> Wanted {
  Wanted { kind: "term", key: spell(nouns), name: spell(nouns, is_plural) }
}

fn Expected.annotate_phrase(
  edit self,
  contract: Contract,
  at: Int,
  nouns: [Noun],
  is_plural: Bool = false,
  opens_sentence: Bool = false,
) -> Text {
  whole = term_of(nouns, is_plural)
  if not contract.could_change(at, whole, :unsaid) {
    return @annotate_terms(contract, at, nouns, is_plural, opens_sentence)
  }

  if opens_sentence and nouns.size == 1 { whole.name } else { "[{whole.name}?]" }
}

// Takes the longest term anywhere in the words, and then does the same on each side of it.
fn Expected.annotate_terms(
  edit self,
  contract: Contract,
  at: Int,
  nouns: [Noun],
  is_plural: Bool,
  opens_sentence: Bool,
) -> Text {
  if nouns.is_empty() { return "" }
  for size in reverse 1..min(nouns.size, 3) + 1 {
    for start in 0..=nouns.size - size {
      term = term_of(nouns[start..start + size], is_plural)
      if contract.find(at, term, :unsaid) is none and contract.find_known(term.key) is none {
        continue
      }

      before = @annotate_terms(contract, at, nouns[..start], is_plural, opens_sentence)
      link = @note(contract, at, term.name, term)
      after = @annotate_terms(contract, at, nouns[start + size..], is_plural, opens_sentence: false)
      return "{before} {link} {after}".trim()
    }
  }

  if opens_sentence and nouns.size == 1 { return spell(nouns, is_plural) }
  @note(contract, at, spell(nouns, is_plural), term_of(nouns, is_plural))
}

// Records a mention as a link or a fault, and returns it as the editor shows it.
fn Expected.note(
  edit self,
  contract: Contract,
  at: Int,
  text: Str,
  wanted: Wanted,
  place: Place = :unsaid,
) -> Text {
  if wanted.kind != "term" and contract.could_change(at, wanted, place) { return "[{text}?]" }
  if contract.find(at, wanted, place) is some(id) {
    target = contract.declared[id]
    @use(contract, id)
    @links.push("{at + 1} to {contract.describe(target)}")
    return "[{text}>{target.at + 1}]"
  }

  if contract.find_known(wanted.key) is some(given) {
    source = given.source else {
      @links.push("{at + 1} to name {given.name()}")
      return "[{text}>name]"
    }

    @links.push("{at + 1} to term {given.name()} from {source}")
    return "[{text}>{source}]"
  }

  part = contract.part_name(at)
  key = "{wanted.kind} {if wanted.kind == "term" { wanted.key } else { wanted.name }} in {part}"
  edit finding = @missing.get_or_insert(key, ("{wanted.kind} {wanted.name} in {part}", []))
  finding.1.push_unique(at + 1)
  "[{text}!]"
}

fn Expected.use(edit self, contract: Contract, id: Int) {
  if not @used.add(id) { return }
  for other in contract.relied_on_by(id) { @use(contract, other) }
}

// A plain model of the spec, which sees the whole contract at once and calls none of the server's
// code. It works on a contract's structure, while the server gets only the text.

pub table Annex | kind: Str  | id: Str {
  lettered      | "Annex"    | "A"
  numbered      | "Schedule" | "2"
}

pub type Number = one | two
pub type Noun = fee | party | tax

// A term's words. With three nouns, random terms often overlap.
pub type Nouns = List<Noun> where 1 <= it.size <= 3

// One way to write an annex's name.
pub data Name { annex: Annex, sign: NumberSign = :nothing }

pub table NumberSign | text: Str {
  nothing            | ""
  english            | "No. "
  capitals           | "NO "
  estonian           | "nr "
  unspaced           | "Nr."
}

pub type Place = unsaid | body | annex(Name)

// What follows an annex's name in its heading.
pub type Title = nothing | caption | parent(List<TitleWords>)

// What may follow "to the Agreement".
pub table TitleWords | text: Str {
  capitalized        | "Supply"
  small              | "of this Project"
  parties            | "between Kask and Tamm"
  possessive         | "on the Buyer’s Site"
  compound           | "for Non-disclosure"
  numbered           | "No. 15"
  numbered_small     | "nr. 2027/15"
  dated              | "dated 8 January 2027"
  subtitle           | "– Part 1: Price List"
}

// How a clause's paragraph is worded: "1. pay", "Section 1 Payment" or "Section 1 The buyer pays:".
pub type Wording = bare | titled(Keyword) | sentence(Keyword, Opening)

pub table Keyword | text: Str {
  clause          | "Clause"
  section         | "Section"
  article         | "ARTICLE"
  sign            | "§"
}

pub table Opening | text: Str {
  definite        | "The buyer shall pay:"
  indefinite      | "A buyer pays"
  quantifier      | "Each side pays."
  negation        | "No price is due."
  condition       | "If asked, pay;"
  preposition     | "In that case, pay."
}

// One paragraph.
pub type Line =
  | define(Nouns)
  | use(Nouns, Nouns?, is_plural: Bool)
  | clause(Number, Wording)
  | apply(Number, Keyword)  // a sentence that starts as a clause's heading does
  | see(Number, Place)
  | annex(Name, Title)
  | describe(Name)  // a sentence that starts as an annex's heading does

table spelling(noun: Noun, is_plural: Bool) -> Str {
  :fee   | false => "Fee"
  :fee   | true  => "Fees"
  :party | false => "Party"
  :party | true  => "Parties"
  :tax   | false => "Tax"
  :tax   | true  => "Taxes"
}

fn spell(nouns: [Noun], is_plural: Bool = false) -> Text {
  nouns.map(noun => spelling(noun, is_plural)).join(" ")
}

fn joined(first: Nouns, second: Nouns?) -> List<Noun> {
  if second is some(more) { first + more } else { first }
}

fn Name.text(self) -> Text { "{@annex.kind} {@sign.text}{@annex.id}" }

fn Keyword.before(self, number: Number) -> Text { "{@text} {Int(number) + 1}" }

fn Title.text(self) -> Text {
  match self {
    :nothing => ""
    :caption => " – Price List"
    :parent(words) => " to the Agreement" + words.map(each => " {each.text}").join("")
  }
}

const description = " to this Contract No. 15 sets it out"

pub fn Line.text(self) -> Text {
  match self {
    :define(nouns) => "“{spell(nouns)}” means it"
    :use(first, second, is_plural) => "pay {spell(joined(first, second), is_plural)}"
    :clause(number, :bare) => "{Int(number) + 1}. pay"
    :clause(number, :titled(keyword)) => "{keyword.before(number)} Late Payment"
    :clause(number, :sentence(keyword, opening)) => "{keyword.before(number)} {opening.text}"
    :apply(number, keyword) => "{keyword.before(number)} applies."
    :see(number, :unsaid) => "see clause {Int(number) + 1}"
    :see(number, :body) => "see clause {Int(number) + 1} of the main body"
    :see(number, :annex(name)) => "see clause {Int(number) + 1} of {name.text()}"
    :annex(name, title) => name.text() + title.text()
    :describe(name) => name.text() + description
  }
}

// `shown` is in the form of Editor.shown, and each finding is a list's name, a kind and a
// paragraph.
pub data Expected { shown: List<Text> = [], findings: Set<Text> = Set(), used: Set<Int> = Set() }

pub fn expected(lines: [Line]) -> Expected {
  var result = Expected {}
  for at in 0..lines.size {
    shown = result.annotate(lines, at)
    result.shown.push(shown)
  }

  for at, line in lines {
    kind = match line {
      :define(_) => "term"
      :clause(_, _) => "clause"
      :annex(_, _) => "annex"
      else => continue
    }

    same = positions(lines, line)
      .filter(other => line is :annex(_, _) or part(lines, other) == part(lines, at))
    if same.size > 1 { result.findings.add("repeated {kind} {at + 1}") }
    if line is :define(_) and same[0] == at and not result.used.has(at) {
      result.findings.add("unused term {at + 1}")
    }
  }

  result
}

fn Expected.annotate(edit self, lines: [Line], at: Int) -> Text {
  match lines[at] {
    :use(first, second, is_plural) =>
      "pay " + @annotate_terms(lines, at, joined(first, second), is_plural)
    :see(number, place) => "see " + @annotate_reference(lines, at, number, place)
    :apply(number, keyword) => {
      target = nearest(lines, at, :clause(number, :bare))
      @note(at, "clause", keyword.before(number), target) + " applies."
    }
    :describe(name) => @annotate_annex(lines, at, name) + description
    else => lines[at].text()
  }
}

fn Expected.annotate_annex(edit self, lines: [Line], at: Int, name: Name) -> Text {
  @note(at, "annex", name.text(), positions(lines, :annex(name, :nothing)).first())
}

fn Expected.annotate_reference(
  edit self,
  lines: [Line],
  at: Int,
  number: Number,
  place: Place,
) -> Text {
  text = "clause {Int(number) + 1}"
  clauses = positions(lines, :clause(number, :bare))
  match place {
    :unsaid => @note(at, "clause", text, nearest(lines, at, :clause(number, :bare)))
    :body => {
      target = clauses.first_where(other => part(lines, other) is none)
      @note(at, "clause", text, target) + " of the main body"
    }
    :annex(name) => {
      headings = positions(lines, :annex(name, :nothing))
      target =
        clauses.first_where(other => part(lines, other) is some(heading) and headings.has(heading))
      clause = @note(at, "clause", text, target)
      clause + " of " + @annotate_annex(lines, at, name)
    }
  }
}

// Takes the longest term anywhere in the words, and then does the same on each side of it.
fn Expected.annotate_terms(
  edit self,
  lines: [Line],
  at: Int,
  nouns: [Noun],
  is_plural: Bool,
) -> Text {
  if nouns.is_empty() { return "" }
  for size in reverse 1..min(nouns.size, 3) + 1 {
    for start in 0..=nouns.size - size {
      term = nouns[start..start + size]
      target = nearest(lines, at, :define(term)) else continue
      before = @annotate_terms(lines, at, nouns[..start], is_plural)
      after = @annotate_terms(lines, at, nouns[start + size..], is_plural)
      return "{before} {@note(at, "term", spell(term, is_plural), target)} {after}".trim()
    }
  }

  @note(at, "term", spell(nouns, is_plural), none)
}

fn Expected.note(edit self, at: Int, kind: Str, text: Str, target: Int?) -> Text {
  if target is some(found) {
    @used.add(found)
    "[{text}>{found + 1}]"
  } else {
    @findings.add("missing {kind} {at + 1}")
    "[{text}!]"
  }
}

// The first such line in the same part as line `at`, or else in the body.
fn nearest(lines: [Line], at: Int, wanted: Line) -> Int? {
  all = positions(lines, wanted)
  all.first_where(other => part(lines, other) == part(lines, at))
    else all.first_where(other => part(lines, other) is none)
}

fn positions(lines: [Line], wanted: Line) -> List<Int> {
  List.filled_by(lines.size, at => Int(at)).filter(at => lines[at].plain() == wanted.plain())
}

// Leaves out the wording that makes no difference to what a line declares.
fn Line.plain(self) -> Line {
  match self {
    :annex(name, _) => :annex(Name { annex: name.annex }, :nothing)
    :clause(number, _) => :clause(number, :bare)
    else => self
  }
}

// The heading of the annex that a line is in, or none in the body.
fn part(lines: [Line], at: Int) -> Int? {
  lines[..at + 1].find_last_where(line => line is :annex(_, _))
}

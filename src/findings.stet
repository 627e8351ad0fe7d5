// Collects the final list of what's missing, repeated and unused.
import ./definitions { Form }
import ./lists { Series, main_series }
import ./phrases
import ./protocol { Finding, Report }
import ./targets { Kind, Note, Target }
import ./tokens { tokenize }

pub type Findings {
  declared: Map<Target, Declarations> = Map(),
  used: Set<Target> = Set(),
  missing: Map<MissingKey, Finding> = Map(),
  unusable: List<Finding> = [],
  spellings: Spellings = Spellings {},
}

// Where a term is defined in full, or a number is given to a clause or an annex.
type Declarations { places: List<Place> = [] }

// How often one paragraph has defined each spelling of a term in full.
type Spellings { paragraph: Int = 0, counts: Map<Text, Int> = Map() }

type Place { paragraph: Int, series: Series }

// A missing term is listed once for each part, together with its plural.
type MissingKey { kind: Kind, stems: List<Text>, annex: Text? }

pub fn Findings.new() -> Findings { Findings {} }

pub fn Findings.target_count(self) -> Int { @declared.size }

// `first` is what uses link to, and `name` is how it's spelled this time.
pub fn Findings.add_declaration(
  edit self,
  first: Target,
  name: Str,
  form: Form,
  paragraph: Int,
  series: Series = main_series,
) {
  edit known = @declared.get_or_insert(first, Declarations {})
  if form is :supporting { return }

  // `(each a "Party" and together the "Parties")` is one definition, so a paragraph counts as often
  // as it gives any one spelling.
  if first.kind is :term and known.ends_with(paragraph, times: @spellings.add(name, paragraph)) {
    return
  }

  known.places.push(Place { paragraph, series })
}

// Returns how often the paragraph has given this spelling so far.
fn Spellings.add(edit self, name: Str, paragraph: Int) -> Int {
  if @paragraph != paragraph { self = Spellings { paragraph } }
  edit count = @counts.get_or_insert(name, 0)
  count += 1
  count
}

fn Declarations.ends_with(self, paragraph: Int, times: Int) -> Bool {
  @places.get(@places.size - times)?.paragraph == paragraph
}

pub fn Findings.add_unusable(edit self, name: Str, annex: Text?, paragraph: Int) {
  @unusable.push(Finding { kind: :term, name, annex, paragraphs: [paragraph] })
}

// Records a link or a fault that the editor is being sent.
pub fn Findings.add_note(edit self, note: Note, annex: Text?, paragraph: Int) {
  match note {
    :link(target) => @used.add(target)
    :fault(fault) => {
      (kind, name) = (fault.kind, fault.name)
      stems: List<Text> = if kind is :term { phrases.stems_of(tokenize(name)) } else { [name] }
      key = MissingKey { kind, stems, annex }
      edit finding = @missing.get_or_insert(key, Finding { kind, name, annex, paragraphs: [] })
      if finding.paragraphs.last() != paragraph { finding.paragraphs.push(paragraph) }
    }
    :pending(_) | :defines(_) => {}
  }
}

pub fn Findings.report(self, paragraphs: Int) -> Report {
  var repeated = List<Finding>(), unused = List<Finding>()
  for target, known in @declared {
    for clash in known.clashes() { repeated.push(finding_about(target, clash)) }
    if target.kind is :term and not @used.has(target) {
      unused.push(finding_about(target, [target.paragraph]))
    }
  }

  missing = @missing.values().sorted_by(finding => finding.paragraphs[0])
  Report { paragraphs, missing, repeated, unused, unusable: @unusable }
}

// Returns the paragraphs of each series that has more than one declaration.
fn Declarations.clashes(self) -> List<List<Int>> {
  var clashes = List<List<Int>>()
  sorted = @places.sorted_by(place => place.series)
  for places in sorted.chunks_by(place => place.series) {
    if places.size > 1 { clashes.push(places.map(place => place.paragraph)) }
  }

  clashes
}

fn finding_about(target: Target, paragraphs: [Int]) -> Finding {
  Finding { kind: target.kind, name: target.name, annex: target.annex, paragraphs }
}

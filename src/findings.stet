// Collects the final list of what's missing, repeated and unused.
import ./lists { Series, main_series }
import ./meanings { Followed }
import ./phrases
import ./protocol { Finding, Report }
import ./reliance { Reliance, reaches }
import ./targets { Fault, Kind, Note, Target }
import ./tokens { tokenize }

pub type Findings {
  declared: Map<Target, Declarations> = Map(),
  pub readonly in_full: Map<Target, List<Text>> = Map(),  // the body's full definitions' stems
  used: Set<Target> = Set(),
  missing: Map<MissingKey, Finding> = Map(),
  pub readonly unusable: List<Finding> = [],
  spellings: Spellings = Spellings {},
  pub readonly notes: ProofOnly<List<Sent>> = proof_only([]),  // all that have been recorded
}
  claim every target: Target { @used.has(target) == is_linked(target, @notes) }
  claim every target: Target {
    (target.kind is :term and @declared.has(target)) == is_defined(target, @notes)
  }
  claim every term, _ in @in_full { @declared.has(term) }
  claim every key, finding in @missing {
    key.kind == finding.kind
      and (key.kind is :term or key.stems.size == 1 and key.stems[0] == finding.name)
      and has_only_faults(finding, @notes)
  }
  claim every sent in @notes {
    if sent.note is :fault(fault) {
      any _, finding in @missing { lists(finding, fault, sent.paragraph) }
    }
  }

// A link within the contract, a fault or a term's definition, and the paragraph that has it.
pub data Sent { paragraph: Int, note: Note }

// Where a term is defined in full, or a number is given to a clause or an annex.
type Declarations { occurrences: List<Occurrence> = [] }

// How often one paragraph has defined each spelling of a term in full.
type Spellings { paragraph: Int = 0, counts: Map<Text, Int> = Map() }

type Occurrence { paragraph: Int, series: Series }

// A missing term is listed once for each part, together with its plural.
type MissingKey { kind: Kind, stems: List<Text>, annex: Text? }

pub fn Findings.new() -> Findings { Findings {} }

pub fn Findings.item_count(self) -> Int { @declared.size + @unusable.size }

// `first` is what uses link to, and `name` is how it's spelled this time. A supporting definition
// can't repeat anything, and nor can a clause that's only implied.
pub fn Findings.add_declaration(
  edit self,
  first: Target,
  name: Str,
  can_repeat: Bool,
  paragraph: Int,
  series: Series = main_series,
) {
  claim @notes == old @notes + recorded(paragraph, :defines(first))

  @notes = proof_only(@notes + recorded(paragraph, :defines(first)))
  edit declarations = @declared.get_or_insert(first, Declarations {})
  if not can_repeat { return }

  // `(each a "Party" and together the "Parties")` is one definition, so a paragraph counts as often
  // as it gives any one spelling.
  if first.kind is :term
      and declarations.ends_with(paragraph, times: @spellings.add(name, paragraph)) {
    return
  }

  declarations.occurrences.push(Occurrence { paragraph, series })
}

// Records that the body defines `term` in full, so that it repeats any source's term of these
// stems.
pub fn Findings.add_in_full(edit self, term: Target, stems: [Text]) {
  proved require is_defined(term, @notes)

  _ = @in_full.get_or_insert(term, stems)
}

// Returns how often the paragraph has given this spelling so far.
fn Spellings.add(edit self, name: Str, paragraph: Int) -> Int {
  if @paragraph != paragraph { self = Spellings { paragraph } }
  edit count = @counts.get_or_insert(name, 0)
  count += 1
  count
}

fn Declarations.ends_with(self, paragraph: Int, times: Int) -> Bool {
  @occurrences.get(@occurrences.size - times)?.paragraph == paragraph
}

// Whether a number has been given a second time so far, even in a list that starts again.
pub fn Findings.is_given_again(self, first: Target) -> Bool {
  @declared.get(first) is some(declarations) and declarations.occurrences.size > 1
}

pub fn Findings.add_unusable(edit self, name: Str, annex: Text?, paragraph: Int) {
  @unusable.push(Finding { kind: :term, name, annex, paragraphs: [paragraph] })
}

// Records a link or a fault that the editor is being sent.
pub fn Findings.add_note(edit self, note: Note, annex: Text?, paragraph: Int) {
  proved require note is :link(_) | :fault(_)
  claim @notes == old @notes + recorded(paragraph, note)

  @notes = proof_only(@notes + recorded(paragraph, note))
  match note {
    // What's known is never unused, and its source may be too long to hash for every link.
    :link(target) => if not target.is_known() { @used.add(target) }
    :fault(fault) => {
      (kind, name) = (fault.kind, fault.name)
      stems: List<Text> = if kind is :term { phrases.stems_of(tokenize(name)) } else { [name] }
      key = MissingKey { kind, stems, annex }
      edit finding = @missing.get_or_insert(key, Finding { kind, name, annex, paragraphs: [] })
      if finding.paragraphs.last() != paragraph { finding.paragraphs.push(paragraph) }
    }
    :pending(_) | :defines(_) => {}
  }
}

pub fn Findings.report(
  self,
  paragraphs: Int,
  take followed: Followed,
  known: Map<List<Text>, Target>,
) -> Report {
  claim is_report_of(result, @notes, old followed.relies_on)
  claim names_just(result.repeated, @in_full, known)
  claim is_permutation(result.unusable, old followed.broken + @unusable)

  Followed { broken, relies_on } = take followed
  needed = reliance.needed(@used, relies_on)
  var unused = List<Finding>()
  for target, _ in @declared {
    invariant every finding in unused {
      any done: Target {
        is_unused(done, @notes, relies_on) and is_about(finding, done)
      }
    }

    invariant every done: Target {
      if is_unused(done, @notes, relies_on) and not _rest.has(done) {
        any finding in unused { is_about(finding, done) }
      }
    }

    if target.kind is :term and not needed.has(target) {
      paragraph = target.paragraph else panic("what's known is never declared")
      unused.push(finding_about(target, [paragraph]))
    }
  }

  missing = @missing.values().sorted_by(finding => finding.paragraphs[0])
  var unusable = broken
  unusable.extend(@unusable)
  unusable.sort_by(finding => finding.paragraphs[0])
  Report { paragraphs, missing, repeated: @repeated(known), unused, unusable }
}

fn Findings.repeated(self, known: Map<List<Text>, Target>) -> List<Finding> {
  claim names_just(result, @in_full, known)

  var repeated = List<Finding>()
  for target, declarations in @declared {
    invariant every term, stems in @in_full {
      _rest.has(term) or names_any_original(repeated, known.get(stems))
    }

    if @in_full.get(target) is some(stems)
        and known.get(stems) is some(original)
        and original.source is not none {
      finding = finding_about(original, declarations.occurrences.map(each => each.paragraph))
      repeated.push(Finding { ..finding, source: original.source })
    } else {
      repeated.append(declarations.clashes().map(clash => finding_about(target, clash)))
    }
  }

  repeated
}

// Returns the paragraphs of each series that has more than one declaration.
fn Declarations.clashes(self) -> List<List<Int>> {
  var clashes = List<List<Int>>()
  sorted = @occurrences.sorted_by(each => each.series)
  for occurrences in sorted.chunks_by(each => each.series) {
    if occurrences.size > 1 { clashes.push(occurrences.map(each => each.paragraph)) }
  }

  clashes
}

fn finding_about(target: Target, paragraphs: [Int]) -> Finding {
  Finding { kind: target.kind, name: target.name.value, annex: target.annex, paragraphs }
}

pub spec fn recorded(paragraph: Int, note: Note?) -> [Sent] {
  match note {
    some(:defines(target)) if target.kind is not :term => []
    some(:link(target)) if target.is_known() => []
    none | some(:pending(_)) => []
    some(other) => [Sent { paragraph, note: other }]
  }
}

// The report lists as missing just what has a fault, and as unused just the terms that have no link
// and that no term with one relies on, directly or through others.
pub spec fn is_report_of(report: Report, notes: [Sent], relies_on: Reliance) -> Bool {
  (every finding in report.missing { has_only_faults(finding, notes) })
    and (every sent in notes {
      if sent.note is :fault(fault) {
        any finding in report.missing { lists(finding, fault, sent.paragraph) }
      }
    })
    and (every finding in report.unused {
      any target: Target {
        is_unused(target, notes, relies_on) and is_about(finding, target)
      }
    })
    and every target: Target {
      if is_unused(target, notes, relies_on) {
        any finding in report.unused { is_about(finding, target) }
      }
    }
}

// Each source's term that's defined in full has a finding, and no other finding has a source.
pub spec fn names_just(
  repeated: [Finding],
  in_full: Map<Target, List<Text>>,
  known: Map<List<Text>, Target>,
) -> Bool {
  (every _, stems in in_full { names_any_original(repeated, known.get(stems)) })
    and every finding in repeated {
      finding.source is none or any _, stems in in_full {
        known.get(stems) is some(original) and names(finding, original)
      }
    }
}

spec fn names_any_original(repeated: [Finding], known: Target?) -> Bool {
  if known is some(original) and original.source is not none {
    any finding in repeated { names(finding, original) }
  }
}

spec fn names(finding: Finding, original: Target) -> Bool {
  finding.name == original.name.value and finding.source == original.source
}

// A term's name is left out, since a finding also stands for its other spellings.
spec fn lists(finding: Finding, fault: Fault, paragraph: Int) -> Bool {
  finding.kind == fault.kind
    and (fault.kind is :term or finding.name == fault.name)
    and finding.paragraphs.has(paragraph)
}

spec fn has_only_faults(finding: Finding, notes: [Sent]) -> Bool {
  finding.paragraphs.size > 0 and every paragraph in finding.paragraphs {
    any sent in notes {
      sent.paragraph == paragraph
        and sent.note is :fault(fault)
        and lists(finding, fault, paragraph)
    }
  }
}

spec fn is_about(finding: Finding, target: Target) -> Bool {
  finding.kind == target.kind
    and finding.name == target.name.value
    and finding.annex == target.annex
    and target.paragraph is some(paragraph)
    and finding.paragraphs == [paragraph]
}

spec fn is_unused(target: Target, notes: [Sent], relies_on: Reliance) -> Bool {
  is_defined(target, notes)
    and not any used: Target { is_linked(used, notes) and reaches(used, target, relies_on) }
}

spec fn is_defined(target: Target, notes: [Sent]) -> Bool {
  any sent in notes { sent.note is :defines(found) and found == target }
}

spec fn is_linked(target: Target, notes: [Sent]) -> Bool {
  any sent in notes { sent.note is :link(found) and found == target }
}

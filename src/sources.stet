// Where terms get their meanings. This follows each pointer, such as `"Fee" has the meaning given
// in clause 2`, to the definition that the clause holds.
import ./definitions { Source }
import ./outline { Outline }
import ./protocol { Finding }
import ./references { Reference }
import ./reliance { Reliance }
import ./targets { Target }

pub type Sources {
  terms: Map<Target, Term> = Map(),
  pointers: Set<Pointer> = Set(),
  links: List<Target?> = [],  // what each pointer linked to when its part ended

  // For an annex's term that the body has too, the body's, so long as the annex only adds to it.
  bases: Map<Target, Target?> = Map(),

  // The clauses and annexes that hold each paragraph with a definition. There can be dozens for
  // one paragraph, so they're kept as positions in `places`.
  holders: Map<Int, List<Int>> = Map(),
  places: Set<Target> = Set(),
}

// `paragraphs` are those that define the term other than by a pointer.
type Term { stems: List<Text>, paragraphs: List<Int> = [] }

type Pointer { term: Target, stems: List<Text>, paragraph: Int, reference: Reference }

// A definition with these stems, in the clause or the annex at this position in `places`.
type Sought { stems: [Text], place: Int }

pub fn Sources.new() -> Sources { Sources {} }

pub fn Sources.pointer_count(self) -> Int { @pointers.size }

// In an annex, `inherited` is the body's term of the same name. `find_holders` returns the clauses
// and the annex that hold the paragraph.
pub fn Sources.add(
  edit self,
  term: Target,
  stems: [Text],
  source: Source,
  inherited: Target?,
  paragraph: Int,
  find_holders: fn() -> List<Target>,
) {
  if inherited is not none {
    edit base = @bases.get_or_insert(term, inherited)
    if source is not :addition { base = none }
  }

  if source is :pointer(reference) {
    @pointers.put(Pointer { term, stems, paragraph, reference })
    return
  }

  edit known = @terms.get_or_insert(term, Term { stems })
  if known.paragraphs.last() != paragraph { known.paragraphs.push(paragraph) }
  if @holders.has(paragraph) { return }

  holders = find_holders()
  @places.extend(holders)
  @holders[paragraph] = holders.filter_map(place => @places.position(place))
}

// Call this while `outline` is still in the part that's ending.
pub fn Sources.end_part(edit self, outline: Outline) {
  for at in @links.size..@pointers.size {
    @links.push(outline.find(@pointers.key_at(at).reference))
  }
}

// Returns a finding for each pointer that leads to no definition. `outline` is the whole
// contract's.
pub fn Sources.broken_pointers(self, outline: Outline) -> List<Finding> {
  var broken = List<Finding>()
  for at, destination in @destinations(outline) {
    if destination is none { broken.push(@pointers.key_at(at).finding()) }
  }

  broken
}

pub fn Sources.reliance(self, outline: Outline) -> Reliance {
  var relies_on: Reliance = Map()
  for term, base in @bases {
    if base is some(other) { relies_on[term] = [other] }
  }

  for at, destination in @destinations(outline) {
    if destination is some(other) {
      relies_on.get_or_insert(@pointers.key_at(at).term, []).push(other)
    }
  }

  relies_on
}

fn Pointer.finding(self) -> Finding {
  Finding { kind: :term, name: @term.name, annex: @term.annex, paragraphs: [@paragraph] }
}

// Returns, for each pointer, the term whose definition it leads to. One pass over the definitions
// serves them all, since a search for each would take quadratic time.
fn Sources.destinations(self, outline: Outline) -> List<Target?> {
  sought = List.filled_by(@pointers.size, at => @sought_by(at, outline))
  wanted = Set.of(sought)
  var found = Map<Sought, Target>()
  for target, term in @terms {
    for paragraph in term.paragraphs {
      for place in @holders[paragraph] {
        here = Sought { stems: term.stems, place }
        if wanted.has(here) { found[here] = target }
      }
    }
  }

  sought.map(each => found.get(try each))
}

// Returns none if the pointer has no link, or links to a place that holds no definitions.
fn Sources.sought_by(self, at: Int, outline: Outline) -> Sought? {
  Sought { stems: @pointers.key_at(at).stems, place: try @places.position(try @link(at, outline)) }
}

// As with its mark, only a reference that names an annex can find its target after its part ends.
fn Sources.link(self, at: Int, outline: Outline) -> Target? {
  reference = @pointers.key_at(at).reference
  is_open = at >= @links.size or reference is :annex(_) | :clause(_, :annex(_))
  if is_open { outline.find(reference) } else { @links[at] }
}

// Where terms get their meanings. This follows each pointer, such as `"Fee" has the meaning given
// in clause 2`, to the definition that the clause holds.
import ./definitions { Meaning }
import ./outline { Outline }
import ./protocol { Finding }
import ./references { Reference }
import ./reliance { Reliance, relies }
import ./targets { Target }

pub type Meanings {
  terms: Map<Target, Term> = Map(),
  pointers: Set<Pointer> = Set(),
  links: List<Target?> = [],  // what each pointer linked to when its part ended

  // For an annex's term that the body has too, the body's, so long as the annex only adds to it or
  // takes its meaning from the Agreement.
  bases: Map<Target, Target?> = Map(),

  // The clauses and annexes that hold each paragraph with a definition. There can be dozens for
  // one paragraph, so they're kept as positions in `places`.
  holders: Map<Int, List<Int>> = Map(),
  places: Set<Target> = Set(),
}

// `paragraphs` are those that define the term other than by a pointer.
type Term { stems: List<Text>, paragraphs: List<Int> = [] }

type Pointer { term: Target, stems: List<Text>, paragraph: Int, reference: Reference }

// A definition with these stems, in the clause or the annex at this position in `places`.
type Sought { stems: [Text], place: Int }

// `broken` has a finding for each pointer that leads to no definition.
pub data Followed { broken: List<Finding> = [], relies_on: Reliance = Map() }

pub fn Meanings.new() -> Meanings { Meanings {} }

pub fn Meanings.pointer_count(self) -> Int { @pointers.size }

// In an annex, `inherited` is the body's term of the same name. `find_holders` returns the clauses
// and the annex that hold the paragraph.
pub fn Meanings.add(
  edit self,
  term: Target,
  stems: [Text],
  meaning: Meaning,
  inherited: Target?,
  paragraph: Int,
  find_holders: fn() -> List<Target>,
) {
  if inherited is not none {
    edit base = @bases.get_or_insert(term, inherited)
    if meaning is not :addition | :agreement { base = none }
  }

  if meaning is :pointer(reference) {
    @pointers.put(Pointer { term, stems, paragraph, reference })
    return
  }

  edit record = @terms.get_or_insert(term, Term { stems })
  if record.paragraphs.last() != paragraph { record.paragraphs.push(paragraph) }
  if @holders.has(paragraph) { return }

  holders = find_holders()
  @places.extend(holders)
  @holders[paragraph] = holders.filter_map(place => @places.position(place))
}

// Call this while `outline` is still in the part that's ending.
pub fn Meanings.end_part(edit self, outline: Outline) {
  for at in @links.size..@pointers.size {
    @links.push(outline.find(@pointers.key_at(at).reference))
  }
}

// Follows every pointer. `outline` is the whole contract's.
pub fn Meanings.follow(self, outline: Outline) -> Followed {
  // Every pointer that leads to no definition is listed, and each of the others relies on its own.
  claim @has_followed(@pointers.size, outline, result)
  claim @lists_only_broken(outline, result.broken)

  // A term that only adds to the body's relies on that, and no term relies on anything else.
  claim @relies_on_bases(result.relies_on)
  claim @relies_on_no_more(outline, result.relies_on)

  var followed = Followed {}
  for term, base in @bases {
    if base is some(other) { followed.relies_on[term] = [other] }
  }

  for at, destination in @destinations(outline) {
    invariant @has_followed(at, outline, followed)
    invariant @lists_only_broken(outline, followed.broken)
    invariant @relies_on_bases(followed.relies_on)
    invariant @relies_on_no_more(outline, followed.relies_on)

    pointer = @pointers.key_at(at)
    match destination {
      some(other) => followed.relies_on.get_or_insert(pointer.term, []).push(other)
      none => followed.broken.push(pointer.finding())
    }
  }

  followed
}

fn Pointer.finding(self) -> Finding {
  Finding { kind: :term, name: @term.name.value, annex: @term.annex, paragraphs: [@paragraph] }
}

// Returns, for each pointer, the term whose definition it leads to. One pass over the definitions
// serves them all, since a search for each would take quadratic time.
fn Meanings.destinations(self, outline: Outline) -> List<Target?> {
  claim result.size == @pointers.size
  claim every at, destination in result {
    if destination is some(term) { @leads_to(at, outline, term) } else { @is_broken(at, outline) }
  }

  sought = List.filled_by(@pointers.size, at => @sought_by(at, outline))
  found = @find(Set.of(sought))
  sought.map(each => found.get(try each))
}

fn Meanings.find(self, wanted: Set<Sought?>) -> Map<Sought, Target> {
  claim every sought, target in result { @defines(target, sought) }
  claim every target, _ in @terms { @is_found(target, wanted, result) }

  var found = Map<Sought, Target>()
  for target, term in @terms {
    invariant every done, _ in @terms { _rest.has(done) or @is_found(done, wanted, found) }

    spec before = found
    for at, paragraph in term.paragraphs {
      invariant every sought, _ in before { found.has(sought) }
      invariant every done in term.paragraphs[..at] {
        @holders.get(done) is some(places) and are_found(term.stems, places, wanted, found)
      }

      spec so_far = found
      holders = @holders[paragraph]
      for count, place in holders {
        invariant every sought, _ in so_far { found.has(sought) }
        invariant are_found(term.stems, holders[..count], wanted, found)

        here = Sought { stems: term.stems, place }
        if wanted.has(here) { found[here] = target }
      }
    }
  }

  found
}

// Returns none if the pointer has no link, or links to a place that holds no definitions.
fn Meanings.sought_by(self, at: Int, outline: Outline) -> Sought? {
  Sought { stems: @pointers.key_at(at).stems, place: try @places.position(try @link(at, outline)) }
}

// As with its mark, only a reference that names an annex can find its target after its part ends.
fn Meanings.link(self, at: Int, outline: Outline) -> Target? {
  reference = @pointers.key_at(at).reference
  is_open = at >= @links.size or reference is :annex(_) | :clause(_, :annex(_))
  if is_open { outline.find(reference) } else { @links[at] }
}

// The pointer links to a clause or an annex that holds a definition of `target`, which has the
// pointer's stems and isn't itself a pointer.
spec fn Meanings.leads_to(self, at: Int, outline: Outline, target: Target) -> Bool {
  0 <= at < @pointers.size and @sought_by(at, outline) is some(sought) and @defines(target, sought)
}

spec fn Meanings.defines(self, target: Target, sought: Sought) -> Bool {
  @terms.get(target) is some(term)
    and term.stems == sought.stems
    and any paragraph in term.paragraphs {
      @holders.get(paragraph) is some(places) and places.has(sought.place)
    }
}

spec fn Meanings.is_broken(self, at: Int, outline: Outline) -> Bool {
  not any target: Target { @leads_to(at, outline, target) }
}

spec fn Meanings.has_followed(self, count: Int, outline: Outline, followed: Followed) -> Bool {
  every at in 0..min(count, @pointers.size) {
    if @is_broken(at, outline) {
      followed.broken.has(@pointers.key_at(at).finding())
    } else {
      any target: Target {
        @leads_to(at, outline, target)
          and relies(@pointers.key_at(at).term, target, followed.relies_on)
      }
    }
  }
}

spec fn Meanings.lists_only_broken(self, outline: Outline, findings: [Finding]) -> Bool {
  every finding in findings {
    any at in 0..@pointers.size {
      @is_broken(at, outline) and finding == @pointers.key_at(at).finding()
    }
  }
}

spec fn Meanings.relies_on_bases(self, relies_on: Reliance) -> Bool {
  every term, base in @bases {
    if base is some(other) { relies(term, other, relies_on) }
  }
}

spec fn Meanings.relies_on_no_more(self, outline: Outline, relies_on: Reliance) -> Bool {
  every term, others in relies_on {
    every other in others {
      @bases.get(term) is some(base) and base == other or any at in 0..@pointers.size {
        @pointers.key_at(at).term == term and @leads_to(at, outline, other)
      }
    }
  }
}

spec fn Meanings.is_found(
  self,
  target: Target,
  wanted: Set<Sought?>,
  found: Map<Sought, Target>,
) -> Bool {
  every sought: Sought {
    if wanted.has(sought) and @defines(target, sought) { found.has(sought) }
  }
}

spec fn are_found(
  stems: [Text],
  places: [Int],
  wanted: Set<Sought?>,
  found: Map<Sought, Target>,
) -> Bool {
  every sought: Sought {
    if wanted.has(sought) and sought.stems == stems and places.has(sought.place) {
      found.has(sought)
    }
  }
}

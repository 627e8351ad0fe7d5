// The clauses and annexes that have arrived so far.
import ./numbering { Numbering }
import ./references { Reference, Within }
import ./targets { Target }

pub type Outline {
  pub readonly annex: Text? = none,       // the current part, or none in the body
  own: Map<Text, Target> = Map(),         // the current part's clauses
  named: Map<Reference, Target> = Map(),  // by the references that mean the same in every part
}
  claim every number, target in @own { is_clause(target, number) and target.annex == @annex }
  claim every reference, target in @named { is_named_by(target, reference) }

pub fn Outline.new() -> Outline { Outline {} }

// Returns a reference's target if nothing that comes later could take its place.
pub fn Outline.find_certain(self, reference: Reference) -> read Target? {
  if reference is :clause(number, :nearest | :this_part) {
    @own.get(number)
  } else {
    @named.get(reference)
  }
}

// Returns a reference's target, supposing that the current part ends here.
pub fn Outline.find(self, reference: Reference) -> read Target? {
  // It has the number or the name that's cited, and is in the part that's cited.
  claim if result is some(target) {
    match reference {
      :clause(number, :nearest) =>
        is_clause(target, number) and (target.annex is none or target.annex == @annex)
      :clause(number, :this_part) => is_clause(target, number) and target.annex == @annex
      else => is_named_by(target, reference)
    }
  }

  // A plain "clause 2" is the part's own if it has one, and otherwise the body's.
  claim if reference is :clause(number, :nearest) {
    result
      == (@find_certain(:clause(number, :this_part)) else @find_certain(:clause(number, :body)))
  }

  if @find_certain(reference) is some(target) { return target }
  if reference is :clause(number, :nearest) { @named.get(:clause(number, :body)) } else { none }
}

pub fn Outline.start_annex(edit self, name: Str) {
  @annex = name
  @own = Map()
}

// Returns what references will link to, which is the first annex of this name.
pub fn Outline.add_annex(edit self, name: Str, paragraph: Int) -> Target {
  claim @keeps_links_of(old self)

  @named.get_or_insert(:annex(name), Target {
    kind: :annex,
    name: Frozen.of(name),
    annex: none,
    paragraph,
  })
}

// Returns what references will link to, which is the part's first clause of this number.
pub fn Outline.add_clause(edit self, number: Str, paragraph: Int) -> Target {
  claim @keeps_links_of(old self) and is_clause(result, number)

  // It can now be found from this part, and from others by this part's name.
  claim @find_certain(:clause(number, :nearest)) == result
  claim @find_certain(:clause(number, if @annex is some(name) { :annex(name) } else { :body }))
    is not none

  first = @own.get_or_insert(number, Target {
    kind: :clause,
    name: Frozen.of(number),
    annex: @annex,
    paragraph,
  })

  _ = @named.get_or_insert(:clause(number, @part()), first)
  first
}

// Returns every way to refer to a clause of the current part.
pub fn Outline.references_to(self, number: Str) -> List<Reference> {
  [:clause(number, :nearest), :clause(number, :this_part), :clause(number, @part())]
}

// Returns the clause at a position in the current part, and the clauses and the annex that it's in.
pub fn Outline.around(self, position: Numbering) -> List<Target> {
  number = position.number()
  var numbers: List<Text> = [number]
  for at, byte in number.bytes {
    if byte is '.' | '(' { numbers.push(number[..at]) }
  }

  if position.article() is some(article) { numbers.push(article) }
  var places: List<Target> = numbers.filter_map(each => @own.get(each))
  if @annex is some(name) and @named.get(:annex(name)) is some(annex) { places.push(annex) }
  places
}

fn Outline.part(self) -> Within {
  if @annex is some(name) { :annex(name) } else { :body }
}

// Returns 4 and 4.2 for 4.2.1. They exist once it does, even if they have no paragraphs of their
// own.
pub fn enclosing_clauses(number: Str) -> List<Text> {
  var enclosing = List<Text>()
  for at, byte in number.bytes {
    if byte == '.' { enclosing.push(number[..at]) }
  }

  enclosing
}

// Whatever was certain earlier still has the same target.
pub spec fn Outline.keeps_links_of(self, earlier: Outline) -> Bool {
  @annex == earlier.annex and every reference: Reference {
    if earlier.find_certain(reference) is some(target) { @find_certain(reference) == target }
  }
}

spec fn is_clause(target: Target, number: Str) -> Bool {
  target.kind is :clause and target.name.value == number
}

spec fn is_named_by(target: Target, reference: Reference) -> Bool {
  match reference {
    :annex(name) => target.kind is :annex and target.name.value == name
    :clause(number, :body) => is_clause(target, number) and target.annex is none
    :clause(number, :annex(name)) => is_clause(target, number) and target.annex == name
    :clause(_, :nearest | :this_part) => false
  }
}

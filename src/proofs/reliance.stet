part of reliance

spec fn is_followed(term: Target, found: Set<Target>, relies_on: Reliance) -> Bool {
  every other: Target {
    if relies(term, other, relies_on) { found.has(other) }
  }
}

proof fn need_passes_on(term: Target, other: Target, linked: Set<Target>, relies_on: Reliance) {
  require is_needed(term, linked, relies_on), relies(term, other, relies_on)
  claim is_needed(other, linked, relies_on)

  reaches_by(term, other, relies_on, Steps { count: 1 })
  prove every first: Target {
    every steps: Steps {
      if reaches_in(first, term, relies_on, steps.count) { reaches(first, other, relies_on) }
    }
  } by {
    reaches_by(first, other, relies_on, Steps { count: max(steps.count, 0) + 1 })
  }
}

proof fn reaches_by(first: Target, last: Target, relies_on: Reliance, steps: Steps) {
  claim if reaches_in(first, last, relies_on, steps.count) { reaches(first, last, relies_on) }
}

proof fn nothing_else_is_needed(found: Set<Target>, linked: Set<Target>, relies_on: Reliance) {
  require every target in linked { found.has(target) }
  require every target in found { is_followed(target, found, relies_on) }
  claim every target: Target {
    if is_needed(target, linked, relies_on) { found.has(target) }
  }

  prove every steps: Steps { stays_in(found, relies_on, steps.count) } by {
    never_leaves(found, relies_on, steps.count)
  }
}

spec fn stays_in(found: Set<Target>, relies_on: Reliance, steps: Int) -> Bool {
  every first: Target {
    every last: Target {
      if found.has(first) and reaches_in(first, last, relies_on, steps) { found.has(last) }
    }
  }
}

proof fn never_leaves(found: Set<Target>, relies_on: Reliance, steps: Int) {
  require every target in found { is_followed(target, found, relies_on) }
  claim stays_in(found, relies_on, steps)

  if steps > 0 { never_leaves(found, relies_on, steps - 1) }
}

// Which terms are needed, though nothing links to them, because a used term relies on them.
part proofs/reliance

import ./targets { Target }

// The terms that each term relies on.
pub type Reliance = Map<Target, List<Target>>

// Returns what's linked, what that relies on, and so on.
pub fn needed(linked: Set<Target>, relies_on: Reliance) -> Set<Target> {
  claim every target: Target { result.has(target) == is_needed(target, linked, relies_on) }

  var found = copy linked, waiting = linked.keys()
  while waiting.pop() is some(term) {
    invariant every target in linked { found.has(target) }
    invariant every target in found { is_needed(target, linked, relies_on) }
    invariant every target in waiting { found.has(target) }
    invariant every target in found { waiting.has(target) or is_followed(target, found, relies_on) }

    others = relies_on.get(term) else continue
    for at, other in others {
      invariant found.has(term) and every target in linked { found.has(target) }
      invariant every target in found { is_needed(target, linked, relies_on) }
      invariant every target in waiting { found.has(target) }
      invariant every done in others[..at] { found.has(done) }
      invariant every target in found {
        target == term or waiting.has(target) or is_followed(target, found, relies_on)
      }

      proof need_passes_on(term, other, linked, relies_on)
      if found.add(other) { waiting.push(other) }
    }
  }

  proof nothing_else_is_needed(found, linked, relies_on)
  found
}

pub spec fn relies(term: Target, other: Target, relies_on: Reliance) -> Bool {
  relies_on.get(term) is some(others) and others.has(other)
}

spec data Steps { count: Int }

// `last` is `first`, or a term that it relies on, or one that that relies on, and so on.
pub spec fn reaches(first: Target, last: Target, relies_on: Reliance) -> Bool {
  first == last or any steps: Steps { reaches_in(first, last, relies_on, steps.count) }
}

spec fn reaches_in(first: Target, last: Target, relies_on: Reliance, steps: Int) -> Bool {
  if steps <= 0 { return first == last }
  any term: Target {
    relies(term, last, relies_on) and reaches_in(first, term, relies_on, steps - 1)
  }
}

pub spec fn is_needed(target: Target, linked: Set<Target>, relies_on: Reliance) -> Bool {
  any first: Target { linked.has(first) and reaches(first, target, relies_on) }
}

// Which terms are needed, though nothing links to them, because a used term relies on them.
import ./targets { Target }

// The terms that each term relies on.
pub type Reliance = Map<Target, List<Target>>

// Returns what's linked, what that relies on, and so on.
pub fn needed(linked: Set<Target>, relies_on: Reliance) -> Set<Target> {
  var found = copy linked, done = 0
  while done < found.size {
    if relies_on.get(found.key_at(done)) is some(others) { found.extend(others) }
    done += 1
  }

  found
}

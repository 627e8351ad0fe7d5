import ./reading { names_in, tokens_of }
import ./references

test "a list has a reference for each number" {
  expect names_in("clauses 1, 2.1 to 2.4, and 5") == "1, 2.1, 2.4, 5"
  expect names_in("clause 4.2(a)(i) or (b)") == "4.2(a)(i), 4.2(b)"
  expect names_in("clauses 1 (Fees) and 2 (Limits of Use) of Annex B")
    == "1 of Annex B, 2 of Annex B"
  expect names_in("Annexes A, B and C") == "Annex A, Annex B, Annex C"
  expect names_in("Schedules 1–3") == "Schedule 1, Schedule 3"
}

test "a quantity isn't a reference" {
  expect names_in("clause 4 and " + each("30 days", "30 of the units", "5 in all", "I, too")) == "4"
  expect names_in("clauses 4 and 5, 30 days") == "4, 5"
  expect names_in("Annex 1 and 2 copies") == "Annex 1"
  expect names_in("schedule 3 meetings") is none
}

fn label_of(letter: Int) -> Str { "abcdefghijklmnopqrstuvwxyz"[letter..letter + 1] }

test "a list that goes on with any later letter stays at its level" {
  for first in 0..26 {
    from = label_of(first)
    expect names_in("clause 4({from})(i) or (ii)") == "4({from})(i), 4({from})(ii)"
    for second in first + 1..26 {
      to = label_of(second)
      expect names_in("clauses 4({from}) to ({to})") == "4({from}), 4({to})"
    }
  }
}

test "a bare label finds any item that its list has reached" {
  var position = Numbering()
  position.start_clause("4")
  current = each(0..26)
  for letter in 0..=current { position.start_item(label_of(letter), is_introduced: false) }
  for letter in 0..=current {
    expect number_cited("paragraph ({label_of(letter)})", position) == "4({label_of(letter)})"
  }

  for numeral in ["i", "ii"] { position.start_item(numeral, is_introduced: true) }
  expect number_cited("paragraph (i) above", position) == "4({label_of(current)})(i)"
}

fn number_cited(text: Str, position: Numbering) -> Text? {
  (try references.read(tokens_of(text), 0, position)).cited[0].reference.name()
}

import ./phrases { Word }

type Letter = a | b | c
type Letters = List<Letter> where 1 <= it.size <= 8
type Name = List<Letter> where 1 <= it.size <= 3

type Step = settle(Letters) | know(Name, has_source: Bool)

fn stems_of(letters: [Letter]) -> List<Text> { letters.map(letter => "{letter.name}") }

fn phrase_of(stems: [Text]) -> Phrase {
  Phrase {
    start: 0,
    end: 0,
    words: stems.map(_ => Word { start: 0, end: 0, role: :required }),
    stems,
  }
}

// For each word, the term that covers it and what that links to.
fn links(glossary: Glossary, stems: [Text]) -> List<Text> {
  glossary.cover(stems).map(chosen => {
    run = chosen else return ""
    "{run} {glossary.find(stems[run.start..run.end])?.kind else panic("a cover only has terms")}"
  })
}

test "a name is too late just if matching the phrases again would change one" (
  defined: List<Name>,
  steps: List<Step>,
) {
  crowd = each(1, 3, 32)
  var ended = Ended(), glossary = Glossary(), settled = List<List<Text>>()
  for name in defined { _ = glossary.define(stems_of(name), "term", 1) }
  for mark, step in steps {
    match step {
      :settle(letters) => {
        ended.add(mark, phrase_of(stems_of(letters)), glossary)
        settled.push(stems_of(letters))
      }
      :know(name, has_source) => {
        var with_it = copy glossary
        with_it.add_known(
          stems_of(name),
          "name",
          if has_source { Frozen.of<Text>("Lease") } else { none },
        )
        changes = settled.any(stems => links(with_it, stems) != links(glossary, stems))
        expect ended.is_too_late_for(stems_of(name), has_source, crowd) == changes
        if not changes { glossary = with_it }
      }
    }
  }
}

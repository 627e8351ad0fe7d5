fn key(words: Str) -> List<Text> { words.words().map(word => "{word}") }

// Returns the terms that are chosen in a phrase.
fn chosen(terms: [Str], phrase: Str) -> Text {
  var glossary = Glossary()
  for term in terms { _ = glossary.define(key(term), term, 1) }
  var runs = glossary.cover(key(phrase)).filter_map(run => run)
  runs.dedup()
  runs.map(run => key(phrase)[run.start..run.end].join(" ")).join("|")
}

expect chosen([], "A") == ""
expect chosen(["A", "A B", "B"], "A B X B A") == "A B|B|A"
expect chosen(["A", "A B", "B C D"], "A B C D") == "A|B C D"
expect chosen(["B C", "A B"], "A B C") == "A B"
expect chosen(["A", "A B C"], "A B") == "A"

test "an annex's definition hides the body's until the next annex" {
  var glossary = Glossary()
  _ = glossary.define(key("Fee"), "Fee", 1)
  expect glossary.define(key("Fee"), "Fee", 2).paragraph == 1

  glossary.start_annex("Annex A")
  _ = glossary.define(key("Fee"), "Fee", 3)
  _ = glossary.define(key("Site"), "Site", 4)
  expect glossary.find(key("Fee"))?.paragraph == 3

  glossary.start_annex(each("Annex A", "Annex B"))
  expect glossary.find(key("Fee"))?.paragraph == 1
  expect glossary.find(key("Site")) is none
}

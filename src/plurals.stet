// Makes an English noun and its plural compare equal.
import unicode

// Returns a key that a word shares with its plural. It needn't be a word itself: "Party" and
// "Parties" both give "Parti".
pub fn stem(word: Str) -> Text {
  if word.is_ascii() { return regular_stem(singular_of_irregular(word)) }
  regular_stem(singular_of_irregular(unicode.nfc(word.replace("\u{ad}", ""))))
}

table irregular_singular(plural: Str) -> Str? {
  "addenda"    => "addendum"
  "analyses"   => "analysis"
  "appendices" => "appendix"
  "crises"     => "crisis"
  "criteria"   => "criterion"
  "feet"       => "foot"
  "formulae"   => "formula"
  "halves"     => "half"
  "indices"    => "index"
  "lives"      => "life"
  "matrices"   => "matrix"
  "media"      => "medium"
  "memoranda"  => "memorandum"
  "shelves"    => "shelf"
  else         => none
}

// These also end compounds, such as "Grandchildren". "Specimen" looks like one, so "Specimens" has
// to change with it.
const irregular_endings: [(Str, Str)] = [
  ("children", "child"),
  ("people", "person"),
  ("men", "man"),
  ("mens", "man"),
]

fn singular_of_irregular(word: Str) -> Text {
  lower = word.lower_ascii()
  if irregular_singular(lower) is some(singular) { return replace_ending(word, lower, singular) }
  for (plural, singular) in irregular_endings {
    if lower.ends_with(plural) { return replace_ending(word, plural, singular) }
  }

  word
}

// The two endings start with the same letter, which keeps its case.
fn replace_ending(word: Str, plural: Str, singular: Str) -> Text {
  word[..word.size - plural.size + 1] + singular[1..]
}

// Spelling can't tell "Bonus-es" from "Clause-s", or "Part-ies" from "Cookie-s". So this removes
// whatever might belong to a plural's ending, from singulars too.
fn regular_stem(word: Str) -> Text {
  var rest = without_final_s(word)
  if ["se", "xe", "ze", "che", "she", "oe", "ie"].any(ending => rest.ends_with(ending)) {
    rest = without_final_s(rest.trim_suffix("e"))
  }

  if rest.strip_suffix("y") is some(start) { start + "i" } else { rest }
}

fn without_final_s(word: Str) -> Str {
  if word.ends_with("ss") { word } else { word.trim_suffix("s") }
}

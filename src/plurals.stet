// Makes an English noun and its plural compare equal.
import unicode

// Returns a key that a word shares with its plural. It needn't be a word itself: "Party" and
// "Parties" both give "Parti".
pub fn stem(word: Str) -> Text {
  if word.is_ascii() { return stem_in_any_case(word) }
  stem_in_any_case(unicode.nfc(word.replace("\u{ad}", "")))
}

fn stem_in_any_case(word: Str) -> Text {
  capitals = word.trim_suffix("s")  // as in "SLAs"
  if capitals.chars.any(unicode.is_lower) { noun_stem(word) } else { capital_stem(capitals) }
}

// "PARTIES" is a plural, while abbreviations such as "POS", "HTTPS" and "HSE" keep their endings.
fn capital_stem(word: Str) -> Text {
  if not word.bytes.any(byte => "AEIOU".has(byte)) { return word }
  found = noun_stem(word.lower_ascii()).upper_ascii()
  if found.size >= 3 { return found }
  if word.size > 3 { word.trim_suffix("S") } else { word }
}

fn noun_stem(word: Str) -> Text { regular_stem(singular_of_irregular(word)) }

table irregular_singular(plural: Str) -> Str? {
  "addenda"    => "addendum"
  "analyses"   => "analysis"
  "appendices" => "appendix"
  "calves"     => "calf"
  "consortia"  => "consortium"
  "crises"     => "crisis"
  "criteria"   => "criterion"
  "curricula"  => "curriculum"
  "feet"       => "foot"
  "formulae"   => "formula"
  "halves"     => "half"
  "indices"    => "index"
  "lives"      => "life"
  "matrices"   => "matrix"
  "media"      => "medium"
  "memoranda"  => "memorandum"
  "quizzes"    => "quiz"
  "shelves"    => "shelf"
  "synopses"   => "synopsis"
  else         => none
}

// These also end compounds, such as "Grandchildren". "Specimen" looks like one, so "Specimens" has
// to change with it.
const irregular_endings: [(Str, Str)] = [
  ("children", "child"),
  ("gnoses", "gnosis"),
  ("knives", "knife"),
  ("people", "person"),
  ("theses", "thesis"),
  ("wives", "wife"),
  ("men", "man"),
  ("mens", "man"),
]

fn singular_of_irregular(word: Str) -> Text {
  lower = word.lower_ascii()
  if irregular_singular(lower) is some(singular) { return replace_ending(word, lower, singular) }
  for (plural, singular) in irregular_endings {
    if lower.ends_with(plural) { return replace_ending(word, plural, singular) }
  }

  word
}

// The two endings start with the same letter, which keeps its case.
fn replace_ending(word: Str, plural: Str, singular: Str) -> Text {
  word[..word.size - plural.size + 1] + singular[1..]
}

// Without their "se", these would share a stem with other words, as "Use" would with "Us".
const keeps_se: [Str] = [
  "browse", "cleanse", "corpse", "diverse", "dose", "lapse", "parse", "please", "prose", "tense",
  "use",
]

// Spelling can't tell "Bonus-es" from "Clause-s", or "Part-ies" from "Cookie-s". So this removes
// whatever might belong to a plural's ending, from singulars too.
fn regular_stem(word: Str) -> Text {
  var rest = without_final_s(word)
  if keeps_se.any(kept => rest.equals_no_case_ascii(kept)) { return rest }
  if ["se", "xe", "ze", "che", "she", "oe", "ie"].any(ending => rest.ends_with(ending)) {
    rest = without_final_s(rest.trim_suffix("e"))
  }

  if rest.strip_suffix("y") is some(start) { start + "i" } else { rest }
}

fn without_final_s(word: Str) -> Str {
  if word.ends_with("ss") { word } else { word.trim_suffix("s") }
}

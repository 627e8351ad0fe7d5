// Finds the quoted names that a paragraph defines, as in `"Fee" means …` and
// `Kask OÜ (the "Supplier")`.
import ./dashes
import ./numbering { Numbering }
import ./phrases
import ./pointers
import ./quotations { closing_quote, name_end }
import ./references { Reference, has_citation }
import ./tokens { Token, compound_end, has_any_at, has_any_before, is_one_of }

// The name is the tokens from `start` up to `end`, without its quotation marks.
pub data Definition { start: Int, end: Int, form: Form, source: Source = :own }

// A `supporting` definition points to another or adds to it, so the two aren't repeats.
pub type Form = full | supporting

// Where a definition's meaning comes from. One that "includes" something is an `addition`, and
// `agreement` is for one that "has the meaning given in this Agreement", or "is defined in" it.
pub type Source = own | addition | agreement | pointer(Reference)

// What may come just before a name that's defined in brackets.
const naming_words: [Str] = [
  "(", ",", "a", "an", "collectively", "each", "individually", "jointly", "the", "this", "together",
]

// After one of these, a name is only mentioned, as in `(including the "Fee")`.
const asides: [Str] = ["including", "such as", "other than", "not limited to", "without limitation"]

// So it is after these, but only in brackets.
const citing_words: [Str] = [
  "by", "click", "e . g .", "example", "except", "excluding", "from", "in", "of", "see", "through",
  "under", "using", "via", "with", "within",
]

const articles: [Str] = ["a", "an", "the"]

// One of these is its sentence's verb, so a "means" near it is a noun.
const other_verbs: [Str] = ["are", "can", "include", "is", "may", "must", "shall", "should", "will"]

// `tokens` are the paragraph's, after its number, which is `position`.
pub fn find(tokens: [Token], position: Numbering) -> List<Definition> {
  var found = List<Definition>(), at = 0, open_brackets = 0
  var unquoted_start: Int? = none  // after the latest "hereinafter" in these brackets
  var joint_name_end: Int? = none  // of the latest name that was given "jointly" or "separately"
  var mentions_end = 0             // of the latest list of names that are only mentioned
  if unquoted_name_end(tokens) is some(end) {
    found.push(Definition { start: 0, end, form: :full })
    at = end
  }

  while at < tokens.size {
    (names, end) = read_names(tokens, at)
    if names.is_empty() {
      if open_brackets > 0 {
        unquoted_start = skip_hereinafter(tokens, at) else unquoted_start
      }

      if tokens[at].text == ")"
          and unquoted_start.take() is some(start)
          and is_term(tokens[start..at]) {
        found.push(Definition { start, end: at, form: :full })
      }

      if tokens[at].text == "(" { open_brackets += 1 }
      if tokens[at].text == ")" and open_brackets > 0 { open_brackets -= 1 }
      at += 1
      continue
    }

    if is_mentioned(tokens, at, open_brackets > 0) {
      mentions_end = max(end, joined_names_end(tokens, at, open_brackets > 0))
    }

    is_list_entry = at == 0 and continues_list_entry(tokens[end..])
    is_joint = is_named_jointly(tokens, at, joint_name_end)
    if is_joint { joint_name_end = end }
    is_qualified = qualifier_end(tokens, end) is some(verb) and is_meaning_verb(tokens, verb)
    is_named = at >= mentions_end
      and (is_being_named(tokens, at, open_brackets > 0)
        or is_list_entry
        or is_joint
        or is_qualified)
    if read_predicate(tokens, end, is_named, position) is some((form, source)) {
      for (from, to) in names {
        found.push(Definition { start: from, end: to, form, source })
      }
    }

    at = end
  }

  found
}

// Some contracts put a term in bold and not in quotation marks, which leaves `Charges means …`.
fn unquoted_name_end(tokens: [Token]) -> Int? {
  end = try find_meaning_verb(tokens)
  if tokens[end].text == "means" and phrases.stems_of_term(tokens[..end]) is not none {
    end
  } else {
    none
  }
}

// Reads "hereinafter the" or "hereinafter referred to as the", and returns where a name would
// start.
fn skip_hereinafter(tokens: [Token], start: Int) -> Int? {
  if not is_one_of(tokens, start, ["hereinafter"]) { return none }
  if is_one_of(tokens, start - 1, ["as"]) { return none }  // "(AS HEREINAFTER DEFINED)"

  var at = start + 1
  if has_any_at(tokens, at, ["referred to as"]) { at += 3 }
  if is_one_of(tokens, at, dashes.or_colon_or_comma) { at += 1 }
  has_article = is_one_of(tokens, at, articles) and tokens[at].text != "A"  // "A Shares"
  if has_article { at + 1 } else { at }
}

fn is_term(tokens: [Token]) -> Bool {
  phrases.stems_of_term(tokens) is not none and not has_citation(tokens)
}

// Finds the first sentence's first "means" or "shall mean", unless that's a noun.
fn find_meaning_verb(tokens: [Token]) -> Int? {
  for at, token in tokens {
    if token.ends_sentence() { break }
    if token.text == "means" or token.text == "shall" and is_one_of(tokens, at + 1, ["mean"]) {
      return if is_meaning_verb(tokens, at) { at } else { none }
    }
  }

  none
}

// Recognizes "shall mean", and any "means" that isn't a noun, as in "by electronic means".
fn is_meaning_verb(tokens: [Token], at: Int) -> Bool {
  is_noun =
    tokens.get(at + 1) is some(next) and (next.text is "of" | "." or other_verbs.has(next.text))
  is_one_of(tokens, at, ["means"]) and not is_noun or has_any_at(tokens, at, ["shall mean"])
}

// Reads ", in relation to support," or "for this Annex". `start` is where the names end.
fn qualifier_end(tokens: [Token], start: Int) -> Int? {
  if has_any_at(tokens, start, ["for this", "in this"]) and start + 2 < tokens.size {
    return compound_end(tokens, start + 2)
  }

  // The first comma may be inside the quotation marks.
  if not is_one_of(tokens, start, [","]) and tokens[start - 2].text != "," { return none }
  var open_brackets = 0
  for at in start..tokens.size {
    if tokens[at].text == "(" { open_brackets += 1 }
    if tokens[at].text == ")" { open_brackets -= 1 }
    if open_brackets < 0 or tokens[at].ends_sentence() { break }
    if tokens[at].text == "," and at > start { return at + 1 }
  }

  none
}

// Whether this can follow the name in a list of definitions, as in `"Fee": …` and
// `"Affiliate", in relation to a Party, means …`.
fn continues_list_entry(rest: [Token]) -> Bool {
  is_one_of(rest, 0, dashes.or_colon)
    or not is_one_of(rest, 0, other_verbs) and find_meaning_verb(rest) is not none
}

// Reads a list such as `"Fee", "Charge" or "Price"`. Returns where each name is, and where the list
// ends.
fn read_names(tokens: [Token], start: Int) -> (List<(Int, Int)>, Int) {
  var names = List<(Int, Int)>(), end = start, at = start
  while closing_quote(tokens, at) is some(closing) {
    names.push((at + 1, name_end(tokens, closing)))
    end = closing + 1
    at = end
    if is_one_of(tokens, at, [","]) { at += 1 }
    if is_one_of(tokens, at, ["and", "or"]) { at += 1 }
  }

  (names, end)
}

// Tells `"Fee" means …` from a clause's caption and its verb, as in `"Payment" includes …`.
pub fn starts_with_meaning(tokens: [Token]) -> Bool {
  (names, end) = read_names(tokens, 0)
  not names.is_empty() and read_verb(tokens, end) is some((:means | :has_meaning, _))
}

table Verb      | form: Form  | wordings: [Str] {
  means         | :full       | ["means", "mean"]
  refers_to     | :full       | ["refers to", "refer to"]
  is_defined_as | :full       | ["is defined as", "be defined as"]
  has_meaning   | :supporting | meaning_wordings
  is_defined_in | :supporting | ["is defined in"]
  includes      | :supporting | ["includes", "include"]
}

const meaning_wordings: [Str] = [
  "has the meaning",
  "have the meaning",
  "have the meanings",
  "has the same meaning",
  "have the same meaning",
]

// Returns the verb at `start`, and where it ends.
fn read_verb(tokens: [Token], start: Int) -> (Verb, Int)? {
  at = if is_one_of(tokens, start, ["shall", "will", "each"]) { start + 1 } else { start }
  for verb in Verb.all {
    for wording in verb.wordings {
      if has_any_at(tokens, at, [wording]) { return (verb, at + wording.words().count()) }
    }
  }

  none
}

// Reads what follows a list of names, and returns none if they aren't defined. Only a verb that
// comes straight after them defines them by itself. After a mark, they have to be `is_named`.
fn read_predicate(
  tokens: [Token],
  names_end: Int,
  is_named: Bool,
  position: Numbering,
) -> (Form, Source)? {
  has_mark = is_one_of(tokens, names_end, dashes.or_colon_or_comma)
  if has_mark and not is_named { return none }
  (verb, end) = read_verb(tokens, if has_mark { names_end + 1 } else { names_end }) else {
    return if is_named { (:full, :own) } else { none }
  }

  // After a comma the verb still says where the meaning is, but a second definition is a repeat.
  form: Form = if is_one_of(tokens, names_end, [","]) { :full } else { verb.form }
  (form, source_after(tokens, verb, end, position) else :own)
}

fn source_after(tokens: [Token], verb: Verb, verb_end: Int, position: Numbering) -> Source? {
  match verb {
    :means | :refers_to | :is_defined_as => none
    :includes => :addition
    :is_defined_in => pointers.read_destination(tokens, verb_end, position)
    :has_meaning =>
      pointers.read_destination(tokens, try pointers.pointing_words_end(tokens, verb_end), position)
  }
}

// Outside brackets a comma may lead into a definition, as in `Without limitation, "Fee" …`.
fn is_mentioned(tokens: [Token], at: Int, is_in_brackets: Bool) -> Bool {
  var end = if is_one_of(tokens, at - 1, articles) { at - 1 } else { at }
  if is_in_brackets and is_one_of(tokens, end - 1, dashes.or_colon_or_comma) { end -= 1 }
  has_any_before(tokens, end, asides)
    or is_in_brackets and has_any_before(tokens, end, citing_words)
}

// Reads `"Tax", the "Toll" or the "Fee"`. A name that has only a comma isn't joined, so
// `(such as the "Tax", the "Fee")` still defines its last.
fn joined_names_end(tokens: [Token], start: Int, is_in_brackets: Bool) -> Int {
  var end = start, at = start, has_had_conjunction = false
  while closing_quote(tokens, at) is some(closing) {
    at = closing + 1
    if has_had_conjunction { end = at }
    if is_in_brackets and is_one_of(tokens, at, [","]) { at += 1 }
    if is_one_of(tokens, at, ["and", "or"]) {
      has_had_conjunction = true
      at += if has_any_at(tokens, at, ["and / or"]) { 3 } else { 1 }
    } else if has_had_conjunction {
      break
    }

    if is_one_of(tokens, at, articles) { at += 1 }
  }

  end
}

// Looks at the words before a quotation, which tell `(the "Goods")` from `(marked "Fragile")`.
fn is_being_named(tokens: [Token], at: Int, is_in_brackets: Bool) -> Bool {
  has_article = is_one_of(tokens, at - 1, articles)
  var end = if has_article { at - 1 } else { at }
  if is_one_of(tokens, end - 1, dashes.or_colon_or_comma)
      and (is_in_brackets or is_one_of(tokens, end - 2, ["hereinafter", "as"])) {
    end -= 1
  }

  is_one_of(tokens, end - 1, [
    "hereinafter", "hereafter", "collectively", "individually", "together",
  ])
    or has_article and is_one_of(tokens, end - 1, ["each"])
    or has_any_at(tokens, end - 3, ["referred to as"])
    or has_any_at(tokens, end - 2, [
      "hereinafter called", "herein as", "collectively as", "individually as", "jointly as",
      "together as",
    ])
    or is_in_brackets and is_one_of(tokens, at - 1, naming_words)
}

// Recognizes either name in `hereinafter jointly the "Parties" or separately a "Party"`. For the
// second, `previous_end` is where the first ends.
fn is_named_jointly(tokens: [Token], at: Int, previous_end: Int?) -> Bool {
  var end = if is_one_of(tokens, at - 1, articles) { at - 1 } else { at }
  if is_one_of(tokens, end - 1, dashes.or_colon_or_comma) { end -= 1 }
  if not is_one_of(tokens, end - 1, ["jointly", "separately"]) { return false }
  if is_one_of(tokens, end - 2, ["hereinafter"]) { return true }
  is_one_of(tokens, end - 2, ["and", "or"])
    and previous_end == end - if is_one_of(tokens, end - 3, [","]) { 3 } else { 2 }
}

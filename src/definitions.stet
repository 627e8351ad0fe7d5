// Finds the quoted names that a paragraph defines, as in `"Fee" means …` and
// `Kask OÜ (the "Supplier")`.
import ./dashes
import ./lead_ins
import ./numbering { Numbering }
import ./phrases
import ./pointers
import ./quotations { Quoted, name_end }
import ./references { Reference, has_citation }
import ./tokens { Token, compound_end, has_any_at, is_one_of }

// The name is the tokens from `start` up to `end`, without its quotation marks.
pub data Definition { start: Int, end: Int, form: Form, meaning: Meaning = :own }

// A `supporting` definition points to another or adds to it, so the two aren't repeats.
pub type Form = full | supporting

// Where a definition's meaning comes from. One that "includes" something is an `addition`, and
// `agreement` is for one that "has the meaning given in this Agreement", or "is defined in" it.
pub type Meaning = own | addition | agreement | pointer(Reference)

// One of these is its sentence's verb, so a "means" near it is a noun.
const other_verbs: [Str] = ["are", "can", "include", "is", "may", "must", "shall", "should", "will"]

// `tokens` are the paragraph's, after its number, which is `position`.
pub fn find(tokens: [Token], position: Numbering) -> List<Definition> {
  var found = List<Definition>(), at = 0, open_brackets = 0
  if opening_term(tokens) is some(definition) {
    found.push(definition)
    at = definition.end
  }

  while at < tokens.size {
    is_in_brackets = open_brackets > 0
    list = quotations.read_list(tokens, at)
    if list.last() is some(last) {
      found.append(defined_in_list(tokens, list, is_in_brackets, position))
      at = last.end()
      continue
    }

    if is_in_brackets and term_after_hereinafter(tokens, at) is some(definition) {
      found.push(definition)
    }

    if tokens[at].text == "(" { open_brackets += 1 }
    if tokens[at].text == ")" and is_in_brackets { open_brackets -= 1 }
    at += 1
  }

  found
}

// Each group of names is defined or not as a whole, by the words before and after it.
fn defined_in_list(
  tokens: [Token],
  list: [Quoted],
  is_in_brackets: Bool,
  position: Numbering,
) -> List<Definition> {
  mentioned = lead_ins.mentioned_count(tokens, list, is_in_brackets)
  joint = lead_ins.joint_count(tokens, list)
  var found = List<Definition>(), at = 0
  for group in list.chunks_by(name => name.group) {
    end = group[group.size - 1].end()
    is_named = at >= mentioned
      and (at < joint
        or lead_ins.is_being_named(tokens, group[0], is_in_brackets)
        or group[0].opening == 0 and continues_list_entry(tokens[end..])
        or is_qualified(tokens, end))
    at += group.size
    (form, meaning) = read_predicate(tokens, end, is_named, position) else continue
    for name in group {
      found.push(Definition {
        start: name.opening + 1,
        end: name_end(tokens, name.closing),
        form,
        meaning,
      })
    }
  }

  found
}

// Some contracts put a term in bold and not in quotation marks, which leaves `Charges means …`.
fn opening_term(tokens: [Token]) -> Definition? {
  end = try find_meaning_verb(tokens)
  if tokens[end].text != "means" or phrases.stems_of_term(tokens[..end]) is none { return none }
  Definition { start: 0, end, form: :full }
}

// Reads "hereinafter the Agent)". A second "hereinafter" before the bracket takes the first's
// place, which also keeps a paragraph of them from taking quadratic time.
fn term_after_hereinafter(tokens: [Token], at: Int) -> Definition? {
  start = try lead_ins.skip_hereinafter(tokens, at)
  for end in start..tokens.size {
    if lead_ins.skip_hereinafter(tokens, end) is not none { break }
    if tokens[end].text != ")" { continue }
    name = tokens[start..end]
    if phrases.stems_of_term(name) is none or has_citation(name) { break }
    return Definition { start, end, form: :full }
  }

  none
}

// Finds the first sentence's first "means" or "shall mean", unless that's a noun.
fn find_meaning_verb(tokens: [Token]) -> Int? {
  for at, token in tokens {
    if token.ends_sentence() { break }
    if token.text == "means" or token.text == "shall" and is_one_of(tokens, at + 1, ["mean"]) {
      return if is_meaning_verb(tokens, at) { at } else { none }
    }
  }

  none
}

// Recognizes "shall mean", and any "means" that isn't a noun, as in "by electronic means".
fn is_meaning_verb(tokens: [Token], at: Int) -> Bool {
  is_noun =
    tokens.get(at + 1) is some(next) and (next.text is "of" | "." or other_verbs.has(next.text))
  is_one_of(tokens, at, ["means"]) and not is_noun or has_any_at(tokens, at, ["shall mean"])
}

fn is_qualified(tokens: [Token], names_end: Int) -> Bool {
  qualifier_end(tokens, names_end) is some(verb) and is_meaning_verb(tokens, verb)
}

// Reads ", in relation to support," or "for this Annex". `start` is where the names end.
fn qualifier_end(tokens: [Token], start: Int) -> Int? {
  if has_any_at(tokens, start, ["for this", "in this"]) and start + 2 < tokens.size {
    return compound_end(tokens, start + 2)
  }

  // The first comma may be inside the quotation marks.
  if not is_one_of(tokens, start, [","]) and tokens[start - 2].text != "," { return none }
  var open_brackets = 0
  for at in start..tokens.size {
    if tokens[at].text == "(" { open_brackets += 1 }
    if tokens[at].text == ")" { open_brackets -= 1 }
    if open_brackets < 0 or tokens[at].ends_sentence() { break }
    if tokens[at].text == "," and at > start { return at + 1 }
  }

  none
}

// Whether this can follow the name in a list of definitions, as in `"Fee": …` and
// `"Affiliate", in relation to a Party, means …`.
fn continues_list_entry(rest: [Token]) -> Bool {
  is_one_of(rest, 0, dashes.or_colon)
    or not is_one_of(rest, 0, other_verbs) and find_meaning_verb(rest) is not none
}

// Tells `"Fee" means …` from a clause's caption and its verb, as in `"Payment" includes …`.
pub fn starts_with_meaning(tokens: [Token]) -> Bool {
  quotations.read_list(tokens, 0).last_where(name => name.group == 0) is some(last)
    and read_verb(tokens, last.end()) is some((:means | :has_meaning, _))
}

table Verb      | form: Form  | wordings: [Str] {
  means         | :full       | ["means", "mean"]
  refers_to     | :full       | ["refers to", "refer to"]
  is_defined_as | :full       | ["is defined as", "be defined as"]
  has_meaning   | :supporting | meaning_wordings
  is_defined_in | :supporting | ["is defined in"]
  includes      | :supporting | ["includes", "include"]
}

const meaning_wordings: [Str] = [
  "has the meaning",
  "have the meaning",
  "have the meanings",
  "has the same meaning",
  "have the same meaning",
]

// Returns the verb at `start`, and where it ends.
fn read_verb(tokens: [Token], start: Int) -> (Verb, Int)? {
  at = if is_one_of(tokens, start, ["shall", "will", "each"]) { start + 1 } else { start }
  for verb in Verb.all {
    for wording in verb.wordings {
      if has_any_at(tokens, at, [wording]) { return (verb, at + wording.words().count()) }
    }
  }

  none
}

// Reads what follows a list of names, and returns none if they aren't defined. Only a verb that
// comes straight after them defines them by itself. After a mark, they have to be `is_named`.
fn read_predicate(
  tokens: [Token],
  names_end: Int,
  is_named: Bool,
  position: Numbering,
) -> (Form, Meaning)? {
  has_mark = is_one_of(tokens, names_end, dashes.or_colon_or_comma)
  if has_mark and not is_named { return none }
  (verb, end) = read_verb(tokens, if has_mark { names_end + 1 } else { names_end }) else {
    return if is_named { (:full, :own) } else { none }
  }

  // After a comma the verb still says where the meaning is, but a second definition is a repeat.
  form: Form = if is_one_of(tokens, names_end, [","]) { :full } else { verb.form }
  (form, meaning_after(tokens, verb, end, position) else :own)
}

fn meaning_after(tokens: [Token], verb: Verb, verb_end: Int, position: Numbering) -> Meaning? {
  match verb {
    :means | :refers_to | :is_defined_as => none
    :includes => :addition
    :is_defined_in => pointers.read_destination(tokens, verb_end, position)
    :has_meaning =>
      pointers.read_destination(tokens, try pointers.pointing_words_end(tokens, verb_end), position)
  }
}

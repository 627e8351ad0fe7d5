// Finds phrases, which are the runs of capitalized words that terms can be in. A term never reaches
// outside a phrase, so a phrase that's all one term can't be beaten by a later, longer one.
import ./plurals
import ./tokens { Token, compound_end, is_one_of }
import ./vocabulary

// `start` and `end` are byte offsets in the paragraph, and there's a stem for each word.
pub data Phrase { start: Int, end: Int, words: List<Word>, stems: List<Text> }
  where 0 < words.size == stems.size

// `start` and `end` are byte offsets in the phrase.
pub data Word { start: Int, end: Int, role: Role }

// What it means if no term covers a word.
pub type Role =
  | required  // a term is missing
  | attached  // it's part of the name of a missing term beside it
  | bridge    // it's part of such a name only in the middle, like "of"
  | neutral   // nothing

// A phrase's words from `start` up to `end`.
pub data Run { start: Int, end: Int }

// A longer run beats a shorter, and an earlier one breaks a tie.
pub spec fn Run.is_no_worse_than(self, size: Int, start: Int) -> Bool {
  @end - @start > size or @end - @start == size and @start <= start
}

pub fn Phrase.needs_term(self) -> Bool { @words.any(word => word.role is :required) }

// Returns the missing terms among the words that aren't covered.
pub fn Phrase.missing_terms(self, is_covered: [Bool]) -> List<Run> {
  claim every run in result { @is_missing_term(run, is_covered) }
  claim @accounts_for(result, is_covered, @words.size)

  var runs = List<Run>(), start: Int? = none, end = 0
  for at in 0..@words.size + 1 {
    invariant if start is some(first) {
      0 <= first < end <= at <= @words.size
        and (every other in first..at { other < is_covered.size and not is_covered[other] })
        and every other in end..at { @words[other].role is not :required }
    }

    invariant @accounts_for(runs, is_covered, start else min(at, @words.size))

    if at == @words.size or is_covered[at] or @words[at].role is :neutral {
      if start.take() is some(first) and @words[first..end].any(word => word.role is :required) {
        runs.push(Run { start: first, end })
      }
    } else if @words[at].role is not :bridge {
      start = start else at
      end = at + 1
    }
  }

  runs
}

pub spec fn Phrase.has(self, run: Run) -> Bool { 0 <= run.start < run.end <= @words.size }

pub spec fn Phrase.needs_term_in(self, run: Run) -> Bool {
  @has(run) and any at in run.start..run.end { @words[at].role is :required }
}

spec fn Phrase.is_missing_term(self, run: Run, is_covered: [Bool]) -> Bool {
  @needs_term_in(run) and every at in run.start..run.end { is_covered.get(at) == false }
}

// Each word before `limit` that needs a term is covered, or else is in one of the runs.
spec fn Phrase.accounts_for(self, runs: [Run], is_covered: [Bool], limit: Int) -> Bool {
  every at, word in @words {
    if at < limit and word.role is :required and is_covered.get(at) == false {
      any run in runs { run.start <= at < run.end }
    }
  }
}

// `tokens` are some of `paragraph`'s, and `explained` says which of them would have capitals
// anyway.
pub fn find(paragraph: Str, tokens: [Token], explained: [Bool]) -> List<Phrase> {
  var found = List<Phrase>(), at = 0
  while at < tokens.size {
    if phrase_end(tokens, at) is some(end) {
      found.push(phrase_of(paragraph, tokens, explained, at, end))
      at = end
    } else {
      at = compound_end(tokens, at)
    }
  }

  found
}

// Returns the stems that a use of this name would have, or none if no phrase could hold it.
pub fn stems_of_term(name: [Token]) -> List<Text>? {
  start = if is_outside_terms(name, 0) { 1 } else { 0 }
  if phrase_end(name, start) == name.size { stems_of(name[start..]) } else { none }
}

pub fn stems_of(tokens: [Token]) -> List<Text> {
  tokens
    .filter(token => not token.is_hyphen())
    .map(token => if token.kind is :possessive { "'" } else { plurals.stem(token.text) })
}

fn phrase_end(tokens: [Token], start: Int) -> Int? {
  var end = try capitalized_end(tokens, start)
  while tokens.get(end) is some(next) {
    if next.kind is :number {
      end = capitalized_end(tokens, end) else (end + 1)  // It may start a word, as in "12-Month".
    } else {
      is_joiner = next.kind is :possessive or vocabulary.joiners.has(next.text)
      end = capitalized_end(tokens, if is_joiner { end + 1 } else { end }) else break
    }
  }

  end
}

// Reads a word with a capital, or a compound with one, such as "Sub-processor" or "e-Invoice".
fn capitalized_end(tokens: [Token], start: Int) -> Int? {
  if start >= tokens.size { return none }
  end = compound_end(tokens, start)
  if tokens[start..end].any(token => token.has_capital()) and not is_outside_terms(tokens, start) {
    end
  } else {
    none
  }
}

fn is_outside_terms(tokens: [Token], at: Int) -> Bool {
  tokens.get(at) is some(token)
    and vocabulary.outside_terms.has(token.text.lower_ascii())
    and compound_end(tokens, at) == at + 1
}

fn phrase_of(paragraph: Str, tokens: [Token], explained: [Bool], first: Int, end: Int) -> Phrase {
  start = tokens[first].start
  text = paragraph[start..tokens[end - 1].end()]
  var words = List<Word>()
  for at in first..end {
    token = tokens[at]
    if token.is_hyphen() { continue }
    words.push(Word {
      start: token.start - start,
      end: token.end() - start,
      role: role_of(tokens, at, explained[at]),
    })
  }

  Phrase {
    start,
    end: start + text.size,
    words: without_names(text, words),
    stems: stems_of(tokens[first..end]),
  }
}

fn role_of(tokens: [Token], at: Int, is_explained: Bool) -> Role {
  token = tokens[at]
  lower = token.text.lower_ascii()
  if token.text == "of" or token.kind is :number { return :bridge }

  // "AS" and "IT" aren't the words "as" and "it".
  spelling = if token.text.size > 1 and token.is_all_capitals() { token.text } else { lower[..] }
  if token.kind is :possessive or vocabulary.everyday_words.has(spelling) { return :neutral }

  is_this_document = vocabulary.document_words.has(lower)
    or lower is "agreement" | "contract" and is_one_of(tokens, at - 1, ["this"])
  if is_explained or is_this_document or token.text.size == 1 or not token.has_capital() {
    :attached
  } else {
    :required
  }
}

// Makes proper names such as "Harju County Court" neutral.
fn without_names(text: Str, words: [Word]) -> List<Word> {
  var result = List<Word>()
  for run in words.chunks_by(word => word.role is :neutral) {
    is_name = run.any(word => vocabulary.name_words.has(text[word.start..word.end]))
    for word in run {
      result.push(if is_name { Word { ..word, role: :neutral } } else { word })
    }
  }

  result
}

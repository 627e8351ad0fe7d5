// Finds the words that would have capitals whether or not they were terms: those that start a
// sentence, or are in a title or a passage in capitals.
import ./headings { Heading }
import ./tokens { Token, is_capitalized }
import ./vocabulary

// Returns, for each token, whether its capitals are explained by where it is.
pub fn explained(tokens: [Token], heading: Heading) -> List<Bool> {
  title_end = heading.size
    + if heading.labels.is_empty() { title_size(tokens[heading.size..]) } else { 0 }
  var flags = List<Bool>(), starts_sentence = true
  for at, token in tokens {
    flags.push(starts_sentence or is_in_capital_passage(tokens, at))
    if at < title_end { continue }
    if token.is_word_or_number() { starts_sentence = false }
    if ends_sentence(token) { starts_sentence = true }
  }

  flags
}

fn ends_sentence(token: Token) -> Bool { token.text is "." | "!" | "?" | ":" }

// A title is a first sentence or a first line with capitals on all but its minor words.
fn title_size(tokens: [Token]) -> Size {
  var has_words = false
  for at, token in tokens {
    if has_words and (ends_sentence(token) or token.gap is :line_break) { return at }
    if token.kind is not :word { continue }

    // "Pay the Fees" is a sentence, while "Scope of the Work" is a title.
    if token.text is "a" | "an" | "the" and is_capitalized(tokens, at - 1) { return 0 }

    is_minor = has_words and vocabulary.minor_words.has(token.text)
    if not is_minor and not token.has_capital() { return 0 }
    has_words = true
  }

  tokens.size
}

// An abbreviation stands alone, while a word in such a passage has another beside it, perhaps
// across a comma.
fn is_in_capital_passage(tokens: [Token], at: Int) -> Bool {
  is_in_capitals(tokens, at) and [-1, 1].any(step => {
    is_across = tokens.get(at + step) is some(neighbor) and neighbor.kind is not :word
    is_in_capitals(tokens, at + if is_across { 2 * step } else { step })
  })
}

fn is_in_capitals(tokens: [Token], at: Int) -> Bool {
  tokens.get(at) is some(token) and token.is_all_capitals()
}

// Finds the words that would have capitals whether or not they were terms: those that start a
// sentence, or are in a title or a passage in capitals.
import ./headings { Heading }
import ./tokens { Token, is_capitalized }
import ./vocabulary

// Returns, for each token, whether its capitals are explained by where it is.
pub fn explained(tokens: [Token], heading: Heading) -> List<Bool> {
  title_end = heading.title_end(tokens)
  var flags = List<Bool>(), starts_sentence = true
  for at, token in tokens {
    flags.push(starts_sentence or is_in_capital_passage(tokens, at))
    if at < title_end { continue }
    if token.is_word_or_number() { starts_sentence = false }
    if token.ends_sentence() { starts_sentence = true }
  }

  flags
}

// The same for the words in brackets after a reference.
pub fn explained_in_caption(tokens: [Token]) -> List<Bool> {
  is_all_explained = is_title(tokens)
  List.filled_by(tokens.size, at => at == 0 or is_all_explained)
}

// Such words are a title, unless several are in lower case, which makes them a remark.
pub fn is_title(caption: [Token]) -> Bool {
  lower_case_words = caption.count(token => {
    token.kind is :word and not token.has_capital() and not vocabulary.small_words.has(token.text)
  })

  lower_case_words < 2
}

// An abbreviation stands alone, while a word in such a passage has another beside it, perhaps
// across a comma.
fn is_in_capital_passage(tokens: [Token], at: Int) -> Bool {
  is_in_capitals(tokens, at) and [-1, 1].any(step => {
    is_across = tokens.get(at + step) is some(neighbor) and neighbor.kind is not :word
    is_in_capitals(tokens, at + if is_across { 2 * step } else { step })
  })
}

fn is_in_capitals(tokens: [Token], at: Int) -> Bool {
  tokens.get(at) is some(token) and token.is_all_capitals()
}

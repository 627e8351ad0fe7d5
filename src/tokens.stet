// Splits a paragraph into words, numbers and symbols, which is what everything else reads.
import unicode

// A number is whatever starts with a digit, such as 4.2, 1,000 or 3D. A possessive is the ending of
// "Seller's" or "Sellers'".
pub type Kind = word | number | possessive | symbol

// What separates a token from the one before it.
pub type Gap = nothing | space | line_break

// `start` is a byte offset in the paragraph.
pub data Token { text: Str, start: Size, kind: Kind, gap: Gap }

pub fn Token.end(self) -> Int { @start + @text.size }

pub fn Token.is_word_or_number(self) -> Bool { @kind is :word | :number }

// A capital anywhere counts, so that "eID" and "3D" can be terms.
pub fn Token.has_capital(self) -> Bool { @text.chars.any(unicode.is_upper) }

pub fn Token.is_all_capitals(self) -> Bool {
  @has_capital() and not @text.chars.any(unicode.is_lower)
}

pub fn Token.is_hyphen(self) -> Bool { @gap is :nothing and @text is "-" | "\u{2010}" | "\u{2011}" }

pub fn Token.ends_sentence(self) -> Bool { @text is "." | "!" | "?" | ":" }

// Returns true if there's a token at `at`, and it's one of `choices`, whatever its case.
pub fn is_one_of(tokens: [Token], at: Int, choices: [Str]) -> Bool {
  tokens.get(at) is some(token) and choices.any(choice => token.text.equals_no_case_ascii(choice))
}

// The same for wordings of several tokens, which have a space between them.
pub fn has_any_at(tokens: [Token], start: Int, wordings: [Str]) -> Bool {
  wordings.any(wording => {
    var at = start
    for word in wording.words() {
      if not is_one_of(tokens, at, [word]) { return false }
      at += 1
    }

    true
  })
}

pub fn has_any_before(tokens: [Token], end: Int, wordings: [Str]) -> Bool {
  wordings.any(wording => has_any_at(tokens, end - wording.words().count(), [wording]))
}

pub fn is_capitalized(tokens: [Token], at: Int) -> Bool {
  tokens.get(at) is some(token) and token.has_capital()
}

// Reads one token, or all of a word with hyphens, such as "Sub-processor".
pub fn compound_end(tokens: [Token], start: Int) -> Int {
  var end = start + 1
  if not tokens[start].is_word_or_number() { return end }
  while tokens.get(end + 1) is some(next)
      and tokens[end].is_hyphen()
      and next.gap is :nothing
      and next.is_word_or_number() {
    end += 2
  }

  end
}

// Writes tokens out again, with one space for each gap, and without soft hyphens.
pub fn spell(tokens: [Token]) -> Text {
  var text = ""
  for at, token in tokens {
    if at > 0 and token.gap is not :nothing { text.push(' ') }
    text.add(token.text.replace("\u{ad}", ""))
  }

  text
}

pub fn tokenize(text: Str) -> List<Token> {
  var tokens = List<Token>(), start = 0, gap = Gap.nothing
  while char_at(text, start) is some(first) {
    if first.is_space() or unicode.is_default_ignorable(first) {
      gap = if gap is :line_break or is_line_break(first) { :line_break } else { :space }
      start += first.utf8_size()
      continue
    }

    follows_word = gap is :nothing and tokens.last() is some(last) and last.kind is :word
    (kind, end) = scan_token(text, start, first, follows_word)
    tokens.push(Token { text: text[start..end], start, kind, gap })
    start = end
    gap = :nothing
  }

  tokens
}

// Returns the kind and the end of the token that starts with `first`.
fn scan_token(text: Str, start: Int, first: Char, follows_word: Bool) -> (Kind, Int) {
  next = start + first.utf8_size()
  if is_alphanumeric(first) {
    return (if first.is_digit() { :number } else { :word }, word_end(text, next, first))
  }

  if follows_word and is_apostrophe(first) {
    if is_final_s(text, next) { return (:possessive, next + 1) }
    if text[start - 1] is 's' | 'S' { return (:possessive, next) }
  }

  (:symbol, next)
}

fn word_end(text: Str, from: Int, first: Char) -> Int {
  var end = from, previous = first
  while char_at(text, end) is some(current) {
    next = end + current.utf8_size()
    following = char_at(text, next) else ' '
    continues = match current {
      '.' | ',' => previous.is_digit() and following.is_digit()
      '&' => is_alphanumeric(following)
      _ if is_apostrophe(current) => is_alphanumeric(following) and not is_final_s(text, next)
      else => is_alphanumeric(current) or is_part_of_letter(current)
    }

    if not continues { break }
    previous = current
    end = next
  }

  end
}

fn char_at(text: Str, at: Int) -> Char? { text[at..].chars.first() }

fn is_final_s(text: Str, at: Int) -> Bool {
  char_at(text, at) is some('s' | 'S') and not is_alphanumeric(char_at(text, at + 1) else ' ')
}

fn is_alphanumeric(c: Char) -> Bool { c.is_digit() or unicode.is_letter(c) }

// An accent that is written after its letter, or a soft hyphen.
fn is_part_of_letter(c: Char) -> Bool { c == '\u{ad}' or unicode.category(c) is :nonspacing_mark }

fn is_apostrophe(c: Char) -> Bool { c is '\'' | '’' }

fn is_line_break(c: Char) -> Bool { c is '\n'..='\r' | '\u{2028}' | '\u{2029}' }

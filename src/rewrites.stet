// Makes the tokens that the readers get. Three rewrites, in this order, take out dots that end no
// sentence, so that no reader has to know about them:
//
// 1. The "Art." of "Art. 2" becomes one token, and so does "Sec.".
// 2. The "No." of "Annex No. 2" goes. One further on in a list of annexes stays.
// 3. A cited number's own dot goes, as in "clause 1.1. of Annex A".
//
// Every reader may take the first two as done. The third is done only after the heading, whose
// number keeps its dot. So headings.read, and whatever it calls, still sees own dots.
import ./capitals
import ./captions
import ./cited_lists
import ./dashes
import ./et_seq
import ./headings { Heading }
import ./numbering { Numbering }
import ./tokens { Token, is_capitalized, is_one_of, tokenize }

// The first `heading.size` tokens are the heading's.
pub data Rewritten { heading: Heading, tokens: List<Token> }

// `position` is the number of the paragraph before. A listing has no heading, even if it's flagged.
pub fn paragraph(
  text: Str,
  position: Numbering,
  is_listing: Bool = false,
  is_flagged: Bool = false,
) -> Rewritten {
  from text

  written = name(text)
  heading = if is_listing { Heading {} } else { headings.read(written, position, is_flagged) }
  Rewritten { heading, tokens: written[..heading.size] + without_own_dots(written[heading.size..]) }
}

// A name that stands alone is in no sentence, so it gets only the first two rewrites.
pub fn name(text: Str) -> List<Token> {
  without_number_signs(with_short_keywords(text, tokenize(text)))
}

// Makes one token of the "Art." of "Art. 2", so that it's a keyword and its dot ends no sentence.
// `tokens` are `text`'s.
fn with_short_keywords(text: Str, tokens: [Token]) -> List<Token> {
  var joined = List<Token>(), at = 0
  joined.reserve(tokens.size)
  while at < tokens.size {
    last = if is_short_keyword(tokens, at) { at + 1 } else { at }
    joined.push(Token { ..tokens[at], text: text[tokens[at].start..tokens[last].end()] })
    at = last + 1
  }

  joined
}

fn is_short_keyword(tokens: [Token], at: Int) -> Bool {
  if not is_one_of(tokens, at, ["art", "sec"]) { return false }
  [_, dot, number, ..] = tokens[at..] else return false

  // "30 sec." and "the state of the art." end their sentences.
  may_be_word = tokens.get(at - 1)?.kind == :number
    or is_one_of(tokens, at - 1, ["-", "a", "prior", "the"])
    or is_one_of(tokens, at - 2, ["work", "works"]) and is_one_of(tokens, at - 1, ["of"])
  dot.text == "."
    and dot.gap is :nothing
    and number.gap is not :line_break
    and (number.kind is :number or headings.is_clause_number(number))
    and (is_capitalized(tokens, at) or not may_be_word)
}

// Turns "Annex No. 2" into "Annex 2", so that every later step reads the two alike, and none takes
// the dot for the end of a sentence.
fn without_number_signs(tokens: [Token]) -> List<Token> {
  var kept = List<Token>(), at = 0
  kept.reserve(tokens.size)
  while at < tokens.size {
    end = headings.skip_number_sign(tokens, at)
    next = if end > at and headings.annex_kind_at(tokens, at - 1) is not none { end } else { at }
    kept.push(tokens[next])
    at = next + 1
  }

  kept
}

// Turns "clauses 1.1. and 1.9. apply" into "clauses 1.1 and 1.9 apply", so that no later step takes
// a cited number's own dot for the end of a sentence.
fn without_own_dots(tokens: [Token]) -> List<Token> {
  var kept = List<Token>(), dots = Set<Int>()
  kept.reserve(tokens.size)
  for at, token in tokens {
    if cited_lists.first_number_at(tokens, at) is some(start) {
      dots.extend(own_dots_in_list(tokens, start))
    }

    if not dots.has(at) { kept.push(token) }
  }

  kept
}

// A dot can hide what comes after it, so this takes more for a list than the readers do: any run
// of numbers, letters and labels is an item, whatever the keyword.
fn own_dots_in_list(tokens: [Token], first: Int) -> List<Int> {
  var dots = List<Int>()
  first_end = dotted_item_end(tokens, first, edit dots) else return []
  _ = cited_lists.walk(tokens, first_end, at => {
    dotted_item_end(tokens, headings.skip_number_sign(tokens, at), edit dots)
  })

  dots
}

// Reads an item such as "1.1.(b) et seq.", and adds its own dots to `dots`.
fn dotted_item_end(tokens: [Token], start: Int, edit dots: List<Int>) -> Int? {
  var at = start
  while number_or_label_end(tokens, at) is some(end) {
    at = end
    if is_own_dot(tokens, at) {
      dots.push(at)
      at += 1
    }
  }

  if at > start { et_seq.skip(tokens, at) } else { none }
}

fn number_or_label_end(tokens: [Token], at: Int) -> Int? {
  if headings.bracketed_label_at(tokens, at) is not none { return at + 3 }
  token = try tokens.get(at)
  if token.kind is :number or headings.is_annex_id(token) { at + 1 } else { none }
}

// `at` is where a cited number ends.
fn is_own_dot(tokens: [Token], at: Int) -> Bool {
  if not is_one_of(tokens, at, ["."]) or tokens[at].gap is not :nothing { return false }
  next = tokens.get(at + 1) else return false
  if next.gap is :line_break { return false }
  if headings.bracketed_label_at(tokens, at + 1) is not none { return next.gap is :nothing }
  caption = captions.read(tokens, at + 1) else return sentence_goes_on(tokens, at + 1)

  // A remark in brackets may be a sentence of its own.
  words = tokens[caption.start..caption.end]
  capitals.is_title(words) and not tokens[caption.end - 1].ends_sentence()
    or sentence_goes_on(tokens, caption.end + 1)
}

fn sentence_goes_on(tokens: [Token], at: Int) -> Bool {
  next = tokens.get(at) else return false
  next.gap is not :line_break
    and (next.kind is :word and not next.has_capital()
      or next.text == ","
      or dashes.or_hyphens.has(next.text))
}

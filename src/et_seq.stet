// Reads the "et seq." that may follow a cited number.
import ./tokens { Token, is_capitalized, is_one_of }

pub const last_words: [Str] = ["seq", "seqq"]

// Reads "et seq." or ", et seq.", whose dot may be left out, and returns where it ends.
pub fn read(tokens: [Token], start: Int) -> Int? {
  at = if is_one_of(tokens, start, [","]) { start + 1 } else { start }
  if not is_one_of(tokens, at, ["et"]) or not is_one_of(tokens, at + 1, last_words) { return none }
  if is_one_of(tokens, at + 2, ["."]) { at + 3 } else { at + 2 }
}

pub fn skip(tokens: [Token], at: Int) -> Int { read(tokens, at) else at }

// Reads "et seq." or ", et seq.,", and returns where its citation could go on with a place or a
// clause. Returns none if there's no "et seq.", or if its dot ends the sentence.
pub fn resume_after(tokens: [Token], start: Int) -> Int? {
  end = try read(tokens, start)

  // A lone comma is the sentence's in "Subject to clause 2 et seq., in Annex A it's due".
  if is_one_of(tokens, end, [","])
      and (is_one_of(tokens, start, [","]) or is_one_of(tokens, end + 1, ["of"])) {
    return end + 1
  }

  // So is the dot in "See clause 2 et seq. In Annex A, it's due".
  starts_sentence = tokens[end - 1].text == "."
    and is_one_of(tokens, end, ["in"])
    and is_capitalized(tokens, end)
    and not is_capitalized(tokens, end - 2)
  if starts_sentence { none } else { end }
}

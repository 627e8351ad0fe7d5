// Which marks count as a dash, and where.

// These make a range, as in "clauses 1-7".
pub const of_range: List<Str> = ["-", "–"]

// These stand between the parts of a sentence. A long dash is never a range's, so there's no
// clause 9 in "Clauses 1 and 2—9 pages in all—survive".
const of_sentence: List<Str> = of_range + ["—"]

// These lead into a title or a meaning, as in "Annex A – Prices" and `"Fee": 5 euros`.
pub const or_colon: List<Str> = of_sentence + [":"]

// One of these may stand on either side of a defined name: after the words that lead into it, as in
// `hereinafter: "Fee"` and `(including, "Fee")`, and before its verb, as in `"Fee": includes`.
pub const or_colon_or_comma: List<Str> = or_colon + [","]

// After a cited number's dot, these show that its sentence goes on. Elsewhere Unicode's two hyphens
// only join words (Token.is_hyphen).
pub const or_hyphens: List<Str> = of_sentence + ["\u{2010}", "\u{2011}"]

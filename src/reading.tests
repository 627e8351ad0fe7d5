// Helpers for the tests of how English is read.
import ./numbering { Numbering }
import ./rewrites
import ./tokens { Token }

// The tokens that the server's readers get for text that has no heading.
pub fn tokens_of(text: Str) -> List<Token> {
  rewrites.paragraph(text, Numbering(), is_listing: true).tokens
}

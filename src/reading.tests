// Helpers for the tests of how English is read.
import ./definitions { Meaning }
import ./editor { after_close }
import ./numbering { Numbering }
import ./references { Reference }
import ./rewrites
import ./tokens { Token, spell }

// The tokens that the server's readers get for text that has no heading.
pub fn tokens_of(text: Str) -> List<Token> {
  rewrites.paragraph(text, Numbering(), is_listing: true).tokens
}

// Reads the start of a text that is in clause 7.1(a).
pub fn references_in(text: Str) -> List<Reference>? {
  var position = Numbering()
  position.start_clause("7.1")
  position.start_item("a", is_introduced: true)
  (try references.read(tokens_of(text), 0, position)).cited.map(cited => cited.reference)
}

pub fn names_in(text: Str) -> Text? {
  (try references_in(text)).map(reference => reference.name()).join(", ")
}

// A way to cite some clauses, and their numbers.
pub fn each_citation() -> (Str, Str) {
  each(
    ("section 2", "2"),
    ("section 2 or 3", "2 3"),
    ("sections 2 and/or 3", "2 3"),
    ("section 2.1 and/or 2.2", "2.1 2.2"),
    ("paragraph 2.1 of Article 2", "2.1"),
    ("paragraphs (a) and (b) of section 2", "2(a) 2(b)"),
    ("sub-paragraph (i) of paragraph (b) of section 2", "2(b)(i)"),
    ("Sub-paragraph (i) of Paragraph (b) of Section 2", "2(b)(i)"),
  )
}

// Reads the citation that takes the place of the * in `place`.
pub fn cited_in(place: Str, citation: Str) -> List<Reference>? {
  start = tokens_of(place.cut('*').0).size
  text = place.replace("*", citation)
  tokens = tokens_of(text)
  (try references.read(tokens, start, Numbering())).cited.map(cited => cited.reference)
}

// The links, what's defined and the report, when `text` is clause 3 of a draft with some targets.
pub fn reading_of(text: Str) -> List<Text> {
  closed = after_close(
    "1. pay / (a) now / (b) later / 1.1 wait / 2. sign / (b) twice / 3. so: {text}"
      + " / Annex A / 1. pay / (b) later / 2. sign / Schedule 1 / 2. sign / Exhibit B-1"
  )
  closed.links() + closed.findings()
}

// Each ^ is where a number may have its dot, and each @ is where an annex may have its caption.
pub fn each_reference() -> Str {
  each(
    "clause 1^ of Annex A^@",
    "clause 1^(b)^ in Annex A^@",
    "clause 1^ (Rates) of Schedule No. 1^@",
    "clause 1^ (Rates that we agreed) of Schedule 1^@",
    "clause 1.1^ or 1.9^ of this Agreement",
    "clause 1^ or 9^",
    "clause 2^ or 9^ of Schedule 1^@",
    "clauses 1^, 1.1^ (Rates), 2^(b), and 9^",
    "clauses 1^-9^ and/or 2^ – 8^",
    "clause 1^—as amended—and Articles II^ through IV^",
    "sub-paragraph (b) of clause 1^ of Annex A^@",
    "paragraph 2^ of clause 1^",
    "clause 2^ et seq. of Schedule 1^@",
    "Schedule 1^@ clause 2^",
    "Schedule 1^@, paragraphs 2^ and 9^",
    "Schedule 1^@, clause 2^",
    "Schedule 1^@, clause 2^-3^",
    "Exhibit B-1^@, paragraph 2^",
    "Schedules 1^@, 2^@ and No. 3^@",
    "Exhibits B-1^@ to B-3^@",
    "Schedule 1^@ of the Lease",
    "Schedules 1^@ and 2^@ to the Companies Act",
    "clause 2^ of Schedule 1^@ of the Lease",
    "§ 1^ of the Companies Act",
    "§§ 1^ et seq. and 1043^ of the Civil Code",
    "Article 1^, paragraph 2^, point 7^, of the GDPR",
    "Schedule 1^@, paragraph 2^ of the Companies Act",
    "section 2^ et seq. of Schedule 1^@ to the Companies Act",
  )
}

pub fn written(reference: Str, dot: Str = "", caption: Str = "") -> Text {
  reference.replace("^", dot).replace("@", caption)
}

// Random text seldom has these, and they're what the scanner looks for.
const fragment_list = """
  Fee|Fees|The|of|and| | |\n|"|“|”|'|’s|(|)|(a)|(i)|-|.|,|:|1|1.2|§|clause |clauses |Annex |A|
  | means |No|nr | to |Art|such as | or |Ü|\u{308}|\u{ad}
  """

pub fn jumble(choices: [u8]) -> Text {
  fragments = fragment_list.split('|').list()
  choices.map(choice => fragments[choice % fragments.size]).join("")
}

pub fn defined_in(text: Str) -> Text {
  found = tokens_of(text)
  definitions.find(found, Numbering())
    .map(definition => spell(found[definition.start..definition.end]))
    .join("|")
}

pub fn meaning_in(text: Str) -> Meaning {
  definitions.find(tokens_of(text), Numbering())[0].meaning
}

// The English words that decide whether capitals mean a defined term. They're in lower case, except
// for abbreviations, `opening_words` and `name_words`.

// These are never part of a term, so "The Supplier" and "Each Party" can be linked at once.
pub const outside_terms: Set<Text> = word_set("""
  an any both each either every if neither such that the these this those unless when where
  """)

// "All Risks Insurance" and "No Fault Termination" can be terms.
pub const determiners: Set<Text> = outside_terms.union(word_set("all no"))

pub const articles: [Str] = ["a", "an", "the"]

// After "Section 5", one of these opens a sentence, as a determiner does.
pub const opening_words: Set<Text> = word_set("""
  A After As At Before By During Except For From In It None Nothing Notwithstanding On Once Only
  Should There To Under Until Upon We While With Within Without You
  """)

// One of these may join two capitalized words of a term, as in "Notice to Proceed".
pub const joiners: Set<Text> = word_set("& and for in of on to")

// These need no definition, and aren't part of a missing term's name. They can still be in a term
// that's defined.
pub const everyday_words: Set<Text> = word_set("""
  & a after and as at before by during except for from her his i in it its notwithstanding of on once
  only or our should their to under until upon whereas while with within without your
  all no ALL NO
  january february march april may june july august september october november december
  monday tuesday wednesday thursday friday saturday sunday
  english estonia estonian tallinn tartu EU EUR GBP USD VAT
  """)

// These need no definition by themselves, as in "this Annex", though "Payment Schedule" does.
pub const document_words: Set<Text> = word_set("""
  annex annexes appendices appendix art. article articles clause clauses exhibit exhibits paragraph
  paragraphs schedule schedules sec. section sections
  """)

// One of these makes the words around it the name of a company, a person, a place or a law.
pub const name_words: Set<Text> = word_set("""
  AB AS GmbH Inc LLC LLP Ltd MTÜ OÜ Oy PLC SIA UAB Dr Mr Mrs Ms
  Act Convention Court Directive Kingdom Regulation Republic Street Union
  """)

pub const time_units: Set<Text> = word_set("hour hours day days week weeks month months year years")

// Titles leave these in lower case.
pub const minor_words: Set<Text> = word_set("a an and at by for from in of on or the to with")

// A title such as "Annex 1 to this Agreement dated 8 May" leaves these in lower case.
pub const small_words: Set<Text> = minor_words.union(word_set("""
  about among as between concerning dated into its no nr per regarding that these this those under
  upon
  """))

fn word_set(words: Str) -> Set<Text> { Set.of(words.words().map(word => "{word}")) }

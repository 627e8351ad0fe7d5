part of resolver

proof fn linking_a_cover_links_longest_terms(
  resolver: Resolver,
  phrase: Phrase,
  cover: [Run?],
  spans: [Placed<Note>],
) {
  require resolver.glossary.is_cover(phrase.stems, cover)
  require every size in 1..=phrase.stems.size {
    resolver.glossary.has_tried(phrase.stems, cover, size, phrase.stems.size - size + 1)
  }

  require every found in cover {
    if found is some(term) { has_link(phrase, spans, term) }
  }

  claim resolver.links_longest_terms(phrase, spans)

  prove every term: Run {
    if phrase.has(term) and resolver.glossary.is_term(phrase.stems[term.start..term.end]) {
      any at in term.start..term.end {
        cover[at] is some(run) and run.is_no_worse_than(term.end - term.start, term.start)
      }
    }
  } by {
    prove resolver.glossary.has_tried(
      phrase.stems,
      cover,
      term.end - term.start,
      phrase.stems.size - (term.end - term.start) + 1,
    )
  }
}

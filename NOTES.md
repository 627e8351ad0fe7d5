# Notes

## Open questions

- **Are drafts in English?** The spec doesn't say. Plurals, keywords and the wording of definitions are English. Any alphabet with capitals works in a term, but Estonian case endings aren't understood.
- **Can a singular and its plural be two terms,** as "Term" and "Terms" sometimes are? Today they are one, so the second definition is reported as repeated, and uses link to the first. Otherwise no plural could be linked before the end of the draft.
- **Should an annex of definitions apply to the whole contract?** The spec says that an annex's definitions apply only inside it, so today there is no exception.

## Rules that must always hold

1. Every pending mark is settled exactly once, as a link or a fault, before my document closes.
2. Removing the annotations gives back my exact contract.
3. The longest matching term wins.
4. An annex's own definition applies only inside that annex.
5. A link is never taken back: a use gets the same link whether its target comes before or after it.
6. The final list names every missing, repeated and unused definition, and no others.
7. Nobody else's draft affects mine.

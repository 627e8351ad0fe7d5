# Notes

## Rules that must always hold

1. Every pending mark is settled exactly once, as a link or a fault, before my document closes.
2. Removing the annotations gives back my exact contract.
3. The longest match wins, whether it's known or defined. For the same words, nothing known takes a use from my contract's own definition wherever that applies, in whatever order the three arrive.
4. An annex's own definition applies only inside that annex, however the heading and the definition were recognized. That goes for an annex of definitions too, and a flagged "Appendix 1 to Annex A" isn't inside Annex A.
5. A link is never taken back: a use gets the same link whether its target comes before or after it.
6. The final list names all of these and nothing else, in whatever order they arrive:
   - every missing, repeated and unused definition, where one that a used term relies on isn't unused,
   - every number that's given twice in one list, where a list that merely starts again is another list,
   - every pointer that leads to no definition, and
   - every term of a source that the body defines again, which is the only finding to have a source.
7. Nobody else's draft affects mine.
8. A reference cites the same clauses and annexes with or without its numbers' own dots, and with or without its annexes' captions.

## Other rules

### Terms

- Drafts are in English. Any alphabet with capitals works in a term, but Estonian case endings aren't understood.
- Terms are case-sensitive, so "SUPPLIER" isn't a use of "Supplier". A hyphen matches a space, except before a word in lower case or after a number that starts a term. A leading "The" or "Each" isn't part of a term, though "No" and "All" are if its definition has them.
- A singular and its plural are one term, even "Term" and "Terms". With "Goods" defined, the "Good" of "Good Industry Practice" links to it. Irregular plurals come from a list (src/plurals.stet), and "Bases" belongs to "Base" and not to "Basis".
- A term in capitals has its plural in capitals too, as in "PARTIES", or with a small "s", as in "SLAs". A word of three letters or with no vowel, such as "POS" or "HTTPS", isn't a plural.
- A term's length is its number of words, so a longer term from the body beats an annex's shorter one.
- Any definition in an annex, even `"Fee" includes …`, makes a term of its own, which the annex's uses link to.
- Months, weekdays and a few everyday names need no definition (src/vocabulary.stet). Other proper names are reported as missing terms, unless they're known or have a word such as OÜ.

### Clauses and items

- A number with no dot only starts a clause if it's the next main one. Clause 4 exists once 4.1 does.
- Only a label that starts a paragraph is an item, so after "4.2 The buyer shall (a) pay and (b) wait", "clause 4.2(a)" is a fault. Such a label can also pass for part of a reference, as in "comply with clause 1(c), and (ii) pay".
- An item is in the same list whether it's written "(b)" or "4.2 (b)". After an unnumbered paragraph, "(i)" starts a list, unless it follows (h) and the paragraph doesn't end with a colon.

### References

- "Exhibit A-1" is an annex of its own, and not a part of Exhibit A.
- In lower case, "schedule" and "exhibit" are verbs and not references, even before "no. 4". "Delivery Schedule 2" cites Schedule 2, unless a unit of time follows, as in "the Delivery Schedule 2 days before".
- In an annex, "of this Annex" and "of this Agreement" choose between the annex's clause and the body's.
- "Paragraph (i)" is the item that its own list, or one around it, has already reached, unless it says "below". Otherwise it's the letter from item (h), and a sub-item from any other.
- After a singular keyword, a second number is only cited if it can't be a quantity, as in "clause 4.1 or 4.2" and "clause 4 or 5 below". "Annex 1 and 2" and "Annex 1-3" only cite Annex 1.
- Only the numbers that are written are checked: the two ends of a range, and just clause 2 in "clause 2 et seq.".

### Repeats, pointers and the report

- A use of a repeated term, clause or annex links to the first, and so does a pointer. The first doesn't hold what's under the second, but a clause holds its sub-clauses even out of order.
- These aren't repeats: an annex's definition of a term from the body, `"Fee" has the meaning given in …`, `"Fee" includes …`, and a singular and its plural in one paragraph, unless either is given twice there.
- The items under a repeated clause or item are repeats too, unless an unnumbered paragraph leads into their list.
- What's missing from two annexes of one name is one finding.
- Any linked mention counts as a use, even in a title or in the term's own definition.
- A broken pointer relies on nothing. It's listed under its term's name, and once for a singular and its plural that share it. If the term isn't used, it's listed as unused too.
- `"Fee" has the meaning given in the Agreement` isn't a pointer, so it isn't listed if the body has no "Fee".

### What's known

- It counts toward the limit on items each time that it's sent.
- A null `source` is no source, and one of only spaces isn't empty.

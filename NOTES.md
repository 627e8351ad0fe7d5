# Notes

## Open questions

- **Should a heading be read without its number's own dot too,** as in `Annex 1. – Prices` and `Section 1.1. (Rates)`? Only references were asked for, so these still start nothing unless they're flagged.
- **May a qualifier have commas of its own,** as in `In this Annex, "Fee", for support, hosting or training, means …`? "Between two commas" was taken to end at the next one, since going on would let an unrelated "means" define the name. So unless the name opens its paragraph, this defines nothing.

## Rules that must always hold

1. Every pending mark is settled exactly once, as a link or a fault, before my document closes.
2. Removing the annotations gives back my exact contract.
3. The longest match wins, whether it's known or defined.
4. An annex's own definition applies only inside that annex, whether its heading was flagged or has any of the forms in README.md, and with or without a qualifier.
5. A link is never taken back: a use gets the same link whether its target comes before or after it.
6. The final list names every missing, repeated and unused definition, and no others.
7. Nobody else's draft affects mine.
8. The final list names every number that's given twice in one list, and no list that merely starts again.
9. The final list names every pointer that leads to no definition, and no other, whether its target comes before or after it.
10. The final list never calls a definition unused while a used term relies on it.
11. Wherever my contract's own definition applies, nothing known of the same words takes a use from it, whether it comes before or after that use, and whenever what's known is sent.
12. The final list names every term of a source that the body defines again, whichever of the two arrives first, and gives a source for no other.
13. A reference cites the same clauses and annexes with or without its numbers' own dots, and with or without its annexes' captions.

## Other rules

- Drafts are in English. Any alphabet with capitals works in a term, but Estonian case endings aren't understood.
- A singular and its plural are one term, even "Term" and "Terms", so a second definition is a repeat. With "Goods" defined, the "Good" of "Good Industry Practice" links to it.
- An annex of definitions is no exception to rule 4.
- `"Fee" includes …` or `"Fee" has the meaning given in clause 1` in an annex makes a term of its own, which the annex's uses link to.
- Unless it's flagged as a heading, "Appendix 1 to Annex A" starts nothing, so what follows belongs to the part that it stands in. Flagged, it's an annex of its own, without Annex A's terms.
- Only a label that starts a paragraph is an item, so after "4.2 The buyer shall (a) pay and (b) wait", "clause 4.2(a)" is a fault. Such a label can also pass for part of a reference, as in "comply with clause 1(c), and (ii) pay".
- If "1." starts again under each "Article IV", it's a repeat, and references lead to the first.
- "(h)", "(i)", "(i)" is a letter with a sublist, and not a repeat.
- Terms are case-sensitive, so "SUPPLIER" isn't a use of "Supplier". A hyphen matches a space, except before a word in lower case or after a number that starts a term. A leading "The" or "Each" isn't part of a term, though "No" and "All" are if its definition has them.
- A term in capitals has its plural in capitals too, as in "PARTIES", or with a small "s", as in "SLAs". A word of three letters or with no vowel, such as "POS" or "HTTPS", isn't a plural. Irregular plurals come from a list (src/plurals.stet), and "Bases" belongs to "Base" and not to "Basis".
- A term's length is its number of words. Of two overlapping terms of one length, the earlier wins. A longer term from the body beats an annex's shorter one.
- Uses of a repeated term, clause or annex link to the first. Two annexes with the same name keep separate definitions, though what's missing from both is one finding.
- These aren't repeats: an annex's definition of a term from the body, `"Fee" has the meaning given in …`, `"Fee" includes …` (with or without a colon or a dash), and a singular and its plural in one paragraph, unless either is given twice there.
- The items under a repeated clause or item are repeats too, unless an unnumbered paragraph leads into their list.
- An item is in the same list whether it's written "(b)" or "4.2 (b)".
- After an unnumbered paragraph, "(i)" starts a list, unless it follows (h) and the paragraph doesn't end with a colon.
- "Exhibit A-1" is an annex of its own, and not a part of Exhibit A.
- In lower case, "schedule" and "exhibit" are verbs and not references, even before "no. 4".
- "Delivery Schedule 2" cites Schedule 2, unless a unit of time follows, as in "the Delivery Schedule 2 days before".
- Any linked mention counts as a use, even in a title or in the term's own definition.
- A pointer links to the first clause, item or annex of its number, which doesn't hold what's under a second. A clause holds its sub-clauses even out of order, and Article II holds Section 2.1.
- A pointer is listed under its term's name, and once for a singular and its plural that share it. If the term isn't used, it's listed as unused too.
- A term that's relied on counts as used, so what it relies on isn't unused either. A pointer that leads only to another pointer relies on nothing.
- An annex's `"Fee" has the meaning given in the Agreement` or `"Fee" is defined in the Agreement` relies on the body's "Fee", unless the annex also gives it a meaning of its own. It isn't a pointer, so it isn't listed if the body has no "Fee".
- `clause 2 et seq.` cites clause 2, and nothing after it. Before any wording that names a clause, the body or an annex, it cites what it would without "et seq.".
- In an annex, "clause 2" is the annex's own if it has one, and otherwise the body's. "Of this Annex" and "of this Agreement" choose one or the other.
- "Paragraph (i)" is the item that its own list, or one around it, has already reached, unless it says "below". Otherwise it's the letter from item (h), and a sub-item from any other.
- After a singular keyword, a second number is only cited if it can't be a quantity, as in "clause 4.1 or 4.2" and "clause 4 or 5 below". "Annex 1 and 2" and "Annex 1-3" only cite Annex 1.
- Clause 4 exists once 4.1 does. Only the two ends of a range of clauses are checked.
- A paragraph that starts with a number such as "1.5" starts that clause. A number with no dot does so only if it's the next main clause.
- A mark is settled at the latest when the body or its annex ends. One that names an annex waits until the document closes.
- Months, weekdays, a few everyday names, and names with a word such as OÜ, Ltd, Act or Court need no definition (src/vocabulary.stet). Other proper names are reported as missing terms, unless they're known.
- What's known serves for the paragraphs already sent, as if it had come first, but a message that would change what an ended part was sent is refused. Words that were left plain when their part ended get their late link at the close.
- A source's term that the body defines again is listed as the source spells it, and under the first source that has it.
- What's known counts toward the limit on items each time that it's sent. A null `source` is no source, and one of only spaces isn't empty.

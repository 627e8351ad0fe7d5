# Notes

## Open questions

- **Are drafts in English?** The spec doesn't say. Plurals, keywords and the wording of definitions are English. Any alphabet with capitals works in a term, but Estonian case endings aren't understood.
- **Can a singular and its plural be two terms,** as "Term" and "Terms" sometimes are? Today they are one, so the second definition is reported as repeated, and uses link to the first. With "Goods" defined, the "Good" of "Good Industry Practice" links to it too. If they were two, no plural could be linked before the end of the draft.
- **Should an annex of definitions apply to the whole contract?** The spec says that an annex's definitions apply only inside it, so today there is no exception.
- **Does `"Fee" includes …` or `"Fee" has the meaning given in clause 1` in an annex make a term of its own?** Today it does, so the annex's uses link there, and the body's "Fee" is reported as unused if nothing else uses it.
- **Is "Appendix 1 to Annex A" a part of its own?** Today it starts nothing, so its definitions and clauses belong to the part that it stands in.
- **Is "(h)", "(i)", "(i)" a repeated letter, or a sublist?** The labels can't say. Today it's a sublist, so rule 8 doesn't report it. README.md has the other cases in which lists can't be told apart.
- **Could the editor say which paragraphs are headings?** Today wording decides, and README.md lists the cases that it gets wrong, such as `Annex 1 to the services agreement` and `Section 1.2 Buyer shall pay.` A missed annex's definitions apply to the part before it, and a false one ends that part early.
- **Can items inside a paragraph be cited,** as in "4.2 The buyer shall (a) pay and (b) wait" or "4.2 Payment. (a) …"? Today only a label that starts a paragraph is an item, so "clause 4.2(a)" is a fault. Such a label can also pass for part of a reference, as in "comply with clause 1(c), and (ii) pay".
- **Can "1." and "2." start again under each "Article IV"?** Today they're reported as repeats, and references lead to the first. They could be numbered under their article.
- **Is `"Fee" has the meaning given in clause 2` enough if clause 2 doesn't define it?** Today it is, and nothing is reported. It could be reported as missing, though then so would a term that clause 2 defines in words that aren't recognized.

## Rules that must always hold

1. Every pending mark is settled exactly once, as a link or a fault, before my document closes.
2. Removing the annotations gives back my exact contract.
3. The longest matching term wins.
4. An annex's own definition applies only inside that annex, whichever of the forms in README.md its heading has.
5. A link is never taken back: a use gets the same link whether its target comes before or after it.
6. The final list names every missing, repeated and unused definition, and no others.
7. Nobody else's draft affects mine.
8. The final list names every number that's given twice in one list, and no list that merely starts again.

## Other rules

- Terms are case-sensitive, so "SUPPLIER" isn't a use of "Supplier". A hyphen matches a space, except before a word in lower case or after a number that starts a term. A leading "The" or "Each" isn't part of a term, though "No" and "All" are if its definition has them.
- A term in capitals has its plural in capitals too, as in "PARTIES", or with a small "s", as in "SLAs". A word of three letters or with no vowel, such as "POS" or "HTTPS", isn't a plural. Irregular plurals come from a list (src/plurals.stet), and "Bases" belongs to "Base" and not to "Basis".
- A term's length is its number of words. Of two overlapping terms of one length, the earlier wins. A longer term from the body beats an annex's shorter one.
- Uses of a repeated term, clause or annex link to the first. Two annexes with the same name keep separate definitions, though what's missing from both is one finding.
- These aren't repeats: an annex's definition of a term from the body, `"Fee" has the meaning given in …`, `"Fee" includes …`, and a singular and its plural in one paragraph, unless either is given twice there.
- The items under a repeated clause or item are repeats too, unless an unnumbered paragraph leads into their list.
- An item is in the same list whether it's written "(b)" or "4.2 (b)".
- After an unnumbered paragraph, "(i)" starts a list, unless it follows (h) and the paragraph doesn't end with a colon.
- "Exhibit A-1" is an annex of its own, and not a part of Exhibit A.
- In lower case, "schedule" and "exhibit" are verbs and not references, even before "no. 4".
- "Delivery Schedule 2" cites Schedule 2, unless a unit of time follows, as in "the Delivery Schedule 2 days before".
- Brackets that follow a clause's number and open with a capital hold its title, unless they have two words in lower case besides small ones such as "of" and "the".
- Any linked mention counts as a use, even in a title or in the term's own definition.
- In an annex, "clause 2" is the annex's own if it has one, and otherwise the body's. "Of this Annex" and "of this Agreement" choose one or the other.
- "Paragraph (i)" is the item that its own list, or one around it, has already reached, unless it says "below". Otherwise it's the letter from item (h), and a sub-item from any other.
- After a singular keyword, a second number is only cited if it can't be a quantity, as in "clause 4.1 or 4.2" and "clause 4 or 5 below". "Annex 1 and 2" and "Annex 1-3" only cite Annex 1.
- Clause 4 exists once 4.1 does. Only the two ends of a range of clauses are checked.
- A paragraph that starts with a number such as "1.5" starts that clause. A number with no dot does so only if it's the next main clause.
- A mark is settled at the latest when the body or its annex ends. One that names an annex waits until the document closes.
- Months, weekdays, a few everyday names, and names with a word such as OÜ, Ltd, Act or Court need no definition (src/vocabulary.stet). Other proper names are reported as missing terms.

# Reviews

## 2027-01-08, at 18ea50f

Everything here was seen on the built server. " / " separates a document's messages, and a close follows.

**Tried:** about 70 drafts by hand, with ordinary wording that resembles a definition, a heading or a reference. These found the bugs below. The rest found none:

- 46,700 random drafts with `known` at any point. Each ended as with it sent first, and each of the 1,579 refusals would have changed a piece.
- 1.6 million paragraphs of jumbled legal words and odd characters. There was no crash, and the text always came back exactly.
- 30 repetitive paragraphs of 200 KB, none of which took over 0.4 s.
- Twelve drafts of nearly 4 MiB at once. All got their reports, and a small draft beside them was right, though it waited up to 3 s.
- Bad JSON, input cut short, a minute's silence, a shutdown, and a refusal with over 1 MB sent ahead.

### Bugs, worst first

1. **A term that's only mentioned in brackets is taken for a definition, which hides a missing term.**
   - Input: `1. The buyer pays all sums (including, without limitation, the "Fee").` / `2. The buyer pays the Fee.`
   - Right: Fee is missing in [1, 2], as it is with `(including the "Fee")`. Nothing defines it (rule 6).
   - Seen: paragraph 1 `defines` Fee, the use links to it, and the report is empty.
   - So it is with `(such as the "Fee")`, `(other than the "Fee")` and `(including but not limited to the "Fee")`. If the body does define Fee, such a mention there is reported as a repeat. In an annex, it takes the annex's uses from the body's definition, without warning.
2. **A reference to a missing item passes if there's a space before its label.**
   - Input: `1. The buyer pays.` / `2. Clause 1 (b) does not apply.`
   - Right: 1(b) is missing in [2], as it is with `Clause 1 (b) applies.` and `Clause 1(b) does not apply.`
   - Seen: "Clause 1" links to paragraph 1, "(b)" is plain, and the report is empty. So it is before "is", "sets out", "if" and "the". Where the item does exist, the link leads to its clause instead.
3. **An annex's caption sends its paragraph to the body.**
   - Input: `1. The buyer pays.` / `2. The rates in Annex A (Prices), paragraph 1 apply.` / `Annex A` / `1. Rates`
   - Right: "paragraph 1" links to paragraph 4, as it does without "(Prices)".
   - Seen: it links to the body's clause 1, and the report has only the term Prices missing. `Annex A (Prices) clause 2` and `Annex A, Part 1, paragraph 2` lead to the body too.
4. **Another document's clause is taken for this contract's.**
   - Input: `1. The buyer pays.` / `2. This is subject to clause 1 of the Main Lease.`
   - Right: "clause 1" is left alone, as README.md says of references into other documents, and as it is with `of the Lease`.
   - Seen: it links to paragraph 1. So does `clause 1 of the Contract No. 15`. Clauses that the contract doesn't have are reported as missing, in `clause 9 of the Main Services Agreement`, `Article 53 of the Agreement on the European Economic Area`, and for 13, `Article 13 or Article 14 of the GDPR`.
5. **A caption with a number in it hides the rest of a list.**
   - Input: `1. The buyer pays.` / `2. Clauses 1 (Tier 1 Support) and 9 survive.`
   - Right: clause 9 is missing in [2], as it is with `(Support)`, and the caption is a title and no fault.
   - Seen: "9" is plain and isn't reported, while the term Tier 1 Support is missing.
6. **"Of the Annex A" isn't checked.**
   - Input: `1. The buyer pays.` / `2. The rates in clause 9 of the Annex A apply.` / `Annex A` / `1. Rates`
   - Right: "9 of Annex A" is missing in [2]. The server itself links "Annex A" to this contract's annex.
   - Seen: "clause 9" is plain, and the report is empty.
7. **A name is refused for words that were left plain.**
   - Input: `1. "Customer" means the buyer.` / `2. Finland and Customer agree on this.` / `Annex A` / Names: Finland
   - Right: README.md says that words left plain, "as at the start of a sentence, make nothing too late", and NOTES.md that they get their late link at the close. This "Finland" had no mark, link or fault.
   - Seen: an `error` closes the document. So it does for Jira after the title `2. Jira for Customers`. The refusal does fit README.md's list just above that sentence, so the two disagree, and it may be the sentence that should change.

### For the owner to decide

These are known gaps or look deliberate, but could hurt a user.

- **`known` isn't accepted at every point, as the ticket asked.** `1. The buyer is in Finland.` / `Annex A` / Names: Finland closes the document with an error. So a drafter in an annex who adds a name that the body uses still has to send everything again. This is the first open question in NOTES.md.
- **Some references link to the wrong clause without warning.** `paragraph (b) et seq. of clause 2` leads to the (b) of its own clause (the second open question), and `Schedule 1, clause 1 gives the rates` to the body's clause 1.
- **A missed heading lets one annex's terms into the next.** After `Annex B Prices of the work.` or `Annex A.1 – Rates`, uses link to the earlier annex's definitions. README.md names only the first form.
- **Some undefined terms are never reported.** `2. Supplier shall deliver.` gives an empty report, since the word starts a sentence. So does `The buyer meets the SLA, KPI and the rest.`, where two abbreviations pass for a passage in capitals.
- **An editor that keeps sending after an `error`, and doesn't read, can lose its report.** With a paragraph every 0.4 s, the connection was reset after about 9 s, and only 154 of 1,200 settlements could be read. This looks like the server library's way of closing, but a refused `known` now makes such an error likelier.

## 2027-01-08, second review, at dbf50f1

The code is the same as above, and the first review's findings aren't repeated here. Everything was seen on the built server.

**Tried:** about 250 drafts by hand, on the punctuation of numbers, lists of references, ways to name an annex, definitions with a qualifier, and names beside terms. These found the bugs below. The rest found no others:

- Three real legal texts: the Apache License 2.0 and the Mozilla Public Licenses 1.1 and 2.0. Every link in the last was read, and just the reports of the other two.
- 67,000 paragraphs of 16 to 32 KB, each repeating random runs of legal words, in search of a slow one. None took over 0.02 s or went without its report.
- Eleven kinds of draft at the limits, such as 32,000 annexes, a chain of 55,000 pointers, and `known` after every annex. Each got its report within about 2 s and 170 MB.
- The exact limits of 256 KiB and 4 MiB, CRLF, a byte order mark, NUL, bad UTF-8, half a surrogate pair, deeply nested JSON, and input after the close.
- A draft sent a byte at a time, and 900 editors at once, each with its own `known` split across two writes.

### Bugs, worst first

1. **A dot after a clause's number hides the rest of the reference.**
   - Input: `1.1. The buyer pays.` / `1.2. The rates in clause 1.1. of Annex A apply.` / `Annex A` / `1.1. Rates`
   - Right: "clause 1.1" links to paragraph 4, as it does without the dot. The draft writes all its numbers this way, and the sentence plainly goes on.
   - Seen: it links to the body's 1.1, and the report is empty.
   - Likewise, `Clauses 1.1. and 1.9. survive.` and `Clause 1.1.(b) applies.` don't report the missing 1.9 or 1.1(b), and `§ 1. of the Companies Act` links to the contract's clause 1.
2. **An annex's definition with a qualifier is missed, so its uses get the body's meaning.**
   - Input: `1. "Fee" means 5 euros. The buyer pays the Fee.` / `Annex A` / `1. "Fee", in relation to support, shall mean 7 euros.` / `2. The buyer pays the Fee.`
   - Right: the last "Fee" links to paragraph 3, as it does with "means" for "shall mean". An annex's own definition comes before the body's.
   - Seen: it links to paragraph 1, and the report is empty.
   - So it is with `The "Fee" for this Annex means 7 euros.` and `In this Annex, "Fee", in relation to support, means 7 euros.` In the body, such a second definition isn't reported as a repeat.
3. **An annex's paragraph links to the body when the keyword is repeated, or either is in brackets.**
   - Input: `1. The buyer pays.` / `2. The rates in Annex A, paragraph 1 and paragraph 2 apply.` / `Annex A` / `1. Rates` / `2. Discounts`
   - Right: "paragraph 2" links to paragraph 5, as the 2 does in `paragraphs 1 and 2`.
   - Seen: it links to the body's clause 2. The report is empty, even if the annex has no paragraph 2.
   - `Annex A (clause 1)`, `paragraph 1 (Annex A)`, `clause 1, Annex A` and `clause 1 and clause 2 of Annex A` all link to the body's clause 1.
4. **A caption in a list of annexes hides a missing annex, and is reported as a missing term.**
   - Input: `1. The buyer pays.` / `2. Schedules 1 (Prices) and 2 (Scope) apply.` / `Schedule 1 (Prices)`
   - Right: just Schedule 2 is missing in [2], as it is without the captions. Words in a title are never faults, and aren't in `clause 1 (Prices)`.
   - Seen: "2" is plain and isn't reported, while the terms Prices and Scope are missing. A lone `Schedule 1 (Prices)` in a sentence gets the false fault too.
5. **A term before "of" and a company's name is never reported as missing.**
   - Input: `1. The buyer holds the Shares of Kask OÜ.`
   - Right: Shares is missing in [1], as it is with `in Kask OÜ` (rule 6). It's no part of the company's name.
   - Seen: there's no mark, and the report is empty. So it is with `the Purchase Price of Kask OÜ` and `the Annual Budget of Tamm AS`.
6. **The noun "means" makes a definition, which hides a missing term.**
   - Input: `1. "Confidential" documents are sent by secure means only.` / `2. The buyer keeps them Confidential.`
   - Right: Confidential is missing, since nothing defines it (rule 6).
   - Seen: paragraph 1 `defines` it, the use links to it, and the report is empty.
   - `Payment means accepted by the seller are cards and cash.` defines Payment, and `Electronic means such as email suffice.` gets Electronic reported as unused.
7. **A second item isn't checked if it has its clause's number.**
   - Input: `1. The buyer pays:` / `(a) rent.` / `2. A breach of clause 1(a) or 1(e) ends the lease.`
   - Right: 1(e) is missing in [3], as it is with `clause 1(a) or (e)`. It can't be a quantity, which is why NOTES.md leaves a second number out.
   - Seen: "1(e)" is plain, and the report is empty.
   - Nor is the missing 9 reported in `breaches clause 1, 8 or 9.`, `Clauses 1 & 9 survive.` or `Clauses 1,2 and 9 survive.`
8. **A law's section is taken for the contract's if the law's full name comes first.**
   - Input: `1. The buyer pays.` / `2. This is subject to Law of Obligations Act § 1.`
   - Right: "§ 1" is left alone, as README.md says of references into other documents, and as it is in `VÕS § 1`.
   - Seen: it links to paragraph 1, and so does `Companies Act 2006, section 1`. With `§ 115`, clause 115 is reported as missing.
9. **"Section(s)" is read as a reference to item (s).**
   - Input: `1. The buyer pays.` / `2. Headings of section(s) are for convenience.`
   - Right: the report is empty, since nothing is cited.
   - Seen: clause 2(s) is missing in [2]. `Clause(s) 1 and 9 survive.` gets the same fault, and its 9 isn't checked.

### For the owner to decide

These are known gaps or look deliberate, but could hurt a user.

- **"Of" and any capitalized word turn a reference's check off.** `notice under clause 9 of the Force Majeure Event` and `The list in Annex B of the Products` are taken to cite other documents, so a missing clause 9 or Annex B isn't reported. So is `Clause 9 of the General Terms`, where that's the contract's name for its own clauses.
- **A reused clause that names the wrong annex passes.** In Annex B, `clause 1 of this Annex A` links "clause 1" to Annex B's and "Annex A" to Annex A, and the report is empty.
- **Annexes numbered `A.1`, `A.2` aren't followed.** `Clause A.9 applies.` is plain and isn't reported. README.md doesn't list this style or warn of it.
- **A sublist under (h) needs a colon.** After `(h) give notice if—` / `(i) …` / `(ii) …`, the (ii) is numbered 1(i)(ii), so `Clause 1(h)(ii)` is reported as missing. A later letter (i) is reported as a repeat, and `clause 1(i)` links to the sub-item.
- **An amount that starts a paragraph becomes a clause,** as NOTES.md says. After `2.5 times the rent.`, `See clause 2.5.` links to it, and the missing clause isn't reported.
- **A term that ends in "Schedule" is lost before an amount.** With "Payment Schedule" defined, `Under the Payment Schedule 50% is due` reports it as unused, and Payment and Schedule 50 as missing.
- **A term that has a word such as "Court" or "Regulation" is never missing.** `The buyer pays the Court Fees.` gives an empty report.

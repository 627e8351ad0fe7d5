# Reviews

## 2027-01-08, at 18ea50f

Everything here was seen on the built server. " / " separates a document's messages, and a close follows.

**Tried:** about 70 drafts by hand, with ordinary wording that resembles a definition, a heading or a reference. These found the bugs below. The rest found none:

- 46,700 random drafts with `known` at any point. Each ended as with it sent first, and each of the 1,579 refusals would have changed a piece.
- 1.6 million paragraphs of jumbled legal words and odd characters. There was no crash, and the text always came back exactly.
- 30 repetitive paragraphs of 200 KB, none of which took over 0.4 s.
- Twelve drafts of nearly 4 MiB at once. All got their reports, and a small draft beside them was right, though it waited up to 3 s.
- Bad JSON, input cut short, a minute's silence, a shutdown, and a refusal with over 1 MB sent ahead.

### Bugs, worst first

1. **A term that's only mentioned in brackets is taken for a definition, which hides a missing term.**
   - Input: `1. The buyer pays all sums (including, without limitation, the "Fee").` / `2. The buyer pays the Fee.`
   - Right: Fee is missing in [1, 2], as it is with `(including the "Fee")`. Nothing defines it (rule 6).
   - Seen: paragraph 1 `defines` Fee, the use links to it, and the report is empty.
   - So it is with `(such as the "Fee")`, `(other than the "Fee")` and `(including but not limited to the "Fee")`. If the body does define Fee, such a mention there is reported as a repeat. In an annex, it takes the annex's uses from the body's definition, without warning.
2. **A reference to a missing item passes if there's a space before its label.**
   - Input: `1. The buyer pays.` / `2. Clause 1 (b) does not apply.`
   - Right: 1(b) is missing in [2], as it is with `Clause 1 (b) applies.` and `Clause 1(b) does not apply.`
   - Seen: "Clause 1" links to paragraph 1, "(b)" is plain, and the report is empty. So it is before "is", "sets out", "if" and "the". Where the item does exist, the link leads to its clause instead.
3. **An annex's caption sends its paragraph to the body.**
   - Input: `1. The buyer pays.` / `2. The rates in Annex A (Prices), paragraph 1 apply.` / `Annex A` / `1. Rates`
   - Right: "paragraph 1" links to paragraph 4, as it does without "(Prices)".
   - Seen: it links to the body's clause 1, and the report has only the term Prices missing. `Annex A (Prices) clause 2` and `Annex A, Part 1, paragraph 2` lead to the body too.
4. **Another document's clause is taken for this contract's.**
   - Input: `1. The buyer pays.` / `2. This is subject to clause 1 of the Main Lease.`
   - Right: "clause 1" is left alone, as README.md says of references into other documents, and as it is with `of the Lease`.
   - Seen: it links to paragraph 1. So does `clause 1 of the Contract No. 15`. Clauses that the contract doesn't have are reported as missing, in `clause 9 of the Main Services Agreement`, `Article 53 of the Agreement on the European Economic Area`, and for 13, `Article 13 or Article 14 of the GDPR`.
5. **A caption with a number in it hides the rest of a list.**
   - Input: `1. The buyer pays.` / `2. Clauses 1 (Tier 1 Support) and 9 survive.`
   - Right: clause 9 is missing in [2], as it is with `(Support)`, and the caption is a title and no fault.
   - Seen: "9" is plain and isn't reported, while the term Tier 1 Support is missing.
6. **"Of the Annex A" isn't checked.**
   - Input: `1. The buyer pays.` / `2. The rates in clause 9 of the Annex A apply.` / `Annex A` / `1. Rates`
   - Right: "9 of Annex A" is missing in [2]. The server itself links "Annex A" to this contract's annex.
   - Seen: "clause 9" is plain, and the report is empty.
7. **A name is refused for words that were left plain.**
   - Input: `1. "Customer" means the buyer.` / `2. Finland and Customer agree on this.` / `Annex A` / Names: Finland
   - Right: README.md says that words left plain, "as at the start of a sentence, make nothing too late", and NOTES.md that they get their late link at the close. This "Finland" had no mark, link or fault.
   - Seen: an `error` closes the document. So it does for Jira after the title `2. Jira for Customers`. The refusal does fit README.md's list just above that sentence, so the two disagree, and it may be the sentence that should change.

### For the owner to decide

These are known gaps or look deliberate, but could hurt a user.

- **`known` isn't accepted at every point, as the ticket asked.** `1. The buyer is in Finland.` / `Annex A` / Names: Finland closes the document with an error. So a drafter in an annex who adds a name that the body uses still has to send everything again. This is the first open question in NOTES.md.
- **Some references link to the wrong clause without warning.** `paragraph (b) et seq. of clause 2` leads to the (b) of its own clause (the second open question), and `Schedule 1, clause 1 gives the rates` to the body's clause 1.
- **A missed heading lets one annex's terms into the next.** After `Annex B Prices of the work.` or `Annex A.1 – Rates`, uses link to the earlier annex's definitions. README.md names only the first form.
- **Some undefined terms are never reported.** `2. Supplier shall deliver.` gives an empty report, since the word starts a sentence. So does `The buyer meets the SLA, KPI and the rest.`, where two abbreviations pass for a passage in capitals.
- **An editor that keeps sending after an `error`, and doesn't read, can lose its report.** With a paragraph every 0.4 s, the connection was reset after about 9 s, and only 154 of 1,200 settlements could be read. This looks like the server library's way of closing, but a refused `known` now makes such an error likelier.

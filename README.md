# Contract Terms Kept Straight

A contract that's assembled from reusable clauses can use a term that nothing defines, or cite a clause that isn't there. This TCP server finds those slips while an editor streams it the draft, a paragraph at a time.

Each paragraph returns at once, with its terms and references linked to their targets. Where a target could still arrive, the mention gets a pending *mark*, which a later message *settles* as a link or a *fault*. A final report lists what's missing, repeated and unused.

## Checking a contract

Build the server and start it. It saves nothing, and has no sign-in or TLS, so keep it on a private network.

    stet build
    tmp/main --listen 127.0.0.1:9000

Then send it a draft of two paragraphs, from bash in another terminal:

```bash
exec 3<>/dev/tcp/127.0.0.1/9000
cat >&3 <<'END'
{"type":"paragraph","text":"The Fees are due under clause 9."}
{"type":"paragraph","text":"“Fee” means 100 euros."}
{"type":"close"}
END
cat <&3
```

The server links "Fees" once its definition arrives, and reports that there is no clause 9:

```json
{"type":"paragraph","paragraph":1,"pieces":[{"text":"The "},{"text":"Fees","note":{"pending":0}},{"text":" are due under "},{"text":"clause 9","note":{"pending":1}},{"text":"."}]}
{"type":"paragraph","paragraph":2,"pieces":[{"text":"“"},{"text":"Fee","note":{"defines":{"kind":"term","name":"Fee","paragraph":2}}},{"text":"” means 100 euros."}]}
{"type":"settled","mark":0,"outcome":"link","paragraph":1,"piece":1,"pieces":[{"text":"Fees","note":{"link":{"kind":"term","name":"Fee","paragraph":2}}}]}
{"type":"settled","mark":1,"outcome":"fault","paragraph":1,"piece":3,"pieces":[{"text":"clause 9","note":{"fault":{"kind":"clause","name":"9"}}}]}
{"type":"report","paragraphs":2,"missing":[{"kind":"clause","name":"9","paragraphs":[1]}],"repeated":[],"unused":[],"unusable":[]}
```

## What's proved, and what's only tested

The server first reads a paragraph's English, to find its headings, definitions, references and runs of capitalized words, and which part (the body or one annex) each reference cites. **That reading is only tested.** A misread paragraph can get a wrong link or none, so [an empty report can mislead](#when-an-empty-report-can-mislead).

What the server does with its reading is proved, for each paragraph and for the close:

- **Every mark is settled exactly once** before the report, and nothing else is settled. A settlement holds no further marks. It's a fault if any of its words is, and otherwise it has a link.
- **Removing the annotations gives back the exact text.** Whatever replaces a piece of a paragraph later has that piece's place and text. If the piece had no mark, it gains only links.
- **The longest term wins,** and of two that are as long, the earlier. Each link is on the words of its term, and each word that needs a term gets a link or a fault. Every term's fault has such a word.
- **A reference is linked if its target has been found,** and is otherwise a fault. The target has the number or the name that's cited.
- **An annex's own definition applies only inside that very annex,** where it comes before the body's.
- **A link is final.** A mention is only linked before its part ends if no later definition could change that, and nothing is a fault while a later paragraph could still bring its target.
- **The report agrees with what was sent.** It lists a paragraph as missing something just if such a fault was sent for it, and names a clause or an annex as its fault did. It lists a defined term as unused just if nothing linked to it, and no linked term relies on it, directly or through others.
- **A broken pointer is reported.** A [pointer](#pointers), such as `"Fee" has the meaning given in clause 2`, is listed just if its clause or annex holds no definition of the term. A term relies only on what its pointer leads to, or on the body's term that it only adds to or takes its meaning from. Both are proved from the server's records of pointers and definitions, and keeping those records is only tested.
- **What the editor says is [already known](#whats-already-known) never takes a use from the contract's own definition** of the same words. It carries over from part to part. As each name is added, another document's term takes the place of a mere name, and otherwise the first stays.
- **Another document's term is reported if the body defines it again in full,** whichever came first. The finding has that document and its name for the term, and no other repeat has a document.
- **A known name is refused as too late just if it would change a match** that the server recorded when a part ended, and then nothing in its message becomes known. Capitalized words that were left with no mark and no link among them are linked at the close, by all that's known and by nothing else.
- **Every reply is handed on to be sent,** unless the connection fails, and the remaining settlements and the report come last.

The proofs don't rule out a crash, running out of memory, or refusing a request that should be accepted. These things are only tested:

- Headings, numbers, definitions, pointers, plurals and references are read as this page says, and no text makes that crash. A reference cites the same with or without its numbers' own dots and its annexes' captions, and a qualifier doesn't hide a definition.
- A mark is settled as soon as its link is certain, and no piece gets a second late link. Clause 4 exists once 4.1 does, and a link to a clause has the right paragraph, even between annexes of one name.
- Every pointer and definition is recorded, with the clauses and the annex that hold it and where its meaning comes from. A pointer is followed to where its reference links.
- The right known names are ignored, and the rest are added in order and counted. Their message leaves the waiting marks, the clauses and the pointers as they were. None is refused without need, and a document ends as it would have with them sent first.
- The rest of the report is right. That covers the other repeats, the names that can't be terms, how faults, missing terms and broken pointers are named, the annex that something is missing in, and how paragraphs are grouped into findings.
- The JSON and the connection are read and written correctly, and each paragraph is annotated just as it was sent. Early closes and the largest documents end with a report, and simultaneous editors don't affect each other.

The tests also compare generated contracts with a plain model that reads the whole contract at once (src/model.tests), both directly and through the server. They compare which messages are refused, which marks are pending, every link's target and every finding.

## When an empty report can mislead

These are known limits. The rules of wording further down give others beside each rule.

**A missing term goes unreported** if it:

- starts a sentence, as in `Supplier shall deliver.`, or stands beside another abbreviation, as in `the SLA, KPI and the rest`,
- passes for part of a name, as in `the Shares of Kask OÜ` and `the Court Fees`, or
- is taken as defined by the noun "means", as in `"Confidential" documents go by secure means only` and `Payment means accepted are cards`.

**A missing clause, item or annex goes unreported** in:

- a label after a space and before most words, as in `Clause 1 (b) does not apply`, which links to clause 1,
- the later numbers of `clause 1(a) or 1(e)`, `clause 1, 8 or 9` and `Clauses 1 & 9`, and all of `Clauses 1,2 and 9`,
- `clause 9 of the Annex A`, and anything "of" a capitalized name, as in `clause 9 of the General Terms` and `Annex B of the Products`,
- numbers with a letter first, as in `Clause A.9`, and
- `clause 2.5`, if an amount such as `2.5 times the rent` starts a paragraph.

**A link leads to the wrong place** in these cases:

- Another document's clause is taken for this contract's in `clause 1 of the Main Lease`, `clause 1 of the Contract No. 15`, `Article 53 of the Agreement on Trade`, `Law of Obligations Act § 1`, and the 13 of `Article 13 or Article 14 of the GDPR`.
- An annex's clause is taken for the nearest one in `Annex A (clause 1)`, `paragraph 1 (Annex A)`, `clause 1, Annex A` and `Annex A, Part 1, paragraph 2`. So is the one further from the annex's name in `Annex A, paragraph 1 and paragraph 2` and `clause 1 and clause 2 of Annex A`.
- In Annex B, `clause 1 of this Annex A` links to Annex B's clause.
- After a missed heading, such as `Annex A.1 – Rates`, the annex before it goes on, and so do its terms.

**A finding can also be false:**

- `section(s)` cites an item (s), and `Clause(s) 1 and 9` checks neither number.
- A sublist under (h) needs a colon before it, or its (i) is read as the letter.
- `the Payment Schedule 50% is due` cites Schedule 50, and doesn't use the term.

## The protocol

A connection carries one document, and each message is one line of JSON. The editor may send ahead without waiting for replies.

| The editor sends | |
|-|-|
| `{"type":"known","names":["…"]}` | Names that need no definition. With `"source":"…"`, they're terms which that other document defines. Send any number of these, before or between paragraphs or after the last, but see [When to send it](#when-to-send-it). |
| `{"type":"paragraph","text":"…"}` | The next paragraph. Add `"listing":true` to a line of a table of contents or a list of annexes, so that it doesn't start a clause or an annex. Add `"heading":true` to a heading, so that it does. |
| `{"type":"close"}` | The end of the document. |

| The server sends | |
|-|-|
| `known` | The names that were `ignored`, as sent and in order, because they'd be unusable as terms. It comes in its turn, and has no paragraph number. |
| `paragraph` | The paragraph's number, from 1, and its `pieces`, whose texts add up to it exactly. |
| `settled` | A `mark` and its `outcome`, which is `link` or `fault`. Its `pieces` take the place of the marked one, which is at `paragraph` and `piece`, counting from 0 in the paragraph as it was first returned. A mark such as "Supplier and Customer" may hold several terms, and is a fault if any is missing. |
| `late_link` | The same without a mark, for a plain piece that turned out to use a term. |
| `error` | A `message` that says why the document is closing early: a bad request, a limit, the end of the input or a shutdown. The remaining settlements and the report still follow, though a shutdown only waits 4 seconds for the editor to read them. |
| `report` | The last message. It lists the terms, clauses and annexes that are `missing` or `repeated`, and the terms that are `unused` or `unusable`. Each has a `kind`, a `name`, its `paragraphs` and, outside the body, the `annex` that they're in. A source's term that's repeated also has its `source`. |

A piece may have a `note`, which is a `link` to a target, a `pending` mark's number, a `fault`, or the target that it `defines`. A target has a `kind` (`term`, `clause` or `annex`), a `name`, a `paragraph` and, if it's inside one, an `annex`. A known target has no `paragraph`, and is either of the kind `name`, or a `term` with a `source`.

A request may have 256 KiB, and a document's requests 4 MiB in all. A document is also full once it holds 250,000 known names and terms, targets, pointers, unusable definitions and words that had to wait. It's closed after a minute of silence. An editor that leaves the server unable to write for a minute is disconnected with no report, which can happen if it sends over 8 MiB before it reads. One that keeps sending after an `error`, and doesn't read, can lose its report too.

## What's already known

```json
{"type":"known","names":["Finland","Node.js"]}
{"type":"known","names":["Supplier","Business Day"],"source":"Master Agreement"}
{"type":"paragraph","text":"“Business Day” means a weekday. The Supplier works in Finland each Business Day."}
{"type":"close"}
```

```json
{"type":"known","ignored":["Node.js"]}
{"type":"known","ignored":[]}
{"type":"paragraph","paragraph":1,"pieces":[{"text":"“"},{"text":"Business Day","note":{"defines":{"kind":"term","name":"Business Day","paragraph":1}}},{"text":"” means a weekday. The "},{"text":"Supplier","note":{"pending":0}},{"text":" works in "},{"text":"Finland","note":{"pending":1}},{"text":" each "},{"text":"Business Day","note":{"link":{"kind":"term","name":"Business Day","paragraph":1}}},{"text":"."}]}
{"type":"settled","mark":0,"outcome":"link","paragraph":1,"piece":3,"pieces":[{"text":"Supplier","note":{"link":{"kind":"term","name":"Supplier","source":"Master Agreement"}}}]}
{"type":"settled","mark":1,"outcome":"link","paragraph":1,"piece":5,"pieces":[{"text":"Finland","note":{"link":{"kind":"name","name":"Finland"}}}]}
{"type":"report","paragraphs":1,"missing":[],"repeated":[{"kind":"term","name":"Business Day","source":"Master Agreement","paragraphs":[1]}],"unused":[],"unusable":[]}
```

What's known applies in the body and every annex of this document alone. It's matched as a defined term is, and the longest match wins. For the same words, an annex's own definition comes first, then the body's, then a source's term, and last a name. Between two sources, or two spellings, the first sent wins. The contract may yet define the same words, so a use is only linked to what's known when its part ends, by a settlement or a late link.

What's known is never unused, and satisfies no pointer. A source's term is `repeated` if the body defines it, before or after it's sent, other than by "includes", "has the meaning" or "is defined in". It's listed under the first source that has it, as that source spells it.

- The message is a bad request if it has no list of texts, has an empty source, or comes too late, as below. It counts toward the sizes above, and each name that isn't ignored counts toward the 250,000. Names and sources have no other limit on their length.
- A name has to have a term's form, so `force majeure`, `Node.js`, `Kask Inc.`, `McDonald's`, `Annex A` and one of over 16 words are ignored. Send `Node`, `Kask Inc` and `McDonald`.
- Case matters, and a name only covers its own words. With `Mari Tamm` and `Helsinki` known, `Tamm` and `HELSINKI` are missing, and so is the `Office` of `Helsinki Office`.
- Other wordings that only refer to the source, such as `"Fee": as defined in the Master Agreement`, are reported as repeats.
- A source's own name isn't known unless it's sent as a name too.
- Every link repeats its name and its source as they were sent, so long ones make long replies.

### When to send it

`known` may be sent at any point before the close. It serves for the paragraphs already sent as well as for later ones, and the document ends with the same links and report as if it had come first.

There's one exception. An annex's heading ends the part before it and settles its uses, which is never taken back. So a message that would change a piece that an ended part already had a settlement or a late link for is a bad request. The `error` has the name, nothing in that message becomes known, and the draft has to be sent again with that name earlier. A name is too late if, in such a piece, it would:

- cover words that were left without a link, as `Finland` does after a fault on it,
- beat a term that was linked, as `Customer Portal` does `Customer`, or
- be a source's term, where the same words were linked to a mere name.

So send a name before the end of the first part that uses it. A piece that an ended part left with no mark and no link at all, as in `Finland is near`, makes nothing too late, and gets its late link at the close. But a plain word can be too late if it shares its piece with a link or a fault, as `Finland` does in `Finland and Customer agree`.

## What it recognizes

- **Numbering:** `4.`, `4.2.1` and `Article IV`, with lists nested under them: `(a)`, `(i)`, `(A)`, `(1)`. Any number such as `1.5` that starts a paragraph starts that clause.
- **Annexes:** a heading such as `Annex A – Prices`, `Schedule 2`, `Appendix IV` or `Exhibit B-1`. Each runs until the next, and has its own numbering. In headings and references alike, `No` or `Nr` may stand before the number or letter on the same line, in any case and with or without a dot. `Annex No. 2` is named `Annex 2` in targets and the report. `Nos.` and `№` aren't recognized.
- **Definitions:** `"Fee" means …`, `Kask OÜ (the „Supplier“)`, `hereinafter the "Customer"` and the like.
- **Terms:** up to 16 capitalized words, which may be joined as in `Statement of Work`, `Sub-processor` or `Tier 1 Support`. Their plurals and possessives are uses too. Any other definition, such as one in lower case, is reported as `unusable`.
- **References:** `clause 4.2(a)`, `Sections 1 to 3`, `paragraph (b)`, `paragraph (b) of clause 4`, `clause 2 of Annex A`, `Annex A clause 2`, `Annexes A and B`. Those into other documents, such as `section 5 of the Companies Act`, `GDPR Article 28` and `Annex I to Regulation 5`, are left alone. So is the `paragraph 2` in `paragraph 2 of clause 5`.

A mention is linked at once if nothing that comes later could change the link. So inside an annex, a term from the body stays pending until the annex ends, since the annex might yet define it again. A mark is settled at the latest when the body or its annex ends, but one that names an annex may wait until the close. A plain `clause 2` cites the nearest clause 2, which is the annex's own if it has one, and otherwise the body's.

Capitals prove nothing at the start of a sentence, in a title or in a passage in capitals. Words there get no mark and are never faults by themselves, but they're linked if they are terms. Nor is a name with a word such as OÜ, Ltd, Act or Court ever a fault (src/vocabulary.stet).

## Headings and sentences

Wording can't always tell a heading from a sentence that starts with a reference, so the editor may flag one. With `"heading":true`, a paragraph that opens with an annex's name or a clause's number starts that annex or clause, whatever follows, and the rest is read as after any heading. The flag changes nothing if it's false, if the paragraph opens any other way, or if it's also a `listing`. A numeral still needs its keyword, so `IV. Payment` starts nothing.

Without the flag, these rules decide.

**A name or a number and a dash or a colon** are a heading, unless they make a range with no spaces, as in `Clause 5-7 shall survive.` So `Annex 1 - 3 apply.` is taken for a heading. Write `Annexes`.

**A name or a number and a capitalized word** are a heading, unless words in lower case follow and the paragraph ends as a sentence or an item does, with `.`, `;`, `:`, `,`, "and" or "or". So `Annex 1 Technical specification` is a heading, but is missed if a dot or a sentence follows in its paragraph.

**A name or a number and a caption,** in brackets or quotation marks, are a heading if they fill their line, as `Annex 1 (Prices)` and `Annex 1 „Prices“` do. With a dot or a semicolon after them, as in a list of annexes, they're a reference. A label isn't a caption, so the headings `Schedule 3.1(a)` and `Section 1.3 (a) The buyer pays.` are missed.

**An annex's name and "to"**, with or without a caption between them, are a heading if the rest of the line is written as a title, as in `Annex 2 to Contract No. 15 dated 8 January 2027`. Apart from numbers, every word has to have a capital or be a small word such as "the", "this", "of" or "dated" (src/vocabulary.stet), and at least one needs a capital. No dot ends this title, and its words are never faults. `Annex 1 to this Agreement sets out the Fee.` is a reference.

- `Annex 1 to the services agreement` is missed, and so is a heading with a sentence after it on the same line.
- A sentence with a line break after `Annex 1 to this Agreement` is taken for a heading. So is such a line in a list of annexes, unless it's sent as a `listing`.
- `Appendix 1 to Annex A`, which names a second annex straight after "to", is two references and starts nothing. With `To` or `TO` it's an ordinary heading.

**"Section", "Clause", "Article", "Paragraph" or "§" and a number** start that clause if they stand alone, or come before a title, a definition such as `"Fee" means …`, or a capitalized opening word such as "The", "Each", "If", "A" or "In" (src/vocabulary.stet). `Section 1.2 The buyer shall pay:` starts clause 1.2, while `Clause 5 applies.` and `Clause 5 Payment applies.` are references.

- A sentence that opens any other way is missed, as in `Section 1.2 Buyer shall pay.` A dash or a colon after the number makes it a heading.
- A reference whose caption has an opening word, such as `Clause 5 The Services applies.`, is taken for a heading if it starts a paragraph.

## References and definitions that wording can't settle

**A dot straight after a cited number** is the number's own if what follows on its line is a word in lower case, a comma, a dash, a caption, or a label with no space before it. The reference and its sentence are then read as if it weren't there, as in `clause 1.1. of Annex A`, `Clauses 1.1., 1.2. and 1.9. survive` and `Clause 1.1.(b)`. So it is after a label, or an annex's number or letter. Any other dot ends the sentence.

- `clause 1.1. In Annex A`, `CLAUSE 1.1. OF ANNEX A` and `clause 1.1. (b)` all cite the nearest clause 1.1, without warning. So does `clause 1.1.` with a line break after it.
- A new sentence or item that starts in lower case or with a dash is read as part of the reference's sentence.
- Brackets that hold a remark, or end with a dot, only count as a caption here if a word in lower case, a comma or a dash follows them.
- This doesn't make a heading, so `Section 1.1. (Rates)` and `Annex 1. – Prices` need the flag.

**A caption** is in brackets after a clause's number or an annex's name, and opens with a capital. A reference cites just what it would without it, and a list goes on past it, as in `Annex A (Prices), paragraph 1` and `Schedules 1 (Prices) and 2 (Scope)`. Its words are a title, and never faults, unless two are in lower case besides small ones such as "of" and "the". Then it's a remark, so Bank needs a definition in `Schedule 1 (Payment is made by the Bank)`. Terms and references in either are linked.

- Brackets aren't a caption if they open in lower case or with a quotation mark, hold more brackets, a definition or a reference with a number, or end with an annex's name. They end the reference, so `Annex A (as amended), paragraph 1` cites the nearest clause 1, and `Schedules 1 (“Price List”) and 2` doesn't check Schedule 2, both without warning.
- So it is with a title that has no brackets, as in `Annex A – Prices, paragraph 1`.

**An annex's name, a comma and a reference** are read as if the comma weren't there when the keyword is "paragraph" or "paragraphs", or when the reference ends its sentence. So `Schedule 1, paragraph 3 gives the rates` and `See Schedule 1, Section 3.` cite the schedule, while `Subject to Schedule 1, clause 3 applies` cites the nearest clause 3. A sentence ends at `!`, `?`, `:`, a dot that isn't a number's own, or the end of its paragraph.

- `Despite Schedule 1, paragraph 2 applies` is taken for the schedule's paragraph. Add `of this Agreement`.
- `Schedule 1, clause 3 gives the rates` and `as in Schedule 1, clause 3;` cite the nearest clause 3, without warning. Leave out the comma.

**"Art." and "Sec." before a number** on their line are read as "Article" and "Section", in references and headings alike, as in `Art. 2 Payment` and `Sec. IV`.

- They may be in any case. In lower case they're ordinary words after a number, a hyphen, "a", "the", "prior" or "work(s) of", as in `30 sec.` and `the state of the art.`
- Otherwise a sentence that ends with such a word runs on into a number, so `… the Prior Art. 2 copies are due` cites clause 2.
- `Arts.`, `Secs.`, `Cl.`, `Para.` and `Art` with no dot aren't recognized.

**A citation of a law** is left alone even if a number has four digits, or if "et seq.", ", paragraph 1" or ", point (b)" stands before the law's name, as in `§§ 115 and 1043 of the Law of Obligations Act` and `Article 6(1), point (b), of the GDPR`. Here a law's name is GDPR, TFEU, CISG or VÕS, or has the word Act, Code, Convention, Decree, Directive, Law, Ordinance, Regulation(s), Statute or Treaty.

- Before any other name, the first number is taken for the contract's clause, as in `§ 823 et seq. of the BGB` and `clause 9, paragraph 1 of the Lease`. So it is with other words in between, as in `Article 6 paragraph 1 of the GDPR` and `Article 6, first sentence, of the GDPR`.
- `Despite clause 9, paragraph 1 of the Code of Conduct applies` is taken for one citation of a law, so clause 9 isn't checked.
- In `GDPR Article 6, paragraph 1`, where the name comes first, the paragraph is taken for the contract's.
- `clause 2, paragraph 1 of Annex A` cites the nearest clause 2, which may be another.

**"Et seq."** is passed over before any wording that names a clause, the body or an annex, as in `paragraph (b) et seq. of clause 4`, `clause 2 et seq. in Annex A` and `clause 2, et seq., of this Agreement`.

- `clause 2 et seq. In Annex A` is taken for two sentences, and `clause 2 et seq., in Annex A` is read as `clause 2, in Annex A`. Both cite the nearest clause 2.
- It isn't passed over before a caption or another number, so `clauses 2 et seq. and 9` doesn't check clause 9.

**A quoted name, a qualifier and "means" or "shall mean"** are a definition anywhere in a paragraph, and a second one in a part is a repeat. A qualifier is the words between two commas in one sentence, as in `"Fee", in relation to support, shall mean …`, or "for" or "in" with "this" and one more word, as in `The "Fee" for this Annex means …`. If the name opens its paragraph, any words of its first sentence may stand before the verb, unless they start with another, such as "is" or "shall".

- Further on, other qualifiers are missed, so in an annex the uses get the body's meaning, without warning. So it is with `The "Fee" for support means`, with `The "Fee" in this Annex A means`, and with a third comma, a colon or the dot of an abbreviation in the qualifier.
- No qualifier may stand before another verb, such as "includes" or "has the meaning".
- `Missing the "Deadline", even once, means a penalty` is taken for a definition. "Means" is only taken for a noun before "of", a dot, or a verb such as "is".

**A quoted name in brackets** is only a use after "including", "such as", "other than", "not limited to", "without limitation", or a word such as "see", "of" or "except" (src/definitions.stet). A comma and an article may stand between. So is a name that's joined to such a mention by "and" or "or", and each name of a list that ends so, as in `(such as the "Tax", the "Toll" or the "Fee")`. `(including its successors, the "Supplier")` is a definition.

- After only a comma, or after words with no quotation marks, a name is still defined, as Toll is in `(such as the "Tax", the "Toll")` and `(such as rent or the "Toll")`. So it is after other wordings, as in `(unlike the "Toll")`.
- `(all costs without limitation, the "Costs")` defines nothing. Add "hereinafter".
- A mention is still defined if a verb such as "means" comes straight after it, but not if a qualifier stands between. Outside brackets, that goes for the five wordings above when no comma follows them.

**"Shall be defined as", "hereinafter jointly" and "hereinafter separately"** define a name in quotation marks. One "hereinafter" may serve two, as in `hereinafter jointly the "Sellers" or separately a "Vendor"`.

**After "hereinafter" or "hereinafter referred to as",** a term that runs to the closing bracket needs no quotation marks, as in `(hereinafter the Agent)`.

- It still needs them outside brackets, before anything else in them, and after any other wording. So `(hereinafter the Agent, code 1)` and `(hereinafter jointly the Parties)` define nothing, and nor does a name in lower case or one that cites a clause or an annex.
- Any capitalized words there are taken for one term, even `(hereinafter Buyer and Seller)`.

## Pointers

A pointer is any wording of "has the meaning … in" or "is defined in" with a single clause or annex of this contract straight after it, as in `"Fee" has the meaning given in clause 2`. The report lists the term as `unusable`, with the pointer's paragraph, unless the clause or annex that it links to holds a definition of that term that isn't itself a pointer. A clause holds its own paragraph, its sub-clauses and items, and the unnumbered paragraphs that follow any of them. Uses link to their part's first definition, even if that's a pointer.

- Other wordings aren't checked, such as `given by clause 2`, `given in clauses 2 and 3`, `given in this Annex` and `given below, except in Annex A`.
- A pointer is listed if its clause defines the term in words that aren't recognized, or under another name, as with `"Fee" has the same meaning as "Price" in clause 2`.
- A pointer that opens a paragraph with a colon or a dash, as in `"Fee": has the meaning given in clause 2`, is checked too. Such a mark before "has the meaning", "is defined in" or "includes" makes no difference to what's repeated. Further on in a paragraph, `"Fee": has the meaning …` isn't a pointer or a definition.
- Numbers say what a sub-clause is, so `Article II` holds `Section 2.1`, but not a clause `3.` that stands under it.

A definition that a used term relies on isn't `unused`. A term relies on the definition that its pointer leads to, and an annex's term that has only "includes" relies on the body's term of that name. Neither changes a link.

Any wording of "has the meaning … in" or "is defined in" counts as "includes" does, if "the" or "this" and just "Agreement" or "Contract" follow. A longer name is taken for another document's, as in `the Contract Law Act`, `the Contract No. 15` and `the Agreement on Trade`, and even in `the Agreement for the Term`.

## Repeated items

A label that's given twice in one list is `repeated`. Each list gets its own finding, with just the paragraphs that clash. A list goes on across an unnumbered paragraph, unless the next item starts again from a first label: `(a)`, `(i)`, `(A)`, `(I)` or `(1)`. References always link to the first item of that number.

- A second `(a)` straight after an unnumbered paragraph is taken for a new list, even if it's a slip.
- Numbers such as `1.` are clauses and not labels, so they can't start again within the body or one annex.
- A list nested in another of the same style is read as part of it, so their labels can be reported as repeats.
- A later list in another style is numbered under the earlier one, as in `1(ii)(a)`. If it has a sublist in the earlier style, only a colon before that sublist keeps its labels from being reported.
- `(i)` is read as a letter or a numeral by what comes before it. Straight after the letter `(i)`, a second one opens a sublist and isn't reported.

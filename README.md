# Contract Terms Kept Straight

A TCP server that annotates a contract's defined terms and clause references as an editor streams it in. Each paragraph returns at once, with links and pending marks. The marks are settled as their targets arrive, and a final report lists what's missing, repeated and unused.

    stet build
    tmp/main --listen 127.0.0.1:9000

It saves nothing, and has no sign-in or TLS, so keep it on a private network.

## An example

In bash, with the server running:

```bash
exec 3<>/dev/tcp/127.0.0.1/9000
cat >&3 <<'END'
{"type":"paragraph","text":"The Fees are due under clause 9."}
{"type":"paragraph","text":"“Fee” means 100 euros."}
{"type":"close"}
END
cat <&3
```

```json
{"type":"paragraph","paragraph":1,"pieces":[{"text":"The "},{"text":"Fees","note":{"pending":0}},{"text":" are due under "},{"text":"clause 9","note":{"pending":1}},{"text":"."}]}
{"type":"paragraph","paragraph":2,"pieces":[{"text":"“"},{"text":"Fee","note":{"defines":{"kind":"term","name":"Fee","paragraph":2}}},{"text":"” means 100 euros."}]}
{"type":"settled","mark":0,"outcome":"link","paragraph":1,"piece":1,"pieces":[{"text":"Fees","note":{"link":{"kind":"term","name":"Fee","paragraph":2}}}]}
{"type":"settled","mark":1,"outcome":"fault","paragraph":1,"piece":3,"pieces":[{"text":"clause 9","note":{"fault":{"kind":"clause","name":"9"}}}]}
{"type":"report","paragraphs":2,"missing":[{"kind":"clause","name":"9","paragraphs":[1]}],"repeated":[],"unused":[],"unusable":[]}
```

## The protocol

A connection carries one document, and each message is one line of JSON. The editor may send ahead without waiting for replies.

| The editor sends | |
|-|-|
| `{"type":"paragraph","text":"…"}` | The next paragraph. Add `"listing":true` to a line of a table of contents or a list of annexes, so that it doesn't start a clause or an annex. |
| `{"type":"close"}` | The end of the document. |

| The server sends | |
|-|-|
| `paragraph` | The paragraph's number, from 1, and its `pieces`, whose texts add up to it exactly. |
| `settled` | A `mark` and its `outcome`, which is `link` or `fault`. Its `pieces` take the place of the marked one, which is at `paragraph` and `piece`, counting from 0 in the paragraph as it was first returned. A mark such as "Supplier and Customer" may hold several terms, and is a fault if any is missing. |
| `late_link` | The same without a mark, for a plain piece that turned out to use a term. |
| `error` | A `message` that says why the document is closing early: a bad request, a limit, the end of the input or a shutdown. The remaining settlements and the report still follow, though a shutdown only waits 4 seconds for the editor to read them. |
| `report` | The last message. It lists the terms, clauses and annexes that are `missing` or `repeated`, and the terms that are `unused` or `unusable`. Each has a `kind`, a `name`, its `paragraphs` and, outside the body, the `annex` that they're in. |

A piece may have a `note`, which is a `link` to a target, a `pending` mark's number, a `fault`, or the target that it `defines`. A target has a `kind` (`term`, `clause` or `annex`), a `name`, a `paragraph` and, if it's inside one, an `annex`.

A request may have 256 KiB, and a document's requests 4 MiB in all. A document is also full once it holds 250,000 targets and words that had to wait. It's closed after a minute of silence.

## What it recognizes

- **Numbering:** `4.`, `4.2.1` and `Article IV`, with lists nested under them: `(a)`, `(i)`, `(A)`, `(1)`.
- **Annexes:** a heading such as `Annex A – Prices`, `Schedule 2`, `Appendix IV` or `Exhibit B`. Each runs until the next, and has its own numbering. In headings and references alike, `No` or `Nr` may stand before the number or letter on the same line, in any case and with or without a dot. `Annex No. 2` is named `Annex 2` in targets and the report. `Nos.` and `№` aren't recognized.
- **Definitions:** `"Fee" means …`, `Kask OÜ (the „Supplier“)`, `hereinafter the "Customer"` and the like.
- **Terms:** up to 16 capitalized words, which may be joined as in `Statement of Work`, `Sub-processor` or `Tier 1 Support`. Their plurals and possessives are uses too. Any other definition, such as one in lower case, is reported as `unusable`.
- **References:** `clause 4.2(a)`, `Sections 1 to 3`, `paragraph (b)`, `clause 2 of Annex A`, `Annexes A and B`. Those into other documents, such as `section 5 of the Companies Act`, are left alone.

A mention is linked at once if nothing that comes later could change the link. So inside an annex, a term from the body stays pending until the annex ends, since the annex might yet define it again.

Capitals prove nothing at the start of a sentence, in a title or in a passage in capitals. Words there get no mark and are never faults by themselves, but they're linked if they are terms.

## Headings and sentences

Wording can't always tell a heading from a sentence that starts with a reference, so these rules decide.

**An annex's name and "to"** are a heading if the rest of the line is written as a title, as in `Annex 2 to Contract No. 15 dated 8 January 2027`. Apart from numbers, every word has to have a capital or be a small word such as "the", "this", "of" or "dated" (src/vocabulary.stet), and at least one needs a capital. No dot ends this title, and its words are never faults. `Annex 1 to this Agreement sets out the Fee.` is a reference.

- `Annex 1 to the services agreement` is missed, and so is a heading with a sentence after it on the same line.
- A sentence with a line break after `Annex 1 to this Agreement` is taken for a heading. So is such a line in a list of annexes, unless it's sent as a `listing`.
- `Appendix 1 to Annex A`, which names a second annex straight after "to", is two references and starts nothing. With `To` or `TO` it's an ordinary heading.

**"Section", "Clause", "Article", "Paragraph" or "§" and a number** start that clause if they stand alone, or come before a title or a capitalized opening word such as "The", "Each", "If", "A" or "In" (src/vocabulary.stet). `Section 1.2 The buyer shall pay:` starts clause 1.2, while `Clause 5 applies.` and `Clause 5 Payment applies.` are references.

- A sentence that opens any other way is missed, as in `Section 1.2 Buyer shall pay.` and `Section 1.2 "Fee" means …`. A dash or a colon after the number makes it a heading.
- A reference whose caption has an opening word, such as `Clause 5 The Services applies.`, is taken for a heading if it starts a paragraph.

## Repeated items

A label that's given twice in one list is `repeated`. Each list gets its own finding, with just the paragraphs that clash. A list goes on across an unnumbered paragraph, unless the next item starts again from a first label: `(a)`, `(i)`, `(A)`, `(I)` or `(1)`. References always link to the first item of that number.

- A second `(a)` straight after an unnumbered paragraph is taken for a new list, even if it's a slip.
- Numbers such as `1.` are clauses and not labels, so they can't start again within the body or one annex.
- A list nested in another of the same style is read as part of it, so their labels can be reported as repeats.
- A later list in another style is numbered under the earlier one, as in `1(ii)(a)`. If it has a sublist in the earlier style, only a colon before that sublist keeps its labels from being reported.
- `(i)` is read as a letter or a numeral by what comes before it. Straight after the letter `(i)`, a second one opens a sublist and isn't reported.

## What's proved, and what's tested

Proved, of the messages that are built for any document:

- No mark is given out twice, each has had exactly one settlement by the time of the report, and nothing else is settled. A settlement holds no further marks.
- A paragraph's pieces add up to its exact text, and a settlement's to the text of its mark.
- Among a phrase's words, the terms that are chosen are defined and don't overlap, and a term only loses to an overlapping one with at least as many words.
- A mention outside an annex is never resolved to that annex's term, either at once or when its mark is settled. A lookup takes the annex's own definition before the body's. Finding where each annex starts is only tested.

Only tested:

- Reading English: numbering, headings, definitions, phrases, plurals and references, and that no text makes this crash. These follow drafting conventions, so unusual wording can be misread.
- That the chosen terms become the right links, that a link is the same wherever its target comes, and the report. Generated contracts are compared with a plain model that reads the whole contract at once, however their headings are worded. Generated lists check which items are reported as repeated.
- Late links, the JSON, early closes, simultaneous editors and the largest documents.

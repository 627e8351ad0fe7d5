// Scans some paragraphs, and returns the last with what was found in brackets.
fn scanned(paragraphs: [Str], is_listing: Bool = false) -> Text {
  var scanner = Scanner(), last = ""
  for text in paragraphs { last = scanner.scan(text, is_listing).map(show).join("") }
  last
}

fn show(piece: Piece<Found>) -> Text {
  match piece.note else return piece.text {
    :declaration(:annex(name)) => "[start {name}]"
    :declaration(:clauses(clauses)) => "[start {clauses.map(show_clause).join(" ")}]"
    :declaration(:definition(name, _, _, _)) => "[define {name}]"
    :declaration(:unusable(name)) => "[unusable {name}]"
    :mention(:phrase(_)) => "[{piece.text}]"
    :mention(:reference(reference)) => "[see {reference.name()}]"
  }
}

fn show_clause(clause: Clause) -> Text {
  if clause.series == main_series {
    clause.number
  } else {
    "{clause.number} in series {clause.series}"
  }
}

expect scanned([`1.1 "Fee" means the Price in clauses 2 and 3 of Annex A.`])
  == `[start 1.1] "[define Fee]" means the [Price] in [see 2 of Annex A] and [see 3 of Annex A] of [see Annex A].`

expect scanned(["Under Clause 4 Fees follow Article 28 GDPR"])
  == "[Under] [see 4] [Fees] follow Article 28 [GDPR]"

expect scanned(["4.2 (h) (i) pay"]) == "[start 4.2 4.2(h) 4.2(h)(i)] pay"
expect scanned(["4.2", "(h) pay:", "", "(i) now"]) == "[start 4.2(h)(i)] now"
expect scanned(["4.2", "(h) pay;", "(i) now"]) == "[start 4.2(i)] now"
expect scanned(["4.2", "(a) pay", "and also:", "(a) wait"]) == "[start 4.2(a) in series 1] wait"
expect scanned(["4.2", "Annex A", "(a) pay"]) == "[start (a)] pay"
expect scanned(["Annex A – prices"]) == "[start Annex A] – prices"
expect scanned(["Annex A – prices"], is_listing: true) == "[see Annex A] – prices"
expect scanned(["Annex No. 2 – prices"], is_listing: true) == "[see Annex 2] – prices"
expect scanned(["Appendix No. 1 to Annex No. 2"]) == "[see Appendix 1] to [see Annex 2]"
expect scanned(["in Exhibits No. I and nr. II"]) == "in [see Exhibit I] and [see Exhibit II]"
expect scanned(["in this annex no fee is due"]) == "in this annex no fee is due"

test "a definition is unusable if no phrase could match it" {
  name = each("business day", "Annex A Services", "Annex Nr 2 Fee", "Long" + " Long".repeat(16))
  expect scanned(["“{name}” means"]) == "“[unusable {name}]” means"
}

import ./editor { stream }
import ./reading { cited_in, each_citation, names_in, references_in, tokens_of }

expect names_in(each("clause 4.2", "Section 4.2.", "Sub-clause 4.2", "subsection 4.2", "§4.2"))
  == "4.2"

expect names_in("clause 4(h)(i) applies") == "4(h)(i)"
expect names_in("clause 4(a)(b)") == "4(a)(b)"
expect names_in("clause 5 (a) pay") == "5"
expect names_in(each("clause 5 (a).", "clause 5 (a) above")) == "5(a)"
expect names_in("Article IV") == "IV"
expect names_in("paragraph (b) below") == "7.1(b)"
expect names_in("paragraph (ii) below") == "7.1(a)(ii)"
expect names_in("paragraph (i) of clause 4(h)") == "4(h)(i)"

expect names_in(each("clause", "clause shall", "Annex", "schedule a visit", "sub-", "Annex Prices"))
  is none

test "a unit of time may follow a reference" {
  expect cited_in(each("In", "Under", "See", "This", "in") + " * Business Days count", "Clause 1")
    == [:clause("1", :nearest)]
  expect cited_in("for the Buyer * days count", "clause 1") == [:clause("1", :nearest)]
}

test "a bare label belongs to the clause that it names, or else to the current one" {
  expect references_in("paragraph (b) of clause 2 of Annex A")
    == [:clause("2(b)", :annex("Annex A"))]
  expect references_in("paragraph (b)") == [:clause("7.1(b)", :this_part)]
}

test "a reference finds the letter (i)" {
  (_, closed) = stream([
    "1.",
    "(g) pay",
    "(h) wait",
    "(i) sign",
    "(j) see paragraph (i) and clauses 1(g) to (i)",
  ])
  expect closed.shown()[4] == "(j) see [paragraph (i)>4] and [clauses 1(g)>2] to [(i)>4]"
}

test "a term is linked wherever it stands among references and quantities" {
  term = each("Net Fee", "Delivery Schedule", "Price Annexes", "Penalty Clause")
  sentence = each(
    "send the * 10 days before",
    "send the * 2 working days before",
    "send the * 3 (three) months before",
    "see clause 1 (*)",
    "see clauses 1 (Scope of the *) and 1 (Rest)",
    "see clause 1 (Except for the * and the rest)",
    "see section 9 (Limits on the *) of the Companies Act",
    "see the * in clause 1",
  )
  (_, closed) = stream(["1. “{term}” means this.", sentence.replace("*", term)])
  expect closed.findings() == []
  expect closed.shown()[1].contains("[{term}>1]")
}

test "a reference needn't be worded as its annex's heading is" {
  (_, closed) = stream([
    "see Annexes 1, 2 and 3, and Schedule nr 4",
    "ANNEX NO. 1",
    "Annex 2 to Contract No. 15 dated 8 January 2027",
    "Annex No 3 to the Agreement – Prices",
    "Schedule 4",
  ])
  expect closed.shown()[0] == "see [Annexes 1>2], [2>3] and [3>4], and [Schedule nr 4>5]"
  expect closed.findings() == []
}

test "Exhibit A-1 and Exhibit A-2 are two annexes" {
  (_, closed) = stream(["see Exhibits A-2 and A-3", "Exhibit A-1", "Exhibit A-2 – Prices"])
  expect closed.shown()[0] == "see [Exhibits A-2>3] and [A-3!]"
  expect closed.findings() == ["missing annex Exhibit A-3 in the body [1]"]
}

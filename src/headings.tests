import ./tokens { tokenize }

// Reads a paragraph that follows clause 4.1.
fn heading_of(text: Str) -> Heading {
  var position = Numbering()
  position.start_clause("4.1")
  read(tokenize(text), position)
}

expect heading_of(each("Annex A", "ANNEX A – PRICES", "Annex A Prices", "Annex A (Prices)")).annex
  == "Annex A"

expect heading_of("Schedule IV\nto the contract").annex == "Schedule IV"

expect heading_of(each("5. Payment", "5 Payment", "Clause 5: Payment", "§ 5 Payment")).decimal
  == "5"

expect heading_of(each("5 The Customer pays.", "Section 5. The Customer pays.")).decimal == "5"
expect heading_of("4.2 (a)(i) pay") == Heading { decimal: "4.2", labels: ["a", "i"], size: 7 }
expect heading_of(each("(b) pay", "b) pay")).labels == ["b"]

test "an ordinary sentence starts nothing" {
  text = each(
    "",
    "Annex A sets out the prices.",
    "Annex A (Prices) applies.",
    "Clause 5 applies.",
    "Schedule 1 Part B sets out the prices.",
    "Clause 5 Payment applies.",
    "Section 2.1. applies.",
    "5 Business Days are allowed.",
    "Clause 5(a)",
    "30 Business Days later",
    "5 copies",
    "8.1.2027",
    "(see below)",
  )
  expect heading_of(text) == Heading {}
}

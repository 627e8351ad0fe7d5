// Returns the number of the last of some labels under clause 1. A colon introduces the next one.
fn number_after(labels: Str) -> Text {
  var numbering = Numbering(), is_introduced = false
  numbering.start_clause("1")
  for label in labels.words() {
    numbering.start_item(label.trim_suffix(":"), is_introduced)
    is_introduced = label.ends_with(":")
  }

  numbering.number()
}

expect number_after("a b i ii") == "1(b)(ii)"
expect number_after("a i A B I 1") == "1(a)(i)(B)(I)(1)"
expect number_after("a i A b") == "1(b)"
expect number_after("a b i ii c") == "1(c)"
expect number_after("a d") == "1(d)"

test "a label that could be a letter or a numeral is read from what came before" {
  expect number_after("g h i") == "1(i)"
  expect number_after("g h: i") == "1(h)(i)"
  expect number_after("g h: i ii i") == "1(i)"
  expect number_after("g h i: i") == "1(i)(i)"
  expect number_after("u v") == "1(v)"
  expect number_after("u i ii iii iv v") == "1(u)(v)"
  expect number_after("u i ii iii iv v v") == "1(v)"
  expect number_after("z aa hh ii") == "1(ii)"
}

expect is_decimal(each("4", "4.2.1", "1.01", "12A"))
expect not is_decimal(each("", "2027", "8.1.2027", "1,000", "3rd", "4ä", "A"))
expect not is_label(each("", "ab", "Iv", "iiv", "2027", "ä", "-"))

test "an event's fragments add up to its line" (event: Event) {
  var line = ""
  encode_in_fragments(event, fragment => line.add(fragment))
  expect line == json.encode(event) + "\n"
}

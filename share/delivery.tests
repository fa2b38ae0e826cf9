test "a line can come from a spreadsheet, a CSV file or a keyboard" {
  line = each("A1\t14.2", "a1,14.20", "A1; 14.2 lb", "  A1   14.2lbs\r\n\n")
  expect read_list(line) == PastedList { arrivals: [Arrival { tag: "A1", weight: 14.2 }] }
}

test "each bad line is reported by its number, and no weight is guessed at" {
  list = read_list("A1 14,2\n\nA2 142\nA3 14.255\nA/4 14\nA5\nA6 9")
  expect list.arrivals == [Arrival { tag: "A6", weight: 9 }]
  expect list.problems == [
    "Line 1: write a tag and then a weight, as in A12 14.25.",
    "Line 3: a bird weighs from 2 to 60 lb.",
    "Line 4: write the weight with up to two decimals.",
    "Line 5: a tag has up to 12 letters, digits and hyphens.",
    "Line 6: write a tag and then a weight, as in A12 14.25.",
  ]
}

test "no line is dropped without a word" (text: Text) {
  list = read_list(text)
  expect list.arrivals.size + list.problems.size == text.lines().count(line => not line.is_blank())
}

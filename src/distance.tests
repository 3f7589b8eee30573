expect parse("250") == (25_000, :plain)
expect parse("12+50.5") == (125_050, :hundreds)
expect parse("1+005.25") == (100_525, :thousands)
expect parse("999999999.99") == (max_distance, :plain)

test "anything else isn't a distance" {
  text = each("", "+50", "1+5", "1+5000", "1+-5", "-5", "1.", ".5", "1.234", "1,000", "1000000000")
  expect parse(text) is none
}

expect Notation.hundreds.place(505) == "0+05.05"
expect Notation.thousands.place(125_050) == "1+250.5"
expect amount_text(123_456_700) == "1,234,567"

test "a place reads back as it was written" (distance: Distance, notation: Notation) {
  expect parse(notation.place(distance)) == (distance, notation)
}

test "the built-in list is read, and the longest phrase wins" {
  list = parse(built_in)
  expect list.meaning_of("Wi Fi") == :amenity("wifi", true)
  expect list.longest(words.tokens("pool table here")) == Match { meaning: :role(:ignore), size: 2 }
  expect list.meaning_of("pool party") is none
  expect list.meaning_of("summer") == :season("summer", months.span(6, 8))
  expect list.meaning_of(":") == :role(:singular_be)
}

test "a quoted phrase needs a capital" {
  list = parse(each("month may: \"May\"\ncondition: may", "condition: may\nmonth may: \"May\""))
  expect list.meaning_of("May") == :month(5)
  expect list.meaning_of("may") == :role(:condition)
}

test "a mistake in the list is refused, with its line" {
  expect parse("# note\n\npool") fails BadLine { line: 3, .. }
  expect parse(
    each("amenity: x", "colour red: x", "season wet: x", "number x: x", "month x: x")
  ) fails BadLine { line: 1, .. }
  expect parse("free: gratis\ncharged: Gratis") fails BadLine {
    line: 2,
    message: "\"gratis\" has another meaning on line 1",
  }
}

test "a column counts characters, and CR LF is one line break" {
  cursor = Cursor("One\r\nCafé: free")
  expect cursor.quote(0, 3) == Quote { text: "One", line: 1, column: 1 }
  expect cursor.moved_to(each(0, 4, 5, 12)).quote(12, 16)
    == Quote { text: "free", line: 2, column: 7 }
}

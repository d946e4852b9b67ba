fn seen(description: Str) -> Text { guest_view(description).text }

test "a tag is read in any case, with any attributes, paired or not" {
  for (name, reads_as) in [
    ("a", ""),
    ("b", ""),
    ("i", ""),
    ("u", ""),
    ("em", ""),
    ("strong", ""),
    ("span", ""),
    ("br", "\n"),
    ("p", "\n\n"),
  ] {
    for form in ["<@>", "</@>", "<@/>", "<@ />", "</@ >", `<@ href="/spa" title='Café'>`] {
      for tag in [form.replace("@", name), form.replace("@", name.upper_ascii())] {
        expect (tag, seen("fr{tag}ee")) == (tag, "fr{reads_as}ee")
      }
    }
  }
}

expect seen(`<a title="1 > 0">map</a>`) == ` 0">map`
expect seen("<a <b>c> <<i>b>") == "<a c> <b>"

test "what only looks like a tag is ordinary text" {
  text = each(
    "<table>",
    "children <5, groups >8",
    "<",
    "</",
    "<>",
    "</>",
    "<b",
    "<b class",
    "< b>",
    "</ b>",
    "<//b>",
    "<bold>",
    "<pre>",
    "<b2>",
    "<bé>",
    "<b\t>",
    "<a\nhref>",
    "<a \r\nhref>",
    "<a x<y>",
  )
  expect seen(text) == text
}

test "a br at the end of its line adds no second break" {
  ending = each("", "  ", "\nb", "  \nb", "\r\nb", " \r\nb")
  expect seen("a<br>{ending}") == "a{ending}"
}

expect seen("a<br> b\n") == "a\n b\n"
expect seen("a<br><br>\nb") == "a\n\nb"
expect seen("a<br></b>\nb<br>\t\nc") == "a\n\nb\n\t\nc"

fn written(description: Str, words: Str) -> Text {
  view = guest_view(description)
  start = view.text.bytes.find_bytes(words) else panic("a guest sees the words")
  span = view.as_written(Span { start, end: start + words.size })
  description[span.start..span.end]
}

expect written("<p>Café <b><i>free</i></b><br>pool", "free") == "free"
expect written("<p>Fr<b>ee</b><br>pool</p>", "Free\npool") == "Fr<b>ee</b><br>pool"

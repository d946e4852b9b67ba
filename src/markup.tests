fn seen(description: Str) -> Text { guest_view(description).text }

test "a tag is read in any case, with any attributes, paired or not" {
  for (name, reads_as) in [
    ("a", ""),
    ("b", ""),
    ("i", ""),
    ("u", ""),
    ("em", ""),
    ("strong", ""),
    ("span", ""),
    ("br", "\n"),
    ("p", "\n\n"),
  ] {
    for form in ["<@>", "</@>", "<@/>", "<@ />", "</@ >", `<@ href="/spa" title='Café'>`] {
      for tag in [form.replace("@", name), form.replace("@", name.upper_ascii())] {
        expect (tag, seen("fr{tag}ee")) == (tag, "fr{reads_as}ee")
      }
    }
  }
}

expect seen(`<a title="1 > 0">map</a>`) == ` 0">map`
expect seen("<a <b>c> <<i>b>") == "<a c> <b>"

test "what only looks like a tag is ordinary text" {
  text = each(
    "<table>",
    "children <5, groups >8",
    "<",
    "</",
    "<>",
    "</>",
    "<b",
    "<b class",
    "< b>",
    "</ b>",
    "<//b>",
    "<bold>",
    "<pre>",
    "<b2>",
    "<bé>",
    "<b\t>",
    "<a\nhref>",
    "<a \r\nhref>",
    "<a x<y>",
  )
  expect seen(text) == text
}

test "a br at the end of its line adds no second break" {
  ending = each("", "  ", "\nb", "  \nb", "\r\nb", " \r\nb")
  expect seen("a<br>{ending}") == "a{ending}"
}

expect seen("a<br> b\n") == "a\n b\n"
expect seen("a<br><br>\nb") == "a\n\nb"
expect seen("a<br></b>\nb<br>\t\nc") == "a\n\nb\n\t\nc"

expect seen("a&nbsp;&amp;&lt;&gt;&quot;&rsquo;&ndash;&euro;&pound;b") == "a &<>\"’–€£b"
expect seen("&#39;&#x20AC;&#X20ac;&#160;&#10;&#x10FFFF;") == "'€€\u{a0}\n\u{10ffff}"
expect seen("&#{"0".repeat(40)}36;&#x{"0".repeat(40)}24;") == "$$"

test "any other name, or a number that isn't a character, is ordinary text" {
  for text in ["&", "&;", "B&B; spa", "&copy;", "&AMP;", "&amp", "&amp ;", "&ampé;", "&39;"] {
    expect seen(text) == text
  }

  for number in ["", "x", "3a", "xg", "-39", "+39", "#39", "xD800", "57343", "x110000"] {
    expect seen("&#{number};") == "&#{number};"
  }

  // Cut down to 32 or 64 bits, these would be a dollar sign.
  huge = each("&#4294967332;", "&#x10000000000000024;")
  expect seen(huge) == huge
}

test "what markup reads as is never read again" {
  expect seen("&amp;euro; &#38;#39; &&amp;;") == "&euro; &#39; &&;"
  expect seen("&lt;b&gt; &#60;p> <b&gt;") == "<b> <p> <b>"
  expect seen("&eu<b>ro; <a title=&gt;&#10;>b") == "&euro; b"
  expect seen("a<br>&nbsp;\nb<br>&#10;") == "a\n \nb\n\n"
}

expect seen("<td title=&euro;>") == "<td title=€>"

fn written(description: Str, words: Str) -> Text {
  view = guest_view(description)
  start = view.text.bytes.find_bytes(words) else panic("a guest sees the words")
  span = view.as_written(Span { start, end: start + words.size })
  description[span.start..span.end]
}

expect written("<p>Café <b><i>free</i></b><br>pool", "free") == "free"
expect written("<p>Fr<b>ee</b><br>pool</p>", "Free\npool") == "Fr<b>ee</b><br>pool"
expect written("A&nbsp;<b>&euro;5&#48;</b>&nbsp;fee", "€50") == "&euro;5&#48;"

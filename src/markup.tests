fn seen(description: Str) -> Text { guest_view(description).text }

test "a tag is read in any case, with any attributes, paired or not" {
  for (name, reads_as) in [
    ("a", ""),
    ("b", ""),
    ("i", ""),
    ("u", ""),
    ("em", ""),
    ("strong", ""),
    ("span", ""),
    ("br", "\n"),
    ("p", "\n\n"),
  ] {
    for form in ["<@>", "</@>", "<@/>", "<@ />", "</@ >", `<@ href="/spa" title='Café'>`] {
      for tag in [form.replace("@", name), form.replace("@", name.upper_ascii())] {
        expect (tag, seen("fr{tag}ee")) == (tag, "fr{reads_as}ee")
      }
    }
  }
}

expect seen(`<a title="1 > 0">map</a>`) == ` 0">map`
expect seen("<a <b>c> <<i>b>") == "<a c> <b>"

test "what only looks like a tag is ordinary text" {
  text = each(
    "<table>",
    "children <5, groups >8",
    "<",
    "</",
    "<>",
    "</>",
    "<b",
    "<b class",
    "< b>",
    "</ b>",
    "<//b>",
    "<bold>",
    "<pre>",
    "<b2>",
    "<bé>",
    "<b\t>",
    "<a\nhref>",
    "<a \r\nhref>",
    "<a x<y>",
  )
  expect seen(text) == text
}

test "a br at the end of its line adds no second break" {
  ending = each("", "  ", "\nb", "  \nb", "\r\nb", " \r\nb")
  expect seen("a<br>{ending}") == "a{ending}"
}

expect seen("a<br> b\n") == "a\n b\n"
expect seen("a<br><br>\nb") == "a\n\nb"
expect seen("a<br></b>\nb<br>\t\nc") == "a\n\nb\n\t\nc"

expect seen("a&nbsp;&amp;&lt;&gt;&quot;&rsquo;&ndash;&euro;&pound;b") == "a &<>\"’–€£b"
expect seen("&#39;&#x20AC;&#X20ac;&#160;&#10;&#x10FFFF;") == "'€€\u{a0}\n\u{10ffff}"
expect seen("&#{"0".repeat(40)}36;&#x{"0".repeat(40)}24;") == "$$"

test "any other name, or a number that isn't a character, is ordinary text" {
  for text in ["&", "&;", "B&B; spa", "&copy;", "&AMP;", "&amp", "&amp ;", "&ampé;", "&39;"] {
    expect seen(text) == text
  }

  for number in ["", "x", "3a", "xg", "-39", "+39", "#39", "xD800", "57343", "x110000"] {
    expect seen("&#{number};") == "&#{number};"
  }

  // Cut down to 32 or 64 bits, these would be a dollar sign.
  huge = each("&#4294967332;", "&#x10000000000000024;")
  expect seen(huge) == huge
}

test "what markup reads as is never read again" {
  expect seen("&amp;euro; &#38;#39; &&amp;;") == "&euro; &#39; &&;"
  expect seen("&lt;b&gt; &#60;p> <b&gt;") == "<b> <p> <b>"
  expect seen("&eu<b>ro; <a title=&gt;&#10;>b") == "&euro; b"
  expect seen("a<br>&nbsp;\nb<br>&#10;") == "a\n \nb\n\n"
}

expect seen("<td title=&euro;>") == "<td title=€>"

fn written(description: Str, words: Str) -> Text {
  view = guest_view(description)
  start = view.text.bytes.find_bytes(words) else panic("a guest sees the words")
  span = view.as_written(Span { start, end: start + words.size })
  description[span.start..span.end]
}

expect written("<p>Café <b><i>free</i></b><br>pool", "free") == "free"
expect written("<p>Fr<b>ee</b><br>pool</p>", "Free\npool") == "Fr<b>ee</b><br>pool"
expect written("A&nbsp;<b>&euro;5&#48;</b>&nbsp;fee", "€50") == "&euro;5&#48;"

// A slow model, from the ticket's words. At each character, it tries the text up to the next >
// as a tag, and that up to the next ; as an entity.
fn modeled(description: Str) -> Text {
  var text = ""
  for line in description.split_inclusive('\n') {
    var rest: Str = line
    while not rest.is_empty() {
      var size = rest.first_chars(1).size, reads_as: Text = rest.first_chars(1)
      if rest.find('>') is some(last)
          and modeled_tag(rest[..=last], rest[last + 1..]) is some(tag) {
        (size, reads_as) = (last + 1, tag)
      } else if rest.find(';') is some(last) and modeled_entity(rest[..=last]) is some(entity) {
        (size, reads_as) = (last + 1, entity)
      }

      text.add(reads_as)
      rest = rest[size..]
    }
  }

  text
}

fn modeled_tag(piece: Str, rest_of_line: Str) -> Text? {
  if not piece.starts_with("<") or piece[1..].has('<') { return none }
  name = try "a b i u em strong span br p".words().first_where(name => {
    ["<@ ", "<@/", "<@>", "</@ ", "</@/", "</@>"].any(
      opening => piece.lower_ascii().starts_with(opening.replace("@", name))
    )
  })

  if name == "p" { return "\n\n" }
  if name == "br" and rest_of_line.replace(" ", "") is not "" | "\n" | "\r\n" { return "\n" }

  ""
}

fn modeled_entity(piece: Str) -> Text? {
  names = "&nbsp; &amp; &lt; &gt; &quot; &rsquo; &ndash; &euro; &pound;".words().list()
  if names.find(piece) is some(at) { return "{" &<>\"’–€£".char_list()[at]}" }

  digits = try (try piece.strip_suffix(";")).strip_prefix("&#")
  number =
    try (digits.parse_digits(10) else digits.lower_ascii().strip_prefix("x")?.parse_digits(16))
  if number is 0xd800..=0xdfff or number > 0x10ffff { none } else { "{Char(u32(number))}" }
}

// Each makes a tag or an entity, or something like one, if it's joined in this order.
table Opening | text: Str {
  tag         | "<"
  end_tag     | "</"
  entity      | "&"
  number      | "&#"
  bare        | ""
}

const middles = "a B i u Em strong span br BR p pre nbsp amp lt gt euro 10 60 x3C xD800 é"
const endings = ">|>|/>| x>|> |>\n|> \r\n| \n>| <>|;|;|;| |\t|\n|"

test "any jumble of markup is read as a slow model reads it" (parts: List<(Opening, u8, u8)>) {
  var description = ""
  (names, ends) = (middles.words().list(), endings.split('|').list())
  for (opening, name, end) in parts {
    description += "{opening.text}{names[name % names.size]}{ends[end % ends.size]}"
  }

  expect seen(description) == modeled(description)
}

test "so is any other text" (description: Text) { expect seen(description) == modeled(description) }

import random
import ./reading_helpers { Piece, findings_at, is_found_at_its_position, pieces }

fn findings_of(description: Str) -> List<Finding> {
  hotel = records.read(`
    {
      "name": "Inn",
      "amenities": [{"name": "TV"}, {"name": "TV", "available": false, "rooms": ["B"]}],
      "rooms": [{"name": "A"}, {"name": "B"}]
    }
    `)

  findings_at(hotel, description)
}

test "a finding has the sentence, its words and the record" {
  [gym, tv] = findings_of("A gym.\r\nCafé?  Enjoy a Television!") else panic("two claims")
  expect gym.verdict == :unconfirmed and gym.records == [] and gym.rooms == []
  expect tv.verdict == :contradicted and tv.rooms == ["B"]
  expect (tv.sentence.text, tv.sentence.line, tv.sentence.column) == ("Enjoy a Television!", 2, 8)
  expect (tv.words.text, tv.words.line, tv.words.column) == ("Television", 2, 16)
  expect tv.records == [CitedRecord { path: "amenities[1]", says: "TV: not available, for B" }]
}

test "money comes first, then contradictions, and ties keep their order" (
  kinds: List<(Verdict, Bool)>,
) {
  sample = findings_of("gym")[0]
  var given = List<Finding>()
  for at, (verdict, is_about_money) in kinds {
    given.push(Finding { ..sample, verdict, is_about_money, file: "{at}" })
  }

  var expected = List<Finding>()
  for money in [true, false] {
    for verdict in [Verdict.contradicted, Verdict.unconfirmed] {
      expected.extend(
        given.filter(finding => finding.is_about_money == money and finding.verdict == verdict)
      )
    }
  }

  expected.extend(given.filter(finding => finding.verdict is :confirmed))
  put_money_first(edit given)
  expect given == expected
}

fn expect_exact_quotes(description: Str) {
  for finding in findings_of(description) {
    expect is_found_at_its_position(finding.sentence, description)
    expect is_found_at_its_position(finding.words, description)
    expect not finding.words.text.is_blank() and finding.sentence.text.contains(finding.words.text)
  }
}

test "any jumble of phrases is read, and quoted exactly" (
  chosen: List<(Piece, Piece, Piece)>,
  noise: Text,
) {
  text = chosen.map(((a, b, c)) => "{pieces[a]} {pieces[b]} {pieces[c]}").join(" ")
  expect_exact_quotes(text)
  expect_exact_quotes("{noise} TV {text.replace(" ", "-")}{noise}")
}

// Writes plain text as a web editor might, with entities for some characters and tags among them.
fn marked_up(text: Str, seed: u64) -> Text {
  tags: List<Text> = ["<b>", "</EM>", `<a href="/spa" title="No TV. Free parking">`, "<span/>"]
  var written = "", rng = random.new(seed), rest = text
  while rest.next_char() is some(char) {
    while rng.below(6) == 0 { written += tags[rng.below(tags.size)] }
    if char is not '<' | '&' and rng.below(4) > 0 {
      written.push_char(char)
    } else if char == '\n' and rest.starts_with("\n") {
      rest = rest[1..]
      written += "</p>"
    } else if char == '\n' {
      is_next_line_blank = rest.cut('\n').0.is_blank()
      written += if is_next_line_blank or rng.below(2) == 0 { "<br>\n" } else { "<br />" }
    } else if char == ' ' {
      written += "&nbsp;"
    } else {
      written += if rng.below(2) == 0 { "&#{Int(char)};" } else { "&#x{Int(char).hex(4)};" }
    }
  }

  written
}

test "markup changes no finding but for its quotations, which read as they did" (
  chosen: List<(Piece, Piece, Piece)>,
  noise: Text,
  seed: u64,
) {
  jumble = chosen.map(((a, b, c)) => "{pieces[a]} {pieces[b]} {pieces[c]}").join(" ")
  text = "Free TV & Wi-Fi at the Inn\n\n{jumble}{noise}".replace("<", "< ").replace("&", "& ")
  description = marked_up(text, seed)
  expect_exact_quotes(description)

  (plain, found) = (findings_of(text), findings_of(description))
  expect found.size == plain.size
  for at, expected in plain {
    expect Finding { ..found[at], sentence: expected.sentence, words: expected.words } == expected
    expect markup.guest_view(found[at].sentence.text).text == expected.sentence.text
    expect markup.guest_view(found[at].words.text).text == expected.words.text
  }
}

test "every kind of subject is quoted exactly, beside any two qualifiers" {
  subject = each(
    "weekly parking",
    "a resort fee",
    "no hidden fees",
    "smoke-free",
    "up to 4 guests",
    "a king or queen bed",
    "a TV, a bath or a patio",
  )

  endings: List<Text> = [
    "",
    ", from $9",
    " | $9 AUD",
    ":\nFree",
    " for 3 nights",
    " (per stay)",
    ", including WiFi",
    " (closed until fall)",
    " or a crib",
    ", except in suites",
  ]

  for first in endings {
    for second in endings {
      description = "Rooms have {subject}{first}{second}."
      for finding in findings_at(Hotel { name: "Inn" }, description) {
        expect is_found_at_its_position(finding.sentence, description)
        expect is_found_at_its_position(finding.words, description)
        expect finding.sentence.text.contains(finding.words.text)
      }
    }
  }
}

test "a room that starts in the middle of a hyphenated word" {
  expect_exact_quotes("TV no-4-rooms")
}

test "a denial that comes before its rates" {
  expect_exact_quotes(
    each("TV included but not parking in some rates", "TV free with not TV in rates")
  )
}

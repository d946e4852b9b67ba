import random
import ./reading_helpers { Piece, findings_at, is_found_at_its_position, pieces }

fn findings_of(description: Str) -> List<Finding> {
  hotel = records.read(`
    {
      "name": "Inn",
      "amenities": [{"name": "TV"}, {"name": "TV", "available": false, "rooms": ["B"]}],
      "rooms": [{"name": "A"}, {"name": "B"}]
    }
    `)

  findings_at(hotel, description)
}

test "a finding has the sentence, its words and the record" {
  [gym, tv] = findings_of("A gym.\r\nCafé?  Enjoy a Television!") else panic("two claims")
  expect gym.verdict == :unconfirmed and gym.records == [] and gym.rooms == []
  expect tv.verdict == :contradicted and tv.rooms == ["B"]
  expect (tv.sentence.text, tv.sentence.line, tv.sentence.column) == ("Enjoy a Television!", 2, 8)
  expect (tv.words.text, tv.words.line, tv.words.column) == ("Television", 2, 16)
  expect tv.records == [CitedRecord { path: "amenities[1]", says: "TV: not available, for B" }]
}

test "money comes first, then contradictions, and ties keep their order" (
  kinds: List<(Verdict, Bool)>,
) {
  sample = findings_of("gym")[0]
  var given = List<Finding>()
  for at, (verdict, is_about_money) in kinds {
    given.push(Finding { ..sample, verdict, is_about_money, file: "{at}" })
  }

  var expected = List<Finding>()
  for money in [true, false] {
    for verdict in [Verdict.contradicted, Verdict.unconfirmed] {
      expected.extend(
        given.filter(finding => finding.is_about_money == money and finding.verdict == verdict)
      )
    }
  }

  expected.extend(given.filter(finding => finding.verdict is :confirmed))
  put_money_first(edit given)
  expect given == expected
}

fn expect_exact_quotes(description: Str) {
  for finding in findings_of(description) {
    expect is_found_at_its_position(finding.sentence, description)
    expect is_found_at_its_position(finding.words, description)
    expect not finding.words.text.is_blank() and finding.sentence.text.contains(finding.words.text)
  }
}

test "any jumble of phrases is read, and quoted exactly" (
  chosen: List<(Piece, Piece, Piece)>,
  noise: Text,
) {
  text = chosen.map(((a, b, c)) => "{pieces[a]} {pieces[b]} {pieces[c]}").join(" ")
  expect_exact_quotes(text)
  expect_exact_quotes("{noise} TV {text.replace(" ", "-")}{noise}")
}

// Writes plain text as a web editor might, with entities for some characters and tags among them.
fn marked_up(text: Str, seed: u64) -> Text {
  tags: List<Text> = ["<b>", "</EM>", `<a href="/spa" title="No TV. Free parking">`, "<span/>"]
  var written = "", rng = random.new(seed), rest = text
  while rest.next_char() is some(char) {
    while rng.below(6) == 0 { written += tags[rng.below(tags.size)] }
    if char is not '<' | '&' and rng.below(4) > 0 {
      written.push_char(char)
    } else if char == '\n' and rest.starts_with("\n") {
      rest = rest[1..]
      written += "</p>"
    } else if char == '\n' {
      is_next_line_blank = rest.cut('\n').0.is_blank()
      written += if is_next_line_blank or rng.below(2) == 0 { "<br>\n" } else { "<br />" }
    } else if char == ' ' {
      written += "&nbsp;"
    } else {
      written += if rng.below(2) == 0 { "&#{Int(char)};" } else { "&#x{Int(char).hex(4)};" }
    }
  }

  written
}

test "markup changes no finding but for its quotations, which read as they did" (
  chosen: List<(Piece, Piece, Piece)>,
  noise: Text,
  seed: u64,
) {
  jumble = chosen.map(((a, b, c)) => "{pieces[a]} {pieces[b]} {pieces[c]}").join(" ")
  text = "Free TV & Wi-Fi at the Inn\n\n{jumble}{noise}".replace("<", "< ").replace("&", "& ")
  description = marked_up(text, seed)
  expect_exact_quotes(description)

  (plain, found) = (findings_of(text), findings_of(description))
  expect found.size == plain.size
  for at, expected in plain {
    expect Finding { ..found[at], sentence: expected.sentence, words: expected.words } == expected
    expect markup.guest_view(found[at].sentence.text).text == expected.sentence.text
    expect markup.guest_view(found[at].words.text).text == expected.words.text
  }
}

test "every kind of subject is quoted exactly, beside any two qualifiers" {
  subject = each(
    "weekly parking",
    "a resort fee",
    "no hidden fees",
    "smoke-free",
    "up to 4 guests",
    "a king or queen bed",
    "a TV, a bath or a patio",
  )

  endings: List<Text> = [
    "",
    ", from $9",
    " | $9 AUD",
    ":\nFree",
    " for 3 nights",
    " (per stay)",
    ", including WiFi",
    " (closed until fall)",
    " or a crib",
    ", except in suites",
  ]

  for first in endings {
    for second in endings {
      description = "Rooms have {subject}{first}{second}."
      for finding in findings_at(Hotel { name: "Inn" }, description) {
        expect is_found_at_its_position(finding.sentence, description)
        expect is_found_at_its_position(finding.words, description)
        expect finding.sentence.text.contains(finding.words.text)
      }
    }
  }
}

test "a room that starts in the middle of a hyphenated word" {
  expect_exact_quotes("TV no-4-rooms")
}

test "a denial that comes before its rates" {
  expect_exact_quotes(
    each("TV included but not parking in some rates", "TV free with not TV in rates")
  )
}

// The verdicts on claims about one thing, at a hotel that charges $35 a night for it.
fn verdicts_on(topic: Str, description: Str) -> List<Verdict> {
  hotel = records.read(`
    {
      "name": "Inn",
      "fees": [
        {"name": "resort fee", "amount": 35, "per": "night"},
        {"name": "parking", "amount": 35, "per": "night"},
        {"name": "sauna", "amount": 35, "per": "night"}
      ],
      "rooms": [{"name": "Family Suite"}, {"name": "Twin"}]
    }
    `)

  findings_at(hotel, description)
    .filter(finding => finding.read_as.contains(topic))
    .map(finding => finding.verdict)
}

const ways_to_leave_out: List<Text> = [
  "Rates do not include @.",
  "Rates from $99 don't include taxes or @.",
  "Room rates do not include breakfast, WiFi and @.",
  "Prices for the Twin do not include a $5 cleaning fee or @.",
  "Rates include WiFi but not @.",
  "Rooms do not include @.",
  "Rooms from $99 do not include breakfast or @.",
  "The Twin includes WiFi, but not @.",
  "Rates do not include:\n- WiFi\n- @",
  "Not included in the rate: @.",
]

test "what isn't included is confirmed at its recorded amount, and contradicted at any other" {
  topic = each("resort fee", "parking", "sauna")
  for opening in ways_to_leave_out {
    for item in [
      "a # of %",
      "a % #",
      "the # (%)",
      "the # (currently %)",
      "the #, which is % at the desk",
      "the #, a charge of %",
      "the # at %, payable on arrival",
      "the #, and it costs %",
      "the #; it is %",
      "the #. It is %",
    ] {
      for (amount, verdict) in [(20, Verdict.contradicted), (35, Verdict.confirmed)] {
        text = opening.replace("@", item).replace("#", topic).replace("%", "${amount} per night")
        expect "{text} {verdicts_on(topic, text)}" == "{text} {[verdict]}"
      }
    }
  }
}

test "a fee that isn't included is never confirmed beside too low an amount" {
  var texts: List<Text> = [
    "The resort fee is not included in rates and costs $20 per night.",
    "The resort fee isn't included in the price ($20 per night).",
    "The resort fee, which rates don't include, is $20 per night.",
    "There's a resort fee, which is not included in your stay, of $20.",
    "Rates are $99, not including a resort fee of $20.",
  ]

  for opening in ways_to_leave_out {
    for item in [
      "a $20 facility resort fee",
      "a resort fee totalling $20",
      "a resort fee of about $20",
      "a resort fee of 20 a night",
      "a resort fee for the pool of $20",
      "the resort fee, which amounts to $20",
      "the resort fee, payable on arrival, of $20",
      "the resort fee, and the amount is $20",
      "extras like the resort fee, currently $20",
      "the resort fee, and the hotel adds $20",
      "the resort fee, but we collect $20 at the desk",
      "the resort fee (for WiFi and the gym) of $20",
      "the resort fee for WiFi and the gym, which is $20",
      "the resort fee, covering WiFi and the gym, of $20",
    ] {
      texts.push(opening.replace("@", item))
    }
  }

  expect texts.filter(text => {
    verdicts_on("resort fee", text)[..] is not [:contradicted | :unconfirmed]
  }) == []
}

const lists_with_the_fee: List<Text> = [
  "the resort fee",
  "the resort fee or parking",
  "parking or the resort fee",
  "towels, the resort fee and bikes",
  "resort fees and city tax",
  "a resort fee (for the pool) or tips",
]

// Each may mean that the resort fee is $20.
const ways_to_give_an_amount: List<Text> = [
  "#, at $20 each",
  "# ($20 apiece)",
  "#, both $20",
  "#, which are all $20",
  "#, each costing $20 a night",
  "# of $20",
  "#: $20",
  "#, a $20 supplement",
  "#, for which we charge $20",
  "#, and the hotel bills $20 for them, as for WiFi",
  "#; each is $20",
  "#; the price is $20",
  "#; we have a pool; the fee is $20",
  "#, which include WiFi and cost $20",
  "#, payable at the desk, at a rate of $20",
  "# (was $35, now $20)",
  "#, $35 and $20 respectively",
  "#, never more than $20",
  "#, at twenty dollars each",
  "#, at 20 francs each",
  "#, at 20 a night",
  "$20 per night for #",
]

test "a fee is never confirmed at too low an amount, wherever the sentence puts it" {
  more_ways: List<Text> = [
    "We do not include @ in our rates.",
    "Rates are $99, not including @.",
    "Please note that @ is not included.",
    "Rates do not cover @.",
    "Rates exclude @.",
  ]

  opening = each(ways_to_leave_out + more_ways)
  for items in lists_with_the_fee {
    texts = ways_to_give_an_amount.map(way => opening.replace("@", way.replace("#", items)))
    expect texts.filter(text => {
      found = verdicts_on("resort fee", text)
      found.is_empty() or found.has(:confirmed)
    }) == []
  }
}

test "an amount that may be a charge's own keeps it from being confirmed" {
  for (topic, text) in [
    ("resort fee", "At $20 per night, the resort fee is not included in rates."),
    ("resort fee", "The resort fee and parking, at $20 each, are not included in rates."),
    ("resort fee", "Rates do not include a $20 cleaning and resort fee."),
    ("resort fee", "Rates do not include the resort fee or parking. They are $20 each."),
    ("resort fee", "Rates do not include the resort fee or parking; the former is $20."),
    ("resort fee", "Rates do not include the resort fee and it covers WiFi and costs $20."),
    ("resort fee", "Not included in the rate, at $20 each:\n- parking\n- resort fee"),
    ("parking", "Rates do not include parking or the resort fee, both $20."),
    ("parking", "At $20 per night, parking is not included in rates."),
  ] {
    expect "{text} {verdicts_on(topic, text)}" == "{text} {[Verdict.unconfirmed]}"
  }

  // One that has its own period is a claim of its own.
  both = "Rates do not include a resort fee of $35 a night or $100 a week."
  expect verdicts_on("resort fee", both) == [:confirmed, :unconfirmed]

  // It can still fail by its own amount.
  expect verdicts_on("resort fee", "Rates don't include a resort fee of $30 or tips ($5).")
    == [:contradicted]
}

test "an amount that's plainly something else's leaves a fee confirmed" {
  for text in [
    "Rates from $9 do not include the resort fee.",
    "Rooms, from $9, do not include the resort fee.",
    "Rates do not include the resort fee and start at $9.",
    "Rates do not include the resort fee, but they are only $9.",
    "Rates that do not include the resort fee are $9.",
    "A resort fee applies, and rooms are $9.",
    "A resort fee applies, and rooms start at $9.",
    "Rates do not include the resort fee or a $5 levy.",
    "Rates do not include a $5 cleaning fee or the resort fee.",
    "Rates do not include parking ($20) or the resort fee.",
    "Rates do not include the resort fee, and parking is $20.",
    "Rates do not include the resort fee ($35) or parking ($20).",
    "Rates do not include a resort fee of $35, which includes a $10 dining credit.",
    "Rates do not include a resort fee of $35 a night ($39 with tax).",
    "Rates do not include the resort fee. Dinner is $20.",
    "Rates do not include the resort fee. Rooms start at $9.",
    "Rates do not include the resort fee. Parking is $20.",
    "Rates do not include the resort fee.\n\nFrom $9 a night.",
    "Extras, at $20 each:\n- towels\nRates do not include the resort fee.",
  ] {
    expect "{text} {verdicts_on("resort fee", text)}" == "{text} {[Verdict.confirmed]}"
  }
}

test "a fee is never confirmed at too low an amount that comes by itself just after it" {
  opening = each(
    "Rates do not include the resort fee. ",
    "Rooms do not include parking or the resort fee.\n",
    "A resort fee applies. ",
    "Resort fee:\n",
    "Resort fee (not included in rates)\n",
    "Rates do not include the resort fee, currently\n",
  )

  for rest in [
    "$20 per night",
    "($20).",
    "Each is $20.",
    "This is $20 a night.",
    "The fee is $20, payable on arrival.",
    "We charge $20 per room per night.",
  ] {
    text = opening + rest
    expect (text, verdicts_on("resort fee", text).has(:confirmed)) == (text, false)
  }
}

import ./reading_helpers { expect_understood, quoted, understood, understood_and_quoted }
import ./records { Room }

test "a heading covers the paragraph below it" {
  for heading in [
    "The Attic\n",
    "## The Attic\n\n",
    "**The Attic**\n",
    "The Attic comes with:\n",
    "The Attic: snug. ",
  ] {
    expect understood("{heading}Sleeps 2. A TV.\n\nA gym.")
      == "sleeps 2, in The Attic; has tv, in The Attic; has gym"
  }

  expect understood("The Attic (sleeps 2)\nTV\nSpa Suite\nBath")
    == "sleeps 2, in The Attic; has tv, in The Attic; has bathtub, in Spa Suite"
  expect understood("Nearby:\n- beach\n- spa\nOn site:\n- gym")
    == "has beach, nearby; has spa, nearby; has gym"
  expect understood(
    "Included:\n- WiFi\n- TV\n- Parking $5\nNot included:\n- Breakfast\nLeisure:\n- Spa"
  ) == "no charge for wifi; has tv; parking at 5.00 USD; breakfast not free; has spa"
  expect understood("- Suites\n- TV") == "has tv"
  expect quoted("The Attic\nA big TV") == "TV"
}

test "a sentence that starts with it finishes the one before" {
  expect understood("We have a pool. It's open in summer.") == "has pool, in Jun-Aug"
  expect understood("Parking is available! It is nearby. It costs $5.")
    == "parking at 5.00 USD, nearby"
  expect understood("We have a pool.\n\nIt's free.") == "has pool"
  expect quoted("We have parking. It is free.") == "parking. It is free"
}

test "what isn't included doesn't take another thing's amount" {
  for text in [
    "Rates from $99 do not include parking",
    "Rates do not include parking and start at $99",
    "Rooms do not include parking and are $99",
    "Rates do not include parking, but they are only $99",
    "Rates do not include parking. They are $99.",
    "Rates that do not include parking are $99",
    "Rates do not include parking or a $5 levy",
    "Rates do not include parking, and dinner costs $30",
  ] {
    expect_understood(text, "parking not free")
  }

  subject = each("Rates", "Rooms")
  expect understood("{subject} do not include WiFi, parking or a resort fee of $20")
    == "wifi not free; parking not free; resort fee at 20.00 USD"
  expect understood("{subject} do not include a $20 resort fee or parking")
    == "resort fee at 20.00 USD; parking not free"
  expect understood("Rooms do not include a TV, from $99") == "no tv"
  expect understood("Rates do not include parking, which is $20 in summer and $10 in winter")
    .ends_with("parking at 20.00 USD, in Jun-Aug; parking at 10.00 USD, in Dec-Feb")
  expect understood("Parking is not included in the rate, but WiFi is")
    == "parking not free; no charge for wifi"
}

test "an amount that's said of each is that of every item that isn't included" {
  for text in [
    "Rates do not include the resort fee or parking, at $20 each",
    "Rates do not include the resort fee or parking at $20 apiece",
    "Rates do not include the resort fee and parking ($20 each)",
    "Rates do not include the resort fee and parking, which are $20 each",
    "Rates do not include the resort fee and parking, which each cost $20",
    "Rates do not include the resort fee or parking, and we charge $20 for each",
    "Rates do not include:\n- the resort fee and parking, $20 each",
    "Rooms do not include the resort fee or parking, at $20 each",
    "The resort fee and parking are not included in rates and cost $20 each",
  ] {
    expect_understood(text, "resort fee at 20.00 USD; parking at 20.00 USD")
  }

  expect understood("Rates do not include a $5 city tax, WiFi, towels or the sauna, at $20 each")
    == "city tax at 5.00 USD; wifi at 20.00 USD; sauna at 20.00 USD"
  expect quoted("Rates do not include WiFi or parking, at $20 each")
    .starts_with("Rates do not include WiFi or parking, at $20|")
}

test "each doesn't share an amount when it may count something else" {
  for text in [
    "Rates do not include WiFi or the shuttle, at $20 each way",
    "Rates do not include WiFi or bikes, at $20 each",
    "Rates do not include WiFi, and breakfast and parking are $20 each",
    "Rates do not include WiFi, but we have parking, at $20 each",
    "Rates do not include WiFi or parking and are $99 each",
  ] {
    expect (text, understood(text).starts_with("wifi not free")) == (text, true)
  }
}

test "the reading says when an amount may be a fee's own" {
  expect understood("Rates do not include the resort fee or parking, which are $20")
    == "resort fee not free, beside an amount that may be its own; parking at 20.00 USD"
}

test "a sentence is read the same when it's wrapped after a word that can't end it" {
  text = each(
    "Rates do not include_a_resort fee of_$20 per night.",
    "Parking costs_$20 a night, or_$5 an hour.",
    "Parking is free from_May to_September.",
    "The_Attic has_2 queen beds and_a_TV.",
    "We do not have_WiFi in_the_Attic.",
    "We have_no_WiFi. Enjoy_our_free_TV. There is_parking.",
    "The_beach is_300 m from_the_Inn.",
  )

  pieces = text.split('_').list()
  expected = understood(pieces.join(" "))
  expect_understood(pieces.join("\n"), expected)
  for at in 1..pieces.size {
    expect_understood("{pieces[..at].join(" ")}\r\n{pieces[at..].join(" ")}", expected)
  }
}

test "a heading or an item isn't taken for the start of the next line's sentence" {
  expect understood("Pets: no\nFree parking.") == "no pets; no charge for parking"
  expect understood("WiFi is free\nParking is available.") == "no charge for wifi; has parking"
  expect understood("Not included\nWiFi.") == "wifi not free"
}

test "numbers and their words keep their other meanings" {
  expect understood(each("A zero emission shuttle", "Among others we have a shuttle"))
    == "has airport shuttle"
  expect understood("Room 4 boasting queen beds").starts_with("has 1 queen bed")

  rooms: List<Room> = [Room { name: "2nd Floor Double" }, Room { name: "3rd Floor Double" }]
  expect understood("Our 2nd floor rooms have a TV", Hotel { name: "Inn", rooms })
    == "has tv, in 2nd Floor Double"
}

test "a cost alone in the next cell or line is read and quoted as it is after a colon" {
  item = each("Parking", "Secure car park", "Sauna", "Resort fee", "WiFi in suites")
  for cost in ["Free", "Included", "$20", "20 euros per car", "From $5 a night", "$5 to $9."] {
    expected = understood_and_quoted("{item}: {cost}\nBreakfast")
    for (opening, link, closing) in [
      ("", " | ", ""),
      ("", "|", ""),
      ("| ", " | ", " |"),
      ("Garden | ", " | ", " | Garden"),
      ("", ":\n", ""),
      ("- ", ":\r\n  ", ""),
      ("**", ":**\n", ""),
      ("", ":\n• ", ""),
    ] {
      text = "{opening}{item}{link}{cost}{closing}\nBreakfast"
      expect (text, understood_and_quoted(text).map(it => it.replace(link, ": ")))
        == (text, expected)
    }
  }
}

test "a table gives an item no cost that isn't alone, or may be something else's" {
  for (text, expected) in [
    ("Parking | Free WiFi", "has parking; no charge for wifi"),
    ("Parking:\nFree WiFi", "has parking; no charge for wifi"),
    ("Parking | Towels | Free", "has parking"),
    ("Parking; free", "has parking"),
    ("Parking\nFree", "has parking"),
    ("Parking:\n\nFree", "has parking"),
    ("Parking:\nFree?", "has parking"),
    ("Free parking | $99", "no charge for parking"),
    ("Spa Suite:\n$99\nTV", "has tv, in Spa Suite"),
    ("Room with a TV | $99", "has tv, in some rooms"),
    ("The Attic | WiFi | Free\nTV", "no charge for wifi, in The Attic; has tv, in The Attic"),
  ] {
    expect_understood(text, expected)
  }
}

test "a row may start in lower case" {
  expect understood(each("parking | free\nwifi | $5", "parking:\nFree\nwifi:\n$5"))
    == "no charge for parking; wifi at 5.00 USD"
  expect understood("Gym | Free\nparking") == "has gym; no charge for parking"
}

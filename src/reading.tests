import ./reading_helpers {
  expect_understood, inn, promises_in, quoted, suites, unclear, understood, understood_and_quoted,
}
import ./records { Room }
import ./wording

test "a heading covers the paragraph below it" {
  for heading in [
    "The Attic\n",
    "## The Attic\n\n",
    "**The Attic**\n",
    "The Attic comes with:\n",
    "The Attic: snug. ",
  ] {
    expect understood("{heading}Sleeps 2. A TV.\n\nA gym.")
      == "sleeps 2, in The Attic; has tv, in The Attic; has gym"
  }

  expect understood("The Attic (sleeps 2)\nTV\nSpa Suite\nBath")
    == "sleeps 2, in The Attic; has tv, in The Attic; has bathtub, in Spa Suite"
  expect understood("Nearby:\n- beach\n- spa\nOn site:\n- gym")
    == "has beach, nearby; has spa, nearby; has gym"
  expect understood(
    "Included:\n- WiFi\n- TV\n- Parking $5\nNot included:\n- Breakfast\nLeisure:\n- Spa"
  ) == "no charge for wifi; has tv; parking at 5.00 USD; breakfast not free; has spa"
  expect understood("- Suites\n- TV") == "has tv"
  expect quoted("The Attic\nA big TV") == "TV"
}

test "a sentence that starts with it finishes the one before" {
  expect understood("We have a pool. It's open in summer.") == "has pool, in Jun-Aug"
  expect understood("Parking is available! It is nearby. It costs $5.")
    == "parking at 5.00 USD, nearby"
  expect understood("We have a pool.\n\nIt's free.") == "has pool"
  expect quoted("We have parking. It is free.") == "parking. It is free"
}

test "what rates include is free, and quoted from the word for rates" {
  expect understood(each("Rates include a TV", "Our rates also include a TV")) == "no charge for tv"
  expect understood("Rates also include WiFi, a TV and a shuttle")
    == "no charge for wifi; has tv; no charge for airport shuttle"
  expect understood("Summer rates also include WiFi and parking")
    == "no charge for wifi, in Jun-Aug; no charge for parking, in Jun-Aug"
  expect understood("Rates for the Attic include:\n- WiFi\nRates for suites include:\n\n- Parking")
    == "no charge for wifi, in The Attic; no charge for parking, in {suites}"
  expect quoted("All our rates also include WiFi and parking")
    == "rates also include WiFi|rates also include WiFi and parking"
}

test "a word for rates means nothing where it isn't what includes" {
  for text in [
    "Highlights of your stay include parking",
    "During your stay amenities include parking",
    "First-rate service also includes parking",
    "The garden stays open and includes parking",
    "Rates are low, and the hotel includes parking",
    "Rates are low. It includes parking.",
    "Parking, and rates also include all taxes",
  ] {
    expect_understood(text, "has parking")
  }

  for text in [
    "Low prices, and all rooms include a TV",
    "Great rates for families, and rooms include a TV",
    "Rates are low, and rooms face north and include a TV",
    "Rooms, at a great price, include a TV",
    "Rooms offer comfort and low rates, and include a TV",
    "Stay in style - rooms include a TV",
  ] {
    expect_understood(text, "has tv")
  }

  expect understood("Parking stays free") == "no charge for parking"
}

test "what rates don't include isn't free, and is never said to be absent" {
  (item, topic) = each(
    ("breakfast", "breakfast"),
    ("the sauna", "sauna"),
    ("a TV", "tv"),
    ("the resort fee", "resort fee"),
    ("parking fees", "parking"),
  )

  for subject in [
    "Rates", "Our prices", "Stays", "Room rates shown", "Rates from $99", "Rates and taxes",
  ] {
    for text in [
      "# do not include @.",
      "# don't include taxes or @.",
      "# never include WiFi, towels and @.",
      "# include neither WiFi nor @.",
      "# do not, however, include @.",
      "# do not yet include @.",
      "# are per night and do not include @.",
      "# include WiFi but not @.",
      "# include taxes, not towels or @.",
      "# also include WiFi (but not @).",
      "# include WiFi, which is fast, but do not include @.",
      "# do not include WiFi, nor do they include @.",
      "# are low. They do not include @.",
      "# are low; they do not include @.",
      "# (tips are extra) do not include @.",
      "# without dinner do not include @.",
      "Bookings at long-stay rates do not include @.",
      "# are low, not including @.",
      "# do not include: towels, @",
      "# do not include:\n- WiFi\n- @",
      "WiFi is included in the rate, but not @.",
      "We do not include @ in our rates.",
    ] {
      description = text.replace("#", subject).replace("@", item)
      found = promises_in(description).map(promise => wording.promise_text(promise, inn()))
      expect "{description} {found.last() else ""}" == "{description} {topic} not free"
      expect not found.any(it => it.starts_with("no ") and not it.starts_with("no charge"))
    }
  }
}

test "a denial of what rates include reaches no further" {
  expect understood("Rates for the Attic do not include WiFi or the sauna")
    == "wifi not free, in The Attic; sauna not free, in The Attic"
  expect understood("Rates do not include parking, but do include WiFi")
    == "parking not free; no charge for wifi"
  expect understood("Rates do not include parking and pets are welcome")
    == "parking not free; has pets"
  expect understood("Rates do not include:\n- parking\nWe have a gym.")
    == "parking not free; has gym"
  expect understood(
    each(
      "Rates include WiFi, but there is no gym",
      "Rates include WiFi, no gym",
      "Rates include WiFi; no gym",
    )
  ) == "no charge for wifi; no gym"
  expect understood("Rates include WiFi but no resort fee")
    == "no charge for wifi; no charge for resort fee"
  expect understood("Rates include WiFi but no breakfast")
    == "no charge for wifi; breakfast not free"
  expect understood("Rates include WiFi (but not parking) and breakfast")
    == "no charge for wifi; parking not free; no charge for breakfast"
  expect understood("Rates include WiFi and the sauna, but not in June")
    .ends_with("sauna not free, in Jun")
  expect understood("Rates are low, but rooms do not include a TV") == "no tv"
  expect quoted("Sorry, the price doesn't include WiFi or the sauna")
    == "price doesn't include WiFi|price doesn't include WiFi or the sauna"
}

test "what isn't included doesn't take another thing's amount" {
  for text in [
    "Rates from $99 do not include parking",
    "Rates do not include parking and start at $99",
    "Rooms do not include parking and are $99",
    "Rates do not include parking, but they are only $99",
    "Rates do not include parking. They are $99.",
    "Rates that do not include parking are $99",
    "Rates do not include parking or a $5 levy",
    "Rates do not include parking, and dinner costs $30",
  ] {
    expect_understood(text, "parking not free")
  }

  subject = each("Rates", "Rooms")
  expect understood("{subject} do not include WiFi, parking or a resort fee of $20")
    == "wifi not free; parking not free; resort fee at 20.00 USD"
  expect understood("{subject} do not include a $20 resort fee or parking")
    == "resort fee at 20.00 USD; parking not free"
  expect understood("Rooms do not include a TV, from $99") == "no tv"
  expect understood("Rates do not include parking, which is $20 in summer and $10 in winter")
    .ends_with("parking at 20.00 USD, in Jun-Aug; parking at 10.00 USD, in Dec-Feb")
  expect understood("Parking is not included in the rate, but WiFi is")
    == "parking not free; no charge for wifi"
}

test "an amount that's said of each is that of every item that isn't included" {
  for text in [
    "Rates do not include the resort fee or parking, at $20 each",
    "Rates do not include the resort fee or parking at $20 apiece",
    "Rates do not include the resort fee and parking ($20 each)",
    "Rates do not include the resort fee and parking, which are $20 each",
    "Rates do not include the resort fee and parking, which each cost $20",
    "Rates do not include the resort fee or parking, and we charge $20 for each",
    "Rates do not include:\n- the resort fee and parking, $20 each",
    "Rooms do not include the resort fee or parking, at $20 each",
    "The resort fee and parking are not included in rates and cost $20 each",
  ] {
    expect_understood(text, "resort fee at 20.00 USD; parking at 20.00 USD")
  }

  expect understood("Rates do not include a $5 city tax, WiFi, towels or the sauna, at $20 each")
    == "city tax at 5.00 USD; wifi at 20.00 USD; sauna at 20.00 USD"
  expect quoted("Rates do not include WiFi or parking, at $20 each")
    .starts_with("Rates do not include WiFi or parking, at $20|")
}

test "each doesn't share an amount when it may count something else" {
  for text in [
    "Rates do not include WiFi or the shuttle, at $20 each way",
    "Rates do not include WiFi or bikes, at $20 each",
    "Rates do not include WiFi, and breakfast and parking are $20 each",
    "Rates do not include WiFi, but we have parking, at $20 each",
    "Rates do not include WiFi or parking and are $99 each",
  ] {
    expect (text, understood(text).starts_with("wifi not free")) == (text, true)
  }
}

test "the reading says when an amount may be a fee's own" {
  expect understood("Rates do not include the resort fee or parking, which are $20")
    == "resort fee not free, beside an amount that may be its own; parking at 20.00 USD"
}

test "a claim about some rates has a condition, and quotes the word for some" {
  word = each("some", "selected", "certain", "many", "most", "few", "almost all")
  for rates in ["rates", "prices", "stays", "of our flexible rates", "room rates"] {
    for text in [
      "@ include breakfast",
      "Only @ also include WiFi, a TV and free parking",
      "@ do not include the sauna or a resort fee of $20",
      "@ include WiFi but not breakfast",
      "@ are flexible and include breakfast",
      "There is breakfast, which @ include",
      "Breakfast is included in @",
      "WiFi and parking are free with @",
      "Breakfast is not included in @",
      "In @, breakfast is included",
    ] {
      description = text.replace("@", "{word} {rates}")
      found = understood_and_quoted(description)
      misread = found.filter(
        it => not it.contains(unclear) or it.contains(", in ") or not it.contains(word)
      )
      expect not found.is_empty() and "{description} {misread}" == "{description} []"
    }
  }
}

test "some rates reach as far as what they include" {
  expect understood(
    each(
      "Some rates include:\n- breakfast",
      "Some rates are flexible. They include breakfast.",
      "Rates vary, and some include breakfast",
    )
  ) == "no charge for breakfast, {unclear}"
  expect understood(each("Not all rates include parking", "Parking is not included in all rates"))
    == "parking not free, {unclear}"
  expect understood("Some rates include taxes, but parking is free") == "no charge for parking"
  expect understood(
    each(
      "All rates include parking",
      "Our most popular rate includes parking",
      "Parking is included in all rates",
    )
  ) == "no charge for parking"
  expect understood("Rates for some rooms include parking")
    == "no charge for parking, in some rooms"
}

test "a sentence is read the same when it's wrapped after a word that can't end it" {
  text = each(
    "Rates do not include_a_resort fee of_$20 per night.",
    "Parking costs_$20 a night, or_$5 an hour.",
    "Parking is free from_May to_September.",
    "The_Attic has_2 queen beds and_a_TV.",
    "We do not have_WiFi in_the_Attic.",
    "We have_no_WiFi. Enjoy_our_free_TV. There is_parking.",
    "The_beach is_300 m from_the_Inn.",
  )

  pieces = text.split('_').list()
  expected = understood(pieces.join(" "))
  expect_understood(pieces.join("\n"), expected)
  for at in 1..pieces.size {
    expect_understood("{pieces[..at].join(" ")}\r\n{pieces[at..].join(" ")}", expected)
  }
}

test "a heading or an item isn't taken for the start of the next line's sentence" {
  expect understood("Pets: no\nFree parking.") == "no pets; no charge for parking"
  expect understood("WiFi is free\nParking is available.") == "no charge for wifi; has parking"
  expect understood("Not included\nWiFi.") == "wifi not free"
}

test "what rates cover is read as what they include" {
  for text in [
    "Rates @ WiFi and parking.",
    "Rates do not @ the gym.",
    "The price doesn't @ breakfast or a resort fee of $20.",
    "Some rates @ breakfast.",
  ] {
    expect_understood(text.replace("@", "cover"), understood(text.replace("@", "include")))
  }
}

test "numbers and their words keep their other meanings" {
  expect understood(each("A zero emission shuttle", "Among others we have a shuttle"))
    == "has airport shuttle"
  expect understood("Room 4 boasting queen beds").starts_with("has 1 queen bed")

  rooms: List<Room> = [Room { name: "2nd Floor Double" }, Room { name: "3rd Floor Double" }]
  expect understood("Our 2nd floor rooms have a TV", Hotel { name: "Inn", rooms })
    == "has tv, in 2nd Floor Double"
}

test "a cost alone in the next cell or line is read and quoted as it is after a colon" {
  item = each("Parking", "Secure car park", "Sauna", "Resort fee", "WiFi in suites")
  for cost in ["Free", "Included", "$20", "20 euros per car", "From $5 a night", "$5 to $9."] {
    expected = understood_and_quoted("{item}: {cost}\nBreakfast")
    for (opening, link, closing) in [
      ("", " | ", ""),
      ("", "|", ""),
      ("| ", " | ", " |"),
      ("Garden | ", " | ", " | Garden"),
      ("", ":\n", ""),
      ("- ", ":\r\n  ", ""),
      ("**", ":**\n", ""),
      ("", ":\n• ", ""),
    ] {
      text = "{opening}{item}{link}{cost}{closing}\nBreakfast"
      expect (text, understood_and_quoted(text).map(it => it.replace(link, ": ")))
        == (text, expected)
    }
  }
}

test "a table gives an item no cost that isn't alone, or may be something else's" {
  for (text, expected) in [
    ("Parking | Free WiFi", "has parking; no charge for wifi"),
    ("Parking:\nFree WiFi", "has parking; no charge for wifi"),
    ("Parking | Towels | Free", "has parking"),
    ("Parking; free", "has parking"),
    ("Parking\nFree", "has parking"),
    ("Parking:\n\nFree", "has parking"),
    ("Parking:\nFree?", "has parking"),
    ("Free parking | $99", "no charge for parking"),
    ("Spa Suite:\n$99\nTV", "has tv, in Spa Suite"),
    ("Room with a TV | $99", "has tv, in some rooms"),
    ("The Attic | WiFi | Free\nTV", "no charge for wifi, in The Attic; has tv, in The Attic"),
  ] {
    expect_understood(text, expected)
  }
}

test "a row may start in lower case" {
  expect understood(each("parking | free\nwifi | $5", "parking:\nFree\nwifi:\n$5"))
    == "no charge for parking; wifi at 5.00 USD"
  expect understood("Gym | Free\nparking") == "has gym; no charge for parking"
}

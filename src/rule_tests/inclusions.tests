// What rooms include, and what their price is said to be including.

import server/scenarios { CommandResult }
import ../folder_helpers { expect_check }
import ../reading_helpers {
  expect_understood, money_verdicts, promises_in, quoted, suites, understood, understood_and_quoted,
}
import ../verdicts { Verdict }

test "a service that rooms include is free" {
  for text in [
    "Rooms usually include breakfast",
    "In our hotel, every room will include a hot breakfast",
    "Rooms include: breakfast",
    "Rooms include breakfast at no extra cost",
  ] {
    expect understood(text) == "no charge for breakfast"
  }

  for text in [
    "The Attic is snug. It includes breakfast.",
    "The Attic\nIncludes breakfast.",
    "The Attic: includes breakfast.",
    "The Attic\nIncludes:\n- breakfast",
    "Try the Attic, which includes breakfast",
  ] {
    expect understood(text) == "no charge for breakfast, in The Attic"
  }

  expect understood(
    each("Rooms with a view and a desk include breakfast", "We offer rooms that include breakfast")
  ) == "no charge for breakfast, in some rooms"
  expect understood(
    each(
      "Rooms include a TV with cable, WiFi (fast) and access to the spa",
      "Rooms include a TV, WiFi, spa",
      "Rooms include:\n- TV\n- WiFi\n- Spa",
    )
  ) == "has tv; no charge for wifi; no charge for spa"
  expect understood("Rooms include breakfast, but not in summer")
    == "no charge for breakfast, in Sep-May; breakfast not free, in Jun-Aug"
  expect quoted("Rooms include WiFi and breakfast")
    == "Rooms include WiFi|Rooms include WiFi and breakfast"
}

test "a service that rooms don't include isn't free" {
  expect understood(
    each(
      "Rooms do not include WiFi or parking",
      "No rooms include WiFi and parking",
      "Rooms include neither WiFi nor parking",
    )
  ) == "wifi not free; parking not free"
  expect understood("Rooms do not include a TV or parking") == "no tv; parking not free"
  expect understood("Not all rooms include WiFi") == "wifi not free, in some rooms"
  expect understood("Rooms include WiFi but not parking") == "no charge for wifi; parking not free"
  expect understood("Rooms don't include parking (charges apply)") == "parking not free"
}

test "nothing else is made free by include" {
  for text in [
    "Amenities include parking",
    "Room amenities include parking",
    "Room features include parking",
    "Amenities in all of our rooms include parking",
    "In all rooms, amenities include parking",
    "Rooms are bright, and the hotel includes parking",
    "Rooms have extras that include parking",
    "Rooms include a discount on parking",
    "The Inn includes parking",
  ] {
    expect understood(text) == "has parking"
  }

  for text in [
    "Rooms include WiFi, and parking is available",
    "Rooms include WiFi, parking available",
    "Rooms include WiFi, with a garden and parking",
    "Rooms include WiFi; parking too",
    "Rooms include:\n- WiFi\nParking is available.",
  ] {
    expect understood(text) == "no charge for wifi; has parking"
  }

  expect understood("Rooms include a TV and no pets") == "has tv; no pets"
  expect understood(each("Rooms include no resort fee", "Rooms include absolutely no resort fee"))
    == "no charge for resort fee"
  expect understood("Rooms include parking (for a fee)") == "a charge for parking"
}

test "what rooms include is true only if they aren't billed for it" {
  // Whether it's true that these rooms include it, and that they don't.
  groups: List<(Text, Bool, Bool)> = [
    ("Rooms", false, false),
    ("All of our rooms", false, false),
    ("Rooms at the Inn", false, false),
    ("Some rooms", true, true),
    ("Suites", true, false),
    ("Twin rooms", false, true),
    ("All rooms except the Twin", true, false),
    ("All rooms, apart from the Family Suite,", false, true),
  ]

  service = each("breakfast", "a hot breakfast", "the resort fee")
  for (rooms, do_include, do_not) in groups {
    for items in [
      "{service}",
      "a TV and {service}",
      "towels, {service} and a TV",
      ":\n- {service}",
    ] {
      for (verb, is_true) in [
        ("include", do_include),
        ("are bright and also include", do_include),
        ("do not include", do_not),
        ("don't include", do_not),
      ] {
        text = "{rooms} {verb} {items}"
        expected: List<Verdict> = [if is_true { :confirmed } else { :contradicted }]
        expect (text, money_verdicts(text)) == (text, expected)
      }
    }
  }
}

test "what rooms include is promised free" with scenarios {
  description = """
    All rooms include breakfast.
    All rooms include a TV.
    Amenities include parking.
    The Family Suite includes breakfast.
    The Twin does not include breakfast.
    """
  records = `
    {
      "name": "Inn",
      "currency": "USD",
      "amenities": [{"name": "breakfast"}, {"name": "TV"}, {"name": "parking"}],
      "fees": [
        {"name": "breakfast", "amount": 15},
        {"name": "breakfast", "amount": 0, "rooms": ["Family Suite"]},
        {"name": "parking", "amount": 10}
      ],
      "rooms": [{"name": "Family Suite"}, {"name": "Twin"}]
    }
    `

  stdout = """
    h/description.txt:1:1: contradicted (money), Inn
      Sentence:  All rooms include breakfast.
      Words:     All rooms include breakfast
      Read as:   no charge for breakfast
      Fails for: Twin
      Record:    fees[0] breakfast: 15.00 USD

    5 claims in 1 listing: 1 contradicted, 0 unconfirmed, 4 confirmed.

    """
  expect_check(description, records, CommandResult { exit_code: 1, stdout })
}

test "including after a price of rooms or rates is read and quoted as include is" {
  subject = each(
    "Rooms",
    "Some suites",
    "The Attic",
    "All rooms except the Attic",
    "Rooms with a view",
    "Rates",
    "Some room rates",
    "Prices for suites and the Attic",
  )

  for items in ["breakfast", "taxes, a TV and parking", "WiFi but not parking", ":\n- WiFi"] {
    expected = understood_and_quoted("{subject} also include {items}")
    for price in ["from $99", "are $99 per night", "cost 99 euros for two", "are priced at $99"] {
      for word in [" including", ", inclusive of", " (including", " - including"] {
        text = "{subject} {price}{word} {items}"
        found = understood_and_quoted(text).map(it => it.replace("{price}{word}", "also include"))
        expect not expected.is_empty()
        expect (text, found) == (text, expected)
      }
    }
  }
}

test "including finds the rooms that a price is for, wherever they stand" {
  for text in [
    "Book the Attic for $99, including taxes and parking.",
    "Sleep well, in the Attic for $99 including parking.",
    "The Attic has a desk and costs $99, including parking.",
    "The Attic ($99, including parking)",
    "The Attic is $99 per person, per night, including parking.",
    "The Attic\nFrom $99 including parking.",
  ] {
    expect_understood(text, "no charge for parking, in The Attic")
  }

  expect understood("The Attic from $99 including parking\nA TV")
    == "no charge for parking, in The Attic; has tv, in The Attic"
  expect understood(
    each("Rooms from $99, not including parking", "Rates are $99, not inclusive of parking")
  ) == "parking not free"
}

test "including only starts a list after anything else" {
  for opening in [
    "We have many amenities",
    "Rooms have many extras",
    "Rooms from $99 have many extras",
    "Rooms from $99, and many extras",
    "The spa is $30",
    "Spa rates start at $30",
    "Rates for the spa start at $30",
    "Dinner in your room is $30",
    "Rooms offer dinner for $30",
    "Rooms have WiFi, which is fast and costs $30",
    "Rooms are big, and dinner is $30",
    "The resort fee is $30 per room",
  ] {
    last = promises_in("{opening}, including parking.").last()?.assertion
    expect (opening, last) == (opening, :offered("parking"))
  }

  expect understood("Rooms from $99, including some suites with a TV")
    == "has tv, in some of {suites}"
}

test "what a room's price is said to be including is promised free" with scenarios {
  description = """
    Rooms from $99 including breakfast.
    Rates start at $99, inclusive of WiFi and breakfast.
    The Family Suite is $199 per night, including parking.
    We have many amenities, including parking.

    """
  records = `
    {
      "name": "Inn",
      "currency": "USD",
      "amenities": [{"name": "parking"}, {"name": "breakfast"}],
      "fees": [
        {"name": "parking", "amount": 25, "per": "night"},
        {"name": "breakfast", "amount": 15},
        {"name": "wifi", "amount": 0}
      ],
      "rooms": [{"name": "Deluxe"}, {"name": "Family Suite"}]
    }
    `

  stdout = """
    h/description.txt:1:1: contradicted (money), Inn
      Sentence:  Rooms from $99 including breakfast.
      Words:     Rooms from $99 including breakfast
      Read as:   no charge for breakfast
      Record:    fees[1] breakfast: 15.00 USD

    h/description.txt:2:1: contradicted (money), Inn
      Sentence:  Rates start at $99, inclusive of WiFi and breakfast.
      Words:     Rates start at $99, inclusive of WiFi and breakfast
      Read as:   no charge for breakfast
      Record:    fees[1] breakfast: 15.00 USD

    h/description.txt:3:5: contradicted (money), Inn
      Sentence:  The Family Suite is $199 per night, including parking.
      Words:     Family Suite is $199 per night, including parking
      Read as:   no charge for parking, in Family Suite
      Fails for: Family Suite
      Record:    fees[0] parking: 25.00 USD per night

    5 claims in 1 listing: 3 contradicted, 0 unconfirmed, 2 confirmed.

    """
  expect_check(description, records, CommandResult { exit_code: 1, stdout })
}

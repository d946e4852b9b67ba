// Headings, tables, and sentences that run over a line or into the next one.

import server/scenarios { CommandResult }
import ../folder_helpers { expect_check }
import ../reading_helpers { expect_understood, quoted, understood, understood_and_quoted }

test "a heading covers the paragraph below it" {
  for heading in [
    "The Attic\n",
    "## The Attic\n\n",
    "**The Attic**\n",
    "The Attic comes with:\n",
    "The Attic: snug. ",
  ] {
    expect understood("{heading}Sleeps 2. A TV.\n\nA gym.")
      == "sleeps 2, in The Attic; has tv, in The Attic; has gym"
  }

  expect understood("The Attic (sleeps 2)\nTV\nSpa Suite\nBath")
    == "sleeps 2, in The Attic; has tv, in The Attic; has bathtub, in Spa Suite"
  expect understood("Nearby:\n- beach\n- spa\nOn site:\n- gym")
    == "has beach, nearby; has spa, nearby; has gym"
  expect understood(
    "Included:\n- WiFi\n- TV\n- Parking $5\nNot included:\n- Breakfast\nLeisure:\n- Spa"
  ) == "no charge for wifi; has tv; parking at 5.00 USD; breakfast not free; has spa"
  expect understood("- Suites\n- TV") == "has tv"
  expect quoted("The Attic\nA big TV") == "TV"
}

test "a sentence that starts with it finishes the one before" {
  expect understood("We have a pool. It's open in summer.") == "has pool, in Jun-Aug"
  expect understood("Parking is available! It is nearby. It costs $5.")
    == "parking at 5.00 USD, nearby"
  expect understood("We have a pool.\n\nIt's free.") == "has pool"
  expect quoted("We have parking. It is free.") == "parking. It is free"
}

test "a sentence is read the same when it's wrapped after a word that can't end it" {
  text = each(
    "Rates do not include_a_resort fee of_$20 per night.",
    "Parking costs_$20 a night, or_$5 an hour.",
    "Parking is free from_May to_September.",
    "The_Attic has_2 queen beds and_a_TV.",
    "We do not have_WiFi in_the_Attic.",
    "We have_no_WiFi. Enjoy_our_free_TV. There is_parking.",
    "The_beach is_300 m from_the_Inn.",
  )

  pieces = text.split('_').list()
  expected = understood(pieces.join(" "))
  expect_understood(pieces.join("\n"), expected)
  for at in 1..pieces.size {
    expect_understood("{pieces[..at].join(" ")}\r\n{pieces[at..].join(" ")}", expected)
  }
}

test "a heading or an item isn't taken for the start of the next line's sentence" {
  expect understood("Pets: no\nFree parking.") == "no pets; no charge for parking"
  expect understood("WiFi is free\nParking is available.") == "no charge for wifi; has parking"
  expect understood("Not included\nWiFi.") == "wifi not free"
}

test "a cost alone in the next cell or line is read and quoted as it is after a colon" {
  item = each("Parking", "Secure car park", "Sauna", "Resort fee", "WiFi in suites")
  for cost in ["Free", "Included", "$20", "20 euros per car", "From $5 a night", "$5 to $9."] {
    expected = understood_and_quoted("{item}: {cost}\nBreakfast")
    for (opening, link, closing) in [
      ("", " | ", ""),
      ("", "|", ""),
      ("| ", " | ", " |"),
      ("Garden | ", " | ", " | Garden"),
      ("", ":\n", ""),
      ("- ", ":\r\n  ", ""),
      ("**", ":**\n", ""),
      ("", ":\n• ", ""),
    ] {
      text = "{opening}{item}{link}{cost}{closing}\nBreakfast"
      expect (text, understood_and_quoted(text).map(it => it.replace(link, ": ")))
        == (text, expected)
    }
  }
}

test "a table gives an item no cost that isn't alone, or may be something else's" {
  for (text, expected) in [
    ("Parking | Free WiFi", "has parking; no charge for wifi"),
    ("Parking:\nFree WiFi", "has parking; no charge for wifi"),
    ("Parking | Towels | Free", "has parking"),
    ("Parking; free", "has parking"),
    ("Parking\nFree", "has parking"),
    ("Parking:\n\nFree", "has parking"),
    ("Parking:\nFree?", "has parking"),
    ("Free parking | $99", "no charge for parking"),
    ("Spa Suite:\n$99\nTV", "has tv, in Spa Suite"),
    ("Room with a TV | $99", "has tv, in some rooms"),
    ("The Attic | WiFi | Free\nTV", "no charge for wifi, in The Attic; has tv, in The Attic"),
  ] {
    expect_understood(text, expected)
  }
}

test "a row may start in lower case" {
  expect understood(each("parking | free\nwifi | $5", "parking:\nFree\nwifi:\n$5"))
    == "no charge for parking; wifi at 5.00 USD"
  expect understood("Gym | Free\nparking") == "has gym; no charge for parking"
}

test "a cost in a table is its item's" with scenarios {
  description = """
    Parking | Free
    Breakfast | $10
    WiFi | Free

    Parking:
    Free

    """
  records = `
    {
      "name": "Inn",
      "currency": "USD",
      "amenities": [{"name": "parking"}, {"name": "breakfast"}],
      "fees": [
        {"name": "parking", "amount": 25, "per": "night"},
        {"name": "breakfast", "amount": 15},
        {"name": "wifi", "amount": 0}
      ]
    }
    `

  stdout = """
    h/description.txt:1:1: contradicted (money), Inn
      Sentence:  Parking | Free
      Words:     Parking | Free
      Read as:   no charge for parking
      Record:    fees[0] parking: 25.00 USD per night

    h/description.txt:2:1: contradicted (money), Inn
      Sentence:  Breakfast | $10
      Words:     Breakfast | $10
      Read as:   breakfast at 10.00 USD
      Record:    fees[1] breakfast: 15.00 USD

    h/description.txt:5:1: contradicted (money), Inn
      Sentence:  Parking:
                 Free
      Words:     Parking:
                 Free
      Read as:   no charge for parking
      Record:    fees[0] parking: 25.00 USD per night

    4 claims in 1 listing: 3 contradicted, 0 unconfirmed, 1 confirmed.

    """
  expect_check(description, records, CommandResult { exit_code: 1, stdout })
}

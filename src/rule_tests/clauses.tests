// A later clause about the hotel or all its guests, which is read as a sentence of its own.

import server/scenarios { CommandResult }
import ../folder_helpers { expect_check }
import ../reading_helpers { expect_understood, suites, unclear, understood, understood_and_quoted }

test "a later clause about the hotel is read and quoted as a sentence of its own" {
  earlier = each(
    "Some rooms have a TV",
    "The Attic has a TV and no bath",
    "Many shops are nearby",
    "Suites face north",
    "Suites overlook the lake",
    "In summer, all rooms except the Attic include breakfast",
    "The Attic doesn't have a pool",
  )
  later = each(
    "@ offers free parking",
    "@ also has a gym and a pool, which is nearby",
    "@ does not charge for parking",
    "@ guarantees free WiFi in your room",
    "@ even has king beds",
    "as a bonus @ charges nothing for towels and parking",
    "in winter, @ runs a free shuttle",
    "@ offers free WiFi in suites",
    "@ is closed in winter",
  )
  for subject in ["we", "the hotel", "our hotel", "Inn", "the Inn"] {
    clause = later.replace("@", subject)
    for joiner in [", and", " and", ", but", " while", "; and", " -"] {
      text = "{earlier}{joiner} {clause}."
      expect (text, understood_and_quoted(text))
        == (text, understood_and_quoted(earlier) + understood_and_quoted(clause))
    }
  }
}

test "rooms still reach whatever isn't a later clause about the hotel" {
  for text in [
    "The Attic is snug, and there is a TV",
    "In the Attic, we offer a TV",
    "In the Attic, which is snug, we offer a TV",
    "The Attic is snug, and the hotel shop has a TV",
    "The Attic has views of the lake and the hotel gardens, and a TV",
    "The Attic has a desk that we made, and a TV",
    "The Attic has a desk (we are open in May) and a TV",
    "The Attic is snug, and we are proud, and it has a TV",
    "The Attic is snug, and we are proud. It has a TV.",
    "The Attic\nIt's snug, and we offer a TV.",
  ] {
    expect_understood(text, "has tv, in The Attic")
  }

  expect understood("The pool and the hotel are closed in June")
    == "has pool, in Jul-May; no pool, in Jun"
  expect understood(
    each("If you book direct, we offer free parking", "Parking is free, but only if we have space")
  ) == "no charge for parking, {unclear}"
  expect understood(
    each("There is parking, but we charge $5", "There is parking, and we offer it for $5")
  ) == "parking at 5.00 USD"
}

test "a clause about the hotel takes no rooms from the one before" with scenarios {
  description = """
    Some rooms have a balcony, and we offer free parking.
    Many shops are nearby, and we offer free parking.
    The Family Suite has a balcony and the hotel offers free parking.
    The Family Suite has a balcony, and Harbour Suites offers free parking.
    The Family Suite has a TV, and there is a balcony.
    """
  records = `
    {
      "name": "Harbour Suites",
      "currency": "USD",
      "amenities": [
        {"name": "balcony", "available": false},
        {"name": "balcony", "rooms": ["Family Suite"]},
        {"name": "TV"}
      ],
      "fees": [
        {"name": "parking", "amount": 25, "per": "night"},
        {"name": "parking", "amount": 0, "rooms": ["Family Suite"]}
      ],
      "rooms": [{"name": "Family Suite"}, {"name": "Twin"}]
    }
    `

  stdout = """
    h/description.txt:1:41: contradicted (money), Harbour Suites
      Sentence:  Some rooms have a balcony, and we offer free parking.
      Words:     free parking
      Read as:   no charge for parking
      Fails for: Twin
      Record:    fees[0] parking: 25.00 USD per night

    h/description.txt:2:37: contradicted (money), Harbour Suites
      Sentence:  Many shops are nearby, and we offer free parking.
      Words:     free parking
      Read as:   no charge for parking
      Fails for: Twin
      Record:    fees[0] parking: 25.00 USD per night

    h/description.txt:3:53: contradicted (money), Harbour Suites
      Sentence:  The Family Suite has a balcony and the hotel offers free parking.
      Words:     free parking
      Read as:   no charge for parking
      Fails for: Twin
      Record:    fees[0] parking: 25.00 USD per night

    h/description.txt:4:59: contradicted (money), Harbour Suites
      Sentence:  The Family Suite has a balcony, and Harbour Suites offers free parking.
      Words:     free parking
      Read as:   no charge for parking
      Fails for: Twin
      Record:    fees[0] parking: 25.00 USD per night

    9 claims in 1 listing: 4 contradicted, 0 unconfirmed, 5 confirmed.

    """
  expect_check(description, records, CommandResult { exit_code: 1, stdout })
}

test "a later clause about all guests or the whole hotel is read and quoted on its own" {
  earlier = each(
    "Suites have a TV",
    "Some rooms have a TV, a desk and no bath",
    "In summer, the Attic includes breakfast",
  )

  for clause in [
    "WiFi is free throughout the hotel",
    "WiFi is fast and free throughout our hotel",
    "WiFi and parking are free throughout the property",
    "pets are welcome throughout the Inn",
    "WiFi is free throughout the entire hotel",
    "there is free WiFi throughout the hotel",
    "you can enjoy free WiFi throughout the hotel",
    "throughout the hotel, WiFi is free",
    "all guests get free WiFi and parking",
    "all guests get a drink and free parking",
    "all our guests receive free WiFi",
    "every guest can use the gym",
  ] {
    for joiner in [", and", " and", ", but", " while", "; and", " -"] {
      text = "{earlier}{joiner} {clause}."
      expect (text, understood_and_quoted(text))
        == (text, understood_and_quoted(earlier) + understood_and_quoted(clause))
    }
  }
}

test "all guests and the whole hotel cut off nothing but a clause that names no rooms" {
  both = "no charge for wifi; no charge for parking"
  for (text, expected) in [
    ("WiFi and parking are free throughout the hotel", both),
    ("We offer free WiFi and parking throughout the hotel", both),
    ("We offer free WiFi and parking spaces throughout the hotel", both),
    ("We offer free WiFi, tea, and parking spaces throughout the hotel", both),
    ("Rates are low and include WiFi and parking throughout the hotel", both),
    ("Free WiFi and parking for all guests", both),
    ("In suites, all guests get a TV", "has tv, in {suites}"),
    ("Suites are big, and all guests get a TV in them", "has tv, in {suites}"),
    ("In June days are warm, and all guests in suites get a TV", "has tv, in {suites}, in Jun"),
    ("There is parking, but all guests pay $5", "parking at 5.00 USD"),
    ("There is WiFi, and it is free throughout the hotel", "no charge for wifi"),
    ("Suites are big, and free WiFi reaches throughout the hotel", "no charge for wifi"),
    ("Suites have a desk, and free WiFi throughout the hotel", "no charge for wifi"),
  ] {
    expect_understood(text, expected)
  }
}

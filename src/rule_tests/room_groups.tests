// Claims about all rooms or none, their exceptions, and how far a group of rooms reaches.

import server/scenarios { CommandResult }
import ../folder_helpers { expect_check, records_with, reported }
import ../reading_helpers {
  all_but_attic, expect_understood, findings_at, quoted, suites, understood, understood_and_quoted,
  verdict_if,
}
import ../records { Hotel }
import ../verdicts { Verdict }

test "all, some and no rooms" {
  for text in [
    "All of our 40 bright, airy rooms have a TV",
    "Every room has a TV",
    "Our 40 rooms have TVs",
    "A TV in your room",
    "All rooms and villas have TVs",
  ] {
    expect understood(text) == "has tv"
  }

  for text in [
    "Some of our bright, airy rooms have a TV",
    "A TV (in select rooms)",
    "Rooms with TVs",
    "Three rooms have TVs",
    "Our rooms are big, and most have a TV",
    "We have 40 rooms, many of which have a TV",
  ] {
    expect understood(text) == "has tv, in some rooms"
  }

  expect understood(
    each("No rooms have a TV", "None of the rooms has a TV", "Rooms don't have TVs")
  ) == "no tv"
  for text in [
    "Not all rooms have a TV",
    "Some rooms have no TV",
    "TV is not available in every room",
  ] {
    expect understood(text) == "no tv, in some rooms"
  }

  expect understood("Pet-friendly rooms") == "has pets, in some rooms"
  expect understood("Every room has a bath or a TV") == "has bathtub or tv"
  expect quoted("Yes, all our rooms have a TV too.") == "all our rooms have a TV"
}

test "exceptions" {
  for text in [
    "All rooms except the Attic have a TV",
    "All rooms, apart from the Attic, have a TV",
    "All rooms but the Attic have a TV",
    "TV in every room (except in the Attic)",
  ] {
    expect understood(text) == "has tv, in {all_but_attic}"
  }

  expect understood("All rooms have a TV, but not the Attic")
    == "has tv, in {all_but_attic}; no tv, in The Attic"
}

test "how far a group of rooms reaches" {
  expect understood("Suites have a TV, but no bath")
    == "has tv, in {suites}; no bathtub, in {suites}"
  expect understood("All rooms have a TV and some have a bath")
    == "has tv; has bathtub, in some rooms"
  expect understood(each("Baths in some rooms, free WiFi", "Some rooms have baths; free WiFi"))
    == "has bathtub, in some rooms; no charge for wifi"
  expect understood("There are baths and TVs in some rooms")
    == "has bathtub, in some rooms; has tv, in some rooms"
  expect understood(each("Garden rooms, free WiFi", "We offer garden rooms and free WiFi"))
    == "no charge for wifi"
  expect understood("WiFi is free in suites and the Attic has a TV")
    == "no charge for wifi, in {suites}; has tv, in The Attic"
  expect understood("The Attic has two bedrooms and a TV") == "has tv, in The Attic"
}

test "rooms in real listings" {
  expect understood("All rooms have a TV except the Attic, which has a bath.")
    == "has tv, in {all_but_attic}; has bathtub, in The Attic"
  expect understood("We offer rooms that have a TV.") == "has tv, in some rooms"
  expect understood("All rooms at the Inn have a TV.") == "has tv"
  for rooms in ["rooms on the top floor", "rooms overlooking the pool"] {
    expect understood("All {rooms} have a TV.")
      == "has tv, in \"{rooms}\" (no such room in the records)"
  }
}

test "rooms that follow all rooms keep the claims that are their own" {
  for (text, expected) in [
    ("Of our 40 rooms, 5 suites have a TV", "has tv, in some of {suites}"),
    ("Of our 40 rooms, some with a desk have a TV", "has tv, in some rooms"),
    ("Rooms and suites with a TV", "has tv, in some of {suites}"),
    ("Relax in our rooms, and all suites have a TV", "has tv, in {suites}"),
    ("WiFi is in all rooms and every suite also has a TV", "has wifi; has tv, in {suites}"),
    ("All rooms have a bath, and even the suites have a TV", "has bathtub; has tv, in {suites}"),
    ("Two of the resort's 40 rooms have a TV", "has tv, in some rooms"),
    ("At the Inn 3 rooms have a TV", "has tv, in some rooms"),
    ("Our 40 rooms, some with a bath, have a TV", "has bathtub, in some rooms; has tv"),
    ("Our rooms (some of which have a bath) sleep 2", "has bathtub, in some rooms; sleeps 2"),
    ("Our rooms, some with a desk, are big. They have a TV.", "has tv"),
    ("All rooms except suites, some with a desk, have a TV", understood("A TV, except in suites")),
    ("No rooms, including the Attic, have a TV", "no tv"),
  ] {
    expect_understood(text, expected)
  }

  text = each("All 40 rooms and 5 suites have a TV", "All rooms, including the Attic, have a TV")
  expect quoted(text) == text
}

test "a promise to every room fails just where one pays, whichever are named" (pays: [Bool; 3]) {
  var hotel = Hotel { name: "Harbour View" }
  for at, name in ["Attic Double", "Deluxe Twin", "Family Suite"] {
    hotel.rooms.push(records.Room { name })
    hotel.fees.push(records.Fee {
      name: "wifi",
      amount: if pays[at] { 10 } else { 0 },
      rooms: [name],
    })
  }

  var texts: List<Text> = [
    "WiFi is free in every suite and every room.",
    "In all rooms, including the Family Suite, WiFi is free.",
    "All rooms, including suites, benefit from free WiFi.",
    "All rooms are big, including the Family Suite, and have free WiFi.",
    "All rooms including the Family Suite are big. They have free WiFi.",
    "All rooms have free WiFi (including suites).",
    "All rooms have free WiFi (suites too).",
    "We have 40 rooms and 5 suites, all with free WiFi.",
    "All 40 rooms and 5 suites:\n- Free WiFi",
  ]

  for rooms in [
    "All 40 rooms and 5 suites",
    "All 5 suites and 40 rooms",
    "All 40 rooms, 5 suites and 2 villas",
    "All 40 rooms, 5 suites, and 2 Deluxe rooms",
    "All rooms and some suites",
    "Our 40 rooms and 5 suites",
    "Every room and every suite will",
    "All rooms, including the Family Suite,",
    "All rooms including the Family Suite",
    "All rooms (including 5 suites and 2 villas)",
    "All rooms - including suites -",
    "All rooms, even the Family Suite and the Deluxe Twin,",
    "All rooms, such as the Family Suite,",
    "All rooms, from the Deluxe Twin to the Family Suite,",
    "All rooms, including suites with a desk,",
    "Our 40 rooms, some with a desk,",
    "Suites, like all rooms,",
    "The hotel's 40 rooms all",
    "The resort's 40 rooms",
    "Harbour View's three rooms each",
  ] {
    texts.extend(["{rooms} have free WiFi.", "{rooms} also include WiFi."])
  }

  expected: List<Verdict> = [verdict_if(not pays.has(true))]
  for description in texts {
    found = findings_at(hotel, description)
    expect "{description} {found.map(it => it.verdict)}" == "{description} {expected}"
  }
}

test "naming some rooms among all of them hides no exception" with scenarios {
  description = """
    All 40 rooms and 5 suites have free WiFi.
    All rooms, including the Family Suite, have free WiFi.
    The hotel's 40 rooms all have free WiFi.
    Suites have a balcony, and WiFi is free throughout the hotel.
    All 5 suites have free WiFi.
    All guests in suites get free WiFi.

    """
  fields = `
    "rooms": [{"name": "Attic Double", "sleeps": 2}, {"name": "Family Suite", "sleeps": 4}],
    "amenities": [{"name": "balcony", "rooms": ["Family Suite"]}],
    "fees": [
      {"name": "wifi", "amount": 10, "rooms": ["Attic Double"]},
      {"name": "wifi", "amount": 0, "rooms": ["Family Suite"]}
    ]
    `
  stdout = """
    h/description.txt:1:1: contradicted (money), Alder Inn
      Sentence:  All 40 rooms and 5 suites have free WiFi.
      Words:     All 40 rooms and 5 suites have free WiFi
      Read as:   no charge for wifi
      Fails for: Attic Double
      Record:    fees[0] wifi: 10.00 USD, for Attic Double

    h/description.txt:2:1: contradicted (money), Alder Inn
      Sentence:  All rooms, including the Family Suite, have free WiFi.
      Words:     All rooms, including the Family Suite, have free WiFi
      Read as:   no charge for wifi
      Fails for: Attic Double
      Record:    fees[0] wifi: 10.00 USD, for Attic Double

    h/description.txt:3:16: contradicted (money), Alder Inn
      Sentence:  The hotel's 40 rooms all have free WiFi.
      Words:     rooms all have free WiFi
      Read as:   no charge for wifi
      Fails for: Attic Double
      Record:    fees[0] wifi: 10.00 USD, for Attic Double

    h/description.txt:4:28: contradicted (money), Alder Inn
      Sentence:  Suites have a balcony, and WiFi is free throughout the hotel.
      Words:     WiFi is free
      Read as:   no charge for wifi
      Fails for: Attic Double
      Record:    fees[0] wifi: 10.00 USD, for Attic Double

    7 claims in 1 listing: 4 contradicted, 0 unconfirmed, 3 confirmed.

    """
  records = records_with(fields, "Alder Inn")
  expect_check(description, records, CommandResult { exit_code: 1, stdout })
}

test "a later clause about the rest is read as one about the other rooms is" {
  rest = each("rest", "remainder", "rest of them", "rest of the rooms", "others")
  for text in [
    "The Attic has a TV, and the @ have free WiFi.",
    "The Attic has a TV. The @ also include breakfast.",
    "Suites sleep 4 and the @ sleep 2.",
    "Suites have a TV, but the @ don't have a bath.",
  ] {
    expected = understood_and_quoted(text.replace("@", "other rooms"))
      .map(it => it.replace("other rooms", rest))
    expect understood_and_quoted(text.replace("@", rest)) == expected
  }
}

test "rooms that aren't a verb's subject change no reading" {
  rooms = each("family rooms", "the Spa Suite", "some suites", "garden rooms")
  for text in [
    "@, free parking and a gym are available",
    "A gym, @, free parking and a garden are on offer",
    "Our @, a pool with a bar, and free WiFi can be yours",
    "@, a gym and parking are included, and there is a spa",
  ] {
    expect_understood(text.replace("@", rooms), understood(text.replace("@, ", "")))
  }

  for text in [
    "@rates for # include WiFi and parking",
    "All @prices in # do not include parking",
    "The @rate for # is $99, including parking",
    "@rates for # include:\n- parking",
  ] {
    said = text.replace("#", rooms)
    expect_understood(said.replace("@", "room "), understood(said.replace("@", "")))
  }
}

test "rooms are still the subject past a description of them" {
  for text in ["Suites, with a TV and a desk, are available", "Suites, big and bright, have a TV"] {
    expect_understood(text, "has tv, in {suites}")
  }

  expect understood("Suites and beach chalets have a TV")
    == "has beach, in {suites}; has tv, in {suites}"
}

const parking_by_room = `
  "rooms": [{"name": "Attic Double"}, {"name": "Family Suite"}],
  "fees": [
    {"name": "parking", "amount": 25, "rooms": ["Attic Double"]},
    {"name": "parking", "amount": 0, "rooms": ["Family Suite"]}
  ]
  `

test "rooms in a list, or before rates, aren't the ones that a claim is about" with scenarios {
  expect reported("Family rooms, free parking and a gym are available.", parking_by_room)
    == "contradicted: no charge for parking; unconfirmed: has gym"
  expect reported("Room rates for the Family Suite include parking.", parking_by_room)
    == "confirmed: no charge for parking, in Family Suite"
}

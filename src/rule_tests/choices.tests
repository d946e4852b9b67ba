// One thing or another.

import server/scenarios { CommandResult }
import ../folder_helpers { expect_check, one_balcony, reported }
import ../reading_helpers {
  all_but_attic, expect_understood, findings_at, suites, understood, verdict_if,
}
import ../records { Hotel }
import ../verdicts { Verdict }

test "only what an or is between is an alternative" {
  (item, reading) = each(("a balcony", "has balcony"), ("a king bed", "has 1 king bed"))
  for text in [
    "All rooms have @ overlooking the garden or the sea.",
    "All rooms have @ for work or play.",
    "There is @ in every room for reading or resting.",
    "Every room has tea or coffee beside @.",
    "Enjoy a coffee or tea on @ in every room.",
  ] {
    expect_understood(text.replace("@", item), reading)
  }

  for text in [
    "All rooms have @ or a patio.",
    "All rooms have a patio or @.",
    "All rooms have a hammock or a huge wooden @.",
    "All rooms have @ upstairs or a patio.",
    "All rooms have @ at the front or a patio.",
  ] {
    expect_understood(
      text.replace("@", item).replace("wooden a", "wooden"),
      "{reading} or something else",
    )
  }
}

test "an or between other things doesn't make all rooms into some" with scenarios {
  expect reported("All rooms have a balcony overlooking the garden or the sea.", one_balcony)
    == "contradicted: has balcony"
}

test "what rooms have one of is one claim" {
  beds = "has 1 king bed or 1 queen bed"
  for (text, expected) in [
    ("Rooms have either a king- or queen-size bed", beds),
    ("Rooms have a king bed (180 cm) and/or a queen bed", beds),
    ("Rooms have a big, deep bath or a snug, private sauna", "has bathtub or sauna"),
    ("A king-size or a large queen bed in every room", beds),
    ("Rooms have a king, queen or two twin beds", "{beds} or 2 single beds"),
    ("Rooms have two twin or one double bed", "has 2 single beds or 1 double bed"),
    ("The Attic\nKing or queen bed", "{beds}, in The Attic"),
    ("Rooms have a TV, a king or queen bed", "has tv; {beds}"),
    ("Rooms have a king or queen bed and a bath or sauna", "{beds}; has bathtub or sauna"),
    ("A bath or a sauna or a TV in every room", "has bathtub or sauna or tv"),
    ("Rooms have a bath, a sauna, or a TV", "has bathtub or sauna or tv"),
    ("Rooms have a TV, a bath or sauna, and WiFi", "has tv; has bathtub or sauna; has wifi"),
    ("Rooms\nTV, bath or sauna", "has tv; has bathtub or sauna"),
    ("Rooms have a bath or sauna facing the lake or the hills", "has bathtub or sauna"),
    ("Suites with a bath or sauna", "has bathtub or sauna, in some of {suites}"),
    ("Rooms have a bath or sauna, except the Attic", "has bathtub or sauna, in {all_but_attic}"),
    ("Rooms have a patio, a bath or a hammock", "has bathtub or something else"),
    ("Some rooms have a bath or a patio", "has bathtub or something else, in some rooms"),
    ("Rooms have a bath or a sauna (winter only)", "has bathtub or sauna, in Dec-Feb"),
  ] {
    expect_understood(text, expected)
  }
}

test "an or joins no denials, no claims about money and nothing without the same rooms" {
  for (text, expected) in [
    ("Rooms have no bath or sauna", "no bathtub; no sauna"),
    ("No rooms have a king or queen bed", "doesn't have 1 queen bed"),
    ("Rooms include WiFi or parking", "no charge for wifi; no charge for parking"),
    ("Rooms have a TV or free WiFi", "has tv, in some rooms; no charge for wifi"),
    ("Use the gym or the sauna", "has gym, in some rooms; has sauna, in some rooms"),
    (
      "A TV in suites or a bath in the Attic",
      "has tv, in some of {suites}; has bathtub, in The Attic",
    ),
    ("Rooms have a TV or", "has tv, in some rooms"),
  ] {
    expect_understood(text, expected)
  }
}

test "a room's price after a choice of beds changes nothing" {
  expect understood("The Attic has a king or queen bed and is $99 for 3 nights")
    == "has 1 king bed or 1 queen bed, in The Attic"
}

// What a room's records say that it has. They say nothing where there's none.
data Fittings { balcony: Bool?, terrace: Bool?, king: Bool? }

fn hotel_with(rooms: [Fittings]) -> Hotel {
  var hotel = Hotel { name: "Inn" }
  for at, room in rooms {
    name: Text = if at == 0 { "Loft" } else { "Attic" }
    var record = records.Room { name }
    if room.king is some(has) {
      record.beds = [records.Beds { kind: if has { "king" } else { "queen" } }]
    }

    hotel.rooms.push(record)
    for (topic, recorded) in [("balcony", room.balcony), ("terrace", room.terrace)] {
      available = recorded else continue
      hotel.amenities.push(records.Amenity { name: topic, available, rooms: [name] })
    }
  }

  hotel
}

// Whether a room has one of these, or none if that's up to a missing record.
fn has_one(things: [Bool?]) -> Bool? {
  if things.has(true) { true } else if things.has(none) { none } else { false }
}

test "one thing or another fails just where the records rule them all out" (rooms: [Fittings; 2]) {
  hotel = hotel_with(rooms)
  for (choice, has) in [
    ("a balcony or a terrace", rooms.map(it => has_one([it.balcony, it.terrace]))),
    ("a king or two queen beds", rooms.map(it => it.king)),
    (
      "a king bed, a terrace or a balcony",
      rooms.map(it => has_one([it.king, it.terrace, it.balcony])),
    ),
  ] {
    one_lacks = has_one(has.map(room => room.map(it => not it)))
    for (subject, holds) in [
      ("All rooms have", one_lacks.map(it => not it)),
      ("Some rooms have", has_one(has)),
      ("The Attic has", has[1]),
    ] {
      description = "{subject} {choice}."
      found = findings_at(hotel, description)
      expect (description, found.map(it => it.verdict)) == (description, [verdict_if(holds)])
      expect found[0].words.text.ends_with(choice)
    }
  }

  // The phrase list lacks patios, so no record rules one out.
  description = "All rooms have a balcony or a patio. The Attic has a patio, terrace or balcony."
  found = findings_at(hotel, description)
  is_shown = [rooms.all(it => it.balcony == true), [rooms[1].terrace, rooms[1].balcony].has(true)]
  expect found.map(it => it.verdict)
    == is_shown.map(it => if it { Verdict.confirmed } else { Verdict.unconfirmed })
}

test "rooms with one thing or another make one claim" with scenarios {
  description = """
    All rooms have a king bed or a queen bed.
    All rooms have a king or queen bed.
    The Deluxe has a king bed or two queen beds.
    All rooms have a balcony or a terrace.
    Some rooms have a bunk bed or a single bed.

    """
  records = `
    {
      "name": "Inn",
      "currency": "USD",
      "amenities": [
        {"name": "balcony", "available": false},
        {"name": "balcony", "rooms": ["Deluxe"]},
        {"name": "terrace", "rooms": ["Family Suite"]}
      ],
      "rooms": [
        {"name": "Deluxe", "sleeps": 2, "beds": [{"kind": "king"}]},
        {"name": "Family Suite", "sleeps": 4, "beds": [{"kind": "queen", "count": 2}]},
        {"name": "Attic", "sleeps": 1, "beds": [{"kind": "single"}]}
      ]
    }
    `

  stdout = """
    h/description.txt:1:1: contradicted, Inn
      Sentence:  All rooms have a king bed or a queen bed.
      Words:     All rooms have a king bed or a queen bed
      Read as:   has 1 king bed or 1 queen bed
      Fails for: Attic
      Record:    rooms[2] Attic: sleeps 1, 1 × single

    h/description.txt:2:1: contradicted, Inn
      Sentence:  All rooms have a king or queen bed.
      Words:     All rooms have a king or queen bed
      Read as:   has 1 king bed or 1 queen bed
      Fails for: Attic
      Record:    rooms[2] Attic: sleeps 1, 1 × single

    h/description.txt:4:1: unconfirmed, Inn
      Sentence:  All rooms have a balcony or a terrace.
      Words:     All rooms have a balcony or a terrace
      Read as:   has balcony or terrace
      Open for:  Attic
      Record:    none settles this

    5 claims in 1 listing: 2 contradicted, 1 unconfirmed, 2 confirmed.

    """
  expect_check(description, records, CommandResult { exit_code: 1, stdout })
}

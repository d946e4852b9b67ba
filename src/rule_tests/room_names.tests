// Rooms that are given by a name or a number.

import server/scenarios { CommandResult }
import ../folder_helpers { expect_check, records_with, reported }
import ../promises { Place, Rooms }
import ../reading_helpers { promises_in, suites, unclear, understood, understood_and_quoted }
import ../records { Hotel, Room }

test "named rooms" {
  expect understood(each("Suites have TVs", "In our spacious suites, you'll find a TV"))
    == "has tv, in {suites}"
  expect understood("No suite has a TV") == "no tv, in {suites}"
  expect understood(each("Some suites have TVs", "Book a suite with a TV"))
    == "has tv, in some of {suites}"
  expect understood(each("Our sunny Spa Suite has a TV", "The spa suite has a TV"))
    == "has tv, in Spa Suite"
  expect understood("Deluxe rooms and the Attic have TVs")
    == "has tv, in Deluxe King / Deluxe Twin / The Attic"
  expect understood("Standard and Deluxe rooms have TVs")
    == "has tv, in Standard Double / Deluxe King / Deluxe Twin"
  expect understood("The Attic is snug. It has a TV.") == "has tv, in The Attic"
  expect understood("The Spa Suite is snug. This suite has a TV.") == "has tv, in Spa Suite"
}

test "a room that isn't in the records isn't taken for another" {
  for name in [
    "garden room",
    "royal suite",
    "villas",
    "room 12",
    "top floor rooms",
    "superior deluxe king room",
  ] {
    expect understood("Our {name} will have a TV")
      == "has tv, in \"{name}\" (no such room in the records)"
  }

  expect understood("All rooms except the Garden Room have a TV") == "has tv, {unclear}"
}

test "units are rooms" {
  expect understood("Some units have a TV") == "has tv, in some rooms"
  expect understood("All units have a TV and an air conditioning unit")
    == "has tv; has air conditioning"

  hotel = Hotel { name: "Inn", rooms: [Room { name: "Unit A" }, Room { name: "Unit B" }] }
  expect understood("Unit A has a TV", hotel) == "has tv, in Unit A"
}

type RoomNumber = Int where 1 <= it <= 6

test "numbered rooms are exactly the ones that are named" (first: RoomNumber, other: RoomNumber) {
  prefix = each("", "Room ")
  hotel = Hotel { name: "Inn", rooms: List.filled_by(7, at => Room { name: "{prefix}{at + 1}" }) }
  (low, high) = (min(first, other), max(first, other) + 1)
  ends: List<Place> = [:room(low - 1), :room(high - 1)]
  between: List<Place> = List.filled_by(high - low + 1, at => :room(low - 1 + at))
  for (numbers, places) in [
    ("{low} and {high}", ends),
    ("{low}, {high}", ends),
    ("{low}, {high}, and 9", ends + [:unlisted("room 9")]),
    ("{low} to {high}", between),
    ("{low}-{high}", between),
  ] {
    for text in ["Rooms {numbers} have a TV.", "There is a TV in rooms {numbers}."] {
      found = promises_in(text, hotel).map(promise => promise.rooms)
      expect (text, found) == (text, [Rooms { quantifier: :every_one, places }])
    }
  }
}

test "numbers after rooms may measure them" {
  expect not understood(each("Rooms 25-30 sqm have a TV", "Rooms 2 to 3 km from town have a TV"))
    .contains("room 2")
}

test "a list of room numbers isn't all rooms" with scenarios {
  fields = `
    "amenities": [{"name": "balcony", "available": false},
      {"name": "balcony", "rooms": ["101", "102"]}],
    "rooms": [{"name": "101"}, {"name": "102"}, {"name": "103"}]
    `
  expect reported("Rooms 101 and 102 have a balcony.", fields)
    == "confirmed: has balcony, in 101 / 102"
}

fn with_digits(text: Str) -> Text { text.replace("One", "1").replace("Two", "2") }

test "a room's name is read and quoted the same with a digit as with a word" {
  kind = each(" Bedroom Suite", "-Bedroom Apartment", "-bedroom Villa", " Person Room", " Bed Loft")
  in_words = Hotel { name: "Inn", rooms: [Room { name: "One{kind}" }, Room { name: "Two{kind}" }] }
  in_digits = Hotel { name: "Inn", rooms: [Room { name: "1{kind}" }, Room { name: "2{kind}" }] }
  for text in [
    "The One@ has free WiFi.",
    "One@s have free WiFi.",
    "Our sunny Two@s sleep 4.",
    "Some Two@s have a TV.",
    "All rooms except the One@ have a TV.",
    "WiFi is $5 in the One@ and the Two@.",
    "The Two@ is big. It has 3 beds.",
    "One@\nSleeps 4.\nTwo@\nFree WiFi.",
    "## One@\n\n- TV",
    "Two@: sleeps 4",
  ] {
    said = text.replace("@", kind)
    written = with_digits(said)
    expected = understood_and_quoted(said, in_words)
    found = understood_and_quoted(written, in_digits)
    expect not found.is_empty()
    expect found == expected.map(it => with_digits(it))
  }
}

test "a number is part of a name only where a recorded name starts that way" {
  names = ["1 Bedroom Suite", "2 Bedroom Suite", "1-Bedroom Apartment", "2 Queen Beds", "25"]
  hotel = Hotel { name: "Inn", rooms: names[..].map(name => Room { name }) }
  both = "1 Bedroom Suite / 2 Bedroom Suite"
  expect understood("The 1 bedroom suite has 2 queen beds", hotel)
    == "has 2 queen beds, in 1 Bedroom Suite"
  expect understood("Our 1 and 2 Bedroom Suites have a TV", hotel) == "has tv, in {both}"
  expect understood("2 suites have a TV", hotel) == "has tv, in some of {both}"
  expect understood("Parking is $25", hotel) == "parking at 25.00 USD"
}

test "a room whose name starts with a digit is judged by its own records" with scenarios {
  description = """
    The 1 Bedroom Suite has free WiFi.
    Our 2 Bedroom Suites sleep 4.

    1 Bedroom Suite
    Sleeps 4.

    2 Bedroom Suite
    Free WiFi.

    """
  fields = `
    "rooms": [{"name": "1 Bedroom Suite", "sleeps": 2}, {"name": "2 Bedroom Suite", "sleeps": 4}],
    "fees": [
      {"name": "wifi", "amount": 10, "rooms": ["1 Bedroom Suite"]},
      {"name": "wifi", "amount": 0, "rooms": ["2 Bedroom Suite"]}
    ]
    `
  stdout = """
    h/description.txt:1:5: contradicted (money), Alder Inn
      Sentence:  The 1 Bedroom Suite has free WiFi.
      Words:     1 Bedroom Suite has free WiFi
      Read as:   no charge for wifi, in 1 Bedroom Suite
      Fails for: 1 Bedroom Suite
      Record:    fees[0] wifi: 10.00 USD, for 1 Bedroom Suite

    h/description.txt:5:1: contradicted, Alder Inn
      Sentence:  Sleeps 4.
      Words:     Sleeps 4
      Read as:   sleeps 4, in 1 Bedroom Suite
      Fails for: 1 Bedroom Suite
      Record:    rooms[0] 1 Bedroom Suite: sleeps 2

    4 claims in 1 listing: 2 contradicted, 0 unconfirmed, 2 confirmed.

    """
  records = records_with(fields, "Alder Inn")
  expect_check(description, records, CommandResult { exit_code: 1, stdout })
}

// Descriptions that try several rules at once.

import server/scenarios { CommandResult }
import ../folder_helpers { expect_check, records_with }
import ../reading_helpers { understood }
import ../records { Hotel, Room }

test "numbers and their words keep their other meanings" {
  expect understood(each("A zero emission shuttle", "Among others we have a shuttle"))
    == "has airport shuttle"
  expect understood("Room 4 boasting queen beds").starts_with("has 1 queen bed")

  rooms: List<Room> = [Room { name: "2nd Floor Double" }, Room { name: "3rd Floor Double" }]
  expect understood("Our 2nd floor rooms have a TV", Hotel { name: "Inn", rooms })
    == "has tv, in 2nd Floor Double"
}

test "true sentences on distances, diets, seasons and the hotel's size pass" with scenarios {
  description = """
    5 minutes to the beach.
    Gluten free breakfast is available.
    The pool is open in fall.
    The pool is open in the warmer months.
    The pool is closed until June.
    We can accommodate 40 guests.
    We can accommodate 5 guests in the Family Suite.

    """
  records = `
    {
      "name": "Inn",
      "currency": "USD",
      "amenities": [
        {"name": "beach", "location": "nearby"},
        {"name": "breakfast"},
        {"name": "pool", "months": "jun-nov"}
      ],
      "fees": [
        {"name": "parking", "amount": 25, "per": "night"},
        {"name": "breakfast", "amount": 15}
      ],
      "rooms": [
        {"name": "Deluxe", "sleeps": 2, "beds": [{"kind": "king"}]},
        {"name": "Family Suite", "sleeps": 4, "beds": [{"kind": "queen", "count": 2}]},
        {"name": "Attic", "sleeps": 1, "beds": [{"kind": "single"}]}
      ]
    }
    `

  stdout = """
    h/description.txt:7:8: contradicted, Inn
      Sentence:  We can accommodate 5 guests in the Family Suite.
      Words:     accommodate 5 guests in the Family Suite
      Read as:   sleeps 5, in Family Suite
      Fails for: Family Suite
      Record:    rooms[1] Family Suite: sleeps 4, 2 × queen

    h/description.txt:5:5: unconfirmed, Inn
      Sentence:  The pool is closed until June.
      Words:     pool is closed until June
      Read as:   no pool, with a condition or unclear wording
      Record:    none settles this

    6 claims in 1 listing: 1 contradicted, 1 unconfirmed, 4 confirmed.

    """
  expect_check(description, records, CommandResult { exit_code: 1, stdout })
}

test "dollars follow the records, and a balcony or a patio needs every room" with scenarios {
  description = "Parking is 10 dollars per night. All rooms have a balcony or a patio.\n"
  records = `
    {
      "name": "Hotel Mar",
      "currency": "CAD",
      "amenities": [
        {"name": "balcony", "rooms": ["Suite"]},
        {"name": "balcony", "available": false, "rooms": ["Twin"]}
      ],
      "fees": [{"name": "parking", "amount": 25, "per": "night"}],
      "rooms": [{"name": "Twin"}, {"name": "Suite"}]
    }
    `

  stdout = """
    h/description.txt:1:1: contradicted (money), Hotel Mar
      Sentence:  Parking is 10 dollars per night.
      Words:     Parking is 10 dollars per night
      Read as:   parking at 10.00 CAD per night
      Record:    fees[0] parking: 25.00 CAD per night

    h/description.txt:1:34: unconfirmed, Hotel Mar
      Sentence:  All rooms have a balcony or a patio.
      Words:     All rooms have a balcony
      Read as:   has balcony or something else
      Open for:  Twin
      Record:    none settles this

    2 claims in 1 listing: 1 contradicted, 1 unconfirmed, 0 confirmed.

    """
  expect_check(description, records, CommandResult { exit_code: 1, stdout })
}

test "true sentences on lists, rates and distances pass, and a charge among them does not"
    with scenarios {
  description = """
    Family rooms, free parking and a gym are available.
    Room rates for the Family Suite include parking.
    WiFi is included in the rate of $99.
    Breakfast is not included in the rate of $99.
    A resort fee of $35 covers WiFi and a $10 dining credit.
    WiFi is free. Breakfast is not.
    The beach is 300 m (984 ft) from the hotel.

    """
  fields = `
    "rooms": [{"name": "Attic Double", "sleeps": 2}, {"name": "Family Suite", "sleeps": 4}],
    "amenities": [
      {"name": "gym"},
      {"name": "wifi"},
      {"name": "breakfast"},
      {"name": "beach", "location": "nearby"}
    ],
    "fees": [
      {"name": "parking", "amount": 25, "rooms": ["Attic Double"]},
      {"name": "parking", "amount": 0, "rooms": ["Family Suite"]},
      {"name": "wifi", "amount": 0},
      {"name": "breakfast", "amount": 15},
      {"name": "resort fee", "amount": 35}
    ]
    `
  stdout = """
    h/description.txt:1:15: contradicted (money), Alder Inn
      Sentence:  Family rooms, free parking and a gym are available.
      Words:     free parking
      Read as:   no charge for parking
      Fails for: Attic Double
      Record:    fees[0] parking: 25.00 USD, for Attic Double

    10 claims in 1 listing: 1 contradicted, 0 unconfirmed, 9 confirmed.

    """
  records = records_with(fields, "Alder Inn")
  expect_check(description, records, CommandResult { exit_code: 1, stdout })
}

test "a range's top and a mandatory fee are tested, and a loose amount is in doubt" with scenarios {
  description = """
    Parking from $20.
    Parking is $20 to $30.
    No hidden fees.

    Rates do not include the resort fee. The fee is $20.

    """
  fields = `
    "fees": [
      {"name": "parking", "amount": 20, "months": "sep-may"},
      {"name": "parking", "amount": 50, "months": "jun-aug"},
      {"name": "resort fee", "amount": 35, "mandatory": true}
    ]
    `
  stdout = """
    h/description.txt:2:1: contradicted (money), Alder Inn
      Sentence:  Parking is $20 to $30.
      Words:     Parking is $20 to $30
      Read as:   parking from 20.00 to 30.00 USD
      Record:    fees[1] parking: 50.00 USD, in Jun-Aug

    h/description.txt:3:1: contradicted (money), Alder Inn
      Sentence:  No hidden fees.
      Words:     No hidden fees
      Read as:   no mandatory fees
      Record:    fees[2] resort fee: 35.00 USD, mandatory

    h/description.txt:5:1: unconfirmed (money), Alder Inn
      Sentence:  Rates do not include the resort fee.
      Words:     Rates do not include the resort fee
      Read as:   resort fee not free, beside an amount that may be its own
      Record:    none settles this

    4 claims in 1 listing: 2 contradicted, 1 unconfirmed, 1 confirmed.

    """
  records = records_with(fields, "Alder Inn")
  expect_check(description, records, CommandResult { exit_code: 1, stdout })
}

test "lists of adjectives, room numbers and seasons are each read whole" with scenarios {
  description = """
    Free, secure parking.
    Rooms 101 and 102 have a balcony.
    Rooms 101, 102 and 103 have a balcony.
    The pool is open in spring and fall.

    """
  fields = `
    "rooms": [{"name": "Room 101"}, {"name": "Room 102"}, {"name": "Room 103"}],
    "amenities": [
      {"name": "balcony"},
      {"name": "balcony", "available": false, "rooms": ["Room 103"]},
      {"name": "pool", "months": "mar-oct"}
    ],
    "fees": [{"name": "parking", "amount": 25}]
    `
  stdout = """
    h/description.txt:1:1: contradicted (money), Alder Inn
      Sentence:  Free, secure parking.
      Words:     Free, secure parking
      Read as:   no charge for parking
      Record:    fees[0] parking: 25.00 USD

    h/description.txt:3:1: contradicted, Alder Inn
      Sentence:  Rooms 101, 102 and 103 have a balcony.
      Words:     Rooms 101, 102 and 103 have a balcony
      Read as:   has balcony
      Fails for: Room 103
      Record:    amenities[1] balcony: not available, for Room 103

    h/description.txt:4:5: contradicted, Alder Inn
      Sentence:  The pool is open in spring and fall.
      Words:     pool is open in spring and fall
      Read as:   has pool, in Mar-May, Sep-Nov
      Record:    amenities[2] pool: available, Mar-Oct only

    4 claims in 1 listing: 3 contradicted, 0 unconfirmed, 1 confirmed.

    """
  records = records_with(fields, "Alder Inn")
  expect_check(description, records, CommandResult { exit_code: 1, stdout })
}

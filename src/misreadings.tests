// Runs the program on wording that's easy to read as something else, and so to let a charge pass.

import server/scenarios { CommandResult }
import ./folder_helpers { expect_check, records_with }

test "a room whose name starts with a digit is judged by its own records" with scenarios {
  description = """
    The 1 Bedroom Suite has free WiFi.
    Our 2 Bedroom Suites sleep 4.

    1 Bedroom Suite
    Sleeps 4.

    2 Bedroom Suite
    Free WiFi.

    """
  fields = `
    "rooms": [{"name": "1 Bedroom Suite", "sleeps": 2}, {"name": "2 Bedroom Suite", "sleeps": 4}],
    "fees": [
      {"name": "wifi", "amount": 10, "rooms": ["1 Bedroom Suite"]},
      {"name": "wifi", "amount": 0, "rooms": ["2 Bedroom Suite"]}
    ]
    `
  stdout = """
    h/description.txt:1:5: contradicted (money), Alder Inn
      Sentence:  The 1 Bedroom Suite has free WiFi.
      Words:     1 Bedroom Suite has free WiFi
      Read as:   no charge for wifi, in 1 Bedroom Suite
      Fails for: 1 Bedroom Suite
      Record:    fees[0] wifi: 10.00 USD, for 1 Bedroom Suite

    h/description.txt:5:1: contradicted, Alder Inn
      Sentence:  Sleeps 4.
      Words:     Sleeps 4
      Read as:   sleeps 4, in 1 Bedroom Suite
      Fails for: 1 Bedroom Suite
      Record:    rooms[0] 1 Bedroom Suite: sleeps 2

    4 claims in 1 listing: 2 contradicted, 0 unconfirmed, 2 confirmed.

    """
  records = records_with(fields, "Alder Inn")
  expect_check(description, records, CommandResult { exit_code: 1, stdout })
}

test "true sentences on lists, rates and distances pass, and a charge among them does not"
    with scenarios {
  description = """
    Family rooms, free parking and a gym are available.
    Room rates for the Family Suite include parking.
    WiFi is included in the rate of $99.
    Breakfast is not included in the rate of $99.
    A resort fee of $35 covers WiFi and a $10 dining credit.
    WiFi is free. Breakfast is not.
    The beach is 300 m (984 ft) from the hotel.

    """
  fields = `
    "rooms": [{"name": "Attic Double", "sleeps": 2}, {"name": "Family Suite", "sleeps": 4}],
    "amenities": [
      {"name": "gym"},
      {"name": "wifi"},
      {"name": "breakfast"},
      {"name": "beach", "location": "nearby"}
    ],
    "fees": [
      {"name": "parking", "amount": 25, "rooms": ["Attic Double"]},
      {"name": "parking", "amount": 0, "rooms": ["Family Suite"]},
      {"name": "wifi", "amount": 0},
      {"name": "breakfast", "amount": 15},
      {"name": "resort fee", "amount": 35}
    ]
    `
  stdout = """
    h/description.txt:1:15: contradicted (money), Alder Inn
      Sentence:  Family rooms, free parking and a gym are available.
      Words:     free parking
      Read as:   no charge for parking
      Fails for: Attic Double
      Record:    fees[0] parking: 25.00 USD, for Attic Double

    10 claims in 1 listing: 1 contradicted, 0 unconfirmed, 9 confirmed.

    """
  records = records_with(fields, "Alder Inn")
  expect_check(description, records, CommandResult { exit_code: 1, stdout })
}

// Runs the program on wording that's easy to read as something else, and so to let a charge pass.

import server/scenarios { CommandResult }
import ./folder_helpers { expect_check, records_with }

test "true sentences on lists, rates and distances pass, and a charge among them does not"
    with scenarios {
  description = """
    Family rooms, free parking and a gym are available.
    Room rates for the Family Suite include parking.
    WiFi is included in the rate of $99.
    Breakfast is not included in the rate of $99.
    A resort fee of $35 covers WiFi and a $10 dining credit.
    WiFi is free. Breakfast is not.
    The beach is 300 m (984 ft) from the hotel.

    """
  fields = `
    "rooms": [{"name": "Attic Double", "sleeps": 2}, {"name": "Family Suite", "sleeps": 4}],
    "amenities": [
      {"name": "gym"},
      {"name": "wifi"},
      {"name": "breakfast"},
      {"name": "beach", "location": "nearby"}
    ],
    "fees": [
      {"name": "parking", "amount": 25, "rooms": ["Attic Double"]},
      {"name": "parking", "amount": 0, "rooms": ["Family Suite"]},
      {"name": "wifi", "amount": 0},
      {"name": "breakfast", "amount": 15},
      {"name": "resort fee", "amount": 35}
    ]
    `
  stdout = """
    h/description.txt:1:15: contradicted (money), Alder Inn
      Sentence:  Family rooms, free parking and a gym are available.
      Words:     free parking
      Read as:   no charge for parking
      Fails for: Attic Double
      Record:    fees[0] parking: 25.00 USD, for Attic Double

    10 claims in 1 listing: 1 contradicted, 0 unconfirmed, 9 confirmed.

    """
  records = records_with(fields, "Alder Inn")
  expect_check(description, records, CommandResult { exit_code: 1, stdout })
}

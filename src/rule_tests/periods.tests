// The period of a price, such as a night or a stay.

import server/scenarios { CommandResult }
import ../folder_helpers { expect_check, paid_parking, reported }
import ../reading_helpers {
  expect_understood, findings_at, quoted, unclear, understood, understood_and_quoted,
}
import ../records { Hotel }
import ../verdicts { Verdict }

test "a price for several nights is read and quoted as one for members is" {
  length = each(
    "2 nights",
    "three days",
    "14 nights",
    "up to 3 nights",
    "1-3 days",
    "the first 2 nights",
    "a week",
    "two weeks",
  )

  for text in [
    "Parking is $25 for @.",
    "Parking costs from 25 euros per car for @.",
    "Parking for @ is $25.",
    "Parking ($25 for @)",
    "Parking is $25 (for @).",
    "WiFi and parking are $25 for @.",
    "WiFi is $5, and parking is $25 for @.",
    "Rates do not include a resort fee of $25 for @.",
  ] {
    expected =
      understood_and_quoted(text.replace("@", "members")).map(it => it.replace("members", length))
    expect (text, understood_and_quoted(text.replace("@", length))) == (text, expected)
  }
}

test "a period is its price's, before the item as it is after the price" {
  period = each("hourly", "daily", "nightly", "weekly", "monthly", "yearly", "per stay")
  for text in [
    "@ parking is $25 #.",
    "Our @ covered parking starts at $25 #.",
    "@ parking ($25 #)",
    "@ parking | $25 #",
    "WiFi is $5, and @ parking is available for $25 #.",
    "Rates do not include a @ resort fee of $25 #.",
  ] {
    expected = understood(text.replace("@ ", "").replace("#", period))
    expect_understood(text.replace("@", period).replace(" #", ""), expected)
  }
}

test "per stay is its price's wherever it stands beside it" {
  for text in [
    "Parking per stay is $25.",
    "Parking (per stay): $25",
    "Per stay, parking is $25.",
    "Parking is $25 (per stay).",
    "Parking is $25 plus tax for your entire stay.",
    "Parking is $25 per van, per stay.",
    "Daily parking is $25 per van per stay.",
  ] {
    expect_understood(text, "parking at 25.00 USD per stay")
  }
}

test "nights are a condition only on a price that has no period" {
  for text in [
    "For 3 nights, parking is $25",
    "Parking for 3 nights ($25)",
    "Parking (3 nights): $25",
    "Parking is $25/3 days",
    "3-day parking is $25",
    "Parking is $25 plus tax for stays of two or more nights",
    "Parking is $25 for a 3-night stay",
    "Daily parking is $25 for 3 nights",
    "Parking | $25 for 3 nights",
  ] {
    expect_understood(text, "parking at 25.00 USD, {unclear}")
  }

  for (text, expected) in [
    ("Parking is $25 a night for 3 nights", "parking at 25.00 USD per night"),
    ("Parking is $25 for one night", "parking at 25.00 USD"),
    ("Parking is $25, open for 7 days a week", "parking at 25.00 USD"),
    ("Book for 3 nights, and parking is $25", "parking at 25.00 USD"),
    ("Parking is free for 3 nights", "no charge for parking"),
  ] {
    expect_understood(text, expected)
  }
}

test "a period before an item is quoted only if its price takes it" {
  expect quoted("Our weekly parking is $25") == "weekly parking is $25"
  expect quoted("Weekly parking is $25 a night") == "parking is $25 a night"
  expect quoted("Daily breakfast is free") == "breakfast is free"
  expect understood("A day spa is $25") == "spa at 25.00 USD"
}

// Each period, with the ways that a description says it and the ways that a record does.
const periods: List<(List<Text>, List<Text>)> = [
  (["per night", "a day", "per 24 hours"], ["night", "per night", "Nightly", "room per night"]),
  (["per hour", "/hr"], ["hour", "hourly", "car/hour"]),
  (["per week", "weekly"], ["week", "per person, per week"]),
  (["per month", "a month", "monthly"], ["month", "Per Month"]),
  (["per year", "annually"], ["year"]),
  (["per stay", "for the whole stay"], ["stay", "pet per stay"]),
]

test "a fee settles a price for its own period, or a nightly one per stay, however that's written" {
  recorded = each(0..periods.size)
  for per in periods[recorded].1 {
    hotel = Hotel { name: "Inn", fees: [records.Fee { name: "parking", amount: 25, per }] }
    for at, (spellings, _) in periods {
      for said in spellings {
        description = "Parking is $25 {said}. Parking is $5 {said}."
        found = findings_at(hotel, description)
        expected: List<Verdict> = if at == recorded {
          [:confirmed, :contradicted]
        } else if spellings.has("per stay") and periods[recorded].1.has("night") {
          [:contradicted, :contradicted]
        } else {
          [:unconfirmed, :unconfirmed]
        }

        expect (said, per, found.map(finding => finding.verdict)) == (said, per, expected)
      }
    }
  }
}

test "a price is compared only with fees for its own period" with scenarios {
  expect reported("Parking is $25 per month.", paid_parking)
    == "unconfirmed: parking at 25.00 USD per month"
  expect reported("Parking is $5 per hour.", paid_parking.replace("night", "car per night"))
    == "unconfirmed: parking at 5.00 USD per hour"
}

test "a nightly fee contradicts a price per stay that has no fee of its own" with scenarios {
  description = """
    Parking is $25 per stay.
    Rates do not include the resort fee of $60 per stay.
    Parking is $3 per hour.
    Pets are $50 per stay.

    """
  records = `
    {
      "name": "Inn",
      "currency": "USD",
      "fees": [
        {"name": "parking", "amount": 25, "per": "night"},
        {"name": "resort fee", "amount": 35, "per": "night", "mandatory": true},
        {"name": "pets", "amount": 50, "per": "stay"},
        {"name": "pets", "amount": 10, "per": "night"}
      ]
    }
    `

  stdout = """
    h/description.txt:1:1: contradicted (money), Inn
      Sentence:  Parking is $25 per stay.
      Words:     Parking is $25 per stay
      Read as:   parking at 25.00 USD per stay
      Record:    fees[0] parking: 25.00 USD per night

    h/description.txt:2:1: contradicted (money), Inn
      Sentence:  Rates do not include the resort fee of $60 per stay.
      Words:     Rates do not include the resort fee of $60 per stay
      Read as:   resort fee at 60.00 USD per stay
      Record:    fees[1] resort fee: 35.00 USD per night, mandatory

    h/description.txt:3:1: unconfirmed (money), Inn
      Sentence:  Parking is $3 per hour.
      Words:     Parking is $3 per hour
      Read as:   parking at 3.00 USD per hour
      Record:    none settles this

    4 claims in 1 listing: 2 contradicted, 1 unconfirmed, 1 confirmed.

    """
  expect_check(description, records, CommandResult { exit_code: 1, stdout })
}

test "a price for a longer period isn't compared with a nightly fee" with scenarios {
  description = """
    Parking is $25 for 3 nights.
    Parking is $75 for 3 nights.
    Weekly parking is $25.
    Daily parking is $25.

    """
  records = `
    {
      "name": "Inn",
      "currency": "USD",
      "fees": [{"name": "parking", "amount": 25, "per": "night"}]
    }
    `

  stdout = """
    h/description.txt:1:1: unconfirmed (money), Inn
      Sentence:  Parking is $25 for 3 nights.
      Words:     Parking is $25 for 3 nights
      Read as:   parking at 25.00 USD, with a condition or unclear wording
      Record:    none settles this

    h/description.txt:2:1: unconfirmed (money), Inn
      Sentence:  Parking is $75 for 3 nights.
      Words:     Parking is $75 for 3 nights
      Read as:   parking at 75.00 USD, with a condition or unclear wording
      Record:    none settles this

    h/description.txt:3:1: unconfirmed (money), Inn
      Sentence:  Weekly parking is $25.
      Words:     Weekly parking is $25
      Read as:   parking at 25.00 USD per week
      Record:    none settles this

    4 claims in 1 listing: 0 contradicted, 3 unconfirmed, 1 confirmed.

    """
  expect_check(description, records, CommandResult { exit_code: 0, stdout })
}

test "a nightly fee doesn't confirm a price whose per stay stands apart" with scenarios {
  expect reported("Parking per stay is $25.", paid_parking)
    == "contradicted: parking at 25.00 USD per stay"
}

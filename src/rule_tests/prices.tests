// Prices, their ranges and currencies, and the fees that they are matched with.

import server/scenarios { CommandResult, run_command }
import ../folder_helpers { expect_check, reported, with_hotel, write_hotel }
import ../months
import ../phrases
import ../reading
import ../reading_helpers {
  Dollars, findings_at, inn, promises_in, quoted, suites, unclear, understood,
}
import ../records { Hotel }
import ../verdicts { Verdict }
import ../wording

test "prices and fees" {
  for text in [
    "Parking costs $12.50 a night",
    "Parking (12,50 dollars per car per day)",
    "$12.50/night for parking",
    "Parking, for a modest fee of USD 12.5 nightly",
  ] {
    expect understood(text) == "parking at 12.50 USD per night"
  }

  expect understood("Parking from €5") == "parking from 5.00 EUR"
  expect understood(each("Parking is €5-9", "Parking is 5€ to 9€"))
    == "parking from 5.00 to 9.00 EUR"
  expect understood(each("Parking is €5 until 10 pm", "Parking 2 - €5", "Parking €5 - 24/7"))
    == "parking at 5.00 EUR"
  expect understood("Parking is about $5") == "parking at 5.00 USD, {unclear}"
  expect understood("WiFi is free, parking is $5") == "no charge for wifi; parking at 5.00 USD"
  expect understood("Breakfast included, from $99") == "no charge for breakfast"
  expect understood("No resort fee and no hidden charges")
    == "no charge for resort fee; no mandatory fees"
  expect understood("A resort fee applies") == "a charge for resort fee"
  expect understood("A $30 resort fee applies") == "resort fee at 30.00 USD"
  expect quoted("Note that parking costs $20 a night here.") == "parking costs $20 a night"
}

test "a room's rate isn't an amenity's price" {
  expect understood(
    each("We have parking, and rooms start at $99", "Parking, with suites from $99")
  ) == "has parking"
  expect understood("Suites with TVs, from $200") == "has tv, in some of {suites}"
  expect understood("Rooms from $99 include breakfast") == "no charge for breakfast"
  expect understood("Rooms with breakfast for $99")
    == "breakfast at 99.00 USD, in some rooms, {unclear}"
  expect understood("Rooms have TVs, and parking is $9") == "has tv; parking at 9.00 USD"
}

const seasonal_parking = `
  "fees": [
    {"name": "parking", "amount": 20, "months": "sep-may"},
    {"name": "parking", "amount": 50, "months": "jun-aug"}
  ]
  `

test "from a price holds if it's that low in any month" with scenarios {
  expect reported("Parking from $20.", seasonal_parking) == "confirmed: parking from 20.00 USD"
}

test "a range of prices fails if a fee is above it" with scenarios {
  fees = `"fees": [{"name": "parking", "amount": 20}, {"name": "parking", "amount": 50}]`
  expect reported("Rates do not include parking ($20 to $30).", fees)
    == "contradicted: parking from 20.00 to 30.00 USD"
}

test "from is about the lowest fee of any room and month, and a range's top about the highest" (
  amounts: [Dollars; 4],
  low: Dollars,
  width: Dollars,
) {
  var hotel = Hotel {
    name: "Inn",
    rooms: [records.Room { name: "Twin" }, records.Room { name: "Attic" }],
  }

  for at, amount in amounts {
    hotel.fees.push(records.Fee {
      name: "parking",
      amount: records.Money.units(amount * 100),
      rooms: [hotel.rooms[at % 2].name],
      months: if at < 2 { months.span(6, 8) } else { months.span(9, 5) },
    })
  }

  high = low + width - 1
  is_reached = amounts.any(amount => amount <= low)
  is_in_range = is_reached and amounts.all(amount => amount <= high)
  for (price, holds) in [
    ("from ${low}", is_reached),
    ("from ${low} in summer", amounts[..2].any(amount => amount <= low)),
    ("from ${low} in the Attic", amounts[1] <= low or amounts[3] <= low),
    ("${low} to ${high}", is_in_range),
    ("from ${low} to {high} a night", is_in_range),
    ("${low}-{high}", is_in_range),
    ("{low}–{high} dollars", is_in_range),
    ("between ${low} and ${high}", is_in_range),
  ] {
    found = findings_at(hotel, "Parking is {price}.")
    expected: List<Verdict> = [if holds { :confirmed } else { :contradicted }]
    expect (price, found.map(finding => finding.verdict)) == (price, expected)
  }
}

test "either end of a range may say which dollars it's in" {
  for range in ["C$20 to $30", "C$20-30", "$20 to $30 CAD", "$20-30 CAD", "$20 CAD to $30 CAD"] {
    expect (range, understood("Parking is {range}")) == (range, "parking from 20.00 to 30.00 CAD")
  }
}

test "the word dollars is read as a bare dollar sign is" {
  hotel = Hotel { ..inn(), currency_code: each("USD", "CAD", "EUR") }
  for (word, sign) in [
    ("1 dollar", "$1"),
    ("25 Dollars a night", "$25 a night"),
    ("25 dollars AUD", "$25 AUD"),
    ("20 to 30 dollars", "20 to $30"),
    ("20 dollars to 30 dollars NZD", "$20 to $30 NZD"),
    ("20 dollars NZD to 30 dollars", "$20 NZD to $30"),
    ("US$20 to 30 dollars", "US$20 to $30"),
  ] {
    [said, expected] = [word, sign].map(price => promises_in("Parking is {price}", hotel)[0])
      else panic("two readings")
    expect (word, said) == (word, expected)
  }
}

test "a listed phrase that starts with dollars keeps its currency" {
  list = phrases.parse(phrases.built_in + "currency CAD: dollars canadiens\n")
  hotel = Hotel { ..inn(), currency_code: "USD" }
  [statement] = reading.read("Parking is 5 dollars canadiens", hotel, list) else panic("one claim")
  expect wording.promise_text(statement.promise, hotel) == "parking at 5.00 CAD"
}

test "only a bare dollar sign, or the word, gives way" {
  hotel = Hotel { ..inn(), currency_code: "NZD" }
  expect understood(each("Parking is US$5 AUD", "Parking is USD 5 dollars"), hotel)
    == "parking at 5.00 USD"
  expect understood("Parking is 5 dollars", hotel) == "parking at 5.00 NZD"
  expect understood(each("Parking is $5 dollars", "A $5 parking fee", "Parking lot C $5"), hotel)
    == "parking at 5.00 NZD"
}

// Each currency, with the ways to write an amount @ in it.
const currencies: List<(Text, List<Text>)> = [
  ("USD", ["US$@", "US $@", "$@ USD", "USD $@", "@ USD"]),
  ("CAD", ["CA$@", "C$@", "$@ CAD", "@$ CAD", "CAD $@", "CAD @"]),
  ("AUD", ["AU$@", "A$@", "$@ aud", "$@ (AUD)", "AUD$@"]),
  ("NZD", ["NZ$@", "NZ $@", "$@NZD", "@ NZ$"]),
  ("EUR", ["€@", "@ euros"]),
]

test "a fee settles a price exactly when they're in the same currency, however that's written" {
  (recorded, _) = each(currencies)
  fee = records.Fee { name: "parking", amount: 25, per: "night" }
  hotel = Hotel { name: "Inn", currency: recorded, fees: [fee] }

  dollar = if recorded == "EUR" { "USD" } else { recorded }
  bare: (Text, List<Text>) = (dollar, ["$@", "a $@", "@ dollars"])
  for (code, spellings) in currencies + [bare] {
    for said in spellings {
      (right, wrong) = (said.replace("@", "25"), said.replace("@", "5"))
      description = "Parking is {right} a night. Parking is {wrong} a night."
      found = findings_at(hotel, description)
      expected: List<Verdict> = if code == recorded {
        [:confirmed, :contradicted]
      } else {
        [:unconfirmed, :unconfirmed]
      }

      expect (said, found.map(finding => finding.verdict)) == (said, expected)
      expect found[0].read_as == "parking at 25.00 {code} per night"
    }
  }
}

test "other dollars aren't US dollars" with scenarios {
  description = """
    Parking is CA$25.
    Parking is $25 AUD.

    """
  records = `
    {
      "name": "Inn",
      "currency": "USD",
      "fees": [{"name": "parking", "amount": 25, "per": "night"}]
    }
    `
  other_description = """
    Parking is $20.
    Parking is 25 CAD.
    Parking is US$25.

    """
  other_records = `
    {
      "name": "Inn",
      "currency": "CAD",
      "fees": [{"name": "parking", "amount": 25, "per": "night"}]
    }
    `

  stdout = """
    other/description.txt:1:1: contradicted (money), Inn
      Sentence:  Parking is $20.
      Words:     Parking is $20
      Read as:   parking at 20.00 CAD
      Record:    fees[0] parking: 25.00 CAD per night

    h/description.txt:1:1: unconfirmed (money), Inn
      Sentence:  Parking is CA$25.
      Words:     Parking is CA$25
      Read as:   parking at 25.00 CAD
      Record:    none settles this

    h/description.txt:2:1: unconfirmed (money), Inn
      Sentence:  Parking is $25 AUD.
      Words:     Parking is $25 AUD
      Read as:   parking at 25.00 AUD
      Record:    none settles this

    other/description.txt:3:1: unconfirmed (money), Inn
      Sentence:  Parking is US$25.
      Words:     Parking is US$25
      Read as:   parking at 25.00 USD
      Record:    none settles this

    5 claims in 2 listings: 1 contradicted, 3 unconfirmed, 1 confirmed.

    """
  with_hotel(description, records, () => {
    write_hotel("other", other_description, other_records)
    expect run_command("h other") == CommandResult { exit_code: 1, stdout }
  })
}

test "a fee's name may be in capitals" with scenarios {
  records = `
    {
      "name": "Inn",
      "currency": "USD",
      "fees": [{"name": "Parking Fee", "amount": 10}]
    }
    `

  stdout = """
    h/description.txt:1:1: contradicted (money), Inn
      Sentence:  Free parking.
      Words:     Free parking
      Read as:   no charge for parking
      Record:    fees[0] Parking Fee: 10.00 USD

    1 claim in 1 listing: 1 contradicted, 0 unconfirmed, 0 confirmed.

    """
  expect_check("Free parking.\n", records, CommandResult { exit_code: 1, stdout })
}

test "a fee's name may end in any word for a charge" with scenarios {
  fees = `"fees": [{"name": "parking", "amount": 0}, {"name": "Parking fees", "amount": 25}]`
  expect reported("Free parking.", fees) == "contradicted: no charge for parking"
}

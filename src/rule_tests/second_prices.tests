// A second price for the same thing, and a former one.

import server/scenarios { CommandResult }
import ../folder_helpers { expect_check, records_with }
import ../reading
import ../reading_helpers {
  Dollars, built_in_list, expect_understood, findings_at, inn, promises_in, quoted, understood,
  verdict_if,
}
import ../records { Hotel }
import ../verdicts { Verdict }
import ../wording

test "what a thing was, and now is, is read as what it is" {
  item = each("Breakfast", "The resort fee", "Parking in suites")
  for earlier in [
    "$35",
    "free",
    "$35 a night in summer",
    "not included",
    "$5 an hour or $35 a day",
  ] {
    for later in ["$20", "free", "$20 per night"] {
      for way in [
        " was @, now #",
        " was @ now only #",
        " was @ and is now #",
        " was previously @, but now it's #",
        " was @ but is # now",
        " was @; the price is now #",
        " was @. Now #",
        " was @. It is now #",
        ": was @ - now reduced to #",
        " (was @, now #)",
        " (was @) is now #",
        ", which was @, is now #",
      ] {
        text = item + way.replace("@", earlier).replace("#", later)
        expect_understood(text, wording.promise_text(promises_in("{item} is {later}")[0], inn()))
        words = reading.read(text, inn(), built_in_list)[0].words
        expect words.start < item.size and text[..words.end].ends_with(later)
      }
    }
  }

  expect_understood("Rates don't include a city tax (was $5, now waived)", "no charge for city tax")
}

test "a later price that's something else's is no second claim, and replaces nothing" {
  for text in [
    "Parking is $5 per hour, and rates are $99 per night",
    "Parking is $5 per hour, rooms from $99 per night",
    "Parking is $5 per hour, and dinner is $30 a day",
    "Parking is $5 per hour plus a $3 per night levy",
    "Parking is $5 per hour, not $20 per day",
    "Rates do not include parking at $5 per hour and are $99 per night",
    "Parking was $5 per hour and dinner is now $30",
    "Parking was $5 per hour, and now rooms are $99",
    "Parking was $5 per hour and dinner was $30, now $20",
  ] {
    expect_understood(text, "parking at 5.00 USD per hour")
  }

  expect understood("Breakfast $15, from $99 per night") == "breakfast at 15.00 USD"
  expect understood("WiFi was $5 and parking is now $9") == "wifi at 5.00 USD; parking at 9.00 USD"
  expect quoted("Parking $5/hour $20/day") == "Parking $5/hour|Parking $5/hour $20/day"
}

test "each price with its own period is judged by the fee for that period" (
  said: [Dollars; 3],
  billed: [Dollars; 3],
) {
  var hotel = Hotel { name: "Inn" }, prices = List<Text>(), expected = List<Verdict>()
  for at, per in ["hour", "day", "week"] {
    hotel.fees.push(records.Fee {
      name: "parking",
      amount: records.Money.units(billed[at] * 100),
      per,
    })

    prices.push("${said[at]} per {per}")
    expected.push(verdict_if(said[at] == billed[at]))
  }

  var texts: List<Text> = [
    "We charge {prices.join(" or ")} for parking.",
    "Parking | {prices.join(" | ")}",
    "Parking | {prices.join(", ")}",
    "Parking:\n{prices.join(" or ")}",
    "Parking is {prices[0]} for cars, and costs {prices[1]}. It is {prices[2]}.",
    "Parking is {prices[0]}, capped at {prices[1]} ({prices[2]}).",
    "Parking is {prices.join(" or a flat ")}.",
  ]

  for link in [" or ", ", ", " and ", " / ", "; "] {
    for text in [
      "Parking is @.",
      "Parking: @",
      "Bikes and parking are @, and rooms are $99 a night.",
      "A parking fee of @ applies.",
      "Rates do not include parking (@).",
      "Rooms do not include parking, which is @.",
      "Parking was $9 per day, now @.",
    ] {
      texts.push(text.replace("@", prices.join(link)))
    }
  }

  for description in texts {
    found = findings_at(hotel, description).filter(it => it.read_as.starts_with("parking"))
    expect "{description} {found.map(it => it.verdict)}" == "{description} {expected}"
    expect every at, price in prices { found[at].words.text.contains(price) }
  }
}

test "a second price is checked, and a former one is not" with scenarios {
  description = """
    Parking is $5 per hour or $20 per day.
    Parking: $5 per hour, $25 per day.
    Breakfast was $15, now $10.
    Breakfast was free and is now $15.
    WiFi was $10 and is now free.

    """
  fields = `
    "fees": [
      {"name": "parking", "amount": 5, "per": "hour"},
      {"name": "parking", "amount": 25, "per": "night"},
      {"name": "breakfast", "amount": 15},
      {"name": "wifi", "amount": 0}
    ]
    `
  stdout = """
    h/description.txt:1:1: contradicted (money), Alder Inn
      Sentence:  Parking is $5 per hour or $20 per day.
      Words:     Parking is $5 per hour or $20 per day
      Read as:   parking at 20.00 USD per night
      Record:    fees[1] parking: 25.00 USD per night

    h/description.txt:3:1: contradicted (money), Alder Inn
      Sentence:  Breakfast was $15, now $10.
      Words:     Breakfast was $15, now $10
      Read as:   breakfast at 10.00 USD
      Record:    fees[2] breakfast: 15.00 USD

    7 claims in 1 listing: 2 contradicted, 0 unconfirmed, 5 confirmed.

    """
  records = records_with(fields, "Alder Inn")
  expect_check(description, records, CommandResult { exit_code: 1, stdout })
}

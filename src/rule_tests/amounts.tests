// The amount of what rates or rooms leave out, and amounts that may be a fee's own.

import server/scenarios { CommandResult }
import ../folder_helpers { expect_check, reported, resort_fee }
import ../reading_helpers { expect_understood, findings_at, quoted, understood }
import ../records
import ../verdicts { Verdict }

test "what isn't included doesn't take another thing's amount" {
  for text in [
    "Rates from $99 do not include parking",
    "Rates do not include parking and start at $99",
    "Rooms do not include parking and are $99",
    "Rates do not include parking, but they are only $99",
    "Rates do not include parking. They are $99.",
    "Rates that do not include parking are $99",
    "Rates do not include parking or a $5 levy",
    "Rates do not include parking, and dinner costs $30",
  ] {
    expect_understood(text, "parking not free")
  }

  subject = each("Rates", "Rooms")
  expect understood("{subject} do not include WiFi, parking or a resort fee of $20")
    == "wifi not free; parking not free; resort fee at 20.00 USD"
  expect understood("{subject} do not include a $20 resort fee or parking")
    == "resort fee at 20.00 USD; parking not free"
  expect understood("Rooms do not include a TV, from $99") == "no tv"
  expect understood("Rates do not include parking, which is $20 in summer and $10 in winter")
    .ends_with("parking at 20.00 USD, in Jun-Aug; parking at 10.00 USD, in Dec-Feb")
  expect understood("Parking is not included in the rate, but WiFi is")
    == "parking not free; no charge for wifi"
}

test "an amount that's said of each is that of every item that isn't included" {
  for text in [
    "Rates do not include the resort fee or parking, at $20 each",
    "Rates do not include the resort fee or parking at $20 apiece",
    "Rates do not include the resort fee and parking ($20 each)",
    "Rates do not include the resort fee and parking, which are $20 each",
    "Rates do not include the resort fee and parking, which each cost $20",
    "Rates do not include the resort fee or parking, and we charge $20 for each",
    "Rates do not include:\n- the resort fee and parking, $20 each",
    "Rooms do not include the resort fee or parking, at $20 each",
    "The resort fee and parking are not included in rates and cost $20 each",
  ] {
    expect_understood(text, "resort fee at 20.00 USD; parking at 20.00 USD")
  }

  expect understood("Rates do not include a $5 city tax, WiFi, towels or the sauna, at $20 each")
    == "city tax at 5.00 USD; wifi at 20.00 USD; sauna at 20.00 USD"
  expect quoted("Rates do not include WiFi or parking, at $20 each")
    .starts_with("Rates do not include WiFi or parking, at $20|")
}

test "each doesn't share an amount when it may count something else" {
  for text in [
    "Rates do not include WiFi or the shuttle, at $20 each way",
    "Rates do not include WiFi or bikes, at $20 each",
    "Rates do not include WiFi, and breakfast and parking are $20 each",
    "Rates do not include WiFi, but we have parking, at $20 each",
    "Rates do not include WiFi or parking and are $99 each",
  ] {
    expect (text, understood(text).starts_with("wifi not free")) == (text, true)
  }
}

// The verdicts on claims about one thing, at a hotel that charges $35 a night for it.
fn verdicts_on(topic: Str, description: Str) -> List<Verdict> {
  hotel = records.read(`
    {
      "name": "Inn",
      "fees": [
        {"name": "resort fee", "amount": 35, "per": "night"},
        {"name": "parking", "amount": 35, "per": "night"},
        {"name": "sauna", "amount": 35, "per": "night"}
      ],
      "rooms": [{"name": "Family Suite"}, {"name": "Twin"}]
    }
    `)

  findings_at(hotel, description)
    .filter(finding => finding.read_as.contains(topic))
    .map(finding => finding.verdict)
}

const ways_to_leave_out: List<Text> = [
  "Rates do not include @.",
  "Rates from $99 don't include taxes or @.",
  "Room rates do not include breakfast, WiFi and @.",
  "Prices for the Twin do not include a $5 cleaning fee or @.",
  "Rates include WiFi but not @.",
  "Rooms do not include @.",
  "Rooms from $99 do not include breakfast or @.",
  "The Twin includes WiFi, but not @.",
  "Rates do not include:\n- WiFi\n- @",
  "Not included in the rate: @.",
]

test "what isn't included is confirmed at its recorded amount, and contradicted at any other" {
  topic = each("resort fee", "parking", "sauna")
  for opening in ways_to_leave_out {
    for item in [
      "a # of %",
      "a % #",
      "the # (%)",
      "the # (currently %)",
      "the #, which is % at the desk",
      "the #, a charge of %",
      "the # at %, payable on arrival",
      "the #, and it costs %",
      "the #; it is %",
      "the #. It is %",
    ] {
      for (amount, verdict) in [(20, Verdict.contradicted), (35, Verdict.confirmed)] {
        text = opening.replace("@", item).replace("#", topic).replace("%", "${amount} per night")
        expect "{text} {verdicts_on(topic, text)}" == "{text} {[verdict]}"
      }
    }
  }
}

test "a fee that rates or rooms don't include costs the amount that's given" with scenarios {
  description = """
    Rates do not include a resort fee of $35 per night.
    Rates do not include a resort fee of $20 per night.
    Rooms do not include a resort fee of $20 per night.
    """
  records = `
    {
      "name": "Inn",
      "currency": "USD",
      "fees": [{"name": "resort fee", "amount": 35, "per": "night", "mandatory": true}]
    }
    `

  stdout = """
    h/description.txt:2:1: contradicted (money), Inn
      Sentence:  Rates do not include a resort fee of $20 per night.
      Words:     Rates do not include a resort fee of $20 per night
      Read as:   resort fee at 20.00 USD per night
      Record:    fees[0] resort fee: 35.00 USD per night, mandatory

    h/description.txt:3:1: contradicted (money), Inn
      Sentence:  Rooms do not include a resort fee of $20 per night.
      Words:     Rooms do not include a resort fee of $20 per night
      Read as:   resort fee at 20.00 USD per night
      Record:    fees[0] resort fee: 35.00 USD per night, mandatory

    3 claims in 1 listing: 2 contradicted, 0 unconfirmed, 1 confirmed.

    """
  expect_check(description, records, CommandResult { exit_code: 1, stdout })
}

test "a fee isn't confirmed at too low an amount that it shares with parking" with scenarios {
  records = `
    {
      "name": "Inn",
      "currency": "USD",
      "fees": [
        {"name": "resort fee", "amount": 35, "per": "night"},
        {"name": "parking", "amount": 20, "per": "night"}
      ]
    }
    `

  stdout = """
    h/description.txt:1:1: contradicted (money), Inn
      Sentence:  Rates do not include the resort fee or parking, at $20 each.
      Words:     Rates do not include the resort fee or parking, at $20
      Read as:   resort fee at 20.00 USD
      Record:    fees[0] resort fee: 35.00 USD per night

    2 claims in 1 listing: 1 contradicted, 0 unconfirmed, 1 confirmed.

    """
  expect_check(
    "Rates do not include the resort fee or parking, at $20 each.",
    records,
    CommandResult { exit_code: 1, stdout },
  )
}

test "a fee keeps the amount on the next line of its sentence" with scenarios {
  expect reported("Rates do not include a resort fee of\n$20 per night.", resort_fee)
    == "contradicted: resort fee at 20.00 USD per night"
}

test "the reading says when an amount may be a fee's own" {
  expect understood("Rates do not include the resort fee or parking, which are $20")
    == "resort fee not free, beside an amount that may be its own; parking at 20.00 USD"
}

test "a fee that isn't included is never confirmed beside too low an amount" {
  var texts: List<Text> = [
    "The resort fee is not included in rates and costs $20 per night.",
    "The resort fee isn't included in the price ($20 per night).",
    "The resort fee, which rates don't include, is $20 per night.",
    "There's a resort fee, which is not included in your stay, of $20.",
    "Rates are $99, not including a resort fee of $20.",
  ]

  for opening in ways_to_leave_out {
    for item in [
      "a $20 facility resort fee",
      "a resort fee totalling $20",
      "a resort fee of about $20",
      "a resort fee of 20 a night",
      "a resort fee for the pool of $20",
      "the resort fee, which amounts to $20",
      "the resort fee, payable on arrival, of $20",
      "the resort fee, and the amount is $20",
      "extras like the resort fee, currently $20",
      "the resort fee, and the hotel adds $20",
      "the resort fee, but we collect $20 at the desk",
      "the resort fee (for WiFi and the gym) of $20",
      "the resort fee for WiFi and the gym, which is $20",
      "the resort fee, covering WiFi and the gym, of $20",
    ] {
      texts.push(opening.replace("@", item))
    }
  }

  expect texts.filter(text => {
    verdicts_on("resort fee", text)[..] is not [:contradicted | :unconfirmed]
  }) == []
}

const lists_with_the_fee: List<Text> = [
  "the resort fee",
  "the resort fee or parking",
  "parking or the resort fee",
  "towels, the resort fee and bikes",
  "resort fees and city tax",
  "a resort fee (for the pool) or tips",
]

// Each may mean that the resort fee is $20.
const ways_to_give_an_amount: List<Text> = [
  "#, at $20 each",
  "# ($20 apiece)",
  "#, both $20",
  "#, which are all $20",
  "#, each costing $20 a night",
  "# of $20",
  "#: $20",
  "#, a $20 supplement",
  "#, for which we charge $20",
  "#, and the hotel bills $20 for them, as for WiFi",
  "#; each is $20",
  "#; the price is $20",
  "#; we have a pool; the fee is $20",
  "#, which include WiFi and cost $20",
  "#, payable at the desk, at a rate of $20",
  "# (was $35, now $20)",
  "#, $35 and $20 respectively",
  "#, never more than $20",
  "#, at twenty dollars each",
  "#, at 20 francs each",
  "#, at 20 a night",
  "$20 per night for #",
]

test "a fee is never confirmed at too low an amount, wherever the sentence puts it" {
  more_ways: List<Text> = [
    "We do not include @ in our rates.",
    "Rates are $99, not including @.",
    "Please note that @ is not included.",
    "Rates do not cover @.",
    "Rates exclude @.",
  ]

  opening = each(ways_to_leave_out + more_ways)
  for items in lists_with_the_fee {
    texts = ways_to_give_an_amount.map(way => opening.replace("@", way.replace("#", items)))
    expect texts.filter(text => {
      found = verdicts_on("resort fee", text)
      found.is_empty() or found.has(:confirmed)
    }) == []
  }
}

test "an amount that may be a charge's own keeps it from being confirmed" {
  for (topic, text) in [
    ("resort fee", "At $20 per night, the resort fee is not included in rates."),
    ("resort fee", "The resort fee and parking, at $20 each, are not included in rates."),
    ("resort fee", "Rates do not include a $20 cleaning and resort fee."),
    ("resort fee", "Rates do not include the resort fee or parking. They are $20 each."),
    ("resort fee", "Rates do not include the resort fee or parking; the former is $20."),
    ("resort fee", "Rates do not include the resort fee and it covers WiFi and costs $20."),
    ("resort fee", "Not included in the rate, at $20 each:\n- parking\n- resort fee"),
    ("parking", "Rates do not include parking or the resort fee, both $20."),
    ("parking", "At $20 per night, parking is not included in rates."),
  ] {
    expect "{text} {verdicts_on(topic, text)}" == "{text} {[Verdict.unconfirmed]}"
  }

  // One that has its own period is a claim of its own.
  both = "Rates do not include a resort fee of $35 a night or $100 a week."
  expect verdicts_on("resort fee", both) == [:confirmed, :unconfirmed]

  // It can still fail by its own amount.
  expect verdicts_on("resort fee", "Rates don't include a resort fee of $30 or tips ($5).")
    == [:contradicted]
}

test "an amount that's plainly something else's leaves a fee confirmed" {
  for text in [
    "Rates from $9 do not include the resort fee.",
    "Rooms, from $9, do not include the resort fee.",
    "Rates do not include the resort fee and start at $9.",
    "Rates do not include the resort fee, but they are only $9.",
    "Rates that do not include the resort fee are $9.",
    "A resort fee applies, and rooms are $9.",
    "A resort fee applies, and rooms start at $9.",
    "Rates do not include the resort fee or a $5 levy.",
    "Rates do not include a $5 cleaning fee or the resort fee.",
    "Rates do not include parking ($20) or the resort fee.",
    "Rates do not include the resort fee, and parking is $20.",
    "Rates do not include the resort fee ($35) or parking ($20).",
    "Rates do not include a resort fee of $35, which includes a $10 dining credit.",
    "Rates do not include a resort fee of $35 a night ($39 with tax).",
    "Rates do not include the resort fee. Dinner is $20.",
    "Rates do not include the resort fee. Rooms start at $9.",
    "Rates do not include the resort fee. Parking is $20.",
    "Rates do not include the resort fee.\n\nFrom $9 a night.",
    "Extras, at $20 each:\n- towels\nRates do not include the resort fee.",
  ] {
    expect "{text} {verdicts_on("resort fee", text)}" == "{text} {[Verdict.confirmed]}"
  }
}

test "a fee is never confirmed at too low an amount that comes by itself just after it" {
  opening = each(
    "Rates do not include the resort fee. ",
    "Rooms do not include parking or the resort fee.\n",
    "A resort fee applies. ",
    "Resort fee:\n",
    "Resort fee (not included in rates)\n",
    "Rates do not include the resort fee, currently\n",
  )

  for rest in [
    "$20 per night",
    "($20).",
    "Each is $20.",
    "This is $20 a night.",
    "The fee is $20, payable on arrival.",
    "We charge $20 per room per night.",
  ] {
    text = opening + rest
    expect (text, verdicts_on("resort fee", text).has(:confirmed)) == (text, false)
  }
}

test "a fee isn't confirmed at too low an amount in the next sentence" with scenarios {
  expect reported("Rates do not include the resort fee. The fee is $20 per night.", resort_fee)
    == "unconfirmed: resort fee not free, beside an amount that may be its own"
}

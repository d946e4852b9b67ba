// What all rates, or some, include and leave out.

import server/scenarios { CommandResult }
import ../folder_helpers { expect_check }
import ../reading_helpers {
  expect_understood, inn, money_verdicts, promises_in, quoted, suites, unclear, understood,
  understood_and_quoted,
}
import ../verdicts { Verdict }
import ../wording

test "what rates include is free, and quoted from the word for rates" {
  expect understood(each("Rates include a TV", "Our rates also include a TV")) == "no charge for tv"
  expect understood("Rates also include WiFi, a TV and a shuttle")
    == "no charge for wifi; has tv; no charge for airport shuttle"
  expect understood("Summer rates also include WiFi and parking")
    == "no charge for wifi, in Jun-Aug; no charge for parking, in Jun-Aug"
  expect understood("Rates for the Attic include:\n- WiFi\nRates for suites include:\n\n- Parking")
    == "no charge for wifi, in The Attic; no charge for parking, in {suites}"
  expect quoted("All our rates also include WiFi and parking")
    == "rates also include WiFi|rates also include WiFi and parking"
}

test "a word for rates means nothing where it isn't what includes" {
  for text in [
    "Highlights of your stay include parking",
    "During your stay amenities include parking",
    "First-rate service also includes parking",
    "The garden stays open and includes parking",
    "Rates are low, and the hotel includes parking",
    "Rates are low. It includes parking.",
    "Parking, and rates also include all taxes",
  ] {
    expect_understood(text, "has parking")
  }

  for text in [
    "Low prices, and all rooms include a TV",
    "Great rates for families, and rooms include a TV",
    "Rates are low, and rooms face north and include a TV",
    "Rooms, at a great price, include a TV",
    "Rooms offer comfort and low rates, and include a TV",
    "Stay in style - rooms include a TV",
  ] {
    expect_understood(text, "has tv")
  }

  expect understood("Parking stays free") == "no charge for parking"
}

test "what rates cover is read as what they include" {
  for text in [
    "Rates @ WiFi and parking.",
    "Rates do not @ the gym.",
    "The price doesn't @ breakfast or a resort fee of $20.",
    "Some rates @ breakfast.",
  ] {
    expect_understood(text.replace("@", "cover"), understood(text.replace("@", "include")))
  }
}

// Ways to speak of rates, each with whether the rooms that they're for are all spared the fees, and
// whether they're all billed.
const ways_to_name_rates: List<(Text, Bool, Bool)> = [
  ("Rates", false, false),
  ("The price", false, false),
  ("Stays", false, false),
  ("Your stay", false, false),
  ("All of our room rates", false, false),
  ("Prices shown", false, false),
  ("Rates at the Inn", false, false),
  ("Rates from $99", false, false),
  ("Rates are per night and", false, false),
  ("Rates start at $99. They", false, false),
  ("We have great rates, which", false, false),
  ("Rates for the Twin", false, true),
  ("The cost of a stay in the Twin", false, true),
  ("Stays in suites", true, false),
  ("We have a gym, and prices for the Family Suite", true, false),
  ("Rates for the Family Suite and the Twin", false, false),
]

test "what rates include is true only if their rooms aren't billed for it" {
  service = each("breakfast", "a hot breakfast", "the resort fee")
  for (subject, is_true, _) in ways_to_name_rates {
    for verb in ["include", "also include", "will usually include"] {
      for items in [
        "{service}",
        "towels and {service}",
        "towels, {service} and tea",
        ":\n- {service}",
      ] {
        text = "{subject} {verb} {items}"
        expected: List<Verdict> = [if is_true { :confirmed } else { :contradicted }]
        expect (text, money_verdicts(text)) == (text, expected)
      }
    }
  }
}

test "what rates include is promised free, in the rooms that they're for" with scenarios {
  description = """
    Rates also include breakfast.
    Rates for the Twin include breakfast.
    Rates for the Family Suite include breakfast.
    """
  records = `
    {
      "name": "Inn",
      "currency": "USD",
      "amenities": [{"name": "breakfast"}],
      "fees": [
        {"name": "breakfast", "amount": 15},
        {"name": "breakfast", "amount": 0, "rooms": ["Family Suite"]}
      ],
      "rooms": [{"name": "Family Suite"}, {"name": "Twin"}]
    }
    `

  stdout = """
    h/description.txt:1:1: contradicted (money), Inn
      Sentence:  Rates also include breakfast.
      Words:     Rates also include breakfast
      Read as:   no charge for breakfast
      Fails for: Twin
      Record:    fees[0] breakfast: 15.00 USD

    h/description.txt:2:1: contradicted (money), Inn
      Sentence:  Rates for the Twin include breakfast.
      Words:     Rates for the Twin include breakfast
      Read as:   no charge for breakfast, in Twin
      Fails for: Twin
      Record:    fees[0] breakfast: 15.00 USD

    3 claims in 1 listing: 2 contradicted, 0 unconfirmed, 1 confirmed.

    """
  expect_check(description, records, CommandResult { exit_code: 1, stdout })
}

test "what rates don't include isn't free, and is never said to be absent" {
  (item, topic) = each(
    ("breakfast", "breakfast"),
    ("the sauna", "sauna"),
    ("a TV", "tv"),
    ("the resort fee", "resort fee"),
    ("parking fees", "parking"),
  )

  for subject in [
    "Rates", "Our prices", "Stays", "Room rates shown", "Rates from $99", "Rates and taxes",
  ] {
    for text in [
      "# do not include @.",
      "# don't include taxes or @.",
      "# never include WiFi, towels and @.",
      "# include neither WiFi nor @.",
      "# do not, however, include @.",
      "# do not yet include @.",
      "# are per night and do not include @.",
      "# include WiFi but not @.",
      "# include taxes, not towels or @.",
      "# also include WiFi (but not @).",
      "# include WiFi, which is fast, but do not include @.",
      "# do not include WiFi, nor do they include @.",
      "# are low. They do not include @.",
      "# are low; they do not include @.",
      "# (tips are extra) do not include @.",
      "# without dinner do not include @.",
      "Bookings at long-stay rates do not include @.",
      "# are low, not including @.",
      "# do not include: towels, @",
      "# do not include:\n- WiFi\n- @",
      "WiFi is included in the rate, but not @.",
      "We do not include @ in our rates.",
    ] {
      description = text.replace("#", subject).replace("@", item)
      found = promises_in(description).map(promise => wording.promise_text(promise, inn()))
      expect "{description} {found.last() else ""}" == "{description} {topic} not free"
      expect not found.any(it => it.starts_with("no ") and not it.starts_with("no charge"))
    }
  }
}

test "a denial of what rates include reaches no further" {
  expect understood("Rates for the Attic do not include WiFi or the sauna")
    == "wifi not free, in The Attic; sauna not free, in The Attic"
  expect understood("Rates do not include parking, but do include WiFi")
    == "parking not free; no charge for wifi"
  expect understood("Rates do not include parking and pets are welcome")
    == "parking not free; has pets"
  expect understood("Rates do not include:\n- parking\nWe have a gym.")
    == "parking not free; has gym"
  expect understood(
    each(
      "Rates include WiFi, but there is no gym",
      "Rates include WiFi, no gym",
      "Rates include WiFi; no gym",
    )
  ) == "no charge for wifi; no gym"
  expect understood("Rates include WiFi but no resort fee")
    == "no charge for wifi; no charge for resort fee"
  expect understood("Rates include WiFi but no breakfast")
    == "no charge for wifi; breakfast not free"
  expect understood("Rates include WiFi (but not parking) and breakfast")
    == "no charge for wifi; parking not free; no charge for breakfast"
  expect understood("Rates include WiFi and the sauna, but not in June")
    .ends_with("sauna not free, in Jun")
  expect understood("Rates are low, but rooms do not include a TV") == "no tv"
  expect quoted("Sorry, the price doesn't include WiFi or the sauna")
    == "price doesn't include WiFi|price doesn't include WiFi or the sauna"
}

test "what rates don't include isn't free" with scenarios {
  description = """
    Rates do not include breakfast.
    The price doesn't include the sauna.
    Rates do not include the resort fee.
    Rates include WiFi but not breakfast.
    Prices do not include WiFi.
    """
  records = `
    {
      "name": "Inn",
      "currency": "USD",
      "amenities": [{"name": "breakfast"}, {"name": "sauna"}, {"name": "wifi"}],
      "fees": [
        {"name": "resort fee", "amount": 35, "per": "night", "mandatory": true},
        {"name": "breakfast", "amount": 15},
        {"name": "sauna", "amount": 10},
        {"name": "wifi", "amount": 0}
      ]
    }
    `

  stdout = """
    h/description.txt:5:1: contradicted (money), Inn
      Sentence:  Prices do not include WiFi.
      Words:     Prices do not include WiFi
      Read as:   wifi not free
      Record:    fees[3] wifi: 0.00 USD

    6 claims in 1 listing: 1 contradicted, 0 unconfirmed, 5 confirmed.

    """
  expect_check(description, records, CommandResult { exit_code: 1, stdout })
}

test "a claim about some rates has a condition, and quotes the word for some" {
  word = each("some", "selected", "certain", "many", "most", "few", "almost all")
  for rates in ["rates", "prices", "stays", "of our flexible rates", "room rates"] {
    for text in [
      "@ include breakfast",
      "Only @ also include WiFi, a TV and free parking",
      "@ do not include the sauna or a resort fee of $20",
      "@ include WiFi but not breakfast",
      "@ are flexible and include breakfast",
      "There is breakfast, which @ include",
      "Breakfast is included in @",
      "WiFi and parking are free with @",
      "Breakfast is not included in @",
      "In @, breakfast is included",
    ] {
      description = text.replace("@", "{word} {rates}")
      found = understood_and_quoted(description)
      misread = found.filter(
        it => not it.contains(unclear) or it.contains(", in ") or not it.contains(word)
      )
      expect not found.is_empty() and "{description} {misread}" == "{description} []"
    }
  }
}

test "some rates reach as far as what they include" {
  expect understood(
    each(
      "Some rates include:\n- breakfast",
      "Some rates are flexible. They include breakfast.",
      "Rates vary, and some include breakfast",
    )
  ) == "no charge for breakfast, {unclear}"
  expect understood(each("Not all rates include parking", "Parking is not included in all rates"))
    == "parking not free, {unclear}"
  expect understood("Some rates include taxes, but parking is free") == "no charge for parking"
  expect understood(
    each(
      "All rates include parking",
      "Our most popular rate includes parking",
      "Parking is included in all rates",
    )
  ) == "no charge for parking"
  expect understood("Rates for some rooms include parking")
    == "no charge for parking, in some rooms"
}

test "what only some rates include is unconfirmed" with scenarios {
  description = """
    Some rates include breakfast.
    Breakfast is included in selected rates.
    """
  records = `
    {
      "name": "Inn",
      "currency": "USD",
      "fees": [{"name": "breakfast", "amount": 15}]
    }
    `

  stdout = """
    h/description.txt:1:1: unconfirmed (money), Inn
      Sentence:  Some rates include breakfast.
      Words:     Some rates include breakfast
      Read as:   no charge for breakfast, with a condition or unclear wording
      Record:    none settles this

    h/description.txt:2:1: unconfirmed (money), Inn
      Sentence:  Breakfast is included in selected rates.
      Words:     Breakfast is included in selected rates
      Read as:   no charge for breakfast, with a condition or unclear wording
      Record:    none settles this

    2 claims in 1 listing: 0 contradicted, 2 unconfirmed, 0 confirmed.

    """
  expect_check(description, records, CommandResult { exit_code: 0, stdout })
}

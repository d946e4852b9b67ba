// Amenities, and the denials and conditions that go with them.

import server/scenarios { CommandResult }
import ../folder_helpers { expect_check, paid_parking, records_with, reported, resort_fee }
import ../reading_helpers { expect_understood, promises_in, quoted, suites, unclear, understood }

test "amenities" {
  expect understood("We have a swimming pool and Wi-Fi.") == "has pool; has wifi"
  expect understood("A pool table and a pool-side view. Need parking?") == ""
  expect understood("A smoke-free hotel") == "no smoking"
  expect quoted("Sadly there is no heated  Pool, but a gym.") == "no heated  Pool|gym"
}

test "negation" {
  expect understood(
    each(
      "No pool",
      "We don’t have a pool",
      "The pool is not available",
      "Pool: no",
      "The pool is closed",
    )
  ) == "no pool"
  expect understood(
    each(
      "The pool is never closed",
      "Don't miss our pool",
      "A pool, and you will not want to leave",
    )
  ) == "has pool"
  expect understood("Not only a pool but also a gym") == "has pool; has gym"
  expect understood(each("No glass in the pool", "The pool is not heated")) == "has pool, {unclear}"
  expect understood("No pool parties") == "no pool, {unclear}"
}

test "negation along a list" {
  expect understood("No pool, gym or sauna") == "no pool; no gym; no sauna"
  expect understood("We have neither a pool nor a gym") == "no pool; no gym"
  expect understood("No parties or pets") == "no pets"
  expect understood("Pets and smoking are not allowed") == "no pets; no smoking"
  expect understood(
    each("No pool, but a gym", "No pool, gym", "No pool and a gym", "No pool; a gym")
  ) == "no pool; has gym"
  expect understood("We have a gym and pets are not allowed") == "has gym; no pets"
}

test "conditions" {
  expect understood("A crib on request") == "has crib, in some rooms"
  expect understood("A crib in every room on request") == "has crib"
  expect understood(each("The pool is closed on Mondays", "On Mondays, the pool is closed"))
    == "no pool, {unclear}"
}

test "every contraction of not is read as not is" {
  for verb in ["do", "does", "did", "is", "are", "was", "were", "has", "have", "would", "could"] {
    for text in ["You @ pay for parking.", "The hotel @ a gym.", "Pets @ allowed."] {
      plain = promises_in(text.replace("@", "{verb} not"))
      short = promises_in(text.replace("@", "{verb}n't"))
      expect (verb, text, short) == (verb, text, plain)
    }
  }
}

test "everyday denials aren't read as their opposites" with scenarios {
  expect reported("Zero resort fees.", resort_fee) == "contradicted: no charge for resort fee"
  expect reported("Parking costs nothing.", paid_parking) == "contradicted: no charge for parking"
  expect reported("Rates do not cover parking.", paid_parking) == "confirmed: parking not free"
  expect reported("We haven't got a gym.", `"amenities": [{"name": "gym"}]`)
    == "contradicted: no gym"
}

test "saying again that something is free never reverses it" {
  (said, topic) = each(
    ("Free parking", "parking"),
    ("Breakfast is included", "breakfast"),
    ("Breakfast is included in the rate", "breakfast"),
    ("Rates include breakfast", "breakfast"),
    ("Rooms include breakfast", "breakfast"),
    ("The resort fee is waived", "resort fee"),
    ("No resort fees", "resort fee"),
    ("Parking fee: none", "parking"),
    ("We don't charge for WiFi", "wifi"),
    ("Complimentary breakfast at no additional charge", "breakfast"),
    ("Rates include WiFi without any further cost", "wifi"),
  )

  repeats: List<Text> = [
    "",
    ", at no extra cost",
    " and no extra fees",
    ", no extra charges",
    " (no charge)",
    " - no charge",
    " with no fee",
    ", so you don't pay",
    " and is never charged",
    ", and it's free",
    ". It is not charged",
    " and you don't have to book",
    " and you don't have to book or pay",
    " with no maximum stay",
  ]

  for first in repeats {
    for second in repeats {
      expect_understood("{said}{first}{second}.", "no charge for {topic}")
    }
  }
}

test "saying again that something is absent, or isn't free, never reverses it" {
  (said, reading) = each(
    ("The spa is closed", "no spa"),
    ("The closed spa is unavailable", "no spa"),
    ("No we don't have a spa", "no spa"),
    ("No pets", "no pets"),
    ("Pets are not allowed", "no pets"),
    ("Breakfast is not included", "breakfast not free"),
  )

  repeats: List<Text> = [
    "",
    " and unavailable",
    " or unavailable",
    " (prohibited)",
    " - not available",
    " and will not be offered",
    ", so it's not free",
  ]

  for first in repeats {
    for second in repeats { expect_understood("{said}{first}{second}.", reading) }
  }
}

test "saying again what a list, a heading or a price says changes nothing" {
  both = "no charge for wifi; no charge for parking"
  for (text, expected) in [
    ("WiFi and parking are included at no extra cost", both),
    ("Free WiFi and parking, with no extra fees", both),
    ("Included at no extra cost: WiFi, parking", both),
    ("Included at no extra cost:\n- WiFi\n- Parking", both),
    ("The pool and gym are closed and unavailable", "no pool; no gym"),
    ("No resort fees no extra charges", "no charge for resort fee"),
    ("No pets: dogs are not allowed", "no pets; no pets"),
    ("Smoke-free - smoking is prohibited", "no smoking; no smoking"),
    ("A non-smoking hotel, so it is not allowed", "no smoking"),
    ("Parking is $25 with no extra fees", "parking at 25.00 USD"),
    ("Parking is $25, not free", "parking at 25.00 USD"),
  ] {
    expect_understood(text, expected)
  }
}

test "a denial still reverses what it's about" {
  for (text, expected) in [
    ("The spa is never closed and never unavailable", "has spa"),
    ("The spa is neither closed nor unavailable", "has spa"),
    ("No room is without a TV", "has tv"),
    ("Suites: not smoke-free", "has smoking, in {suites}"),
    ("Parking is not without charge", "a charge for parking"),
    ("Parking fee - none", "no charge for parking"),
    ("Breakfast is not included at no extra cost", "breakfast not free"),
    ("The resort fee is not, however, included", "resort fee not free"),
    ("Rooms include WiFi but not the resort fee", "no charge for wifi; resort fee not free"),
    ("Free parking, which is no longer available", "parking not free"),
    ("You don't have to pay for parking", "no charge for parking"),
    ("Parking: you don't have to book or pay", "no charge for parking"),
  ] {
    expect_understood(text, expected)
  }
}

test "what is included at no extra cost is promised free" with scenarios {
  description = """
    Breakfast is included at no extra cost.
    WiFi is included at no extra cost.
    Free parking and no extra fees.
    Parking is free and you don't have to book.
    No resort fees, no extra charges.
    The spa is closed and unavailable.
    The gym is never closed.
    Breakfast is not free of charge.

    """
  fields = `
    "amenities": [{"name": "spa", "available": false}, {"name": "gym"}],
    "fees": [
      {"name": "breakfast", "amount": 15},
      {"name": "wifi", "amount": 0},
      {"name": "parking", "amount": 0},
      {"name": "resort fee", "amount": 0}
    ]
    `
  stdout = """
    h/description.txt:1:1: contradicted (money), Alder Inn
      Sentence:  Breakfast is included at no extra cost.
      Words:     Breakfast is included at no extra cost
      Read as:   no charge for breakfast
      Record:    fees[0] breakfast: 15.00 USD

    8 claims in 1 listing: 1 contradicted, 0 unconfirmed, 7 confirmed.

    """
  records = records_with(fields, "Alder Inn")
  expect_check(description, records, CommandResult { exit_code: 1, stdout })
}

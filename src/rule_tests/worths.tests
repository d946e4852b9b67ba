// Amounts that say what something is worth, or that describe another noun.

import server/scenarios { CommandResult }
import ../folder_helpers { expect_check, paid_parking, records_with, reported, resort_fee }
import ../reading_helpers { expect_understood, promises_in, understood_and_quoted }

// The words between the underscores give an amount. They may be quoted only if they're inside what
// would be quoted without them.
fn expect_amount_changes_nothing(text: Str) {
  [before, amount, after] = text.split('_').list() else panic("one amount")
  found = understood_and_quoted("{before}{amount}{after}").map(it => it.replace(amount, ""))
  expect not found.is_empty()
  expect (text, found) == (text, understood_and_quoted("{before}{after}"))
}

test "a promise of no charge is read and quoted as it is without the thing's worth" {
  worth = each(
    " worth $15",
    " worth up to $15 a day",
    " worth over 15 euros",
    " valued at $15",
    " saves you $15 a night",
    " (worth about $15)",
    " (a $15 value)",
    " - a saving of $15",
  )

  for text in [
    "Free breakfast@.",
    "Free WiFi and breakfast@.",
    "Free breakfast@ and parking.",
    "Suites have complimentary breakfast@.",
    "Breakfast@ is included.",
    "Breakfast@ at no extra cost.",
    "Rates include breakfast@.",
    "Rooms include WiFi and breakfast@.",
    "Included:\n- Breakfast@",
    "No resort fee@.",
    "A resort fee applies, but breakfast@ is free for members.",
  ] {
    expect_amount_changes_nothing(text.replace("@", "_{worth}_"))
  }
}

test "a promise of no charge is read and quoted as it is without the amount that's waived" {
  for fee in [
    "The _$35 _resort fee",
    "The _$35 nightly _parking fee",
    "The resort fee_ of $35 a night_",
    "The resort fee_ ($35)_",
    "The resort fee_, which is $35,_",
  ] {
    for rest in [
      "is waived for all guests",
      "has been waived",
      "is currently waived",
      "is waived for members",
      "is included in the rate",
      "is not charged",
      "waived",
    ] {
      expect_amount_changes_nothing("{fee} {rest}.")
    }
  }

  for text in [
    "The _$35 _resort fee is waived in winter.",
    "The _$35 _resort fee and the city tax are waived.",
    "We waive the _$35 _resort fee.",
    "The resort fee is_ $35, but it is_ waived for all guests.",
    "Free _$15 _breakfast.",
    "Free parking_ - normally $25_.",
    "Free parking_ instead of $25_.",
    "Parking is free_ not $25_.",
    "Free parking_ usually priced at $25_.",
  ] {
    expect_amount_changes_nothing(text)
    expect promises_in(text.replace("_", ""))[0].assertion is :free(_)
  }
}

test "an amount that guests are asked for stays a price" {
  for text in [
    "The $15 breakfast fee is not waived",
    "The breakfast fee ($15) is never waived",
    "Breakfast worth $15 is not included",
    "Rates do not include breakfast worth $15",
    "Breakfast is well worth the $15, and WiFi is free",
    "Breakfast can be included for an extra $15",
    "Breakfast is included at $15",
    "Breakfast is $15 tax included",
    "Breakfast $15 service included",
    "Breakfast is $15, service included",
    "Breakfast is $15, or free",
    "Breakfast is $15, free with dinner",
    "Breakfast $15, free for infants",
    "Breakfast is $15 with no extra fees",
    "Breakfast ($15) is free in winter",
    "Breakfast is free until 8 then $15",
    "The $15 breakfast comes with free coffee",
    "The $15 breakfast includes free use of the gym",
    "Breakfast is $15, with free service",
    "Free WiFi and $15 breakfast",
  ] {
    is_priced = understood_and_quoted(text).any(it => it.starts_with("breakfast at 15.00 USD"))
    expect (text, is_priced) == (text, true)
  }
}

test "what is free beside its worth is confirmed by no charge" with scenarios {
  description = """
    The $35 resort fee is waived for all guests.
    Free WiFi worth $10.
    Complimentary breakfast valued at $15 per person.
    Free parking saves you $25 a night.
    The $40 cleaning fee is not waived.

    """
  fields = `
    "fees": [
      {"name": "resort fee", "amount": 0},
      {"name": "wifi", "amount": 0},
      {"name": "breakfast", "amount": 0},
      {"name": "parking", "amount": 0},
      {"name": "cleaning fee", "amount": 40}
    ]
    `
  stdout = """
    5 claims in 1 listing: 0 contradicted, 0 unconfirmed, 5 confirmed.

    """
  records = records_with(fields, "Alder Inn")
  expect_check(description, records, CommandResult { stdout })
}

test "what is free beside its worth is contradicted by that amount" with scenarios {
  description = """
    The $35 resort fee is waived for all guests.
    Free breakfast worth $15.

    """
  fields = `
    "fees": [{"name": "resort fee", "amount": 35}, {"name": "breakfast", "amount": 15}]
    `
  stdout = """
    h/description.txt:1:9: contradicted (money), Alder Inn
      Sentence:  The $35 resort fee is waived for all guests.
      Words:     resort fee is waived
      Read as:   no charge for resort fee
      Record:    fees[0] resort fee: 35.00 USD

    h/description.txt:2:1: contradicted (money), Alder Inn
      Sentence:  Free breakfast worth $15.
      Words:     Free breakfast
      Read as:   no charge for breakfast
      Record:    fees[1] breakfast: 15.00 USD

    2 claims in 1 listing: 2 contradicted, 0 unconfirmed, 0 confirmed.

    """
  records = records_with(fields, "Alder Inn")
  expect_check(description, records, CommandResult { exit_code: 1, stdout })
}

test "an amount that describes another noun changes no reading" {
  for opening in [
    "Breakfast is included",
    "WiFi and parking are not included",
    "The resort fee is not included",
    "We do not include breakfast",
  ] {
    for rate in [
      "the rate_ of $99_",
      "our price_ of just $99 a night_",
      "the room rate_ of about $99_",
      "rates_ from $99_",
      "the _$99 _rate",
      "the _$99 nightly _room rate",
      "the rate_ of $99_ ($15)",
      "the rate_ of $99_, and costs $15",
    ] {
      expect_amount_changes_nothing("{opening} in {rate}.")
    }
  }

  for text in [
    "A resort fee of $35 covers WiFi and a _$10 _dining credit.",
    "A resort fee of $35 covers WiFi, a _$10 _dining credit and parking.",
    "A resort fee of $35 a night covers WiFi plus a _$10 daily _credit at the shop.",
    "We offer parking, WiFi, and a _$10 _voucher.",
  ] {
    expect_amount_changes_nothing(text)
  }
}

test "an amount in brackets, or in a remark, is still the item's" {
  for text in [
    "Parking is not included in the rate ($15)",
    "Parking is available at a rate of $15",
    "Parking, a $15 supplement",
    "There is parking, and a $15 supplement applies",
    "There is parking and a $15 garage fee",
  ] {
    expect_understood(text, "parking at 15.00 USD")
  }
}

test "the amount of a rate or a credit isn't an amenity's price" with scenarios {
  expect reported("Parking is included in the rate of $25.", paid_parking)
    == "contradicted: no charge for parking"
  expect reported("Parking is not included in the rate of $99.", paid_parking)
    == "confirmed: parking not free"
  expect reported("A resort fee of $35 covers WiFi and a $10 dining credit.", resort_fee)
    == "unconfirmed: has wifi; confirmed: resort fee at 35.00 USD"
}

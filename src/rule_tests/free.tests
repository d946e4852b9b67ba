// What is promised free, by itself, along a list, or with the word left out.

import server/scenarios
import ../folder_helpers { paid_parking, reported, resort_fee }
import ../reading_helpers {
  expect_understood, promises_in, quoted, unclear, understood, understood_and_quoted,
}

test "free" {
  for text in [
    "Free parking",
    "Free underground parking",
    "Parking is included",
    "Parking: free",
    "Rates include parking",
  ] {
    expect understood(text) == "no charge for parking"
  }

  for text in [
    "No parking fees",
    "No charge for parking",
    "Parking, at no extra cost",
    "You won't pay for parking",
  ] {
    expect understood(text) == "no charge for parking"
  }

  for text in [
    "Stress-free parking",
    "Feel free to use our parking",
    "Free drinks at the car park",
    "Parking with free car washes",
    "Parking, and the museum is free",
  ] {
    expect understood(text) == "has parking"
  }

  expect understood(each("The bar serves free snacks", "Drinks at the bar are free")) == "has bar"
  expect understood("Breakfast in the restaurant is free")
    == "no charge for breakfast; has restaurant"
  expect understood("Breakfast is not included") == "breakfast not free"
  expect understood("Parking is free but breakfast is not")
    == "no charge for parking; breakfast not free"
  expect understood("Free parking for members") == "no charge for parking, {unclear}"
}

test "free, and not free, in real listings" {
  expect understood("Kids stay free and breakfast is included.") == "no charge for breakfast"
  expect understood("A city tax of €2.50 is not included.") == "city tax at 2.50 EUR"
  expect understood(
    each("Neither parking nor breakfast is included.", "Parking isn't free, and breakfast is not.")
  ) == "parking not free; breakfast not free"
  expect understood("Parking isn't free, but WiFi is.") == "parking not free; no charge for wifi"
  expect understood("We no longer offer free parking.") == "parking not free"
}

test "what something is free of is read the same without its hyphen" {
  word = each("Gluten", "dairy", "nut", "sugar", "alcohol", "hassle")
  for text in [
    "@ breakfast and parking.",
    "Breakfast is @.",
    "Free @ breakfast.",
    "A @ breakfast is $5.",
    "Rates include a @ breakfast.",
    "Breakfast | @",
    "@ rooms have a TV.",
  ] {
    expected = understood(text.replace("@", "{word}-free"))
    expect_understood(text.replace("@", "{word} free"), expected)
  }
}

test "gluten free isn't a word on the price" with scenarios {
  fields = `"amenities": [{"name": "breakfast"}], "fees": [{"name": "breakfast", "amount": 15}]`
  expect reported("Gluten free breakfast.", fields) == "confirmed: has breakfast"
}

test "free along a list" {
  for text in [
    "Free WiFi and parking",
    "WiFi and parking are free",
    "WiFi and parking included",
    "No charge for WiFi or parking",
    "No WiFi or parking fees",
    "Included: WiFi, parking",
  ] {
    expect understood(text) == "no charge for wifi; no charge for parking"
  }

  expect understood("Free WiFi, newspapers, TV and parking")
    == "no charge for wifi; has tv; no charge for parking"
  expect understood(each("Free WiFi and a shuttle", "Free WiFi, shuttle"))
    == "no charge for wifi; has airport shuttle"
  expect understood(each("WiFi and free parking", "We have WiFi and parking is free"))
    == "has wifi; no charge for parking"
  expect understood("Free WiFi and paid parking") == "no charge for wifi; a charge for parking"
}

test "every service of a free list is free, whatever describes the list or follows it" {
  opening = each(
    "Free @ and parking",
    "We offer free, fast @ and parking",
    "Guests enjoy complimentary and unlimited @ and secure parking",
    "There is free, fast, reliable @ and parking",
    "No charge for @ or parking",
    "We don't charge for the @ or the car park",
  )

  for ending in [
    "",
    " for all guests",
    " at the hotel",
    " in a locked garage",
    " in every room",
    " throughout your stay",
    " for our guests",
  ] {
    text = "{opening.replace("@", "WiFi")}{ending}."
    expect_understood(text, "no charge for wifi; no charge for parking")
  }
}

test "a denied charge reaches every fee after an or" {
  for opening in ["No hidden fees", "No booking fee", "We never charge a booking fee"] {
    for rest in [" or resort fees", " or a resort fee", ", city tax or any resort fee"] {
      text = "{opening}{rest}."
      last = promises_in(text).last()?.assertion
      expect (text, last) == (text, :free("resort fee"))
    }
  }
}

test "free doesn't reach what has terms of its own, or another clause" {
  expect understood(
    each(
      "Free WiFi and parking at a discount",
      "WiFi is free, secure parking is available",
      "WiFi: free, secure parking",
      "WiFi (free), secure parking",
    )
  ) == "no charge for wifi; has parking"
  expect understood("Kids stay free and secure parking is available") == "has parking"
  expect understood("No hidden fees, and a resort fee of $35")
    == "no mandatory fees; resort fee at 35.00 USD"
}

test "a year-round amenity has its own article" {
  expect understood("Free WiFi and a year-round spa") == "no charge for wifi; has spa"
}

test "what lists and notes share stops at other things" {
  for (text, expected) in [
    ("Rooms have a TV (some with balcony)", "has tv; has balcony, in some rooms"),
    ("Free WiFi and parking in the garage ($25)", "no charge for wifi; parking at 25.00 USD"),
    ("Free WiFi and parking (charges apply)", "no charge for wifi; a charge for parking"),
    ("Free WiFi and parking (worth $25)", "no charge for wifi; no charge for parking"),
    ("No hidden fees or parking charges", "no mandatory fees; no charge for parking"),
    ("No hidden fees, just a gym or a garden", "no mandatory fees; has gym, in some rooms"),
    ("No charge for WiFi, in bed or the gym", "no charge for wifi; has gym, in some rooms"),
  ] {
    expect_understood(text, expected)
  }
}

test "free reaches the last item of a list, whatever follows it" with scenarios {
  expect reported("Free WiFi and parking for all guests.", paid_parking)
    == "contradicted: no charge for parking; unconfirmed: no charge for wifi"
  expect reported("We don't charge a booking fee or a resort fee.", resort_fee)
    == "contradicted: no charge for resort fee; unconfirmed: no charge for booking fee"
  expect reported("Free, secure parking.", paid_parking) == "contradicted: no charge for parking"
}

test "sparing some guests leaves the price's claim as it is" {
  price =
    each("Parking is $25 per night", "The resort fee is $35", "WiFi is $1 an hour or $5 a day")
  for waiver in [
    ", and is free for members",
    " (waived if you book direct)",
    ", but free on weekends",
    ", with no charge for children",
    ". It is free for members",
  ] {
    (found, alone) = (understood_and_quoted(price + waiver), understood_and_quoted(price))
    expect found.size == alone.size + 1 and found[..alone.size] == alone
    expect found[alone.size].starts_with("no charge") and found[alone.size].contains(unclear)
  }
}

test "a price is checked though members don't pay it" with scenarios {
  expect reported("Parking is $20 per night, and is free for members.", paid_parking)
    == "contradicted: parking at 20.00 USD per night; "
      + "unconfirmed: no charge for parking, with a condition or unclear wording"
}

test "a word for free that's left out is read as if it were there" {
  word = each("free", "included", "complimentary")
  for (first, second) in [
    ("Parking is @", "Breakfast is not"),
    ("Parking is always @ for guests", "The sauna isn't"),
    ("WiFi and parking are @", "Bikes are not"),
    ("Parking is not @", "Breakfast is"),
    ("Parking isn't @", "Breakfast is"),
  ] {
    for link in [". ", ". But ", "\n", ", but ", "; "] {
      text = first.replace("@", word) + link + second
      expect_understood("{text}.", understood("{text} {word}."))
    }
  }
}

test "only the sentence just before supplies a word for free, and it isn't quoted" {
  expect quoted("Parking is free. Breakfast is not.") == "Parking is free|Breakfast is not"
  expect understood("Tea is free. WiFi and parking are not, sadly. The spa, however, is not.")
    == "wifi not free; parking not free; spa not free"
  for text in [
    "Free parking is available. The spa is not.",
    "Parking is free and pets are allowed. The spa is not.",
    "Parking is free. The gym is open, but the spa is not.",
    "Parking is free.\n\nThe spa is not.",
    "Parking is free. The spa is closed.",
    "Parking is free. The spa is not open.",
  ] {
    expect (text, understood(text).ends_with("; no spa")) == (text, true)
  }
}

test "a sentence that stops at not is about the price before it" with scenarios {
  expect reported("WiFi is free. Parking is not.", paid_parking)
    == "unconfirmed: no charge for wifi; confirmed: parking not free"
}

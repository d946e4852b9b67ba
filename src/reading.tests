import ./months
import ./records { Room }
import ./wording

fn inn() -> Hotel {
  names = [
    "Standard Double", "Deluxe King", "Deluxe Twin", "Family Suite", "Spa Suite", "The Attic",
  ]
  Hotel {
    name: "Inn",
    seasons: Map.of_pairs([("spring", months.span(4, 5))]),
    rooms: names[..].map(name => Room { name }),
  }
}

// How each promise in a description is understood, with semicolons between them.
fn understood(description: Str) -> Text {
  hotel = inn()
  statements = read(description, hotel, phrases.parse(phrases.built_in))
  statements.map(statement => wording.promise_text(statement.promise, hotel)).join("; ")
}

fn quoted(description: Str) -> Text {
  statements = read(description, inn(), phrases.parse(phrases.built_in))
  statements.map(statement => description[statement.words.start..statement.words.end]).join("|")
}

const unclear = "with a condition or unclear wording"

test "amenities" {
  expect understood("We have a swimming pool and Wi-Fi.") == "has pool; has wifi"
  expect understood("A pool table and a pool-side view. Need parking?") == ""
  expect understood("A smoke-free hotel") == "no smoking"
  expect quoted("Sadly there is no heated  Pool, but a gym.") == "no heated  Pool|gym"
}

test "negation" {
  expect understood(
    each(
      "No pool",
      "We don’t have a pool",
      "The pool is not available",
      "Pool: no",
      "The pool is closed",
    )
  ) == "no pool"
  expect understood(
    each(
      "The pool is never closed",
      "Don't miss our pool",
      "A pool, and you will not want to leave",
    )
  ) == "has pool"
  expect understood("Not only a pool but also a gym") == "has pool; has gym"
  expect understood(each("No glass in the pool", "The pool is not heated")) == "has pool, {unclear}"
  expect understood("No pool parties") == "no pool, {unclear}"
}

test "negation along a list" {
  expect understood("No pool, gym or sauna") == "no pool; no gym; no sauna"
  expect understood("We have neither a pool nor a gym") == "no pool; no gym"
  expect understood("No parties or pets") == "no pets"
  expect understood("Pets and smoking are not allowed") == "no pets; no smoking"
  expect understood(
    each("No pool, but a gym", "No pool, gym", "No pool and a gym", "No pool; a gym")
  ) == "no pool; has gym"
  expect understood("We have a gym and pets are not allowed") == "has gym; no pets"
}

test "nearby" {
  expect understood(
    each("Parking nearby", "Off-site parking", "Parking, which is nearby", "Parking is not far")
  ) == "has parking, nearby"
  expect understood("Parking, and the station is nearby") == "has parking"
  expect understood("The pool is a short walk from the beach") == "has pool; has beach, nearby"
  expect understood("Close to shops, the beach and a spa") == "has beach, nearby; has spa, nearby"
  expect understood("Nearby: beach, spa") == "has beach, nearby; has spa, nearby"
  expect understood("A gym and a spa are nearby") == "has gym, nearby; has spa, nearby"
  expect understood("No parking on site, but there is parking nearby")
    == "no parking; has parking, nearby"
}

test "conditions" {
  expect understood("A crib on request") == "has crib, in some rooms"
  expect understood(each("The pool is closed on Mondays", "On Mondays, the pool is closed"))
    == "no pool, in some rooms, {unclear}"
}

test "free" {
  for text in [
    "Free parking",
    "Free underground parking",
    "Parking is included",
    "Parking: free",
    "Rates include parking",
  ] {
    expect understood(text) == "parking is free"
  }

  for text in [
    "No parking fees",
    "No charge for parking",
    "Parking, at no extra cost",
    "You won't pay for parking",
  ] {
    expect understood(text) == "parking is free"
  }

  for text in [
    "Stress-free parking",
    "Feel free to use our parking",
    "Free drinks at the car park",
    "Parking with free car washes",
    "Parking, and the museum is free",
  ] {
    expect understood(text) == "has parking"
  }

  expect understood(each("The bar serves free snacks", "Drinks at the bar are free")) == "has bar"
  expect understood("Breakfast in the restaurant is free") == "breakfast is free; has restaurant"
  expect understood("Breakfast is not included") == "breakfast is not free"
  expect understood("Parking is free but breakfast is not")
    == "parking is free; breakfast is not free"
  expect understood("Free parking for members") == "parking is free, in some rooms, {unclear}"
}

test "free along a list" {
  for text in [
    "Free WiFi and parking",
    "WiFi and parking are free",
    "WiFi and parking included",
    "No charge for WiFi or parking",
    "No WiFi or parking fees",
    "Included: WiFi, parking",
  ] {
    expect understood(text) == "wifi is free; parking is free"
  }

  expect understood("Free WiFi, newspapers, TV and parking")
    == "wifi is free; has tv; parking is free"
  expect understood(each("Free WiFi and a shuttle", "Free WiFi, shuttle"))
    == "wifi is free; has airport shuttle"
  expect understood(each("WiFi and free parking", "We have WiFi and parking is free"))
    == "has wifi; parking is free"
  expect understood("Free WiFi and paid parking") == "wifi is free; parking is charged for"
}

test "prices and fees" {
  for text in [
    "Parking costs $12.50 a night",
    "Parking (12,50 dollars per car per day)",
    "$12.50/night for parking",
    "Parking, for a modest fee of USD 12.5 nightly",
  ] {
    expect understood(text) == "parking is 12.50 USD per night"
  }

  expect understood(each("Parking from €5", "Parking is €5-9", "Parking is 5€ to 9€"))
    == "parking is from 5.00 EUR"
  expect understood("Parking is about $5") == "parking is 5.00 USD, in some rooms, {unclear}"
  expect understood("WiFi is free, parking is $5") == "wifi is free; parking is 5.00 USD"
  expect understood("Breakfast included, from $99") == "breakfast is free"
  expect understood("No resort fee and no hidden charges")
    == "resort fee is free; no mandatory fees"
  expect understood("A resort fee applies") == "resort fee is charged for"
  expect understood("A $30 resort fee applies") == "resort fee is 30.00 USD"
  expect quoted("Note that parking costs $20 a night here.") == "parking costs $20 a night"
}

test "seasons" {
  for text in [
    "The pool is open in summer",
    "Pool (June-August)",
    "Pool from mid-June to late August",
    "A pool, open between June 15 and August 31",
    "In June, July and August, enjoy the pool",
  ] {
    expect understood(text) == "has pool, in Jun-Aug"
  }

  for text in ["Pool (summer only)", "A summer-only pool", "The pool is only open in the summer"] {
    expect understood(text) == "has pool, in Jun-Aug only"
  }

  expect understood("A seasonal pool") == "has pool, in some months"
  expect understood("The pool is not open all year") == "no pool, in some months"
  expect understood("The pool is open all year, except in January") == "has pool, in Feb-Dec"
  expect understood("The pool is open from autumn to winter") == "has pool, in Sep-Feb"
  expect understood("The pool opens in spring") == "has pool, in Apr-May"  // the inn's own spring
  expect understood("You may use the pool in May") == "has pool, in some rooms, in May"
  expect understood(each("A pool, heated in winter", "A pool, not heated in winter")) == "has pool"
}

test "a season covers only its own claims" {
  expect understood("A gym and a pool (summer only)") == "has gym; has pool, in Jun-Aug only"
  expect understood("We have a gym and a pool, and parking is free in June")
    == "has gym; has pool; parking is free, in Jun"
  expect understood("The gym and pool are closed in June") == "no gym, in Jun; no pool, in Jun"
  expect understood("In June we offer a gym and a pool; parking too")
    == "has gym, in Jun; has pool, in Jun; has parking"
}

test "contrasts between seasons" {
  expect understood("Parking is free in winter but $20 in summer")
    == "parking is free, in Dec-Feb; parking is 20.00 USD, in Jun-Aug"
  expect understood("Parking is free, but not in summer")
    == "parking is free, in Sep-May; parking is not free, in Jun-Aug"
  expect understood("A pool (closed for repairs in January)")
    == "has pool, in Feb-Dec; no pool, in Jan"
  expect understood("The pool is closed in winter and open in summer")
    == "no pool, in Dec-Feb; has pool, in Jun-Aug"
  expect understood("A pool (closed on Mondays)") == "has pool; no pool, in some rooms, {unclear}"
}

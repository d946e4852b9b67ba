import ./months
import ./promises { Assertion, Price, Rooms, Season }
import ./records { Beds, Fee, Money, Room }
import ./verdicts { Quantifier, Verdict }

// A hotel with rooms A and B, whose records' names are their topics.
fn inn(fields: Str) -> Hotel {
  var hotel = records.read(
    "\{\"name\": \"Inn\", \"rooms\": [\{\"name\": \"A\"}, \{\"name\": \"B\"}], {fields}}"
  )
  for edit amenity in hotel.amenities { amenity.topic = amenity.name }
  for edit fee in hotel.fees {
    fee.topic = fee.name
    fee.period = fee.per
  }

  hotel.currency_code = hotel.currency
  hotel
}

fn of_rooms(quantifier: Quantifier, take assertion: Assertion) -> Promise {
  Promise { assertion, rooms: Rooms { quantifier, places: promises.every_place(2) } }
}

fn pool() -> Promise { of_rooms(:every_one, :offered("pool")) }

fn during(first: Month, last: Month, is_exclusive: Bool = false) -> Season {
  Season { quantifier: :every_one, months: months.span(first, last), is_exclusive }
}

fn verdict(fields: Str, promise: Promise) -> Verdict { judge(inn(fields), promise).outcome.verdict }

test "a room's own record replaces the hotel's, and one exception fails an all" {
  hotel = inn(`"amenities": [{"name": "tv"}, {"name": "tv", "available": false, "rooms": ["B"]}]`)
  expect judge(hotel, of_rooms(:every_one, :offered("tv")))
    == Judgment { outcome: verdicts.decided(false, [:amenity(1)]), places: [:room(1)] }
  expect judge(hotel, of_rooms(:at_least_one, :offered("tv")))
    == Judgment { outcome: verdicts.decided(true, [:amenity(0)]), places: [:room(0)] }
}

test "a room with no record leaves a claim unconfirmed" {
  one_has = `"amenities": [{"name": "pool", "rooms": ["A"]}]`
  one_lacks = `"amenities": [{"name": "pool", "available": false, "rooms": ["A"]}]`
  expect verdict(one_has, pool()) == :unconfirmed
  expect verdict(one_lacks, of_rooms(:at_least_one, :offered("pool"))) == :unconfirmed
  expect verdict(`"amenities": []`, Promise { ..pool(), is_negated: each(true, false) })
    == :unconfirmed
}

test "an unlisted room, or a condition, can't be tested" {
  no_pool = `"amenities": [{"name": "pool", "available": false}]`
  loft = Rooms { quantifier: :every_one, places: [:unlisted("Loft")] }
  expect verdict(no_pool, Promise { ..pool(), rooms: loft }) == :unconfirmed
  expect verdict(no_pool, Promise { ..pool(), has_condition: true }) == :unconfirmed
}

test "seasons" {
  seasonal = `"amenities": [{"name": "pool", "months": "may-sep"}]`
  expect verdict(seasonal, pool()) == :contradicted
  expect verdict(seasonal, Promise { ..pool(), season: during(6, 8, is_exclusive: true) })
    == :confirmed
  expect verdict(seasonal, Promise { ..pool(), season: during(6, 10) }) == :contradicted
  expect verdict(seasonal, Promise { ..pool(), season: during(12, 2), is_negated: true })
    == :confirmed

  always = `"amenities": [{"name": "pool"}]`
  expect verdict(always, Promise { ..pool(), season: during(6, 8) }) == :confirmed
  expect verdict(always, Promise { ..pool(), season: during(6, 8, is_exclusive: true) })
    == :contradicted
}

test "on site and nearby" {
  nearby = Promise { ..pool(), location: :nearby }
  expect verdict(`"amenities": [{"name": "pool", "location": "nearby"}]`, pool()) == :contradicted
  expect verdict(`"amenities": [{"name": "pool", "location": "nearby"}]`, nearby) == :confirmed
  expect verdict(`"amenities": [{"name": "pool"}]`, nearby) == :confirmed
  expect verdict(`"amenities": [{"name": "pool", "available": false}]`, nearby) == :unconfirmed

  none_near = `"amenities": [{"name": "pool", "location": "nearby", "available": false}]`
  expect verdict(none_near, nearby) == :contradicted
  expect verdict(none_near, pool()) == :unconfirmed
}

test "records that disagree settle nothing" {
  expect verdict(`"amenities": [{"name": "pool"}, {"name": "pool", "available": false}]`, pool())
    == :unconfirmed
}

fn free_wifi() -> Promise { of_rooms(:every_one, :free("wifi")) }

test "free needs a fee of nothing, for every room and month" {
  expect verdict(`"fees": [{"name": "wifi", "amount": 0}]`, free_wifi()) == :confirmed
  expect verdict(`"amenities": [{"name": "wifi"}]`, free_wifi()) == :unconfirmed
  expect verdict(`"fees": [{"name": "wifi", "amount": 0, "months": "jun"}]`, free_wifi())
    == :unconfirmed
  expect verdict(
    `"fees": [{"name": "wifi", "amount": 0.01, "months": "jun", "rooms": ["B"]}]`,
    free_wifi(),
  ) == :contradicted
  expect verdict(
    `"fees": [{"name": "wifi", "amount": 0}, {"name": "wifi", "amount": 5}]`,
    free_wifi(),
  ) == :contradicted
}

test "a room's own fee replaces the hotel's, in its months" {
  fees = `"fees": [{"name": "wifi", "amount": 5}, {"name": "wifi", "amount": 0, "rooms": ["B"], "months": "jun"}]`
  in_some = of_rooms(:at_least_one, :free("wifi"))
  expect verdict(fees, Promise { ..in_some, season: during(6, 6) }) == :confirmed
  expect verdict(fees, in_some) == :contradicted
}

test "a fee for one location says nothing of the other" {
  fees = `"fees": [{"name": "wifi", "amount": 5, "location": "on_site"}]`
  expect verdict(fees, free_wifi()) == :contradicted
  expect verdict(fees, Promise { ..free_wifi(), location: :nearby }) == :unconfirmed
}

test "a room's own fee for one location replaces the hotel's there, and only there" {
  fees = `
    "fees": [
      {"name": "wifi", "amount": 5, "mandatory": true},
      {"name": "wifi", "amount": 0, "rooms": ["B"], "location": "on_site"}
    ]
    `
  in_some = of_rooms(:at_least_one, :free("wifi"))
  expect verdict(fees, in_some) == :confirmed
  expect verdict(fees, Promise { ..in_some, location: :nearby }) == :contradicted
  expect verdict(fees, of_rooms(:at_least_one, :no_mandatory_fees)) == :contradicted
}

test "what isn't there is neither free nor for sale" {
  missing = `"amenities": [{"name": "wifi", "available": false}]`
  expect verdict(missing, of_rooms(:every_one, each(:free("wifi"), :charged("wifi"))))
    == :contradicted
  expect verdict(missing, Promise { ..free_wifi(), is_negated: true }) == :confirmed
}

fn price_verdict(price: Price) -> Verdict {
  fees = `
    "currency": "USD",
    "fees": [
      {"name": "car", "amount": 20, "per": "night"},
      {"name": "car", "amount": 10, "per": "night"},
      {"name": "car", "amount": 3, "per": "hour"}
    ]
    `
  verdict(fees, of_rooms(:every_one, :costs("car", price)))
}

fn dollars(amount: Money, period: Text?, is_lowest: Bool = false) -> Price {
  Price { amount, currency: "USD", period, is_lowest }
}

test "prices" {
  expect price_verdict(each(dollars(20, "night"), dollars(20, none), dollars(3, "hour")))
    == :confirmed
  expect price_verdict(each(dollars(10, "night"), dollars(21, "night"), dollars(20, "hour")))
    == :contradicted
  expect price_verdict(dollars(10, "night", is_lowest: true)) == :confirmed
  expect price_verdict(dollars(9.99, "night", is_lowest: true)) == :contradicted
  expect price_verdict(Price { amount: 1, currency: "EUR" }) == :unconfirmed
}

test "a fee for one period says nothing of another" {
  expect price_verdict(dollars(each(1, 20, 99), "week", is_lowest: each(true, false)))
    == :unconfirmed

  hotel = inn(
    `"fees": [{"name": "car", "amount": 20, "per": "night"}, {"name": "car", "amount": 3, "per": "hour"}]`
  )
  expect judge(hotel, of_rooms(:every_one, :costs("car", dollars(5, "hour")))).outcome
    == verdicts.decided(false, [:fee(1)])
}

test "only a charge for each night contradicts an exact price per stay" {
  expect price_verdict(dollars(each(1, 20, 99), "stay")) == :contradicted
  expect price_verdict(dollars(each(1, 20, 99), "stay", is_lowest: true)) == :unconfirmed
  expect price_verdict(Price { amount: 20, currency: "EUR", period: "stay" }) == :unconfirmed
  expect verdict(
    `"fees": [{"name": "car", "amount": 0, "per": "night"}, {"name": "car", "amount": 3, "per": "hour"}]`,
    of_rooms(:every_one, :costs("car", dollars(each(0, 3), "stay"))),
  ) == :unconfirmed
}

test "no hidden fees is about the mandatory ones" {
  promise = of_rooms(:every_one, :no_mandatory_fees)
  expect verdict(`"fees": [{"name": "resort", "amount": 30, "mandatory": true}]`, promise)
    == :contradicted
  expect verdict(`"fees": [{"name": "resort", "amount": 0, "mandatory": true}]`, promise)
    == :confirmed
  expect verdict(`"fees": [{"name": "wifi", "amount": 5}]`, promise) == :unconfirmed
}

fn room_verdict(room: Room, assertion: Assertion) -> Verdict {
  promise = Promise { assertion, rooms: Rooms { quantifier: :every_one, places: [:room(0)] } }
  judge(Hotel { name: "Inn", rooms: [room] }, promise).outcome.verdict
}

test "beds and occupancy" {
  beds: List<Beds> = [
    Beds { kind: "Queen", count: 2, topic: "queen" },
    Beds { kind: "Sofa", topic: "sofa" },
  ]
  room = Room { name: "A", sleeps: 4, beds }
  expect room_verdict(room, each(:beds("queen", 2), :beds(none, 3), :sleeps(4), :sleeps(2)))
    == :confirmed
  expect room_verdict(room, each(:beds("queen", 3), :beds("king", 1), :beds(none, 4), :sleeps(5)))
    == :contradicted
  expect room_verdict(Room { name: "A" }, each(:beds("king", 1), :sleeps(5))) == :unconfirmed
}

// A small world for the model: one topic, two rooms, and records for all year or for half of it.
type Which = both | only_a | only_b
type Half = whole | first | second
data Entry { rooms: Which, half: Half, is_yes: Bool }

fn covers(half: Half, month: Int) -> Bool { half is :whole or (half is :first) == (month <= 6) }

fn months_of(half: Half) -> months.Months {
  match half {
    :whole => months.all_year()
    :first => months.span(1, 6)
    :second => months.span(7, 12)
  }
}

fn fee_of(entry: Entry) -> Fee {
  var fee = Fee {
    name: "x",
    topic: "x",
    amount: if entry.is_yes { 0 } else { 5 },
    months: months_of(entry.half),
  }

  if entry.rooms is not :both {
    fee.rooms = [if entry.rooms is :only_a { "A" } else { "B" }]
  }

  fee
}

// Whether it's free, or none if no record says.
fn model_is_free(entries: [Entry], room: Which, month: Int) -> Bool? {
  for level in [room, Which.both] {
    found = entries.filter(entry => entry.rooms == level and covers(entry.half, month))
    if not found.is_empty() { return found.all(entry => entry.is_yes) }
  }

  none
}

// A claim is confirmed if it holds however the gaps in the records are filled, and contradicted if
// it fails however they're filled. Filling them all for it, or all against it, covers that.
test "verdicts agree with filling in the missing records" (
  entries: List<Entry>,
  rooms: Quantifier,
  times: Quantifier,
  half: Half,
  is_negated: Bool,
) {
  var holds_if_gaps_are = List<Bool>()
  for gap in [false, true] {
    by_room = [Which.only_a, Which.only_b].map(room => {
      var by_month = List<Bool>()
      for month in 1..=12 {
        if covers(half, month) {
          by_month.push(
            model_is_free(entries, room, month).map(is_free => is_free != is_negated) else gap
          )
        }
      }

      if times is :every_one { not by_month.has(false) } else { by_month.has(true) }
    })

    holds_if_gaps_are.push(
      if rooms is :every_one { not by_room.has(false) } else { by_room.has(true) }
    )
  }

  expected: Verdict = if holds_if_gaps_are[0] {
    :confirmed
  } else if holds_if_gaps_are[1] {
    :unconfirmed
  } else {
    :contradicted
  }

  hotel = Hotel { ..inn(`"fees": []`), fees: entries.map(fee_of) }
  promise = Promise {
    ..of_rooms(rooms, :free("x")),
    is_negated,
    season: Season { quantifier: times, months: months_of(half) },
  }

  outcome = judge(hotel, promise).outcome
  expect outcome.verdict == expected

  // Each cited record is one that points the way of the verdict.
  for source in outcome.evidence {
    expect source is :fee(at) and (entries[at].is_yes != is_negated) == (expected is :confirmed)
  }
}

import ./months
import ./promises { Assertion, Rooms, Season }
import ./verdicts { Quantifier, Verdict }

// A hotel with rooms A and B, whose records' names are their topics.
fn inn(fields: Str) -> Hotel {
  var hotel = records.read(
    "\{\"name\": \"Inn\", \"rooms\": [\{\"name\": \"A\"}, \{\"name\": \"B\"}], {fields}}"
  )
  for edit amenity in hotel.amenities { amenity.topic = amenity.name }
  hotel
}

fn of_rooms(quantifier: Quantifier, take assertion: Assertion) -> Promise {
  Promise { assertion, rooms: Rooms { quantifier, places: promises.every_place(2) } }
}

fn pool() -> Promise { of_rooms(:every_one, :offered("pool")) }

fn during(first: Month, last: Month, is_exclusive: Bool = false) -> Season {
  Season { quantifier: :every_one, months: months.span(first, last), is_exclusive }
}

fn verdict(fields: Str, promise: Promise) -> Verdict { judge(inn(fields), promise).outcome.verdict }

test "a room's own record replaces the hotel's, and one exception fails an all" {
  hotel = inn(`"amenities": [{"name": "tv"}, {"name": "tv", "available": false, "rooms": ["B"]}]`)
  expect judge(hotel, of_rooms(:every_one, :offered("tv")))
    == Judgment { outcome: verdicts.decided(false, [:amenity(1)]), places: [:room(1)] }
  expect judge(hotel, of_rooms(:at_least_one, :offered("tv")))
    == Judgment { outcome: verdicts.decided(true, [:amenity(0)]), places: [:room(0)] }
}

test "a room with no record leaves a claim unconfirmed" {
  one_has = `"amenities": [{"name": "pool", "rooms": ["A"]}]`
  one_lacks = `"amenities": [{"name": "pool", "available": false, "rooms": ["A"]}]`
  expect verdict(one_has, pool()) == :unconfirmed
  expect verdict(one_lacks, of_rooms(:at_least_one, :offered("pool"))) == :unconfirmed
  expect verdict(`"amenities": []`, Promise { ..pool(), is_negated: each(true, false) })
    == :unconfirmed
}

test "an unlisted room, or a condition, can't be tested" {
  no_pool = `"amenities": [{"name": "pool", "available": false}]`
  loft = Rooms { quantifier: :every_one, places: [:unlisted("Loft")] }
  expect verdict(no_pool, Promise { ..pool(), rooms: loft }) == :unconfirmed
  expect verdict(no_pool, Promise { ..pool(), has_condition: true }) == :unconfirmed
}

test "seasons" {
  seasonal = `"amenities": [{"name": "pool", "months": "may-sep"}]`
  expect verdict(seasonal, pool()) == :contradicted
  expect verdict(seasonal, Promise { ..pool(), season: during(6, 8, is_exclusive: true) })
    == :confirmed
  expect verdict(seasonal, Promise { ..pool(), season: during(6, 10) }) == :contradicted
  expect verdict(seasonal, Promise { ..pool(), season: during(12, 2), is_negated: true })
    == :confirmed

  always = `"amenities": [{"name": "pool"}]`
  expect verdict(always, Promise { ..pool(), season: during(6, 8) }) == :confirmed
  expect verdict(always, Promise { ..pool(), season: during(6, 8, is_exclusive: true) })
    == :contradicted
}

test "on site and nearby" {
  nearby = Promise { ..pool(), location: :nearby }
  expect verdict(`"amenities": [{"name": "pool", "location": "nearby"}]`, pool()) == :contradicted
  expect verdict(`"amenities": [{"name": "pool", "location": "nearby"}]`, nearby) == :confirmed
  expect verdict(`"amenities": [{"name": "pool"}]`, nearby) == :confirmed
  expect verdict(`"amenities": [{"name": "pool", "available": false}]`, nearby) == :unconfirmed

  none_near = `"amenities": [{"name": "pool", "location": "nearby", "available": false}]`
  expect verdict(none_near, nearby) == :contradicted
  expect verdict(none_near, pool()) == :unconfirmed
}

test "records that disagree settle nothing" {
  expect verdict(`"amenities": [{"name": "pool"}, {"name": "pool", "available": false}]`, pool())
    == :unconfirmed
}

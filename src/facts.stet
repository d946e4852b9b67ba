// What the records say about one room in one month. Where the room has records of its own for a
// topic, they replace the hotel-wide ones. A room is given by its position, and none stands for
// any room.

import ./months { Month }
import ./promises { Feature, Price }
import ./record_rules
import ./records { Amenity, Fee, Hotel, Location, RoomNames }
import ./verdicts { Outcome, Source }

// With no fee, nothing is known of a cost, whatever the amenity records say. harms proves that only
// where they say nothing against the amenity, so `free` and `costs` claim it here.
spec fn has_no_fee(hotel: Hotel, topic: Str) -> Bool {
  every fee in hotel.fees { fee.topic != topic }
}

fn names(hotel: Hotel, rooms: RoomNames?, room: Size?) -> Bool {
  rooms is some(listed) and room is some(at) and listed.has(hotel.rooms[at].name)
}

// Returns the positions of the topic's amenity records that speak for this room.
fn amenities_for(hotel: Hotel, topic: Str, room: Size?) -> List<Size> {
  claim every at in result {
    at < hotel.amenities.size and record_rules.speaks_for(hotel, hotel.amenities[at], topic, room)
  }

  claim every at, amenity in hotel.amenities {
    if record_rules.speaks_for(hotel, amenity, topic, room) { result.has(at) }
  }

  own = positions(
    hotel.amenities,
    amenity => amenity.topic == topic and names(hotel, amenity.rooms, room),
  )
  if not own.is_empty() { return own }
  positions(hotel.amenities, amenity => amenity.topic == topic and amenity.rooms is none)
}

fn positions<T>(items: [T], is_wanted: fn(T) -> Bool) -> List<Size> {
  claim every at in result { at < items.size and is_wanted(items[at]) }
  claim every at, item in items {
    if is_wanted(item) { result.has(at) }
  }

  var found = List<Size>()
  for at, item in items {
    if is_wanted(item) { found.push(at) }
  }

  found
}

// What's on site is near enough to count as nearby. Not having it on site says nothing about the
// neighborhood, but a record that puts it nearby, with none on site, says that it isn't here.
pub fn offered(hotel: Hotel, topic: Str, location: Location, room: Size?, month: Month) -> Outcome {
  claim result.verdict == record_rules.on_amenity(hotel, topic, location, room, month)

  all = amenities_for(hotel, topic, room)
  there = all.filter(at => hotel.amenities[at].location == location)
  open = all.filter(at => {
    hotel.amenities[at].is_open(month)
      and (location is :nearby or hotel.amenities[at].location is :on_site)
  })

  if not open.is_empty() {
    // Records that disagree settle nothing.
    is_disputed =
      open.all(one => all.any(other => denies(hotel.amenities[other], hotel.amenities[one])))
    return if is_disputed {
      verdicts.unconfirmed()
    } else {
      verdicts.decided(true, as_amenities(open))
    }
  }

  if there.is_empty() and location is :on_site {
    return verdicts.decided(false, as_amenities(all.filter(at => hotel.amenities[at].available)))
  }

  verdicts.decided(false, as_amenities(there))
}

fn denies(one: Amenity, other: Amenity) -> Bool {
  not one.available and one.location == other.location
}

fn as_amenities(found: [Size]) -> List<Source> { found.map(at => :amenity(at)) }

// Returns the positions of the topic's fees that a guest in this room would be billed. That takes
// in a fee of 0.
fn billed(hotel: Hotel, topic: Str, location: Location, room: Size?, month: Month) -> List<Size> {
  claim every at in result {
    at < hotel.fees.size
      and hotel.fees[at].topic == topic
      and record_rules.is_on_bill(hotel, hotel.fees[at], location, room, month)
  }

  claim every at, fee in hotel.fees {
    if fee.topic == topic and record_rules.is_on_bill(hotel, fee, location, room, month) {
      result.has(at)
    }
  }

  positions(hotel.fees, fee => fee.topic == topic and is_billed(hotel, fee, location, room, month))
}

fn is_billed(hotel: Hotel, fee: Fee, location: Location, room: Size?, month: Month) -> Bool {
  claim result == record_rules.is_on_bill(hotel, fee, location, room, month)

  fee.applies(location, month)
    and (names(hotel, fee.rooms, room)
      or (fee.rooms is none and not hotel.fees.any(own => {
        own.topic == fee.topic and names(hotel, own.rooms, room) and own.applies(location, month)
      })))
}

pub fn free(hotel: Hotel, topic: Str, location: Location, room: Size?, month: Month) -> Outcome {
  claim if has_no_fee(hotel, topic) { result.verdict is :unconfirmed }
  claim result.verdict == record_rules.on_free(hotel, topic, location, room, month)

  all_zero(hotel, billed(hotel, topic, location, room, month))
}

pub fn no_mandatory_fees(hotel: Hotel, room: Size?, month: Month) -> Outcome {
  claim result.verdict == record_rules.on_mandatory_fees(hotel, room, month)

  mandatory = positions(hotel.fees, fee => {
    fee.mandatory
      and (is_billed(hotel, fee, :on_site, room, month)
        or is_billed(hotel, fee, :nearby, room, month))
  })

  all_zero(hotel, mandatory)
}

fn all_zero(hotel: Hotel, fees: [Size]) -> Outcome {
  charged = fees.filter(at => hotel.fees[at].amount > 0)
  if charged.is_empty() {
    verdicts.decided(true, as_fees(fees))
  } else {
    verdicts.decided(false, as_fees(charged))
  }
}

// A fee in another currency, or for another period, can't be compared with the price.
fn comparable(
  hotel: Hotel,
  topic: Str,
  price: Price,
  location: Location,
  room: Size?,
  month: Month,
) -> List<Size> {
  if hotel.currency_code is some(code) and code != price.currency { return [] }
  billed(hotel, topic, location, room, month).filter(at => {
    price.period is none or hotel.fees[at].period is none or hotel.fees[at].period == price.period
  })
}

fn is_too_high(fee: Fee, price: Price) -> Bool {
  if not price.is_lowest { return fee.amount > price.amount }
  price.highest is some(highest) and fee.amount > highest
}

// Says whether a fee is above an exact price, or above the top of a range.
pub fn exceeds(
  hotel: Hotel,
  topic: Str,
  price: Price,
  location: Location,
  room: Size?,
  month: Month,
) -> Bool {
  claim result == record_rules.is_exceeded(hotel, topic, price, location, room, month)

  fees = comparable(hotel, topic, price, location, room, month)
  fees.any(at => is_too_high(hotel.fees[at], price))
}

// A price holds if a fee has that amount and none is too high. "From" a price takes any fee that's
// as low.
pub fn costs(
  hotel: Hotel,
  topic: Str,
  price: Price,
  location: Location,
  room: Size?,
  month: Month,
) -> Outcome {
  claim if has_no_fee(hotel, topic) { result.verdict is :unconfirmed }
  claim result.verdict == record_rules.on_price(hotel, topic, price, location, room, month)

  fees = comparable(hotel, topic, price, location, room, month)
  if fees.is_empty() and price.period == "stay" and not price.is_lowest {
    // Whatever a night costs, a long enough stay costs more than the price.
    nightly = comparable(hotel, topic, Price { ..price, period: "night" }, location, room, month)
    return verdicts.decided(false, as_fees(nightly.filter(at => hotel.fees[at].amount > 0)))
  }

  higher = fees.filter(at => is_too_high(hotel.fees[at], price))
  if not higher.is_empty() { return verdicts.decided(false, as_fees(higher)) }

  matching = fees.filter(at => {
    amount = hotel.fees[at].amount
    if price.is_lowest { amount <= price.amount } else { amount == price.amount }
  })

  if matching.is_empty() {
    verdicts.decided(false, as_fees(fees))
  } else {
    verdicts.decided(true, as_fees(matching))
  }
}

fn as_fees(found: [Size]) -> List<Source> { found.map(at => :fee(at)) }

pub fn beds(hotel: Hotel, room: Size?, topic: Text?, at_least: Int) -> Outcome {
  claim result.verdict == record_rules.on_beds(hotel, room, topic, at_least)

  at = room else return verdicts.unconfirmed()
  listed = hotel.rooms[at].beds else return verdicts.unconfirmed()
  count = listed.sum(beds => if topic is none or topic == beds.topic { Int(beds.count) } else { 0 })
  verdicts.decided(count >= at_least, [:room(at)])
}

pub fn sleeps(hotel: Hotel, room: Size?, at_least: Int) -> Outcome {
  claim result.verdict == record_rules.on_guests(hotel, room, at_least)

  at = room else return verdicts.unconfirmed()
  limit = hotel.rooms[at].sleeps else return verdicts.unconfirmed()
  verdicts.decided(limit >= at_least, [:room(at)])
}

pub fn either(
  hotel: Hotel,
  features: [Feature],
  location: Location,
  room: Size?,
  month: Month,
) -> Outcome {
  claim result.verdict == record_rules.on_either(hotel, features, location, room, month)

  verdicts.combine(
    :at_least_one,
    features.map(feature => has(hotel, feature, location, room, month)),
  )
}

fn has(hotel: Hotel, feature: Feature, location: Location, room: Size?, month: Month) -> Outcome {
  claim result.verdict == record_rules.on_feature(hotel, feature, location, room, month)

  match feature {
    :amenity(topic) => offered(hotel, topic, location, room, month)
    :beds(topic, at_least) => beds(hotel, room, topic, at_least)
    :unknown => verdicts.unconfirmed()
  }
}

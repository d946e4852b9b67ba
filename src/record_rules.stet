// What the records mean for one room in one month, as README.md and NOTES.md say it. Only claims
// use this, and it calls none of the code that it checks.

import ./months { Month, Months }
import ./promises { Feature, Price }
import ./records { Amenity, Fee, Hotel, Location, RoomNames }
import ./verdicts { Verdict }

pub spec fn verdict_of(is_true: Bool, is_false: Bool) -> Verdict {
  if is_true { :confirmed } else if is_false { :contradicted } else { :unconfirmed }
}

pub spec fn is_named(hotel: Hotel, rooms: RoomNames?, room: Size?) -> Bool {
  room is some(at)
    and at < hotel.rooms.size
    and rooms is some(listed)
    and listed.has(hotel.rooms[at].name)
}

pub spec fn is_among(months: Months?, month: Month) -> Bool {
  match months {
    some(listed) => listed.list.has(month)
    none => true
  }
}

// It names this room, or is hotel-wide while the room has no record of its own.
pub spec fn speaks_for(hotel: Hotel, amenity: Amenity, topic: Str, room: Size?) -> Bool {
  amenity.topic == topic
    and (is_named(hotel, amenity.rooms, room)
      or (amenity.rooms is none and every own in hotel.amenities {
        not (own.topic == topic and is_named(hotel, own.rooms, room))
      }))
}

// What's on site also counts as nearby.
pub spec fn provides(amenity: Amenity, location: Location, month: Month) -> Bool {
  amenity.available
    and is_among(amenity.months, month)
    and (amenity.location is :on_site or location is :nearby)
}

// A record provides it, and no other says that there's none in the same place.
pub spec fn has_amenity(
  hotel: Hotel,
  topic: Str,
  location: Location,
  room: Size?,
  month: Month,
) -> Bool {
  any amenity in hotel.amenities {
    speaks_for(hotel, amenity, topic, room)
      and provides(amenity, location, month)
      and every other in hotel.amenities {
        if speaks_for(hotel, other, topic, room) {
          other.available or other.location != amenity.location
        }
      }
  }
}

// No record provides it, and one says that it's absent or closed there, or is only nearby.
pub spec fn lacks_amenity(
  hotel: Hotel,
  topic: Str,
  location: Location,
  room: Size?,
  month: Month,
) -> Bool {
  (every amenity in hotel.amenities {
    if speaks_for(hotel, amenity, topic, room) { not provides(amenity, location, month) }
  })
    and any amenity in hotel.amenities {
      speaks_for(hotel, amenity, topic, room)
        and (amenity.location == location or (location is :on_site and amenity.available))
    }
}

pub spec fn on_amenity(
  hotel: Hotel,
  topic: Str,
  location: Location,
  room: Size?,
  month: Month,
) -> Verdict {
  verdict_of(
    has_amenity(hotel, topic, location, room, month),
    lacks_amenity(hotel, topic, location, room, month),
  )
}

pub spec fn is_due(fee: Fee, location: Location, month: Month) -> Bool {
  is_among(fee.months, month) and (fee.location is none or fee.location == location)
}

// It names this room, or is hotel-wide while the room has no fee of its own there and then.
pub spec fn is_on_bill(
  hotel: Hotel,
  fee: Fee,
  location: Location,
  room: Size?,
  month: Month,
) -> Bool {
  is_due(fee, location, month)
    and (is_named(hotel, fee.rooms, room)
      or (fee.rooms is none and every own in hotel.fees {
        not (own.topic == fee.topic
          and is_named(hotel, own.rooms, room)
          and is_due(own, location, month))
      }))
}

pub spec fn on_free(
  hotel: Hotel,
  topic: Str,
  location: Location,
  room: Size?,
  month: Month,
) -> Verdict {
  is_recorded = any fee in hotel.fees {
    fee.topic == topic and is_on_bill(hotel, fee, location, room, month)
  }

  is_charged = any fee in hotel.fees {
    fee.topic == topic and is_on_bill(hotel, fee, location, room, month) and fee.amount > 0
  }

  verdict_of(is_recorded and not is_charged, is_charged)
}

pub spec fn is_unavoidable(hotel: Hotel, fee: Fee, room: Size?, month: Month) -> Bool {
  fee.mandatory
    and (is_on_bill(hotel, fee, :on_site, room, month)
      or is_on_bill(hotel, fee, :nearby, room, month))
}

pub spec fn on_mandatory_fees(hotel: Hotel, room: Size?, month: Month) -> Verdict {
  is_recorded = any fee in hotel.fees { is_unavoidable(hotel, fee, room, month) }
  is_charged = any fee in hotel.fees { is_unavoidable(hotel, fee, room, month) and fee.amount > 0 }
  verdict_of(is_recorded and not is_charged, is_charged)
}

pub spec fn is_comparable(hotel: Hotel, fee: Fee, topic: Str, price: Price) -> Bool {
  fee.topic == topic
    and (hotel.currency_code is none or hotel.currency_code == price.currency)
    and (price.period is none or fee.period is none or fee.period == price.period)
}

// A fee is above an exact price, or above the top of a range.
pub spec fn is_exceeded(
  hotel: Hotel,
  topic: Str,
  price: Price,
  location: Location,
  room: Size?,
  month: Month,
) -> Bool {
  any fee in hotel.fees {
    is_comparable(hotel, fee, topic, price)
      and is_on_bill(hotel, fee, location, room, month)
      and if price.is_lowest {
        price.highest is some(top) and fee.amount > top
      } else {
        fee.amount > price.amount
      }
  }
}

// An exact price has to be that of the highest fee, and "from" a price needs one fee as low. With
// no fee to compare, an exact price per stay still fails on a charge for each night.
pub spec fn on_price(
  hotel: Hotel,
  topic: Str,
  price: Price,
  location: Location,
  room: Size?,
  month: Month,
) -> Verdict {
  is_recorded = any fee in hotel.fees {
    is_comparable(hotel, fee, topic, price) and is_on_bill(hotel, fee, location, room, month)
  }

  is_met = any fee in hotel.fees {
    is_comparable(hotel, fee, topic, price)
      and is_on_bill(hotel, fee, location, room, month)
      and (fee.amount == price.amount or (price.is_lowest and fee.amount < price.amount))
  }

  is_nightly = price.period == "stay" and not price.is_lowest and any fee in hotel.fees {
    fee.topic == topic
      and (hotel.currency_code is none or hotel.currency_code == price.currency)
      and fee.period == "night"
      and is_on_bill(hotel, fee, location, room, month)
      and fee.amount > 0
  }

  verdict_of(
    is_met and not is_exceeded(hotel, topic, price, location, room, month),
    is_recorded or is_nightly,
  )
}

// With no kind, beds of any kind count.
pub spec fn on_beds(hotel: Hotel, room: Size?, kind: Text?, at_least: Int) -> Verdict {
  at = room else return :unconfirmed
  listed = hotel.rooms.get(at)?.beds else return :unconfirmed
  count = listed.sum(beds => if kind is none or kind == beds.topic { Int(beds.count) } else { 0 })
  if count >= at_least { :confirmed } else { :contradicted }
}

pub spec fn on_guests(hotel: Hotel, room: Size?, at_least: Int) -> Verdict {
  at = room else return :unconfirmed
  limit = hotel.rooms.get(at)?.sleeps else return :unconfirmed
  if limit >= at_least { :confirmed } else { :contradicted }
}

pub spec fn on_feature(
  hotel: Hotel,
  feature: Feature,
  location: Location,
  room: Size?,
  month: Month,
) -> Verdict {
  match feature {
    :amenity(topic) => on_amenity(hotel, topic, location, room, month)
    :beds(kind, at_least) => on_beds(hotel, room, kind, at_least)
    :unknown => :unconfirmed
  }
}

// Any one of them will do, so it fails only if they're all ruled out.
pub spec fn on_either(
  hotel: Hotel,
  features: [Feature],
  location: Location,
  room: Size?,
  month: Month,
) -> Verdict {
  verdict_of(
    any feature in features {
      on_feature(hotel, feature, location, room, month) is :confirmed
    },
    not features.is_empty() and every feature in features {
      on_feature(hotel, feature, location, room, month) is :contradicted
    },
  )
}

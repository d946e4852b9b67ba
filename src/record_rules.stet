// What the records mean for one room in one month, as README.md and NOTES.md say it. Only claims
// use this, and it calls none of the code that it checks.

import ./months { Month, Months }
import ./records { Amenity, Hotel, Location, RoomNames }
import ./verdicts { Verdict }

pub spec fn verdict_of(is_true: Bool, is_false: Bool) -> Verdict {
  if is_true { :confirmed } else if is_false { :contradicted } else { :unconfirmed }
}

pub spec fn is_named(hotel: Hotel, rooms: RoomNames?, room: Size?) -> Bool {
  room is some(at)
    and at < hotel.rooms.size
    and rooms is some(listed)
    and listed.has(hotel.rooms[at].name)
}

pub spec fn is_among(months: Months?, month: Month) -> Bool {
  match months {
    some(listed) => listed.list.has(month)
    none => true
  }
}

// It names this room, or is hotel-wide while the room has no record of its own.
pub spec fn speaks_for(hotel: Hotel, amenity: Amenity, topic: Str, room: Size?) -> Bool {
  amenity.topic == topic
    and (is_named(hotel, amenity.rooms, room)
      or (amenity.rooms is none and every own in hotel.amenities {
        not (own.topic == topic and is_named(hotel, own.rooms, room))
      }))
}

// What's on site also counts as nearby.
pub spec fn provides(amenity: Amenity, location: Location, month: Month) -> Bool {
  amenity.available
    and is_among(amenity.months, month)
    and (amenity.location is :on_site or location is :nearby)
}

// A record provides it, and no other says that there's none in the same place.
pub spec fn has_amenity(
  hotel: Hotel,
  topic: Str,
  location: Location,
  room: Size?,
  month: Month,
) -> Bool {
  any amenity in hotel.amenities {
    speaks_for(hotel, amenity, topic, room)
      and provides(amenity, location, month)
      and every other in hotel.amenities {
        if speaks_for(hotel, other, topic, room) {
          other.available or other.location != amenity.location
        }
      }
  }
}

// No record provides it, and one says that it's absent or closed there, or is only nearby.
pub spec fn lacks_amenity(
  hotel: Hotel,
  topic: Str,
  location: Location,
  room: Size?,
  month: Month,
) -> Bool {
  (every amenity in hotel.amenities {
    if speaks_for(hotel, amenity, topic, room) { not provides(amenity, location, month) }
  })
    and any amenity in hotel.amenities {
      speaks_for(hotel, amenity, topic, room)
        and (amenity.location == location or (location is :on_site and amenity.available))
    }
}

pub spec fn on_amenity(
  hotel: Hotel,
  topic: Str,
  location: Location,
  room: Size?,
  month: Month,
) -> Verdict {
  verdict_of(
    has_amenity(hotel, topic, location, room, month),
    lacks_amenity(hotel, topic, location, room, month),
  )
}

// With no kind, beds of any kind count.
pub spec fn on_beds(hotel: Hotel, room: Size?, kind: Text?, at_least: Int) -> Verdict {
  at = room else return :unconfirmed
  listed = hotel.rooms.get(at)?.beds else return :unconfirmed
  count = listed.sum(beds => if kind is none or kind == beds.topic { Int(beds.count) } else { 0 })
  if count >= at_least { :confirmed } else { :contradicted }
}

pub spec fn on_guests(hotel: Hotel, room: Size?, at_least: Int) -> Verdict {
  at = room else return :unconfirmed
  limit = hotel.rooms.get(at)?.sleeps else return :unconfirmed
  if limit >= at_least { :confirmed } else { :contradicted }
}

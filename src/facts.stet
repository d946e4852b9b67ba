// What the records say about one room in one month. Where the room has records of its own for a
// topic, they replace the hotel-wide ones. A room of none stands for any room.

import ./months { Month }
import ./records { Amenity, Hotel, Location, Room, RoomNames }
import ./verdicts { Outcome, Source }

fn names(rooms: RoomNames?, room: Room?) -> Bool {
  rooms is some(listed) and room is some(asked) and listed.has(asked.name)
}

// Returns the positions of the topic's amenity records that speak for this room.
fn amenities_for(hotel: Hotel, topic: Str, room: Room?) -> List<Size> {
  own = positions(hotel.amenities, amenity => amenity.topic == topic and names(amenity.rooms, room))
  if not own.is_empty() { return own }
  positions(hotel.amenities, amenity => amenity.topic == topic and amenity.rooms is none)
}

fn positions<T>(items: [T], is_wanted: fn(T) -> Bool) -> List<Size> {
  var found = List<Size>()
  for at, item in items {
    if is_wanted(item) { found.push(at) }
  }

  found
}

// What's on site is near enough to count as nearby. Not having it on site says nothing about the
// neighborhood, but a record that puts it nearby, with none on site, says that it isn't here.
pub fn offered(hotel: Hotel, topic: Str, location: Location, room: Room?, month: Month) -> Outcome {
  all = amenities_for(hotel, topic, room)
  there = all.filter(at => hotel.amenities[at].location == location)
  open = all.filter(at => {
    hotel.amenities[at].is_open(month)
      and (location is :nearby or hotel.amenities[at].location is :on_site)
  })

  if not open.is_empty() {
    // Records that disagree settle nothing.
    is_disputed =
      open.all(one => all.any(other => denies(hotel.amenities[other], hotel.amenities[one])))
    return if is_disputed {
      verdicts.unconfirmed()
    } else {
      verdicts.decided(true, as_amenities(open))
    }
  }

  if there.is_empty() and location is :on_site {
    return verdicts.decided(false, as_amenities(all.filter(at => hotel.amenities[at].available)))
  }

  verdicts.decided(false, as_amenities(there))
}

fn denies(one: Amenity, other: Amenity) -> Bool {
  not one.available and one.location == other.location
}

fn as_amenities(found: [Size]) -> List<Source> { found.map(at => :amenity(at)) }

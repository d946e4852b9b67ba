// A hotel's amenity, fee and room records, as records.json gives them.

import json { Json }
import ./months { Month, Months }

pub type Money = Decimal(2)
pub type Amount = Money where it >= 0, "can't be negative"
pub type Name = Text where not it.is_blank(), "can't be blank"

pub type RoomNames = List<Name>
  where it.size > 0, "can't be empty: leave it out to cover every room"

pub type Location = on_site | nearby

// An amenity that's available is open in its months, and closed in the rest.
pub data Amenity {
  name: Name,
  available: Bool = true,
  location: Location = :on_site,
  months: Months? = none,
  rooms: RoomNames? = none,
  topic: Text = "",
} where available or months is none, "give the months when it's open, in a record that's available"

// A fee says nothing about the months that it leaves out. With no location, it's for both.
pub data Fee {
  name: Name,
  amount: Amount,
  per: Name? = none,
  mandatory: Bool = false,
  location: Location? = none,
  months: Months? = none,
  rooms: RoomNames? = none,
  topic: Text = "",
  period: Text? = none,
}

// If `beds` is there, it lists all of the room's beds.
pub data Room { name: Name, sleeps: u32? = none, beds: List<Beds>? = none }
pub data Beds { kind: Name, count: u32 = 1, topic: Text = "" }

pub data Hotel {
  name: Name,
  currency: Name? = none,
  seasons: Map<Text, Months> = Map(),  // these replace the phrase list's, by name
  amenities: List<Amenity> = [],
  fees: List<Fee> = [],
  rooms: List<Room> = [],
  currency_code: Text? = none,
}

// The skipped fields hold the phrase list's names for the records' own words, and are filled in
// after reading.
pub Amenity is Json { skip topic }

pub Fee is Json {
  skip topic
  skip period
}

pub Beds is Json { skip topic }
pub Hotel is Json { skip currency_code }

pub data Invalid { message: Text }

// Unknown fields are refused, since a misspelled "months" would silently mean the whole year.
pub fn read(source: Str) -> Hotel {
  hotel = json.decode_strict<Hotel>(source) catch e {
    fail Invalid { message: if e.path.is_empty() { "{e.reason}" } else { "{e.path}: {e.reason}" } }
  }

  var room_names = Set<Text>()
  for at, room in hotel.rooms {
    if room_names.has(room.name) {
      fail Invalid { message: "rooms[{at}]: another room is called \"{room.name}\"" }
    }

    room_names.add(room.name)
  }

  for at, amenity in hotel.amenities { check_rooms("amenities[{at}]", amenity.rooms, room_names) }
  for at, fee in hotel.fees { check_rooms("fees[{at}]", fee.rooms, room_names) }
  hotel
}

fn check_rooms(path: Str, rooms: RoomNames?, known: Set<Text>) {
  for name in (rooms else return) {
    if not known.has(name) {
      fail Invalid { message: "{path}: no room is called \"{name}\"" }
    }
  }
}

pub fn Amenity.is_open(self, month: Month) -> Bool { @available and includes(@months, month) }

pub fn Fee.applies(self, location: Location, month: Month) -> Bool {
  (@location is none or @location == location) and includes(@months, month)
}

fn includes(months: Months?, month: Month) -> Bool {
  if months is some(listed) { listed.has(month) } else { true }
}

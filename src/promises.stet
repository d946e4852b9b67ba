// What a description claims, in a form that can be tested. The code calls a claim a promise, since
// `claim` is a word of the language.

import ./months { Months }
import ./records { Location }
import ./verdicts { Quantifier }

pub data Promise {
  assertion: Assertion,
  is_negated: Bool = false,
  location: Location = :on_site,
  rooms: Rooms,
  season: Season = whole_year(),
  // It's limited by something that no record shows, as in "on weekends".
  has_condition: Bool = false,
}

// A topic is the phrase list's name for an amenity or a fee.
pub type Assertion = offered(topic: Text)

pub data Rooms { quantifier: Quantifier, places: List<Place> }

pub type Place =
  | room(Size)
  | any_room        // the hotel has no room records, so only hotel-wide ones apply
  | unlisted(Text)  // the description names a room that has no record

// `is_exclusive` is for "summer only", which also says that it doesn't hold all year.
pub data Season { quantifier: Quantifier, months: Months, is_exclusive: Bool = false }

pub fn whole_year() -> Season { Season { quantifier: :every_one, months: months.all_year() } }

pub fn every_place(room_count: Size) -> List<Place> {
  if room_count == 0 { [:any_room] } else { List.filled_by(room_count, at => :room(at)) }
}

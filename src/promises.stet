// What a description claims, in a form that can be tested. The code calls a claim a promise, since
// `claim` is a word of the language.

import ./months { Months }
import ./records { Location, Money }
import ./verdicts { Quantifier }

pub data Promise {
  assertion: Assertion,
  is_negated: Bool = false,
  location: Location = :on_site,
  rooms: Rooms,
  season: Season = whole_year(),
  // It's limited by something that no record shows, as in "on weekends", or its wording is unclear.
  has_condition: Bool = false,
  // Its sentence has another amount that may be this thing's, so it can fail but can't be
  // confirmed.
  has_loose_amount: Bool = false,
}

// A topic is the phrase list's name for an amenity, a fee or a kind of bed.
pub type Assertion =
  | offered(topic: Text)
  | free(topic: Text)
  | charged(topic: Text)
  | costs(topic: Text, price: Price)
  | no_mandatory_fees
  | beds(topic: Text?, at_least: Int)  // with no topic, beds of any kind
  | sleeps(at_least: Int)
  | either(List<Feature>)

// One of the things that a room may have. It's unknown if the phrase list lacks it.
pub type Feature = amenity(topic: Text) | beds(topic: Text?, at_least: Int) | unknown

pub data Price {
  amount: Money,
  currency: Text,
  period: Text? = none,
  is_lowest: Bool = false,  // "from $20"
  highest: Money? = none,   // the top of "$20 to $30"
}

pub table is_about_money(assertion: Assertion) -> Bool {
  :free(_) or :charged(_) or :costs(_, _) or :no_mandatory_fees => true
  :offered(_) or :beds(_, _) or :sleeps(_) or :either(_)        => false
}

pub data Rooms { quantifier: Quantifier, places: List<Place> }

pub type Place =
  | room(Size)
  | any_room        // the hotel has no room records, so only hotel-wide ones apply
  | unlisted(Text)  // the description names a room that has no record

// `is_exclusive` is for "summer only", which also says that it doesn't hold all year.
pub data Season { quantifier: Quantifier, months: Months, is_exclusive: Bool = false }

pub fn whole_year() -> Season { Season { quantifier: :every_one, months: months.all_year() } }

pub fn every_place(room_count: Size) -> List<Place> {
  if room_count == 0 { [:any_room] } else { List.filled_by(room_count, at => :room(at)) }
}

// Tests a promise against a hotel's records, over all of its rooms and months.

import ./facts
import ./months { Month }
import ./promises { Place, Promise }
import ./records { Hotel, Room }
import ./verdicts { Outcome }

// `places` are those that have the promise's own verdict, such as the exceptions to an "all".
pub data Judgment { outcome: Outcome, places: List<Place> }

pub fn judge(hotel: Hotel, promise: Promise) -> Judgment {
  cases = promise.rooms.places.map(place => in_place(hotel, promise, place))
  outcome = verdicts.combine(promise.rooms.quantifier, cases)

  var places = List<Place>()
  for at, case in cases {
    if case.verdict == outcome.verdict { places.push(promise.rooms.places[at]) }
  }

  Judgment { outcome, places }
}

fn in_place(hotel: Hotel, promise: Promise, place: Place) -> Outcome {
  if promise.has_condition { return verdicts.unconfirmed() }
  match place {
    :room(at) => in_room(hotel, promise, hotel.rooms[at])
    :any_room => in_room(hotel, promise, none)
    :unlisted(_) => verdicts.unconfirmed()
  }
}

fn in_room(hotel: Hotel, promise: Promise, room: Room?) -> Outcome {
  season = promise.season
  cases = season.months.list.map(month => in_month(hotel, promise, room, month))
  in_season = verdicts.combine(season.quantifier, cases)
  if not season.is_exclusive or season.months.is_all_year() { return in_season }

  others = season.months.others().list.map(month => in_month(hotel, promise, room, month))
  verdicts.combine(:every_one, [in_season, verdicts.combine(:every_one, others).negated()])
}

fn in_month(hotel: Hotel, promise: Promise, room: Room?, month: Month) -> Outcome {
  outcome = match promise.assertion {
    :offered(topic) => facts.offered(hotel, topic, promise.location, room, month)
  }

  if promise.is_negated { outcome.negated() } else { outcome }
}

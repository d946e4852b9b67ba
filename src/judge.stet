// Tests a promise against a hotel's records, over all of its rooms and months.

import ./facts
import ./months { Month }
import ./promises { Place, Promise }
import ./records { Hotel }
import ./verdicts { Outcome }

// `places` are those that have the promise's own verdict, such as the exceptions to an "all".
pub data Judgment { outcome: Outcome, places: List<Place> }

pub fn judge(hotel: Hotel, promise: Promise) -> Judgment {
  cases = promise.rooms.places.map(place => in_place(hotel, promise, place))
  outcome = verdicts.combine(promise.rooms.quantifier, cases)

  var places = List<Place>()
  for at, case in cases {
    if case.verdict == outcome.verdict { places.push(promise.rooms.places[at]) }
  }

  Judgment { outcome, places }
}

fn in_place(hotel: Hotel, promise: Promise, place: Place) -> Outcome {
  if promise.has_condition { return verdicts.unconfirmed() }
  match place {
    :room(at) => in_room(hotel, promise, at)
    :any_room => in_room(hotel, promise, none)
    :unlisted(_) => verdicts.unconfirmed()
  }
}

fn in_room(hotel: Hotel, promise: Promise, room: Size?) -> Outcome {
  season = promise.season
  cases = season.months.list.map(month => in_month(hotel, promise, room, month))
  in_season = verdicts.combine(season.quantifier, cases)
  if not season.is_exclusive or season.months.is_all_year() { return in_season }

  others = season.months.others().list.map(month => in_month(hotel, promise, room, month))
  verdicts.combine(:every_one, [in_season, verdicts.combine(:every_one, others).negated()])
}

fn in_month(hotel: Hotel, promise: Promise, room: Size?, month: Month) -> Outcome {
  location = promise.location
  outcome = match promise.assertion {
    :offered(topic) => facts.offered(hotel, topic, location, room, month)
    :free(topic) => unless_missing(
      facts.free(hotel, topic, location, room, month),
      facts.offered(hotel, topic, location, room, month),
    )
    :charged(topic) => unless_missing(
      facts.free(hotel, topic, location, room, month).negated(),
      facts.offered(hotel, topic, location, room, month),
    )
    :costs(topic, price) => unless_missing(
      facts.costs(hotel, topic, price, location, room, month),
      facts.offered(hotel, topic, location, room, month),
    )
    :no_mandatory_fees => facts.no_mandatory_fees(hotel, room, month)
    :beds(topic, at_least) => facts.beds(hotel, room, topic, at_least)
    :sleeps(at_least) => facts.sleeps(hotel, room, at_least)
  }

  if promise.is_negated { outcome.negated() } else { outcome }
}

// A price also promises that the thing is there, though a fee record is enough to confirm that.
fn unless_missing(take priced: Outcome, take offered: Outcome) -> Outcome {
  if offered.verdict is :contradicted {
    verdicts.combine(:every_one, [priced, offered])
  } else {
    priced
  }
}

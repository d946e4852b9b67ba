// What makes a room an example of a promise, or an exception to it, in terms of the records. Only
// claims use this, and it calls none of the code that it checks.

import ./months { Month }
import ./promises { Place, Price, Promise }
import ./record_rules as rules
import ./records { Hotel }
import ./verdicts { Verdict }

pub spec fn opposite(verdict: Verdict) -> Verdict {
  rules.verdict_of(verdict is :contradicted, verdict is :confirmed)
}

// Whether this place has a fee as low as the promise's "from", in this month.
pub spec fn on_low_end(hotel: Hotel, promise: Promise, place: Place, month: Month) -> Verdict {
  :costs(topic, price) = promise.assertion else return :unconfirmed
  from = Price { ..price, highest: none }
  match place {
    :room(at) => rules.on_price(hotel, topic, from, promise.location, at, month)
    :any_room => rules.on_price(hotel, topic, from, promise.location, none, month)
    :unlisted(_) => :unconfirmed
  }
}

// "From $20" needs a fee that low in only one of its rooms and months.
pub spec fn on_lowest(hotel: Hotel, promise: Promise) -> Verdict {
  places = promise.rooms.places
  season = promise.season.months.list
  rules.verdict_of(
    any place in places {
      any month in season { on_low_end(hotel, promise, place, month) is :confirmed }
    },
    not places.is_empty() and not season.is_empty() and every place in places {
      every month in season { on_low_end(hotel, promise, place, month) is :contradicted }
    },
  )
}

// This leaves out any "not". Calling something free, or giving it a price, also says that it's
// there.
pub spec fn on_assertion(hotel: Hotel, promise: Promise, room: Size?, month: Month) -> Verdict {
  location = promise.location
  match promise.assertion {
    :offered(topic) => rules.on_amenity(hotel, topic, location, room, month)
    :free(topic) | :charged(topic) | :costs(topic, _)
      if rules.lacks_amenity(hotel, topic, location, room, month) => :contradicted
    :free(topic) => rules.on_free(hotel, topic, location, room, month)
    :charged(topic) => opposite(rules.on_free(hotel, topic, location, room, month))
    :costs(topic, price) => {
      verdict = rules.on_price(hotel, topic, price, location, room, month)
      is_above_low_end = price.is_lowest
        and promise.season.months.list.has(month)
        and verdict is :contradicted
        and not rules.is_exceeded(hotel, topic, price, location, room, month)
      if is_above_low_end { on_lowest(hotel, promise) } else { verdict }
    }
    :no_mandatory_fees => rules.on_mandatory_fees(hotel, room, month)
    :beds(kind, at_least) => rules.on_beds(hotel, room, kind, at_least)
    :sleeps(at_least) => rules.on_guests(hotel, room, at_least)
    :either(features) => rules.on_either(hotel, features, location, room, month)
  }
}

pub spec fn on_month(hotel: Hotel, promise: Promise, room: Size?, month: Month) -> Verdict {
  verdict = on_assertion(hotel, promise, room, month)
  if promise.is_negated { opposite(verdict) } else { verdict }
}

// "Summer only" also says that it stops at some other time.
pub spec fn says_it_stops(promise: Promise) -> Bool {
  promise.season.is_exclusive and any month: Month { not promise.season.months.list.has(month) }
}

pub spec fn holds_for(hotel: Hotel, promise: Promise, room: Size?) -> Bool {
  season = promise.season.months.list
  holds_in_season = if promise.season.quantifier is :every_one {
    not season.is_empty()
      and every month in season { on_month(hotel, promise, room, month) is :confirmed }
  } else {
    any month in season { on_month(hotel, promise, room, month) is :confirmed }
  }

  holds_in_season
    and (not says_it_stops(promise) or any month: Month {
      not season.has(month) and on_month(hotel, promise, room, month) is :contradicted
    })
}

pub spec fn fails_for(hotel: Hotel, promise: Promise, room: Size?) -> Bool {
  season = promise.season.months.list
  fails_in_season = if promise.season.quantifier is :every_one {
    any month in season { on_month(hotel, promise, room, month) is :contradicted }
  } else {
    not season.is_empty()
      and every month in season { on_month(hotel, promise, room, month) is :contradicted }
  }

  fails_in_season
    or (says_it_stops(promise) and every month: Month {
      season.has(month) or on_month(hotel, promise, room, month) is :confirmed
    })
}

pub spec fn is_example(hotel: Hotel, promise: Promise, place: Place) -> Bool {
  not promise.has_condition and not promise.has_loose_amount and match place {
    :room(at) => holds_for(hotel, promise, at)
    :any_room => holds_for(hotel, promise, none)
    :unlisted(_) => false
  }
}

pub spec fn is_exception(hotel: Hotel, promise: Promise, place: Place) -> Bool {
  not promise.has_condition and match place {
    :room(at) => fails_for(hotel, promise, at)
    :any_room => fails_for(hotel, promise, none)
    :unlisted(_) => false
  }
}

// A promise about all rooms fails on one exception, and one about some needs only one example.
pub spec fn verdict_on(hotel: Hotel, promise: Promise) -> Verdict {
  places = promise.rooms.places
  if promise.rooms.quantifier is :every_one {
    rules.verdict_of(
      not places.is_empty() and every place in places { is_example(hotel, promise, place) },
      any place in places { is_exception(hotel, promise, place) },
    )
  } else {
    rules.verdict_of(
      any place in places { is_example(hotel, promise, place) },
      not places.is_empty() and every place in places { is_exception(hotel, promise, place) },
    )
  }
}

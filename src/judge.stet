// Tests a promise against a hotel's records, over all of its rooms and months. The claims here say
// that it follows promise_rules, and harms proves that those rules never hide a charge or call a
// promise false for want of a record.

import ./facts
import ./months { Month }
import ./promise_rules { is_example, is_exception, on_month }
import ./promises { Place, Price, Promise }
import ./records { Hotel }
import ./verdicts { Outcome, Quantifier, Verdict }

// `places` are those that have the promise's own verdict, such as the exceptions to an "all".
pub data Judgment { outcome: Outcome, places: List<Place> }

pub fn judge(hotel: Hotel, promise: Promise) -> Judgment {
  claim result.outcome.verdict == promise_rules.verdict_on(hotel, promise)

  // A claim about all rooms fails if and only if there's an exception.
  claim if promise.rooms.quantifier is :every_one {
    (result.outcome.verdict is :contradicted)
      == any place in promise.rooms.places { is_exception(hotel, promise, place) }
  }

  // A claim about some rooms holds if and only if there's an example.
  claim if promise.rooms.quantifier is :at_least_one {
    (result.outcome.verdict is :confirmed)
      == any place in promise.rooms.places { is_example(hotel, promise, place) }
  }

  // The editor is shown every room that it fails for, and no other.
  claim if result.outcome.verdict is :contradicted {
    every place: Place {
      result.places.has(place)
        == (promise.rooms.places.has(place) and is_exception(hotel, promise, place))
    }
  }

  lowest = lowest_price(hotel, promise)
  cases = promise.rooms.places.map(place => in_place(hotel, promise, lowest, place))
  outcome = verdicts.combine(promise.rooms.quantifier, cases)

  var places = List<Place>()
  for at, case in cases {
    if case.verdict == outcome.verdict { places.push(promise.rooms.places[at]) }
  }

  Judgment { outcome, places }
}

spec fn is_lowest_price(hotel: Hotel, promise: Promise, lowest: Verdict) -> Bool {
  if promise.assertion is :costs(_, price) and price.is_lowest {
    lowest == promise_rules.on_lowest(hotel, promise)
  } else {
    true
  }
}

// Says whether any of the rooms and months of "from $20" has a fee that low.
fn lowest_price(hotel: Hotel, promise: Promise) -> Verdict {
  claim is_lowest_price(hotel, promise, result)

  if promise.assertion is not :costs(_, Price { is_lowest: true, .. }) { return :unconfirmed }
  cases = promise.rooms.places.map(place => {
    months = promise.season.months.list.map(month => low_end(hotel, promise, place, month))
    verdicts.combine(:at_least_one, months)
  })

  verdicts.combine(:at_least_one, cases).verdict
}

fn low_end(hotel: Hotel, promise: Promise, place: Place, month: Month) -> Outcome {
  claim result.verdict == promise_rules.on_low_end(hotel, promise, place, month)

  :costs(topic, price) = promise.assertion else return verdicts.unconfirmed()
  if place is :unlisted(_) { return verdicts.unconfirmed() }
  room: Size? = if place is :room(at) { at } else { none }
  facts.costs(hotel, topic, Price { ..price, highest: none }, promise.location, room, month)
}

fn in_place(hotel: Hotel, promise: Promise, lowest: Verdict, place: Place) -> Outcome {
  proved require is_lowest_price(hotel, promise, lowest)
  claim (result.verdict is :confirmed) == is_example(hotel, promise, place)
  claim (result.verdict is :contradicted) == is_exception(hotel, promise, place)

  if promise.has_condition { return verdicts.unconfirmed() }
  outcome = match place {
    :room(at) => in_room(hotel, promise, lowest, at)
    :any_room => in_room(hotel, promise, lowest, none)
    :unlisted(_) => verdicts.unconfirmed()
  }

  if promise.has_loose_amount and outcome.verdict is :confirmed {
    verdicts.unconfirmed()
  } else {
    outcome
  }
}

fn in_room(hotel: Hotel, promise: Promise, lowest: Verdict, room: Size?) -> Outcome {
  proved require is_lowest_price(hotel, promise, lowest)
  claim (result.verdict is :confirmed) == promise_rules.holds_for(hotel, promise, room)
  claim (result.verdict is :contradicted) == promise_rules.fails_for(hotel, promise, room)

  season = promise.season
  in_season = in_months(hotel, promise, lowest, room, season.quantifier, season.months.list)
  if not season.is_exclusive { return in_season }

  others = season.months.others()
  if others.list.is_empty() { return in_season }
  out_of_season = in_months(hotel, promise, lowest, room, :every_one, others.list)
  verdicts.combine(:every_one, [in_season, out_of_season.negated()])
}

fn in_months(
  hotel: Hotel,
  promise: Promise,
  lowest: Verdict,
  room: Size?,
  quantifier: Quantifier,
  months: [Month],
) -> Outcome {
  proved require is_lowest_price(hotel, promise, lowest)
  claim (result.verdict is :confirmed)
    == if quantifier is :every_one {
      not months.is_empty()
        and every month in months { on_month(hotel, promise, room, month) is :confirmed }
    } else {
      any month in months { on_month(hotel, promise, room, month) is :confirmed }
    }

  claim (result.verdict is :contradicted)
    == if quantifier is :every_one {
      any month in months { on_month(hotel, promise, room, month) is :contradicted }
    } else {
      not months.is_empty()
        and every month in months { on_month(hotel, promise, room, month) is :contradicted }
    }

  verdicts.combine(quantifier, months.map(month => in_month(hotel, promise, lowest, room, month)))
}

fn in_month(hotel: Hotel, promise: Promise, lowest: Verdict, room: Size?, month: Month) -> Outcome {
  proved require is_lowest_price(hotel, promise, lowest)
  claim result.verdict == on_month(hotel, promise, room, month)

  location = promise.location
  outcome = match promise.assertion {
    :offered(topic) => facts.offered(hotel, topic, location, room, month)
    :free(topic) => unless_missing(
      facts.free(hotel, topic, location, room, month),
      facts.offered(hotel, topic, location, room, month),
    )
    :charged(topic) => unless_missing(
      facts.free(hotel, topic, location, room, month).negated(),
      facts.offered(hotel, topic, location, room, month),
    )
    :costs(topic, price) => {
      here = facts.costs(hotel, topic, price, location, room, month)

      // A higher fee is no exception to "from $20" while another room or month may be that low.
      is_above_low_end = price.is_lowest
        and here.verdict is :contradicted
        and promise.season.months.has(month)
        and not facts.exceeds(hotel, topic, price, location, room, month)
      priced = match lowest {
        :confirmed if is_above_low_end => here.negated()
        :unconfirmed if is_above_low_end => verdicts.unconfirmed()
        else => here
      }

      unless_missing(priced, facts.offered(hotel, topic, location, room, month))
    }
    :no_mandatory_fees => facts.no_mandatory_fees(hotel, room, month)
    :beds(topic, at_least) => facts.beds(hotel, room, topic, at_least)
    :sleeps(at_least) => facts.sleeps(hotel, room, at_least)
    :either(features) => facts.either(hotel, features, location, room, month)
  }

  if promise.is_negated { outcome.negated() } else { outcome }
}

// A price also promises that the thing is there, though a fee record is enough to confirm that.
fn unless_missing(take priced: Outcome, take offered: Outcome) -> Outcome {
  if offered.verdict is :contradicted {
    verdicts.combine(:every_one, [priced, offered])
  } else {
    priced
  }
}

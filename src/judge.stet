// Tests a promise against a hotel's records, over all of its rooms and months.

import ./facts
import ./months { Month }
import ./promise_rules { is_example, is_exception, on_month }
import ./promises { Assertion, Place, Price, Promise }
import ./records { Hotel }
import ./verdicts { Outcome, Quantifier, Verdict }

// `places` are those that have the promise's own verdict, such as the exceptions to an "all".
pub data Judgment { outcome: Outcome, places: List<Place> }

// No record at all is about this.
spec fn is_unrecorded(hotel: Hotel, assertion: Assertion) -> Bool {
  match assertion {
    :offered(topic) => facts.has_no_amenity(hotel, topic)
    :free(topic) | :charged(topic) | :costs(topic, _) =>
      facts.has_no_amenity(hotel, topic) and facts.has_no_fee(hotel, topic)
    :no_mandatory_fees => every fee in hotel.fees { not fee.mandatory }
    :beds(_, _) => every room in hotel.rooms { room.beds is none }
    :sleeps(_) => every room in hotel.rooms { room.sleeps is none }
    :either(features) => every feature in features {
      match feature {
        :amenity(topic) => facts.has_no_amenity(hotel, topic)
        :beds(_, _) => every room in hotel.rooms { room.beds is none }
        :unknown => true
      }
    }
  }
}

// It promises that something is free, and a guest in this room would be billed for it this month.
spec fn hides_a_charge(hotel: Hotel, promise: Promise, room: Size?, month: Month) -> Bool {
  promise.assertion is :free(topic)
    and not promise.is_negated
    and facts.bills_for(hotel, topic, promise.location, room, month)
}

spec fn hides_a_charge_in_season(hotel: Hotel, promise: Promise, room: Size?) -> Bool {
  promise.season.quantifier is :every_one
    and any month in promise.season.months.list { hides_a_charge(hotel, promise, room, month) }
}

spec fn hides_a_charge_in(hotel: Hotel, promise: Promise, place: Place) -> Bool {
  not promise.has_condition and match place {
    :room(at) => hides_a_charge_in_season(hotel, promise, at)
    :any_room => hides_a_charge_in_season(hotel, promise, none)
    :unlisted(_) => false
  }
}

pub fn judge(hotel: Hotel, promise: Promise) -> Judgment {
  claim result.outcome.verdict == promise_rules.verdict_on(hotel, promise)

  // A claim about all rooms fails if and only if there's an exception.
  claim if promise.rooms.quantifier is :every_one {
    (result.outcome.verdict is :contradicted)
      == any place in promise.rooms.places { is_exception(hotel, promise, place) }
  }

  // A claim about some rooms holds if and only if there's an example.
  claim if promise.rooms.quantifier is :at_least_one {
    (result.outcome.verdict is :confirmed)
      == any place in promise.rooms.places { is_example(hotel, promise, place) }
  }

  // The editor is shown every room that it fails for, and no other.
  claim if result.outcome.verdict is :contradicted {
    every place: Place {
      result.places.has(place)
        == (promise.rooms.places.has(place) and is_exception(hotel, promise, place))
    }
  }

  claim if is_unrecorded(hotel, promise.assertion) { result.outcome.verdict is :unconfirmed }

  // A guest who was told that it's free never finds it on the bill without a finding.
  claim if promise.rooms.quantifier is :every_one
      and any place in promise.rooms.places { hides_a_charge_in(hotel, promise, place) } {
    result.outcome.verdict is :contradicted
  }

  lowest = lowest_price(hotel, promise)
  cases = promise.rooms.places.map(place => in_place(hotel, promise, lowest, place))
  outcome = verdicts.combine(promise.rooms.quantifier, cases)

  var places = List<Place>()
  for at, case in cases {
    if case.verdict == outcome.verdict { places.push(promise.rooms.places[at]) }
  }

  Judgment { outcome, places }
}

spec fn is_lowest_price(hotel: Hotel, promise: Promise, lowest: Verdict) -> Bool {
  if promise.assertion is :costs(_, price) and price.is_lowest {
    lowest == promise_rules.on_lowest(hotel, promise)
  } else {
    true
  }
}

// Says whether any of the rooms and months of "from $20" has a fee that low.
fn lowest_price(hotel: Hotel, promise: Promise) -> Verdict {
  claim is_lowest_price(hotel, promise, result)

  if promise.assertion is not :costs(_, Price { is_lowest: true, .. }) { return :unconfirmed }
  cases = promise.rooms.places.map(place => {
    months = promise.season.months.list.map(month => low_end(hotel, promise, place, month))
    verdicts.combine(:at_least_one, months)
  })

  verdicts.combine(:at_least_one, cases).verdict
}

fn low_end(hotel: Hotel, promise: Promise, place: Place, month: Month) -> Outcome {
  claim result.verdict == promise_rules.on_low_end(hotel, promise, place, month)

  :costs(topic, price) = promise.assertion else return verdicts.unconfirmed()
  if place is :unlisted(_) { return verdicts.unconfirmed() }
  room: Size? = if place is :room(at) { at } else { none }
  facts.costs(hotel, topic, Price { ..price, highest: none }, promise.location, room, month)
}

fn in_place(hotel: Hotel, promise: Promise, lowest: Verdict, place: Place) -> Outcome {
  proved require is_lowest_price(hotel, promise, lowest)
  claim (result.verdict is :confirmed) == is_example(hotel, promise, place)
  claim (result.verdict is :contradicted) == is_exception(hotel, promise, place)
  claim if is_unrecorded(hotel, promise.assertion) { result.verdict is :unconfirmed }
  claim if hides_a_charge_in(hotel, promise, place) { result.verdict is :contradicted }

  if promise.has_condition { return verdicts.unconfirmed() }
  outcome = match place {
    :room(at) => in_room(hotel, promise, lowest, at)
    :any_room => in_room(hotel, promise, lowest, none)
    :unlisted(_) => verdicts.unconfirmed()
  }

  if promise.has_loose_amount and outcome.verdict is :confirmed {
    verdicts.unconfirmed()
  } else {
    outcome
  }
}

fn in_room(hotel: Hotel, promise: Promise, lowest: Verdict, room: Size?) -> Outcome {
  proved require is_lowest_price(hotel, promise, lowest)
  claim (result.verdict is :confirmed) == promise_rules.holds_for(hotel, promise, room)
  claim (result.verdict is :contradicted) == promise_rules.fails_for(hotel, promise, room)
  claim if is_unrecorded(hotel, promise.assertion) { result.verdict is :unconfirmed }
  claim if hides_a_charge_in_season(hotel, promise, room) { result.verdict is :contradicted }

  season = promise.season
  in_season = in_months(hotel, promise, lowest, room, season.quantifier, season.months.list)
  if not season.is_exclusive { return in_season }

  others = season.months.others()
  if others.list.is_empty() { return in_season }
  out_of_season = in_months(hotel, promise, lowest, room, :every_one, others.list)
  verdicts.combine(:every_one, [in_season, out_of_season.negated()])
}

fn in_months(
  hotel: Hotel,
  promise: Promise,
  lowest: Verdict,
  room: Size?,
  quantifier: Quantifier,
  months: [Month],
) -> Outcome {
  proved require is_lowest_price(hotel, promise, lowest)
  claim (result.verdict is :confirmed)
    == if quantifier is :every_one {
      not months.is_empty()
        and every month in months { on_month(hotel, promise, room, month) is :confirmed }
    } else {
      any month in months { on_month(hotel, promise, room, month) is :confirmed }
    }

  claim (result.verdict is :contradicted)
    == if quantifier is :every_one {
      any month in months { on_month(hotel, promise, room, month) is :contradicted }
    } else {
      not months.is_empty()
        and every month in months { on_month(hotel, promise, room, month) is :contradicted }
    }

  claim if is_unrecorded(hotel, promise.assertion) { result.verdict is :unconfirmed }
  claim if quantifier is :every_one
      and any month in months { hides_a_charge(hotel, promise, room, month) } {
    result.verdict is :contradicted
  }

  verdicts.combine(quantifier, months.map(month => in_month(hotel, promise, lowest, room, month)))
}

fn in_month(hotel: Hotel, promise: Promise, lowest: Verdict, room: Size?, month: Month) -> Outcome {
  proved require is_lowest_price(hotel, promise, lowest)
  claim result.verdict == on_month(hotel, promise, room, month)
  claim if is_unrecorded(hotel, promise.assertion) { result.verdict is :unconfirmed }
  claim if hides_a_charge(hotel, promise, room, month) { result.verdict is :contradicted }

  location = promise.location
  outcome = match promise.assertion {
    :offered(topic) => facts.offered(hotel, topic, location, room, month)
    :free(topic) => unless_missing(
      facts.free(hotel, topic, location, room, month),
      facts.offered(hotel, topic, location, room, month),
    )
    :charged(topic) => unless_missing(
      facts.free(hotel, topic, location, room, month).negated(),
      facts.offered(hotel, topic, location, room, month),
    )
    :costs(topic, price) => {
      here = facts.costs(hotel, topic, price, location, room, month)

      // A higher fee is no exception to "from $20" while another room or month may be that low.
      is_above_low_end = price.is_lowest
        and here.verdict is :contradicted
        and promise.season.months.has(month)
        and not facts.exceeds(hotel, topic, price, location, room, month)
      priced = match lowest {
        :confirmed if is_above_low_end => here.negated()
        :unconfirmed if is_above_low_end => verdicts.unconfirmed()
        else => here
      }

      unless_missing(priced, facts.offered(hotel, topic, location, room, month))
    }
    :no_mandatory_fees => facts.no_mandatory_fees(hotel, room, month)
    :beds(topic, at_least) => facts.beds(hotel, room, topic, at_least)
    :sleeps(at_least) => facts.sleeps(hotel, room, at_least)
    :either(features) => facts.either(hotel, features, location, room, month)
  }

  if promise.is_negated { outcome.negated() } else { outcome }
}

// A price also promises that the thing is there, though a fee record is enough to confirm that.
fn unless_missing(take priced: Outcome, take offered: Outcome) -> Outcome {
  if offered.verdict is :contradicted {
    verdicts.combine(:every_one, [priced, offered])
  } else {
    priced
  }
}

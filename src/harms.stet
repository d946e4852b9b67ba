// Proves that the rules never do what would hurt, such as calling a promise false for want of a
// record. `judge` is proved to give the verdict of `verdict_on`, so this holds for it too. The
// terms here are worded apart from the rules on purpose, so that a mistake in a rule isn't in both.

import ./months { Month }
import ./promise_rules { is_example, is_exception, verdict_on }
import ./promises { Feature, Place, Price, Promise }
import ./records { Fee, Hotel, RoomNames }

spec fn covers(hotel: Hotel, rooms: RoomNames?, room: Size?) -> Bool {
  listed = rooms else return true
  at = room else return false
  hotel.rooms.get(at) is some(record) and listed.has(record.name)
}

spec fn may_apply(hotel: Hotel, fee: Fee, room: Size?, month: Month) -> Bool {
  covers(hotel, fee.rooms, room) and not (fee.months is some(months) and not months.list.has(month))
}

spec fn differs(one: Text?, other: Text?) -> Bool {
  one is not none and other is not none and one != other
}

// A charge for each night does bear on the exact price of a stay.
spec fn is_for_another_period(fee: Fee, price: Price) -> Bool {
  differs(fee.period, price.period)
    and (fee.period != "night" or fee.amount == 0 or price.period != "stay" or price.is_lowest)
}

// No fee is for this room, month, location and period, and no amenity record gives cause for doubt.
spec fn is_unpriced(
  hotel: Hotel,
  promise: Promise,
  topic: Str,
  price: Price?,
  room: Size?,
  month: Month,
) -> Bool {
  (every fee in hotel.fees {
    fee.topic != topic
      or not may_apply(hotel, fee, room, month)
      or (fee.location is some(location) and location != promise.location)
      or (price is some(said) and is_for_another_period(fee, said))
  })
    and every amenity in hotel.amenities {
      amenity.topic != topic
        or not covers(hotel, amenity.rooms, room)
        or (amenity.available
          and amenity.location is :on_site
          and not (amenity.months is some(months) and not months.list.has(month)))
    }
}

spec fn is_unrecorded(hotel: Hotel, feature: Feature, room: Size?) -> Bool {
  match feature {
    :amenity(topic) => every amenity in hotel.amenities {
      amenity.topic != topic or not covers(hotel, amenity.rooms, room)
    }
    :beds(_, _) => not (room is some(at) and hotel.rooms.get(at)?.beds is not none)
    :unknown => true
  }
}

// This room has no record for this month, whatever the other rooms and months have.
spec fn lacks_a_record(hotel: Hotel, promise: Promise, room: Size?, month: Month) -> Bool {
  match promise.assertion {
    :offered(topic) => every amenity in hotel.amenities {
      amenity.topic != topic or not covers(hotel, amenity.rooms, room)
    }
    :free(topic) | :charged(topic) => is_unpriced(hotel, promise, topic, none, room, month)
    :costs(topic, price) => is_unpriced(hotel, promise, topic, price, room, month)
    :no_mandatory_fees => every fee in hotel.fees {
      not (fee.mandatory and may_apply(hotel, fee, room, month))
    }
    :beds(_, _) => not (room is some(at) and hotel.rooms.get(at)?.beds is not none)
    :sleeps(_) => not (room is some(at) and hotel.rooms.get(at)?.sleeps is not none)
    :either(features) => every feature in features { is_unrecorded(hotel, feature, room) }
  }
}

// It has no record for any month that the promise speaks of. "Summer only" speaks of them all.
spec fn is_blank_room(hotel: Hotel, promise: Promise, room: Size?) -> Bool {
  every month: Month {
    if promise.season.is_exclusive or promise.season.months.list.has(month) {
      lacks_a_record(hotel, promise, room, month)
    }
  }
}

spec fn is_blank(hotel: Hotel, promise: Promise, place: Place) -> Bool {
  place is :unlisted(_) or is_blank_room(hotel, promise, room_of(place))
}

// It has no record for one of the months promised.
spec fn has_a_gap(hotel: Hotel, promise: Promise, place: Place) -> Bool {
  place is :unlisted(_) or any month in promise.season.months.list {
    lacks_a_record(hotel, promise, room_of(place), month)
  }
}

spec fn room_of(place: Place) -> Size? {
  if place is :room(at) { at } else { none }
}

pub proof fn a_missing_record_decides_nothing(
  hotel: Hotel,
  promise: Promise,
  room: Size?,
  month: Month,
) {
  claim if lacks_a_record(hotel, promise, room, month) {
    promise_rules.on_month(hotel, promise, room, month) is :unconfirmed
  }
}

pub proof fn a_blank_room_decides_nothing(hotel: Hotel, promise: Promise, place: Place) {
  claim if is_blank(hotel, promise, place) {
    not is_example(hotel, promise, place) and not is_exception(hotel, promise, place)
  }

  claim if promise.season.quantifier is :every_one and has_a_gap(hotel, promise, place) {
    not is_example(hotel, promise, place)
  }

  prove every month: Month {
    if lacks_a_record(hotel, promise, room_of(place), month) {
      promise_rules.on_month(hotel, promise, room_of(place), month) is :unconfirmed
    }
  } by {
    a_missing_record_decides_nothing(hotel, promise, room_of(place), month)
  }
}

pub proof fn verdicts_rest_on_records(hotel: Hotel, promise: Promise) {
  // It's unconfirmed unless one of its rooms has a record for one of its months.
  claim if every place in promise.rooms.places { is_blank(hotel, promise, place) } {
    verdict_on(hotel, promise) is :unconfirmed
  }

  // One room or month with no record keeps an "all" from being confirmed.
  claim if promise.rooms.quantifier is :every_one
      and promise.season.quantifier is :every_one
      and any place in promise.rooms.places { has_a_gap(hotel, promise, place) } {
    verdict_on(hotel, promise) is not :confirmed
  }

  // One room with no record keeps a "some" from being contradicted.
  claim if promise.rooms.quantifier is :at_least_one
      and any place in promise.rooms.places { is_blank(hotel, promise, place) } {
    verdict_on(hotel, promise) is not :contradicted
  }

  prove every place in promise.rooms.places {
    (if is_blank(hotel, promise, place) {
      not is_example(hotel, promise, place) and not is_exception(hotel, promise, place)
    })
      and (if promise.season.quantifier is :every_one and has_a_gap(hotel, promise, place) {
        not is_example(hotel, promise, place)
      })
  } by {
    a_blank_room_decides_nothing(hotel, promise, place)
  }
}

// The fee is above what the promise says that a guest will pay.
spec fn is_a_surprise(hotel: Hotel, promise: Promise, fee: Fee) -> Bool {
  is_here = fee.location is none or fee.location == promise.location
  not promise.is_negated and match promise.assertion {
    :free(topic) => fee.topic == topic and is_here and fee.amount > 0
    :costs(topic, price) => fee.topic == topic
      and is_here
      and (if price.is_lowest { price.highest } else { price.amount }) is some(most)
      and fee.amount > most
      and not differs(fee.period, price.period)
      and not differs(hotel.currency_code, price.currency)
    :no_mandatory_fees => fee.mandatory and fee.amount > 0
    :offered(_) | :charged(_) | :beds(_, _) | :sleeps(_) | :either(_) => false
  }
}

// A hotel-wide fee is left out if the room has any of its own for the same thing that month.
spec fn surely_applies(hotel: Hotel, fee: Fee, room: Size?, month: Month) -> Bool {
  may_apply(hotel, fee, room, month)
    and (fee.rooms is not none or every own in hotel.fees {
      own.rooms is none or own.topic != fee.topic or not may_apply(hotel, own, room, month)
    })
}

spec fn overcharges(hotel: Hotel, promise: Promise, room: Size?, month: Month) -> Bool {
  pays_by_the_night(hotel, promise, room, month) or any fee in hotel.fees {
    is_a_surprise(hotel, promise, fee) and surely_applies(hotel, fee, room, month)
  }
}

spec fn overcharges_once(hotel: Hotel, promise: Promise, place: Place) -> Bool {
  place is not :unlisted(_) and any month in promise.season.months.list {
    overcharges(hotel, promise, room_of(place), month)
  }
}

spec fn always_overcharges(hotel: Hotel, promise: Promise, place: Place) -> Bool {
  every month in promise.season.months.list { overcharges(hotel, promise, room_of(place), month) }
}

pub proof fn an_overcharge_fails_its_month(
  hotel: Hotel,
  promise: Promise,
  room: Size?,
  month: Month,
) {
  claim if overcharges(hotel, promise, room, month) {
    promise_rules.on_month(hotel, promise, room, month) is :contradicted
  }
}

proof fn an_overcharged_room_is_no_example(hotel: Hotel, promise: Promise, place: Place) {
  claim if promise.season.quantifier is :every_one
      and not promise.has_condition
      and overcharges_once(hotel, promise, place) {
    is_exception(hotel, promise, place) and not is_example(hotel, promise, place)
  }

  claim if always_overcharges(hotel, promise, place) { not is_example(hotel, promise, place) }
}

pub proof fn no_overcharge_gets_past(hotel: Hotel, promise: Promise) {
  // One room that pays more for one month is enough, if it's promised of them all.
  claim if promise.rooms.quantifier is :every_one
      and promise.season.quantifier is :every_one
      and not promise.has_condition
      and any place in promise.rooms.places { overcharges_once(hotel, promise, place) } {
    verdict_on(hotel, promise) is :contradicted
  }

  // Even "some rooms" or "seasonal" isn't confirmed unless somebody pays no more than it says.
  claim if every place in promise.rooms.places { always_overcharges(hotel, promise, place) } {
    verdict_on(hotel, promise) is not :confirmed
  }

  claim if promise.has_loose_amount { verdict_on(hotel, promise) is not :confirmed }

  prove every place in promise.rooms.places {
    (if promise.season.quantifier is :every_one
        and not promise.has_condition
        and overcharges_once(hotel, promise, place) {
      is_exception(hotel, promise, place) and not is_example(hotel, promise, place)
    }) and (if always_overcharges(hotel, promise, place) { not is_example(hotel, promise, place) })
  } by {
    an_overcharged_room_is_no_example(hotel, promise, place)
  }
}

// A guest in this room pays for each night, and no fee is for the whole stay, or might be.
spec fn pays_by_the_night(hotel: Hotel, promise: Promise, room: Size?, month: Month) -> Bool {
  :costs(topic, price) = promise.assertion else return false
  not differs(hotel.currency_code, price.currency)
    and has_no_fee_per_stay(hotel, promise, room, month)
    and any fee in hotel.fees {
      fee.topic == topic
        and fee.period == "night"
        and fee.amount > 0
        and (fee.location is none or fee.location == promise.location)
        and surely_applies(hotel, fee, room, month)
    }
}

// It promises an exact price per stay, and all of this room's fees for it are for other periods.
spec fn has_no_fee_per_stay(hotel: Hotel, promise: Promise, room: Size?, month: Month) -> Bool {
  promise.assertion is :costs(topic, price)
    and not promise.is_negated
    and price.period == "stay"
    and not price.is_lowest
    and every fee in hotel.fees {
      fee.topic != topic or not may_apply(hotel, fee, room, month) or differs(fee.period, "stay")
    }
}

spec fn never_has_a_fee_per_stay(hotel: Hotel, promise: Promise, place: Place) -> Bool {
  every month in promise.season.months.list {
    has_no_fee_per_stay(hotel, promise, room_of(place), month)
  }
}

// No nightly fee confirms a price per stay, whatever its amount.
pub proof fn only_a_fee_per_stay_confirms_one(hotel: Hotel, promise: Promise) {
  claim if every place in promise.rooms.places { never_has_a_fee_per_stay(hotel, promise, place) } {
    verdict_on(hotel, promise) is not :confirmed
  }
}

// This room has a record of it, and none that gives it to the room.
spec fn surely_lacks(hotel: Hotel, feature: Feature, room: Size?) -> Bool {
  not is_unrecorded(hotel, feature, room) and match feature {
    :amenity(topic) => every amenity in hotel.amenities {
      if amenity.topic == topic and covers(hotel, amenity.rooms, room) {
        not amenity.available and amenity.location is :on_site
      }
    }
    :beds(kind, wanted) => room is some(at)
      and hotel.rooms.get(at)?.beds is some(listed)
      and listed.sum(beds => if kind is none or kind == beds.topic { Int(beds.count) } else { 0 })
        < wanted
    :unknown => false
  }
}

// What a plain promise of one thing or another offers, which has no "not", "only" or "nearby".
spec fn is_choice_of(promise: Promise, features: [Feature]) -> Bool {
  promise.assertion is :either(offered)
    and offered == features
    and not features.is_empty()
    and not promise.is_negated
    and not promise.season.is_exclusive
    and promise.location is :on_site
}

pub proof fn a_choice_fails_only_where_it_is_ruled_out(
  hotel: Hotel,
  promise: Promise,
  features: [Feature],
) {
  require is_choice_of(promise, features)

  // One room that has none of them is enough, if it's promised of them all.
  claim if promise.rooms.quantifier is :every_one
      and not promise.has_condition
      and not promise.season.months.list.is_empty()
      and any place in promise.rooms.places {
        place is not :unlisted(_)
          and every feature in features { surely_lacks(hotel, feature, room_of(place)) }
      } {
    verdict_on(hotel, promise) is :contradicted
  }

  // A room with no record of one of them is never an exception, whatever it lacks of the others.
  claim every place: Place {
    if any feature in features { is_unrecorded(hotel, feature, room_of(place)) } {
      not is_exception(hotel, promise, place)
    }
  }
}

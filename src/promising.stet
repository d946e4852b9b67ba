// Turns a mention and its qualifiers into the promise that they make.

import ./marks { Group, Mark }
import ./mentions { Mention }
import ./phrases { Role }
import ./promises { Assertion, Place, Promise, Rooms }
import ./records { Hotel }
import ./room_groups
import ./seasons

pub fn promise_of(mention: Mention, hotel: Hotel) -> Promise {
  (assertion, is_negated) = assertion_of(mention)

  // "Closed until June" doesn't say which months it's closed in.
  has_no_start = is_negated and mention.qualifiers.any(mark => mark.has_no_start())

  // "A crib on request" is still false if there's no crib at all, so it can be tested.
  is_hedged = mention.has(:condition)
  is_plain_offer = not promises.is_about_money(assertion) and not is_negated
  says_all = groups_of(mention).any(group => group.quantifier == :every_one)
  is_optional = is_plain_offer
    and ((is_hedged and not says_all) or mention.is_alternative or is_best_case(mention))

  Promise {
    assertion,
    is_negated,
    location: if says(mention, :nearby) and not says(mention, :on_site) {
      :nearby
    } else {
      :on_site
    },
    rooms: rooms_of(mention, hotel, is_optional),
    season: if has_no_start {
      promises.whole_year()
    } else {
      seasons.season_of(mention.qualifiers)
    },
    has_condition: mention.is_unclear
      or has_no_start
      or mention.qualifiers.any(mark => mark.is_of_some_rates())
      or has_vague_exception(mention)
      or (is_hedged and not is_plain_offer),
  }
}

fn says(mention: Mention, role: Role) -> Bool { mention.qualifiers.any(mark => mark.plays(role)) }

// "Suites sleep up to 6", or a king bed in no room in particular, needs only one such room.
fn is_best_case(mention: Mention) -> Bool {
  groups = groups_of(mention)
  match mention.subject.sense {
    :beds(_, _) => groups.is_empty()
    :sleeps(occupancy) =>
      groups.is_empty() or (occupancy.is_most and groups.all(group => group.quantifier is none))
    else => false
  }
}

fn groups_of(mention: Mention) -> List<Group> {
  mention.qualifiers.filter_map(mark => if mark.sense is :rooms(group) { group } else { none })
}

// A claim covers every room unless it says otherwise, or is only an option, as in "a bath or a
// balcony".
fn rooms_of(mention: Mention, hotel: Hotel, is_optional: Bool) -> Rooms {
  groups = groups_of(mention)
  named = groups.filter(group => not group.is_exception)

  var places = if named.is_empty() { promises.every_place(hotel.rooms.size) } else { List<Place>() }
  for group in named { places = room_groups.union(places, group.places) }
  places.retain(place => not groups.any(group => group.is_exception and group.places.has(place)))

  is_some = is_optional or named.any(group => group.quantifier == :at_least_one)
  Rooms { quantifier: if is_some { :at_least_one } else { :every_one }, places }
}

// If we can't tell which rooms are excepted, any room that fails might be one of them.
fn has_vague_exception(mention: Mention) -> Bool {
  groups_of(mention).any(group => {
    group.is_exception
      and (group.quantifier == :at_least_one or group.places.any(place => place is :unlisted(_)))
  })
}

// Returns what's asserted, and whether it's denied.
fn assertion_of(mention: Mention) -> (Assertion, Bool) {
  is_denied = mention.is_denied()
  match mention.subject.sense {
    :phrase(:amenity(topic, _) | :fee(topic)) =>
      cost_of(mention, topic) else (:offered(topic), is_denied)
    :phrase(:role(:no_mandatory_fees)) => (:no_mandatory_fees, false)
    :phrase(:without(topic)) => (:offered(topic), not is_denied)
    :beds(topic, count) => (:beds(topic, count), is_denied)
    :sleeps(occupancy) => (:sleeps(occupancy.guests), is_denied)
    :either(features) => (:either(features), is_denied)
    else => panic("only these marks are subjects")
  }
}

// Returns none if nothing is said of its cost, which is never so of a fee. Only `Mention.is_free`
// decides what's free, so that the passes which ask it agree with the promise.
fn cost_of(mention: Mention, topic: Str) -> (Assertion, Bool)? {
  if mention.is_free() { return (:free(topic), false) }

  // The "not" in "a tax of $2 is not included" isn't about the amount.
  speaks_of_free = mention.qualifiers.any(mark => mark.says_free() or mark.is_left_out())
  if mention.qualifiers.first_where(Mark.is_price)?.sense is some(:price(price)) {
    return (:costs(topic, price), mention.is_denied() and not speaks_of_free)
  }

  if speaks_of_free { return (:free(topic), true) }
  if mention.names_charge() { (:charged(topic), false) } else { none }
}

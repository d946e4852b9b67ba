// Puts promises into words, so that an editor can see how a sentence was understood.

import ./promises { Place, Promise, Rooms }
import ./records { Hotel }

pub fn promise_text(promise: Promise, hotel: Hotel) -> Text {
  var pieces: List<Text> = [assertion_text(promise)]
  if promise.location is :nearby { pieces.push("nearby") }
  if rooms_text(promise.rooms, hotel) is some(rooms) { pieces.push(rooms) }
  if promise.has_condition { pieces.push("with a condition or unclear wording") }
  pieces.join(", ")
}

fn assertion_text(promise: Promise) -> Text {
  not_if_negated = if promise.is_negated { "not " } else { "" }
  match promise.assertion {
    :offered(topic) => if promise.is_negated { "no {topic}" } else { "has {topic}" }
    :free(topic) => "{topic} is {not_if_negated}free"
    :charged(topic) => "{topic} is {not_if_negated}charged for"
    :costs(topic, price) => {
      from = if price.is_lowest { "from " } else { "" }
      per = if price.period is some(period) { " per {period}" } else { "" }
      "{topic} is {not_if_negated}{from}{price.amount} {price.currency}{per}"
    }
    :no_mandatory_fees => "no mandatory fees"
    :beds(topic, count) => {
      beds = count.with_noun(
        if topic is some(kind) { "{kind} bed" } else { "bed" },
        if topic is some(kind) { "{kind} beds" } else { "beds" },
      )
      if promise.is_negated { "doesn't have {beds}" } else { "has {beds}" }
    }
    :sleeps(count) => if promise.is_negated { "doesn't sleep {count}" } else { "sleeps {count}" }
  }
}

// Returns none for a promise about the whole hotel.
fn rooms_text(rooms: Rooms, hotel: Hotel) -> Text? {
  is_every_room = rooms.places == promises.every_place(hotel.rooms.size)
  if rooms.quantifier is :every_one or rooms.places.size == 1 and not is_every_room {
    if is_every_room { none } else { "in {places_text(rooms.places, hotel)}" }
  } else {
    if is_every_room { "in some rooms" } else { "in some of {places_text(rooms.places, hotel)}" }
  }
}

pub fn places_text(places: [Place], hotel: Hotel) -> Text {
  if places.is_empty() { return "no recorded room" }
  places.map(place => place_text(place, hotel)).join(" / ")
}

pub fn place_text(place: Place, hotel: Hotel) -> Text {
  match place {
    :room(at) => hotel.rooms[at].name
    :any_room => "any room"
    :unlisted(name) => "\"{name}\" (no such room in the records)"
  }
}

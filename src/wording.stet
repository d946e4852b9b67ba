// Puts promises and records into words, so that an editor can compare them.

import ./promises { Feature, Place, Promise, Rooms, Season }
import ./records { Amenity, Fee, Hotel, Location, Room, RoomNames }
import ./verdicts { Source }

pub fn promise_text(promise: Promise, hotel: Hotel) -> Text {
  var pieces: List<Text> = [assertion_text(promise)]
  if promise.location is :nearby { pieces.push("nearby") }
  if rooms_text(promise.rooms, hotel) is some(rooms) { pieces.push(rooms) }
  if season_text(promise.season) is some(season) { pieces.push(season) }
  if promise.has_condition { pieces.push("with a condition or unclear wording") }
  if promise.has_loose_amount { pieces.push("beside an amount that may be its own") }
  pieces.join(", ")
}

fn assertion_text(promise: Promise) -> Text {
  not_if_negated = if promise.is_negated { "not " } else { "" }
  match promise.assertion {
    :offered(topic) => if promise.is_negated { "no {topic}" } else { "has {topic}" }
    :free(topic) => if promise.is_negated { "{topic} not free" } else { "no charge for {topic}" }
    :charged(topic) => "{not_if_negated}a charge for {topic}"
    :costs(topic, price) => {
      at = if price.is_lowest { "from" } else { "at" }
      per = if price.period is some(period) { " per {period}" } else { "" }
      top = if price.highest is some(highest) { " to {highest}" } else { "" }
      "{topic} {not_if_negated}{at} {price.amount}{top} {price.currency}{per}"
    }
    :no_mandatory_fees => "no mandatory fees"
    :beds(topic, count) => {
      beds = beds_text(topic, count)
      if promise.is_negated { "doesn't have {beds}" } else { "has {beds}" }
    }
    :sleeps(count) => if promise.is_negated { "doesn't sleep {count}" } else { "sleeps {count}" }
    :either(features) => {
      var choice = features.filter_map(feature_text).join(" or ")
      if features.has(:unknown) { choice += " or something else" }
      if promise.is_negated { "doesn't have {choice}" } else { "has {choice}" }
    }
  }
}

fn beds_text(topic: Text?, count: Int) -> Text {
  bed = if topic is some(kind) { "{kind} bed" } else { "bed" }
  count.with_noun(bed, "{bed}s")
}

fn feature_text(feature: Feature) -> Text? {
  match feature {
    :amenity(topic) => topic
    :beds(topic, count) => beds_text(topic, count)
    :unknown => none
  }
}

// Returns none for the whole year.
fn season_text(season: Season) -> Text? {
  if season.months.list.is_empty() { return "in no month" }
  if season.quantifier is :at_least_one {
    return if season.months.is_all_year() { "in some months" } else { "in some of {season.months}" }
  }

  if season.months.is_all_year() { return none }
  "in {season.months}{if season.is_exclusive { " only" } else { "" }}"
}

// Returns none for a promise about the whole hotel.
fn rooms_text(rooms: Rooms, hotel: Hotel) -> Text? {
  is_every_room = rooms.places == promises.every_place(hotel.rooms.size)
  if rooms.quantifier is :every_one or rooms.places.size == 1 and not is_every_room {
    if is_every_room { none } else { "in {places_text(rooms.places, hotel)}" }
  } else {
    if is_every_room { "in some rooms" } else { "in some of {places_text(rooms.places, hotel)}" }
  }
}

pub fn places_text(places: [Place], hotel: Hotel) -> Text {
  if places.is_empty() { return "no recorded room" }
  places.map(place => place_text(place, hotel)).join(" / ")
}

pub fn place_text(place: Place, hotel: Hotel) -> Text {
  match place {
    :room(at) => hotel.rooms[at].name
    :any_room => "any room"
    :unlisted(name) => "\"{name}\" (no such room in the records)"
  }
}

pub fn source_path(source: Source) -> Text {
  match source {
    :amenity(at) => "amenities[{at}]"
    :fee(at) => "fees[{at}]"
    :room(at) => "rooms[{at}]"
  }
}

pub fn record_text(source: Source, hotel: Hotel) -> Text {
  match source {
    :amenity(at) => amenity_text(hotel.amenities[at])
    :fee(at) => fee_text(hotel.fees[at], hotel.currency)
    :room(at) => room_text(hotel.rooms[at])
  }
}

pub fn amenity_text(amenity: Amenity) -> Text {
  var text = "{amenity.name}: "
  text += if amenity.available { "available" } else { "not available" }
  if amenity.location is :nearby { text += " nearby" }
  if amenity.months is some(months) { text += ", {months} only" }
  text + names_text(amenity.rooms)
}

pub fn fee_text(fee: Fee, currency: Text?) -> Text {
  var text = "{fee.name}: {fee.amount}"
  if currency is some(name) { text += " {name}" }
  if fee.per is some(per) { text += " per {per}" }
  if fee.mandatory { text += ", mandatory" }
  if fee.location is some(location) { text += ", {location_text(location)}" }
  if fee.months is some(months) { text += ", in {months}" }
  text + names_text(fee.rooms)
}

pub fn room_text(room: Room) -> Text {
  var pieces = List<Text>()
  if room.sleeps is some(limit) { pieces.push("sleeps {limit}") }
  if room.beds is some(listed) {
    if listed.is_empty() { pieces.push("no beds") }
    for beds in listed { pieces.push("{beds.count} × {beds.kind}") }
  }

  "{room.name}: {pieces.join(", ")}"
}

table location_text(location: Location) -> Str {
  :on_site => "on site"
  :nearby  => "nearby"
}

fn names_text(rooms: RoomNames?) -> Text {
  if rooms is some(names) { ", for {names.join(" / ")}" } else { "" }
}

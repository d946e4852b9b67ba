// Marks a sentence's words, and then runs the passes that rewrite those marks. Each pass sees only
// what the ones before it left, so the comments here say which has to come before which.

import ./asides
import ./capacities
import ./denials
import ./distances
import ./former_prices
import ./hours
import ./marks { Group, Mark }
import ./phrases { PhraseList }
import ./prices
import ./rates
import ./records { Hotel }
import ./room_groups
import ./room_names { RoomIndex }
import ./room_prices
import ./seasons
import ./tables
import ./unknown_rooms
import ./words { Token }

// What the words of one hotel's description are looked up in.
pub data Marker { hotel: read Hotel, list: read PhraseList, rooms: RoomIndex }

pub fn Marker.new(hotel: Hotel, list: PhraseList) -> Marker {
  Marker { hotel, list, rooms: RoomIndex(hotel, list) }
}

// `latest_rooms` and `latest_rates` are what "it" or "they" would mean, and are kept up to date.
pub fn Marker.marks_of(
  self,
  tokens: [Token],
  edit latest_rooms: Group?,
  edit latest_rates: rates.Subject?,
) -> List<Mark> {
  var found = marks.find(tokens, @list, @rooms.phrases)
  @join_measures(edit found, tokens)
  @settle_costs(edit found, tokens, edit latest_rates)
  @group_rooms(edit found, tokens, edit latest_rooms)

  // This comes after the rates, since "no extra cost" is a word for free beside what they include,
  // but not beside what they leave out.
  denials.settle(edit found, tokens)
  found
}

// Makes one mark of each price, distance, time of year and count of beds or guests. This comes
// first, since the later passes look for those marks, and not for their words.
fn Marker.join_measures(self, edit found: List<Mark>, tokens: [Token]) {
  // Words with two senses are settled before anything is built on them, so that the "fall" of "fall
  // asleep" is never joined into a season, and "closed" is a denial or a filler from here on.
  seasons.settle_verbs(edit found, tokens, @list)
  hours.settle(edit found, tokens)

  // A table's cell is a cost only once its price is one mark.
  found = prices.join(found, tokens, @dollar())
  tables.join_cells(edit found, tokens, @list)

  // Beds and guests come last, so that they can't take the number of a price or a distance.
  found = distances.join(found, tokens)
  found = seasons.join(found, tokens, @hotel, @list)
  found = capacities.join(found, tokens, @list)
}

// Works out which prices still hold, and what rooms and rates include. This comes before rooms are
// grouped, since it looks for their nouns, and takes the "some" of "some room rates" for itself.
fn Marker.settle_costs(
  self,
  edit found: List<Mark>,
  tokens: [Token],
  edit latest_rates: rates.Subject?,
) {
  former_prices.remove(edit found, tokens, @list)

  // The rates take the "including" of "rates from $99 including" for a verb only once it's marked.
  found = room_prices.mark_including(found, tokens, @list)
  found = rates.mark(found, tokens, @list, edit latest_rates)
}

// Makes one mark of each group of rooms, and puts it where its claims will find it.
fn Marker.group_rooms(self, edit found: List<Mark>, tokens: [Token], edit latest_rooms: Group?) {
  // A group starts from a noun for rooms, so the nouns that the phrase list lacks are marked first.
  unknown_rooms.mark_nouns(edit found, tokens, @list)
  unknown_rooms.mark_the_rest(edit found, tokens, @list)
  found = room_groups.join(found, tokens, @list, @rooms, edit latest_rooms)

  // These copy or narrow the finished groups.
  asides.repeat_subjects(edit found, tokens, @list, edit latest_rooms)
  room_prices.narrow_room_rates(edit found, tokens, @list)
  room_prices.repeat_rooms(edit found)
}

// The records' currency, if it's a kind of dollar.
fn Marker.dollar(self) -> Text? {
  code = try @hotel.currency_code
  if @list.is_dollar(code) { code } else { none }
}

// Matches the records' names to the phrase list, so that a record of "Wi-Fi" answers for
// "internet".

import ./months { Months }
import ./phrases { PhraseList }
import ./records { Hotel }
import ./words

// Fills in the hotel's topics, and returns the names that the list doesn't know.
pub fn assign(edit hotel: Hotel, list: PhraseList) -> List<Text> {
  var unknown = Set<Text>()
  for edit amenity in hotel.amenities { amenity.topic = topic_of(amenity.name, list, edit unknown) }

  for edit fee in hotel.fees {
    fee.topic = topic_of(fee.name, list, edit unknown)
    if fee.per is some(per) { fee.period = period_of(per, list) }
  }

  for edit room in hotel.rooms {
    if edit room.beds is some(listed) {
      for edit beds in listed { beds.topic = bed_topic_of(beds.kind, list, edit unknown) }
    }
  }

  var seasons = Map<Text, Months>()
  for name, months in hotel.seasons {
    if list.meaning_of(name) is some(:season(known, _)) {
      seasons[known] = months
    } else {
      unknown.add(name)
    }
  }

  hotel.seasons = seasons
  if hotel.currency is some(name) {
    hotel.currency_code = if list.meaning_of(name) is some(:currency(code)) {
      code
    } else {
      name.upper_ascii()
    }
  }

  unknown.keys()
}

fn topic_of(name: Str, list: PhraseList, edit unknown: Set<Text>) -> Text {
  meaning = list.meaning_of(name) else list.meaning_of(without_charge(name, list))
  if meaning is some(:amenity(topic, _) | :fee(topic)) { return topic }
  if not list.has_topic(name.lower_ascii()) { unknown.add(name) }
  name.lower_ascii()
}

// Takes the last word off "parking fee" or "parking charges".
fn without_charge(name: Str, list: PhraseList) -> Text {
  tokens = words.tokens(name)
  last = tokens.last() else return name
  is_charge = last.key == "fee" or list.meaning_of(last.key) == :role(:charged)
  if is_charge and tokens.get(tokens.size - 2) is some(before) { name[..before.end] } else { name }
}

// Finds the night in "night", "nightly" or "person per night".
fn period_of(per: Str, list: PhraseList) -> Text? {
  tokens = words.tokens("per {per}")
  for at in 0..tokens.size {
    if list.longest(tokens[at..])?.meaning is some(:period(period)) { return period }
  }

  none
}

fn bed_topic_of(kind: Str, list: PhraseList, edit unknown: Set<Text>) -> Text {
  meaning = list.meaning_of("{kind} bed") else list.meaning_of(kind)
  if meaning is some(:bed(topic)) { return topic }
  if not list.has_topic(kind.lower_ascii()) { unknown.add(kind) }
  kind.lower_ascii()
}

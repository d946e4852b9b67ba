// Finds the rooms that a description means by "Deluxe rooms" or "the Attic".

import ./marks
import ./phrases { PhraseList }
import ./promises { Place }
import ./records { Hotel }
import ./words { Token }

pub type RoomIndex {
  // The rooms' whole names, as phrases.
  pub readonly phrases: PhraseList,
  words_of_rooms: List<List<Text>>,
}

pub fn RoomIndex.new(hotel: Hotel, list: PhraseList) -> RoomIndex {
  var names = phrases.empty(), words_of_rooms = List<List<Text>>()
  for room in hotel.rooms {
    tokens = words.tokens(room.name)
    names.add_room_name(without_article(tokens, list))
    words_of_rooms.push(telling_words(tokens, list))
  }

  RoomIndex { phrases: names, words_of_rooms }
}

pub fn without_article(name: [Token], list: PhraseList) -> List<Token> {
  has_article = name.size > 1 and list.longest(name[..1])?.meaning == :role(:article)
  copy name[if has_article { 1 } else { 0 }..]
}

// The words that tell one room from another, so not "the" or "room". Plurals lose their s.
pub fn telling_words(tokens: [Token], list: PhraseList) -> List<Text> {
  var found = List<Text>()
  for mark in marks.find(tokens, list, phrases.empty()) {
    // not "Unit A"
    is_article = mark.plays(:article) and (mark.first == 0 or mark.end < tokens.size)
    if mark.sense is :phrase(:room_kind(kind)) {
      found.push(kind)
    } else if not mark.plays(:room) and not is_article and mark.sense is not :hotel_name {
      for token in tokens[mark.first..mark.end] { found.push(token.key.trim_suffix("s")) }
    }
  }

  found
}

pub fn RoomIndex.any_has(self, wanted: [Text]) -> Bool {
  not wanted.is_empty() and @words_of_rooms.any(name => has_all(name, wanted))
}

// Returns the rooms whose names have all of these words. "The Deluxe Room" is just the room of that
// name, if there is one, while "Deluxe rooms" takes in the Deluxe King too.
pub fn RoomIndex.select(self, wanted: [Text], is_plural: Bool) -> List<Place> {
  if wanted.is_empty() { return promises.every_place(@words_of_rooms.size) }

  var matching = List<Place>(), exact = List<Place>()
  for at, name in @words_of_rooms {
    if not has_all(name, wanted) { continue }
    matching.push(:room(at))
    if has_all(wanted, name) { exact.push(:room(at)) }
  }

  if is_plural or exact.is_empty() { matching } else { exact }
}

// Returns the rooms whose names have all of these words, and a number from `low` to `high`.
pub fn RoomIndex.numbered(self, wanted: [Text], low: u32, high: u32) -> List<Place> {
  var found = List<Place>()
  for at, name in @words_of_rooms {
    has_number = name.any(word => word.to_int() is some(number) and low <= number <= high)
    if has_number and has_all(name, wanted) { found.push(:room(at)) }
  }

  found
}

fn has_all(name: [Text], wanted: [Text]) -> Bool { wanted.all(word => name.has(word)) }

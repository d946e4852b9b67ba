// Makes the hotel's name one token, before anything else is read, so that its words, its
// punctuation and its length can't change what a description is taken to say.

import unicode
import ./phrases { PhraseList }
import ./records { Hotel }
import ./room_names
import ./words { Token }

type HotelName { text: Str, tokens: List<Token> }

// Splits the description into tokens.
pub fn tokens(description: Str, hotel: Hotel, list: PhraseList) -> List<Token> {
  var name = HotelName { text: hotel.name, tokens: words.tokens(hotel.name) }
  var the: Text = "The"
  if name.tokens is [first, _, ..] and first.key == "the" {
    the = spelling(hotel.name, name.tokens.remove(0))
  }

  rooms = name.rooms_named_after(hotel, list)
  all = words.tokens(description)
  var joined = List<Token>(), at = 0
  while at < all.size {
    room = rooms.longest(all[at..])
    if room is not none or not name.starts(all[at..], description) {
      end = at + (room?.size else 1)
      joined.extend(all[at..end])
      at = end
      continue
    }

    // A "The" before it is part of it, whether or not the records have one.
    var first = all[at]
    while joined.last() is some(before)
        and (spelling(description, before) == the or spelling(description, before) == "The")
        and is_in_paragraph(description, before, first) {
      first = joined.remove(joined.size - 1)
    }

    at += name.tokens.size
    end = all[at - 1].end
    key = unicode.lower(description[first.start..end]).words().list().join(" ")
    joined.push(Token { ..first, kind: :hotel_name, key, end, is_capitalized: true })
  }

  joined
}

// Says whether these tokens start with the name, or with its possessive.
fn HotelName.starts(self, rest: [Token], description: Str) -> Bool {
  0 < @tokens.size <= rest.size and every at, wanted in @tokens {
    rest[at].key.starts_with(wanted.key)
      and is_form_of(spelling(description, rest[at]), spelling(@text, wanted))
      and (at == 0
        or (rest[at].is_joined == wanted.is_joined
          and is_in_paragraph(description, rest[at - 1], rest[at])))
  }
}

// The rooms whose names contain the hotel's, as phrases.
fn HotelName.rooms_named_after(self, hotel: Hotel, list: PhraseList) -> PhraseList {
  var rooms = phrases.empty()
  for room in hotel.rooms {
    whole = words.tokens(room.name)
    has_name = any start in 0..=whole.size - @tokens.size {
      every at, wanted in @tokens { is_form_of(whole[start + at].key, wanted.key) }
    }

    if has_name {
      rooms.add_room_name(whole)
      rooms.add_room_name(room_names.without_article(whole, list))
    }
  }

  rooms
}

fn is_form_of(word: Str, wanted: Str) -> Bool { word.strip_prefix(wanted) is some("" | "'s") }

fn spelling(text: Str, token: Token) -> Text {
  unicode.nfc(text[token.start..token.end]).replace("’", "'")
}

fn is_in_paragraph(text: Str, before: Token, next: Token) -> Bool {
  text[before.end..next.start].count("\n") <= 1
}

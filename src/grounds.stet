// Says which finding an acceptance is for, and what it rests on. Neither depends on where the
// sentence stands or on the order of the records.

import unicode
import ./findings { Finding }
import ./promises { Assertion, Place, Promise, Rooms }
import ./records { Fee, Hotel, RoomNames }
import ./verdicts { Source, Verdict }
import ./wording

// If any of this changes, it's a new finding.
pub data Identity { sentence: Text, words: Text, read_as: Text }

// If any of this changes, the acceptance lapses. Each list is sorted.
pub data Grounds {
  verdict: Verdict,
  rooms: List<Text>,
  records: List<Text>,
  charges: Charges? = none,  // only for a finding about money
}

// The fees for the same thing, whether or not the finding cites them.
pub data Charges { currency: Text?, fees: List<Text> }

pub fn identity_of(finding: Finding, hotel: Hotel) -> Identity {
  promise = finding.promise
  rooms = Rooms { ..promise.rooms, places: in_order(promise.rooms.places, hotel) }
  Identity {
    sentence: unicode.words(finding.sentence.text).join(" "),
    words: unicode.words(finding.words.text).join(" "),
    read_as: wording.promise_text(Promise { ..promise, rooms }, hotel),
  }
}

// Two findings are the same if their keys are equal. A key is too cramped to be worth saving.
pub fn Identity.key(self) -> Identity {
  Identity { sentence: squeezed(@sentence), words: squeezed(@words), read_as: @read_as }
}

pub fn key_of(finding: Finding, hotel: Hotel) -> Identity { identity_of(finding, hotel).key() }

// Keeps a space only where two words or numbers would otherwise run together.
fn squeezed(text: Str) -> Text {
  var kept = "", is_after_word = false, is_after_space = false
  for char in text.chars {
    if not char.is_space() {
      is_word = char.is_digit() or unicode.is_letter(char)
      if is_word and is_after_word and is_after_space { kept.push(' ') }
      kept.push_char(char)
      is_after_word = is_word
    }

    is_after_space = char.is_space()
  }

  kept
}

pub fn grounds_of(finding: Finding, hotel: Hotel) -> Grounds {
  claim result.verdict == finding.verdict
  claim if finding.is_about_money {
    result.charges is some(charges) and are_charges_for(charges, finding.promise.assertion, hotel)
  }

  places = finding.judgment.places
  Grounds {
    verdict: finding.verdict,
    rooms: if is_every_place(places, hotel) { [] } else { finding.rooms.sorted() },
    records: finding.judgment.outcome.evidence.map(source => record_text(source, hotel)).sorted(),
    charges: if finding.is_about_money {
      charges_for(finding.promise.assertion, hotel)
    } else {
      none
    },
  }
}

spec fn bears_on(fee: Fee, assertion: Assertion) -> Bool {
  (assertion is :no_mandatory_fees and fee.mandatory)
    or (assertion is :free(topic) | :charged(topic) | :costs(topic, _) and fee.topic == topic)
}

// They have the hotel's currency, every fee for the same thing and no other.
pub spec fn are_charges_for(charges: Charges, assertion: Assertion, hotel: Hotel) -> Bool {
  charges.currency == hotel.currency
    and charges.fees.size == hotel.fees.count(fee => bears_on(fee, assertion))
    and (every fee in hotel.fees {
      if bears_on(fee, assertion) { charges.fees.has(fee_text(fee, hotel)) }
    })
    and every text in charges.fees {
      any fee in hotel.fees { bears_on(fee, assertion) and text == fee_text(fee, hotel) }
    }
}

fn charges_for(assertion: Assertion, hotel: Hotel) -> Charges {
  claim are_charges_for(result, assertion, hotel)

  fees = hotel.fees.filter(fee => match assertion {
    :free(topic) | :charged(topic) | :costs(topic, _) => fee.topic == topic
    :no_mandatory_fees => fee.mandatory
    :offered(_) | :beds(_, _) | :sleeps(_) | :either(_) => false
  })

  Charges { currency: hotel.currency, fees: fees.map(fee => fee_text(fee, hotel)).sorted() }
}

// A promise has no place twice, so it's enough to count them.
fn is_every_place(places: [Place], hotel: Hotel) -> Bool {
  places.size == max(hotel.rooms.size, 1) and places.all(place => place is not :unlisted(_))
}

fn in_order(places: [Place], hotel: Hotel) -> List<Place> {
  if is_every_place(places, hotel) { return promises.every_place(hotel.rooms.size) }
  places.sorted_by(place => wording.place_text(place, hotel))
}

// What the record says, with its rooms or beds sorted.
fn record_text(source: Source, hotel: Hotel) -> Text {
  match source {
    :amenity(at) => {
      amenity = hotel.amenities[at]
      wording.amenity_text(records.Amenity { ..amenity, rooms: sorted_names(amenity.rooms) })
    }
    :fee(at) => fee_text(hotel.fees[at], hotel)
    :room(at) => {
      room = hotel.rooms[at]
      beds = room.beds.map(listed => listed.sorted_by(beds => (beds.kind[..], beds.count)))
      wording.room_text(records.Room { ..room, beds })
    }
  }
}

fn fee_text(fee: Fee, hotel: Hotel) -> Text {
  wording.fee_text(Fee { ..fee, rooms: sorted_names(fee.rooms) }, hotel.currency)
}

fn sorted_names(rooms: RoomNames?) -> RoomNames? { (try rooms).sorted() }

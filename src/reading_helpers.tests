// Helpers for the tests that look at how a description is read, with no records to judge it by.

import ./months
import ./phrases { PhraseList }
import ./promises { Promise }
import ./reading
import ./records { Hotel, Room }
import ./wording

pub const built_in_list: PhraseList = phrases.parse(phrases.built_in) catch _ {
  panic("the built-in list has a mistake")
}

pub const unclear = "with a condition or unclear wording"
pub const suites = "Family Suite / Spa Suite"
pub const all_but_attic = "Standard Double / Deluxe King / Deluxe Twin / {suites}"

// The hotel that a description is about, unless a test gives its own.
pub fn inn() -> Hotel {
  names = [
    "Standard Double", "Deluxe King", "Deluxe Twin", "Family Suite", "Spa Suite", "The Attic",
  ]
  Hotel {
    name: "Inn",
    seasons: Map.of_pairs([("spring", months.span(4, 5))]),
    rooms: names[..].map(name => Room { name }),
  }
}

data Claim { promise: Promise, read_as: Text, words: Text }

// The helpers below each show one side of these.
fn claims_in(description: Str, hotel: Hotel) -> List<Claim> {
  reading.read(description, hotel, built_in_list).map(statement => Claim {
    promise: statement.promise,
    read_as: wording.promise_text(statement.promise, hotel),
    words: description[statement.words.start..statement.words.end],
  })
}

pub fn promises_in(description: Str, hotel: Hotel = inn()) -> List<Promise> {
  claims_in(description, hotel).map(it => it.promise)
}

// How each claim is read, with semicolons between them.
pub fn understood(description: Str, hotel: Hotel = inn()) -> Text {
  claims_in(description, hotel).map(it => it.read_as).join("; ")
}

// Each claim's quoted words, with bars between them.
pub fn quoted(description: Str) -> Text {
  claims_in(description, inn()).map(it => it.words).join("|")
}

// How each claim is read, and then its quoted words.
pub fn understood_and_quoted(description: Str, hotel: Hotel = inn()) -> List<Text> {
  claims_in(description, hotel).map(it => "{it.read_as}: {it.words}")
}

// This is for a loop, since a failure shows the description.
pub fn expect_understood(description: Str, expected: Str) {
  expect "{description} = {understood(description)}" == "{description} = {expected}"
}

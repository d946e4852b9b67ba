// Helpers for the tests that read and judge a description without running the whole program.

import ./findings { Finding, Listing }
import ./months
import ./phrases { PhraseList }
import ./promises { Promise }
import ./quotes { Quote }
import ./reading
import ./records { Hotel, Room }
import ./topics
import ./verdicts { Verdict }
import ./wording

pub const built_in_list: PhraseList = phrases.parse(phrases.built_in) catch _ {
  panic("the built-in list has a mistake")
}

pub const unclear = "with a condition or unclear wording"
pub const suites = "Family Suite / Spa Suite"
pub const all_but_attic = "Standard Double / Deluxe King / Deluxe Twin / {suites}"

// The hotel that a description is about, unless a test gives its own.
pub fn inn() -> Hotel {
  names = [
    "Standard Double", "Deluxe King", "Deluxe Twin", "Family Suite", "Spa Suite", "The Attic",
  ]
  Hotel {
    name: "Inn",
    seasons: Map.of_pairs([("spring", months.span(4, 5))]),
    rooms: names[..].map(name => Room { name }),
  }
}

data Claim { promise: Promise, read_as: Text, words: Text }

// The helpers below each show one side of these.
fn claims_in(description: Str, hotel: Hotel) -> List<Claim> {
  reading.read(description, hotel, built_in_list).map(statement => Claim {
    promise: statement.promise,
    read_as: wording.promise_text(statement.promise, hotel),
    words: description[statement.words.start..statement.words.end],
  })
}

pub fn promises_in(description: Str, hotel: Hotel = inn()) -> List<Promise> {
  claims_in(description, hotel).map(it => it.promise)
}

// How each claim is read, with semicolons between them.
pub fn understood(description: Str, hotel: Hotel = inn()) -> Text {
  claims_in(description, hotel).map(it => it.read_as).join("; ")
}

// Each claim's quoted words, with bars between them.
pub fn quoted(description: Str) -> Text {
  claims_in(description, inn()).map(it => it.words).join("|")
}

// How each claim is read, and then its quoted words.
pub fn understood_and_quoted(description: Str, hotel: Hotel = inn()) -> List<Text> {
  claims_in(description, hotel).map(it => "{it.read_as}: {it.words}")
}

// This is for a loop, since a failure shows the description.
pub fn expect_understood(description: Str, expected: Str) {
  expect "{description} = {understood(description)}" == "{description} = {expected}"
}

// Judges a description by these records, once their names are matched to the phrase list.
pub fn findings_at(take hotel: Hotel, description: Str) -> List<Finding> {
  _ = topics.assign(edit hotel, built_in_list)
  findings.check(Listing { file: "inn.txt", description, hotel }, built_in_list)
}

// The verdicts on claims about money, where only the suite is spared the fees.
pub fn money_verdicts(description: Str) -> List<Verdict> {
  hotel = records.read(`
    {
      "name": "Inn",
      "fees": [
        {"name": "breakfast", "amount": 15},
        {"name": "breakfast", "amount": 0, "rooms": ["Family Suite"]},
        {"name": "resort fee", "amount": 30},
        {"name": "resort fee", "amount": 0, "rooms": ["Family Suite"]}
      ],
      "rooms": [{"name": "Family Suite"}, {"name": "Twin"}]
    }
    `)

  findings_at(hotel, description)
    .filter(finding => finding.is_about_money)
    .map(finding => finding.verdict)
}

// It's unconfirmed if nothing says whether it holds.
pub fn verdict_if(holds: Bool?) -> Verdict {
  if holds is none { :unconfirmed } else if holds == true { :confirmed } else { :contradicted }
}

// There are few amounts, so that drawn ones often match.
pub type Dollars = Int where 1 <= it <= 4

// Words and signs to jumble, which between them set off most of the rules.
pub const pieces: List<Text> = [
  "no", "not", "all", "some", "of them", "rooms", "room", "suite", "A", "B", "Garden", "except",
  "but", "which", "and", "or", "with", ",", ";", ":", "(", ".", "?", "-", "\n", "\r\n\r\n", "It",
  "is", "are", "have", "in", "the", "TV", "parking", "resort fee", "no hidden fees", "free", "fee",
  "from", "$", "4", "4294967295", "99999999999999999999", "per night", "nearby", "summer", "May",
  "all year", "to", "between", "only", "otherwise", "weekends", "sleeps", "up to", "guests",
  "king bed", "beds", "café", "include", "do", "units", "chalets", "closes", "pm", "22:00", "noon",
  "m", "within", "of", ")", "we", "the hotel", "offers", "rates", "stay", "stays", "they",
  "included", "including", "inclusive of", "|", "for", "nights", "weekly", "per stay", "A$", "AUD",
  "king", "fall", "until", "gluten", "was", "now", "worth", "waived", "$4", "isn't", "closed",
  "extra", "throughout", "rest", "such as", "too", "hotel's", "there",
]

pub type Piece = Int where 0 <= it < pieces.size

// Walks to the position by characters, as a person would.
pub fn is_found_at_its_position(quote: Quote, description: Str) -> Bool {
  from_line = description.split_inclusive('\n')[quote.line - 1..].join("")
  from_line[from_line.first_chars(quote.column - 1).size..].starts_with(quote.text)
}

// Joins the marks that count beds or guests, such as "two queen beds" or "sleeps up to 4", into
// one.

import ./marks { Mark, Occupancy }
import ./phrases { PhraseList }
import ./words { Token }

pub fn join(marks: [Mark], tokens: [Token], list: PhraseList) -> List<Mark> {
  var joined = List<Mark>(), at = 0
  while at < marks.size {
    (sense, size) = beds_at(marks[at..], tokens, joined)
      else occupancy_at(marks[at..], tokens, joined, list)
      else (marks[at].sense, 1)
    joined.push(Mark { sense, first: marks[at].first, end: marks[at + size - 1].end })
    at += size
  }

  joined
}

// Returns the beds that `rest` starts with, and how many marks they take. A bed with neither a kind
// nor a count is no claim.
fn beds_at(rest: [Mark], tokens: [Token], before: [Mark]) -> (marks.Sense, Int)? {
  if rest[0].sense is :phrase(:bed(topic)) { return (:beds(topic, 1), 1) }

  count = try rest[0].count(tokens)
  var at = 1 + try rest[1..].find_where(
    mark => not is_filler_but_no_count(mark, tokens) and tokens[mark.first].key != "x"
  )

  is_room_number = before.last()?.is_room_noun() == true
  if count <= most_beds and not is_room_number and not tokens[rest[1].first].is_joined {
    at += adjectives_size(rest[at..], tokens) else 0
  }

  match rest[at].sense {
    :phrase(:bed(topic)) => (:beds(topic, count), at + 1)
    :phrase(:role(:any_bed)) => (:beds(none, count), at + 1)
    else => none
  }
}

// Before an unknown word, a higher number is likely a measure, as in "180 centimetre king beds".
const most_beds = 12

// Counts the marks of the "big, comfy" before plural beds. In "2 desks, king beds" or "6 ft king
// beds", the number is about something else.
fn adjectives_size(rest: [Mark], tokens: [Token]) -> Int? {
  size = try rest.find_where(mark => {
    key = tokens[mark.first].key
    is_adjective = mark.sense is :unknown and key.size > 2 and not key.ends_with("s")
    not is_adjective and not is_filler_but_no_count(mark, tokens) and mark.sense is not :comma
  })

  is_run = size > 0
    and rest[0].sense is not :comma
    and rest[size - 1].sense is not :comma
    and rest[size].looks_plural(tokens)
  if is_run { size } else { none }
}

// A number in digits is marked as a filler too.
fn is_filler_but_no_count(mark: Mark, tokens: [Token]) -> Bool {
  mark.plays(:filler) and mark.count(tokens) is none
}

// Reads "sleeps 4", "up to 4 guests" or "accommodates 2 adults and 2 children".
fn occupancy_at(
  rest: [Mark],
  tokens: [Token],
  before: [Mark],
  list: PhraseList,
) -> (marks.Sense, Int)? {
  has_verb = rest[0].plays(:sleeps)
  if not has_verb and not rest[0].plays(:up_to) and rest[0].count(tokens) is none { return none }

  var at = try rest.find_where(mark => {
    not (mark.plays(:sleeps)
      or mark.plays(:up_to)
      or mark.plays(:singular_be)
      or mark.class() is :preposition
      or is_filler_but_no_count(mark, tokens))
  })

  is_most = rest[..at].any(mark => mark.plays(:up_to))
  var guests = try rest[at].count(tokens), is_range = false
  at += 1

  // Of "2-4" or "2 to 4", the high end is the promise.
  high = if rest.get(at)?.plays(:through) == true { at + 1 } else { at }
  if rest.get(high)?.count(tokens) is some(most) {
    guests = most
    is_range = true
    at = high + 1
  }

  has_noun = rest.get(at) is some(noun) and is_people(noun)
  is_adults = has_noun and tokens[rest[at].first].key.starts_with("adult")
  if has_noun { at += 1 }
  while has_noun and more_guests(rest[at..], tokens, is_adults) is some((more, size)) {
    guests = try guests.checked_add(more)
    at += size
  }

  has_verb_inside = rest[..at].any(mark => mark.plays(:sleeps))
  if not has_verb_inside and not has_noun { return none }

  // "Breakfast for two guests" isn't about sleeping, and "the ballroom fits 200" isn't about a
  // room.
  other = before
    .last_where(mark => {
      mark.class() is :joiner | :subject | :unknown
        or mark.plays(:pronoun)
        or mark.sense is :hotel_name
    })
    ?.class()
  if not has_verb_inside and other == :subject { return none }
  (
    :sleeps(Occupancy {
      guests,
      is_most: is_most or is_range,
      stands_alone: other is none or (other == :joiner and has_verb),
      is_of_hotel: has_hotel_as_subject(before, tokens, list),
    }),
    at,
  )
}

// It does in "we can" and "the hotel has a garden and", but not in "at our hotel you can".
fn has_hotel_as_subject(before: [Mark], tokens: [Token], list: PhraseList) -> Bool {
  clause = before[before.find_last_where(mark => mark.sense is :semicolon) else 0..]
  any at, mark in clause {
    (mark.sense is :hotel_name
        or list.has_any_cue([:hotel, :building], tokens[mark.first..mark.end]))
      and clause[..at].last_where(word => word.class() is not :article | :filler)?.class()
        is not some(:preposition | :verb | :location)
  }
}

// Reads the end of "2 adults and 2 children". With no "and", it takes children after adults,
// since those in "4 guests, 2 children at most" are among the four.
fn more_guests(rest: [Mark], tokens: [Token], is_after_adults: Bool) -> (u32, Int)? {
  links =
    try rest.find_where(mark => mark.sense is not :comma | :phrase(:role(:and_word | :with_word)))
  [number, noun, ..] = rest[links..] else return none
  is_added = if rest[..links].any(mark => mark.plays(:and_word)) {
    is_people(noun)
  } else {
    is_after_adults and links > 0 and noun.plays(:children)
  }

  if is_added { (try number.count(tokens), links + 2) } else { none }
}

fn is_people(mark: Mark) -> Bool { mark.plays(:guests) or mark.plays(:children) }

// Joins the marks that count beds or guests, such as "two queen beds" or "sleeps up to 4", into
// one.

import ./marks { Mark, Occupancy }
import ./words { Token }

pub fn join(marks: [Mark], tokens: [Token]) -> List<Mark> {
  var joined = List<Mark>(), at = 0
  while at < marks.size {
    (sense, size) = beds_at(marks[at..], tokens)
      else occupancy_at(marks[at..], tokens, joined)
      else (marks[at].sense, 1)
    joined.push(Mark { sense, first: marks[at].first, end: marks[at + size - 1].end })
    at += size
  }

  joined
}

// Returns the beds that `rest` starts with, and how many marks they take. A bed with neither a kind
// nor a count is no claim.
fn beds_at(rest: [Mark], tokens: [Token]) -> (marks.Sense, Int)? {
  if rest[0].sense is :phrase(:bed(topic)) { return (:beds(topic, 1), 1) }

  count = try rest[0].count(tokens)
  at = 1 + try rest[1..].find_where(
    mark => not is_padding(mark, tokens) and tokens[mark.first].key != "x"
  )
  match rest[at].sense {
    :phrase(:bed(topic)) => (:beds(topic, count), at + 1)
    :phrase(:role(:any_bed)) => (:beds(none, count), at + 1)
    else => none
  }
}

fn is_padding(mark: Mark, tokens: [Token]) -> Bool {
  mark.plays(:filler) and mark.count(tokens) is none
}

// Reads "sleeps 4", "up to 4 guests" or "accommodates 2 adults and 2 children".
fn occupancy_at(rest: [Mark], tokens: [Token], before: [Mark]) -> (marks.Sense, Int)? {
  has_verb = rest[0].plays(:sleeps)
  if not has_verb and not rest[0].plays(:up_to) and rest[0].count(tokens) is none { return none }

  var at = try rest.find_where(mark => {
    not (mark.plays(:sleeps)
      or mark.plays(:up_to)
      or mark.plays(:singular_be)
      or mark.class() is :preposition
      or is_padding(mark, tokens))
  })

  is_most = rest[..at].any(mark => mark.plays(:up_to))
  var guests = try rest[at].count(tokens), is_range = false
  at += 1

  // Of "2-4" or "2 to 4", the high end is the promise.
  high = if rest.get(at)?.plays(:through) == true { at + 1 } else { at }
  if rest.get(high)?.count(tokens) is some(most) {
    guests = most
    is_range = true
    at = high + 1
  }

  has_noun = rest.get(at) is some(noun) and is_people(noun)
  if has_noun { at += 1 }
  while has_noun
      and rest[at..] is [link, number, noun, ..]
      and link.plays(:and_word)
      and is_people(noun)
      and number.count(tokens) is some(more) {
    guests = try guests.checked_add(more)
    at += 3
  }

  has_verb_inside = rest[..at].any(mark => mark.plays(:sleeps))
  if not has_verb_inside and not has_noun { return none }

  // "Breakfast for two guests" isn't about sleeping, and "the ballroom fits 200" isn't about a
  // room.
  other = before
    .last_where(mark => {
      mark.class() is :joiner | :subject | :unknown
        or mark.plays(:pronoun)
        or mark.sense is :hotel_name
    })
    ?.class()
  if not has_verb_inside and other == :subject { return none }
  (
    :sleeps(Occupancy {
      guests,
      is_most: is_most or is_range,
      stands_alone: other is none or (other == :joiner and has_verb),
    }),
    at,
  )
}

fn is_people(mark: Mark) -> Bool { mark.plays(:guests) or mark.plays(:children) }

// Reads "rooms from $99, including breakfast" as "rooms from $99 and include breakfast". The "and"
// keeps the price apart from what it includes. After anything but a price of rooms or rates,
// "including" only starts a list.

import ./marks { Group, Mark }
import ./parts { part_start }
import ./phrases { PhraseList }
import ./words { Token }

type RoomPriceFinder { tokens: [Token], list: read PhraseList }

pub fn mark_including(take marks: List<Mark>, tokens: [Token], list: PhraseList) -> List<Mark> {
  if not marks.any(Mark.is_price) { return marks }

  finder = RoomPriceFinder { tokens, list }
  var marked = List<Mark>()
  for at, mark in marks {
    if marked.last() is some(last) and mark.end <= last.end { continue }  // "inclusive of"

    if list.cue_size(:including, tokens[mark.first..]) is some(size)
        and not lists_rooms(marks[at..], mark.first + size)
        and finder.including_after(marked) is some(sense) {
      denial = if marked[marked.size - 1].class() is :negation { marked.pop() } else { none }
      marked.push(Mark { ..(denial else mark), sense: :phrase(:role(:and_word)) })
      if denial is some(word) { marked.push(word) }
      marked.push(Mark { sense, first: mark.first, end: mark.first + size })
    } else {
      marked.push(mark)
    }
  }

  marked
}

// Once rooms are grouped, this makes them the subject of their "including", even where they aren't
// that of the sentence, as in "book the Attic for $99, including breakfast".
pub fn repeat_rooms(edit marks: List<Mark>) {
  for at in reverse 0..marks.size {
    :including(some(noun)) = marks[at].sense else continue
    first = marks.find_where(mark => mark.class() is :rooms and mark.first <= noun < mark.end)
      else continue
    :rooms(group) = marks[first].sense else continue

    var repeated =
      marks[first + 1..at].filter(mark => mark.class() is :rooms and mark.is_exception())
    repeated.push(Mark { ..marks[first], sense: :rooms(Group { ..group, opens_clause: true }) })
    start = part_start(marks, at)
    for mark in repeated { marks.insert(start, mark) }
  }
}

// The "room" of "room rates for the Twin" means the Twin, and not every room.
pub fn narrow_room_rates(edit marks: List<Mark>, tokens: [Token], list: PhraseList) {
  for at in 0..marks.size {
    [noun, rate, link, ..] = marks[at..] else break
    :rooms(bare) = noun.sense else continue
    if bare.is_named or link.class() is not :preposition or not rate.is_cue(:rate, tokens, list) {
      continue
    }

    next = marks[at + 3..].first_where(mark => not mark.is_small_word()) else continue
    if next.sense is :rooms(group) and not group.is_exception {
      narrowed = Group { ..group, opens_clause: bare.opens_clause }
      marks[at].sense = :rooms(narrowed)
    }
  }
}

// As in "including some suites with a balcony". The list starts at the token `start`.
fn lists_rooms(rest: [Mark], start: Size) -> Bool {
  item = rest.first_where(mark => {
    mark.first >= start and mark.sense is not :unknown and mark.class() is not :article | :filler
  })

  item?.is_room_noun() == true
}

// What "including" means after these marks, if they end with a price that isn't something else's.
fn RoomPriceFinder.including_after(self, before: [Mark]) -> marks.Sense? {
  price = try before.find_last_where(mark => mark.is_price() or mark.class() is :verb)
  if not before[price].is_price() or names_something(before[price..]) { return none }

  lead = before[..price]
  noun = @noun_in(lead) else {
    is_bare = lead.all(mark => mark.class() is :filler | :preposition | :season | :joiner)
    return if is_bare { :including(none) } else { none }
  }

  if @owns_price(lead, noun) { :including(lead[noun].first) } else { none }
}

fn RoomPriceFinder.is_rooms_or_rates(self, mark: Mark) -> Bool {
  mark.is_room_noun() or mark.is_cue(:rate, @tokens, @list)
}

// Finds the last rooms or rates that are spoken of. It's the rates in both "room rates" and "rates
// for the Twin and the Attic".
fn RoomPriceFinder.noun_in(self, lead: [Mark]) -> Int? {
  var noun = try lead.find_last_where(mark => @is_rooms_or_rates(mark))
  for at in reverse 0..noun {
    mark = lead[at]
    is_break = mark.class() is :joiner and lead.get(at - 1)?.is_room_noun() != true
    if lead[noun].is_cue(:rate, @tokens, @list)
        or is_break
        or mark.sense is :comma
        or mark.is_action() {
      break
    }

    if @is_rooms_or_rates(mark) { noun = at }
  }

  noun
}

// Says whether the price after `lead` is the noun's. It isn't in "parking rates start at", "dinner
// in your room is", "rooms have parking for" or "rooms are big, and dinner is".
fn RoomPriceFinder.owns_price(self, lead: [Mark], noun: Int) -> Bool {
  opening = lead[part_start(lead, noun)..noun]
  is_after_other = any at, mark in opening {
    (mark.is_item() and (at < opening.size - 1 or lead[noun].is_cue(:rate, @tokens, @list)))
      or (mark.class() is :unknown and opening[at..].any(next => next.class() is :preposition))
  }

  // The noun's own words come first, as in "rooms with a balcony and a TV".
  rest = lead[noun + 1..]
  size = rest.find_where(ends_noun) else rest.size
  has_other = rest[..size].find_where(mark => mark.is_item()) is some(item)
    and (item == 0 or lead[noun].is_cue(:rate, @tokens, @list))
    and not rest[..item].any(mark => mark.plays(:with_word))
  if is_after_other or has_other { return false }

  // Whatever comes between, "and costs" goes back to the noun.
  start = part_start(rest, rest.size)
  resumes = rest.get(start - 1)?.plays(:and_word) == true
    and rest.get(start) is some(verb)
    and (verb.class() is :verb or verb.plays(:charged))
    and not rest.any(mark => mark.plays(:which))
  not names_something(rest[if resumes { start } else { size }..])
}

// An unknown word is only taken for a noun after a joiner, so not in "are priced at".
fn names_something(said: [Mark]) -> Bool {
  any at, mark in said {
    mark.is_item()
      or mark.plays(:verb)
      or (mark.class() is :unknown and said[..at].any(word => word.class() is :joiner))
  }
}

fn ends_noun(mark: Mark) -> Bool {
  mark.class() is :verb | :joiner
    and mark.sense is not :phrase(:role(:with_word | :and_word | :or_word))
}

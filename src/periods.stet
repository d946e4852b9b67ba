// Finds what a price with no period of its own is for. Left with none, it would be compared with a
// fee for any period.

import ./marks { Mark }
import ./mentions { Mention }
import ./parts { part_end, part_start }
import ./phrases { PhraseList }
import ./promises { Price }
import ./words { Token }

pub fn qualify(take mention: Mention, marks: [Mark], tokens: [Token], list: PhraseList) -> Mention {
  at = mention.qualifiers.find_where(Mark.is_price) else return mention
  said = copy mention.qualifiers[at]
  :price(price) = said.sense else panic("it was found as a price")
  if price.period is not none or not mention.subject.is_item() { return mention }

  item = mention.position_in(marks)
  amount = marks.find_where(mark => mark == said) else panic("a price is one of the marks")
  near = marks_around(marks, item, amount)
  period = (copy near.first_where(is_per_stay)) else period_before(marks[..item], tokens)

  // No record has a price for several nights, so they're a condition.
  if find_nights(near, tokens, list) is some(nights) {
    mention.qualifiers.push(nights)
  } else if period is some(word) and word.sense is :phrase(:period(name)) {
    mention.qualifiers[at] = Mark {
      sense: :price(Price { ..price, period: name }),
      first: min(said.first, word.first),
      end: max(said.end, word.end),
    }
  }

  mention
}

// Unlike "daily", this can't be about anything but a price.
fn is_per_stay(mark: Mark) -> Bool { mark.sense == :phrase(:period("stay")) }

// The price's part of the sentence, with any mere remarks after it. It reaches back to the item in
// "parking (3 nights): $75", and to the opening of "for 3 nights, parking is $75".
fn marks_around(marks: [Mark], item: Int, price: Int) -> [Mark] {
  var start = part_start(marks, price), end = part_end(marks, price)
  if item < start and not marks[item..start].any(mark => mark.is_free_or_price()) {
    start = part_start(marks, item)
  }

  if marks.get(start - 1)?.sense == :comma and is_remark_on_price(marks[..start]) { start = 0 }

  while marks.get(end) is some(link) and can_open_remark(link) {
    later = part_end(marks, end + 1)
    if not is_remark_on_price(marks[end..later]) { break }
    end = later
  }

  marks[start..end]
}

// Brackets are among the words for but.
fn can_open_remark(mark: Mark) -> Bool { mark.is_list_link() or mark.plays(:but_word) }

// It has no subject, cost or verb. After a preposition, a word such as "stays" isn't a verb.
fn is_remark_on_price(part: [Mark]) -> Bool {
  every at, mark in part {
    mark.class() is not :subject | :cost
      and (mark.class() is not :verb or part.get(at - 1)?.class() == :preposition)
  }
}

// Finds the length in "for 3 nights", "for two or more days", "for a week" or "3-day parking", as a
// condition. There's none in "for one night" or "for 7 days a week".
pub fn find_nights(marks: [Mark], tokens: [Token], list: PhraseList) -> Mark? {
  for at, mark in marks {
    start = length_start(marks[..=at], tokens, list) else continue
    next = marks.get(at + 1)
    lead = marks[..start].last_where(word => not can_lead_up_to_nights(word, tokens, list))
    is_said_of_price =
      next?.is_item() == true or (lead is some(word) and word.is_cue(:lasting, tokens, list))
    if is_said_of_price and next?.sense is not some(:phrase(:period(_))) {
      return Mark { sense: :phrase(:role(:condition)), first: marks[start].first, end: mark.end }
    }
  }

  none
}

// If these marks end with a time that's longer than a night, finds where it starts.
fn length_start(marks: [Mark], tokens: [Token], list: PhraseList) -> Int? {
  last = marks.size - 1
  noun = tokens[marks[last].first..marks[last].end]
  if list.has_cue(:weeks, noun) { return last }
  if not list.has_cue(:nights, noun) { return none }

  number =
    try marks[..last].find_last_where(mark => mark.sense is not :unknown | :phrase(:role(:or_word)))
  if (try marks[number].count(tokens)) >= 2 { number } else { none }
}

// As the words of "the first 2 or" and "stays of up to" can.
fn can_lead_up_to_nights(mark: Mark, tokens: [Token], list: PhraseList) -> Bool {
  said = tokens[mark.first..mark.end]
  if list.has_any_cue([:lasting, :nights], said) { return false }
  mark.class() is :filler | :article | :unknown
    or mark.sense is :phrase(:role(:through | :or_word))
    or said[0].key == "of"
    or list.has_cue(:rate, said)
}

// Finds the period of "weekly parking" or "weekly covered parking". "A day spa" has none.
fn period_before(before: [Mark], tokens: [Token]) -> Mark? {
  word = try before.last_where(mark => not can_describe_item(mark, tokens[mark.first]))
  is_period = word.sense is :phrase(:period(_)) and not word.is_a_or_an(tokens)
  if is_period { word } else { none }
}

fn can_describe_item(mark: Mark, word: Token) -> Bool {
  word.kind is :word
    and (mark.sense is :phrase(:role(:filler | :on_site))
      or (mark.sense is :unknown and not word.key.ends_with("s")))
}

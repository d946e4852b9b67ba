// Tells "closed at 10 pm", which gives opening hours, from "closed", which is a denial. Later
// passes see an ordinary filler or negation, and a time's words as unknown ones.

import ./marks { Mark }
import ./words { Token }

pub fn settle(edit marks: List<Mark>, tokens: [Token]) {
  for at in 0..marks.size {
    if not marks[at].plays(:closed) { continue }

    time = time_after(marks, at, tokens) else time_before(marks, at, tokens) else {
      marks[at].sense = :phrase(:role(:negation))
      continue
    }

    // "Never closes before midnight" is no more a denial, or a condition, than "open until" is.
    marks[at].sense = :phrase(:role(:filler))
    if marks.get(at - 1)?.plays(:negation) == true { marks[at - 1].sense = :phrase(:role(:filler)) }
    if marks[..time].find_last_where(word => word.class() is not :filler) is some(before)
        and marks[before].plays(:condition) {
      marks[before].sense = :phrase(:role(:preposition))
    }
  }

  for edit mark in marks {
    if mark.sense is :phrase(:role(:am_or_pm | :time_of_day)) { mark.sense = :unknown }
  }
}

// Finds a time in the rest of the same part, or one that's set off, as in "closed (10 pm - 6 am)".
fn time_after(marks: [Mark], closed: Int, tokens: [Token]) -> Int? {
  var is_in_range = false, has_season = false
  for at in closed + 1..marks.size {
    mark = marks[at]
    if starts_time(marks[at..], tokens) { return at }
    if mark.class() is :subject or mark.plays(:closed) { break }
    if mark.plays(:between) { is_in_range = true }
    if mark.sense is :phrase(:month(_) | :season(_, _)) { has_season = true }
    if mark.class() is not :joiner or (is_in_range and mark.plays(:and_word) and not has_season) {
      continue
    }

    is_set_off = mark.sense is :comma or tokens[mark.first].key == "("
    return if is_set_off and not has_season { opening_time(marks, at + 1, tokens) } else { none }
  }

  none
}

// Finds the time in "after 10 pm, the gym is closed", but not in "the 7 am shuttle is closed".
fn time_before(marks: [Mark], closed: Int, tokens: [Token]) -> Int? {
  if marks[0].class() is not :preposition | :condition { return none }
  subject = try marks[..closed].find_where(mark => mark.class() is :subject)
  if marks[subject..closed].any(mark => mark.class() is :joiner) { return none }
  opening_time(marks, 0, tokens)
}

fn opening_time(marks: [Mark], from: Int, tokens: [Token]) -> Int? {
  at = from + try marks[from..].find_where(mark => mark.class() is not :preposition | :condition)
  if starts_time(marks[at..], tokens) { at } else { none }
}

// As in noon, 10 pm, 10.30pm, 10:30 p.m. or 22:00.
fn starts_time(rest: [Mark], tokens: [Token]) -> Bool {
  if rest[0].plays(:time_of_day) { return true }
  if not rest[0].is_number(tokens) { return false }
  rest.get(1)?.plays(:am_or_pm) == true
    or (tokens[rest[0].first..] is [hour, colon, minutes, ..]
      and colon.key == ":"
      and hour.end + 1 == minutes.start
      and minutes.kind is :number
      and minutes.key.size == 2)
}

// Joins the marks of a time of year, such as "June to August only", into one.

import ./marks { Mark, When }
import ./months as calendar { Months }
import ./phrases { PhraseList, Role }
import ./promises { Season }
import ./records { Hotel }
import ./words { Token }

// Makes an unknown word of the "fall" in "fall asleep" or "prices fall".
pub fn settle_verbs(edit marks: List<Mark>, tokens: [Token], list: PhraseList) {
  for at in 0..marks.size {
    if marks[at].sense is :phrase(:season(_, _))
        and marks[at].is_cue(:also_a_verb, tokens, list)
        and not is_used_as_season(marks[..at], marks[at + 1..], tokens, list) {
      marks[at].sense = :unknown
    }
  }
}

fn is_used_as_season(before: [Mark], after: [Mark], tokens: [Token], list: PhraseList) -> Bool {
  lead = before.last_where(mark => not mark.plays(:filler))
  if lead is some(word) and word.is_cue(:inside, tokens, list) { return true }
  if after.first()?.class() == :unknown { return false }

  (lead is some(word) and word.class() is :preposition and tokens[word.first].key != "to")
    or after.first()?.plays(:only) == true
    or before.last_where(mark => not can_link_seasons(mark))?.sense
      is some(:phrase(:season(_, _) | :month(_)))
    or after.first_where(mark => not can_link_seasons(mark))?.sense
      is some(:phrase(:season(_, _) | :month(_)))
}

// As the words between the seasons of "spring, summer and fall" or "summer to early fall" can.
fn can_link_seasons(mark: Mark) -> Bool {
  mark.is_list_link() or mark.sense is :phrase(:role(:through | :filler))
}

pub fn join(marks: [Mark], tokens: [Token], hotel: Hotel, list: PhraseList) -> List<Mark> {
  var joined = List<Mark>(), at = 0
  while at < marks.size {
    (first_months, first_end) = range_at(marks, at, tokens, hotel) else {
      joined.push(marks[at])
      at += 1
      continue
    }

    // This takes in the rest of a list, as in "May, June and September".
    var months = first_months, end = first_end
    while range_at(marks, after_list_joiner(marks, end), tokens, hotel) is some((more, more_end))
        and after_list_joiner(marks, end) > end {
      months = months.union(more)
      end = more_end
    }

    has_only_after = marks.get(end)?.plays(:only) == true
    if has_only_after { end += 1 }
    only = take_earlier(edit joined, :only)
    except = take_earlier(edit joined, :except)
    when = When {
      months,
      is_exclusive: has_only_after or only is not none,
      is_exception: except is not none,
      has_no_start: ends_in_until(joined, tokens, list),
    }

    joined.push(Mark {
      sense: :when(when),
      first: except else only else marks[at].first,
      end: marks[end - 1].end,
    })

    at = end
  }

  joined
}

// Reads a month or a season, or a range from one to another. Returns it and where it ends.
fn range_at(marks: [Mark], at: Int, tokens: [Token], hotel: Hotel) -> (Months, Int)? {
  opening = try months_of(try marks.get(at), hotel)
  link = after_day(marks, at + 1, tokens)
  mark = marks.get(link) else return (opening, at + 1)

  is_between = marks[..at].last_where(word => not is_lead_in(word, tokens))?.plays(:between) == true
  var last = link
  if mark.plays(:through) or (is_between and mark.plays(:and_word)) {
    size = marks[link + 1..].find_where(next => not is_lead_in(next, tokens))
    last = link + 1 + (size else return (opening, at + 1))
  } else if tokens[mark.first].key == "—" and marks[at].sense is :phrase(:month(_)) {
    last = after_day(marks, link + 1, tokens)
  } else if not tokens[marks[at + 1].first].is_joined {
    return (opening, at + 1)
  }

  if marks.get(last) is some(closing) and months_of(closing, hotel) is some(months) {
    (opening.through(months), last + 1)
  } else {
    (opening, at + 1)
  }
}

fn months_of(mark: Mark, hotel: Hotel) -> Months? {
  match mark.sense {
    :phrase(:month(month)) => calendar.span(month, month)
    :phrase(:season(name, usual)) => hotel.seasons.get(name) else usual
    else => none
  }
}

// Skips the rest of "June 15, 2027", since records go by whole months.
fn after_day(marks: [Mark], from: Int, tokens: [Token]) -> Int {
  size = marks[from..].find_where(mark => {
    is_before_year = mark.sense is :comma and tokens.get(mark.end)?.kind == :number
    not mark.plays(:filler) and not is_before_year
  })

  from + (size else (marks.size - from))
}

// It may come before a month, as the words of "late" or "the first week of" do.
fn is_lead_in(mark: Mark, tokens: [Token]) -> Bool {
  mark.sense is :unknown | :phrase(:role(:filler | :article | :through))
    or tokens[mark.first].key == "of"
}

// This looks past the rest of "until the end of".
fn ends_in_until(before: [Mark], tokens: [Token], list: PhraseList) -> Bool {
  before.last_where(mark => mark.plays(:through) or not is_lead_in(mark, tokens)) is some(word)
    and word.is_cue(:until, tokens, list)
}

fn after_list_joiner(marks: [Mark], from: Int) -> Int {
  var at = from
  if marks.get(at)?.sense == :comma { at += 1 }
  if marks.get(at) is some(mark) and mark.is_and_or() { at += 1 }
  at
}

// Uses up the "only" of "only open in summer", or the "except" of "except in winter", and returns
// its first token.
fn take_earlier(edit marks: List<Mark>, role: Role) -> Size? {
  at = try marks.find_last_where(
    mark => mark.plays(role) or mark.class() is not :filler | :preposition | :article | :cost
  )
  if not marks[at].plays(role) { return none }
  marks[at].sense = :phrase(:role(:filler))
  marks[at].first
}

// The season that a mention's qualifiers add up to.
pub fn season_of(qualifiers: [Mark]) -> Season {
  var named: Months? = none, excepted = List<Months>(), is_exclusive = false
  for mark in qualifiers {
    :when(when) = mark.sense else continue
    if when.is_exception {
      excepted.push(when.months)
    } else {
      named = when.months.union(named else when.months)
      is_exclusive = is_exclusive or when.is_exclusive
    }
  }

  var months = named else calendar.all_year()
  for exception in excepted { months = months.without(exception) }

  is_seasonal = named is none and qualifiers.any(mark => mark.plays(:seasonal))
  is_not_all_year = named?.is_all_year() == true
    and qualifiers.any(mark => mark.plays(:negation))
    and not qualifiers.any(mark => mark.plays(:charged))
  Season {
    quantifier: if is_seasonal or is_not_all_year { :at_least_one } else { :every_one },
    months,
    is_exclusive,
  }
}

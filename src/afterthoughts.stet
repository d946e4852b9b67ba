// Reads a part that mentions nothing, and comes after a mention. It may add to that mention, as in
// "a pool, which is nearby", or make a second claim about it, as in "free, but not in summer".

import ./attaching
import ./denials
import ./marks { Group, Mark, When, has_class }
import ./mentions { Mention }
import ./parts { Part }
import ./phrases { PhraseList }
import ./seasons
import ./words { Token }

// `found` ends with the mention that the part comes after.
pub fn add(edit found: List<Mention>, part: Part, tokens: [Token], list: PhraseList) {
  edit last = found[found.size - 1]
  added = qualifiers_for(last, part)
  if not is_contrast(added, last) {
    extend(edit last, added, part, tokens, list)
    return
  }

  contrast = contrast_with(last, added)
  give_way_to(edit last, contrast, added)
  found.push(contrast)
}

// Takes the end of "a pool, which is nearby", but not of "a pool, and the station is nearby".
fn qualifiers_for(last: Mention, part: Part) -> List<Mark> {
  var added = List<Mark>()
  for at, mark in part.marks {
    if is_about_last(part, at) { added.push(mark) }
  }

  for edit mark in added {
    if mark.plays(:otherwise) and last.has(:season) {
      mark.sense = :when(When { months: seasons.season_of(last.qualifiers).months.others() })
    }
  }

  added
}

fn extend(edit last: Mention, added: [Mark], part: Part, tokens: [Token], list: PhraseList) {
  // Only the latest word counts in "rates don't include a resort fee (was $35, now waived)".
  if part.marks[..] is [verb, cost, ..]
      and verb.starts_cue(:was, tokens, list)
      and cost.plays(:free) {
    last.qualifiers.retain(mark => not mark.is_left_out())
  }

  has_stated_cost = last.has_stated_cost()
  for saying in denials.sayings(added, tokens, list) {
    said = denials.without_repeat(last, saying, tokens)
    last.qualifiers.extend(said.filter(mark => not (mark.class() is :cost and has_stated_cost)))
  }
}

// A contrast is a second claim about the same thing: "free in winter and $20 in summer".
fn is_contrast(added: [Mark], last: Mention) -> Bool {
  if not added.any(mark => as_exception(mark) is not none or mark.class() is :condition) {
    return false
  }

  has_class(added, :negation)
    or (has_class(added, :cost) and last.has(:cost))
    or (has_class(added, :season) and last.has(:season) and last.has(:negation))
}

// "Parking is free, but not in summer" denies the price, and keeps the rest.
fn contrast_with(last: Mention, added: [Mark]) -> Mention {
  is_denial = has_class(added, :negation)
  kept = last.qualifiers.filter(
    mark => mark.class() is :location | :rooms | :season or (mark.class() is :cost and is_denial)
  )
  Mention { subject: last.subject, qualifiers: added }.in_scene(kept)
}

// Takes the contrast's rooms and months out of the first claim. If no record shows when the
// contrast applies, the first claim may be put in doubt instead.
fn give_way_to(edit last: Mention, contrast: Mention, added: [Mark]) {
  has_no_start = has_class(added, :negation)
    and not added.any(mark => mark.plays(:charged))
    and added.any(mark => mark.has_no_start())
  if not has_class(added, :condition) and not has_no_start {
    last.qualifiers.extend(added.filter_map(as_exception))
  } else if last.has(:cost) {
    // Everyone else still pays in "$25, and free for members".
    is_waived = contrast.is_free() and last.qualifiers.any(Mark.is_price)
    if not is_waived { last.is_unclear = true }
  } else if has_no_start {
    // "A pool (closed until June)" is there for only part of the year.
    last.qualifiers.push(Mark { ..last.subject, sense: :phrase(:role(:seasonal)) })
  }
}

fn as_exception(mark: Mark) -> Mark? {
  match mark.sense {
    :when(when) if not when.is_exception and not when.months.is_all_year() => Mark {
      ..mark,
      sense: :when(When { months: when.months, is_exception: true }),
    }
    :rooms(group) if not group.is_exception => Mark {
      ..mark,
      sense: :rooms(Group { ..group, is_exception: true }),
    }
    else => none
  }
}

fn is_about_last(part: Part, at: Int) -> Bool {
  match part.marks[at].class() {
    :condition => true
    :location => not names_another(part)
    :negation =>
      not names_another(part) or (has_class(part.marks, :season) and has_plain_scope(part))
    :season => has_plain_scope(part)
    :rooms => part.marks[at].is_exception()
      or (has_plain_scope(part)
        and part.marks[..at].any(mark => mark.class() is :preposition | :negation))
    // It is in "breakfast, which rates include", but not in "a gym, and rates include all taxes".
    :cost if part.marks[at].sense is :in_rates(_) =>
      not part.marks[at..].any(mark => mark.class() is :unknown | :verb)
    // The unknown word in "for a modest fee" is harmless, unlike the one in "with free towels".
    :cost => not has_own_subject(part)
      and not attaching.is_about_unknown(part.marks, at)
      and not gives_room_rate(part)
    else => false
  }
}

// "Closed for repairs in May" says when something is there, and "not heated in May" doesn't.
fn has_plain_scope(part: Part) -> Bool {
  not has_own_subject(part) and every at, mark in part.marks {
    mark.class() is not :negation or not attaching.is_about_unknown(part.marks, at)
  }
}

fn has_own_subject(part: Part) -> Bool {
  first = part.marks.first_where(
    mark => mark.class() is not :article | :filler or mark.sense is :hotel_name
  ) else return false
  first.class() is :unknown or first.sense is :hotel_name
}

// It does in "and rooms start at $99", but not in "parking: rooms from $10, suites from $5".
fn gives_room_rate(part: Part) -> Bool {
  part.joiner is not :comma
    and part.marks[..] is [rooms, rate, ..]
    and rooms.class() is :rooms
    and rate.sense is :price(price)
    and price.is_lowest
}

fn names_another(part: Part) -> Bool { has_class(part.marks, :unknown) or has_own_subject(part) }

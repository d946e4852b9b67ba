// Marks the noun in "some chalets have a balcony" as rooms that have no record. Left as an unknown
// word, it would drop out, and the claim would be about every room.

import ./marks { Mark }
import ./words { Token }

pub fn mark_nouns(edit marks: List<Mark>, tokens: [Token]) {
  for at in 0..marks.size {
    if not marks[at].plays(:some_of) or not may_be_subject(marks[..at], tokens) { continue }
    noun = noun_in(marks[at..], tokens, is_after_list(marks[..at])) else continue
    marks[at + noun].sense = :unknown_rooms
  }
}

// It isn't after a verb or a preposition, and "our many amenities" doesn't mean some of them.
fn may_be_subject(before: [Mark], tokens: [Token]) -> Bool {
  if before.last() is some(last)
      and last.class() is :article | :preposition
      and not last.plays(:some_of)
      and tokens[last.first].key != "a" {
    return false
  }

  before.last_where(mark => mark.class() is :verb | :subject | :joiner)?.class()
    is not some(:verb | :subject)
}

// After "we have a gym," the next words may be just another item, so it takes a plain verb to make
// them a subject.
fn is_after_list(before: [Mark]) -> Bool {
  joiner = before.find_last_where(mark => mark.class() is :joiner) else return false
  starts_clause = before[joiner].sense is :semicolon
    or before[joiner].plays(:but_word)
    or (before[joiner].plays(:and_word) and before.get(joiner - 1)?.sense == :comma)
  not starts_clause and before.any(mark => mark.class() is :verb | :subject)
}

// `rest` starts with the word for some. Returns where its noun is, if that's an unknown subject.
fn noun_in(rest: [Mark], tokens: [Token], is_after_list: Bool) -> Int? {
  for at in 1..rest.size {
    mark = rest[at]
    after = rest[at + 1..]
    if is_plural(mark, tokens) {
      return if leads_to_verb(after, tokens, is_after_list) { at } else { none }
    }

    if mark.sense is :unknown
        and not tokens[mark.first].key.ends_with("ly")
        and after.first_where(next => not next.plays(:filler) and not next.plays(:negation))
          is some(next)
        and is_verb(next, tokens) {
      return at
    }

    comes_before_noun = match mark.class() {
      :unknown => mark.sense is :unknown
      :preposition => at == 1 and tokens[mark.first].key == "of"
      :article => rest[1].class() is :preposition or mark.plays(:some_of)
      :joiner => at > 1 and is_link(mark)

      // These are adjectives in "beach chalets" and "guest cottages", but not in "many guests".
      :subject | :filler if mark.class() is :subject or mark.plays(:guests) => not tokens[mark.end
          - 1].key.ends_with("s")
        and after.first() is some(next)
        and is_plural(next, tokens)
      :filler => true
      else => false
    }

    if not comes_before_noun { break }
  }

  none
}

fn is_plural(mark: Mark, tokens: [Token]) -> Bool {
  mark.sense is :unknown
    and tokens[mark.first].key.bytes is [.., _, before, 's']
    and before is not 's' | 'u' | '\''
}

fn is_verb(mark: Mark, tokens: [Token]) -> Bool {
  (mark.class() is :verb and tokens[mark.first].key != ":") or mark.sense is :sleeps(_)
}

fn is_link(mark: Mark) -> Bool {
  mark.sense is :comma or mark.plays(:and_word) or mark.plays(:or_word)
}

// Says whether the noun before these marks is the subject of a verb in them. It isn't in "most days
// parking is free", "a few steps away is the beach" or "many shops and the beach are nearby".
fn leads_to_verb(after: [Mark], tokens: [Token], is_after_list: Bool) -> Bool {
  next = after.first_where(mark => not mark.plays(:filler)) else return false
  if is_verb(next, tokens) { return true }
  if next.class() is :subject | :article or next.plays(:guests) { return false }

  // The list lacks the verb in "some chalets contain a kitchen".
  if next.sense is :unknown
      and not tokens[next.first].key.ends_with("ing")
      and not is_after_list
      and after.first_where(mark => mark.class() is :subject | :joiner)?.class() == :subject {
    return true
  }

  between = after[..after.find_where(mark => is_verb(mark, tokens)) else return false]
  if between.any(mark => mark.sense is :semicolon) { return false }
  last = between[between.size - 1]
  if last.class() is :location { return false }

  // This closes an aside, as in "some chalets, such as the Alpine, have".
  if last.class() is :joiner {
    return not is_after_list and not last.plays(:and_word) and not last.plays(:or_word)
  }

  joiner = between.find_where(mark => mark.class() is :joiner) else return true
  if between[joiner].plays(:with_word) { return not between.any(mark => mark.sense is :comma) }
  between[joiner..].all(mark => is_link(mark) or mark.class() is :unknown)
}

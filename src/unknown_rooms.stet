// Marks the noun in "some chalets have a balcony" or "a balcony in some chalets" as rooms that have
// no record. Left as an unknown word, it would drop out, and the claim would be about every room.

import ./marks { Mark }
import ./phrases { PhraseList }
import ./words { Token }

pub fn mark_nouns(edit marks: List<Mark>, tokens: [Token], list: PhraseList) {
  for at in 0..marks.size {
    if not marks[at].plays(:some_of) { continue }
    noun = if follows_in(marks[..at], tokens, list) {
      place_in(marks[at..], tokens)
    } else if is_place_for_subject(marks[..at], tokens) {
      subject_in(marks[at..], tokens, is_after_list(marks[..at]))
    } else {
      none
    }

    marks[at + (noun else continue)].sense = :unknown_rooms
  }
}

// Marks the subject of "the rest have" or "the rest of the rooms have".
pub fn mark_the_rest(edit marks: List<Mark>, tokens: [Token], list: PhraseList) {
  for at in reverse 1..marks.size {
    if marks[at].sense is not :unknown
        or tokens[marks[at - 1].first].key != "the"
        or not marks[at].starts_cue(:rest, tokens, list) {
      continue
    }

    end = at + 1 + (of_rooms_size(marks[at + 1..], tokens) else 0)
    next = copy marks[end..].first_where(
      mark => mark.class() is not :filler | :negation and not mark.plays(:all_of)
    ) else continue

    // "The rest is up to you" isn't about rooms.
    if starts_predicate(next, tokens) and not next.plays(:singular_be) {
      marks[at] = Mark { sense: :unknown_rooms, first: marks[at].first, end: marks[end - 1].end }
      marks.remove_range(at + 1, end)
    }
  }
}

// Counts the marks of "of them" or "of our 40 rooms".
fn of_rooms_size(rest: [Mark], tokens: [Token]) -> Int? {
  if tokens[(try rest.first()).first].key != "of" { return none }
  noun = 1 + try rest[1..].find_where(mark => not mark.plays(:article) and not mark.plays(:filler))
  if rest[noun].is_room_noun() or rest[noun].plays(:pronoun) { noun + 1 } else { none }
}

// This looks past the rest of "in only a few".
fn follows_in(before: [Mark], tokens: [Token], list: PhraseList) -> Bool {
  before.last_where(mark => mark.class() is not :filler and tokens[mark.first].key != "a")
      is some(word)
    and word.class() is :preposition
    and word.is_cue(:inside, tokens, list)
}

// `rest` starts with the word for some. Returns where its noun is, if the list lacks it. With no
// plural to show that, it's the last word, unless that's an adjective, as in "some sunny suites".
fn place_in(rest: [Mark], tokens: [Token]) -> Int? {
  var end = noun_phrase_end(rest, tokens)
  if rest.get(end)?.is_room_noun() == true { return none }

  // A link ends it, unless a known adjective follows, as in "some large, bright chalets".
  for at in reverse 1..end {
    if rest[at].is_list_link() and rest.get(at + 1)?.plays(:filler) != true { end = at }
  }

  if rest.get(end) is some(next) {
    if is_unknown_plural(next, tokens) { return end }
    if next.class() is :subject | :season | :condition or next.plays(:guests) { return none }
  }

  first = try rest[..end].find_where(mark => mark.sense is :unknown)
  first + (rest[first..end].find_where(mark => mark.sense is not :unknown) else (end - first)) - 1
}

// It isn't after a verb or a preposition, and "our many amenities" doesn't mean some of them.
fn is_place_for_subject(before: [Mark], tokens: [Token]) -> Bool {
  if before.last() is some(last)
      and last.class() is :article | :preposition
      and not last.plays(:some_of)
      and tokens[last.first].key != "a" {
    return false
  }

  before.last_where(mark => mark.class() is :verb | :subject | :joiner)?.class()
    is not some(:verb | :subject)
}

// After "we have a gym," the next words may be just another item, so it takes a plain verb to make
// them a subject.
fn is_after_list(before: [Mark]) -> Bool {
  joiner = before.find_last_where(mark => mark.class() is :joiner) else return false
  starts_clause = before[joiner].sense is :semicolon
    or before[joiner].plays(:but_word)
    or (before[joiner].plays(:and_word) and before.get(joiner - 1)?.sense == :comma)
  not starts_clause and before.any(mark => mark.class() is :verb | :subject)
}

// `rest` starts with the word for some. Returns where its noun is, if that's an unknown subject.
fn subject_in(rest: [Mark], tokens: [Token], is_after_list: Bool) -> Int? {
  end = noun_phrase_end(rest, tokens)
  for at in 1..end {
    if rest[at].sense is :unknown
        and not tokens[rest[at].first].key.ends_with("ly")
        and rest[at + 1..].first_where(
          next => not next.plays(:filler) and not next.plays(:negation)
        ) is some(next)
        and starts_predicate(next, tokens) {
      return at
    }
  }

  is_subject = is_unknown_plural(try rest.get(end), tokens)
    and leads_to_verb(rest[end + 1..], tokens, is_after_list)
  if is_subject { end } else { none }
}

// Passes over what may come between a word for some and a plural noun, as "of our wooden" does.
fn noun_phrase_end(rest: [Mark], tokens: [Token]) -> Int {
  for at in 1..rest.size {
    mark = rest[at]
    comes_before_noun = match mark.class() {
      :unknown => mark.sense is :unknown and not is_unknown_plural(mark, tokens)
      :preposition => at == 1 and tokens[mark.first].key == "of"
      :article => rest[1].class() is :preposition or mark.plays(:some_of)
      :joiner => at > 1 and mark.is_list_link()

      // These are adjectives in "beach chalets" and "guest cottages", but not in "many guests".
      :subject | :filler if mark.class() is :subject or mark.plays(:guests) =>
        not mark.looks_plural(tokens)
          and rest.get(at + 1) is some(next)
          and is_unknown_plural(next, tokens)
      :filler => true
      else => false
    }

    if not comes_before_noun { return at }
  }

  rest.size
}

// This is stricter than `looks_plural`, since it has to pick a noun out from words such as "glass",
// "famous" and "resort's".
fn is_unknown_plural(mark: Mark, tokens: [Token]) -> Bool {
  mark.sense is :unknown
    and tokens[mark.first].key.bytes is [.., _, before, 's']
    and before is not 's' | 'u' | '\''
}

// A verb does, and so does "sleeps 4", whose verb is inside its mark. A colon needs no subject.
fn starts_predicate(mark: Mark, tokens: [Token]) -> Bool {
  (mark.class() is :verb and not mark.is_colon(tokens)) or mark.sense is :sleeps(_)
}

// Says whether the noun before these marks is the subject of a verb in them. It isn't in "most days
// parking is free", "a few steps away is the beach" or "many shops and the beach are nearby".
fn leads_to_verb(after: [Mark], tokens: [Token], is_after_list: Bool) -> Bool {
  next = after.first_where(mark => not mark.plays(:filler)) else return false
  if starts_predicate(next, tokens) { return true }
  if next.class() is :subject | :article or next.plays(:guests) { return false }

  // The list lacks the verb in "some chalets contain a kitchen".
  if next.sense is :unknown
      and not tokens[next.first].key.ends_with("ing")
      and not is_after_list
      and after.first_where(mark => mark.class() is :subject | :joiner)?.class() == :subject {
    return true
  }

  between = after[..after.find_where(mark => starts_predicate(mark, tokens)) else return false]
  if between.any(mark => mark.sense is :semicolon) { return false }
  last = between[between.size - 1]
  if last.class() is :location { return false }

  // This closes an aside, as in "some chalets, such as the Alpine, have".
  if last.class() is :joiner { return not is_after_list and not last.is_and_or() }

  joiner = between.find_where(mark => mark.class() is :joiner) else return true
  if between[joiner].plays(:with_word) { return not between.any(mark => mark.sense is :comma) }
  between[joiner..].all(mark => mark.is_list_link() or mark.class() is :unknown)
}

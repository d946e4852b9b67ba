// Attaches each qualifier in one part of a sentence to the subject that it's about.

import ./marks { Mark, has_class, sets }
import ./mentions { Mention }

// Makes a mention of each subject among the marks of one part.
pub fn mentions_in(marks: [Mark]) -> List<Mention> {
  var mentions = marks.filter(mark => mark.class() is :subject).map(subject => Mention { subject })
  var passed = 0
  for at, mark in marks {
    class = mark.class()
    if class is :subject { passed += 1 }
    if mentions.is_empty() or not class.is_qualifier { continue }

    if mark.is_scope() {
      // In "suites have a TV in each bedroom", it's the first group that counts.
      if class is :rooms and not mark.is_exception() and sets(marks[..at], :rooms) { continue }
      for edit mention in mentions { mention.qualifiers.push(mark) }
    } else if subject_ahead(marks, at, passed > 0) is some(ahead) {
      mentions[passed].qualifiers.push(mark)

      // "No pool parties" doesn't deny the pool.
      if class is :negation and is_before_unknown(marks, ahead) {
        mentions[passed].is_unclear = true
      }
    } else if passed > 0 and reaches_back(marks, at) {
      // After a verb, it's about the sentence's subject: "breakfast in the restaurant is free".
      is_of_first = follows_verb(marks, at) and not is_named_again(marks[..at])
      mentions[if is_of_first { 0 } else { passed - 1 }].qualifiers.push(mark)
    } else if class is :negation {
      for edit mention in mentions { mention.is_unclear = true }
    }
  }

  mentions
}

// What was denied is named again, as a new subject, in "no pets: dogs are".
fn is_named_again(marks: [Mark]) -> Bool {
  [first, .., last] = marks.filter(mark => mark.class() is :subject)[..] else return false
  is_denied = first.sense is :phrase(:without(_))
    or marks.any(mark => mark.plays(:negation) and mark.first < last.first)
  is_denied
    and first.sense is :phrase(:amenity(topic, _) | :without(topic) | :fee(topic))
    and last.sense is :phrase(:amenity(again, _) | :fee(again))
    and again == topic
}

// Finds the subject that the qualifier at `from` leads up to. Unknown words just before a subject
// are taken as adjectives, but "free towels at the pool" isn't about the pool.
pub fn subject_ahead(marks: [Mark], from: Int, has_subject_behind: Bool) -> Int? {
  var has_passed_unknown = false
  for at in from + 1..marks.size {
    class = marks[at].class()
    if class is :subject { return at }
    if class is :unknown { has_passed_unknown = true }
    if marks[from].is_price() and class is :unknown | :verb | :rooms { return none }
    if has_passed_unknown and class is :article | :preposition | :verb { return none }
    if has_subject_behind and class is :preposition { return none }
  }

  none
}

// It doesn't in "the pool is not heated", "the bar serves free snacks" or "drinks at the bar are
// free".
fn reaches_back(marks: [Mark], at: Int) -> Bool {
  if is_about_unknown(marks, at) { return false }
  subject = marks.find_where(mark => mark.class() is :subject) else return true
  preposition =
    marks[..subject].find_last_where(mark => mark.class() is :preposition) else return true
  not (has_class(marks[..preposition], :unknown) and follows_verb(marks, at))
}

// Says whether the denial or the cost at `at` is about a word that the phrase list lacks.
pub fn is_about_unknown(marks: [Mark], at: Int) -> Bool {
  match marks[at].class() {
    :negation => is_before_unknown(marks, at)
    :cost => not marks[at].is_price()
      and marks.get(at + 1)?.class() == :unknown
      and not (at > 0 and marks[at - 1].is_be())
    else => false
  }
}

fn is_before_unknown(marks: [Mark], at: Int) -> Bool {
  marks[at + 1..].first_where(mark => mark.class() is not :filler)?.class() == :unknown
}

// Says whether there's a verb between the first subject and `at`.
pub fn follows_verb(marks: [Mark], at: Int) -> Bool {
  subject = marks[..at].find_where(mark => mark.class() is :subject) else return false
  has_class(marks[subject..at], :verb)
}

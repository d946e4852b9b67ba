// Supplies the word that's left out of the second sentence in "Parking is free. Breakfast is not."

import ./marks { Mark }
import ./words { Token }

// What a sentence's last verb says of its subject.
pub type Ending = free | not_free | other

// `latest` is the ending of the sentence before, and is kept up to date.
pub fn complete(edit marks: List<Mark>, tokens: [Token], edit latest: Ending) {
  if latest is not :other
      and cut_at(marks, tokens) is some(at)
      and (latest is :not_free or marks[at].is_not(tokens)) {
    marks.insert(at + 1, Mark { ..marks[at], sense: :phrase(:role(:free)) })
  }

  latest = ending_of(marks, tokens)
}

// "Isn't" is marked as a denial, but it's the verb of its sentence too.
fn is_verb_or_denied_be(mark: Mark, tokens: [Token]) -> Bool {
  mark.class() is :verb or mark.is_denied_be(tokens)
}

// If a sentence stops at its only verb, as "is", "is not" or "isn't", finds the last of that.
fn cut_at(marks: [Mark], tokens: [Token]) -> Int? {
  verb = try marks.find_where(mark => is_verb_or_denied_be(mark, tokens))
  if marks[verb].is_action() or marks[verb].is_colon(tokens) { return none }

  last = if marks.get(verb + 1)?.is_not(tokens) == true { verb + 1 } else { verb }
  stops = marks[last + 1..].all(mark => {
    mark.class() is :joiner or tokens[mark.first].key.ends_with("ly")
  })

  if stops and marks[..verb].any(mark => mark.is_item()) { last } else { none }
}

fn ending_of(marks: [Mark], tokens: [Token]) -> Ending {
  verb = marks.find_last_where(mark => is_verb_or_denied_be(mark, tokens)) else return :other
  rest = marks[verb..]
  if rest[1..].first_where(mark => mark.class() is not :filler | :negation)?.plays(:free) != true
      or rest.any(mark => mark.class() is :subject) {
    return :other
  }

  is_denied = rest.first_where(mark => mark.class() is :negation | :cost)?.class() == :negation
  if is_denied { :not_free } else { :free }
}

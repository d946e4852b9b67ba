// A part is a run of a sentence's marks between two joiners, such as commas and conjunctions.

import ./marks { Mark, has_class }
import ./mentions { Mention }
import ./words { Token }

// Finds the first mark of the part that `at` is in.
pub fn part_start(marks: [Mark], at: Int) -> Int {
  1 + (marks[..at].find_last_where(mark => mark.class() is :joiner) else -1)
}

// Finds the joiner that ends the part that `at` is in, or else the end of the marks.
pub fn part_end(marks: [Mark], at: Int) -> Int {
  at + (marks[at..].find_where(mark => mark.class() is :joiner) else (marks.size - at))
}

// How a part is joined to the one before it.
pub type Joiner = start | comma | and_word | comma_and | or_word | other

// Its mentions are filled in after it's cut.
pub data Part { joiner: Joiner, marks: List<Mark> = [], mentions: List<Mention> = [] }

pub fn split(marks: [Mark]) -> List<Part> {
  var parts = List<Part>(), part = Part { joiner: :start }
  for mark in marks {
    if mark.class() is not :joiner {
      part.marks.push(mark)
    } else if not part.marks.is_empty() {
      parts.push(part)
      part = Part { joiner: joiner_of(mark) }
    } else if part.joiner is :comma and mark.plays(:and_word) {
      part.joiner = :comma_and
    } else if part.joiner is not :start and mark.sense is not :comma {
      part.joiner = joiner_of(mark)
    }
  }

  parts.push(part)
  parts
}

fn joiner_of(mark: Mark) -> Joiner {
  match mark.sense {
    :semicolon => :start
    :comma => :comma
    :phrase(:role(:and_word)) => :and_word
    :phrase(:role(:or_word)) => :or_word
    else => :other
  }
}

// The comma in "free, secure parking" is between adjectives, and doesn't end a part.
pub fn without_adjective_links(marks: [Mark]) -> List<Mark> {
  var kept = List<Mark>(), at = 0
  while at < marks.size {
    size = if marks[at].plays(:free) and comes_before_noun(marks[..at]) {
      1 + (linked_adjectives_size(marks[at + 1..]) else 0)
    } else {
      1
    }

    kept.push(marks[at])
    kept.extend(marks[at + 1..at + size].filter(mark => mark.class() is not :joiner))
    at += size
  }

  kept
}

// It does after "we offer" or "there is", but not after "WiFi is" or "kids stay".
fn comes_before_noun(before: [Mark]) -> Bool {
  last = before.last() else return true
  if last.is_be() { return before.all(mark => mark.class() is :filler | :verb) }
  last.class() is :joiner | :article or last.plays(:verb) or last.plays(:include)
}

// Counts the marks before the subject in ", secure parking" or "and fast, reliable WiFi".
fn linked_adjectives_size(rest: [Mark]) -> Int? {
  size = try rest.find_where(mark => {
    mark.class() is not :unknown | :filler | :location and not can_link_adjectives(mark)
  })

  is_run = rest[size].class() is :subject
    and can_link_adjectives(rest[0])
    and not can_link_adjectives(rest[size - 1])
  if is_run { size } else { none }
}

// An "or" can't, since "free or paid parking" has two sides.
fn can_link_adjectives(mark: Mark) -> Bool { mark.sense is :comma or mark.plays(:and_word) }

// Says whether the "or" between these parts is between what they mention. It isn't in "a balcony
// facing the garden or the sea", "tea or coffee on the balcony" or "never closed or unavailable".
pub fn is_choice(left: [Mark], right: [Mark], tokens: [Token]) -> Bool {
  if right is [word] and word.plays(:negation) and has_class(left, :negation) { return false }

  last = left.find_last_where(mark => mark.class() is :subject)
  first = right.find_where(mark => mark.class() is :subject)
  if last is some(at) and first is none {
    link = at + (left[at..].find_last_where(leads_to_noun) else return true)

    // The second "a" matches the first in "a balcony at the front or a garden".
    return not has_class(left[link..], :unknown)
      or (right.first() is some(next)
        and next.is_a_or_an(tokens)
        and not left[link].is_a_or_an(tokens))
  }

  if first is some(at) and last is none {
    link = right[..at].find_last_where(leads_to_noun) else return true
    return not has_class(right[..link], :unknown)
  }

  true
}

fn leads_to_noun(mark: Mark) -> Bool { mark.class() is :article | :preposition }

// As "a $10 dining credit" is, but not "a $10 garage fee".
pub fn Part.is_priced_item(self) -> Bool {
  @marks[..] is [article, price, noun, ..]
    and article.plays(:article)
    and price.is_price()
    and noun.class() is :unknown
    and not @marks.any(mark => mark.plays(:charged) or mark.plays(:singular_be))
}

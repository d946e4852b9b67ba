// A heading, such as "Family Suite" or "Nearby:", qualifies the claims in the paragraph below it.

import ./marks { Mark }
import ./words { Sentence }

pub type Heading {
  pub readonly qualifiers: List<Mark> = [],
  // Nothing has come under it yet, so a blank line doesn't end it.
  is_fresh: Bool = false,
  // It's "All rooms include:" or the like, whose terms last only as long as its list.
  has_list_terms: Bool = false,
}

pub fn Heading.new() -> Heading { Heading {} }

pub fn Heading.start_paragraph(edit self) {
  if not @is_fresh { self = Heading() }
}

pub fn Heading.has_rooms(self) -> Bool { @qualifiers.any(mark => mark.class() is :rooms) }

// What rates include needs no rooms above it, and may bring its own.
pub fn Heading.add_list_terms(edit self, terms: [Mark]) {
  if terms.is_empty() { return }
  if terms.any(mark => mark.sense is :in_rates(_)) {
    @qualifiers.retain(mark => not terms.any(term => term.class() == mark.class()))
    @is_fresh = true
  } else if not @has_rooms() {
    return
  }

  @qualifiers.extend(terms)
  @has_list_terms = true
}

// Takes up the sentence's qualifiers, if it's a heading.
pub fn Heading.pass(edit self, sentence: Sentence, marks: [Mark]) {
  @is_fresh = false
  if @has_list_terms and not sentence.is_list_item() and marks.any(mark => mark.class() is :verb) {
    @qualifiers.retain(mark => mark.class() is :rooms)
    @has_list_terms = false
  }

  has_subject = marks.any(mark => mark.class() is :subject)
  if heads_with_rooms(sentence, marks, has_subject) {
    first = marks.find_where(mark => mark.class() is :rooms) else return
    @qualifiers = [marks[first]]
    @qualifiers.extend(marks.filter(mark => mark.class() is :rooms and mark.is_exception()))
  } else if is_title(sentence) and not has_subject and not names_something_else(marks) {
    @qualifiers.retain(mark => mark.class() is :rooms)
    @qualifiers.extend(
      marks.filter(mark => mark.class().is_qualifier and mark.sense is not :price(_) | :rooms(_))
    )
  } else {
    if not has_subject and sentence.last_key() == ":" {
      @qualifiers.retain(mark => mark.class() is :rooms)
    }

    return
  }

  @is_fresh = not has_subject
  @has_list_terms = false
}

// "Near the Ritz:" is a heading, but a line with just the hotel's name isn't.
fn names_something_else(marks: [Mark]) -> Bool {
  marks.any(mark => mark.class() is :unknown)
    or (marks.any(mark => mark.sense is :hotel_name)
      and not marks.any(mark => mark.class().is_qualifier))
}

fn is_title(sentence: Sentence) -> Bool {
  sentence.last_key() == ":"
    or (sentence.last_key() is not "." | "!" and not sentence.is_list_item())
}

// As in "Family Suite (sleeps 4)", "Family Suite: sleeps 4." or "Our suites come with:".
fn heads_with_rooms(sentence: Sentence, marks: [Mark], has_subject: Bool) -> Bool {
  at = marks.find_where(mark => not mark.is_small_word()) else return false
  if marks[at].class() is not :rooms { return false }
  if sentence.last_key() == ":" or sentence.tokens.get(marks[at].end)?.key == ":" { return true }

  // "Suites, free WiFi and a pool" is a list.
  if marks.get(at + 1) is some(next)
      and (next.sense is :comma or next.plays(:and_word))
      and has_subject {
    return false
  }

  has_verb = marks.any(mark => {
    mark.class() is :verb
      and mark.sense is not :including(_)
      and sentence.tokens[mark.first].key != "|"
  })

  is_title(sentence) and (sentence.starts_paragraph or not has_subject) and not has_verb
}

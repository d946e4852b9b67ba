// Finds what a sentence says that rooms or rates include, since a service or a fee that they
// include is free. It takes one of those to say so: "amenities include parking" is just a list.

import ./attaching
import ./marks { Mark }
import ./mentions { Mention }
import ./parts { part_end }
import ./words { Token }

// Terms are the qualifiers that "include" stands for: free, and any denial. Those of rates also
// have the rooms, season and condition that the rates are for.
pub type Inclusions {
  terms_by_subject: Map<Size, List<Mark>> = Map(),  // by the subject's first token
  exceptions: List<Size> = [],  // the "not" of each "but not in summer" after what rates include
  // The terms of a sentence such as "All rooms include:", whose list is still to come.
  pub readonly terms_of_list: List<Mark> = [],
}

// A cost of its own comes first, as in "rooms include parking, for a fee". But "rooms don't include
// parking ($10)" isn't denying the amount.
pub fn Inclusions.qualify(self, take mention: Mention) -> Mention {
  terms = @terms_by_subject.get(mention.subject.first) else return mention
  if terms.any(mark => mark.sense is :in_rates(_)) { return @qualify_by_rates(mention, terms) }

  is_denied = terms.any(mark => mark.class() is :negation)
  if not mention.is_chargeable() or (mention.has(:cost) and not is_denied) { return mention }

  added = terms.filter(mark => mark.class() is :cost or not mention.has(:negation))
  Mention { ..mention, qualifiers: mention.qualifiers + added }
}

// Returns the "include" of rooms that don't include this.
pub fn Inclusions.denied_verb(self, mention: Mention) -> Mark? {
  terms = try @terms_by_subject.get(mention.subject.first)
  if terms.any(mark => mark.class() is :negation) { terms.last() } else { none }
}

// Anything can be left out of rates, but only a service or a fee is made free by their list.
fn Inclusions.qualify_by_rates(self, take mention: Mention, terms: [Mark]) -> Mention {
  if terms.first_where(Mark.covers_any_item) is some(cost) { mention.take_terms(cost) }
  takes_cost = mention.is_chargeable()
    or mention.qualifiers.any(mark => mark.class() is :negation and @exceptions.has(mark.first))
  mention.in_scene(terms.filter(mark => mark.class() is not :cost or takes_cost))
}

// A verb with no subject has that of the verb before it, or else the heading's.
pub fn find(marks: [Mark], tokens: [Token], is_under_rooms: Bool) -> Inclusions {
  if not marks.any(mark => mark.plays(:include) or mark.sense is :in_rates(_)) {
    return Inclusions {}
  }

  var found = Inclusions {}, is_of_rooms = is_under_rooms, start = 0, has_verb = false

  // We're between the subject and the verb of "rooms with a view and a bath include".
  var is_describing = false
  for at, mark in marks {
    lead = marks[start..at]
    if mark.class() is :joiner {
      follows_rooms = lead.last()?.class() == :rooms
      if mark.sense is :semicolon { is_of_rooms = is_under_rooms }
      if mark.plays(:which) { is_of_rooms = follows_rooms }
      is_describing =
        (follows_rooms and mark.plays(:with_word)) or (is_describing and mark.is_and_or())
      start = at + 1
      has_verb = false
    } else if mark.opens_clause() and not has_verb and not has_preposition_before(mark, lead) {
      is_of_rooms = true
    } else if mark.plays(:include) or (mark.is_main_verb() and not has_verb) {
      if not is_describing { is_of_rooms = names_rooms(lead, tokens) else is_of_rooms }
      is_describing = false
      has_verb = true
      if mark.plays(:include) and is_of_rooms {
        found.add_list(terms_of_rooms(lead, mark), marks[at..], tokens)
      }
    } else if mark.sense is :in_rates(terms) and not terms.is_passive {
      found.add_list(scopes_of_rates(marks[..at], mark, lead) + [mark], marks[at..], tokens)
    }
  }

  found
}

// The "of" in "all of our rooms" is part of the group, and doesn't count.
fn has_preposition_before(group: Mark, marks: [Mark]) -> Bool {
  marks.any(mark => mark.class() is :preposition and mark.first < group.first)
}

// Says whether the words before a verb have rooms as their subject, or returns none if they have no
// subject. "Room features" and "amenities in all rooms" aren't rooms, but "rooms usually" are.
fn names_rooms(lead: [Mark], tokens: [Token]) -> Bool? {
  nouns = lead.filter(mark => {
    (mark.class() is :rooms and not mark.is_exception())
      or (mark.class() is :unknown and not tokens[mark.first].key.ends_with("ly"))
      or mark.class() is :subject
      or mark.plays(:verb)
  })

  last = nouns.last() else {
    has_other = lead.any(
      mark => mark.class() is :article or mark.plays(:pronoun) or mark.sense is :hotel_name
    )
    return if has_other { false } else { none }
  }

  if last.sense is :rooms(group) and group.is_example { return nouns[0].class() is :rooms }
  last.class() is :rooms
    and not has_preposition_before(last, lead.filter(mark => mark.first >= nouns[0].end))
}

fn terms_of_rooms(lead: [Mark], verb: Mark) -> List<Mark> {
  // The "no" in "rooms with no view include" isn't a denial of what they include.
  noun = lead.find_last_where(mark => mark.class() is :subject | :unknown)
  lead[(noun else 0)..].filter(mark => mark.class() is :negation)
    + [Mark { ..verb, sense: :phrase(:role(:free)) }]
}

// Finds the season and the rooms of "summer rates for the Twin are low and include".
fn scopes_of_rates(before: [Mark], cost: Mark, lead: [Mark]) -> List<Mark> {
  noun = before.find_where(mark => mark.first >= cost.first) else before.size
  start = before[..noun].find_last_where(mark => mark.class() is :joiner | :verb | :subject) else 0
  size = before[noun..].find_where(mark => mark.class() is :verb or mark.sense is :in_rates(_))
  end = noun + (size else (before.size - noun))
  later = lead.filter(mark => before.get(end) is some(verb) and mark.first > verb.first)
  ((copy before[start..end]) + later).filter(Mark.is_scope)
}

// Adds the items of the list after the verb that `rest` starts with, up to the next clause.
fn Inclusions.add_list(edit self, take terms: List<Mark>, rest: [Mark], tokens: [Token]) {
  free = Mark { ..rest[0], sense: :phrase(:role(:free)) }
  if tokens[tokens.size - 1].key == ":" and not rest.any(mark => mark.class() is :subject) {
    @terms_of_list = terms
  }

  // Each item comes after its opener, which is the verb or a joiner.
  var opener = 0
  while opener < rest.size {
    end = part_end(rest, opener + 1)
    item = rest[opener + 1..end]
    if opener > 0 and item.any(mark => mark.class() is :verb and not mark.is_colon(tokens)) {
      return
    }

    // "But not parking" leaves it out of the price, while "but no parking" says that there's none.
    if item.first_where(mark => mark.class() is :negation | :subject) is some(first)
        and first.class() is :negation {
      if tokens[first.first].key is not "not" | "neither" { return }
      if rest[0].sense is :in_rates(_) {
        @exceptions.push(first.first)
        return
      }

      terms = [first, free]
    } else if opener > 0 and ends_list(rest[opener], rest[opener - 1], tokens) {
      return
    }

    is_aside = rest[opener].plays(:with_word)
      or (rest[opener].sense is :comma and end == rest.size and is_remark_on_list(item))
    if not is_aside and attaching.subject_ahead(rest[..end], opener, false) is some(at) {
      @terms_by_subject[rest[at].first] = terms
    }

    opener = end

    // This is the end of "(but not parking)".
    if rest[0].is_left_out() and rest.get(end) is some(next) and tokens[next.first].key == ")" {
      return
    }

    if rest.get(end) is some(next) and tokens[next.first].key == "(" {
      opener += rest[end..].find_where(mark => tokens[mark.first].key == ")") else return
    }
  }
}

// A list goes on after the "with" of "a TV with cable", and after a remark in brackets.
fn ends_list(joiner: Mark, before: Mark, tokens: [Token]) -> Bool {
  if joiner.plays(:with_word) { return before.sense is :comma }
  not joiner.is_list_link() and tokens[joiner.first].key != ")"
}

// As after the comma in "breakfast, served in the spa" or "breakfast, parking available".
fn is_remark_on_list(item: [Mark]) -> Bool {
  item.last_where(mark => not mark.plays(:charged))?.class() != :subject
    or item.any(mark => mark.class() is :preposition | :location)
}

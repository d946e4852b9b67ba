// Works out which qualifiers belong to which of the things that a sentence mentions. A sentence is
// cut into parts at its commas and conjunctions, and a qualifier stays in its own part unless it's
// shared along a list, as in "no pool or gym".

import ./afterthoughts
import ./attaching
import ./denials
import ./marks { Class, Group, Mark, When, has_class, sets }
import ./parts { Joiner, Part, is_choice, split, without_adjective_links }
import ./phrases { PhraseList }
import ./sharing
import ./words { Token }

pub data Mention {
  subject: Mark,
  qualifiers: List<Mark> = [],
  // There's a "not" beside it that may be about something else, as in "no glass in the pool".
  is_unclear: Bool = false,
  // It's one side of an "or".
  is_alternative: Bool = false,
  // It's the second claim of "$5 per hour or $20 per day".
  is_second_price: Bool = false,
}

pub fn Mention.has(self, class: Class) -> Bool { has_class(@qualifiers, class) }

// Finds its subject among the marks that it was read from.
pub fn Mention.position_in(self, marks: [Mark]) -> Int {
  marks.find_where(mark => mark == @subject) else panic("a subject is one of the marks")
}

pub fn Mention.is_left_out(self) -> Bool { @qualifiers.any(mark => mark.is_left_out()) }

// Two denials cancel, as in "never closed". One that only repeats another isn't among them.
pub fn Mention.is_denied(self) -> Bool { @qualifiers.count(mark => mark.plays(:negation)) % 2 == 1 }

pub fn Mention.names_charge(self) -> Bool {
  @subject.sense is :phrase(:fee(_)) or @qualifiers.any(mark => mark.plays(:charged))
}

// It's a service or a fee, so a "free" that's said of a list can be its own.
pub fn Mention.is_chargeable(self) -> Bool {
  @subject.sense is :phrase(:amenity(_, true) | :fee(_))
}

// It has an amount, a word for free or the terms of rates. A mere "for a fee" doesn't count, since
// it leaves room for an amount.
pub fn Mention.has_stated_cost(self) -> Bool {
  @qualifiers.any(mark => mark.class() is :cost and not mark.plays(:charged))
}

// It's called free, or a charge for it is denied.
pub fn Mention.is_free(self) -> Bool {
  if @is_left_out() or @qualifiers.any(Mark.is_price) { return false }
  if @qualifiers.any(mark => mark.says_free()) {
    not @is_denied()
  } else {
    @names_charge() and @is_denied()
  }
}

// Adds the heading's qualifiers where the mention has none of its own. They take the subject's
// position, since they're outside the sentence.
pub fn Mention.under(self, heading: [Mark]) -> Mention {
  keeps_own_terms =
    @has(:cost) or @has(:negation) or (has_class(heading, :cost) and not @is_chargeable())
  usable = heading.filter(mark => mark.class() is not :cost | :negation or not keeps_own_terms)
  var qualified = @in_scene(usable.map(mark => Mark { ..@subject, sense: mark.sense }))
  if heading.first_where(Mark.covers_any_item) is some(mark) and not @has(:negation) {
    qualified.take_terms(Mark { ..@subject, sense: mark.sense })
  }

  qualified
}

// Puts the terms of rates in place of any cost but an amount, unless it's said to be free, as in
// "the sauna, which is free in winter".
pub fn Mention.take_terms(edit self, cost: Mark) {
  if @qualifiers.any(mark => mark.plays(:free) and mark.first > @subject.first) { return }
  @qualifiers.retain(mark => mark.class() is not :cost or mark.is_price())
  @qualifiers.push(cost)
}

// Adds those of the scene's qualifiers whose class it has none of.
pub fn Mention.in_scene(self, scene: [Mark]) -> Mention {
  Mention {
    ..self,
    qualifiers: @qualifiers + scene.filter(mark => not sets(@qualifiers, mark.class())),
  }
}

pub fn find(marks: [Mark], tokens: [Token], list: PhraseList) -> List<Mention> {
  var parts = split(without_adjective_links(marks))
  for edit part in parts {
    part.mentions = attaching.mentions_in(part.marks)
    for edit mention in part.mentions { denials.settle_repeats(edit mention, tokens, list) }
  }

  for at in 1..parts.size {
    if parts[at].joiner is not :or_word { continue }
    if not is_choice(parts[at - 1].marks, parts[at].marks, tokens) { continue }
    for edit part in parts[at - 1..=at] {
      for edit mention in part.mentions { mention.is_alternative = true }
    }
  }

  sharing.share(edit parts, tokens)
  gather(parts, tokens, list)
}

// Says whether the first of these parts is the next item of a list, with an amount of its own. It
// isn't in "parking, a $20 supplement" or "and a $20 supplement applies".
fn is_next_item(rest: [Part], tokens: [Token]) -> Bool {
  rest[0].is_priced_item()
    and rest.first_where(part => part.joiner is not :comma)?.joiner
      is some(:and_word | :comma_and | :or_word)
    and not rest[0].marks.any(mark => tokens[mark.first].key is "applies" | "apply")
}

// A part that mentions nothing sets the scene for what follows, or adds to what came before.
fn gather(parts: [Part], tokens: [Token], list: PhraseList) -> List<Mention> {
  var found = List<Mention>(), scene = List<Mark>(), clause_start = 0, is_past_verb = false
  for at, part in parts {
    if part.joiner is :start {
      scene.clear()
      clause_start = found.size
    }

    if found.size > clause_start and noted_rooms(part, tokens) is some(rooms) {
      edit last = found[found.size - 1]
      last.qualifiers.retain(mark => mark.class() is not :rooms or mark.is_exception())
      last.qualifiers.push(rooms)
      continue
    }

    // The condition in "children stay free and breakfast is included" is only on the first half.
    if found.size == clause_start
        and part.joiner is :and_word | :comma_and
        and has_class(part.marks, :verb) {
      scene.retain(mark => mark.class() is not :condition)
    }

    // "Many visitors are families, and parking is free" says nothing of the visitors' parking.
    if is_past_verb and is_statement(part) {
      scene.retain(mark => mark.sense is not :rooms(Group { is_guess: true, .. }))
    }

    opens_with_rooms = part.marks.any(mark => mark.opens_clause())
    if opens_with_rooms {
      scene.retain(mark => mark.class() is not :rooms)
      scene.extend(opening_rooms(part))
    }

    is_past_verb = has_class(part.marks, :verb) or (is_past_verb and not opens_with_rooms)
    start = found.size
    if not part.mentions.is_empty() {
      if found.size == clause_start { scene.extend(opening_scopes(part)) }
      for mention in part.mentions { found.push(mention.in_scene(scene)) }
    } else if found.size == clause_start {
      scene.extend(
        part.marks.filter(mark => mark.class() is :season | :condition or mark.is_exception())
      )
    } else if not opens_with_rooms and not is_next_item(parts[at..], tokens) {
      afterthoughts.add(edit found, part, tokens, list)
    }

    if has_class(scene, :rooms) and not part.marks.any(Mark.is_be) and not found.is_empty() {
      for edit mention in found[min(start, found.size - 1)..] { mention.doubt_price_in(part) }
    }
  }

  found
}

// Finds the rooms of "a balcony (some rooms)" or "a balcony, suites only". The "(bedroom only)"
// after a TV doesn't say which rooms have one.
fn noted_rooms(part: Part, tokens: [Token]) -> Mark? {
  [rooms] = part.marks.filter(mark => mark.class() is not :article | :filler) else return none
  :rooms(group) = rooms.sense else return none
  is_note =
    tokens.get(part.marks[0].first - 1)?.key == "(" or part.marks.any(mark => mark.plays(:only))

  // not "(some with a bath)"
  is_whole = tokens.get(part.marks[part.marks.size - 1].end)?.kind != :word
  says_which = group.is_named or group.quantifier == :at_least_one
  narrows = not group.is_exception and not group.is_example
  if is_note and is_whole and says_which and narrows { rooms } else { none }
}

fn is_statement(part: Part) -> Bool {
  part.marks.find_where(Mark.is_be) is some(verb) and has_class(part.marks[..verb], :subject)
}

// The group that opens a clause, with its exceptions.
fn opening_rooms(part: Part) -> List<Mark> {
  first = part.marks.first_where(mark => mark.opens_clause())?.first
  part.marks.filter(mark => mark.class() is :rooms and (mark.first == first or mark.is_exception()))
}

// In "rooms with breakfast from $120", the price is likely the room's.
fn Mention.doubt_price_in(edit self, part: Part) {
  price = part.marks.first_where(Mark.is_price) else return
  if not @qualifiers.has(price) { return }
  if @is_chargeable() { @is_unclear = true } else { @qualifiers.retain(mark => mark != price) }
}

// Finds the season in "in summer we serve breakfast and dinner".
fn opening_scopes(part: Part) -> List<Mark> {
  if part.marks[0].class() is not :preposition { return [] }
  part.marks.filter(
    mark => mark.class() is :season | :condition and mark.first < part.mentions[0].subject.first
  )
}

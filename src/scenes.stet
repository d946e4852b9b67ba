// Gathers the mentions of a sentence's parts. The scene is the rooms, season and condition that one
// part sets for those after it, as "in summer, suites have" does, up to the next semicolon.

import ./afterthoughts
import ./marks { Group, Mark, has_class }
import ./mentions { Mention }
import ./parts { Part }
import ./phrases { PhraseList }
import ./words { Token }

type Scene {
  scopes: List<Mark> = [],
  // There's been a verb since rooms last opened a clause.
  is_past_verb: Bool = false,
}

// A part that mentions nothing sets the scene if it comes before the first mention, and otherwise
// adds to the mention before it.
pub fn gather(parts: [Part], tokens: [Token], list: PhraseList) -> List<Mention> {
  var found = List<Mention>(), scene = Scene {}, has_mention = false
  for at, part in parts {
    if part.joiner is :start {
      scene.scopes.clear()
      has_mention = false
    }

    if not has_mention {
      scene.open_with(part)
    } else if noted_rooms(part, tokens) is some(rooms) {
      replace_rooms(edit found[found.size - 1], rooms)
    } else {
      scene.go_on_to(part)
      if only_adds_to_last(parts[at..], tokens) {
        afterthoughts.add(edit found, part, tokens, list)
      }
    }

    for mention in part.mentions {
      found.push(mention.in_scene(scene.scopes))
      has_mention = true
    }

    // The part's own mentions may have its price, and so may the one that it added to.
    if has_mention and scene.room_price_in(part) is some(price) {
      for edit mention in found[found.size - max(part.mentions.size, 1)..] {
        doubt_price(edit mention, price)
      }
    }
  }

  found
}

// Takes in a part that no mention comes before.
fn Scene.open_with(edit self, part: Part) {
  // The condition in "children stay free and breakfast is included" is only on the first half.
  if part.joiner is :and_word | :comma_and and has_class(part.marks, :verb) {
    @scopes.retain(mark => mark.class() is not :condition)
  }

  @go_on_to(part)
  @scopes.extend(opening_scopes(part))
}

// Takes in the rooms of any part, which replace the earlier ones if they open a clause.
fn Scene.go_on_to(edit self, part: Part) {
  // "Many visitors are families, and parking is free" says nothing of the visitors' parking.
  if @is_past_verb and is_statement(part) {
    @scopes.retain(mark => mark.sense is not :rooms(Group { is_guess: true, .. }))
  }

  if opens_with_rooms(part) {
    @scopes.retain(mark => mark.class() is not :rooms)
    @scopes.extend(opening_rooms(part))
    @is_past_verb = false
  }

  if has_class(part.marks, :verb) { @is_past_verb = true }
}

// In "rooms with breakfast from $120", the price is likely the room's.
fn Scene.room_price_in(self, part: Part) -> Mark? {
  if not has_class(@scopes, :rooms) or part.marks.any(Mark.is_be) { return none }
  copy part.marks.first_where(Mark.is_price)
}

fn doubt_price(edit mention: Mention, price: Mark) {
  if not mention.qualifiers.has(price) { return }
  if mention.is_chargeable() {
    mention.is_unclear = true
  } else {
    mention.qualifiers.retain(mark => mark != price)
  }
}

fn replace_rooms(edit mention: Mention, rooms: Mark) {
  mention.qualifiers.retain(mark => mark.class() is not :rooms or mark.is_exception())
  mention.qualifiers.push(rooms)
}

// Says whether the first of these parts is an afterthought to the mention before it.
fn only_adds_to_last(rest: [Part], tokens: [Token]) -> Bool {
  rest[0].mentions.is_empty() and not opens_with_rooms(rest[0]) and not is_next_item(rest, tokens)
}

fn opens_with_rooms(part: Part) -> Bool { part.marks.any(Mark.opens_clause) }

// Finds the rooms of "a balcony (some rooms)" or "a balcony, suites only". The "(bedroom only)"
// after a TV doesn't say which rooms have one.
fn noted_rooms(part: Part, tokens: [Token]) -> Mark? {
  [rooms] = part.marks.filter(mark => mark.class() is not :article | :filler) else return none
  :rooms(group) = rooms.sense else return none
  is_note =
    tokens.get(part.marks[0].first - 1)?.key == "(" or part.marks.any(mark => mark.plays(:only))

  // not "(some with a bath)"
  is_whole = tokens.get(part.marks[part.marks.size - 1].end)?.kind != :word
  says_which = group.is_named or group.quantifier == :at_least_one
  narrows = not group.is_exception and not group.is_example
  if is_note and is_whole and says_which and narrows { rooms } else { none }
}

// Says whether the first of these parts is the next item of a list, with an amount of its own. It
// isn't in "parking, a $20 supplement" or "and a $20 supplement applies".
fn is_next_item(rest: [Part], tokens: [Token]) -> Bool {
  rest[0].is_priced_item()
    and rest.first_where(part => part.joiner is not :comma)?.joiner
      is some(:and_word | :comma_and | :or_word)
    and not rest[0].marks.any(mark => tokens[mark.first].key is "applies" | "apply")
}

fn is_statement(part: Part) -> Bool {
  part.marks.find_where(Mark.is_be) is some(verb) and has_class(part.marks[..verb], :subject)
}

// The group that opens a clause, with its exceptions.
fn opening_rooms(part: Part) -> List<Mark> {
  first = part.marks.first_where(mark => mark.opens_clause())?.first
  part.marks.filter(mark => mark.class() is :rooms and (mark.first == first or mark.is_exception()))
}

// Finds the season in "in summer, we serve breakfast" or "in summer we serve breakfast and dinner".
fn opening_scopes(part: Part) -> List<Mark> {
  first = part.mentions.first() else return part.marks.filter(
    mark => mark.class() is :season | :condition or mark.is_exception()
  )
  if part.marks[0].class() is not :preposition { return [] }
  part.marks.filter(
    mark => mark.class() is :season | :condition and mark.first < first.subject.first
  )
}

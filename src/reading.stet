// Reads a description into promises.

import ./marks { Mark }
import ./mentions { Mention }
import ./phrases { PhraseList, Role }
import ./prices
import ./promises { Assertion, Promise, Rooms }
import ./records { Hotel }
import ./seasons
import ./words { Sentence }

// Byte offsets in the description.
pub data Span { start: Size, end: Size }

pub data Statement { promise: Promise, sentence: Span, words: Span }

pub fn read(description: Str, hotel: Hotel, list: PhraseList) -> List<Statement> {
  var statements = List<Statement>()
  for sentence in words.sentences(description) {
    if sentence.tokens[sentence.tokens.size - 1].key == "?" { continue }
    for mention in mentions.find(marks_of(sentence, hotel, list)) {
      statements.push(Statement {
        promise: promise_of(mention, hotel),
        sentence: Span { start: sentence.start(), end: sentence.end() },
        words: span_of(mention, sentence),
      })
    }
  }

  statements
}

fn marks_of(sentence: Sentence, hotel: Hotel, list: PhraseList) -> List<Mark> {
  tokens = sentence.tokens
  seasons.join(prices.join(marks.find(tokens, list), tokens), tokens, hotel)
}

fn span_of(mention: Mention, sentence: Sentence) -> Span {
  var first = mention.subject.first, end = mention.subject.end
  for mark in mention.qualifiers {
    first = min(first, mark.first)
    end = max(end, mark.end)
  }

  Span { start: sentence.tokens[first].start, end: sentence.tokens[end - 1].end }
}

fn says(mention: Mention, role: Role) -> Bool { mention.qualifiers.any(mark => mark.plays(role)) }

fn promise_of(mention: Mention, hotel: Hotel) -> Promise {
  negations = mention.qualifiers.count(mark => mark.plays(:negation))
  (assertion, is_negated) = assertion_of(mention, negations % 2 == 1)

  // "A crib on request" is still false if there's no crib at all, so it can be tested.
  is_hedged = mention.has(:condition)
  is_plain_offer = assertion is :offered(_) and not is_negated
  places = promises.every_place(hotel.rooms.size)

  Promise {
    assertion,
    is_negated,
    location: if says(mention, :nearby) and not says(mention, :on_site) {
      :nearby
    } else {
      :on_site
    },
    rooms: Rooms { quantifier: if is_hedged { :at_least_one } else { :every_one }, places },
    season: seasons.season_of(mention.qualifiers),
    has_condition: mention.is_unclear or (is_hedged and not is_plain_offer),
  }
}

// Returns what's asserted, and whether it's denied.
fn assertion_of(mention: Mention, is_negated: Bool) -> (Assertion, Bool) {
  match mention.subject.sense {
    :phrase(:amenity(topic, _)) =>
      cost_of(mention, topic, is_negated) else (:offered(topic), is_negated)
    :phrase(:fee(topic)) =>
      cost_of(mention, topic, is_negated) else (charge(topic, is_negated), false)
    :phrase(:role(:no_mandatory_fees)) => (:no_mandatory_fees, false)
    :phrase(:without(topic)) => (:offered(topic), not is_negated)
    else => panic("only these marks are subjects")
  }
}

fn cost_of(mention: Mention, topic: Str, is_negated: Bool) -> (Assertion, Bool)? {
  for mark in mention.qualifiers {
    if mark.sense is :price(price) { return (:costs(topic, price), is_negated) }
  }

  // "The resort fee is included" means that nothing more is billed, as "free" does.
  if says(mention, :free) { return (:free(topic), is_negated) }
  if says(mention, :charged) { (charge(topic, is_negated), false) } else { none }
}

fn charge(topic: Str, is_negated: Bool) -> Assertion {
  if is_negated { :free(topic) } else { :charged(topic) }
}

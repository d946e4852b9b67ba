// Reads a description into promises.

import ./amounts
import ./choices
import ./clauses
import ./headings { Heading }
import ./inclusions { Inclusions }
import ./layout
import ./loose_amounts { Ledger }
import ./mark_passes { Marker }
import ./marks { Group, Mark, RateTerms }
import ./mention_passes
import ./mentions { Mention }
import ./periods
import ./phrases { PhraseList, Role }
import ./promises { Promise }
import ./promising
import ./rates
import ./records { Hotel }
import ./second_prices
import ./short_forms { Ending }
import ./words { Sentence, Token }
import ./worths

// Byte offsets in the description.
pub data Span { start: Size, end: Size }

pub data Statement { promise: Promise, sentence: Span, words: Span }

pub fn read(description: Str, hotel: Hotel, list: PhraseList) -> List<Statement> {
  marker = Marker(hotel, list)
  var statements = List<Statement>(), heading = Heading(), latest: Group? = none
  var latest_rates: rates.Subject? = none, ledger = Ledger(), ending = Ending.other
  for sentence in take layout.sentences(description, marker) {
    if sentence.starts_paragraph {
      heading.start_paragraph()
      latest_rates = none
      ending = :other
      if heading.qualifiers.is_empty() { latest = none }
    }

    if sentence.last_key() == "?" { continue }
    ledger.start_sentence(sentence)
    earlier = copy latest
    whole = Span { start: sentence.start(), end: sentence.end() }
    for clause in clauses.split(sentence, list, marker.rooms.phrases) {
      var spoken_of = if clause.refers_back { latest } else { earlier }
      var found = marker.marks_of(clause.sentence.tokens, edit spoken_of, edit latest_rates)
      if spoken_of != earlier { latest = spoken_of }

      short_forms.complete(edit found, clause.sentence.tokens, edit ending)
      heading.pass(clause.sentence, found)
      found = worths.remove(found, clause.sentence.tokens, list, heading)
      included = inclusions.find(found, clause.sentence.tokens, heading.has_rooms())
      plain = mention_passes.mentions_of(found, clause.sentence.tokens, list)
      var settled = List<Mention>(), priced = List<Mention>()
      for at in 0..plain.size {
        var mention = in_context(included.qualify(plain[at]), found, heading, earlier) else continue
        if not is_in_contrast(plain, at) {
          amounts.settle(edit mention, included, found, clause.sentence.tokens, list)
        }

        settled.push(mention)
      }

      settled = second_prices.add(settled, found, clause.sentence.tokens, list)
      for mention in choices.join(settled, found, clause.sentence.tokens, list) {
        timed = periods.qualify(mention, found, clause.sentence.tokens, list)
        promise = promising.promise_of(timed, hotel)
        ledger.add_charge(statements.size, promise, mention, found, clause.sentence.tokens)
        statements.push(Statement {
          promise,
          sentence: whole,
          words: span_of(timed, clause.sentence),
        })

        if loose_amounts.tested_price(promise) is not none { priced.push(mention) }
      }

      ledger.add_amounts(clause.sentence, found, priced, list)
      heading.add_list_terms(included.terms_of_list)
    }

    for at in ledger.in_doubt() { statements[at].promise.has_loose_amount = true }
  }

  statements
}

// Adds what the earlier sentences say. Beds and guests belong to a room, so with none named, they
// belong to the one last spoken of. Returns none if it isn't a claim after all.
fn in_context(mention: Mention, found: [Mark], heading: Heading, latest: Group?) -> Mention? {
  sense = mention.subject.sense
  if sense is :sleeps(occupancy) and not mention.has(:rooms) {
    mentions_rooms = heading.has_rooms() or found.any(mark => mark.class() is :rooms)
    if not occupancy.stands_alone or (occupancy.is_of_hotel and not mentions_rooms) { return none }
  }

  qualified = mention.under(heading.qualifiers)
  if sense is :beds(_, _) | :sleeps(_) and latest is some(group) {
    qualified.under([Mark { ..mention.subject, sense: :rooms(group) }])
  } else {
    qualified
  }
}

// Each side of "$20 in summer and $10 in winter" has its own amount already.
fn is_in_contrast(found: [Mention], at: Int) -> Bool {
  [at - 1, at + 1].any(other => found.get(other)?.subject == found[at].subject)
}

fn span_of(mention: Mention, sentence: Sentence) -> Span {
  var first = mention.subject.first, end = mention.subject.end
  for mark in mention.qualifiers {
    first = min(first, mark.first)
    end = max(end, mark.end)
  }

  Span { start: sentence.tokens[first].start, end: sentence.tokens[end - 1].end }
}

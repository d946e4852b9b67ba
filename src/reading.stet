// Reads a description into promises.

import ./amounts
import ./asides
import ./capacities
import ./choices
import ./clauses
import ./denials
import ./distances
import ./former_prices
import ./headings { Heading }
import ./hotel_names
import ./hours
import ./inclusions { Inclusions }
import ./loose_amounts { Ledger }
import ./marks { Group, Mark, RateTerms }
import ./mention_passes
import ./mentions { Mention }
import ./periods
import ./phrases { PhraseList, Role }
import ./prices
import ./promises { Promise }
import ./promising
import ./rates
import ./records { Hotel }
import ./room_groups
import ./room_names { RoomIndex }
import ./room_prices
import ./seasons
import ./second_prices
import ./short_forms { Ending }
import ./tables
import ./unknown_rooms
import ./words { Sentence, Token }
import ./worths
import ./wrapping

// Byte offsets in the description.
pub data Span { start: Size, end: Size }

pub data Statement { promise: Promise, sentence: Span, words: Span }

type Reader { hotel: read Hotel, list: read PhraseList, names: RoomIndex }

pub fn read(description: Str, hotel: Hotel, list: PhraseList) -> List<Statement> {
  reader = Reader { hotel, list, names: RoomIndex(hotel, list) }
  var statements = List<Statement>(), heading = Heading(), latest: Group? = none
  var latest_rates: rates.Subject? = none, ledger = Ledger(), ending = Ending.other
  lines = words.sentences(description, hotel_names.tokens(description, hotel, list))
  rows = tables.join_lines(tables.split_rows(lines, description, list), list, reader.names.phrases)
  for sentence in take reader.join_follow_ups(wrapping.rejoin(rows, list)) {
    if sentence.starts_paragraph {
      heading.start_paragraph()
      latest_rates = none
      ending = :other
      if heading.qualifiers.is_empty() { latest = none }
    }

    if sentence.last_key() == "?" { continue }
    ledger.start_sentence(sentence)
    earlier = copy latest
    whole = Span { start: sentence.start(), end: sentence.end() }
    for clause in clauses.split(sentence, list, reader.names.phrases) {
      var spoken_of = if clause.refers_back { latest } else { earlier }
      var found = reader.marks_of(clause.sentence, edit spoken_of, edit latest_rates)
      if spoken_of != earlier { latest = spoken_of }

      short_forms.complete(edit found, clause.sentence.tokens, edit ending)
      heading.pass(clause.sentence, found)
      found = worths.remove(found, clause.sentence.tokens, list, heading)
      included = inclusions.find(found, clause.sentence.tokens, heading.has_rooms())
      plain = mention_passes.mentions_of(found, clause.sentence.tokens, list)
      var settled = List<Mention>(), priced = List<Mention>()
      for at in 0..plain.size {
        var mention = in_context(included.qualify(plain[at]), found, heading, earlier) else continue
        if not is_in_contrast(plain, at) {
          reader.settle_amount(edit mention, included, found, clause.sentence.tokens)
        }

        settled.push(mention)
      }

      settled = second_prices.add(settled, found, clause.sentence.tokens, list)
      for mention in choices.join(settled, found, clause.sentence.tokens, list) {
        timed = periods.qualify(mention, found, clause.sentence.tokens, list)
        promise = promising.promise_of(timed, hotel)
        ledger.add_charge(statements.size, promise, mention, found, clause.sentence.tokens)
        statements.push(Statement {
          promise,
          sentence: whole,
          words: span_of(timed, clause.sentence),
        })

        if loose_amounts.tested_price(promise) is not none { priced.push(mention) }
      }

      ledger.add_amounts(clause.sentence, found, priced, list)
      heading.add_list_terms(included.terms_of_list)
    }

    for at in ledger.in_doubt() { statements[at].promise.has_loose_amount = true }
  }

  statements
}

fn Reader.marks_of(
  self,
  sentence: Sentence,
  edit latest: Group?,
  edit latest_rates: rates.Subject?,
) -> List<Mark> {
  tokens = sentence.tokens
  var found = marks.find(tokens, @list, @names.phrases)
  seasons.settle_verbs(edit found, tokens, @list)
  hours.settle(edit found, tokens)
  found = prices.join(found, tokens, @dollar())
  tables.join_cells(edit found, tokens, @list)
  found = distances.join(found, tokens)
  found = seasons.join(found, tokens, @hotel, @list)
  found = capacities.join(found, tokens, @list)
  former_prices.remove(edit found, tokens, @list)
  found = room_prices.mark_including(found, tokens, @list)
  found = rates.mark(found, tokens, @list, edit latest_rates)
  unknown_rooms.mark_nouns(edit found, tokens, @list)
  unknown_rooms.mark_the_rest(edit found, tokens, @list)
  found = room_groups.join(found, tokens, @list, @names, edit latest)
  asides.repeat_subjects(edit found, tokens, @list, edit latest)
  room_prices.narrow_room_rates(edit found, tokens, @list)
  room_prices.repeat_rooms(edit found)
  denials.settle(edit found, tokens)
  found
}

// The records' currency, if it's a kind of dollar.
fn Reader.dollar(self) -> Text? {
  code = try @hotel.currency_code
  if @list.is_dollar(code) { code } else { none }
}

// "We have a pool. It's open in summer." is read, and quoted, as one sentence.
fn Reader.join_follow_ups(self, take sentences: List<Sentence>) -> List<Sentence> {
  var joined = List<Sentence>()
  for sentence in take sentences {
    if edit joined.last() is some(last) and @is_follow_up(sentence, last) {
      last.tokens.extend(sentence.tokens)
    } else {
      joined.push(sentence)
    }
  }

  joined
}

fn Reader.is_follow_up(self, sentence: Sentence, before: Sentence) -> Bool {
  if sentence.starts_paragraph or sentence.last_key() == "?" { return false }

  // As in "Breakfast was $15. Now $10."
  is_update = @list.has_cue(:now, sentence.tokens) and @list.has_any_cue([:was], before.tokens)
  if not is_update and @list.longest(sentence.tokens)?.meaning != :role(:pronoun) { return false }

  var latest: Group? = none, latest_rates: rates.Subject? = none
  found = @marks_of(sentence, edit latest, edit latest_rates)
  found.any(mark => mark.class() is :cost | :season | :location)
    and not found.any(mark => mark.class() is :subject)
}

// Adds what the earlier sentences say. Beds and guests belong to a room, so with none named, they
// belong to the one last spoken of. Returns none if it isn't a claim after all.
fn in_context(mention: Mention, found: [Mark], heading: Heading, latest: Group?) -> Mention? {
  sense = mention.subject.sense
  if sense is :sleeps(occupancy) and not mention.has(:rooms) {
    mentions_rooms = heading.has_rooms() or found.any(mark => mark.class() is :rooms)
    if not occupancy.stands_alone or (occupancy.is_of_hotel and not mentions_rooms) { return none }
  }

  qualified = mention.under(heading.qualifiers)
  if sense is :beds(_, _) | :sleeps(_) and latest is some(group) {
    qualified.under([Mark { ..mention.subject, sense: :rooms(group) }])
  } else {
    qualified
  }
}

// Each side of "$20 in summer and $10 in winter" has its own amount already.
fn is_in_contrast(found: [Mention], at: Int) -> Bool {
  [at - 1, at + 1].any(other => found.get(other)?.subject == found[at].subject)
}

// Gives what isn't included its own amount, in place of any that it took from along its list.
fn Reader.settle_amount(
  self,
  edit mention: Mention,
  included: Inclusions,
  found: [Mark],
  tokens: [Token],
) {
  cost = (copy mention.qualifiers.first_where(mark => mark.is_left_out()))
    else included.denied_verb(mention)
    else denial_before_fee(mention, found)
    else return
  amount = amounts.find(mention, cost, found, tokens, @list)

  // "Rooms do not include a TV" says that there's none.
  if amount is not :given(_) and not mention.has(:cost) and not mention.is_chargeable() { return }

  // A price beside rooms was in doubt, as it might have been theirs.
  if mention.qualifiers.any(Mark.is_price) { mention.is_unclear = false }
  mention.qualifiers.retain(mark => not mark.is_price())
  match amount {
    :given(price) => {
      terms = RateTerms { is_left_out: true, is_some: cost.is_of_some_rates() }
      mention.take_terms(Mark { ..cost, sense: :in_rates(terms) })
      mention.qualifiers.push(price)
      mention.is_unclear = false
    }
    :unclear => mention.is_unclear = true
    :missing => {}
  }
}

// Finds the denial of "rates don't include extras like the resort fee", whose list misses the fee.
fn denial_before_fee(mention: Mention, found: [Mark]) -> Mark? {
  if mention.subject.sense is not :phrase(:fee(_)) or mention.has(:cost) or mention.has(:negation) {
    return none
  }

  copy found.last_where(mark => mark.is_left_out() and mark.first < mention.subject.first)
}

fn span_of(mention: Mention, sentence: Sentence) -> Span {
  var first = mention.subject.first, end = mention.subject.end
  for mark in mention.qualifiers {
    first = min(first, mark.first)
    end = max(end, mark.end)
  }

  Span { start: sentence.tokens[first].start, end: sentence.tokens[end - 1].end }
}

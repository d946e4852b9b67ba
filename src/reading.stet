// Reads a description into promises. It's cut into sentences and clauses. Each clause's words
// become marks, its marks become mentions, and each mention becomes a promise.

import ./amounts
import ./choices
import ./clauses { Clause }
import ./headings { Heading }
import ./inclusions { Inclusions }
import ./layout
import ./loose_amounts { Ledger }
import ./mark_passes { Marker }
import ./marks { Group, Mark }
import ./mention_passes
import ./mentions { Mention }
import ./periods
import ./phrases { PhraseList }
import ./promises { Promise }
import ./promising
import ./rates
import ./records { Hotel }
import ./second_prices
import ./short_forms { Ending }
import ./words { Sentence, Token }
import ./worths

// Byte offsets in the description.
pub data Span { start: Size, end: Size }

pub data Statement { promise: Promise, sentence: Span, words: Span }

// What the earlier sentences leave for the next one.
type Context {
  heading: Heading = Heading(),
  rooms: Group? = none,          // the rooms that were last spoken of
  rates: rates.Subject? = none,  // the rates that "they" or "it" would mean
  ending: Ending = :other,       // what "Breakfast is not." would take its "free" from
  ledger: Ledger = Ledger(),     // the charges and amounts that may yet belong together
}

type Reader { marker: Marker, context: Context = Context {}, statements: List<Statement> = [] }

pub fn read(description: Str, hotel: Hotel, list: PhraseList) -> List<Statement> {
  var reader = Reader { marker: Marker(hotel, list) }
  sentences = layout.sentences(description, reader.marker)
  for sentence in take sentences { reader.read_sentence(sentence) }
  take reader.statements
}

// Only a heading that has nothing under it yet outlasts a blank line, and keeps its rooms.
fn Context.start_paragraph(edit self) {
  @heading.start_paragraph()
  @rates = none
  @ending = :other
  if @heading.qualifiers.is_empty() { @rooms = none }
}

fn Reader.read_sentence(edit self, take sentence: Sentence) {
  if sentence.starts_paragraph { @context.start_paragraph() }
  if sentence.last_key() == "?" { return }

  @context.ledger.start_sentence(sentence)
  earlier_rooms = copy @context.rooms
  whole = Span { start: sentence.start(), end: sentence.end() }
  for clause in clauses.split(sentence, @marker.list, @marker.rooms.phrases) {
    @read_clause(clause, whole, earlier_rooms)
  }

  // This waits for the whole sentence, since a later clause may have a charge's amount.
  for at in @context.ledger.in_doubt() { @statements[at].promise.has_loose_amount = true }
}

// `whole` is the clause's sentence, and `earlier_rooms` were the last spoken of before that.
fn Reader.read_clause(edit self, clause: Clause, whole: Span, earlier_rooms: Group?) {
  tokens = clause.sentence.tokens
  var marks = @marks_of(clause, earlier_rooms)

  // A heading covers its own line's claims too, so it's taken up before anything asks for it.
  @context.heading.pass(clause.sentence, marks)

  // What a free thing is worth has to go before a mention can take it for a price.
  marks = worths.remove(marks, tokens, @marker.list, @context.heading)
  included = inclusions.find(marks, tokens, @context.heading.has_rooms())
  found = @mentions_of(marks, tokens, included, earlier_rooms)
  @add_statements(found, marks, clause.sentence, whole)

  // The terms of "Rates include:" are only for the lines below it.
  @context.heading.add_list_terms(included.terms_of_list)
}

// A clause takes no rooms from the rest of its sentence, unless it refers back to them.
fn Reader.marks_of(edit self, clause: Clause, earlier_rooms: Group?) -> List<Mark> {
  tokens = clause.sentence.tokens
  var rooms = if clause.refers_back { @context.rooms } else { earlier_rooms }
  var marks = @marker.marks_of(tokens, edit rooms, edit @context.rates)
  if rooms != earlier_rooms { @context.rooms = rooms }

  short_forms.complete(edit marks, tokens, edit @context.ending)
  marks
}

// Returns a mention for each claim that the clause makes.
fn Reader.mentions_of(
  self,
  marks: [Mark],
  tokens: [Token],
  included: Inclusions,
  earlier_rooms: Group?,
) -> List<Mention> {
  list = @marker.list
  plain = mention_passes.mentions_of(marks, tokens, list)

  // An amount is looked for once the clause and its heading have said what's left out.
  var settled = List<Mention>()
  for at in 0..plain.size {
    var mention =
      in_context(included.qualify(plain[at]), marks, @context.heading, earlier_rooms) else continue
    if not is_in_contrast(plain, at) { amounts.settle(edit mention, included, marks, tokens, list) }
    settled.push(mention)
  }

  // These add and merge whole mentions, so they need each one's price and rooms to be settled.
  choices.join(second_prices.add(settled, marks, tokens, list), marks, tokens, list)
}

fn Reader.add_statements(
  edit self,
  found: [Mention],
  marks: [Mark],
  clause: Sentence,
  whole: Span,
) {
  var priced = List<Mention>()
  for mention in found {
    // The ledger looks a price up among the marks, so it gets the mention from before this change.
    timed = periods.qualify(mention, marks, clause.tokens, @marker.list)
    promise = promising.promise_of(timed, @marker.hotel)
    @context.ledger.add_charge(@statements.size, promise, mention, marks, clause.tokens)
    if loose_amounts.tested_price(promise) is not none { priced.push(mention) }
    @statements.push(Statement { promise, sentence: whole, words: span_of(timed, clause) })
  }

  @context.ledger.add_amounts(clause, marks, priced, @marker.list)
}

// Adds what the earlier sentences say. Beds and guests belong to a room, so with none named, they
// belong to the one last spoken of. Returns none if it isn't a claim after all.
fn in_context(
  mention: Mention,
  marks: [Mark],
  heading: Heading,
  earlier_rooms: Group?,
) -> Mention? {
  sense = mention.subject.sense
  if sense is :sleeps(occupancy) and not mention.has(:rooms) {
    mentions_rooms = heading.has_rooms() or marks.any(mark => mark.class() is :rooms)
    if not occupancy.stands_alone or (occupancy.is_of_hotel and not mentions_rooms) { return none }
  }

  qualified = mention.under(heading.qualifiers)
  if sense is :beds(_, _) | :sleeps(_) and earlier_rooms is some(group) {
    qualified.under([Mark { ..mention.subject, sense: :rooms(group) }])
  } else {
    qualified
  }
}

// Each side of "$20 in summer and $10 in winter" has its own amount already.
fn is_in_contrast(found: [Mention], at: Int) -> Bool {
  [at - 1, at + 1].any(other => found.get(other)?.subject == found[at].subject)
}

fn span_of(mention: Mention, sentence: Sentence) -> Span {
  var first = mention.subject.first, end = mention.subject.end
  for mark in mention.qualifiers {
    first = min(first, mark.first)
    end = max(end, mark.end)
  }

  Span { start: sentence.tokens[first].start, end: sentence.tokens[end - 1].end }
}

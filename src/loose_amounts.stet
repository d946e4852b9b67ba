// Keeps a charge from being confirmed while its sentence has an amount that may be its own, and
// that it isn't tested against. Finding a thing's amount takes wording that the reader knows. This
// works the other way round: every amount counts, unless it's plainly something else's.

import ./amounts
import ./marks { Mark, Sense }
import ./mentions { Mention }
import ./parts { part_end, part_start }
import ./phrases { PhraseList }
import ./promises { Price, Promise }
import ./words { Sentence, Token }

// Positions are byte offsets, since each clause of a sentence has its own tokens.
type Owner =
  | elsewhere                          // "rates from $99", or "and parking is $20"
  | next_noun                          // "a $5 levy"
  | item(subject: Sense, start: Size)  // "or parking, at $20"
  | second_price(subject: Sense)       // "a $5 city tax or $20 per night for towels"
  | unknown_noun                       // "dinner costs $30", but also "the former is $20"
  | nobody

// It has no price if it can't be read, as in "twenty dollars". It's spread by "each" or "both".
type StatedAmount { price: Price?, start: Size, owner: Owner, is_spread: Bool }

// A fee, or anything else that's left out. `statement` is its position among the description's.
type Charge {
  statement: Size,
  subject: Sense,
  start: Size,
  price: Price?,
  is_fee: Bool,
  has_article: Bool,
}

pub type Ledger {
  amounts: List<StatedAmount> = [],
  charges: List<Charge> = [],
  // The last sentence's charges that have no amount, for as long as this one names nothing.
  waiting: List<Charge> = [],
  // How many of the amounts are from "Not included, at $20 each:", and so last as long as its list.
  heading_size: Size = 0,
}

pub fn Ledger.new() -> Ledger { Ledger {} }

pub fn Ledger.start_sentence(edit self, sentence: Sentence) {
  if not sentence.is_list_item() { @heading_size = 0 }
  @amounts.truncate(@heading_size)
  @waiting = @charges.filter(charge => charge.price is none and not sentence.starts_paragraph)
  @charges.clear()
}

pub fn Ledger.add_charge(
  edit self,
  statement: Size,
  promise: Promise,
  mention: Mention,
  marks: [Mark],
  tokens: [Token],
) {
  is_charge = promise.assertion is :charged(_) | :costs(_, _)
    or (promise.assertion is :free(_) and promise.is_negated)
  if not is_charge or promise.has_condition { return }

  at = mention.position_in(marks)
  is_fee = amounts.is_fee(marks, at)
  if not is_fee and not mention.is_left_out() { return }

  @charges.push(Charge {
    statement,
    subject: mention.subject.sense,
    start: tokens[mention.subject.first].start,
    price: tested_price(promise),
    is_fee,
    has_article: marks.get(at - 1)?.plays(:article) == true,
  })
}

// A denied price tests nothing, since any other confirms it. "Rates don't cover a resort fee of
// $20" is read as one.
pub fn tested_price(promise: Promise) -> Price? {
  if promise.is_negated or promise.has_condition { return none }
  if promise.assertion is :costs(_, price) { price } else { none }
}

// `found` are those of the clause's mentions that have a tested price.
pub fn Ledger.add_amounts(
  edit self,
  sentence: Sentence,
  marks: [Mark],
  found: [Mention],
  list: PhraseList,
) {
  if marks.any(mark => mark.class() is :subject) { @waiting.clear() }

  finder = OwnerFinder { marks, tokens: sentence.tokens, list }
  for at, mark in marks {
    if not finder.is_amount(at) { continue }
    is_spread = amounts.is_spread_by(marks, at, word => word.plays(:all_of) or finder.is_each(word))
    @amounts.push(StatedAmount {
      price: if mark.sense is :price(price) { price } else { none },
      start: sentence.tokens[mark.first].start,
      owner: finder.owner_of(at, found, is_spread),
      is_spread,
    })
  }

  if sentence.last_key() == ":" { @heading_size = @amounts.size }
}

// Returns the positions of the statements that this sentence keeps from being confirmed.
pub fn Ledger.in_doubt(self) -> List<Size> {
  own = @charges.filter(charge => @amounts.any(amount => may_be_for(amount, charge)))
  has_bare_amount = @amounts.any(amount => amount.owner is :nobody)
  (if has_bare_amount { @waiting + own } else { own }).map(charge => charge.statement)
}

fn may_be_for(amount: StatedAmount, charge: Charge) -> Bool {
  if charge.price is some(own) and amount.price is some(other) and is_within(own, other) {
    return false
  }

  match amount.owner {
    :elsewhere => false
    // As in "a $20 cleaning and resort fee".
    :next_noun => charge.is_fee
      and charge.price is none
      and amount.start < charge.start
      and not charge.has_article
    // It's plainly the parking's in "parking ($20) or the resort fee".
    :item(subject, start) => subject != charge.subject
      and charge.price is none
      and (charge.is_fee or amount.is_spread)
      and not (start < amount.start < charge.start)
    :second_price(subject) => subject != charge.subject and charge.price is none
    :unknown_noun => charge.is_fee
    :nobody => true
  }
}

// Records that confirm `own` charge no more than `other`.
fn is_within(own: Price, other: Price) -> Bool {
  own.currency == other.currency
    and own.amount <= other.amount
    and (own.period is none or other.period is none or own.period == other.period)
}

type OwnerFinder { marks: [Mark], tokens: [Token], list: read PhraseList }

fn OwnerFinder.is_each(self, mark: Mark) -> Bool { mark.is_cue(:each, @tokens, @list) }

// Besides prices, there are "twenty dollars", "20 a night" and "20 francs each".
fn OwnerFinder.is_amount(self, at: Int) -> Bool {
  mark = @marks[at]
  match mark.sense {
    :price(_) => true
    :phrase(:currency(_)) => @marks.get(at - 1)?.sense == :unknown
    else => mark.is_number(@tokens)
      and @marks[at + 1..].first_where(next => next.sense is not :unknown) is some(next)
      and (next.sense is :phrase(:period(_)) or @is_each(next))
  }
}

fn OwnerFinder.owner_of(self, at: Int, found: [Mention], is_spread: Bool) -> Owner {
  start = part_start(@marks, at)
  lead = @marks[start..at]
  if lead.last()?.plays(:article) == true and not is_spread {
    // "The resort fee, a $20 supplement" is one thing.
    is_remark = lead.size == 1
      and @marks.get(start - 1) is some(joiner)
      and (joiner.sense is :comma or joiner.plays(:but_word))
      and not @is_among_amenities(start, at)
    next = @marks.get(at + 1)?.class()
    if next == :subject or (next == :unknown and not is_remark) { return :next_noun }
  }

  taker = found.last_where(mention => mention.qualifiers.first_where(Mark.is_price) == @marks[at])
  if taker is some(mention) {
    if mention.is_second_price { return :second_price(mention.subject.sense) }
    has_own_clause = lead.first_where(mark => mark.class() is not :article | :filler)
        == mention.subject
      and lead.any(mark => mark.plays(:singular_be) and not mark.is_colon(@tokens))
      and not is_spread
    if has_own_clause { return :elsewhere }
    return :item(mention.subject.sense, @tokens[mention.subject.first].start)
  }

  if is_spread { return :nobody }
  if @follows_rates(at) or @continues_rates(at) { return :elsewhere }
  has_noun = lead.any(mark => mark.sense is :unknown and not mark.is_adverb(@tokens, @list))
  if has_noun { :unknown_noun } else { :nobody }
}

// The part from `start` is an item in "covers WiFi, a $10 dining credit and parking".
fn OwnerFinder.is_among_amenities(self, start: Int, at: Int) -> Bool {
  @marks[..start] is [.., item, comma]
    and item.sense is :phrase(:amenity(_, _))
    and comma.sense is :comma
    and @marks[part_end(@marks, at)..].first_items(2).any(mark => mark.plays(:and_word))
}

// As in "rates for the Twin start at $99" or "rooms, from $99, do not include". But it may be the
// fee's in "a resort fee at a rate of $20" or "a resort fee; the price is $20".
fn OwnerFinder.follows_rates(self, at: Int) -> Bool {
  last =
    @marks[..at].find_last_where(mark => mark.class() is :subject or mark.sense is :in_rates(_))
  from = 1 + (last else -1)
  head = from
    + (@marks[from..at].find_where(mark => {
      mark.class() is :rooms or mark.is_cue(:rate, @tokens, @list)
    }) else return false)

  // It's what's left out in "rooms do not include $20 for towels".
  if @marks[head + 1..at].last_where(mark => mark.class() is not :article | :filler) is some(word)
      and (word.class() is :negation or word.plays(:include) or word.sense is :unknown) {
    return false
  }

  lead = @marks[part_start(@marks, head)..head]
  lead.all(mark => mark.class() is not :preposition | :subject | :verb)
    and (last is none or @marks[head].looks_plural(@tokens) or @marks[head].class() is :rooms)
}

// After their list, rates can go on with "and start at $99", "but they are $99" or, if it began
// with "rates that", just "are $99".
fn OwnerFinder.continues_rates(self, at: Int) -> Bool {
  verb = @marks[..at].find_last_where(
    mark => mark.sense is :in_rates(terms) and not terms.is_passive
  )
    else @marks[..at].find_where(mark => mark.plays(:include) and @marks[0].class() is :rooms)
    else return false

  if @marks[at - 1].plays(:plural_be) and @marks[at - 2].class() is :subject { return true }

  start = part_start(@marks, at)
  if start <= verb { return false }
  items = @marks[verb + 1..start]
  if items.any(mark => mark.class() is :verb or mark.plays(:pronoun)) { return false }

  first = @marks[start]
  if first.plays(:pronoun) {
    subjects = items.filter(mark => mark.class() is :subject)
    return @tokens[first.first].key.starts_with("they")
      and subjects is [only]
      and not only.looks_plural(@tokens)
  }

  joiner = @marks[start - 1]
  (joiner.plays(:and_word) or @tokens[joiner.first].key == "but")
    and (first.class() is :verb
      or first.plays(:charged)
      or (first.sense is :price(price) and price.is_lowest))
}

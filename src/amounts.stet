// Finds the amount of something that rates or rooms don't include. Without it, the claim would be
// only that it isn't free, which any charge at all confirms.

import ./inclusions { Inclusions }
import ./marks { Mark, RateTerms }
import ./mentions { Mention }
import ./parts { part_end, part_start }
import ./phrases { PhraseList }
import ./words { Token }

// It's unclear if there's an amount that may be the thing's, and may not.
type OwnAmount = given(Mark) | unclear | missing

type LeftOutItem {
  tokens: [Token],
  list: read PhraseList,
  is_fee: Bool,
  is_chargeable: Bool,
  // The thing comes before "rates", as in "parking is not included in rates and costs $20".
  is_passive: Bool,
  is_after_rates: Bool,  // under a heading, it's neither before nor after
  is_plural: Bool,
}

// Gives what isn't included its own amount, in place of any that it took from along its list.
pub fn settle(
  edit mention: Mention,
  included: Inclusions,
  marks: [Mark],
  tokens: [Token],
  list: PhraseList,
) {
  cost = (copy mention.qualifiers.first_where(mark => mark.is_left_out()))
    else included.denied_verb(mention)
    else denial_before_fee(mention, marks)
    else return
  amount = find(mention, cost, marks, tokens, list)

  // "Rooms do not include a TV" says that there's none.
  if amount is not :given(_) and not mention.has(:cost) and not mention.is_chargeable() { return }

  // A price beside rooms was in doubt, as it might have been theirs.
  if mention.qualifiers.any(Mark.is_price) { mention.is_unclear = false }
  mention.qualifiers.retain(mark => not mark.is_price())
  match amount {
    :given(price) => {
      terms = RateTerms { is_left_out: true, is_some: cost.is_of_some_rates() }
      mention.take_terms(Mark { ..cost, sense: :in_rates(terms) })
      mention.qualifiers.push(price)
      mention.is_unclear = false
    }
    :unclear => mention.is_unclear = true
    :missing => {}
  }
}

// Finds the denial of "rates don't include extras like the resort fee", whose list misses the fee.
fn denial_before_fee(mention: Mention, marks: [Mark]) -> Mark? {
  if mention.subject.sense is not :phrase(:fee(_)) or mention.has(:cost) or mention.has(:negation) {
    return none
  }

  copy marks.last_where(mark => mark.is_left_out() and mark.first < mention.subject.first)
}

// `cost` is the mark that leaves it out.
fn find(
  mention: Mention,
  cost: Mark,
  marks: [Mark],
  tokens: [Token],
  list: PhraseList,
) -> OwnAmount {
  at = mention.position_in(marks)
  item = LeftOutItem {
    tokens,
    list,
    is_fee: is_fee(marks, at),
    is_chargeable: mention.is_chargeable(),
    is_passive: cost.first > mention.subject.first,
    is_after_rates: cost.first < mention.subject.first,
    is_plural: mention.subject.looks_plural(tokens),
  }

  amount = item.amount_of(at, marks)
  if amount is not :given(_) and item.shared_amount(at, marks) is some(price) {
    return :given(price)
  }

  amount
}

// As "the resort fee" and "a parking fee" are.
pub fn is_fee(marks: [Mark], at: Int) -> Bool {
  marks[at].sense is :phrase(:fee(_)) or marks.get(at + 1)?.plays(:charged) == true
}

// The amount of the item at `at` is in its own part of the sentence, or in a later one that names
// nothing else.
fn LeftOutItem.amount_of(self, at: Int, marks: [Mark]) -> OwnAmount {
  opener = marks[..at].find_last_where(
    mark => mark.class() is :joiner or mark.plays(:include) or mark.sense is :in_rates(_)
  )
  var end = part_end(marks, at)
  own = marks[(opener else 0)..end]
  if own.find_where(Mark.is_price) is some(price) {
    // It's the rate's own in "rates that don't include breakfast are $99".
    is_of_rate = @is_after_rates and price > 0 and own[price - 1].plays(:plural_be)
    if not is_of_rate { return :given(own[price]) }
  }

  // No currency that the list knows is in "a resort fee of 20 francs".
  var is_unclear = @is_fee and own.any(mark => mark.is_number(@tokens))
  while marks.get(end) is some(joiner) {
    part = marks[end + 1..part_end(marks, end + 1)]
    if part.any(mark => mark.class() is :subject) {
      // The amount may be past an aside, as in "a resort fee (for WiFi and the gym) of $20".
      is_aside = joiner.plays(:which)
        or @tokens[joiner.first].key == "("
        or (@is_fee and own.count(mark => mark.class() is :subject) > 1)
        or (@is_fee and joiner.sense is :comma and part[0].class() is :unknown | :preposition)
      return if is_unclear or (is_aside and marks[end..].any(Mark.is_price)) {
        :unclear
      } else {
        :missing
      }
    }

    match @amount_in(joiner, part) {
      :given(price) => return :given(price)
      :unclear => is_unclear = true
      :missing => {}
    }

    end += 1 + part.size
  }

  if is_unclear { :unclear } else { :missing }
}

// Finds the amount that the item at `at` shares with the end of its list, as in "the resort fee or
// parking, at $20 each". In "the resort fee or bikes, at $20 each", it may be for each bike.
fn LeftOutItem.shared_amount(self, at: Int, marks: [Mark]) -> Mark? {
  price = at + try marks[at..].find_where(Mark.is_price)
  last = at + try marks[at..price].find_last_where(mark => mark.class() is :subject)
  is_list = marks[at..last].all(mark => mark.class() is not :verb | :joiner or mark.is_list_link())

  // There's a new clause in "the resort fee, and WiFi and parking are $20 each".
  has_verb = marks[last..min(part_end(marks, last), price)].any(mark => mark.class() is :verb)
  if not is_list
      or (has_verb and not @is_passive)
      or marks[last].looks_plural(@tokens)
      or not is_spread_by(marks, price, word => word.is_cue(:each, @tokens, @list))
      or @amount_of(last, marks) != :given(marks[price]) {
    return none
  }

  marks[price]
}

// It is in "at $20 each" and "which each cost $20", but not in "$20 each way".
pub fn is_spread_by(marks: [Mark], price: Int, is_word: fn(Mark) -> Bool) -> Bool {
  part = marks[part_start(marks, price)..part_end(marks, price)]
  any at, mark in part {
    is_word(mark) and match part.get(at + 1) {
      some(next) => next.class() is :verb | :cost or next.sense is :phrase(:period(_))
      none => true
    }
  }
}

fn LeftOutItem.amount_in(self, joiner: Mark, part: [Mark]) -> OwnAmount {
  is_new_clause = joiner.is_and_or()
    or joiner.sense is :semicolon
    or (joiner.plays(:but_word) and @tokens[joiner.first].kind is :word)
  at = part.find_where(Mark.is_price) else {
    has_number = @is_fee and not is_new_clause and part.any(mark => mark.is_number(@tokens))
    return if has_number { :unclear } else { :missing }
  }

  if @is_of_rate(joiner, part, at) { return :missing }

  // With no verb, it may be the next item of the list, as in "or a $5 levy".
  is_item =
    joiner.is_list_link() and not part.any(mark => mark.class() is :verb or mark.plays(:charged))
  if not part[..if is_item { part.size } else { at }].any(mark => @may_own_amount(mark)) {
    return :given(part[at])
  }

  // A fee is left in doubt even by "and the amount is $20" or "and we collect $20".
  is_anothers = if @is_fee {
    joiner.is_and_or() and is_item and part.get(at - 1)?.class() != :unknown
  } else {
    is_new_clause
  }

  if is_anothers { :missing } else { :unclear }
}

// As in "and are $99", "but they cost $99", "and start at $99" or "a TV, from $99".
fn LeftOutItem.is_of_rate(self, joiner: Mark, part: [Mark], price: Int) -> Bool {
  if @is_passive { return false }

  first = part[0]
  if first.plays(:pronoun) and @tokens[first.first].key.starts_with("they") and not @is_plural {
    return true
  }

  is_lowest = part[price].sense is :price(said) and said.is_lowest
  if joiner.sense is :comma { return is_lowest and not @is_chargeable }

  has_no_subject = first.class() is :verb or first.plays(:charged)
  (joiner.plays(:and_word) and (is_lowest or has_no_subject))
    or (@tokens[joiner.first].key == "but" and has_no_subject)
}

// An amount after such a word may be that word's, as in "and dinner is $30".
fn LeftOutItem.may_own_amount(self, mark: Mark) -> Bool {
  mark.class() is :unknown | :rooms
    and not mark.is_adverb(@tokens, @list)
    and not mark.is_cue(:each, @tokens, @list)
}

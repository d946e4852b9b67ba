// Takes out an amount that only says what something free is worth, as in "free breakfast worth $15"
// or "the $35 resort fee is waived". Left in, it would be confirmed by the charge that breaks the
// promise. The sentence is read once with no amounts, to see what it calls free.

import ./attaching
import ./headings { Heading }
import ./inclusions
import ./marks { Mark }
import ./mention_passes
import ./mentions { Mention }
import ./parts { part_end, part_start }
import ./phrases { PhraseList }
import ./words { Token }

type WorthFinder { marks: [Mark], tokens: [Token], list: read PhraseList }

// A price, with the marks from `start` up to `end` that go with it, as in "worth up to $15".
type PricePhrase { price: Int, start: Int, end: Int, is_called_worth: Bool }

pub fn remove(
  take marks: List<Mark>,
  tokens: [Token],
  list: PhraseList,
  heading: Heading,
) -> List<Mark> {
  if not marks.any(Mark.is_price) or not marks.any(mark => mark.is_item()) { return marks }

  finder = WorthFinder { marks, tokens, list }
  var all = List<PricePhrase>()
  for at, mark in marks {
    if mark.is_price() { all.push(finder.amount_at(at)) }
  }

  bare = without(marks, all)
  included = inclusions.find(bare, tokens, heading.has_rooms())
  free = mention_passes.mentions_of(bare, tokens, list)
    .filter(mention => included.qualify(mention).under(heading.qualifiers).is_free())
  without(marks, all.filter(amount => finder.is_worth(amount, free)))
}

fn without(marks: [Mark], removed: [PricePhrase]) -> List<Mark> {
  var kept = List<Mark>(), from = 0
  for amount in removed {
    if from < amount.start { kept.extend(marks[from..amount.start]) }
    from = amount.end
  }

  kept + marks[from..]
}

fn WorthFinder.key(self, at: Int) -> Str { @tokens[@marks[at].first].key }

fn WorthFinder.says_worth(self, at: Int) -> Bool {
  @marks.get(at) is some(mark) and mark.is_cue(:worth, @tokens, @list)
}

fn WorthFinder.amount_at(self, price: Int) -> PricePhrase {
  var start = price, end = price + 1
  if @marks.get(price - 1) is some(word)
      and @list.longest(@tokens[word.first..word.end])?.meaning is some(:role(:up_to | :negation)) {
    start -= 1
  }

  lead = @marks[..start].find_last_where(mark => not mark.is_small_word())
  if lead is some(at) and @says_worth(at) {
    start = at
  } else if @says_worth(end) {
    end += 1
  } else {
    return PricePhrase { price, start, end, is_called_worth: false }
  }

  // Brackets with nothing else in them go too.
  first = part_start(@marks, start)
  last = part_end(@marks, price)
  is_remark = first > 0 and @marks[first..start].all(mark => mark.plays(:article))
  if is_remark
      and @key(first - 1) == "("
      and last < @marks.size
      and @marks[end..last].all(Mark.is_small_word) {
    start = first - 1
    end = last + 1
  } else if is_remark and @says_worth(start) {
    start += 1  // In ", saving you $25 in summer", the word keeps the season from being the item's.
  }

  PricePhrase { price, start, end, is_called_worth: true }
}

// `free` are the things that the sentence calls free, once it has no amounts.
fn WorthFinder.is_worth(self, amount: PricePhrase, free: [Mention]) -> Bool {
  price = amount.price
  item = @item_of(price) else return false
  mention = free.first_where(other => other.subject == @marks[item]) else return false
  if amount.is_called_worth { return true }

  // Any other amount outranks "include", a heading, or the "free" at the start of a list.
  said = mention.qualifiers.last_where(mark => mark.plays(:free) or mark.plays(:negation))
    else return false
  word = @marks.find(said) else return false
  if word > max(price, item) { return @is_waived(price, item, word, mention) }
  said.plays(:free) and part_start(@marks, price) <= word < price and not @is_asked_for(price)
}

fn WorthFinder.item_of(self, price: Int) -> Int? {
  behind = @marks[..price].find_last_where(mark => mark.class() is :subject)
  is_in_part = behind is some(at) and at >= part_start(@marks, price)
  attaching.subject_ahead(@marks[..part_end(@marks, price)], price, is_in_part) else behind
}

// It is in "included for $15", "included at $15" or "free for an hour then $5", but not in "usually
// priced at $15".
fn WorthFinder.is_asked_for(self, price: Int) -> Bool {
  lead = @marks[..price].find_last_where(
    mark => not mark.plays(:filler) and not mark.plays(:article)
  ) else return false
  @key(lead) is "for" | "then"
    or (@key(lead) == "at" and @marks[lead - 1].sense is not :unknown)
    or @key(price) == "from"
}

// Says whether the later word for free, or the denial of a charge, does away with the price.
fn WorthFinder.is_waived(self, price: Int, item: Int, word: Int, mention: Mention) -> Bool {
  start = part_start(@marks, word)
  lead = @marks[start..word]
  after = @marks[word + 1..part_end(@marks, word)]

  // It doesn't in "$25 with no extra fees" or "the $35 fee doesn't cover tax".
  adds_nothing = @key(word) is "no" | "without" and lead.last()?.class() != :preposition
  if @marks[word].plays(:negation) and (adds_nothing or after.any(mark => mark.plays(:include))) {
    return false
  }

  // The word describes something else in "the $35 fee includes free use of bikes".
  is_predicate = lead.any(mark => { mark.is_be() or @tokens[mark.first].key is "be" | "been" })

  if @marks[word].plays(:free) and not is_predicate and after.first()?.plays(:filler) == true {
    return false
  }

  // So it does in "breakfast $15, service included".
  if lead.last_where(mark => not @is_adverb(mark))?.class() is some(:unknown | :filler | :condition)
      and not lead.any(mark => mark.class() is :verb and mark.first > @marks[price].first) {
    return false
  }

  // The price goes in "the $35 fee is waived", but not in "parking is $25 - free in winter".
  is_stated = any at in item..price {
    @marks[at].class() is :verb and not @marks[at - 1].plays(:which)
  }

  if lead.any(mark => mark.class() is :subject) {
    return not is_stated and @key(word - 1) is not "-" | "–"
  }

  follows_aside = lead.first()?.class() == :verb and @key(start - 1) is ")" | ","
  if follows_aside and not is_stated { return not mention.has(:season) }

  // Anywhere else it has to be for everyone, as in "but it is waived for all guests".
  not @marks[start - 1].plays(:or_word) and @marks[start..].all(mark => {
    mark.class() is :filler | :article | :preposition | :verb | :cost | :negation
      or @is_adverb(mark)
      or @tokens[mark.first].key == ")"
  })
}

fn WorthFinder.is_adverb(self, mark: Mark) -> Bool { mark.is_adverb(@tokens, @list) }

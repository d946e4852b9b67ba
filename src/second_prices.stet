// Makes a claim of each price that has its own period, as in "parking is $5 per hour or $20 per
// day". A mention has only one price, and these are the others that stand beside it.

import ./marks { Mark }
import ./mentions { Mention }
import ./parts { part_end, part_start }
import ./phrases { PhraseList }
import ./words { Token }

type SecondPriceFinder { marks: [Mark], tokens: [Token], list: read PhraseList }

// Returns the mentions, with a copy for each further price, in the sentence's order.
pub fn add(
  take found: List<Mention>,
  marks: [Mark],
  tokens: [Token],
  list: PhraseList,
) -> List<Mention> {
  if marks.count(Mark.is_price) < 2 { return found }

  finder = SecondPriceFinder { marks, tokens, list }
  taken = Set.of(found.filter_map(mention => mention.qualifiers.first_where(Mark.is_price)?.first))
  var all = List<Mention>()
  for mention in found {
    prices = finder.prices_of(mention, taken) else []
    if prices.size < 2 {
      all.push(mention)
      continue
    }

    others = mention.qualifiers.filter(mark => not mark.is_price())
    for price in prices {
      is_second_price = not taken.has(price.first)
      all.push(Mention { ..mention, qualifiers: others + [price], is_second_price })
    }
  }

  all
}

// `taken` has the first tokens of the prices that are claims already.
fn SecondPriceFinder.prices_of(self, mention: Mention, taken: Set<Size>) -> List<Mark>? {
  if not mention.subject.is_item() or (mention.is_denied() and not mention.is_left_out()) {
    return none
  }

  own = try @marks.find(try mention.qualifiers.first_where(Mark.is_price))
  item = mention.position_in(@marks)

  // They come first in "$5 per hour or $20 per day for parking".
  var prices: List<Mark> = [@marks[own]], first = own
  while own < item
      and @marks[..first] is [.., price, link]
      and link.plays(:or_word)
      and has_period(price)
      and not taken.has(price.first) {
    prices.insert(0, price)
    first -= 2
  }

  var start = max(own, item) + 1
  while @marks[start..].find_where(Mark.is_price) is some(size) {
    at = start + size
    if taken.has(@marks[at].first)
        or not @marks[start..at].all(mark => mark.class() is not :subject | :negation)
        or @is_anothers(max(start, part_start(@marks, at)), at)
        or @may_be_room_rate(item, own, at) {
      break
    }

    if has_period(@marks[at]) { prices.push(@marks[at]) }
    start = at + 1
  }

  prices
}

// These marks are just "$5 per hour or $20 per day".
pub fn is_list(marks: [Mark]) -> Bool {
  marks is [first, .., last]
    and has_period(first)
    and has_period(last)
    and marks.all(mark => has_period(mark) or mark.sense is :comma or mark.plays(:or_word))
}

fn has_period(mark: Mark) -> Bool { mark.sense is :price(price) and price.period is not none }

// It is in "dinner is $30 a day", "a $3 per night levy" and "$9 a day for WiFi", but not in "capped
// at $20 a day". Its own words begin at `start`.
fn SecondPriceFinder.is_anothers(self, start: Int, price: Int) -> Bool {
  lead = @marks[start..price]

  // It's an adjective in "a flat $20".
  is_described = lead is [article, _] and article.is_a_or_an(@tokens) and lead[1].sense is :unknown
  has_noun = not is_described and lead.any(mark => {
    key = @tokens[mark.first].key
    mark.class() is :rooms
      or (mark.class() is :unknown
        and not mark.is_adverb(@tokens, @list)
        and not key.ends_with("ed")
        and key != "then")
  })

  has_noun
    or ((is_described or lead.last()?.plays(:article) == true)
      and @marks.get(price + 1)?.class() == :unknown)
    or @marks[price..part_end(@marks, price)].any(mark => mark.class() is :subject)
}

// As in "breakfast $15, from $99 per night" or "rooms have WiFi for $5 and are $99 a night".
fn SecondPriceFinder.may_be_room_rate(self, item: Int, own: Int, price: Int) -> Bool {
  start = part_start(@marks, price)
  if start <= own { return false }

  stands_apart = @marks[start - 1].sense is :semicolon
    or (@marks[price].sense is :price(said) and said.is_lowest)
  if stands_apart and not has_period(@marks[own]) { return true }

  @marks[start..price].any(mark => mark.class() is :verb or mark.plays(:charged))
    and @marks[..item].any(mark => mark.class() is :rooms or mark.sense is :in_rates(_))
}

// Joins the marks of a price, such as "from $20 per night", into one.

import ./marks { Mark }
import ./promises { Price }
import ./records { Money }
import ./words { Token }

// `dollar` is what a bare "$" or "dollars" means, if the records are in some kind of dollars.
pub fn join(marks: [Mark], tokens: [Token], dollar: Text? = none) -> List<Mark> {
  var joined = List<Mark>(), at = 0
  while at < marks.size {
    is_between = joined.last()?.plays(:between) == true
    (said, said_end) = range_at(marks, at, tokens, dollar, is_between)
      else exact_at(marks, at, tokens, dollar) else {
        joined.push(marks[at])
        at += 1
        continue
      }

    var price = said, first = marks[at].first, end = said_end
    if joined.last() is some(before) and before.plays(:from) {
      first = before.first
      price.is_lowest = true
      _ = joined.pop()
    } else if edit joined.last() is some(before) and before.plays(:up_to) {
      before.sense = :phrase(:role(:condition))  // "About $20" isn't an exact price.
    }

    if period_after(marks, end, tokens) is some((name, period_end)) {
      price.period = name
      end = period_end
    }

    joined.push(Mark { sense: :price(price), first, end: marks[end - 1].end })
    at = end
  }

  joined
}

// An amount. At one end of a range, it may leave its currency to the other, by having none or just
// a bare "$" or "dollars".
type Figure { amount: Money, currency: Text?, is_bare: Bool = false, end: Int }

fn figure_at(marks: [Mark], at: Int, tokens: [Token], dollar: Text?) -> Figure? {
  said = amount_at(marks, at, tokens) else return Figure {
    amount: try amount_of(try marks.get(at), tokens),
    currency: none,
    end: at + 1,
  }

  figure = Figure { amount: said.amount, currency: said.currency, end: at + 2 }
  is_bare =
    marks[at..figure.end].any(mark => tokens[mark.first..mark.end] is [word] and is_dollar(word))
  if not is_bare { return figure }
  match code_at(marks, figure.end, tokens) {
    some((code, end)) => Figure { ..figure, currency: code, end }
    none => Figure { ..figure, currency: dollar else said.currency, is_bare: true }
  }
}

fn is_dollar(token: Token) -> Bool { token.key is "$" | "dollar" | "dollars" }

// Reads "AUD" or "(AUD)", but not "dollars", and says where it ends.
fn code_at(marks: [Mark], from: Int, tokens: [Token]) -> (Text, Int)? {
  has_brackets = marks[from..] is [open, _, close, ..]
    and tokens[open.first].key == "("
    and tokens[close.first].key == ")"
  word = try marks.get(if has_brackets { from + 1 } else { from })
  :phrase(:currency(code)) = word.sense else return none
  if not tokens[word.first].key.equals_no_case_ascii(code) { return none }
  (code, from + if has_brackets { 3 } else { 1 })
}

fn exact_at(marks: [Mark], at: Int, tokens: [Token], dollar: Text?) -> (Price, Int)? {
  figure = try figure_at(marks, at, tokens, dollar)
  (Price { amount: figure.amount, currency: try figure.currency }, figure.end)
}

// Reads "$20 to $30", "20-30 euros" or the end of "between $20 and $30", and says where it ends.
fn range_at(
  marks: [Mark],
  at: Int,
  tokens: [Token],
  dollar: Text?,
  is_between: Bool,
) -> (Price, Int)? {
  low = try figure_at(marks, at, tokens, dollar)
  link = try marks.get(low.end)
  has_link = link.plays(:through) or (is_between and link.plays(:and_word))
  if not has_link and not tokens[link.first].is_joined { return none }

  high = try figure_at(marks, if has_link { low.end + 1 } else { low.end }, tokens, dollar)
  takes_code = low.is_bare and code_at(marks, high.end - 1, tokens) is not none
  currency = try (if takes_code { high.currency } else { low.currency else high.currency })

  // The sign that's left bare in "CA$20 to $30" is the same dollar.
  is_same_currency = (high.currency else currency) == currency
    or (high.is_bare and tokens[marks[at].first..link.first].any(is_dollar))
  is_rising = low.amount <= high.amount and is_same_currency

  // A bare number may count something else, as in "$5 until 10 pm" or "Room 12 - $30".
  if low.currency is none or high.currency is none {
    is_loose =
      tokens[link.first].kind is :symbol and tokens[link.first].start > tokens[link.first - 1].end
    is_count = high.currency is none
      and marks.get(high.end) is some(next)
      and (next.class() is :unknown or next.plays(:guests) or tokens[next.first].key == ":")
    if is_loose or is_count or not is_rising { return none }
  }

  highest: Money? = if is_rising { high.amount } else { none }
  (Price { amount: low.amount, currency, is_lowest: true, highest }, high.end)
}

// Reads two marks, which are a currency and a number in either order.
fn amount_at(marks: [Mark], at: Int, tokens: [Token]) -> Price? {
  one = try marks.get(at)
  other = try marks.get(at + 1)
  if one.sense is :phrase(:currency(currency)) {
    return Price { amount: try amount_of(other, tokens), currency }
  }

  :phrase(:currency(currency)) = other.sense else return none

  // In "parking for 2 $30", the sign belongs to the number that it touches.
  if tokens.get(other.end) is some(next)
      and next.kind is :number
      and next.start == tokens[other.end - 1].end {
    return none
  }

  Price { amount: try amount_of(one, tokens), currency }
}

fn amount_of(mark: Mark, tokens: [Token]) -> Money? {
  if mark.sense is :phrase(:number(count)) { return Money.units(Int(count) * 100) }
  if tokens[mark.first].kind is not :number or mark.end != mark.first + 1 { return none }
  parse_amount(tokens[mark.first].key)
}

// Either a point or a comma may come before the cents, as in 1,200.50 and 1.200,50. One that has
// three digits after it separates thousands.
fn parse_amount(digits: Str) -> Money? {
  groups = digits.replace(",", ".").split('.').map(group => "{group}")
  has_cents = groups.size > 1 and groups[groups.size - 1].size < 3
  whole = if has_cents { groups[..groups.size - 1] } else { groups[..] }
  if whole[1..].any(group => group.size != 3) { return none }
  Money.read(whole.join("") + if has_cents { ".{groups[groups.size - 1]}" } else { "" })
}

// Looks past fillers, as in "$20 per person per night". Returns the period and where it ends.
fn period_after(marks: [Mark], from: Int, tokens: [Token]) -> (Text, Int)? {
  for at in from..marks.size {
    if marks[at].sense is :phrase(:period(name)) { return (name, at + 1) }
    if marks[at].class() is not :filler { break }

    // It's the later price's alone in "$35 now $20 per night", unlike "$20/€18 per night".
    if tokens[marks[at].first].kind is :word and amount_at(marks, at + 1, tokens) is not none {
      break
    }
  }

  none
}

// Joins the marks of a price, such as "from $20 per night", into one.

import ./marks { Mark }
import ./promises { Price }
import ./records { Money }
import ./words { Token }

pub fn join(marks: [Mark], tokens: [Token]) -> List<Mark> {
  var joined = List<Mark>(), at = 0
  while at < marks.size {
    price = amount_at(marks, at, tokens) else {
      joined.push(marks[at])
      at += 1
      continue
    }

    var first = marks[at].first, end = at + 2, is_lowest = false, period: Text? = none
    if joined.last() is some(before) and before.plays(:from) {
      first = before.first
      is_lowest = true
      _ = joined.pop()
    } else if edit joined.last() is some(before) and before.plays(:up_to) {
      before.sense = :phrase(:role(:condition))  // "About $20" isn't an exact price.
    }

    // Of "$20 to $30", only the low end is a promise.
    if marks.get(end)?.plays(:through) == true and amount_at(marks, end + 1, tokens) is not none {
      is_lowest = true
      end += 3
    } else if marks.get(end) is some(high)
        and tokens[high.first].is_joined
        and tokens[high.first].kind is :number {
      is_lowest = true
      end += 1
    }

    if period_after(marks, end) is some((name, period_end)) {
      period = name
      end = period_end
    }

    joined.push(Mark {
      sense: :price(Price { ..price, period, is_lowest }),
      first,
      end: marks[end - 1].end,
    })

    at = end
  }

  joined
}

// Reads two marks, which are a currency and a number in either order.
fn amount_at(marks: [Mark], at: Int, tokens: [Token]) -> Price? {
  one = try marks.get(at)
  other = try marks.get(at + 1)
  if one.sense is :phrase(:currency(currency)) {
    return Price { amount: try amount_of(other, tokens), currency }
  }

  :phrase(:currency(currency)) = other.sense else return none

  // In "parking for 2 $30", the sign belongs to the number that it touches.
  if tokens.get(other.end) is some(next)
      and next.kind is :number
      and next.start == tokens[other.end - 1].end {
    return none
  }

  Price { amount: try amount_of(one, tokens), currency }
}

fn amount_of(mark: Mark, tokens: [Token]) -> Money? {
  if mark.sense is :phrase(:number(count)) { return Money.units(Int(count) * 100) }
  if tokens[mark.first].kind is not :number or mark.end != mark.first + 1 { return none }
  parse_amount(tokens[mark.first].key)
}

// Either a point or a comma may come before the cents, as in 1,200.50 and 1.200,50. One that has
// three digits after it separates thousands.
fn parse_amount(digits: Str) -> Money? {
  groups = digits.replace(",", ".").split('.').map(group => "{group}")
  has_cents = groups.size > 1 and groups[groups.size - 1].size < 3
  whole = if has_cents { groups[..groups.size - 1] } else { groups[..] }
  if whole[1..].any(group => group.size != 3) { return none }
  Money.read(whole.join("") + if has_cents { ".{groups[groups.size - 1]}" } else { "" })
}

// Looks past fillers, as in "$20 per person per night". Returns the period and where it ends.
fn period_after(marks: [Mark], from: Int) -> (Text, Int)? {
  for at in from..marks.size {
    if marks[at].sense is :phrase(:period(name)) { return (name, at + 1) }
    if marks[at].class() is not :filler { break }
  }

  none
}

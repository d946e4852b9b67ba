// Shares qualifiers between the parts of a sentence, as along the list in "no pool or gym".

import ./attaching
import ./marks { Mark, has_class }
import ./parts { Joiner, Part }
import ./words { Token }

// Sharing backward comes first, since the parking of "no WiFi or parking fees" would keep its
// "fees" to itself once it had the "no". A cost is completed last, since it goes by what the item
// before has been given.
pub fn share(edit parts: List<Part>, tokens: [Token]) {
  for at in 0..parts.size { share_backward(edit parts, at) }
  for at in 0..parts.size { share_forward(edit parts, at, tokens) }
  for at in 0..parts.size { complete_cost(edit parts, at, tokens) }
}

// Shares the qualifiers that end a list with its earlier items: "the pool and gym are nearby".
fn share_backward(edit parts: List<Part>, last: Int) {
  joiner = parts[last].joiner
  if joiner is not :and_word | :comma_and | :or_word or parts[last].mentions.is_empty() { return }
  if joiner is :comma_and and parts[last - 1].joiner is not :comma { return }
  if joiner is not :or_word and parts[last].marks.any(mark => mark.plays(:singular_be)) { return }

  closing = parts[last].mentions[0]
  shared = closing.qualifiers.filter(mark => mark.first > closing.subject.first)
  if shared.is_empty() or shared.size < closing.qualifiers.size { return }

  has_verb = has_class(parts[last].marks, :verb)
  for at in reverse 0..last {
    edit part = parts[at]
    is_clause = has_class(part.marks, :verb)
    is_plain = part.marks.all(mark => {
      not mark.class().is_qualifier or (joiner is :or_word and mark.class() is :negation)
    })

    if not is_plain
        or (is_clause and (has_verb or attaching.follows_verb(part.marks, part.marks.size))) {
      return
    }

    for edit mention in part.mentions {
      if has_verb or not has_class(shared, :cost) or mention.is_chargeable() {
        mention.qualifiers.extend(shared)
      }
    }

    if is_clause or part.joiner is not :comma { return }
  }
}

// Shares the qualifiers that open a list with its later items: "no pool, gym or spa". Items with
// only commas between them are separate, unless they come after a colon.
fn share_forward(edit parts: List<Part>, first: Int, tokens: [Token]) {
  shared = opening_qualifiers(parts[first])
  if shared.is_empty() { return }
  has_colon =
    parts[first].marks.any(mark => mark.plays(:singular_be) and mark.first > shared[0].first)

  var end = first + 1, closer: Joiner = :comma
  while parts.get(end) is some(part) and closer is :comma and continues_list(part, end - first) {
    closer = part.joiner
    end += 1
  }

  // What rates leave out has a list of its own, which doesn't run into "and pets are welcome".
  if (closer is :comma or shared.any(Mark.covers_any_item)) and not has_colon { return }

  denies_charge = has_class(shared, :negation) and shared.any(mark => mark.plays(:charged))
  denies_fees = parts[first].mentions.last()?.subject.plays(:no_mandatory_fees) == true
  for at in first + 1..end {
    has_cost_after = parts.get(at + 1) is some(next) and is_cost_in_brackets(next, tokens)
    edit part = parts[at]
    edit mention = part.mentions.get(0) else continue
    if has_class(shared, :cost) {
      // "Free WiFi and a shuttle" and "free WiFi and air conditioning" make only the WiFi free.
      is_listed = (denies_charge and closer is :or_word) or not stands_apart(part.marks, tokens)
      is_shared = has_colon or (mention.is_chargeable() and is_listed)
      if is_shared and not mention.has(:cost) and not has_cost_after {
        mention.qualifiers.extend(shared.filter(mark => not mention.has(mark.class())))
      }

      continue
    }

    is_fee = mention.subject.sense is :phrase(:fee(_)) or mention.has(:cost)
    if denies_fees and not is_fee { continue }

    for mark in shared {
      // "No pool and a gym" does have a gym.
      is_shared = mark.class() is not :negation or closer is :or_word or has_colon
      if is_shared and not mention.has(mark.class()) { mention.qualifiers.push(mark) }
    }
  }
}

// As "($25)" and "(charges apply)" are.
fn is_cost_in_brackets(part: Part, tokens: [Token]) -> Bool {
  first = part.marks.first() else return false
  tokens.get(first.first - 1)?.key == "("
    and (first.is_price() or first.plays(:charged))
    and part.mentions.is_empty()
}

// An item does if it has its own article, or may have its own terms, as in "parking at a discount".
fn stands_apart(item: [Mark], tokens: [Token]) -> Bool {
  item.first_where(mark => mark.class() is :article | :subject)?.class() == :article
    or any at in 1..item.size {
      tokens[item[at - 1].first].key is "at" | "for" and item[at].is_a_or_an(tokens)
    }
}

// The qualifiers before the part's last item, even an unknown one, as in "near the station".
fn opening_qualifiers(part: Part) -> List<Mark> {
  // The "no" of "no hidden fees" is inside its phrase.
  if part.marks.last() is some(last) and last.plays(:no_mandatory_fees) {
    return [Mark { ..last, sense: :phrase(:role(:negation)) }]
  }

  opening = if part.mentions.last() is some(mention) {
    mention.qualifiers.filter(mark => part.marks[0].first <= mark.first < mention.subject.first)
  } else {
    item = part.marks.find_where(mark => mark.class() is :unknown) else return []
    if part.is_priced_item() { return [] }
    copy part.marks[..item]
  }

  opening.filter(mark => mark.class() is :negation | :location | :cost)
}

fn continues_list(part: Part, items_before: Int) -> Bool {
  if part.joiner is :start | :other or (part.joiner is :comma_and and items_before < 2) {
    return false
  }

  if part.joiner is :or_word { return not part.marks.any(mark => mark.is_action()) }
  opening_qualifiers(part).is_empty()
    and part.marks.all(mark => mark.class() is not :verb or mark.plays(:plural_be))
}

// The ends of "parking is free, but breakfast is not" and "parking isn't free, but WiFi is" are
// about the price.
fn complete_cost(edit parts: List<Part>, at: Int, tokens: [Token]) {
  earlier = parts.get(at - 1)?.mentions.last() else return
  is_cut_short = match parts[at].marks[..] {
    [.., last] if last.is_denied_be(tokens) => true
    [.., verb, last] if last.class() is :negation => verb.class() is :verb
    [.., last] => last.is_be() and (earlier.has(:negation) or earlier.is_left_out())
    [] => false
  }

  if not is_cut_short { return }
  costs = earlier.qualifiers
    .filter(mark => mark.class() is :cost)
    .map(mark => if mark.is_left_out() {
      Mark { ..mark, sense: :phrase(:role(:free)) }
    } else {
      mark
    })

  for edit mention in parts[at].mentions { mention.qualifiers.extend(costs) }
}

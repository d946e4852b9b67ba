// Works out which qualifiers belong to which of the things that a sentence mentions. A sentence is
// cut into parts at its commas and conjunctions, and a qualifier stays in its own part unless it's
// shared along a list, as in "no pool or gym".

import ./denials
import ./marks { Class, Group, Mark, When, has_class, sets }
import ./parts { Joiner, Part, is_choice, split, without_adjective_links }
import ./phrases { PhraseList }
import ./seasons
import ./words { Token }

pub data Mention {
  subject: Mark,
  qualifiers: List<Mark> = [],
  // There's a "not" beside it that may be about something else, as in "no glass in the pool".
  is_unclear: Bool = false,
  // It's one side of an "or".
  is_alternative: Bool = false,
  // It's the second claim of "$5 per hour or $20 per day".
  is_second_price: Bool = false,
}

pub fn Mention.has(self, class: Class) -> Bool { has_class(@qualifiers, class) }

// Finds its subject among the marks that it was read from.
pub fn Mention.position_in(self, marks: [Mark]) -> Int {
  marks.find_where(mark => mark == @subject) else panic("a subject is one of the marks")
}

pub fn Mention.is_left_out(self) -> Bool { @qualifiers.any(mark => mark.is_left_out()) }

// Two denials cancel, as in "never closed". One that only repeats another isn't among them.
pub fn Mention.is_denied(self) -> Bool { @qualifiers.count(mark => mark.plays(:negation)) % 2 == 1 }

pub fn Mention.names_charge(self) -> Bool {
  @subject.sense is :phrase(:fee(_)) or @qualifiers.any(mark => mark.plays(:charged))
}

// It's a service or a fee, so a "free" that's said of a list can be its own.
pub fn Mention.is_chargeable(self) -> Bool {
  @subject.sense is :phrase(:amenity(_, true) | :fee(_))
}

// It has an amount, a word for free or the terms of rates. A mere "for a fee" doesn't count, since
// it leaves room for an amount.
pub fn Mention.has_stated_cost(self) -> Bool {
  @qualifiers.any(mark => mark.class() is :cost and not mark.plays(:charged))
}

// It's called free, or a charge for it is denied.
pub fn Mention.is_free(self) -> Bool {
  if @is_left_out() or @qualifiers.any(Mark.is_price) { return false }
  if @qualifiers.any(mark => mark.says_free()) {
    not @is_denied()
  } else {
    @names_charge() and @is_denied()
  }
}

// Adds the heading's qualifiers where the mention has none of its own. They take the subject's
// position, since they're outside the sentence.
pub fn Mention.under(self, heading: [Mark]) -> Mention {
  keeps_own_terms =
    @has(:cost) or @has(:negation) or (has_class(heading, :cost) and not @is_chargeable())
  usable = heading.filter(mark => mark.class() is not :cost | :negation or not keeps_own_terms)
  var qualified = @in_scene(usable.map(mark => Mark { ..@subject, sense: mark.sense }))
  if heading.first_where(Mark.covers_any_item) is some(mark) and not @has(:negation) {
    qualified.take_terms(Mark { ..@subject, sense: mark.sense })
  }

  qualified
}

// Puts the terms of rates in place of any cost but an amount, unless it's said to be free, as in
// "the sauna, which is free in winter".
pub fn Mention.take_terms(edit self, cost: Mark) {
  if @qualifiers.any(mark => mark.plays(:free) and mark.first > @subject.first) { return }
  @qualifiers.retain(mark => mark.class() is not :cost or mark.is_price())
  @qualifiers.push(cost)
}

// Adds those of the scene's qualifiers whose class it has none of.
pub fn Mention.in_scene(self, scene: [Mark]) -> Mention {
  Mention {
    ..self,
    qualifiers: @qualifiers + scene.filter(mark => not sets(@qualifiers, mark.class())),
  }
}

pub fn find(marks: [Mark], tokens: [Token], list: PhraseList) -> List<Mention> {
  var parts = split(without_adjective_links(marks))
  for edit part in parts {
    part.mentions = mentions_in(part.marks)
    for edit mention in part.mentions { denials.settle_repeats(edit mention, tokens, list) }
  }

  for at in 1..parts.size {
    if parts[at].joiner is not :or_word { continue }
    if not is_choice(parts[at - 1].marks, parts[at].marks, tokens) { continue }
    for edit part in parts[at - 1..=at] {
      for edit mention in part.mentions { mention.is_alternative = true }
    }
  }

  for at in 0..parts.size { share_backward(edit parts, at) }
  for at in 0..parts.size { share_forward(edit parts, at, tokens) }
  for at in 0..parts.size { complete_cost(edit parts, at, tokens) }
  gather(parts, tokens, list)
}

fn mentions_in(marks: [Mark]) -> List<Mention> {
  var mentions = marks.filter(mark => mark.class() is :subject).map(subject => Mention { subject })
  var passed = 0
  for at, mark in marks {
    class = mark.class()
    if class is :subject { passed += 1 }
    if mentions.is_empty() or not class.is_qualifier { continue }

    if mark.is_scope() {
      // In "suites have a TV in each bedroom", it's the first group that counts.
      if class is :rooms and not mark.is_exception() and sets(marks[..at], :rooms) { continue }
      for edit mention in mentions { mention.qualifiers.push(mark) }
    } else if subject_ahead(marks, at, passed > 0) is some(ahead) {
      mentions[passed].qualifiers.push(mark)

      // "No pool parties" doesn't deny the pool.
      if class is :negation and is_before_unknown(marks, ahead) {
        mentions[passed].is_unclear = true
      }
    } else if passed > 0 and reaches_back(marks, at) {
      // After a verb, it's about the sentence's subject: "breakfast in the restaurant is free".
      is_of_first = follows_verb(marks, at) and not is_named_again(marks[..at])
      mentions[if is_of_first { 0 } else { passed - 1 }].qualifiers.push(mark)
    } else if class is :negation {
      for edit mention in mentions { mention.is_unclear = true }
    }
  }

  mentions
}

// What was denied is named again, as a new subject, in "no pets: dogs are".
fn is_named_again(marks: [Mark]) -> Bool {
  [first, .., last] = marks.filter(mark => mark.class() is :subject)[..] else return false
  is_denied = first.sense is :phrase(:without(_))
    or marks.any(mark => mark.plays(:negation) and mark.first < last.first)
  is_denied
    and first.sense is :phrase(:amenity(topic, _) | :without(topic) | :fee(topic))
    and last.sense is :phrase(:amenity(again, _) | :fee(again))
    and again == topic
}

// Finds the subject that the qualifier at `from` leads up to. Unknown words just before a subject
// are taken as adjectives, but "free towels at the pool" isn't about the pool.
pub fn subject_ahead(marks: [Mark], from: Int, has_subject_behind: Bool) -> Int? {
  var has_passed_unknown = false
  for at in from + 1..marks.size {
    class = marks[at].class()
    if class is :subject { return at }
    if class is :unknown { has_passed_unknown = true }
    if marks[from].is_price() and class is :unknown | :verb | :rooms { return none }
    if has_passed_unknown and class is :article | :preposition | :verb { return none }
    if has_subject_behind and class is :preposition { return none }
  }

  none
}

// It doesn't in "the pool is not heated", "the bar serves free snacks" or "drinks at the bar are
// free".
fn reaches_back(marks: [Mark], at: Int) -> Bool {
  if is_about_unknown(marks, at) { return false }
  subject = marks.find_where(mark => mark.class() is :subject) else return true
  preposition =
    marks[..subject].find_last_where(mark => mark.class() is :preposition) else return true
  not (has_class(marks[..preposition], :unknown) and follows_verb(marks, at))
}

fn is_about_unknown(marks: [Mark], at: Int) -> Bool {
  match marks[at].class() {
    :negation => is_before_unknown(marks, at)
    :cost => not marks[at].is_price()
      and marks.get(at + 1)?.class() == :unknown
      and not (at > 0 and marks[at - 1].is_be())
    else => false
  }
}

fn is_before_unknown(marks: [Mark], at: Int) -> Bool {
  marks[at + 1..].first_where(mark => mark.class() is not :filler)?.class() == :unknown
}

// Says whether there's a verb between the first subject and `at`.
fn follows_verb(marks: [Mark], at: Int) -> Bool {
  subject = marks[..at].find_where(mark => mark.class() is :subject) else return false
  has_class(marks[subject..at], :verb)
}

// Shares the qualifiers that end a list with its earlier items: "the pool and gym are nearby".
fn share_backward(edit parts: List<Part>, last: Int) {
  joiner = parts[last].joiner
  if joiner is not :and_word | :comma_and | :or_word or parts[last].mentions.is_empty() { return }
  if joiner is :comma_and and parts[last - 1].joiner is not :comma { return }
  if joiner is not :or_word and parts[last].marks.any(mark => mark.plays(:singular_be)) { return }

  closing = parts[last].mentions[0]
  shared = closing.qualifiers.filter(mark => mark.first > closing.subject.first)
  if shared.is_empty() or shared.size < closing.qualifiers.size { return }

  has_verb = has_class(parts[last].marks, :verb)
  for at in reverse 0..last {
    edit part = parts[at]
    is_clause = has_class(part.marks, :verb)
    is_plain = part.marks.all(mark => {
      not mark.class().is_qualifier or (joiner is :or_word and mark.class() is :negation)
    })

    if not is_plain or (is_clause and (has_verb or follows_verb(part.marks, part.marks.size))) {
      return
    }

    for edit mention in part.mentions {
      if has_verb or not has_class(shared, :cost) or mention.is_chargeable() {
        mention.qualifiers.extend(shared)
      }
    }

    if is_clause or part.joiner is not :comma { return }
  }
}

// Shares the qualifiers that open a list with its later items: "no pool, gym or spa". Items with
// only commas between them are separate, unless they come after a colon.
fn share_forward(edit parts: List<Part>, first: Int, tokens: [Token]) {
  shared = opening_qualifiers(parts[first])
  if shared.is_empty() { return }
  has_colon =
    parts[first].marks.any(mark => mark.plays(:singular_be) and mark.first > shared[0].first)

  var end = first + 1, closer: Joiner = :comma
  while parts.get(end) is some(part) and closer is :comma and continues_list(part, end - first) {
    closer = part.joiner
    end += 1
  }

  // What rates leave out has a list of its own, which doesn't run into "and pets are welcome".
  if (closer is :comma or shared.any(Mark.covers_any_item)) and not has_colon { return }

  denies_charge = has_class(shared, :negation) and shared.any(mark => mark.plays(:charged))
  denies_fees = parts[first].mentions.last()?.subject.plays(:no_mandatory_fees) == true
  for at in first + 1..end {
    has_cost_after = parts.get(at + 1) is some(next) and is_cost_in_brackets(next, tokens)
    edit part = parts[at]
    edit mention = part.mentions.get(0) else continue
    if has_class(shared, :cost) {
      // "Free WiFi and a shuttle" and "free WiFi and air conditioning" make only the WiFi free.
      is_listed = (denies_charge and closer is :or_word) or not stands_apart(part.marks, tokens)
      is_shared = has_colon or (mention.is_chargeable() and is_listed)
      if is_shared and not mention.has(:cost) and not has_cost_after {
        mention.qualifiers.extend(shared.filter(mark => not mention.has(mark.class())))
      }

      continue
    }

    is_fee = mention.subject.sense is :phrase(:fee(_)) or mention.has(:cost)
    if denies_fees and not is_fee { continue }

    for mark in shared {
      // "No pool and a gym" does have a gym.
      is_shared = mark.class() is not :negation or closer is :or_word or has_colon
      if is_shared and not mention.has(mark.class()) { mention.qualifiers.push(mark) }
    }
  }
}

// As "($25)" and "(charges apply)" are.
fn is_cost_in_brackets(part: Part, tokens: [Token]) -> Bool {
  first = part.marks.first() else return false
  tokens.get(first.first - 1)?.key == "("
    and (first.is_price() or first.plays(:charged))
    and part.mentions.is_empty()
}

// An item does if it has its own article, or may have its own terms, as in "parking at a discount".
fn stands_apart(item: [Mark], tokens: [Token]) -> Bool {
  item.first_where(mark => mark.class() is :article | :subject)?.class() == :article
    or any at in 1..item.size {
      tokens[item[at - 1].first].key is "at" | "for" and item[at].is_a_or_an(tokens)
    }
}

// The qualifiers before the part's last item, even an unknown one, as in "near the station".
fn opening_qualifiers(part: Part) -> List<Mark> {
  // The "no" of "no hidden fees" is inside its phrase.
  if part.marks.last() is some(last) and last.plays(:no_mandatory_fees) {
    return [Mark { ..last, sense: :phrase(:role(:negation)) }]
  }

  opening = if part.mentions.last() is some(mention) {
    mention.qualifiers.filter(mark => part.marks[0].first <= mark.first < mention.subject.first)
  } else {
    item = part.marks.find_where(mark => mark.class() is :unknown) else return []
    if part.is_priced_item() { return [] }
    copy part.marks[..item]
  }

  opening.filter(mark => mark.class() is :negation | :location | :cost)
}

// Says whether the first of these parts is the next item of a list, with an amount of its own. It
// isn't in "parking, a $20 supplement" or "and a $20 supplement applies".
fn is_next_item(rest: [Part], tokens: [Token]) -> Bool {
  rest[0].is_priced_item()
    and rest.first_where(part => part.joiner is not :comma)?.joiner
      is some(:and_word | :comma_and | :or_word)
    and not rest[0].marks.any(mark => tokens[mark.first].key is "applies" | "apply")
}

fn continues_list(part: Part, items_before: Int) -> Bool {
  if part.joiner is :start | :other or (part.joiner is :comma_and and items_before < 2) {
    return false
  }

  if part.joiner is :or_word { return not part.marks.any(mark => mark.is_action()) }
  opening_qualifiers(part).is_empty()
    and part.marks.all(mark => mark.class() is not :verb or mark.plays(:plural_be))
}

// The ends of "parking is free, but breakfast is not" and "parking isn't free, but WiFi is" are
// about the price.
fn complete_cost(edit parts: List<Part>, at: Int, tokens: [Token]) {
  earlier = parts.get(at - 1)?.mentions.last() else return
  is_cut_short = match parts[at].marks[..] {
    [.., last] if last.is_denied_be(tokens) => true
    [.., verb, last] if last.class() is :negation => verb.class() is :verb
    [.., last] => last.is_be() and (earlier.has(:negation) or earlier.is_left_out())
    [] => false
  }

  if not is_cut_short { return }
  costs = earlier.qualifiers
    .filter(mark => mark.class() is :cost)
    .map(mark => if mark.is_left_out() {
      Mark { ..mark, sense: :phrase(:role(:free)) }
    } else {
      mark
    })

  for edit mention in parts[at].mentions { mention.qualifiers.extend(costs) }
}

// A part that mentions nothing sets the scene for what follows, or adds to what came before.
fn gather(parts: [Part], tokens: [Token], list: PhraseList) -> List<Mention> {
  var found = List<Mention>(), scene = List<Mark>(), clause_start = 0, is_past_verb = false
  for at, part in parts {
    if part.joiner is :start {
      scene.clear()
      clause_start = found.size
    }

    if found.size > clause_start and noted_rooms(part, tokens) is some(rooms) {
      edit last = found[found.size - 1]
      last.qualifiers.retain(mark => mark.class() is not :rooms or mark.is_exception())
      last.qualifiers.push(rooms)
      continue
    }

    // The condition in "children stay free and breakfast is included" is only on the first half.
    if found.size == clause_start
        and part.joiner is :and_word | :comma_and
        and has_class(part.marks, :verb) {
      scene.retain(mark => mark.class() is not :condition)
    }

    // "Many visitors are families, and parking is free" says nothing of the visitors' parking.
    if is_past_verb and is_statement(part) {
      scene.retain(mark => mark.sense is not :rooms(Group { is_guess: true, .. }))
    }

    opens_with_rooms = part.marks.any(mark => mark.opens_clause())
    if opens_with_rooms {
      scene.retain(mark => mark.class() is not :rooms)
      scene.extend(opening_rooms(part))
    }

    is_past_verb = has_class(part.marks, :verb) or (is_past_verb and not opens_with_rooms)
    start = found.size
    if not part.mentions.is_empty() {
      if found.size == clause_start { scene.extend(opening_scopes(part)) }
      for mention in part.mentions { found.push(mention.in_scene(scene)) }
    } else if found.size == clause_start {
      scene.extend(
        part.marks.filter(mark => mark.class() is :season | :condition or mark.is_exception())
      )
    } else if not opens_with_rooms and not is_next_item(parts[at..], tokens) {
      add_afterthought(edit found, part, tokens, list)
    }

    if has_class(scene, :rooms) and not part.marks.any(Mark.is_be) and not found.is_empty() {
      for edit mention in found[min(start, found.size - 1)..] { mention.doubt_price_in(part) }
    }
  }

  found
}

// Finds the rooms of "a balcony (some rooms)" or "a balcony, suites only". The "(bedroom only)"
// after a TV doesn't say which rooms have one.
fn noted_rooms(part: Part, tokens: [Token]) -> Mark? {
  [rooms] = part.marks.filter(mark => mark.class() is not :article | :filler) else return none
  :rooms(group) = rooms.sense else return none
  is_note =
    tokens.get(part.marks[0].first - 1)?.key == "(" or part.marks.any(mark => mark.plays(:only))

  // not "(some with a bath)"
  is_whole = tokens.get(part.marks[part.marks.size - 1].end)?.kind != :word
  says_which = group.is_named or group.quantifier == :at_least_one
  narrows = not group.is_exception and not group.is_example
  if is_note and is_whole and says_which and narrows { rooms } else { none }
}

fn is_statement(part: Part) -> Bool {
  part.marks.find_where(Mark.is_be) is some(verb) and has_class(part.marks[..verb], :subject)
}

// The group that opens a clause, with its exceptions.
fn opening_rooms(part: Part) -> List<Mark> {
  first = part.marks.first_where(mark => mark.opens_clause())?.first
  part.marks.filter(mark => mark.class() is :rooms and (mark.first == first or mark.is_exception()))
}

// In "rooms with breakfast from $120", the price is likely the room's.
fn Mention.doubt_price_in(edit self, part: Part) {
  price = part.marks.first_where(Mark.is_price) else return
  if not @qualifiers.has(price) { return }
  if @is_chargeable() { @is_unclear = true } else { @qualifiers.retain(mark => mark != price) }
}

// Finds the season in "in summer we serve breakfast and dinner".
fn opening_scopes(part: Part) -> List<Mark> {
  if part.marks[0].class() is not :preposition { return [] }
  part.marks.filter(
    mark => mark.class() is :season | :condition and mark.first < part.mentions[0].subject.first
  )
}

// Takes in the end of "a pool, which is nearby", but not of "a pool, and the station is nearby".
fn add_afterthought(edit found: List<Mention>, part: Part, tokens: [Token], list: PhraseList) {
  var added = List<Mark>()
  for at, mark in part.marks {
    if is_about_last(part, at) { added.push(mark) }
  }

  edit last = found[found.size - 1]
  for edit mark in added {
    if mark.plays(:otherwise) and last.has(:season) {
      mark.sense = :when(When { months: seasons.season_of(last.qualifiers).months.others() })
    }
  }

  if not is_contrast(added, last) {
    // Only the latest word counts in "rates don't include a resort fee (was $35, now waived)".
    if part.marks[..] is [verb, cost, ..]
        and verb.starts_cue(:was, tokens, list)
        and cost.plays(:free) {
      last.qualifiers.retain(mark => not mark.is_left_out())
    }

    has_stated_cost = last.has_stated_cost()
    for saying in denials.sayings(added, tokens, list) {
      said = denials.without_repeat(last, saying, tokens)
      last.qualifiers.extend(said.filter(mark => not (mark.class() is :cost and has_stated_cost)))
    }

    return
  }

  // "Parking is free, but not in summer" denies the price, and keeps the rest.
  is_denial = has_class(added, :negation)
  kept = last.qualifiers.filter(
    mark => mark.class() is :location | :rooms | :season or (mark.class() is :cost and is_denial)
  )
  contrast = Mention { subject: last.subject, qualifiers: added }.in_scene(kept)
  has_no_start = is_denial
    and not added.any(mark => mark.plays(:charged))
    and added.any(mark => mark.has_no_start())
  if not has_class(added, :condition) and not has_no_start {
    last.qualifiers.extend(added.filter_map(as_exception))
  } else if last.has(:cost) {
    // Everyone else still pays in "$25, and free for members".
    is_waived = contrast.is_free() and last.qualifiers.any(Mark.is_price)
    if not is_waived { last.is_unclear = true }
  } else if has_no_start {
    // "A pool (closed until June)" is there for only part of the year.
    last.qualifiers.push(Mark { ..last.subject, sense: :phrase(:role(:seasonal)) })
  }

  found.push(contrast)
}

// A contrast is a second claim about the same thing: "free in winter and $20 in summer".
fn is_contrast(added: [Mark], last: Mention) -> Bool {
  if not added.any(mark => as_exception(mark) is not none or mark.class() is :condition) {
    return false
  }

  has_class(added, :negation)
    or (has_class(added, :cost) and last.has(:cost))
    or (has_class(added, :season) and last.has(:season) and last.has(:negation))
}

fn as_exception(mark: Mark) -> Mark? {
  match mark.sense {
    :when(when) if not when.is_exception and not when.months.is_all_year() => Mark {
      ..mark,
      sense: :when(When { months: when.months, is_exception: true }),
    }
    :rooms(group) if not group.is_exception => Mark {
      ..mark,
      sense: :rooms(Group { ..group, is_exception: true }),
    }
    else => none
  }
}

fn is_about_last(part: Part, at: Int) -> Bool {
  match part.marks[at].class() {
    :condition => true
    :location => not names_another(part)
    :negation =>
      not names_another(part) or (has_class(part.marks, :season) and has_plain_scope(part))
    :season => has_plain_scope(part)
    :rooms => part.marks[at].is_exception()
      or (has_plain_scope(part)
        and part.marks[..at].any(mark => mark.class() is :preposition | :negation))
    // It is in "breakfast, which rates include", but not in "a gym, and rates include all taxes".
    :cost if part.marks[at].sense is :in_rates(_) =>
      not part.marks[at..].any(mark => mark.class() is :unknown | :verb)
    // The unknown word in "for a modest fee" is harmless, unlike the one in "with free towels".
    :cost => not has_own_subject(part)
      and not is_about_unknown(part.marks, at)
      and not gives_room_rate(part)
    else => false
  }
}

// "Closed for repairs in May" says when something is there, and "not heated in May" doesn't.
fn has_plain_scope(part: Part) -> Bool {
  not has_own_subject(part) and every at, mark in part.marks {
    mark.class() is not :negation or not is_about_unknown(part.marks, at)
  }
}

fn has_own_subject(part: Part) -> Bool {
  first = part.marks.first_where(
    mark => mark.class() is not :article | :filler or mark.sense is :hotel_name
  ) else return false
  first.class() is :unknown or first.sense is :hotel_name
}

// It does in "and rooms start at $99", but not in "parking: rooms from $10, suites from $5".
fn gives_room_rate(part: Part) -> Bool {
  part.joiner is not :comma
    and part.marks[..] is [rooms, rate, ..]
    and rooms.class() is :rooms
    and rate.sense is :price(price)
    and price.is_lowest
}

fn names_another(part: Part) -> Bool { has_class(part.marks, :unknown) or has_own_subject(part) }

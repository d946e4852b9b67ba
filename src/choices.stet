// Joins the beds or amenities that rooms have one of, as in "a balcony or a terrace", into one
// mention. Any other side of an "or" stays a mention of its own.

import ./capacities
import ./marks { Class, Mark, Sense }
import ./mentions { Mention }
import ./parts { Part, is_choice, split }
import ./phrases { PhraseList }
import ./promises { Feature }
import ./words { Token }

type ChoiceBuilder {
  found: List<Mention>,
  parts: List<Part>,
  tokens: [Token],
  list: read PhraseList,
}

pub fn join(
  take found: List<Mention>,
  marks: [Mark],
  tokens: [Token],
  list: PhraseList,
) -> List<Mention> {
  if not found.any(mention => mention.is_alternative) { return found }

  parts = split(without_inner_joiners(marks, tokens))
  var builder = ChoiceBuilder { found, parts, tokens, list }, first = 0
  while first < builder.parts.size {
    last = builder.last_side(first)
    if last > first { builder.merge(builder.sides(first, last)) }
    first = last + 1
  }

  take builder.found
}

// A side isn't cut by the comma in "a big, sunny balcony", the brackets in "a king bed (180 cm) or"
// or the start of "and/or".
fn without_inner_joiners(marks: [Mark], tokens: [Token]) -> List<Mark> {
  var kept = List<Mark>(), at = 0
  while marks.get(at) is some(mark) {
    rest = marks[at + 1..]
    is_between_adjectives = mark.sense is :comma
      and kept.last() is some(before)
      and may_be_adjective(before)
      and rest.find_where(next => not may_be_adjective(next)) is some(noun)
      and noun > 0
      and is_subject(rest[noun])
    if tokens[mark.first].key == "("
        and rest.find_where(next => next.class() is :joiner | :subject) is some(size)
        and tokens[rest[size].first].key == ")" {
      at += size + 1
    } else if not is_between_adjectives
        and not (mark.plays(:and_word) and tokens.get(mark.end)?.key == "/") {
      kept.push(mark)
    }

    at += 1
  }

  kept
}

fn may_be_adjective(mark: Mark) -> Bool { mark.sense is :unknown or mark.plays(:filler) }

// Finds the last of the parts that "or" joins to this one. In "a balcony or a terrace facing the
// pool or the beach", that's the terrace's.
fn ChoiceBuilder.last_side(self, first: Int) -> Int {
  var last = first
  while @parts.get(last + 1) is some(next) and @is_other_side(@parts[last].marks, next) {
    last += 1
    if next.marks.count(is_subject) > 1 { break }
  }

  last
}

fn ChoiceBuilder.is_other_side(self, left: [Mark], right: Part) -> Bool {
  if right.joiner is not :or_word or right.marks.is_empty() or has_verb_first(right) {
    return false
  }

  // The pool is no choice in "a balcony facing the garden or the pool".
  is_object = left is [.., link, noun]
    and noun.class() is :unknown
    and [link, right.marks[0]].all(mark => @tokens[mark.first].key == "the")
  not is_object and is_choice(left, right.marks, @tokens)
}

fn is_subject(mark: Mark) -> Bool { mark.class() is :subject }

fn has_verb_first(part: Part) -> Bool {
  part.marks.first_where(mark => mark.class() is :verb | :subject)?.class() == :verb
}

fn is_beds(mark: Mark) -> Bool { mark.sense is :beds(_, _) }

// What these parts offer, in order, with the earlier items of "a balcony, a terrace or a patio".
fn ChoiceBuilder.sides(self, first: Int, last: Int) -> List<Mark> {
  var sides = List<Mark>()
  for at in reverse first..=last {
    if @side_in(at, sides) is some(side) { sides.insert(0, side) }
  }

  // The TV is no choice in "a TV, a king or queen bed" or "a TV, a bath or a sauna, and WiFi".
  is_of_beds = sides.all(is_beds)
  if not is_of_beds and @list_goes_on(last) { return sides }

  var listed = copy sides, at = first
  while @parts[at].joiner is :comma
      and not has_verb_first(@parts[at])
      and @parts[at - 1].joiner is not :or_word
      and @side_in(at - 1, listed) is some(side)
      and @can_offer(side)
      and (is_beds(side) or not is_of_beds) {
    listed.insert(0, side)
    at -= 1
  }

  // Nor is it in a bare list, such as "TV, WiFi, bath or sauna".
  is_prose = @parts[at].joiner is :other
    or @parts[at].marks.any(mark => mark.is_action() or mark.is_a_or_an(@tokens))
  if is_of_beds or is_prose { listed } else { sides }
}

fn ChoiceBuilder.list_goes_on(self, last: Int) -> Bool {
  @parts[last + 1..].first_where(part => part.joiner is not :comma) is some(part)
    and part.joiner is :and_word | :comma_and
    and not part.marks.any(mark => mark.class() is :verb)
}

// Finds the subject or the unknown word that a part offers. `later` are the sides after it.
fn ChoiceBuilder.side_in(self, at: Int, later: [Mark]) -> Mark? {
  part = @parts[at]
  if later.first() is some(next) and is_beds(next) and @short_beds(part.marks) is some(beds) {
    return beds
  }

  if part.joiner is :or_word and part.marks.find_where(is_subject) is some(subject) {
    // It's the last of "a sea view balcony".
    run = part.marks[subject..]
    return run[(run.find_where(mark => not is_subject(mark)) else run.size) - 1]
  }

  offered = part.marks[part.marks.find_last_where(mark => mark.class() is :verb) else 0..]
  copy (offered.last_where(is_subject) else offered.last_where(mark => mark.class() is :unknown))
}

// Reads the end of a part as beds whose noun is still to come, as in "one king or two queen beds".
fn ChoiceBuilder.short_beds(self, part: [Mark]) -> Mark? {
  last = try part.find_last_where(mark => @tokens[mark.first].kind is not :symbol)
  for start in max(last - 1, 0)..=last {
    kind = @tokens[part[start].first..part[last].end].map(token => token.key).join(" ")
    some(:bed(topic)) = @list.meaning_of("{kind} bed") else continue
    bed = Mark { sense: :phrase(:bed(topic)), first: part[start].first, end: part[last].end }
    return copy capacities.join((copy part[..start]) + [bed], @tokens, @list).last()
  }

  none
}

// A denial or a claim about money stays by itself.
fn ChoiceBuilder.can_offer(self, side: Mark) -> Bool {
  mention = @found.first_where(other => other.subject == side)
    else return is_beds(side) or not is_subject(side)
  (is_beds(side) or (side.sense is :phrase(:amenity(_, _)) and not mention.has(:cost)))
    and not mention.has(:negation)
    and not mention.is_unclear
}

// Puts one mention in place of those of the sides, if they're about the same rooms.
fn ChoiceBuilder.merge(edit self, sides: [Mark]) {
  joined = sides.filter_map(side => copy @found.first_where(mention => mention.subject == side))
  if sides.size < 2
      or not sides.all(side => @can_offer(side))
      or not joined.any(mention => mention.has(:rooms))
      or [Class.rooms, Class.season, Class.location].any(class => disagree_on(joined, class)) {
    return
  }

  known = sides.filter(is_subject)
  var choice = Mention {
    subject: Mark {
      sense: :either(sides.map(feature_of)),
      first: known[0].first,
      end: known[known.size - 1].end,
    },
    qualifiers: joined.flat_map(mention => mention.qualifiers),
  }

  // The balcony of "a balcony or a terrace (summer only)" may be there all year.
  if not joined.all(mention => mention.has(:season)) {
    for edit mark in choice.qualifiers {
      if edit mark.sense is :when(when) { when.is_exclusive = false }
    }
  }

  at = @found.find(joined[0]) else panic("it was taken from there")
  @found.retain(mention => not joined.has(mention))
  @found.insert(at, choice)
}

// They do in "air conditioning in summer or a sauna in winter".
fn disagree_on(joined: [Mention], class: Class) -> Bool {
  said: List<Sense> = joined.filter_map(mention => {
    copy mention.qualifiers.first_where(
      mark => mark.class() == class and not mark.is_exception()
    )?.sense
  })

  said.any(sense => sense != said[0])
}

fn feature_of(side: Mark) -> Feature {
  match side.sense {
    :phrase(:amenity(topic, _)) => :amenity(topic)
    :beds(topic, count) => :beds(topic, count)
    else => :unknown
  }
}

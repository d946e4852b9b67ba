// Gives a verb back its subject after an aside about other rooms, as in "our rooms, some with a
// balcony, have a TV". Otherwise the last rooms named would be the only ones checked.

import ./marks { Group, Mark }
import ./parts { part_end }
import ./phrases { PhraseList }
import ./words { Token }

// `latest` is the group that the paragraph last spoke of, and is kept up to date.
pub fn repeat_subjects(
  edit marks: List<Mark>,
  tokens: [Token],
  list: PhraseList,
  edit latest: Group?,
) {
  var start = 0
  while start < marks.size {
    end = part_end(marks, start)
    subject = subject_of(marks[start..end])
    start = end + 1
    first = subject.first_where(is_group) else continue
    size = aside_size(marks[end..], tokens, list) else continue
    aside = copy marks[end..end + size]
    :rooms(group) = first.sense else panic("it was found as a group")
    some(:rooms(inner)) = aside.last_where(is_group)?.sense else continue
    if is_wider(inner, group) { continue }

    start = end + size
    if not marks[start..].any(is_group) { latest = group }
    repeated = subject + aside.filter(mark => mark.class() is :rooms and mark.is_exception())
    for mark in reverse repeated { marks.insert(start, mark) }
  }
}

fn is_group(mark: Mark) -> Bool { mark.class() is :rooms and not mark.is_exception() }

// The claim is about every room in "the Attic, like all rooms, has".
fn is_wider(inner: Group, subject: Group) -> Bool {
  not inner.is_named
    and inner.quantifier != :at_least_one
    and not inner.places.all(place => subject.places.has(place))
}

// If a part is nothing but rooms, as "all of our rooms but the Attic" is, returns them with any
// denial. "Some rooms" give way to the ones that their aside names.
fn subject_of(part: [Mark]) -> List<Mark> {
  rooms = part.first_where(is_group) else return []
  :rooms(group) = rooms.sense else panic("it was found as a group")
  is_bare = part.all(mark => match mark.class() {
    :rooms | :negation | :article | :filler => true
    :preposition => mark.first > rooms.first
    else => false
  })

  if not is_bare or group.quantifier == :at_least_one { return [] }
  part.filter(mark => mark.class() is :negation)
    + [Mark { ..rooms, sense: :rooms(Group { ..group, opens_clause: true }) }]
    + part.filter(mark => mark.is_exception())
}

// Counts the marks of an aside, with its commas or brackets, if a verb comes after it.
fn aside_size(rest: [Mark], tokens: [Token], list: PhraseList) -> Int? {
  opener = tokens[(try rest.first()).first].key
  if opener is not "," | "(" | "—" { return none }

  var has_verb = false
  for at in 1..rest.size {
    key = tokens[rest[at].first].key
    if rest[at].sense is :semicolon { break }
    if rest[at].class() is :verb { has_verb = true }
    if (if opener == "(" { key != ")" } else { key != opener }) { continue }

    next = try rest[at + 1..].first_where(
      word => word.class() is not :filler | :negation and not word.is_adverb(tokens, list)
    )
    if next.class() is :verb or next.sense is :sleeps(_) { return at + 1 }

    // It's a clause, and no aside, if it has a verb and then goes on with something else.
    if has_verb { break }
  }

  none
}

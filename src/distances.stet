// Joins the marks of a distance, such as "300 m from" or "within 2 miles", into one that means
// nearby. Any other unit, as in "a 25 m pool", is left as an unknown word.

import ./marks { Mark }
import ./words { Token }

pub fn join(take marks: List<Mark>, tokens: [Token]) -> List<Mark> {
  if not marks.any(mark => mark.plays(:unit)) { return marks }

  var joined = List<Mark>(), at = 0
  while at < marks.size {
    mark = marks[at]
    at += 1
    if not mark.plays(:unit) {
      joined.push(mark)
      continue
    }

    // This skips the stop in "500 ft. from".
    var next = if marks.get(at) is some(stop) and tokens[stop.first].key == "." {
      at + 1
    } else {
      at
    }

    next += brackets_size(marks[next..], tokens) else 0
    has_from = marks.get(next)?.plays(:from) == true
    start = distance_start(joined, tokens, has_from) else {
      joined.push(Mark { ..mark, sense: :unknown })
      continue
    }

    first = joined[start].first
    joined.truncate(start)
    if has_from { at = next + 1 }
    joined.push(Mark { sense: :phrase(:role(:nearby)), first, end: marks[at - 1].end })

    // As a preposition, the "of" in "the pool is within 50 m of the beach" would put the pool
    // nearby.
    if not has_from and marks.get(next) is some(link) and tokens[link.first].key == "of" {
      joined.push(Mark { ..link, sense: :phrase(:role(:filler)) })
      at = next + 1
    }
  }

  joined
}

// Counts the marks of the "(984 ft)" in "300 m (984 ft) from".
fn brackets_size(rest: [Mark], tokens: [Token]) -> Int? {
  if tokens[(try rest.first()).first].key != "(" { return none }
  last = 1 + try rest[1..].find_where(mark => mark.class() is not :filler | :unknown)
  if tokens[rest[last].first].key == ")" { last + 1 } else { none }
}

// Finds the first mark of a distance whose unit comes after these, if they make one.
fn distance_start(before: [Mark], tokens: [Token], has_from: Bool) -> Int? {
  if before.last()?.is_number(tokens) != true { return none }
  if has_from { return before.size - 1 }

  // This looks past the rest of "about 2 to 3".
  word =
    try before.find_last_where(mark => mark.class() is not :filler and not mark.plays(:through))
  if before[word].plays(:within) { word } else { none }
}

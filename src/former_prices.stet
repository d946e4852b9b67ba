// Reads "breakfast was $15, now $10" as "breakfast was $10", so that only the later cost is
// claimed, and it takes the earlier one's place in the sentence.

import ./marks { Mark }
import ./parts { part_end, part_start }
import ./phrases { PhraseList }
import ./words { Token }

type FormerPriceFinder { tokens: [Token], list: read PhraseList }

pub fn remove(edit marks: List<Mark>, tokens: [Token], list: PhraseList) {
  finder = FormerPriceFinder { tokens, list }
  for verb in reverse 0..marks.size {
    if marks[verb].class() is :verb
        and marks[verb].is_cue(:was, tokens, list)
        and finder.former_end(marks, verb) is some(end) {
      marks.remove_range(verb + 1, end)
    }
  }
}

// If the "was" at `verb` has a cost that a later one replaces, finds where the later words start.
fn FormerPriceFinder.former_end(self, marks: [Mark], verb: Int) -> Int? {
  former = verb + try marks[verb..part_end(marks, verb)].find_where(is_cost)
  now = former + try marks[former..].find_where(mark => mark.is_cue(:now, @tokens, @list))

  // The later words are a part of their own, except in "$15 now $10".
  var start = part_start(marks, now)
  end = part_end(marks, now)
  if start <= former or (marks[start..now].any(is_cost) and marks[now..end].any(is_cost)) {
    start = now
  }

  part = marks[start..end]
  lead = part[..try part.find_where(is_cost)]

  // The later cost is another thing's in "and parking is now $9" or "and dinner is now $30".
  item = marks[..verb].last_where(mark => mark.class() is :subject)?.sense
  subject = lead[..lead.find_where(mark => mark.class() is :verb) else 0]
  if marks[former..end].any(mark => mark.class() is :subject and mark.sense != item)
      or subject.any(mark => @names_another_thing(mark)) {
    return none
  }

  start + try part.find_where(mark => mark.class().is_qualifier)
}

fn is_cost(mark: Mark) -> Bool { mark.class() is :cost }

// "Dinner" does, but the word for rates in "the price is now $10" is still about the same thing.
fn FormerPriceFinder.names_another_thing(self, mark: Mark) -> Bool {
  mark.class() is :unknown
    and not mark.is_adverb(@tokens, @list)
    and not mark.is_cue(:rate, @tokens, @list)
}

// Tells a denial that reverses a claim, as in "not free" or "never closed", from one that says it
// again, as in "included at no extra cost" or "closed and unavailable".

import ./marks { Mark }
import ./mentions { Mention }
import ./parts { part_end, part_start }
import ./phrases { PhraseList }
import ./words { Token }

// Settles the denials that are about a charge, a chore or a limit, before an item can take them.
pub fn settle(edit marks: List<Mark>, tokens: [Token]) {
  for at in reverse 0..marks.size {
    if not marks[at].plays(:negation) { continue }
    settle_chore(edit marks, at, tokens)
    if tokens[marks[at].first].key == "no" and marks.get(at + 1)?.plays(:up_to) == true {
      marks[at].sense = :unknown  // as in "no maximum stay"
    }

    // Beside a word for free, "no extra cost" is just another.
    size = denied_charge_size(marks[at..], tokens) else continue
    part = marks[part_start(marks, at)..part_end(marks, at)]
    if part.any(mark => mark.says_free() or mark.plays(:include)) {
      marks[at].sense = :phrase(:role(:free))
      marks[at].end = marks[at + size - 1].end
      marks.remove_range(at + 1, at + size)
    }
  }
}

// "You don't have to book" denies nothing that a record shows, unless it goes on with "or pay".
fn settle_chore(edit marks: List<Mark>, denial: Int, tokens: [Token]) {
  [_, verb, link, ..] = marks[denial..] else return
  if not verb.plays(:verb) or tokens[link.first].key != "to" { return }

  size = marks[denial..].find_where(mark => mark.class() is :joiner or is_pause(tokens[mark.first]))
  end = denial + (size else (marks.size - denial))
  if marks[end..] is [joiner, next, ..] and joiner.plays(:or_word) and next.plays(:charged) {
    marks[end].sense = :phrase(:role(:filler))
  } else if not marks[denial..end].any(
    mark => mark.class() is :cost and not mark.says_free() or mark.sense is :phrase(:fee(_))
  ) {
    marks[denial].sense = :unknown
  }
}

// Counts the marks of "no extra cost" or "without having to pay". `rest` starts with the denial.
fn denied_charge_size(rest: [Mark], tokens: [Token]) -> Int? {
  if rest is [_, word] and tokens[word.first].key == "extra" { return 2 }

  last = 1 + try rest[1..].find_where(mark => {
    word = tokens[mark.first]
    is_between =
      mark.class() is :filler | :article | :unknown or mark.plays(:verb) or word.key == "to"
    word.kind is not :word or not is_between
  })

  if rest[last].plays(:charged) { last + 1 } else { none }
}

// Settles the repeats within a mention's own part of the sentence, as in "no pets - not allowed".
pub fn settle_repeats(edit mention: Mention, tokens: [Token], list: PhraseList) {
  all = sayings(mention.qualifiers, tokens, list)
  mention.qualifiers = all[0]
  for saying in all[1..] {
    mention.qualifiers += without_repeat(mention, saying, tokens)
  }
}

// Cuts the qualifiers of one part wherever a denial can't reach any further.
pub fn sayings(qualifiers: [Mark], tokens: [Token], list: PhraseList) -> List<List<Mark>> {
  var found: List<List<Mark>> = [[]]
  for mark in qualifiers {
    if is_denial_or_cost(mark)
        and found[found.size - 1].last_where(is_denial_or_cost) is some(earlier)
        and ends_saying(earlier, mark, tokens, list) {
      found.push([])
    }

    found[found.size - 1].push(mark)
  }

  found
}

fn is_denial_or_cost(mark: Mark) -> Bool { mark.class() is :negation | :cost }

// A denial doesn't reach past a dash or a colon, and nor does the answer in "no we don't".
fn ends_saying(earlier: Mark, later: Mark, tokens: [Token], list: PhraseList) -> Bool {
  // As in "no resort fees no extra charges".
  starts_over = tokens[later.first].key == "no"
    and tokens[..later.first] is [.., word]
    and list.longest([word])?.meaning == :role(:charged)
  starts_over
    or earlier.is_cue(:absent, tokens, list)
    or tokens.get(earlier.end)?.key is some("we" | "there")
    or any at in earlier.end..later.first { is_pause(tokens[at]) }
}

fn is_pause(token: Token) -> Bool { token.key is "-" | "–" | ":" }

// Returns the qualifiers that later words add to a mention. If they only say it again, their
// denials and costs become fillers, which are still quoted.
pub fn without_repeat(mention: Mention, added: [Mark], tokens: [Token]) -> List<Mark> {
  if not is_repeat(mention, added, tokens) { return copy added }
  added.map(mark => if is_denial_or_cost(mark) {
    Mark { ..mark, sense: :phrase(:role(:filler)) }
  } else {
    mark
  })
}

fn is_repeat(mention: Mention, added: [Mark], tokens: [Token]) -> Bool {
  first = added.first_where(is_denial_or_cost) else return false
  if mention.qualifiers.any(mark => is_interrupted(mark, first, tokens)) { return false }

  // As in "no parking fees, it's free".
  denial = added.first_where(mark => mark.plays(:negation))
    else return mention.is_free() and first.says_free() and not mention.has_stated_cost()

  // One "never" covers both sides of "never closed or unavailable".
  link = tokens.get(denial.first - 1)?.key
  if mention.is_denied() or (mention.has(:negation) and link is some("or" | "nor")) { return true }
  if mention.subject.sense is :phrase(:without(_)) { return link != "but" }
  if not mention.has_stated_cost() { return false }

  // What's left is a price or a word for free, and a denial of something else, or of a waived fee.
  if added.any(mark => mark.says_free()) { return not mention.is_free() }
  added.any(mark => mark.class() is :cost)
    or (tokens[denial.end - 1].key == "no" and tokens.get(denial.end)?.kind == :word)
    or tokens.get(denial.end)?.key == "extra"
    or (mention.is_free() and mention.names_charge() and link != "but")
}

// The "not" of "is not, however, included" is still waiting for the words after its aside.
fn is_interrupted(mark: Mark, later: Mark, tokens: [Token]) -> Bool {
  mark.is_not(tokens)
    and mark.end < later.first
    and tokens[mark.end..later.first] is [opener, .., closer]
    and opener.key == ","
    and closer.key == ","
}

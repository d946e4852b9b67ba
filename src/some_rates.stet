// The records don't list rates, so a claim about some of them has a condition that no record shows.

import ./marks { Mark }
import ./phrases { PhraseList }
import ./words { Token }

// Finds the "some" of "some of our flexible", in the marks before a word for rates. "Not all" means
// some too, but "our most popular" doesn't.
pub fn find_word(before: [Mark], tokens: [Token]) -> Int? {
  at = try before.find_last_where(mark => not can_describe_rates(mark, tokens))
  if before[at].plays(:all_of) {
    denial = try before[..at].last_where(
      mark => mark.class() is not :filler | :preposition and not mark.plays(:free)
    )
    return if denial.class() is :negation or denial.is_left_out() { at } else { none }
  }

  is_superlative =
    tokens[before[at].first].key is "most" | "many" and before.get(at - 1)?.plays(:article) == true
  if before[at].plays(:some_of) and not is_superlative { at } else { none }
}

fn can_describe_rates(mark: Mark, tokens: [Token]) -> Bool {
  key = tokens[mark.end - 1].key
  match mark.class() {
    :unknown | :subject => not key.ends_with("s") or key.ends_with("'s")
    :filler | :season | :condition => true
    else => mark.plays(:article) or key == "of"
  }
}

// Joins the end of "breakfast is included in some rates" into a condition.
pub fn join(edit marks: List<Mark>, tokens: [Token], list: PhraseList) {
  var at = 0
  while at < marks.size {
    if marks[at].is_cue(:rate, tokens, list)
        and marks[at].class() is not :cost
        and find_word(marks[..at], tokens) is some(start)
        and marks[..start].find_last_where(mark => mark.class() is not :filler | :article)
          is some(word)
        and (marks[word].class() is :preposition or marks[word].plays(:with_word)) {
      marks[word].sense = :phrase(:role(:preposition))
      marks[start].sense = :phrase(:role(:condition))
      marks[start].end = marks[at].end
      marks.remove_range(start + 1, at + 1)
      at = start
    }

    at += 1
  }
}

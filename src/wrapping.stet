// A short line is usually a heading or an item of a list. This puts one back with the rest of its
// sentence if it stops at a word that can't end one, as "a resort fee of" does.

import ./marks
import ./phrases { PhraseList }
import ./words { Sentence }

pub fn rejoin(take sentences: List<Sentence>, list: PhraseList) -> List<Sentence> {
  var joined = List<Sentence>()
  for sentence in take sentences {
    joined.push(sentence)

    // With no stop at its end, it may be a list under a heading such as "Rooms come with".
    if joined[joined.size - 1].last_key() is not "." | "!" | "?" { continue }
    while joined[..] is [.., line, rest]
        and not rest.starts_paragraph
        and not rest.is_list_item()
        and is_unfinished(line, list) {
      tail = joined.remove(joined.size - 1)
      joined[joined.size - 1].tokens.extend(tail.tokens)
    }
  }

  joined
}

// A capital shows that the word ends a name or a heading, as in "Unit A" or "Special Offers".
fn is_unfinished(line: Sentence, list: PhraseList) -> Bool {
  word = line.tokens[line.tokens.size - 1]
  if word.kind is not :word or (word.is_capitalized and line.tokens.size > 1) { return false }

  found = marks.find(line.tokens, list, phrases.empty())
  last = found[found.size - 1]
  match last.class() {
    :preposition | :article | :joiner => true
    :verb => not word.is_capitalized

    // It's unfinished at "we have no", but not at "pets: no" or "parking is free".
    :negation | :cost =>
      found.get(found.size - 2) is some(before) and (before.plays(:verb) or before.plays(:article))
    else => false
  }
}

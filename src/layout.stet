// Finds the sentences of a description, across its lines and the rows of its tables.

import ./hotel_names
import ./mark_passes { Marker }
import ./marks { Group }
import ./rates
import ./tables
import ./words { Sentence }
import ./wrapping

pub fn sentences(description: Str, marker: Marker) -> List<Sentence> {
  list = marker.list

  // The hotel's name is made one token first, so that a stop in it can't end a sentence.
  tokens = hotel_names.tokens(description, marker.hotel, list)
  var found = words.sentences(description, tokens)

  // Rows are parted before lines are joined, since only a lone cost joins the item above it.
  found = tables.split_rows(found, description, list)
  found = tables.join_lines(found, list, marker.rooms.phrases)
  found = wrapping.rejoin(found, list)

  // This comes last, since it takes a whole sentence to tell a follow-up.
  join_follow_ups(found, marker)
}

// "We have a pool. It's open in summer." is read, and quoted, as one sentence.
fn join_follow_ups(take all: List<Sentence>, marker: Marker) -> List<Sentence> {
  var joined = List<Sentence>()
  for sentence in take all {
    if edit joined.last() is some(last) and is_follow_up(sentence, last, marker) {
      last.tokens.extend(sentence.tokens)
    } else {
      joined.push(sentence)
    }
  }

  joined
}

fn is_follow_up(sentence: Sentence, before: Sentence, marker: Marker) -> Bool {
  if sentence.starts_paragraph or sentence.last_key() == "?" { return false }

  // As in "Breakfast was $15. Now $10."
  list = marker.list
  is_update = list.has_cue(:now, sentence.tokens) and list.has_any_cue([:was], before.tokens)
  if not is_update and list.longest(sentence.tokens)?.meaning != :role(:pronoun) { return false }

  var no_rooms: Group? = none, no_rates: rates.Subject? = none
  found = marker.marks_of(sentence.tokens, edit no_rooms, edit no_rates)
  found.any(mark => mark.class() is :cost | :season | :location)
    and not found.any(mark => mark.class() is :subject)
}

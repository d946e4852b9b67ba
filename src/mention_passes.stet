// Works out which qualifiers belong to which of the things that a sentence mentions. A sentence is
// cut into parts at its commas and conjunctions, and a qualifier stays in its own part unless it's
// shared along a list or sets the scene.

import ./attaching
import ./denials
import ./marks { Mark }
import ./mentions { Mention }
import ./parts { Part, is_choice, split, without_adjective_links }
import ./phrases { PhraseList }
import ./scenes
import ./sharing
import ./words { Token }

pub fn mentions_of(marks: [Mark], tokens: [Token], list: PhraseList) -> List<Mention> {
  var parts = split(without_adjective_links(marks))
  for edit part in parts {
    part.mentions = attaching.mentions_in(part.marks)

    // This comes before sharing, while a mention has only its own part's qualifiers.
    for edit mention in part.mentions { denials.settle_repeats(edit mention, tokens, list) }
  }

  mark_alternatives(edit parts, tokens)
  sharing.share(edit parts, tokens)
  scenes.gather(parts, tokens, list)
}

fn mark_alternatives(edit parts: List<Part>, tokens: [Token]) {
  for at in 1..parts.size {
    if parts[at].joiner is not :or_word { continue }
    if not is_choice(parts[at - 1].marks, parts[at].marks, tokens) { continue }
    for edit part in parts[at - 1..=at] {
      for edit mention in part.mentions { mention.is_alternative = true }
    }
  }
}

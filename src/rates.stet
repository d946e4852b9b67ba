// Finds where rates are the subject of "include", and puts a cost after that verb, which covers the
// words from "rates" on. It comes before rooms are grouped, so "rates for the Twin" keeps its room.

import ./marks { Mark }
import ./phrases { PhraseList }
import ./words { Token }

// The word for rates that a verb with no subject of its own would have. `at` is a mark's position.
data Subject { at: Int, is_plural: Bool }

// A sentence is read in stretches, each of which ends at a verb or a joiner.
type Reading {
  marks: List<Mark>,
  tokens: [Token],
  list: read PhraseList,
  subject: Subject? = none,
  // We're between the subject and the verb of "rates for the Twin and the Attic include".
  is_describing: Bool = false,
  // We're in a clause about something else, as in "rates include the spa, which includes a pool".
  is_aside: Bool = false,
}

// Whether the last sentence was about a rate or about rates, for "they" or "it" to mean.
pub type Topic = one_rate | rates | other

pub fn mark(
  take marks: List<Mark>,
  tokens: [Token],
  list: PhraseList,
  edit topic: Topic,
) -> List<Mark> {
  var reading = Reading { marks, tokens, list }
  if topic is not :other and reading.is_pronoun(0) {
    reading.subject = Subject { at: 0, is_plural: topic is :rates }
  }

  var start = 0, at = 0
  while at <= reading.marks.size {
    if at == reading.marks.size or reading.ends_stretch(at) {
      reading.pass(start, at)
      if not reading.is_aside and reading.subject is some(subject) {
        at += reading.add_cost(subject, at)
      }

      start = at + 1
    }

    at += 1
  }

  topic = match reading.subject {
    some(subject) => if subject.is_plural { :rates } else { :one_rate }
    none => :other
  }

  take reading.marks
}

fn Reading.key(self, mark: Mark) -> Str { @tokens[mark.first].key }

fn Reading.is_rate(self, mark: Mark) -> Bool { @list.has_cue(:rate, @tokens[mark.first..]) }

// The list has "rates include" and a few like it as words for free.
fn Reading.is_whole_phrase(self, mark: Mark) -> Bool { mark.plays(:free) and @is_rate(mark) }

fn Reading.is_plural(self, mark: Mark) -> Bool {
  mark.sense is not :hotel_name and @tokens[mark.end - 1].key.ends_with("s")
}

// As in "they include" or "this does not include".
fn Reading.is_pronoun(self, at: Int) -> Bool {
  mark = @marks.get(at) else return false
  mark.plays(:pronoun)
    or (mark.plays(:article) and @marks.get(at + 1)?.class() is some(:verb | :negation))
}

fn Reading.ends_stretch(self, at: Int) -> Bool {
  mark = @marks[at]
  mark.class() is :joiner
    or @key(mark) is "-" | "–"
    or @is_whole_phrase(mark)
    or (is_verb(mark) and not (@is_rate(mark) and @is_noun_for_stays(at)))
}

fn is_verb(mark: Mark) -> Bool { mark.class() is :verb and not mark.plays(:helper) }

// "Stays" is a verb in "the pool stays open", but not if it comes first or has a verb of its own.
fn Reading.is_noun_for_stays(self, at: Int) -> Bool {
  @marks[..at].all(mark => mark.class() is :article | :filler and not mark.plays(:pronoun))
    or @marks[at + 1..].first_where(mark => mark.class() is :verb | :joiner)?.class() == :verb
}

// Takes in what the stretch from `start` up to `end` says about the subject.
fn Reading.pass(edit self, start: Int, end: Int) {
  opener: Mark? = copy @marks.get(start - 1)
  closer: Mark? = copy @marks.get(end)
  leads_to_verb = closer is some(mark) and is_verb(mark)
  follows_verb = opener is some(mark) and (is_verb(mark) or @is_whole_phrase(mark))
  may_be_subject = not follows_verb or closer?.plays(:include) == true
  if opener?.sense == :semicolon { @subject = none }
  if not follows_verb and opener?.plays(:and_word) != true { @is_aside = false }

  if closer is some(mark) and @is_whole_phrase(mark) {
    @start_with(end)
  } else if may_be_subject and @head_in(start, end) is some(head) {
    @start_with(head)
  } else if opener?.plays(:which) == true {
    noun = @marks[..start].find_last_where(mark => mark.class() is not :joiner) else return
    if @is_rate(@marks[noun]) { @start_with(noun) } else { @is_aside = true }
  } else if start < end and not @describes_rates(start, end) {
    @is_describing = false
    if may_be_subject and not @is_aside and @has_other_subject(start, end, leads_to_verb) {
      @subject = none
    }
  }

  if leads_to_verb { @is_describing = false }
}

fn Reading.start_with(edit self, at: Int) {
  @subject = Subject { at, is_plural: @key(@marks[at]).ends_with("s") }
  @is_describing = @marks.get(at + 1)?.class() is some(:preposition | :joiner)
  @is_aside = false
}

// Finds the word for rates that a stretch is about. There's none in "highlights of your stay",
// "during your stay amenities", "first-rate service" or "stay in style".
fn Reading.head_in(self, start: Int, end: Int) -> Int? {
  at = start + try @marks[start..end].find_where(mark => @is_rate(mark))
  before = @marks[start..at]
  after = @marks[at + 1..end]
  if @tokens[@marks[at].first].is_joined { return none }
  if @marks[at].plays(:filler)
      and not before.any(mark => mark.class() is :article)
      and not after.all(mark => mark.class() is :filler | :negation | :verb) {
    return none
  }

  // With no verb after it, it may be an object, as in "rooms offer comfort and low rates".
  if @marks.get(end)?.class() != :verb
      and (before.any(mark => is_preposition(mark) and @key(mark) != "of")
        or (after.is_empty() and @marks[..at].any(is_verb))) {
    return none
  }

  others = (copy before[..before.find_last_where(is_preposition) else 0])
    + after[..after.find_where(is_preposition) else after.size]
  has_other = others.any(
    mark => mark.is_room_noun()
      or mark.class() is :subject
      or (mark.sense is :unknown and @is_plural(mark))
  )
  if has_other { none } else { at }
}

fn is_preposition(mark: Mark) -> Bool { mark.class() is :preposition }

// It does in "rates and taxes" and "rates for the Twin, the Attic and suites", but not in "low
// rates and rooms" or "rates for families, and rooms".
fn Reading.describes_rates(self, start: Int, end: Int) -> Bool {
  subject = @subject else return false
  if not @is_describing or @marks[start - 1].plays(:but_word) { return false }
  if @marks[..start].last_where(mark => mark.class() is not :joiner) is some(last)
      and last.is_room_noun() {
    return true
  }

  @marks[start - 1].sense is :phrase(:role(:and_word | :or_word | :with_word))
    and @marks[start - 2].sense is not :comma
    and (is_preposition(@marks[subject.at + 1])
      or not @marks[start..end].any(mark => mark.is_room_noun()))
}

// With no verb that the list knows, only rooms are taken for a subject, as in "suites face north".
fn Reading.has_other_subject(self, start: Int, end: Int, leads_to_verb: Bool) -> Bool {
  stretch = @marks[start..end]
  if not leads_to_verb {
    return stretch[..stretch.find_where(is_preposition) else stretch.size].any(
      mark => mark.is_room_noun() and (@is_plural(mark) or mark.sense is :phrase(:room_name))
    )
  }

  if stretch[0].plays(:pronoun) {
    return @key(stretch[0]).starts_with("it") == @subject?.is_plural
  }

  not @is_pronoun(start) and stretch.any(mark => {
    mark.class() is :subject | :article
      or mark.sense is :hotel_name
      or (mark.class() is :unknown and not mark.is_adverb(@tokens, @list))
  })
}

// Adds a cost for the verb at `at`, if it's "include". Returns how many marks that added.
fn Reading.add_cost(edit self, subject: Subject, at: Int) -> Int {
  verb = copy @marks.get(at) else return 0
  cost = Mark { sense: :in_rates, first: @marks[subject.at].first, end: verb.end }
  if not verb.plays(:include) and not @is_whole_phrase(verb) { return 0 }

  // "The cost of your stay" isn't a charge for what it includes.
  if edit @marks[..subject.at].last_where(mark => mark.class() is not :article | :preposition)
        is some(word)
      and word.plays(:charged) {
    word.sense = :phrase(:role(:filler))
  }

  if @is_whole_phrase(verb) {
    @marks[at] = cost
    return 0
  }

  if @marks[subject.at..at].any(mark => mark.class() is :negation) { return 0 }
  if @is_rate(@marks[subject.at]) { @marks[subject.at].sense = :unknown }
  @marks[at].sense = :phrase(:role(:verb))
  @marks.insert(at + 1, cost)
  1
}

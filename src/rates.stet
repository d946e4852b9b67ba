// Finds where rates are the subject of "include", and puts a cost after that verb, which covers the
// words from "rates" on. It comes before rooms are grouped, so "rates for the Twin" keeps its room.

import ./marks { Mark, RateTerms }
import ./phrases { PhraseList }
import ./some_rates
import ./words { Token }

// The rates that a verb with no subject of its own would have. `at` is the position of their mark,
// and `first` is the token where their words start.
pub data Subject { at: Int, first: Size, is_plural: Bool, is_some: Bool }

// A sentence is read in stretches, each of which ends at a verb or a joiner.
type RateReader {
  marks: List<Mark>,
  tokens: [Token],
  list: read PhraseList,
  subject: Subject? = none,
  // We're between the subject and the verb of "rates for the Twin and the Attic include".
  is_describing: Bool = false,
  // We're in a clause about something else, as in "rates include the spa, which includes a pool".
  is_aside: Bool = false,
  // While we're in a list of what rates include, the rates that it's about.
  listed: Subject? = none,
}

// `latest` is the subject of the sentence before, for "they" or "it" to mean, and is kept up to
// date.
pub fn mark(
  take marks: List<Mark>,
  tokens: [Token],
  list: PhraseList,
  edit latest: Subject?,
) -> List<Mark> {
  if latest is none and not list.has_any_cue([:rate, :including], tokens) { return marks }

  var reader = RateReader { marks, tokens, list }
  for at in reverse 0..reader.marks.size { reader.remove_own_price(at) }
  if latest is some(subject) and reader.is_pronoun(0) {
    reader.subject = Subject { ..subject, at: 0, first: 0 }
  }

  var start = 0, at = 0
  while at <= reader.marks.size {
    reader.settle_including(at)
    if at == reader.marks.size or reader.ends_stretch(at) {
      reader.pass(start, at)
      reader.follow_list(start, at)
      at += reader.add_cost(start, at)
      start = at + 1
    }

    at += 1
  }

  latest = reader.subject
  some_rates.join(edit reader.marks, tokens, list)
  take reader.marks
}

fn RateReader.key(self, mark: Mark) -> Str { @tokens[mark.first].key }

fn RateReader.is_rate(self, mark: Mark) -> Bool { mark.starts_cue(:rate, @tokens, @list) }

// The list has "rates include" and a few like it as words for free.
fn RateReader.is_whole_phrase(self, mark: Mark) -> Bool { mark.plays(:free) and @is_rate(mark) }

// As in "they include" or "this does not include".
fn RateReader.is_pronoun(self, at: Int) -> Bool {
  mark = @marks.get(at) else return false
  mark.plays(:pronoun)
    or (mark.plays(:article) and @marks.get(at + 1)?.class() is some(:verb | :negation))
}

fn RateReader.settle_including(edit self, at: Int) {
  if @marks.get(at - 1)?.class() == :negation
      and edit @marks.get(at) is some(mark)
      and not mark.plays(:include)
      and mark.is_cue(:including, @tokens, @list) {
    mark.sense = :phrase(:role(:include))
  }
}

fn RateReader.ends_stretch(self, at: Int) -> Bool {
  mark = @marks[at]
  mark.class() is :joiner
    or @key(mark) is "-" | "–"
    or @is_whole_phrase(mark)
    or (mark.is_main_verb() and not (@is_rate(mark) and @is_noun_for_stays(at)))
}

// "Stays" is a verb in "the pool stays open", but not if it comes first, follows "some" or has a
// verb of its own.
fn RateReader.is_noun_for_stays(self, at: Int) -> Bool {
  @marks[..at].all(mark => mark.class() is :article | :filler and not mark.plays(:pronoun))
    or some_rates.find_word(@marks[..at], @tokens) is not none
    or @marks[at + 1..].first_where(mark => mark.class() is :verb | :joiner)?.class() == :verb
}

// Takes in what the stretch from `start` up to `end` says about the subject.
fn RateReader.pass(edit self, start: Int, end: Int) {
  opener: Mark? = copy @marks.get(start - 1)
  closer: Mark? = copy @marks.get(end)
  leads_to_verb = closer is some(mark) and mark.is_main_verb()
  follows_verb = opener is some(mark) and (mark.is_main_verb() or mark.sense is :in_rates(_))
  may_be_subject = not follows_verb or closer?.plays(:include) == true
  if opener?.sense == :semicolon and not @is_pronoun(start) { @subject = none }
  if not follows_verb and opener?.plays(:and_word) != true { @is_aside = false }

  if closer is some(mark) and @is_whole_phrase(mark) {
    @start_with(end)
  } else if closer?.sense is some(:including(noun)) {
    head = @marks.find_where(mark => mark.first == noun and @is_rate(mark))
    if head is some(at) { @start_with(at) } else { @subject = none }
  } else if may_be_subject and @head_in(start, end) is some(head) {
    @start_with(head)
  } else if @subject is not none and closer?.plays(:include) == true and @is_bare_some(start, end) {
    @subject = Subject { at: start, first: @marks[start].first, is_plural: true, is_some: true }
  } else if opener?.plays(:which) == true {
    noun = @marks[..start].find_last_where(mark => mark.class() is not :joiner) else return
    if @is_rate(@marks[noun]) { @start_with(noun) } else { @is_aside = true }
  } else if start < end and not @describes_rates(start, end) {
    @is_describing = false
    if may_be_subject and not @is_aside and @has_other_subject(start, end, leads_to_verb) {
      if opener is some(mark) and @key(mark) == "(" { @is_aside = true } else { @subject = none }
    }
  }

  if leads_to_verb { @is_describing = false }
}

// As in "rates vary, and some do not include".
fn RateReader.is_bare_some(self, start: Int, end: Int) -> Bool {
  @marks[start].plays(:some_of)
    and @marks[start + 1..end].all(mark => mark.class() is :filler | :negation | :verb)
}

fn RateReader.subject_at(self, at: Int) -> Subject {
  word = some_rates.find_word(@marks[..at], @tokens)
  Subject {
    at,
    first: @marks[word else at].first,
    is_plural: @key(@marks[at]).ends_with("s"),
    is_some: word is not none,
  }
}

fn RateReader.start_with(edit self, at: Int) {
  @subject = @subject_at(at)
  @is_describing = @marks.get(at + 1)?.class() is some(:preposition | :joiner)
  @is_aside = false
}

// Finds the word for rates that a stretch is about. There's none in "highlights of your stay",
// "during your stay amenities", "first-rate service" or "stay in style".
fn RateReader.head_in(self, start: Int, end: Int) -> Int? {
  at = start + try @marks[start..end].find_where(
    mark => @is_rate(mark) and not @tokens[mark.first].is_joined
  )
  before = @marks[start..at]
  after = @marks[at + 1..end]
  if @marks[at].plays(:filler)
      and not before.any(mark => mark.class() is :article)
      and not after.all(mark => mark.class() is :filler | :negation | :verb) {
    return none
  }

  // With no verb after it, it may be an object, as in "rooms offer comfort and low rates".
  if @marks.get(end)?.class() != :verb
      and (before.any(mark => is_preposition(mark) and @key(mark) != "of")
        or (after.is_empty() and @marks[..at].any(Mark.is_main_verb))) {
    return none
  }

  // A denial is better taken for one of rates, as in "bookings at this rate do not include".
  is_denial = after.last()?.class() == :negation
  others = (copy before[..before.find_last_where(is_preposition) else 0])
    + after[..after.find_where(mark => mark.class() is :preposition | :negation) else after.size]
  has_other = others.any(mark => {
    mark.is_room_noun()
      or mark.class() is :subject
      or (mark.sense is :unknown and mark.looks_plural(@tokens) and not is_denial)
  })

  if has_other { none } else { at }
}

fn is_preposition(mark: Mark) -> Bool { mark.class() is :preposition }

// It does in "rates and taxes" and "rates for the Twin, the Attic and suites", but not in "low
// rates and rooms" or "rates for families, and rooms".
fn RateReader.describes_rates(self, start: Int, end: Int) -> Bool {
  subject = @subject else return false
  if not @is_describing or @marks[start - 1].plays(:but_word) { return false }
  if @marks[..start].last_where(mark => mark.class() is not :joiner) is some(last)
      and last.is_room_noun() {
    return true
  }

  @marks[start - 1].sense is :phrase(:role(:and_word | :or_word | :with_word))
    and @marks[start - 2].sense is not :comma
    and (is_preposition(@marks[subject.at + 1])
      or not @marks[start..end].any(mark => mark.is_room_noun()))
}

// With no verb that the list knows, only rooms are taken for a subject, as in "suites face north".
fn RateReader.has_other_subject(self, start: Int, end: Int, leads_to_verb: Bool) -> Bool {
  stretch = @marks[start..end]
  if not leads_to_verb {
    return stretch[..stretch.find_where(is_preposition) else stretch.size].any(
      mark => mark.is_room_noun()
        and (mark.looks_plural(@tokens) or mark.sense is :phrase(:room_name))
    )
  }

  if stretch[0].plays(:pronoun) {
    return @key(stretch[0]).starts_with("it") == @subject?.is_plural
  }

  not @is_pronoun(start) and stretch.any(mark => {
    mark.class() is :subject | :article
      or mark.sense is :hotel_name
      or (mark.class() is :unknown and not mark.is_adverb(@tokens, @list))
  })
}

// Reads the "not" of "rates include WiFi but not breakfast", or of "WiFi is included in the rate
// but not breakfast".
fn RateReader.follow_list(edit self, start: Int, end: Int) {
  if @marks.get(start - 1)?.sense == :semicolon
      or (not @is_aside
        and @marks.get(end) is some(mark)
        and mark.is_main_verb()
        and not mark.is_colon(@tokens)) {
    @listed = none
  }

  if @marks[start..end].find_where(mark => mark.plays(:free)) is some(free)
      and @rate_after_in(start + free) is some(rate)
      and (rate <= end or @marks[start + free + 1].plays(:with_word)) {
    @listed = @subject_at(rate)
    @settle_passive(start + free, rate)
  } else if @listed is some(rates) and start < end and @leaves_out(start, end) {
    @marks[start].sense = :in_rates(RateTerms { is_left_out: true, is_some: rates.is_some })
    @marks[start].first = min(@marks[start].first, rates.first)
  }
}

// Reads "not included in the rate" as leaving something out, so that its amount is looked for.
fn RateReader.settle_passive(edit self, free: Int, rate: Int) {
  denial = @marks[..free].find_last_where(mark => not mark.plays(:filler)) else return
  if @marks[denial].class() is not :negation { return }

  @marks[denial].sense = :phrase(:role(:filler))
  @marks[rate].sense = :phrase(:role(:filler))
  @marks[free].sense = :in_rates(RateTerms { is_left_out: true, is_passive: true })
  @marks[free].first = @marks[denial].first
}

// "But not in summer" is about the item before, and "no pets" or "but no resort fee" says that
// there's none.
fn RateReader.leaves_out(self, start: Int, end: Int) -> Bool {
  [first, ..] = @marks[start..end] else return false
  item = @marks[start + 1..end]
  if first.class() is not :negation
      or @marks[start - 1].class() is not :joiner
      or item.first_where(mark => mark.class() is not :filler)?.class() == :preposition {
    return false
  }

  if not item.any(mark => mark.class() is :subject)
      and item.any(mark => mark.class() is :season | :condition or mark.is_room_noun()) {
    return false
  }

  if @key(first) != "no" { return @key(first) is "not" | "neither" | "never" }
  @key(@marks[start - 1]) == "but"
    and item.last()?.plays(:filler) != true
    and not item.any(mark => mark.sense is :phrase(:fee(_) | :role(:charged)))
}

// Finds the last word of "in our rates" or "with your stay", before the next verb.
fn RateReader.rate_after_in(self, from: Int) -> Int? {
  var is_after_in = false
  for at in from + 1..@marks.size {
    mark = @marks[at]
    if is_after_in and @is_rate(mark) { return at }
    if mark.is_main_verb() or mark.sense is :semicolon { break }
    is_after_in = (at == from + 1 and mark.plays(:with_word))
      or mark.is_cue(:inside, @tokens, @list)
      or (is_after_in and mark.class() is not :joiner | :preposition)
  }

  none
}

// If the mark at `word` starts "included in the rate of $99" or "in the $99 room rate", takes out
// the amount, which is plainly the rate's.
fn RateReader.remove_own_price(edit self, word: Int) {
  if not @marks[word].plays(:free) and not @marks[word].plays(:include) { return }
  rate = @rate_after_in(word) else return

  after = @marks[rate + 1..]
  size = after.find_where(mark => {
    is_rough = @list.longest(@tokens[mark.first..mark.end])?.meaning == :role(:up_to)
    @key(mark) != "of" and mark.class() is not :filler and not is_rough
  }) else after.size

  if after.get(size)?.sense is some(:price(price))
      and (@key(after[0]) == "of" or (size == 0 and price.is_lowest)) {
    @marks.remove_range(rate + 1, rate + size + 2)
  } else if @marks[..rate].find_last_where(mark => not mark.is_room_noun()) is some(at)
      and @marks[at].is_price() {
    _ = @marks.remove(at)
  }
}

// Adds a cost for the verb that ends a stretch, if it says what rates include. Returns how many
// marks that added.
fn RateReader.add_cost(edit self, start: Int, end: Int) -> Int {
  verb = copy @marks.get(end) else return 0
  if not verb.plays(:include) and not @is_whole_phrase(verb) { return 0 }

  denials = @denials(start, end)
  subject = if @is_aside { none } else { @subject }
  is_left_out = not denials.is_empty() or (start > 0 and @key(@marks[start - 1]) == "nor")

  // Rates come last in "we don't include breakfast in our rates".
  if subject is none and (denials.is_empty() or @rate_after_in(end) is none) { return 0 }

  var first = subject?.first else verb.first
  for at in denials {
    first = min(first, @marks[at].first)
    @marks[at].sense = :phrase(:role(:filler))
  }

  // The "without" in "rates without dinner" doesn't put what they include in doubt.
  for at in start..end {
    if @marks[at].class() is :negation and @marks[at + 1].sense is :unknown {
      @marks[at].sense = :phrase(:role(:filler))
    }
  }

  if subject is some(rates) { @settle_subject(rates) }
  @listed = subject
  terms = RateTerms { is_left_out, is_some: subject?.is_some == true }
  cost = Mark { sense: :in_rates(terms), first, end: verb.end }
  if @is_whole_phrase(verb) {
    @marks[end] = cost
    return 0
  }

  @marks[end].sense = :phrase(:role(:verb))
  @marks.insert(end + 1, cost)
  1
}

// Finds what denies the verb at `end`, as in "no rates include", "do not include", "do not,
// however, include" and "include neither". The "no" in "rates with no breakfast include" doesn't.
fn RateReader.denials(self, start: Int, end: Int) -> List<Int> {
  var found = List<Int>(), at = end - 1
  if @marks.get(end + 1)?.class() == :negation { found.push(end + 1) }

  if start == end and @marks.get(at)?.sense == :comma {
    at = (@marks[..at].find_last_where(mark => mark.sense is :comma) else 0) - 1
  }

  while @marks.get(at) is some(mark) and not @ends_stretch(at) {
    describes = @tokens[mark.end - 1].key is "no" | "without" and at > (@subject?.at else at)
    if mark.class() is :negation and not describes { found.push(at) }
    at -= 1
  }

  found
}

// Later passes take the word for rates for any other noun. The "some" in "some room rates" isn't
// about rooms, and "the cost of your stay" isn't a charge for breakfast.
fn RateReader.settle_subject(edit self, subject: Subject) {
  at = subject.at
  if (@is_rate(@marks[at]) or subject.is_some) and @marks[at].class() is not :cost {
    @marks[at].sense = :unknown
  }

  if some_rates.find_word(@marks[..at], @tokens) is some(word) {
    @marks[word].sense = :phrase(:role(:article))
  }

  if edit @marks[..at].last_where(mark => mark.class() is not :article | :preposition) is some(word)
      and word.plays(:charged) {
    word.sense = :phrase(:role(:filler))
  }
}

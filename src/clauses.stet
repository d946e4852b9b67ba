// Cuts a sentence before each later clause about the hotel or all its guests, as in "some rooms
// have a balcony, and we offer free parking", so that it's read as a sentence of its own.

import ./marks { Mark }
import ./parts { part_end }
import ./phrases { PhraseList }
import ./words { Sentence, Token }

pub data Clause {
  sentence: Sentence,
  // It goes on with "and it has" or "and some have", which mean the rooms that came before it.
  refers_back: Bool = false,
}

type Cutter { tokens: [Token], list: read PhraseList }

pub fn split(take sentence: Sentence, list: PhraseList, room_names: PhraseList) -> List<Clause> {
  if not list.has_any_cue([:hotel, :everyone, :throughout], sentence.tokens[1..])
      and sentence.tokens[1..].all(token => token.kind is not :hotel_name) {
    return [Clause { sentence }]
  }

  tokens = sentence.tokens
  cutter = Cutter { tokens, list }
  var rest = marks.find(tokens, list, room_names), pieces = List<List<Mark>>(), at = 0
  var asides = List<List<Mark>>()
  while at < rest.size {
    cut = cutter.cut_for(rest, at) else cutter.cut_for_everyone(rest, at) else {
      at += 1
      continue
    }

    // The outer clause goes on after one in brackets.
    start = cut + (rest[cut..at].find_where(mark => not cutter.is_break(mark)) else (at - cut))
    if rest[cut..start].any(mark => cutter.key(mark) == "(")
        and rest[at..].find_where(mark => cutter.key(mark) == ")") is some(size) {
      asides.push(copy rest[start..at + size])
      rest.remove_range(cut, at + size + 1)
      at = cut
    } else {
      pieces.push(copy rest[..cut])
      rest.remove_range(0, start)
      at += 1 - start
    }
  }

  if pieces.is_empty() and asides.is_empty() { return [Clause { sentence }] }

  var clauses = (pieces + [rest] + asides).map(piece => cutter.clause_of(piece))
  clauses[0].sentence.starts_paragraph = sentence.starts_paragraph
  clauses
}

// It ends in a stop, so that it isn't taken for a heading, unless it ends the sentence with a
// colon.
fn Cutter.clause_of(self, piece: [Mark]) -> Clause {
  var tokens = piece.flat_map(mark => copy @tokens[mark.first..mark.end])
  last = tokens[tokens.size - 1]
  if last.key != ":" {
    tokens.push(Token { ..last, kind: :symbol, key: ".", is_joined: false })
  }

  refers_back = any at in 1..piece.size {
    piece[at - 1].class() is :joiner
      and piece[at].sense is :phrase(:role(:pronoun | :some_of | :all_of))
  }

  Clause { sentence: Sentence { tokens, starts_paragraph: false }, refers_back }
}

fn Cutter.key(self, mark: Mark) -> Str { @tokens[mark.first].key }

// If the words at this token name the hotel, returns where they end.
fn Cutter.hotel_end(self, at: Int) -> Int? {
  if @tokens[at].kind is :hotel_name { return at + 1 }
  at + try @list.cue_size(:hotel, @tokens[at..])
}

// A dash or a colon can join two clauses too, unless it's inside "May - June" or "10:30".
fn Cutter.is_break(self, mark: Mark) -> Bool {
  if @key(mark) is not "-" | "–" | ":" { return mark.class() is :joiner }
  @tokens.get(mark.end)?.kind is some(:word | :hotel_name)
    and @list.longest(@tokens[mark.end..])?.meaning is not some(:month(_) | :season(_, _))
}

// If the mark at `at` is the hotel as the subject of a later clause, finds the first of the joiners
// before that clause.
fn Cutter.cut_for(self, marks: [Mark], at: Int) -> Int? {
  subject_end = try @hotel_end(marks[at].first)

  // Unlike "we", a noun may be an object, or describe another noun.
  is_noun = marks[at].plays(:article) or marks[at].sense is :hotel_name
  subject = if is_noun and marks.get(at - 1)?.plays(:article) == true { at - 1 } else { at }
  joiner = try marks[..subject].find_last_where(mark => @is_break(mark))

  // Words such as "in summer" may come first. But there's no new clause in "a desk that we made".
  lead = marks[joiner + 1..subject]
  if marks[joiner].plays(:which)
      or marks[joiner].plays(:with_word)
      or lead.first()?.class() == :article
      or lead.any(mark => mark.class() is :verb | :subject)
      or (is_noun and lead.last()?.class() is some(:preposition | :location)) {
    return none
  }

  rest = marks[at + (try marks[at..].find_where(mark => mark.end > subject_end))..]
  if (is_noun and not @starts_with_verb(rest)) or @is_afterthought(lead, rest) { return none }
  @cut_before(marks[..at], joiner)
}

// Finds the first of the joiners that end with this one, if there's a clause before them.
fn Cutter.cut_before(self, marks: [Mark], joiner: Int) -> Int? {
  cut = 1
    + try marks[..@opening_joiner(marks[..=joiner])].find_last_where(mark => not @is_break(mark))
  if @is_clause(marks[..cut], marks[cut..]) { cut } else { none }
}

// If the mark at `at` starts "all guests" or "throughout the hotel", in a later clause that has a
// claim of its own and names no rooms, finds the first of the joiners before that clause.
fn Cutter.cut_for_everyone(self, marks: [Mark], at: Int) -> Int? {
  is_everywhere = @is_everywhere(marks[at])
  if not is_everywhere and not marks[at].starts_cue(:everyone, @tokens, @list) { return none }

  last = try @break_before(marks, at)
  comes_first =
    marks[last + 1..at].all(mark => mark.plays(:filler) or mark.is_adverb(@tokens, @list))
  if not comes_first and not is_everywhere { return none }
  joiner = if comes_first { last } else { try @clause_joiner(marks[..at]) }
  if marks[joiner].plays(:which) or marks[joiner].plays(:with_word) { return none }

  // The cost in "but all guests pay $5, and WiFi is free" belongs to the claim before it.
  item = joiner + try marks[joiner..].find_where(mark => mark.class() is :subject)
  opening = marks[joiner..try @break_before(marks, item)]
  if opening.any(mark => mark.class().is_qualifier or mark.sense is :phrase(:currency(_))) {
    return none
  }

  from = max(at, item)
  clause = marks[joiner..part_end(marks, from)]
  if clause.any(mark => mark.is_room_noun() or mark.plays(:pronoun)) { return none }
  @cut_before(marks[..at], joiner)
}

// It's the start of "throughout the hotel", or of the same with the hotel's name.
fn Cutter.is_everywhere(self, mark: Mark) -> Bool {
  size = @list.cue_size(:throughout, @tokens[mark.first..]) else return false
  place = @tokens[mark.first + size..].first_items(2)
  place.any(token => token.kind is :hotel_name) or @list.has_any_cue([:building], place)
}

fn Cutter.break_before(self, marks: [Mark], at: Int) -> Int? {
  marks[..at].find_last_where(mark => @is_break(mark))
}

// Finds the joiner before the clause that these marks end with, if it has a subject of its own.
fn Cutter.clause_joiner(self, marks: [Mark]) -> Int? {
  last = try @break_before(marks, marks.size)

  // The verb is unknown in ", and free WiFi reaches", and left out of ", and free WiFi".
  if @is_strong(marks, last)
      and marks[last..].find_last_where(mark => mark.class() is :subject) is some(item)
      and (last + item < marks.size - 1 or marks[last..].any(mark => mark.plays(:free)))
      and not marks[last..].any(mark => mark.class() is :verb) {
    return last
  }

  verb = try marks.find_last_where(mark => mark.class() is :verb)
  joiner = try @break_before(marks, verb)
  noun = try marks[joiner + 1..=verb].last_where(mark => @may_be_subject_noun(mark))
  if not marks[verb].plays(:plural_be) or not marks[joiner].plays(:and_word) { return joiner }

  // Its subject may be a list, as in "and WiFi and parking are".
  is_singular = noun.class() is :subject | :unknown and not noun.looks_plural(@tokens)
  opener = marks[..joiner].find_last_where(
    mark => mark.class() is :verb or (@is_break(mark) and mark.sense is not :comma)
  )
  if opener is some(start)
      and @is_break(marks[start])
      and (is_singular or @is_strong(marks, start)) {
    return start
  }

  if is_singular or (opener is none and not @is_strong(marks, joiner)) { none } else { joiner }
}

// As "WiFi", "guests" and the start of "you'll" may, but not the "also" of "and also include".
fn Cutter.may_be_subject_noun(self, mark: Mark) -> Bool {
  (mark.class() is :subject | :unknown and not mark.is_adverb(@tokens, @list))
    or mark.plays(:guests)
    or @key(mark).cut('\'').0 is "there" | "you"
}

// Unlike a comma, or the "and" of a list, this joiner most likely starts a clause.
fn Cutter.is_strong(self, marks: [Mark], at: Int) -> Bool {
  if not marks[at].plays(:and_word) {
    return marks[at].sense is not :comma and not marks[at].plays(:or_word)
  }

  before = marks.get(at - 1) else return false
  ends_list = before.sense is :comma
    and marks[..at - 1].last_where(mark => mark.class() is :verb | :joiner)?.sense == :comma
  @is_break(before) and not ends_list
}

// As "in summer" and "if you book direct" are.
fn is_opening(marks: [Mark]) -> Bool {
  marks.first_where(mark => mark.class() is not :filler and mark.sense is not :comma) is some(first)
    and (first.class() is :preposition | :condition or first.plays(:with_word))
}

// These marks end with a joiner. In "and in summer, we", the clause starts at the "and" before it.
fn Cutter.opening_joiner(self, marks: [Mark]) -> Int {
  last = marks.size - 1
  if marks[last].sense is :comma
      and marks.find_last_where(mark => @is_break(mark) and mark.sense is not :comma) is some(at)
      and is_opening(marks[at + 1..])
      and not marks[at..].any(mark => mark.class() is :subject) {
    return at
  }

  last
}

// The list lacks the verb of "the hotel guarantees free parking". But neither "the hotel shop has"
// nor "the hotel gardens" is about the hotel.
fn Cutter.starts_with_verb(self, rest: [Mark]) -> Bool {
  // This looks past the aside in "the hotel, built in 1900, offers".
  if rest[0].sense is :comma and rest[1..].find_where(mark => mark.sense is :comma) is some(size) {
    return rest.get(size + 2)?.class() == :verb
  }

  part = rest[..part_end(rest, 0)].filter(mark => not mark.is_adverb(@tokens, @list))
  if part.find_where(mark => mark.class() is :verb) is some(verb) {
    return @key(part[verb]) != ":"
      and part[..verb].all(mark => mark.class() is :filler | :negation | :condition)
  }

  part.first()?.class() is some(:negation | :condition) or any at in 0..part.size - 1 {
    part[..at].all(mark => mark.class() is :filler)
      and part[at].sense is :unknown | :phrase(:role(:filler | :charged | :sleeps))
      and @key(part[at]).ends_with("s")
  }
}

// "But we charge $5", "and we offer it free" and "if we have space" only add to the claim before
// them. On their own they'd be lost, along with a charge or a condition. `rest` follows the
// subject.
fn Cutter.is_afterthought(self, lead: [Mark], rest: [Mark]) -> Bool {
  if lead.last()?.class() == :condition { return not rest.any(mark => mark.class() is :subject) }

  part = rest[..part_end(rest, 0)]
  names_something = any at, mark in part {
    mark.class() is :subject or (@key(mark) == "for" and part.get(at + 1)?.sense == :unknown)
  }

  not names_something
    and part.any(mark => mark.sense is :phrase(:currency(_) | :role(:pronoun | :charged)))
}

// Says whether the marks before a cut are a clause. They aren't in "in our suites, we" or "the pool
// and the hotel". `after` are those from the cut to the subject.
fn Cutter.is_clause(self, before: [Mark], after: [Mark]) -> Bool {
  if after[0].sense is :semicolon { return true }

  has_verb = before.any(mark => mark.class() is :verb or mark.plays(:sleeps))
  if is_opening(before) {
    return has_verb and after.any(mark => @is_break(mark) and @key(mark) is not "," | ")")
  }

  if has_verb or (after is [comma, link, ..] and comma.sense is :comma and link.plays(:and_word)) {
    return true
  }

  // The list lacks the verb of "suites face north".
  any at in 1..before.size - 1 {
    before[at].sense is :unknown
      and not @key(before[at]).ends_with("ing")
      and before[at - 1].class() is :subject | :unknown
  }
}

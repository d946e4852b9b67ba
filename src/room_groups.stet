// Joins the marks that name some rooms, such as "all of our Deluxe rooms and suites", into one.

import ./marks { Group, Mark }
import ./parts { part_start }
import ./phrases { PhraseList }
import ./promises { Place }
import ./room_names { RoomIndex }
import ./verdicts { Quantifier }
import ./words { Token }

type GroupBuilder {
  tokens: [Token],
  list: read PhraseList,
  names: read RoomIndex,
  // What "it" or "this suite" would mean.
  latest: Group?,
  joined: List<Mark> = [],
}

// `latest` is the group that the paragraph last spoke of, and is kept up to date.
pub fn join(
  marks: [Mark],
  tokens: [Token],
  list: PhraseList,
  names: RoomIndex,
  edit latest: Group?,
) -> List<Mark> {
  var builder = GroupBuilder { tokens, list, names, latest }, at = 0
  while at < marks.size {
    at += builder.add_named(marks[at..])
      else builder.add_reference(marks[at..])
      else builder.add_other(marks[at])
  }

  latest = builder.latest
  var joined = take builder.joined
  for index in 0..joined.size {
    opens = joined[index].sense is :rooms(group)
      and opens_clause(group, joined[index].first, joined[..index], joined[index + 1..])
    if edit joined[index].sense is :rooms(group) { group.opens_clause = opens }
  }

  joined
}

fn GroupBuilder.add_other(edit self, mark: Mark) -> Int {
  @joined.push(mark)
  1
}

// Adds the group whose noun starts `rest`, if one does, and returns how many marks it used.
fn GroupBuilder.add_named(edit self, rest: [Mark]) -> Int? {
  var size = rest.find_where(mark => not mark.is_room_noun()) else rest.size
  if size == 0 { return none }
  is_plural = rest[size - 1].looks_plural(@tokens)
  if is_plural and @add_numbered(rest[..size], rest[size..]) is some(more) { return size + more }
  if not is_plural
      and rest.get(size) is some(next)
      and next.plays(:filler)
      and @tokens[next.first].kind is :number {
    size += 1  // as in "Room 12"
  }

  name_end = rest[size - 1].end
  restriction = @restriction_size(rest[size..])
  size += restriction

  var first = rest[0].first
  end = rest[size - 1].end

  // "Deluxe Ritz rooms" are the Deluxe rooms.
  while @joined.find_last_where(mark => mark.sense is not :hotel_name) is some(at)
      and @is_part_of_name(@joined[at], @tokens[first..name_end]) {
    first = @joined[at].first
    @joined.truncate(at)
  }

  wanted = room_names.telling_words(@tokens[first..end], @list)
  is_guess = rest[0].sense is :unknown_rooms
  var places = if restriction > 0 or is_guess {
    List<Place>()
  } else {
    @names.select(wanted, is_plural)
  }

  var quantifier: Quantifier? = none
  if places.is_empty() {
    places.push(:unlisted(@tokens[first..end].map(token => token.key).join(" ")))
  }

  if take_quantifier(edit @joined, @tokens) is some((said, start)) {
    quantifier = said
    first = start
  } else if not is_plural
      and @latest is some(latest)
      and latest.places.all(place => places.has(place)) {
    places = latest.places
    quantifier = latest.quantifier
  } else if (not is_plural and not wanted.is_empty() and places.size > 1)
      or (rest.get(size) is some(next) and (next.plays(:with_word) or next.plays(:which)))
      or @joined.last()?.class() == :subject {
    // "A suite", "rooms with a view" and "pet-friendly rooms" don't speak for every room.
    quantifier = :at_least_one
  }

  @add_group(
    Group { places, quantifier, is_named: not wanted.is_empty(), is_guess },
    first,
    end,
    rest.get(size),
  )
  size
}

// Adds the group of "rooms 101 and 102" or "suites 1-4", and returns how many of the marks after
// its noun it used.
fn GroupBuilder.add_numbered(edit self, noun: [Mark], after: [Mark]) -> Int? {
  (spans, size) = try room_numbers(after, @tokens)
  wanted = room_names.telling_words(@tokens[noun[0].first..noun[noun.size - 1].end], @list)
  var places = List<Place>()
  for (low, high) in spans {
    found = @names.numbered(wanted, low, high)
    places = union(places, if found.is_empty() { [:unlisted("room {low}")] } else { found })
  }

  group = Group { places, quantifier: none, is_named: true }
  @add_group(group, noun[0].first, after[size - 1].end, after.get(size))
  size
}

// Reads two or more numbers, as the ends of their ranges, and counts their marks. They count
// something else in "rooms 2-4 guests" or "rooms 25 to 30 m".
fn room_numbers(rest: [Mark], tokens: [Token]) -> (List<(u32, u32)>, Int)? {
  first = try (try rest.first()).count(tokens)
  var spans: List<(u32, u32)> = [(first, first)], size = 1
  while rest[size..].find_where(mark => not mark.is_list_link() and not mark.plays(:through))
        is some(links)
      and rest[size + links].count(tokens) is some(number) {
    if links == 0 or rest[size].plays(:through) {
      spans[spans.size - 1].1 = number
    } else {
      spans.push((number, number))
    }

    size += links + 1
  }

  is_count =
    rest.get(size) is some(next) and (next.class() is :unknown | :location or next.plays(:guests))
  if size == 1 or is_count { none } else { (spans, size) }
}

// Counts the marks of the "on the top floor" in "rooms on the top floor have a view". No record
// says which rooms those are.
fn GroupBuilder.restriction_size(self, after: [Mark]) -> Int {
  verb =
    after.find_where(mark => mark.class() is :verb | :joiner or mark.plays(:except)) else return 0
  if verb == 0 or after[verb].class() is not :verb { return 0 }
  if not follows_some(@joined)
      and after.first_where(mark => @tokens[mark.first].kind is not :symbol) is some(word)
      and @leads_to_example(word) {
    return 0
  }

  opens = after[0].class() is :preposition | :location
    or (after[0].sense is :unknown and @tokens[after[0].first].key.ends_with("ing"))
  narrows = after[..verb].any(mark => mark.class() is :unknown | :subject)
  if opens and narrows { verb } else { 0 }
}

// An unknown word is taken as part of the name, so that a room with no record is never mistaken for
// all rooms. But in "our sunny Garden Room", the capital shows where the name starts.
fn GroupBuilder.is_part_of_name(self, mark: Mark, name: [Token]) -> Bool {
  token = @tokens[mark.first]
  if token.kind is :number {
    return token.is_ordinal() or @names.phrases.has_start(token, name[0])
  }

  if token.kind is not :word or token.key.ends_with("'s") { return false }
  if @leads_to_example(mark) and @whole_before() is not none { return false }
  if phrases.has_capital(name) and not token.is_capitalized and not name[0].is_joined {
    return false
  }

  mark.sense is :unknown or (mark.class() is :subject | :filler | :unknown and @is_in_a_name(mark))
}

fn GroupBuilder.is_in_a_name(self, mark: Mark) -> Bool {
  @names.any_has(room_names.telling_words(@tokens[mark.first..mark.end], @list))
}

// Uses up the "all" of "all of our 40 bright, airy rooms". Returns what it says, and its first
// token.
fn take_quantifier(edit before: List<Mark>, tokens: [Token]) -> (Quantifier, Size)? {
  var count: Size? = none
  for at in reverse 0..before.size {
    mark = before[at]
    earlier: read Mark? = before.get(at - 1)
    if mark.plays(:all_of) or mark.plays(:some_of) {
      is_all = mark.plays(:all_of) and not ends_in_denial(before[..at])
      before[at].sense = :phrase(:role(:article))

      // The comma in "a TV in some large, bright suites" doesn't part the TV from its rooms.
      for edit between in before[at..] {
        if not is_all and between.class() is :joiner { between.sense = :phrase(:role(:filler)) }
      }

      return (if is_all { :every_one } else { :at_least_one }, before[at].first)
    }

    if mark.class() is :negation { return (:every_one, mark.first) }
    if mark.count(tokens) is not none and not ends_in_owner(before[..at], tokens) {
      count = mark.first
    }

    is_between = match mark.class() {
      :article | :filler => true
      :subject => at == before.size - 1
      :preposition => earlier is some(word)
        and (word.class() is :article | :negation or word.count(tokens) is not none)
      :joiner => earlier is some(word)
        and (word.plays(:filler) or word.sense is :unknown)
        and before.get(at + 1)?.plays(:filler) == true
      :unknown => follows_some(before[..at])
        or (ends_in_owner(before[..=at], tokens) and before.get(at + 1)?.count(tokens) is not none)
      else => false
    }

    if not is_between { break }
  }

  (:at_least_one, try count)
}

// A count after "our" or "the hotel's" is of all the rooms. The hotel's name may end in "'s"
// anyway, so it goes by its place, and is an owner except in "at the Ritz 3 rooms have".
fn ends_in_owner(before: [Mark], tokens: [Token]) -> Bool {
  at = before.find_last_where(mark => tokens[mark.first].key != "'") else return false
  match before[at].sense {
    :hotel_name => {
      word = before[..at].last_where(mark => not mark.plays(:article)) else return true
      tokens[word.first].key != "at"
    }
    :unknown | :phrase(:role(:filler)) => tokens[before[at].first].key.ends_with("'s")
    else => before[at].plays(:article)
  }
}

// An adjective that the list lacks doesn't turn "some sunny Deluxe rooms" into all of them.
fn follows_some(before: [Mark]) -> Bool {
  before
      .last_where(mark => {
        mark.plays(:some_of) or mark.class() is not :unknown | :filler | :article | :preposition
      })
      ?.plays(:some_of)
    == true
}

// "Not all rooms" and "not available in all rooms" deny something of only some.
fn ends_in_denial(before: [Mark]) -> Bool {
  before
      .last_where(mark => mark.class() is not :filler | :preposition and not mark.plays(:free))
      ?.class()
    == :negation
}

// Adds a group for the first word of "some have balconies" or "it has a bath".
fn GroupBuilder.add_reference(edit self, rest: [Mark]) -> Int? {
  word = rest[0]
  if word.plays(:pronoun) {
    if rest.first_where(mark => mark.class() is :subject | :joiner)?.class() != :subject {
      return none
    }

    @add_group(try @latest, word.first, word.end, none)
    return 1
  }

  // In "the Attic, which has a bath", the group is repeated for the new part.
  if word.plays(:which)
      and @joined[..] is [.., before, comma]
      and comma.sense is :comma
      and before.sense is :rooms(group)
      and rest.get(1)?.is_action() == true {
    repeated = Mark {
      ..word,
      sense: :rooms(Group { ..group, is_exception: false, is_example: false }),
    }

    @joined.extend([word, repeated])
    return 1
  }

  if not word.plays(:all_of) and not word.plays(:some_of) { return none }
  has_of_them = rest is [_, link, them, ..]
    and link.plays(:preposition)
    and (them.plays(:pronoun) or them.plays(:which))
  size = if has_of_them { 3 } else { 1 }
  next = try rest[size..].first_where(mark => not mark.plays(:filler))

  // The verb is left out of "rooms have a TV, and some a balcony".
  is_cut_short = word.plays(:some_of)
    and next.plays(:article)
    and next.is_a_or_an(@tokens)
    and @latest is not none
    and @joined.last()?.class() == :joiner
  if not is_cut_short
      and next.class() is not :verb | :negation
      and next.sense is not :sleeps(_)
      and not next.plays(:with_word) {
    return none
  }

  // After "suites have a TV", "the others" aren't suites.
  if word.is_cue(:rest, @tokens, @list)
      and @latest is some(latest)
      and latest.is_named
      and latest.quantifier != :at_least_one {
    others = Group { places: [:unlisted(@tokens[word.first].key)], quantifier: none }
    @add_group(others, word.first, rest[size - 1].end, none)
    return size
  }

  is_all = word.plays(:all_of) and not ends_in_denial(@joined)
  places = @latest?.places else @names.select([], true)
  @add_group(
    Group { places, quantifier: if is_all { :every_one } else { :at_least_one } },
    word.first,
    rest[size - 1].end,
    none,
  )
  size
}

// Adds the group to the one before it, if they make a list.
fn GroupBuilder.add_group(edit self, take group: Group, first: Size, end: Size, next: Mark?) {
  var start = first, places = group.places
  while @list_item_before() is some(at)
      and @short_name(@joined[at], @tokens[first..end]) is some(wanted) {
    start = @joined[at].first
    places = union(@names.select(wanted, true), places)
    @joined.truncate(at)
    if take_quantifier(edit @joined, @tokens) is some((said, said_at)) {
      group.quantifier = said
      start = said_at
    }
  }

  if @list_item_before() is some(at)
      and @joined[at].sense is :rooms(earlier)
      and @extends_list(at, group, start, next) {
    every_room = @names.select([], true)
    is_every_room =
      earlier.places == every_room or (places == every_room and group.quantifier is not none)
    group = Group {
      ..earlier,
      places: if is_every_room { every_room } else { union(earlier.places, places) },
    }

    start = @joined[at].first
    @joined.truncate(at)
  } else {
    group.places = places
    group.is_example = group.is_named and @is_example(start, next)
    if @take_except() is some(except) {
      group.is_exception = true
      start = min(start, except)
    }
  }

  // "Has two bedrooms" doesn't change what the paragraph is about.
  is_aside = group.places == @names.select([], true) and is_after_statement(@joined)
  if not group.is_exception and not group.is_example and not is_aside { @latest = group }
  @joined.push(Mark { sense: :rooms(group), first: start, end })
}

// The words that tell which rooms are meant by the start of "Standard and Deluxe rooms" or "1 and 2
// Bedroom Suites". `last` is the name that ends the list.
fn GroupBuilder.short_name(self, word: Mark, last: [Token]) -> List<Text>? {
  said = @tokens[word.first..word.end]
  if word.sense is :unknown and @is_in_a_name(word) { return room_names.telling_words(said, @list) }

  [number, noun, ..] = last else return none
  if word.count(@tokens) is none
      or not [said[0], number].all(start => @names.phrases.has_start(start, noun)) {
    return none
  }

  room_names.telling_words((copy said) + last[1..], @list)
}

// Says whether a group that starts at the token `first` makes a list with the one at `at`.
fn GroupBuilder.extends_list(self, at: Int, group: Group, first: Size, next: Mark?) -> Bool {
  item = @joined[at]
  is_object = is_after_statement(@joined[..at])
  if group.quantifier is none { return not (is_object and next?.class() == :verb) }

  // With its own "all" or count, it may well start a clause, as in "of our rooms, 5 suites have".
  :rooms(earlier) = item.sense else panic("only a group has a list")
  goes_on = next is some(mark) and mark.is_list_link()
  if earlier.is_exception or (is_object and next is not none and not goes_on) { return false }

  lead = word_before(@joined[..at], item.first)?.class()
  links = @joined[at + 1..].filter(Mark.is_list_link)
  if links[0].sense is :comma {
    opens_part = lead is none | some(:joiner)
    if not opens_part or (links.size == 1 and not goes_on) { return false }
  }

  // The second count of "all 5 suites and 40 rooms" says what the first does.
  are_counted = @joined[at + 1..].any(
    mark => mark.first == first and mark.count(@tokens) is not none
  ) and @joined[part_start(@joined, at)..at].any(mark => mark.count(@tokens) is not none)
  if earlier.quantifier == :at_least_one {
    // As in "we have 40 rooms and 5 suites", which a later "all" goes back to.
    return are_counted and ((is_object and lead != :preposition) or earlier.is_example)
  }

  // "Rooms and suites with a view" don't speak for every room.
  if next is some(mark) and (mark.plays(:with_word) or mark.plays(:which)) {
    return are_counted and earlier.quantifier == :every_one
  }

  are_counted or group.quantifier == :every_one or earlier.places == @names.select([], true)
}

// The mark before a group that starts at the token `first`. The "of" in "some of our suites" is
// part of the group.
fn word_before(before: [Mark], first: Size) -> Mark? {
  copy before.last_where(mark => mark.first < first and mark.class() is not :article | :filler)
}

// Finds the last group of the sentence so far, unless it's only some rooms.
fn GroupBuilder.whole_before(self) -> Int? {
  at = try @joined.find_last_where(mark => mark.class() is :rooms and not mark.is_exception())
  if @joined[at].sense is :rooms(Group { quantifier: some(:at_least_one), .. }) { none } else { at }
}

// It's "including", or either word of "such as".
fn GroupBuilder.leads_to_example(self, word: Mark) -> Bool {
  word.is_cue(:including, @tokens, @list) or any at in max(word.first - 1, 0)..=word.first {
    @list.cue_size(:such_as, @tokens[at..]) is some(size) and at + size > word.first
  }
}

// Says whether the group that starts at the token `first` is an example of an earlier one, as in
// "all rooms, even the Attic" or "all rooms (suites too)". It isn't if it has a claim of its own.
fn GroupBuilder.is_example(self, first: Size, next: Mark?) -> Bool {
  whole = @whole_before() else return false
  if next is some(mark) and @tokens[mark.first].kind is :word and not mark.is_list_link() {
    if @tokens[mark.first].key == "too" { return @tokens.get(mark.end)?.kind != :word }
    if mark.class() is :joiner or @joined.any(word => word.class() is :verb | :subject) {
      return false
    }
  }

  word_before(@joined[whole..], first) is some(word)
    and (@leads_to_example(word) or word.is_adverb(@tokens, @list))
}

pub fn union(one: [Place], other: [Place]) -> List<Place> {
  (copy one) + other.filter(place => not one.has(place))
}

// If the marks so far end with an item and then a comma, "and" or "or", returns where the item is.
fn GroupBuilder.list_item_before(self) -> Size? {
  joiner = try @joined.find_last_where(mark => mark.class() is not :article | :filler)
  item = try @joined[..=joiner].find_last_where(mark => not mark.is_list_link())
  if item < joiner { item } else { none }
}

// Uses up the "except" of "except in the Attic", or the "but" of "all rooms but the Attic", and
// returns its first token.
fn GroupBuilder.take_except(edit self) -> Size? {
  at = try @joined.find_last_where(mark => not mark.is_small_word())
  is_but = @tokens[@joined[at].first].key == "but"
    and @joined.get(at - 1)?.class() == :rooms
    and not is_after_statement(@joined[..at])
  if not @joined[at].plays(:except) and not is_but { return none }
  @joined[at].sense = :phrase(:role(:filler))
  @joined[at].first
}

// Says whether the part that these marks end with has a verb or a subject already.
fn is_after_statement(before: [Mark]) -> Bool {
  before.last_where(mark => mark.class() is :verb | :subject | :joiner) is some(mark)
    and mark.class() is not :joiner
}

// A group that opens a clause covers the rest of it, as in "suites have a balcony and a bath". One
// that ends a claim, as in "balconies in some rooms", or that's just an item of a list, doesn't.
fn opens_clause(group: Group, first: Size, before: [Mark], after: [Mark]) -> Bool {
  if group.is_exception or group.is_example { return false }
  if ends_in_denial(before) and after.first()?.class() != :verb { return false }

  if word_before(before, first)?.class() == :preposition {
    return before
          .last_where(
            mark => mark.class() is :subject or mark.sense is :semicolon or mark.plays(:but_word)
          )
          ?.class()
        != :subject
      and after.any(mark => mark.class() is :subject)
  }

  if after.first() is some(next) and (next.plays(:with_word) or next.plays(:which)) { return true }
  if before.last_where(mark => mark.class() is :verb | :joiner)?.class() == :verb { return false }
  if is_list_of_others(after) { return false }
  after.first_where(mark => mark.class() is :subject | :joiner)?.class() == :subject
    or after.any(mark => mark.class() is :verb or mark.sense is :sleeps(_))
}

// Says whether these marks go on with a list of other things, which shares the verb after it, as in
// "family rooms, free parking and a gym are available".
fn is_list_of_others(after: [Mark]) -> Bool {
  items = after[..after.find_where(mark => mark.class() is :verb) else return false]
  [link, next, ..] = items else return false
  last = items.find_last_where(mark => mark.class() is :joiner) else return false
  link.is_list_link()
    and (next.class() is not :joiner or next.is_list_link())
    and items[last].is_and_or()
    and last < items.size - 1
    and any at, mark in items {
      // It's an adjective in "beach chalets".
      mark.is_item() and items.get(at + 1)?.class() is not some(:unknown | :rooms)
    }
}

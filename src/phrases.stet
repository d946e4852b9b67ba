// The phrase list, which says what the words of a description mean. Its format is explained at the
// top of phrases.txt.

import ./months { Month, Months }
import ./words { Token }

pub const built_in: Str = embed "phrases.txt"

pub type Meaning =
  | amenity(topic: Text, is_service: Bool)
  | without(topic: Text)
  | fee(topic: Text)
  | bed(topic: Text)
  | room_kind(Text)
  | room_name
  | season(name: Text, months: Months)
  | month(Month)
  | number(u32)
  | currency(Text)
  | period(Text)
  | role(Role)
  | cue(Cue)

// The meanings that need no name or value. `head` is how the list writes each.
pub table Role      | head: Str {
  no_mandatory_fees | "no mandatory fees"
  any_bed           | "any bed"
  sleeps            | "sleeps"
  guests            | "guests"
  children          | "children"
  negation          | "not"
  closed            | "closed"
  am_or_pm          | "am or pm"
  time_of_day       | "time of day"
  nearby            | "nearby"
  unit              | "distance unit"
  within            | "within"
  on_site           | "on site"
  free              | "free"
  charged           | "charged"
  from              | "from"
  up_to             | "up to"
  seasonal          | "seasonal"
  only              | "only"
  otherwise         | "otherwise"
  between           | "between"
  through           | "through"
  room              | "room"
  all_of            | "all"
  some_of           | "some"
  except            | "except"
  pronoun           | "pronoun"
  condition         | "condition"
  and_word          | "and"
  or_word           | "or"
  with_word         | "with"
  but_word          | "but"
  which             | "which"
  singular_be       | "is"
  plural_be         | "are"
  verb              | "verb"
  helper            | "helper"
  include           | "include"
  preposition       | "preposition"
  article           | "article"
  filler            | "filler"
  ignore            | "ignore"
}

// A cue is a word that one rule looks out for. It keeps whatever other meaning the list gives it.
pub table Cue | head: Str {
  inside      | "cue in"
  hotel       | "cue hotel"
  building    | "cue building"
  adverb      | "cue adverb"
  rate        | "cue rate"
  including   | "cue including"
  each        | "cue each"
  lasting     | "cue for"
  nights      | "cue nights"
  weeks       | "cue weeks"
  free_of     | "cue free of"
  until       | "cue until"
  absent      | "cue absent"
  such_as     | "cue such as"
  everyone    | "cue everyone"
  throughout  | "cue throughout"
  rest        | "cue rest"
  was         | "cue was"
  now         | "cue now"
  worth       | "cue worth"
  also_a_verb | "cue also a verb"
}

type Phrase { keys: List<Text>, needs_capital: Bool, meaning: Meaning, line: Int }

type Index = Map<Text, List<Phrase>>  // by a phrase's first key

pub type PhraseList { by_first_key: Index, cues: Index, topics: Set<Text>, dollars: Set<Text> }
pub data Match { meaning: Meaning, size: Size }
pub data BadLine { line: Int, message: Text }

pub fn empty() -> PhraseList {
  PhraseList { by_first_key: Map(), cues: Map(), topics: Set(), dollars: Set() }
}

pub fn parse(text: Str) -> PhraseList {
  var list = empty()
  for index, raw in text.lines() {
    line = index + 1
    if raw.is_blank() or raw.trim().starts_with("#") { continue }
    (head, some(phrases)) = raw.cut(':')
      else fail BadLine { line, message: "expected a meaning, a colon and phrases" }
    meaning = parse_head(head.lower_ascii().words().list().join(" "))
      else fail BadLine { line, message: "\"{head.trim()}\" isn't a meaning" }

    if meaning is :amenity(topic, _) | :without(topic) | :fee(topic) | :bed(topic) {
      list.topics.add(topic)
    }

    for written in phrases.split(',') {
      quoted = written.trim().strip_prefix("\"")?.strip_suffix("\"")
      keys = words.tokens(quoted else written).map(token => token.key)
      if meaning is :currency(code) and keys.has("$") { list.dollars.add(code) }
      if not keys.is_empty() {
        list.add(Phrase { keys, needs_capital: quoted is not none, meaning, line })
      }
    }
  }

  list
}

fn parse_head(head: Str) -> Meaning? {
  if Role.all.first_where(role => role.head == head) is some(role) { return :role(role) }
  if Cue.all.first_where(cue => cue.head == head) is some(cue) { return :cue(cue) }
  if head.strip_prefix("room kind ") is some(kind) { return :room_kind(kind) }

  (kind, some(name)) = head.cut(' ') else return none
  match kind {
    "amenity" => :amenity(name, false)
    "service" => :amenity(name, true)
    "without" => :without(name)
    "fee" => :fee(name)
    "bed" => :bed(name)
    "month" => :month(try months.parse_month(name))
    "number" => :number(try u32.of(try name.to_int()))
    "currency" => :currency(name.upper_ascii())
    "per" => :period(name)
    "season" => {
      (season, span) = name.cut('=')
      :season(season.trim(), try Months.read(try span))
    }
    else => none
  }
}

// One phrase may be listed both with and without quotes, as "May" and may are.
fn PhraseList.add(edit self, take phrase: Phrase) {
  edit index = if phrase.meaning is :cue(_) { @cues } else { @by_first_key }
  edit similar = index.get_or_insert(phrase.keys[0], [])
  for other in similar {
    if other.keys == phrase.keys
        and other.needs_capital == phrase.needs_capital
        and other.meaning != phrase.meaning {
      message = "\"{phrase.keys.join(" ")}\" has another meaning on line {other.line}"
      fail BadLine { line: phrase.line, message }
    }
  }

  similar.push(phrase)
}

// A room's name needs its capital, or a room called Double would be found in "double glazing".
pub fn PhraseList.add_room_name(edit self, tokens: [Token]) {
  keys = tokens.map(token => token.key)
  last = keys.last() else return
  for form in [keys, (copy keys[..keys.size - 1]) + [last + "s"]] {
    @by_first_key.get_or_insert(form[0], [])
      .push(Phrase { keys: form, needs_capital: true, meaning: :room_name, line: 0 })
  }
}

// Finds the longest phrase that these tokens start with.
pub fn PhraseList.longest(self, tokens: [Token]) -> Match? { longest_in(@by_first_key, tokens) }

// Says whether a phrase starts with these two tokens, in any case.
pub fn PhraseList.has_start(self, first: Token, second: Token) -> Bool {
  similar = @by_first_key.get(first.key) else return false
  similar.any(phrase => phrase.keys.get(1) == second.key)
}

// Counts the tokens of this cue, if they start with it.
pub fn PhraseList.cue_size(self, cue: Cue, tokens: [Token]) -> Size? {
  found = try longest_in(@cues, tokens)
  if found.meaning == :cue(cue) { found.size } else { none }
}

pub fn PhraseList.has_cue(self, cue: Cue, tokens: [Token]) -> Bool {
  @cue_size(cue, tokens) is not none
}

// Says whether one of these cues is anywhere in the tokens.
pub fn PhraseList.has_any_cue(self, cues: [Cue], tokens: [Token]) -> Bool {
  any at in 0..tokens.size {
    longest_in(@cues, tokens[at..])?.meaning is some(:cue(cue)) and cues.has(cue)
  }
}

fn longest_in(index: Index, tokens: [Token]) -> Match? {
  first = try tokens.first()
  var best: Match? = none
  for phrase in try index.get(first.key) {
    size = phrase.keys.size
    if size > tokens.size or (phrase.needs_capital and not has_capital(tokens[..size])) { continue }
    if phrase.meaning is :currency(_) and is_letter_apart(tokens[..size]) { continue }
    if every at in 0..size {
      tokens[at].key == phrase.keys[at] and tokens[at].kind is not :hotel_name
    } {
      if best is some(other)
          and (other.size > size or (other.size == size and not phrase.needs_capital)) {
        continue
      }

      best = Match { meaning: phrase.meaning, size }
    }
  }

  best
}

// A digit has no capital, so in "1 Bedroom Suite" a later word's will do.
pub fn has_capital(tokens: [Token]) -> Bool {
  tokens[0].is_capitalized
    or (tokens[0].kind is :number and tokens.any(token => token.is_capitalized))
}

// "A$20" is in Australian dollars, and "a $20 fee" isn't.
fn is_letter_apart(tokens: [Token]) -> Bool {
  tokens is [letter, sign] and letter.key.size == 1 and letter.end < sign.start
}

// The meaning of a whole name, such as a record's.
pub fn PhraseList.meaning_of(self, name: Str) -> Meaning? {
  tokens = words.tokens(name)
  found = try @longest(tokens)
  if found.size == tokens.size { found.meaning } else { none }
}

pub fn PhraseList.has_topic(self, name: Str) -> Bool { @topics.has(name) }

pub fn PhraseList.is_dollar(self, code: Str) -> Bool { @dollars.has(code) }

// Splits a description into sentences and tokens, each of which remembers where it came from.

import unicode

pub type Kind = word | number | symbol | hotel_name

pub data Token {
  kind: Kind,
  key: Text,  // in lower case, with one kind of apostrophe
  start: Size,
  end: Size,
  is_capitalized: Bool,
  is_joined: Bool,  // a hyphen ties it to the token before, as in "smoke-free"
}

pub fn Token.is_ordinal(self) -> Bool { @kind is :number and not @key[@key.size - 1].is_digit() }

pub type Tokens = List<Token> where it.size > 0
pub data Sentence { tokens: Tokens, starts_paragraph: Bool }

pub fn Sentence.start(self) -> Size { @tokens[0].start }

pub fn Sentence.end(self) -> Size { @tokens[@tokens.size - 1].end }

pub fn Sentence.last_key(self) -> Str { @tokens[@tokens.size - 1].key }

// The # of a heading and the * of **bold** aren't an item's bullet.
pub fn Sentence.is_list_item(self) -> Bool {
  first = @tokens[0]
  bullets.has(first.key) and first.key != "#" and @tokens.get(1)?.start != first.end
}

// A hyphen between two words isn't a token, so "year-round" and "year round" have the same keys.
pub fn tokens(text: Str) -> List<Token> {
  var found = List<Token>(), at = 0, is_joined = false
  while char_at(text, at) is some(first) {
    start = at
    at += first.utf8_size()
    if first.is_space() or first is '\u{a0}' | '\u{202f}' or unicode.is_default_ignorable(first) {
      continue
    }

    if first is '-' | '\u{2010}' | '\u{2011}'
        and found.last() is some(last)
        and last.end == start
        and last.kind is not :symbol
        and kind_at(text, at) is not :symbol {
      is_joined = true
      continue
    }

    kind = kind_at(text, start)
    while char_at(text, at) is some(next) and continues(kind, text, at, next) {
      at += next.utf8_size()
    }

    if kind is :number { at += ordinal_suffix_size(text, at) }
    key = unicode.nfc(unicode.lower(text[start..at])).replace("’", "'")
    found.push(Token {
      kind,
      key,
      start,
      end: at,
      is_capitalized: unicode.is_upper(first),
      is_joined,
    })

    is_joined = false
  }

  found
}

fn char_at(text: Str, at: Int) -> Char? {
  var rest = text[at..]
  rest.next_char()
}

fn kind_at(text: Str, at: Int) -> Kind {
  c = char_at(text, at) else return :symbol
  if c.is_digit() { :number } else if unicode.is_letter(c) { :word } else { :symbol }
}

// "Don't" and "1,200.50" are one token each.
fn continues(kind: Kind, text: Str, at: Int, next: Char) -> Bool {
  match kind {
    :word => unicode.is_letter(next)
      or unicode.category(next) is :nonspacing_mark
      or (next is '\'' | '’' and kind_at(text, at + next.utf8_size()) is :word)
    :number => next.is_digit() or (next is '.' | ',' and kind_at(text, at + 1) is :number)
    :symbol | :hotel_name => false
  }
}

// The "st" of "1st" belongs to its number.
fn ordinal_suffix_size(text: Str, at: Int) -> Int {
  is_suffix = text[at..].first_bytes(2).lower_ascii() is "st" | "nd" | "rd" | "th"
  if is_suffix and kind_at(text, at + 2) is not :word { 2 } else { 0 }
}

const abbreviations: List<Text> = [
  "approx", "ave", "dr", "excl", "incl", "max", "mr", "mrs", "mt", "st", "sq",
]

// These end a sentence only before a capital.
const short_months: List<Text> = [
  "jan", "feb", "mar", "apr", "jun", "jul", "aug", "sep", "sept", "oct", "nov", "dec",
]

const bullets: List<Text> = ["-", "*", "•", "·", "#", "–", "✓"]

// A line this long may have been wrapped in the middle of a sentence.
const wrapped_line_bytes = 60

// The hotel's name counts as this long, so that a longer one can't move the end of a sentence.
const hotel_name_bytes = 15

// `all` are the text's tokens.
pub fn sentences(text: Str, all: [Token]) -> List<Sentence> {
  var found = List<Sentence>(), first = 0, line_start = 0, starts_paragraph = true
  for at, token in all {
    if token.kind is :hotel_name { line_start += token.end - token.start - hotel_name_bytes }

    var is_last = true, breaks = 0
    if all.get(at + 1) is some(next) {
      breaks = text[token.end..next.start].count("\n")
      is_last = breaks > 1
        or ends_sentence(all[first..=at], next)
        or (breaks == 1 and ends_item(token, token.end - line_start, next))
      if breaks > 0 { line_start = next.start }
    }

    if is_last {
      found.push(Sentence { tokens: copy all[first..=at], starts_paragraph })
      first = at + 1
      starts_paragraph = breaks > 1
    }
  }

  found
}

fn ends_sentence(so_far: [Token], next: Token) -> Bool {
  last = so_far[so_far.size - 1]
  if next.start == last.end and not next.is_capitalized { return false }

  // One stop serves both the name and the sentence in "Stay at Smith & Co. Parking is free."
  if last.kind is :hotel_name {
    return next.is_capitalized and last.key.last_bytes(1) is "." | "!" | "?"
  }

  // A closing quote or bracket stays with the sentence that it closes.
  stop = so_far.find_last_where(token => token.key is not "\"" | "”" | "’" | ")") else return false
  if so_far[stop].key is "!" | "?" { return true }
  if so_far[stop].key != "." { return false }

  before = so_far.get(stop - 1) else return true
  if before.kind is not :word { return true }
  is_initial = before.key.size == 1 and (not next.is_capitalized or next.start == last.end)

  // As in "500 ft. from the beach".
  is_unit = before.key.size == 2 and next.key is "from" | "of" and not next.is_capitalized
  is_month = short_months.has(before.key) and not next.is_capitalized
  not is_initial and not is_unit and not is_month and not abbreviations.has(before.key)
}

// Says whether a line break ends a heading or an item of a list, and isn't just wrapping.
fn ends_item(last: Token, line_bytes: Int, next: Token) -> Bool {
  if bullets.has(next.key) { return true }
  if next.kind is :word and not next.is_capitalized { return false }
  last.key != "," and line_bytes < wrapped_line_bytes
}

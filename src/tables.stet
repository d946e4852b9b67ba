// Reads a cost that stands alone after an item, in the next cell of a row or on the next line, as
// it's read in "Parking: Free".

import ./marks { Mark }
import ./periods
import ./phrases { PhraseList }
import ./prices
import ./second_prices
import ./words { Sentence, Token }

// A line that starts in lower case usually goes on from the one before. This parts them again if
// one ends in a lone cost, and the next has a bar or a colon of its own.
pub fn split_rows(take sentences: List<Sentence>, text: Str, list: PhraseList) -> List<Sentence> {
  var rows = List<Sentence>()
  for sentence in take sentences {
    if sentence.tokens.all(token => token.key is not "|" | ":") {
      rows.push(sentence)
      continue
    }

    tokens = sentence.tokens
    var row = 0, cell = 0, starts_paragraph = sentence.starts_paragraph
    for at in 1..tokens.size {
      if tokens[at - 1].key == "|" { cell = at }
      if not text[tokens[at - 1].end..tokens[at].start].has('\n') { continue }

      line = text[tokens[at].start..].cut('\n').0
      last = tokens[cell..at]
      if (line.has('|') or line.has(':'))
          and is_lone_cost(marks_of(last, list, phrases.empty()), last, list) {
        rows.push(Sentence { tokens: copy tokens[row..at], starts_paragraph })
        row = at
        starts_paragraph = false
      }

      cell = at
    }

    rows.push(Sentence { tokens: copy tokens[row..], starts_paragraph })
  }

  rows
}

// Puts "Free" back with the "Parking:" above it.
pub fn join_lines(
  take sentences: List<Sentence>,
  list: PhraseList,
  room_names: PhraseList,
) -> List<Sentence> {
  var joined = List<Sentence>()
  for sentence in take sentences {
    below = sentence.tokens[if sentence.is_list_item() { 1 } else { 0 }..]
    if not sentence.starts_paragraph
        and sentence.last_key() != "?"
        and edit joined.last() is some(above)
        and above.tokens.last_where(token => token.key != "*")?.key == ":"
        and awaits_cost(marks_of(above.tokens, list, room_names))
        and is_lone_cost(marks_of(below, list, room_names), below, list) {
      above.tokens.extend(below)
    } else {
      joined.push(sentence)
    }
  }

  joined
}

// Makes a colon of the bar in "Parking | Free". Any other bar separates, as a semicolon does.
pub fn join_cells(edit marks: List<Mark>, tokens: [Token], list: PhraseList) {
  var start = 0
  for at in 0..marks.size {
    if marks[at].sense is not :semicolon { continue }
    rest = marks[at + 1..]
    cell = rest[..rest.find_where(mark => mark.sense is :semicolon) else rest.size]
    if tokens[marks[at].first].key == "|"
        and awaits_cost(marks[start..at])
        and is_lone_cost(cell, tokens, list) {
      marks[at].sense = :phrase(:role(:singular_be))
    }

    start = at + 1
  }
}

fn marks_of(tokens: [Token], list: PhraseList, room_names: PhraseList) -> List<Mark> {
  prices.join(marks.find(tokens, list, room_names), tokens)
}

// The nights of "$75 for 3 nights" are part of its price.
fn is_lone_cost(cell: [Mark], tokens: [Token], list: PhraseList) -> Bool {
  said = cell.filter(mark => mark.class() is not :filler)
  if said is [only] { return only.is_free_or_price() }
  if second_prices.is_list(said) { return true }
  said.first()?.sense is some(:price(_))
    and said[1..].all(mark => mark.class() is :preposition | :article | :unknown)
    and periods.find_nights(cell, tokens, list) is not none
}

// The cell has an item with no cost yet. A price after "Free WiFi", "Beach Villa" or "Room with a
// balcony" is likely a room's.
fn awaits_cost(cell: [Mark]) -> Bool {
  item = cell.find_last_where(mark => mark.is_item()) else return false
  not cell.any(mark => mark.is_free_or_price())
    and not any at, mark in cell { mark.is_room_noun() and (at < item - 1 or at == item + 1) }
}

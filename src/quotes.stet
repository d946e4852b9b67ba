// Exact quotations from a description, with their positions.

import json { Json }

// Lines and columns count from 1, and a column is one character.
pub type Quote { pub readonly text: Text, pub readonly line: Int, pub readonly column: Int }

pub Quote is Json

pub spec fn line_after(before: [u8]) -> Int { 1 + before.count(byte => byte == '\n') }

// In UTF-8, each character has one byte that's outside 0x80 to 0xbf.
pub spec fn column_after(before: [u8]) -> Int {
  last = before.last() else return 1
  if last == '\n' { return 1 }
  column_after(before[..before.size - 1]) + if 0x80 <= last <= 0xbf { 0 } else { 1 }
}

// Moves forward through a text, so that a quotation doesn't have to count lines from the start.
pub type Cursor { pub readonly text: Str, pub readonly offset: Size, line: Int, column: Int }
  claim @offset <= @text.size
  claim @line == line_after(@text.bytes[..@offset])
  claim @column == column_after(@text.bytes[..@offset])

pub fn Cursor.new(text: Str) -> Cursor { Cursor { text, offset: 0, line: 1, column: 1 } }

pub fn Cursor.moved_to(self, offset: Size) -> Cursor {
  require @offset <= offset <= @text.size
  claim result.text == @text and result.offset == offset

  var line = @line, column = @column
  for at in @offset..offset {
    byte = @text.bytes[at]
    if byte == '\n' {
      line += 1
      column = 1
    } else if byte is not 0x80..=0xbf {
      column += 1
    }
  }

  Cursor { text: @text, offset, line, column }
}

pub fn Cursor.quote(self, start: Size, end: Size) -> Quote {
  claim result.text.bytes == @text.bytes[start..end]
  claim result.line == line_after(@text.bytes[..start])
  claim result.column == column_after(@text.bytes[..start])

  there = @moved_to(start)
  Quote { text: @text[start..end], line: there.line, column: there.column }
}

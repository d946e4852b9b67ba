// Turns a description into the text that a guest sees, and finds where a part of that was written.

import ./reading { Span }

// The replacements are in the text's order.
pub type GuestView { pub readonly text: Text, replacements: List<Replacement> }

// `seen` is what a piece of markup became, and `written_end` is where it ends in the description.
data Replacement { seen: Span, written_end: Size }

// A piece of markup, which takes up `size` bytes of the description.
data Piece { size: Size, reads_as: Text }

// A tag needs both of its brackets, and an entity both of its ends.
pub spec fn has_no_markup(text: [u8]) -> Bool {
  not (text.has('<') and text.has('>')) and not (text.has('&') and text.has(';'))
}

pub fn guest_view(description: Str) -> GuestView {
  claim if has_no_markup(description) {
    result.text == description and result.replacements.is_empty()
  }

  var text = "", replacements = List<Replacement>(), done = 0
  for at, byte in description.bytes {
    if at < done or byte is not '<' | '&' { continue }
    piece = leading_tag(description[at..]) else leading_entity(description[at..]) else continue
    text.add(description[done..at])
    seen = Span { start: text.size, end: text.size + piece.reads_as.size }
    text.add(piece.reads_as)
    done = at + piece.size
    replacements.push(Replacement { seen, written_end: done })
  }

  text.add(description[done..])
  GuestView { text, replacements }
}

// Finds a part of the text in the description, leaving out any tags just before or after it.
pub fn GuestView.as_written(self, span: Span) -> Span {
  before_start = @replacements.partition_point(it => it.seen.end <= span.start)
  before_end = @replacements.partition_point(it => it.seen.start < span.end)
  Span { start: span.start + @shift(before_start), end: span.end + @shift(before_end) }
}

// The bytes that the first `count` replacements took out.
fn GuestView.shift(self, count: Int) -> Int {
  last = @replacements[..count].last() else return 0
  last.written_end - last.seen.end
}

const tag_stops = ascii_set("<>\n")
const name_stops = ascii_set(" />")

fn leading_tag(text: Str) -> Piece? {
  inside = try (text.strip_prefix("</") else text.strip_prefix("<"))
  stop = try inside.bytes.find_in(tag_stops)
  after = try inside[stop..].strip_prefix(">")
  name = inside[..try inside.bytes.find_in(name_stops)]
  reads_as = match name.lower_ascii() {
    "a" | "b" | "i" | "u" | "em" | "strong" | "span" => ""
    "br" => if is_at_line_end(after) { "" } else { "\n" }
    "p" => "\n\n"
    else => return none
  }

  Piece { size: text.size - after.size, reads_as }
}

fn is_at_line_end(rest: [u8]) -> Bool {
  rest[rest.skip(0, " ")..] is [] | ['\n', ..] | ['\r', '\n', ..]
}

const entity_bytes = ascii_set_where(byte => byte.is_letter() or byte.is_digit() or byte == '#')

fn leading_entity(text: Str) -> Piece? {
  inside = try text.strip_prefix("&")
  stop = inside.bytes.skip(0, entity_bytes)
  after = try inside[stop..].strip_prefix(";")
  char = try (named_char(inside[..stop]) else numbered_char(inside[..stop]))
  Piece { size: text.size - after.size, reads_as: "{char}" }
}

table named_char(name: Str) -> Char? {
  "nbsp"  => ' '
  "amp"   => '&'
  "lt"    => '<'
  "gt"    => '>'
  "quot"  => '"'
  "rsquo" => '’'
  "ndash" => '–'
  "euro"  => '€'
  "pound" => '£'
  else    => none
}

fn numbered_char(name: Str) -> Char? {
  digits = try name.strip_prefix("#")
  is_hex = digits.get(0) is some('x' | 'X')
  number = try if is_hex { digits[1..].parse_digits(16) } else { digits.parse_digits(10) }
  Char.of(try u32.of(number))
}

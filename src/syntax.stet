// Splits a template's bytes into commands, one at a time.

import ./commands {
  BarHeight, BarWidth, Command, Dpi, Field, Kind, LabelSide, Number, Offset, Points, Position,
  Rotation, Stock,
}
import ./template { Reason }

const digits = ascii_set("0123456789")

// These are UTF-8's, UTF-16's two and UTF-32's big-endian one. Its other begins as UTF-16's does.
const byte_order_marks: List<List<u8>> = [
  [0xef, 0xbb, 0xbf],
  [0xfe, 0xff],
  [0xff, 0xfe],
  [0, 0, 0xfe, 0xff],
]

// Both readers take the mark for an unknown command, but an editor doesn't show it.
pub fn has_byte_order_mark(source: [u8]) -> Bool {
  byte_order_marks.any(mark => source.starts_with(mark))
}

pub spec fn has_no_lone_cr(source: [u8]) -> Bool {
  every at, byte in source { byte != '\r' or source.get(at + 1) == '\n' }
}

// Both readers take a lone CR for a space, so a comment runs on past it and hides the next line.
pub fn line_of_lone_cr(source: [u8]) -> Int? {
  claim (result is none) == has_no_lone_cr(source)

  var line = 1
  for at, byte in source {
    if byte == '\r' and source.get(at + 1) != '\n' { return line }
    if byte == '\n' { line += 1 }
  }

  none
}

// `given` is every command that it has returned.
pub type Parser { rest: [u8], pub readonly line: Int, pub readonly given: ProofOnly<List<Command>> }

pub spec fn Parser.is_at_end(self) -> Bool { @rest.is_empty() }

pub fn Parser.new(source: [u8]) -> Parser {
  Parser { rest: source, line: 1, given: proof_only([]) }
}

// Returns none at the end. No command spans lines, so `line` is this command's, even if it fails.
pub fn Parser.next_command(edit self) -> Command? {
  claim if succeeds {
    if result is some(command) {
      @given == old @given + [command]
    } else {
      @given == old @given and @is_at_end()
    }
  }

  @skip_blanks()
  command: Command = match try @next_byte() {
    'L' => :label(@stock())
    'U' => :unit(match @next_byte() {
      'd' => :dots
      'm' => :tenth_mm
      'i' => :hundredth_inch
      else => fail Reason.bad_value
    })
    'M' => :move(Position { x: @number(), y: @next_number() })
    'J' => :jog(Offset { along: @number(), down: @next_number() })
    'N' => :new_line
    'R' => :rotate(@rotation())
    'S' => :type_size(Points.of(@number()) else fail Reason.bad_value)
    'A' => :align(match @next_byte() {
      'l' => :left
      'c' => :center
      'r' => :right
      else => fail Reason.bad_value
    })
    'W' => :bar_width(BarWidth.of(@number()) else fail Reason.bad_value)
    'H' => :bar_height(BarHeight.of(@number()) else fail Reason.bad_value)
    'T' => :place(@field(:text))
    'C' => :place(@field(:code128))
    'E' => :place(@field(:ean13))
    else => fail Reason.unknown_command
  }

  @given = proof_only(@given + [command])
  command
}

fn Parser.next_byte(edit self) -> u8? {
  byte = try @rest.first()
  @rest = @rest[1..]
  byte
}

fn Parser.eat(edit self, byte: u8) -> Bool {
  if @rest.first() != byte { return false }
  @rest = @rest[1..]
  true
}

fn Parser.skip_blanks(edit self) {
  loop {
    match @rest.first() {
      ' ' | '\t' | '\r' => @rest = @rest[1..]
      '\n' => {
        @rest = @rest[1..]
        @line += 1
      }
      ';' => @rest = @rest[@rest.find_or_end('\n')..]
      else => return
    }
  }
}

fn Parser.number(edit self) -> Number {
  is_negative = @eat('-')
  size = @rest.skip(0, digits)
  if size > 4 { fail Reason.bad_value }
  value = @rest[..size].to_int() else fail Reason.bad_value
  @rest = @rest[size..]
  if is_negative { -value } else { value }
}

fn Parser.next_number(edit self) -> Number {
  if not @eat(',') { fail Reason.bad_value }
  @number()
}

fn Parser.stock(edit self) -> Stock {
  dpi = Dpi.of(@number()) else fail Reason.bad_value
  width = LabelSide.of(@next_number()) else fail Reason.bad_value
  height = LabelSide.of(@next_number()) else fail Reason.bad_value
  Stock { dpi, width, height }
}

fn Parser.rotation(edit self) -> Rotation {
  degrees = @number()
  Rotation.all.first_where(rotation => rotation.degrees == degrees) else fail Reason.bad_value
}

fn Parser.field(edit self, kind: Kind) -> Field {
  if not @eat('"') { fail Reason.bad_content }
  var content = List<u8>()
  loop {
    byte = @next_byte() else fail Reason.bad_content
    if byte < ' ' or byte == 0x7f { fail Reason.bad_content }
    if byte == '"' and not @eat('"') { return Field { kind, content } }
    content.push(byte)
  }
}

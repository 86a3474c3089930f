// The new reader is tested against the real C one, whose own answers old_module.tests pins down.
import ./commands { Stock }
import ./compare
import ./old_module { OldModule }

fn expect_agreement(source: [u8]) {
  comparison = compare.both_readers(source)
  expect comparison.by_new == comparison.by_old
}

test "both readers agree on whatever the old module saves" (stock: Stock, steps: List<Command>) {
  var source = OldModule.save([:label(stock)])
  for command in steps {
    // A field after every command shows each state, and the template is read before each addition
    // since a later mistake would hide its boxes.
    source.append(OldModule.save([command]) catch _ { continue })
    source.extend(`T"" C""`)
    expect_agreement(source)
  }
}

test "both readers agree on any bytes" (bytes: List<u8>, has_label: Bool) {
  expect_agreement(concat([if has_label { "L203,580,400" } else { "" }, bytes]))
}

const every_command = "L300,580,400;c\n"
  + `Ui M12,-3 S8 Ar T"6"" {a}" N UdJ-5,6 R270 W3 Um H40 C"é" Ac R90N Al E"" R180 J1,9999 T"z"`

test "both readers agree after any one byte is changed, added or removed" {
  source = every_command.bytes
  expect read(source).boxes.size == 4
  for at in 0..source.size {
    expect_agreement(source[..at])
    expect_agreement(concat([source[..at], source[at + 1..]]))
    for byte in 0..256 {
      expect_agreement(concat([source[..at], [u8(byte)], source[at + 1..]]))
      expect_agreement(concat([source[..at], [u8(byte)], source[at..]]))
    }
  }
}

test "both readers round every length and type size alike" {
  header = "L{each(100, 127, 203, 300, 305, 600)},9999,10 U{each("d", "m", "i")}"
  var source = copy header
  for length in 1..=5400 { source.add("M{length},-{length} H{length + 1} C\"\"") }
  for points in 4..=144 { source.add("M0,0 S{points} N T\"\"") }
  expect read(source).boxes.size == 5541
  expect_agreement(source)
}

test "both readers stop at the same edge of the printer's reach" {
  (sign, room) = each(("", 32767), ("-", 32768))
  jogs = "L203,99,99 Ud R{each(0, 90)}" + "J{sign}8000,0".repeat(4)
  inside = "{jogs} J{sign}{room - 32000},0 T\"\""
  outside = "{inside} J{sign}1,0"
  expect read(inside).boxes.size == 1
  expect read(outside) fails Mistake { line: 1, reason: :out_of_reach }
  expect_agreement(inside)
  expect_agreement(outside)
}

test "a setting lasts through other commands and fields" {
  boxes = read(`L203,580,400 R90 S20 Ar W4 T"a" M9,9 Ud N J1,1 H7 C"b" T"c"`).boxes
  expect boxes.map(box => (box.rotation.degrees, box.align, Int(box.height), Int(box.bar_width)))
    == [(90, :right, 56, 4), (90, :right, 7, 4), (90, :right, 56, 4)]
}

test "the dpi is the one that the old module saved, and not one in a comment" (stock: Stock) {
  source = concat([each("", " ; was L300,580,400\r\n"), OldModule.save([:label(stock)])])
  expect read_dpi(source) == stock.dpi
}

expect read_dpi("\nM1,1") fails Mistake { line: 2, reason: :no_label }

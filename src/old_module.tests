// These tests call the real C code, in its sandbox.
import ./commands { Field, Offset, Position, Stock }
import ./template { FieldBox, Point }

test "every command is saved as FORMAT.md spells it" {
  saved = OldModule.save([
    :label(Stock { dpi: 203, width: 580, height: 400 }),
    :unit(:hundredth_inch),
    :move(Position { x: 12, y: -3 }),
    :type_size(8),
    :align(:right),
    :place(Field { kind: :text, content: `6" nails`.bytes }),
    :new_line,
    :jog(Offset { along: -5, down: 6 }),
    :rotate(:north),
    :bar_width(3),
    :bar_height(40),
    :place(Field { kind: :code128, content: `{sku}`.bytes }),
    :place(Field { kind: :ean13, content: [] }),
  ])

  expect saved.utf8_lossy() == """
    L203,580,400
    Ui M12,-3 S8 Ar T"6"" nails"
    N J-5,6 R270 W3 H40 C"\{sku}"
    E""

    """
}

test "no commands make an empty file" { expect OldModule.save([]).is_empty() }

test "content with a control character isn't saved" {
  content: List<u8> = ['a', each(0, '\t', '\n', 0x7f)]
  expect OldModule.save([:place(Field { kind: :text, content })]) fails Unsavable {}
}

// The dots in the tests below were worked out by hand from FORMAT.md.
fn anchors(source: Str) -> List<(Int, Int)> {
  OldModule.read(source).boxes.map(box => (Int(box.anchor.x), Int(box.anchor.y)))
}

test "a box has the settings that were in force when it was placed" {
  read = OldModule.read("L203,580,400 ; a comment\nM30,20 R90 Ac W3 H50\nE\"a\"\"b\" S20")
  expect (read.width, read.height) == (464, 320)
  expect read.boxes == [
    FieldBox {
      kind: :ean13,
      anchor: Point { x: 24, y: 16 },
      rotation: :south,
      align: :center,
      height: 40,
      bar_width: 3,
      content: `a"b`.bytes,
      line: 3,
    },
  ]
}

test "a jog turns with the rotation" {
  expect anchors(`L203,580,400 Ud J5,1T"" R90J5,1T"" R180J5,1T"" R270J5,1T""`)
    == [(5, 1), (4, 6), (-1, 5), (0, 0)]
}

test "a new line starts below the last move, whatever was jogged since" {
  expect anchors(`L203,580,400 M30,20 J100,7 NT"" S7NT"" R90NT""`) == [(24, 49), (24, 71), (2, 71)]
}

test "each length is rounded by itself, with halves away from zero" {
  expect anchors(`L203,580,400 J2,0J2,0J2,0T"" M6,0T"" Ui M50,-50T""`)
    == [(6, 0), (5, 0), (102, -102)]
}

table Broken | source: Str                          | line: Int | reason: template.Reason {
  empty      | ""                                   | 1         | :no_label
  headless   | "\nM1,1"                             | 2         | :no_label
  two_labels | "L203,99,99\nL203,99,99"             | 2         | :second_label
  lower_case | "L203,99,99\r\n\r\nm1,1"             | 3         | :unknown_command
  long_value | "L203,99,99 M10000,1"                | 1         | :bad_value
  slanted    | "L203,99,99 R45"                     | 1         | :bad_value
  flat_bars  | "L100,99,99 H1"                      | 1         | :bad_value
  unclosed   | "L203,99,99 T\"a\nb\""               | 1         | :bad_content
  far_away   | "L600,99,99 Ui M5000,0\nJ500,0 M0,0" | 2         | :out_of_reach
}

test "a broken template is refused at its first mistake" {
  broken = each(Broken.all)
  expect OldModule.read(broken.source) fails Mistake { line: broken.line, reason: broken.reason }
}

import ./helpers { label_of }

fn edges(rect: Rect) -> (Int, Int, Int, Int) { (rect.left, rect.top, rect.right, rect.bottom) }

fn inks(commands: Str) -> List<(Int, Int, Int, Int)> {
  label_of(commands).marks.map(mark => edges(mark.ink))
}

expect edges(label_of("").bounds) == (0, 0, 400, 200)

// At 35 dots high, a digit is 20 long and a space is 10.
test "text starts, is centered or ends at its anchor" {
  expect inks(`M100,50 T"12" Ac T"12" Ar T"12"`)
    == [(100, 50, 140, 85), (80, 50, 120, 85), (60, 50, 100, 85)]
}

test "alignment turns with the text" {
  expect inks(`M100,50 Ar R90 T"12" R180 T"12" R270 T"12"`)
    == [(65, 10, 100, 50), (100, 15, 140, 50), (100, 50, 135, 90)]
}

test "spaces move text, but aren't ink" {
  expect inks(`M100,50 T" 1  " Ar T" 1  " T"   " T""`) == [(110, 50, 130, 85), (60, 50, 80, 85)]
}

test "a barcode's margin surrounds its bars, and turns with them" {
  marks = label_of(`M200,20 W1 H50 Ac E"4006381333931" R90 E"4006381333931" R0 Al W3 C"A"`).marks
  expect marks.map(mark => (edges(mark.ink), edges(mark.reserved))) == [
    ((153, 20, 248, 70), (142, 18, 255, 72)),
    ((150, -27, 200, 68), (148, -38, 202, 75)),
    ((200, 20, 338, 70), (170, 14, 368, 76)),
  ]
}

test "a field that can't be drawn is set apart, and the rest are still placed" {
  label = label_of(`T"茶" C"" T"ok"`)
  expect label.unprintable.map(each => each.flaw) == [:missing_glyph('茶'), :unencodable(:empty)]
  expect label.marks.map(mark => mark.field.text) == ["ok"]
}

import ./helpers { label_of }

fn described(commands: Str) -> Text {
  label = label_of(commands)
  faults.find(label).map(fault => describe(fault, label)).join("; ")
}

test "each edge that's crossed is named, with the distance" {
  expect described(`M361,170 T"12"`)
    == `text "12" (template line 1) crosses the right edge by 1 dot and the bottom edge by 5 dots`
  expect described(`M17,2 C"A"`)
    == `the blank margin of Code 128 "A" (template line 1) crosses `
      + "the left edge by 3 dots and the top edge by 2 dots"
}

test "both fields of a clash are named" {
  expect described("T\"a\"\nT\"b\"")
    == `text "a" (template line 1) collides with text "b" (template line 2)`
  expect described(`M50,50 C"A" M10,50 T"12"`)
    == `text "12" (template line 1) enters the blank margin of Code 128 "A" (template line 1)`
}

test "a field that can't be drawn says why" {
  expect described(`T"a茶"`) == `text "a茶" (template line 1) has U+8336, which isn't in the font`
  expect described(`E"1"`) == `EAN-13 "1" (template line 1) needs exactly 13 digits`
}

test "each of a label's faults is described, with its own field" {
  expect described(`T"ok" M0,100 E"1" C"" M390,100 T"1"`).split_text("; ").list() == [
    `EAN-13 "1" (template line 1) needs exactly 13 digits`,
    `Code 128 "" (template line 1) has nothing to encode`,
    `text "1" (template line 1) crosses the right edge by 10 dots`,
  ]
  expect described(`M370,100 T"2" M385,100 T"1"`)
    == `text "1" (template line 1) crosses the right edge by 5 dots; `
      + `text "2" (template line 1) collides with text "1" (template line 1)`
}

expect summary(1, 1) == "1 product checked, 1 won't print cleanly"

expect plan_summary(1000, 2000, 3000)
  == "3,000 products checked, 1,000 shortened, 2,000 won't print cleanly"

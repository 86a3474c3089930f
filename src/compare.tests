const source = `L203,580,400 M30,20 T"a" R90 E"b"`

test "every box is listed" {
  expect both_readers(source).report() == [
    "same     label of 464 x 320 dots",
    `same     line 1: text at 24,16, turned 0, left, 28 high, W2: "a"`,
    `same     line 1: EAN-13 at 24,16, turned 90, left, 80 high, W2: "b"`,
    "the readers agree",
  ]
}

test "a box that's one dot out is shown beside the old reader's" {
  var moved = reader.read(source)
  moved.boxes[0].anchor.y += 1
  OldModule.read.answer_next(moved)
  lines = both_readers(source).report()
  expect lines[1]
    == `DIFFERS  line 1: text at 24,16, turned 0, left, 28 high, W2: "a"; `
      + `the old reader has line 1: text at 24,17, turned 0, left, 28 high, W2: "a"`
  expect lines[2].starts_with("same") and lines[3] == "THE READERS DISAGREE"
}

test "a box that only one reader has is a difference" {
  whole = Outcome.accepted(reader.read(source))
  short = Outcome.accepted(reader.read(`L203,580,400 M30,20 T"a"`))
  expect Comparison { by_new: whole, by_old: short }.report()[2].ends_with("old reader has no box")
  expect Comparison { by_new: short, by_old: whole }.report()[2].starts_with("DIFFERS  no box")
}

test "a template that only one reader accepts is a difference" {
  OldModule.read.answer_next(reader.read(source))
  expect both_readers("?").report() == [
    "DIFFERS  a mistake on line 1: there's no such command; "
      + "the old reader has a label of 464 x 320 dots",
    "THE READERS DISAGREE",
  ]
}

test "a change to any part of a box is shown" {
  whole = reader.read(source)
  var changed = copy whole
  edit box = changed.boxes[1]
  match each(0..9) {
    0 => box.kind = :code128
    1 => box.anchor.x += 1
    2 => box.anchor.y += 1
    3 => box.rotation = :north
    4 => box.align = :right
    5 => box.height += 1
    6 => box.bar_width += 1
    7 => box.content.push('c')
    else => box.line += 1
  }

  lines = Comparison { by_new: :accepted(whole), by_old: :accepted(changed) }.report()
  (ours, theirs) = lines[2].trim_prefix("DIFFERS  ").cut_text("; the old reader has ")
  expect theirs is some(text) and text != ours
  expect lines[1].starts_with("same") and lines[3] == "THE READERS DISAGREE"
}

test "contents that aren't UTF-8 differ, though they're shown alike" {
  ours = Outcome.accepted(reader.read(concat([`L203,580,400 T"`, [0xa3], `"`])))
  theirs = Outcome.accepted(reader.read(concat([`L203,580,400 T"`, [0xa4], `"`])))
  expect Comparison { by_new: ours, by_old: theirs }.report()[1].starts_with("DIFFERS")
}

test "each character is rounded up to whole dots" {
  expect measure("Wi", 1000) == Extent { length: 1166, ink_start: 0, ink_end: 1166 }
  expect measure("Wi", 10).length == 10 + 3
}

test "spaces at the ends have length but no ink" {
  expect measure("  a b ", 10) == Extent { length: 24, ink_start: 6, ink_end: 21 }
  expect measure("  ", 10) == Extent { length: 6, ink_start: 0, ink_end: 0 }
}

test "text is measured by characters and not bytes" {
  expect measure("Crème £1", 28) == measure("Creme $1", 28)
}

test "all of printable ASCII is in the font, and no character has two widths" {
  for byte in 32..127 { expect widths.has(Char(u8(byte))) }
  expect widths.size == width_groups.sum(((_, chars)) => chars.char_count())
}

expect measure("green 茶", 10) fails MissingGlyph { char: '茶' }
expect measure("two\nlines", 10) fails MissingGlyph { char: '\n' }

fn widths_of(text: Str) -> List<Int> {
  text.char_list().map(char => measure("{char}", 1000).length)
}

// The proofs hold for any widths, so it's these tests that notice a slip in the table.
test "printable ASCII keeps its widths" {
  expect List.filled_by(95, at => measure("{Char(u8(32 + at))}", 1000).length) == [
    278, 278, 400, 556, 556, 889, 667, 191, 334, 334, 400, 584, 278, 334, 278, 278,
    556, 556, 556, 556, 556, 556, 556, 556, 556, 556, 278, 278, 584, 584, 584, 556,
    1015, 667, 667, 722, 722, 667, 611, 778, 722, 278, 500, 667, 556, 834, 722, 778,
    667, 778, 722, 667, 611, 722, 667, 944, 667, 667, 611, 278, 278, 278, 500, 556,
    334, 556, 556, 500, 556, 556, 278, 556, 556, 222, 222, 500, 222, 834, 556, 556,
    556, 556, 334, 500, 278, 556, 500, 722, 500, 500, 500, 334, 278, 334, 584,
  ]
}

test "an accent doesn't change a letter's width" {
  expect widths_of("ÀÁÂÃÄÅÇÐÈÉÊËÌÍÎÏÑÒÓÔÕÖØŠÙÚÛÜÝŸŽ")
    == widths_of("AAAAAACDEEEEIIIINOOOOOOSUUUUYYZ")
  expect widths_of("àáâãäåçèéêëñòóôõöšùúûüýÿž") == widths_of("aaaaaaceeeenooooosuuuuyyz")
}

test "the other characters keep their widths" {
  (chars, width) = each(
    ("‘’‚", 222),
    ("\u{a0}·ìíîï", 278),
    ("“”„¡²³", 334),
    ("•", 350),
    ("°ªº", 400),
    ("£€¥¢§«»µ–ðþ", 556),
    ("×÷±", 584),
    ("ßø¿", 611),
    ("Þ", 667),
    ("©®", 778),
    ("¼½¾", 834),
    ("æ", 889),
    ("œ", 944),
    ("ÆŒ—…™", 1015),
  )

  expect widths_of(chars).all(each => each == width)
}

expect measure("\u{a0}a\u{a0}", 10) == measure(" a ", 10)
expect measure(each("a\tb", "e\u{301}"), 10) fails MissingGlyph { .. }

test "each character is rounded up to whole dots" {
  expect measure("Wi", 1000) == Extent { length: 1166, ink_start: 0, ink_end: 1166 }
  expect measure("Wi", 10).length == 10 + 3
}

test "spaces at the ends have length but no ink" {
  expect measure("  a b ", 10) == Extent { length: 24, ink_start: 6, ink_end: 21 }
  expect measure("  ", 10) == Extent { length: 6, ink_start: 0, ink_end: 0 }
}

test "text is measured by characters and not bytes" {
  expect measure("Crème £1", 28) == measure("Creme $1", 28)
}

test "all of printable ASCII is in the font, and no character has two widths" {
  for byte in 32..127 { expect widths.has(Char(u8(byte))) }
  expect widths.size == width_groups.sum(((_, chars)) => chars.char_count())
}

expect measure("green 茶", 10) fails MissingGlyph { char: '茶' }
expect measure("two\nlines", 10) fails MissingGlyph { char: '\n' }

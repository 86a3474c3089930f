// The printer's font. NOTES.md asks whether these widths are the right ones.

import ./template { Length }

// Every character that the font has, by its width in thousandths of the type size.
const width_groups: List<(Int, Text)> = [
  (191, "'"),
  (222, "ijl‘’"),
  (278, " \u{a0}!,./:;I[\\]ft|·ÌÍÎÏìíîï"),
  (334, "()-`r\{}“”¡²³"),
  (400, "\"*°ªº"),
  (500, "Jcksvxyz^çýÿš"),
  (556, "0123456789#$?L_abdeghnopqu£€¥¢§«»µ–àáâãäåðèéêëñòóôõöùúûüþ"),
  (584, "+<=>~×÷±"),
  (611, "FTZßø¿"),
  (667, "&ABEKPSVXYÀÁÂÃÄÅÈÉÊËÝÞŠ"),
  (722, "CDHNRUwÇÐÑÙÚÛÜ"),
  (778, "GOQÒÓÔÕÖØ©®"),
  (834, "Mm¼½¾"),
  (889, "%æ"),
  (944, "Wœ"),
  (1015, "@ÆŒ—…™"),
]

const widths: Map<Char, Int> = index_widths()

fn index_widths() -> Map<Char, Int> {
  var index = Map<Char, Int>()
  for (width, chars) in width_groups {
    for char in chars.chars { index[char] = width }
  }

  index
}

pub data MissingGlyph { char: Char }

// Spaces at either end take up length, which moves centered text, but they can't be clipped or hit
// anything. So the ink is measured apart. Blank text has `ink_start == ink_end`.
pub data Extent { length: Int, ink_start: Int, ink_end: Int }

// Each character takes a whole number of dots, rounded up.
pub fn measure(text: Str, type_size: Length) -> Extent {
  var length = 0, ink_start = 0, ink_end = 0
  for char in text.chars {
    width = widths.get(char) else fail MissingGlyph { char }
    start = length
    length += (width * type_size).ceil_div(1000)
    if is_blank(char) { continue }
    if ink_end == 0 { ink_start = start }
    ink_end = length
  }

  Extent { length, ink_start, ink_end }
}

pub fn is_blank(char: Char) -> Bool { char is ' ' | '\u{a0}' }

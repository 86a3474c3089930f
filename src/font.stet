// The printer's font.

import ./template { Length }

type Width = Int where it > 0  // in thousandths of the type size

// Every character that the font has, by its width.
const width_groups: List<(Width, Text)> = [
  (191, "'"),
  (222, "ijl‘’‚"),
  (278, " \u{a0}!,./:;I[\\]ft|·ÌÍÎÏìíîï"),
  (334, "()-`r\{}“”„¡²³"),
  (350, "•"),
  (400, "\"*°ªº"),
  (500, "Jcksvxyz^çýÿšž"),
  (556, "0123456789#$?L_abdeghnopqu£€¥¢§«»µ–àáâãäåðèéêëñòóôõöùúûüþ"),
  (584, "+<=>~×÷±"),
  (611, "FTZßø¿Ž"),
  (667, "&ABEKPSVXYÀÁÂÃÄÅÈÉÊËÝÞŠŸ"),
  (722, "CDHNRUwÇÐÑÙÚÛÜ"),
  (778, "GOQÒÓÔÕÖØ©®"),
  (834, "Mm¼½¾"),
  (889, "%æ"),
  (944, "Wœ"),
  (1015, "@ÆŒ—…™"),
]

const widths: Map<Char, Width> = index_widths()

fn index_widths() -> Map<Char, Width> {
  var index = Map<Char, Width>()
  for (width, chars) in width_groups {
    for char in chars.chars { index[char] = width }
  }

  index
}

pub data MissingGlyph { char: Char }

// Spaces at either end take up length, which moves centered text, but they can't be clipped or hit
// anything. So the ink is measured apart. Blank text has `ink_start == ink_end`.
pub data Extent { length: Int, ink_start: Int, ink_end: Int }

pub spec fn has_all(chars: [Char]) -> Bool {
  every char in chars { widths.has(char) }
}

// The claims go by this and not by `is_space`, so that a slip in either breaks a proof.
pub spec fn counts_as_space(char: Char) -> Bool { Int(char) == 0x20 or Int(char) == 0xa0 }

pub spec fn has_ink(chars: [Char]) -> Bool {
  any char in chars { not counts_as_space(char) }
}

// Each character takes a whole number of dots, rounded up.
pub spec fn length_of(chars: [Char], type_size: Int) -> Int {
  chars.sum(char => ((widths.get(char) else 0) * type_size + 999) / 1000)
}

// The ink runs from the first character that isn't a space to the last one.
pub spec fn ink_start_of(chars: [Char], type_size: Int) -> Int {
  first = chars.find_where(char => not counts_as_space(char)) else return 0
  length_of(chars[..first], type_size)
}

pub spec fn ink_end_of(chars: [Char], type_size: Int) -> Int {
  last = chars.find_last_where(char => not counts_as_space(char)) else return 0
  length_of(chars[..last + 1], type_size)
}

pub fn measure(text: Str, type_size: Length) -> Extent {
  spec chars = text.chars.remaining()
  claim succeeds == has_all(chars)
  claim if succeeds {
    result.length == length_of(chars, type_size)
      and result.ink_start == ink_start_of(chars, type_size)
      and result.ink_end == ink_end_of(chars, type_size)
      and (result.ink_start < result.ink_end) == has_ink(chars)
      and 0 <= result.ink_start <= result.ink_end <= result.length
  }

  var length = 0, ink_start = 0, ink_end = 0
  for char in text.chars {
    spec done = chars[..chars.size - _rest.chars.remaining().size]

    invariant chars == done + _rest.chars.remaining()
    invariant has_all(done) and length == length_of(done, type_size)
    invariant ink_start == ink_start_of(done, type_size) and ink_end == ink_end_of(done, type_size)
    invariant 0 <= ink_start <= ink_end <= length and (ink_start < ink_end) == has_ink(done)
    invariant (ink_end > 0) == has_ink(done)

    width = widths.get(char) else fail MissingGlyph { char }
    start = length
    length += (width * type_size).ceil_div(1000)
    if is_space(char) { continue }
    if ink_end == 0 { ink_start = start }
    ink_end = length
  }

  Extent { length, ink_start, ink_end }
}

// A space, or a no-break space. It has a width, but no ink.
pub fn is_space(char: Char) -> Bool { char is ' ' | '\u{a0}' }

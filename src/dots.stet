// Which dots a field takes up, by FORMAT.md, README.md and NOTES.md. Laying out is proved against
// this, and none of it runs.

import ./barcode
import ./font
import ./template { FieldBox }

pub spec fn can_draw(box: FieldBox, text: Str) -> Bool {
  match box.kind {
    :text => font.has_all(chars_of(text))
    :code128 => barcode.fits_code128(text)
    :ean13 => barcode.is_ean13(text)
  }
}

pub spec fn is_blank_text(box: FieldBox, text: Str) -> Bool {
  box.kind is :text and not font.has_ink(chars_of(text))
}

// Whether the dot at x, y on the label is in the field's rectangle of type or bars.
pub spec fn inks(box: FieldBox, text: Str, x: Int, y: Int) -> Bool {
  (along, down) = from_start(box, text, x, y)
  chars = chars_of(text)
  0 <= down < box.height
    and if box.kind is :text {
      font.ink_start_of(chars, box.height) <= along < font.ink_end_of(chars, box.height)
    } else {
      0 <= along < length(box, text)
    }
}

// Whether it's in that rectangle, or in the blank margin around it.
pub spec fn reserves(box: FieldBox, text: Str, x: Int, y: Int) -> Bool {
  (along, down) = from_start(box, text, x, y)
  narrow = box.bar_width
  is_level = -2 * narrow <= down < box.height + 2 * narrow
  match box.kind {
    :text => inks(box, text, x, y)
    :code128 => is_level and -10 * narrow <= along < length(box, text) + 10 * narrow
    :ean13 => is_level and -11 * narrow <= along < length(box, text) + 7 * narrow
  }
}

spec fn length(box: FieldBox, text: Str) -> Int {
  match box.kind {
    :text => font.length_of(chars_of(text), box.height)
    :code128 => barcode.code128_bars(text) * box.bar_width
    :ean13 => 95 * box.bar_width
  }
}

// Counts from the field's first dot to the one at x, y: along the way that the field reads, and
// down from its top. An anchor is a corner between dots.
spec fn from_start(box: FieldBox, text: Str, x: Int, y: Int) -> (Int, Int) {
  (right, below) = (x - box.anchor.x, y - box.anchor.y)
  (along, down) = match box.rotation {
    :east => (right, below)
    :south => (below, -1 - right)
    :west => (-1 - right, -1 - below)
    :north => (-1 - below, right)
  }

  before_anchor = match box.align {
    :left => 0
    :center => length(box, text) / 2
    :right => length(box, text)
  }

  (before_anchor + along, down)
}

// No text that a program can hold is over this size, but a proof's may be.
spec fn chars_of(text: Str) -> [Char] {
  if text.size <= Size.max_items() { text.chars.remaining() } else { [] }
}

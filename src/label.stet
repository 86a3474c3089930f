// One product's label: which dots each of its fields takes up.

import ./barcode { Symbol, Unencodable }
import ./commands { BarWidth, Dpi, Kind, Rotation }
import ./dots
import ./font { MissingGlyph }
import ./form { Form, Slot, text_of }
import ./geometry { Rect }
import ./products { Product }
import ./template { FieldBox, Length }

// `line` is the template's, and `slot` is the position in the form that the field came from.
pub data FilledField {
  kind: Kind,
  rotation: Rotation,
  height: Length,
  bar_width: BarWidth,
  line: Int,
  text: Text,
  slot: ProofOnly<Size>,
}

// No other field may print in `reserved`. For a barcode, it's the ink and the blank margin around
// it. For text, it's just the ink.
pub data Mark { field: FilledField, ink: Rect, reserved: Rect }

pub type Flaw = missing_glyph(Char) | unencodable(Unencodable)

// A field that has no size, since the printer can't draw it.
pub data Unprintable { field: FilledField, flaw: Flaw }

// Blank text is in neither list.
pub data Label { dpi: Dpi, bounds: Rect, marks: List<Mark>, unprintable: List<Unprintable> }

spec fn FilledField.is_from(self, form: Form, product: Product) -> Bool {
  slot = form.slots.get(@slot) else return false
  @text == text_of(slot.pieces, product)
    and @kind == slot.box.kind
    and @rotation == slot.box.rotation
    and @height == slot.box.height
    and @bar_width == slot.box.bar_width
    and @line == slot.box.line
}

// Each mark is a different field that can be drawn, in just the place that its box calls for.
pub spec fn are_placed(marks: [Mark], form: Form, product: Product) -> Bool {
  every at, mark in marks {
    mark.field.is_from(form, product)
      and dots.can_draw(form.slots[mark.field.slot].box, mark.field.text)
      and are_areas_of(mark.ink, mark.reserved, form.slots[mark.field.slot].box, mark.field.text)
      and every earlier in 0..at { marks[earlier].field.slot < mark.field.slot }
  }
}

pub spec fn are_undrawable(unprintable: [Unprintable], form: Form, product: Product) -> Bool {
  every each in unprintable {
    each.field.is_from(form, product)
      and not dots.can_draw(form.slots[each.field.slot].box, each.field.text)
  }
}

// Unless it's blank text, the field is in one of the two lists.
pub spec fn is_kept(
  marks: [Mark],
  unprintable: [Unprintable],
  form: Form,
  product: Product,
  at: Int,
) -> Bool {
  slot = form.slots.get(at) else return false
  text = text_of(slot.pieces, product)
  if dots.can_draw(slot.box, text) {
    dots.is_blank_text(slot.box, text) or any mark in marks { mark.field.slot == at }
  } else {
    any each in unprintable { each.field.slot == at }
  }
}

pub fn Label.new(form: Form, product: Product) -> Label {
  claim result.dpi == form.dpi
  claim result.bounds == Rect { left: 0, top: 0, right: form.width, bottom: form.height }
  claim are_placed(result.marks, form, product)
  claim are_undrawable(result.unprintable, form, product)
  claim every at in 0..form.slots.size {
    is_kept(result.marks, result.unprintable, form, product, at)
  }

  var marks = List<Mark>(), unprintable = List<Unprintable>()
  for at, slot in form.slots {
    invariant are_placed(marks, form, product) and every mark in marks { mark.field.slot < at }

    box = slot.box
    text = slot.filled(product)
    field = FilledField {
      kind: box.kind,
      rotation: box.rotation,
      height: box.height,
      bar_width: box.bar_width,
      line: box.line,
      text,
      slot: proof_only(at),
    }

    areas = place(box, field.text) catch e {
      flaw: Flaw = match e {
        MissingGlyph(missing) => :missing_glyph(missing.char)
        Unencodable(why) => :unencodable(why)
      }

      unprintable.push(Unprintable { field, flaw })
      continue
    }

    if areas is some((ink, reserved)) { marks.push(Mark { field, ink, reserved }) }
  }

  Label {
    dpi: form.dpi,
    bounds: Rect { left: 0, top: 0, right: form.width, bottom: form.height },
    marks,
    unprintable,
  }
}

pub fn can_place(slot: Slot, product: Product) -> Bool {
  claim result == dots.can_draw(slot.box, text_of(slot.pieces, product))

  _ = place(slot.box, slot.filled(product)) catch _ { return false }
  true
}

// Returns a field's ink and what it reserves, or none if it's blank text.
fn place(box: FieldBox, text: Str) -> (Rect, Rect)? {
  claim succeeds == dots.can_draw(box, text)
  claim if succeeds { (result is none) == dots.is_blank_text(box, text) }
  claim if succeeds and result is some((ink, reserved)) { are_areas_of(ink, reserved, box, text) }
  claim if succeeds and box.kind is :text and result is some((ink, reserved)) { reserved == ink }

  (ink, reserved) = match box.kind {
    :text => try text_areas(box, text)
    :code128 => barcode_areas(box, barcode.code128(text))
    :ean13 => barcode_areas(box, barcode.ean13(text))
  }

  (ink.turned(box.anchor, box.rotation), reserved.turned(box.anchor, box.rotation))
}

// They have just the field's dots, and no others.
pub spec fn are_areas_of(ink: Rect, reserved: Rect, box: FieldBox, text: Str) -> Bool {
  every x: Int, y: Int {
    ink.has(x, y) == dots.inks(box, text, x, y)
      and reserved.has(x, y) == dots.reserves(box, text, x, y)
  }
}

fn text_areas(box: FieldBox, text: Str) -> (Rect, Rect)? {
  extent = font.measure(text, box.height)
  if extent.ink_start == extent.ink_end { return none }
  start = aligned_start(box, extent.length)
  ink = Rect {
    left: start + extent.ink_start,
    top: 0,
    right: start + extent.ink_end,
    bottom: box.height,
  }

  (ink, ink)
}

// It's the bars that are aligned with the anchor, and the margin lies outside them.
fn barcode_areas(box: FieldBox, symbol: Symbol) -> (Rect, Rect) {
  length = symbol.bars * box.bar_width
  start = aligned_start(box, length)
  ink = Rect { left: start, top: 0, right: start + length, bottom: box.height }
  reserved = Rect {
    left: ink.left - symbol.margin_before * box.bar_width,
    top: ink.top - barcode.margin_above_and_below * box.bar_width,
    right: ink.right + symbol.margin_after * box.bar_width,
    bottom: ink.bottom + barcode.margin_above_and_below * box.bar_width,
  }

  (ink, reserved)
}

// If a centered field's length is odd, the extra dot goes after the anchor.
fn aligned_start(box: FieldBox, length: Int) -> Int {
  match box.align {
    :left => 0
    :center => -(length / 2)
    :right => -length
  }
}

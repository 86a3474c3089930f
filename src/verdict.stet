// The verdict on one product's label, proved from the form's boxes and the product's cells.

import ./dots
import ./faults { Fault }
import ./form { Form, Slot, text_of }
import ./label { Label, Unprintable, can_place }
import ./products { Product }
import ./scanning

pub data Verdict { label: Label, faults: List<Fault> }

pub fn Verdict.new(form: Form, product: Product) -> Verdict {
  claim if result.faults.is_empty() { is_clean(form, product) }
  claim if is_clean(form, product) { result.faults.is_empty() }

  // So what's proved of laying out and of finding faults is true of the verdict's parts.
  claim identical(result.label, Label(form, product)) and result.faults == faults.find(result.label)

  label = Label(form, product)
  found = faults.find(label)
  Verdict { label, faults: found }
}

// The barcodes that can't hold their content, in the template's order.
pub fn bad_barcodes(form: Form, product: Product) -> List<Unprintable> {
  claim result.is_empty() == not has_bad_barcode(form, product)

  // Most labels have none, and it's far quicker to find that out than to measure their text.
  if form.slots.all(slot => slot.box.kind is :text or can_place(slot, product)) { return [] }
  Label(form, product).unprintable.filter(each => each.field.kind is not :text)
}

// Every field can be drawn, and each dot of it or of its margin is on the label and has no other
// field's ink. No barcode is too small to scan.
pub spec fn is_clean(form: Form, product: Product) -> Bool {
  every at in 0..form.slots.size { can_draw(form.slots[at], product) }
    and every at in 0..form.slots.size { is_big_enough(form, form.slots[at]) }
    and every at in 0..form.slots.size { is_on_label(form, form.slots[at], product) }
    and every at in 0..form.slots.size {
      every other in 0..form.slots.size {
        at == other or keeps_out_of(form.slots[at], form.slots[other], product)
      }
    }
}

pub spec fn is_all_clean(forms: [Form], product: Product) -> Bool {
  every form in forms { is_clean(form, product) }
}

// One of the form's barcodes can't hold what this product puts in it.
pub spec fn has_bad_barcode(form: Form, product: Product) -> Bool {
  any slot in form.slots { slot.box.kind is not :text and not can_draw(slot, product) }
}

spec fn can_draw(slot: Slot, product: Product) -> Bool {
  dots.can_draw(slot.box, text_of(slot.pieces, product))
}

spec fn is_big_enough(form: Form, slot: Slot) -> Bool {
  scanning.is_wide_enough(slot.box.kind, slot.box.bar_width, form.dpi)
    and scanning.is_high_enough(slot.box.kind, slot.box.height, form.dpi)
}

spec fn is_on_label(form: Form, slot: Slot, product: Product) -> Bool {
  every x: Int, y: Int {
    if reserves(slot, product, x, y) { 0 <= x < form.width and 0 <= y < form.height }
  }
}

spec fn keeps_out_of(slot: Slot, other: Slot, product: Product) -> Bool {
  every x: Int, y: Int {
    not (inks(slot, product, x, y) and reserves(other, product, x, y))
  }
}

spec fn inks(slot: Slot, product: Product, x: Int, y: Int) -> Bool {
  dots.inks(slot.box, text_of(slot.pieces, product), x, y)
}

spec fn reserves(slot: Slot, product: Product, x: Int, y: Int) -> Bool {
  dots.reserves(slot.box, text_of(slot.pieces, product), x, y)
}

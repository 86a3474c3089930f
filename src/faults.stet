// Decides whether a label prints cleanly. It's refused if it has any fault.

import ./geometry { Rect }
import ./label { Label, Mark }
import ./scanning { is_high_enough, is_wide_enough }

// `field` is a position in the label's `unprintable`, and the others are positions in its `marks`.
pub type Fault =
  | unprintable(field: Size)
  | crosses_edge(mark: Size)
  | margin_crosses_edge(barcode: Size)
  | collides(first: Size, second: Size)
  | enters_margin(mark: Size, barcode: Size)
  | too_narrow(barcode: Size)
  | too_short(barcode: Size)

// The rules, dot by dot.
spec fn stays_on(bounds: Rect, mark: Mark) -> Bool {
  every x: Int, y: Int {
    if mark.ink.has(x, y) or mark.reserved.has(x, y) { bounds.has(x, y) }
  }
}

spec fn are_apart(a: Mark, b: Mark) -> Bool {
  every x: Int, y: Int {
    not (a.ink.has(x, y) and (b.ink.has(x, y) or b.reserved.has(x, y)))
      and not (b.ink.has(x, y) and a.reserved.has(x, y))
  }
}

spec fn is_well_placed(label: Label, at: Int) -> Bool {
  0 <= at < label.marks.size
    and stays_on(label.bounds, label.marks[at])
    and every earlier in 0..at { are_apart(label.marks[at], label.marks[earlier]) }
}

spec fn is_big_enough(mark: Mark, dpi: Int) -> Bool {
  is_wide_enough(mark.field.kind, mark.field.bar_width, dpi)
    and is_high_enough(mark.field.kind, mark.field.height, dpi)
}

pub spec fn prints_cleanly(label: Label) -> Bool {
  label.unprintable.is_empty()
    and every at in 0..label.marks.size { is_well_placed(label, at) }
    and every mark in label.marks { is_big_enough(mark, label.dpi) }
}

// The fault is about the right fields, and they do have it.
spec fn is_real(fault: Fault, label: Label) -> Bool {
  marks = label.marks
  match fault {
    :unprintable(at) => at < label.unprintable.size
    :crosses_edge(at) => at < marks.size and not marks[at].ink.is_within(label.bounds)
    :margin_crosses_edge(at) => at < marks.size
      and marks[at].ink.is_within(label.bounds)
      and not marks[at].reserved.is_within(label.bounds)
    :collides(first, second) =>
      first < second < marks.size and marks[first].ink.overlaps(marks[second].ink)
    :enters_margin(at, barcode) => at != barcode
      and max(at, barcode) < marks.size
      and marks[at].ink.overlaps(marks[barcode].reserved)
      and not marks[at].ink.overlaps(marks[barcode].ink)
    :too_narrow(at) => at < marks.size
      and not is_wide_enough(marks[at].field.kind, marks[at].field.bar_width, label.dpi)
    :too_short(at) => at < marks.size
      and not is_high_enough(marks[at].field.kind, marks[at].field.height, label.dpi)
  }
}

pub fn find(label: Label) -> List<Fault> {
  claim result.is_empty() == prints_cleanly(label)
  claim every fault in result { is_real(fault, label) }

  // One fault never hides another.
  claim every fault: Fault {
    if is_real(fault, label) { result.has(fault) }
  }

  var found = List<Fault>()
  for at in 0..label.unprintable.size { found.push(:unprintable(at)) }

  for at in 0..label.marks.size {
    invariant every fault: Fault {
      if is_real(fault, label) and not is_of_size(fault) and last_mark(fault) < at {
        found.has(fault)
      }
    }

    found.append(faults_of_mark(label, at))
  }

  found.append(faults_of_size(label))
  found
}

// The next three say when `find` comes to a fault. Its loops' invariants need them to say which
// faults have been found so far, and so to prove that none is missed.

// These are looked for last, since a report gives them after the label's other faults.
spec fn is_of_size(fault: Fault) -> Bool { fault is :too_narrow(_) | :too_short(_) }

// The mark whose turn finds the fault. It's -1 for one that's found before any mark's turn.
spec fn last_mark(fault: Fault) -> Int {
  match fault {
    :unprintable(_) => -1
    :crosses_edge(at) | :margin_crosses_edge(at) | :too_narrow(at) | :too_short(at) => at
    :collides(first, second) | :enters_margin(first, second) => max(first, second)
  }
}

// The earlier mark of a clash. It's -1 for a fault of one field, which needs no comparison.
spec fn other_mark(fault: Fault) -> Int {
  match fault {
    :collides(first, second) | :enters_margin(first, second) => min(first, second)
    else => -1
  }
}

// Each pair of marks is looked at once, from the later one.
fn faults_of_mark(label: Label, at: Size) -> List<Fault> {
  require at < label.marks.size
  claim result.is_empty() == is_well_placed(label, at)
  claim every fault in result { is_real(fault, label) }
  claim every fault: Fault {
    if is_real(fault, label) and not is_of_size(fault) and last_mark(fault) == at {
      result.has(fault)
    }
  }

  mark = label.marks[at]
  var found = List<Fault>()
  if not mark.ink.is_within(label.bounds) {
    found.push(:crosses_edge(at))
  } else if not mark.reserved.is_within(label.bounds) {
    found.push(:margin_crosses_edge(at))
  }

  for other_at in 0..at {
    invariant every fault: Fault {
      if is_real(fault, label)
          and not is_of_size(fault)
          and last_mark(fault) == at
          and other_mark(fault) < other_at {
        found.has(fault)
      }
    }

    other = label.marks[other_at]
    if mark.ink.overlaps(other.ink) {
      found.push(:collides(other_at, at))
    } else {
      if mark.ink.overlaps(other.reserved) { found.push(:enters_margin(at, other_at)) }
      if other.ink.overlaps(mark.reserved) { found.push(:enters_margin(other_at, at)) }
    }
  }

  found
}

fn faults_of_size(label: Label) -> List<Fault> {
  claim result.is_empty() == every mark in label.marks { is_big_enough(mark, label.dpi) }
  claim every fault in result { is_real(fault, label) }
  claim every fault: Fault {
    if is_real(fault, label) and is_of_size(fault) { result.has(fault) }
  }

  var found = List<Fault>()
  for at, mark in label.marks {
    field = mark.field
    if field.kind is :text { continue }
    if field.bar_width < scanning.least_bar_width(field.kind, label.dpi) {
      found.push(:too_narrow(at))
    }

    if field.height < scanning.least_height(label.dpi) { found.push(:too_short(at)) }
  }

  found
}

// The harms, in the stockroom's words: on a label that's let through, no dot of any field is off
// the label, on another field or in another's margin.
pub proof fn passed_labels_do_no_harm(label: Label, at: Size, other: Size, x: Int, y: Int) {
  require at < label.marks.size and other < label.marks.size and label.marks[at].ink.has(x, y)
  claim if find(label).is_empty() { label.bounds.has(x, y) }
  claim if find(label).is_empty() and other != at {
    not label.marks[other].ink.has(x, y) and not label.marks[other].reserved.has(x, y)
  }
}

// Puts faults and totals into words.

import ./faults { Fault }
import ./geometry { Rect }
import ./label { FilledField, Label, Unprintable }
import ./scanning

pub fn describe(fault: Fault, label: Label) -> Text {
  marks = label.marks
  match fault {
    :unprintable(at) => describe_unprintable(label.unprintable[at])
    :crosses_edge(at) => "{title(marks[at].field)} crosses {overhang(marks[at].ink, label.bounds)}"
    :margin_crosses_edge(at) => "the blank margin of {title(marks[at].field)} crosses "
      + overhang(marks[at].reserved, label.bounds)
    :collides(first, second) =>
      "{title(marks[first].field)} collides with {title(marks[second].field)}"
    :enters_margin(at, barcode) =>
      "{title(marks[at].field)} enters the blank margin of " + title(marks[barcode].field)
    :too_narrow(at) => "{title(marks[at].field)} is too narrow to scan: "
      + "it needs W{scanning.least_bar_width(marks[at].field.kind, label.dpi)} or more"
    :too_short(at) => "{title(marks[at].field)} is too short to scan: "
      + "it needs {scanning.least_height(label.dpi)} dots or more"
  }
}

pub fn describe_unprintable(unprintable: Unprintable) -> Text {
  name = title(unprintable.field)
  match unprintable.flaw {
    :missing_glyph(char) => "{name} has U+{Int(char).hex(4).upper_ascii()}, which isn't in the font"
    :unencodable(why) => "{name} {why.message}"
  }
}

fn title(field: FilledField) -> Text {
  "{field.kind.title} \"{field.text}\" (template line {field.line})"
}

fn overhang(rect: Rect, bounds: Rect) -> Text {
  edges = [
    ("left", bounds.left - rect.left),
    ("top", bounds.top - rect.top),
    ("right", rect.right - bounds.right),
    ("bottom", rect.bottom - bounds.bottom),
  ]

  edges
    .filter(((_, dots)) => dots > 0)
    .map(((edge, dots)) => "the {edge} edge by {dots.with_noun("dot", "dots")}")
    .join(" and ")
}

pub fn summary(refused_count: Int, product_count: Int) -> Text {
  checked = product_count.with_noun("product", "products")
  "{checked} checked, {refused_count.with_commas()} won't print cleanly"
}

pub fn plan_summary(shortened_count: Int, refused_count: Int, product_count: Int) -> Text {
  "{product_count.with_noun("product", "products")} checked, "
    + "{shortened_count.with_commas()} shortened, {refused_count.with_commas()} won't print cleanly"
}

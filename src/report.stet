// The wording of what `check`, `preview` and `plan` report. The claims spell out the lines again,
// so that a slip in the code's wording breaks a proof.

import cli
import printf
import ./faults { Fault }
import ./form { Form }
import ./geometry { Rect }
import ./label { FilledField, Label, Unprintable }
import ./preview
import ./products { Product }
import ./scanning
import ./verdict { Verdict, bad_barcodes, has_bad_barcode, is_all_clean, is_clean }

// Templates and product lists are other people's text, which mustn't control the terminal.
pub fn print(line: Str) {
  claim Console.print(printf.replace_control_chars(line)) called

  Console.print(printf.replace_control_chars(line))
}

// The line that refuses this product on this template was printed.
pub spec fn was_named(product: Product, template_file: cli.File) -> Bool {
  name = product.cells.first() else ""
  any print(line) returned _ {
    line == "{name} (line {product.line}) on {template_file}: REFUSED"
  }
}

// Prints each of the product's refused labels, or for a preview, all of them. Returns true if any
// is refused.
pub fn print_verdicts(
  product: Product,
  forms: [Form],
  template_files: [cli.File],
  is_preview: Bool,
) -> Bool {
  require forms.size == template_files.size
  claim result == not is_all_clean(forms, product)

  // No label is shown with the wrong verdict, and no refused one is left out.
  claim before print_label(title, verdict, _) {
    any at, form in forms {
      title == "{product.title()} on {template_files[at]}"
        and verdict.faults.is_empty() == is_clean(form, product)
    }
  }

  claim every at, form in forms {
    is_clean(form, product) or was_named(product, template_files[at])
  }

  var is_refused = false
  for at, form in forms {
    verdict = Verdict(form, product)
    if not verdict.faults.is_empty() { is_refused = true }
    if is_preview or not verdict.faults.is_empty() {
      print_label("{product.title()} on {template_files[at]}", verdict, is_preview)
    }
  }

  is_refused
}

fn print_label(title: Str, verdict: Verdict, is_preview: Bool) {
  claim print("{title}: {if verdict.faults.is_empty() { "ok" } else { "REFUSED" }}") called

  print("{title}: {if verdict.faults.is_empty() { "ok" } else { "REFUSED" }}")
  for fault in verdict.faults { print("  {describe(fault, verdict.label)}") }
  if is_preview {
    for line in preview.draw(verdict.label, verdict.faults) { print(line) }
    print("")
  }
}

// The line that says that this product has a bad barcode on this template was printed.
pub spec fn was_warned_of(product: Product, template_file: cli.File) -> Bool {
  name = product.cells.first() else ""
  any print(line) returned _ {
    line == "{name} (line {product.line}) on {template_file}: BAD BARCODE"
  }
}

// Prints a block for each template before the chosen one that has any.
pub fn print_bad_barcodes(
  product: Product,
  chosen: Size,
  forms: [Form],
  template_files: [cli.File],
) {
  require chosen < forms.size == template_files.size
  claim every at in 0..chosen {
    if has_bad_barcode(forms[at], product) { was_warned_of(product, template_files[at]) }
  }

  for at in 0..chosen {
    barcodes = bad_barcodes(forms[at], product)
    if barcodes.is_empty() { continue }
    print("{product.title()} on {template_files[at]}: BAD BARCODE")
    for barcode in barcodes { print("  {describe_unprintable(barcode)}") }
  }
}

pub fn print_shortened(
  given: Product,
  shortened: Product,
  columns: [Text],
  template_file: cli.File,
) {
  claim print("{given.title()} on {template_file}: SHORTENED") called
  claim every column, cell in shortened.cells {
    cell == given.cells.get(column)
      or column < columns.size and print("  {columns[column]} is now \"{cell}\"") called
  }

  print("{given.title()} on {template_file}: SHORTENED")
  for column, cell in shortened.cells {
    if cell != given.cells[column] { print("  {columns[column]} is now \"{cell}\"") }
  }
}

fn describe(fault: Fault, label: Label) -> Text {
  marks = label.marks
  match fault {
    :unprintable(at) => describe_unprintable(label.unprintable[at])
    :crosses_edge(at) => "{title(marks[at].field)} crosses {overhang(marks[at].ink, label.bounds)}"
    :margin_crosses_edge(at) => "the blank margin of {title(marks[at].field)} crosses "
      + overhang(marks[at].reserved, label.bounds)
    :collides(first, second) =>
      "{title(marks[first].field)} collides with {title(marks[second].field)}"
    :enters_margin(at, barcode) =>
      "{title(marks[at].field)} enters the blank margin of " + title(marks[barcode].field)
    :too_narrow(at) => "{title(marks[at].field)} is too narrow to scan: "
      + "it needs W{scanning.least_bar_width(marks[at].field.kind, label.dpi)} or more"
    :too_short(at) => "{title(marks[at].field)} is too short to scan: "
      + "it needs {scanning.least_height(label.dpi)} dots or more"
  }
}

fn describe_unprintable(unprintable: Unprintable) -> Text {
  name = title(unprintable.field)
  match unprintable.flaw {
    :missing_glyph(char) => "{name} has U+{Int(char).hex(4).upper_ascii()}, which isn't in the font"
    :unencodable(why) => "{name} {why.message}"
  }
}

fn title(field: FilledField) -> Text {
  "{field.kind.title} \"{field.text}\" (template line {field.line})"
}

fn overhang(rect: Rect, bounds: Rect) -> Text {
  edges = [
    ("left", bounds.left - rect.left),
    ("top", bounds.top - rect.top),
    ("right", rect.right - bounds.right),
    ("bottom", rect.bottom - bounds.bottom),
  ]

  edges
    .filter(((_, dots)) => dots > 0)
    .map(((edge, dots)) => "the {edge} edge by {dots.with_noun("dot", "dots")}")
    .join(" and ")
}

pub fn summary(refused_count: Int, product_count: Int) -> Text {
  checked = product_count.with_noun("product", "products")
  "{checked} checked, {refused_count.with_commas()} won't print cleanly"
}

pub fn list_total(at: Size, template_file: cli.File, product_count: Int) -> Text {
  "list {at + 1} ({template_file}): {product_count.with_noun("product", "products")}"
}

pub fn plan_summary(shortened_count: Int, refused_count: Int, product_count: Int) -> Text {
  "{product_count.with_noun("product", "products")} checked, "
    + "{shortened_count.with_commas()} shortened, {refused_count.with_commas()} won't print cleanly"
}

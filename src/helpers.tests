import ./form { Form }
import ./label { Label }
import ./products { Product }
import ./reader

pub fn label_from(source: [u8]) -> Label {
  form = Form(reader.read(source), reader.read_dpi(source), [])
  Label(form, Product { line: 2, cells: [] })
}

// Lays out commands on a label of 400 x 200 dots. Lengths are in dots, and text starts 35 high.
pub fn label_of(commands: Str) -> Label { label_from("L254,400,200 Ud {commands}") }

import ./form { Form }
import ./label { Label }
import ./products { Product }
import ./reader

pub fn form_from(source: [u8], columns: [Text]) -> Form {
  Form(reader.read(source), reader.read_dpi(source), columns)
}

pub fn product_of(cells: List<Text>) -> Product { Product { line: 2, cells } }

pub fn label_from(source: [u8]) -> Label { Label(form_from(source, []), product_of([])) }

// Lays out commands on a label of 400 x 200 dots. Lengths are in dots, and text starts 35 high.
pub fn label_of(commands: Str) -> Label { label_from("L254,400,200 Ud {commands}") }

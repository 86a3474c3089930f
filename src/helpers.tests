import ./form { Form }
import ./label { Label }
import ./products { Product }
import ./reader

// Lays out commands on a label of 400 x 200 dots. Lengths are in dots, and text starts 35 high.
pub fn label_of(commands: Str) -> Label {
  form = Form(reader.read("L254,400,200 Ud {commands}"), [])
  Label(form, Product { line: 2, cells: [] })
}

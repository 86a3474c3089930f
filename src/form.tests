import ./helpers { form_from, product_of }

fn slot_of(content: [u8], columns: [Text]) -> Slot {
  form_from(concat(["L203,99,99\nT\"", content, "\""]), columns).slots[0]
}

fn fill(content: [u8]) -> Text {
  slot_of(content, ["name", "unit price", ""]).filled(product_of([`Tea {name}`, "1.20", "x"]))
}

test "placeholders are filled, and a cell's own braces are left alone" {
  expect fill(`{name}: £{unit price}{unit price}.`) == `Tea {name}: £1.201.20.`
}

expect fill("") == ""
expect fill(`{{name} {{{unit price}}`) == `{name} {1.20}`
expect fill(`{Name}`) fails BadContent { line: 2, trouble: :no_column("Name") }
expect fill(`{}`) fails BadContent { line: 2, trouble: :no_column("") }
expect fill(`a {name`) fails BadContent { line: 2, trouble: :unclosed_brace }
expect fill([0xa3]) fails BadContent { line: 2, trouble: :not_utf8 }

test "any column can be named, and its cell lands between the literals" (name: Text, cell: Text) {
  column = "of {name.replace("}", ")")}"
  slot = Slot { ..slot_of("", []), pieces: split_content("<\{{column}}>", ["sku", column]) }
  expect slot.filled(product_of(["A1", cell])) == "<{cell}>"
}

test "bad content is explained" {
  troubles = [Trouble.not_utf8, :unclosed_brace]
  expect troubles.map(trouble => BadContent { line: 4, trouble }.description())
    == ["line 4: the content isn't UTF-8", "line 4: a \{ has no } after it"]
}

test "a column's name can't change where a placeholder starts or ends" {
  columns: List<Text> = [`{a`, `a} {a`, "a"]
  expect not split_content(`{{a}`, columns).has(:column(0))
  expect split_content(`{a} {a}`, columns).count(piece => piece == :column(2)) == 2
}

test "each row is a product, which goes by its first cell and its line" {
  list = ProductList(sheet.parse("\u{feff}sku,name\r\n\r\nA1,\"Nuts, salted\"\r\n"))
  expect list.columns == ["sku", "name"]
  expect list.products == [Product { line: 3, cells: ["A1", "Nuts, salted"] }]
  expect list.products[0].title() == "A1 (line 3)"
}

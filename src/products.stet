// A product list: CSV with a header row.

import csv

pub data Product { line: Int, cells: List<Text> }

pub data ProductList { columns: List<Text>, products: List<Product> }

// Every product has a cell for each column, or this fails.
pub fn parse(text: Str) -> ProductList {
  var rows = csv.named_reader(text, ','), products = List<Product>()
  while rows.next() { products.push(Product { line: rows.line, cells: rows.row }) }
  ProductList { columns: rows.names, products }
}

pub fn Product.name(self) -> Str { @cells[0] }

// A name needn't be unique, so the line is given too.
pub fn Product.title(self) -> Text { "{@name()} (line {@line})" }

test "products keep their lines, and quoted cells their commas" {
  list = parse("\u{feff}sku,name\r\n\r\nA1,\"Nuts, salted\"\r\n")
  expect list.columns == ["sku", "name"]
  expect list.products == [Product { line: 3, cells: ["A1", "Nuts, salted"] }]
  expect list.products[0].title() == "A1 (line 3)"
}

expect parse("sku,name\nA1") fails csv.ParseError { line: 2, kind: :wrong_cell_count }

// A product list: CSV with a header row.

import csv

pub data Product { line: Int, cells: List<Text> }

pub data ProductList { columns: List<Text>, products: List<Product> }

// The first row names the columns, and every other row is a product, in order.
pub spec fn ProductList.has_rows_of(self, text: [u8]) -> Bool {
  rows = csv.table_of(csv.without_bom(text, true), ',')
  if rows.is_empty() { return @products.is_empty() }
  csv.has_same_cells([@columns] + @products.map(product => product.cells), rows)
}

spec fn is_on_one_line(row: [Text]) -> Bool {
  every cell in row { not cell.has('\n') and not cell.has('\r') }
}

// Every product has a cell for each column, or this fails.
pub fn parse(text: Str) -> ProductList {
  claim if succeeds { result.has_rows_of(text) }

  // No row can have swallowed the line after it.
  claim if succeeds {
    is_on_one_line(result.columns)
      and every product in result.products { is_on_one_line(product.cells) }
  }

  claim if succeeds { csv.are_nonempty_names_unique(result.columns) }
  claim if succeeds {
    every product in result.products { product.cells.size == result.columns.size }
  }

  var rows = csv.named_reader(text, ','), products = List<Product>()
  spec whole = csv.table_of(csv.without_bom(text, true), ',')
  while rows.next() {
    invariant if whole.is_empty() {
      products.is_empty() and rows.remaining() == ""
    } else {
      products.size < whole.size
        and whole[products.size + 1..] == csv.table_of(rows.remaining(), ',')
        and csv.has_same_cells(
          [rows.names] + products.map(product => product.cells),
          whole[..products.size + 1],
        )
    }

    products.push(Product { line: rows.line, cells: rows.row })
  }

  ProductList { columns: rows.names, products }
}

pub fn Product.name(self) -> Str { @cells[0] }

// A name needn't be unique, so the line is given too.
pub fn Product.title(self) -> Text { "{@name()} (line {@line})" }

test "products keep their lines, and quoted cells their commas" {
  list = parse("\u{feff}sku,name\r\n\r\nA1,\"Nuts, salted\"\r\n")
  expect list.columns == ["sku", "name"]
  expect list.products == [Product { line: 3, cells: ["A1", "Nuts, salted"] }]
  expect list.products[0].title() == "A1 (line 3)"
}

expect parse("sku,name\nA1") fails csv.ParseError { line: 2, kind: :wrong_cell_count }

test "a blank line isn't a product, but a row of empty cells is" {
  expect parse("ean\n\n\"\"\n").products == [Product { line: 3, cells: [""] }]
  expect parse("sku,name\n\n,\n").products == [Product { line: 3, cells: ["", ""] }]
}

test "a product's line is the file's, even after a cell that spans lines" {
  list = parse("sku,name\nA1,\"two\nlines\"\nB2,Tea\n")
  expect list.products.map(product => product.line) == [2, 4]
}

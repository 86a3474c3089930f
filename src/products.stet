// A product list: CSV with a header row.

import csv

pub data Product { line: Int, cells: List<Text> }

pub data ProductList { columns: List<Text>, products: List<Product> }

// `line` is where the row starts.
pub data LineBreak { line: Int, is_lone_cr: Bool = false }

pub fn LineBreak.description(self) -> Text {
  "line {@line}: a cell has a line break"
    + if @is_lone_cr {
      " (a CR isn't followed by an LF, and a line has to end in LF or CRLF)"
    } else {
      ""
    }
}

// The first row names the columns, and every other row is a product, in order.
pub spec fn ProductList.has_rows_of(self, text: [u8]) -> Bool {
  rows = csv.table_of(csv.without_bom(text, true), ',')
  if rows.is_empty() { return @products.is_empty() }
  csv.has_same_cells([@columns] + @products.map(product => product.cells), rows)
}

spec fn is_on_one_line(row: [Text]) -> Bool {
  every cell in row { not cell.has('\n') and not cell.has('\r') }
}

// Every product has a cell for each column, or this fails.
pub fn parse(text: Str) -> ProductList {
  claim if succeeds { result.has_rows_of(text) }

  // No row can have swallowed the line after it.
  claim if succeeds {
    is_on_one_line(result.columns)
      and every product in result.products { is_on_one_line(product.cells) }
  }

  claim if succeeds { csv.are_nonempty_names_unique(result.columns) }
  claim if succeeds {
    every product in result.products { product.cells.size == result.columns.size }
  }

  // The header is first read as any row is, so that a line break is named before other mistakes.
  var rows = csv.reader(text, ','), products = List<Product>()
  _ = next_row(edit rows)
  columns = csv.named_reader(text, ',').names

  spec whole = csv.table_of(csv.without_bom(text, true), ',')
  while next_row(edit rows) {
    invariant if whole.is_empty() {
      products.is_empty() and rows.remaining() == ""
    } else {
      products.size < whole.size
        and whole[products.size + 1..] == csv.table_of(rows.remaining(), ',')
        and csv.has_same_cells(
          [columns] + products.map(product => product.cells),
          whole[..products.size + 1],
        )
    }

    if rows.row.size != columns.size {
      fail csv.ParseError { line: rows.line, kind: :wrong_cell_count }
    }

    products.push(Product { line: rows.line, cells: rows.row })
  }

  ProductList { columns, products }
}

// CSV lets a cell span lines, but that can't be told from two ditto marks, which hide a product.
fn next_row(edit rows: csv.Reader) -> Bool {
  has_row = rows.next() catch e {
    if e.kind is :bare_cr { fail LineBreak { line: rows.line, is_lone_cr: true } }

    // A mistake can be below the row's first line only if a cell has run on.
    if e.line > rows.line { fail LineBreak { line: rows.line } }
    fail e
  }

  if has_row and rows.row.any(cell => cell.has('\n') or cell.has('\r')) {
    fail LineBreak { line: rows.line }
  }

  has_row
}

pub fn Product.name(self) -> Str { @cells[0] }

// A name needn't be unique, so the line is given too.
pub fn Product.title(self) -> Text { "{@name()} (line {@line})" }

test "products keep their lines, and quoted cells their commas" {
  list = parse("\u{feff}sku,name\r\n\r\nA1,\"Nuts, salted\"\r\n")
  expect list.columns == ["sku", "name"]
  expect list.products == [Product { line: 3, cells: ["A1", "Nuts, salted"] }]
  expect list.products[0].title() == "A1 (line 3)"
}

expect parse("sku,name\nA1") fails csv.ParseError { line: 2, kind: :wrong_cell_count }

test "a blank line isn't a product, but a row of empty cells is" {
  expect parse("ean\n\n\"\"\n").products == [Product { line: 3, cells: [""] }]
  expect parse("sku,name\n\n,\n").products == [Product { line: 3, cells: ["", ""] }]
}

expect parse("sku,name\nA1,\"two\nlines\"\nB2,Tea\n") fails LineBreak { line: 2, is_lone_cr: false }
expect parse("sku,name\rA1,Tea\r") fails LineBreak { line: 1, is_lone_cr: true }

test "a stray quote or a repeated column isn't called a line break" {
  expect parse("sku,name\nA1,\"\nB2,Tea\n") fails csv.ParseError { line: 2, kind: :unclosed_quote }
  expect parse("sku,name\nA1,12\"\nB2,6\"\n") fails csv.ParseError { line: 2, kind: :bare_quote }
  expect parse("\nsku,sku\n") fails csv.ParseError { line: 2, kind: :duplicate_column }
}

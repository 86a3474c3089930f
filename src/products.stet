// The product list.

import ./sheet { Sheet, is_csv_of }

pub data Product { line: Int, cells: List<Text> }

pub data ProductList { columns: List<Text>, products: List<Product> }

// The first row names the columns, and every other row is a product, in order.
pub spec fn ProductList.has_rows_of(self, text: [u8]) -> Bool {
  is_csv_of(text, @columns, @products.map(product => product.cells))
}

pub fn ProductList.new(take sheet: Sheet) -> ProductList {
  // So what's proved of a sheet's cells is true of the products'.
  claim result.columns == (old sheet).columns
  claim result.products.map(product => product.cells) == (old sheet).rows.map(row => row.cells)

  Sheet { columns, rows } = take sheet
  var products = List<Product>()
  products.reserve(rows.size)
  for row in take rows {
    products.push(Product { line: row.line, cells: take row.cells })
  }

  ProductList { columns, products }
}

pub fn Product.name(self) -> Str { @cells[0] }

// A name needn't be unique, so the line is given too.
pub fn Product.title(self) -> Text { "{@name()} (line {@line})" }

// Several columns may have no name, so "" doesn't pick one.
pub fn column_named(name: Str, columns: [Text]) -> Size? {
  columns.find_where(each => each == name and name != "")
}

// What to say if `column_named` finds none.
pub fn describe_missing_column(name: Str) -> Text {
  "the product list has no column named \"{name}\""
}

// A CSV file with a header row, and each other row on one line. The product list and WORDS are both
// read as one.

import csv

pub data Row { line: Int, cells: List<Text> }

pub data Sheet { columns: List<Text>, rows: List<Row> }

// `line` is where the row starts.
pub data LineBreak { line: Int, is_lone_cr: Bool = false }

pub fn LineBreak.description(self) -> Text {
  "line {@line}: a cell has a line break"
    + if @is_lone_cr {
      " (a CR isn't followed by an LF, and a line has to end in LF or CRLF)"
    } else {
      ""
    }
}

// The text's first row names the columns, and its others are `body`, in order.
pub spec fn is_csv_of(text: [u8], columns: [Text], body: [List<Text>]) -> Bool {
  whole = csv.table_of(csv.without_bom(text, true), ',')
  if whole.is_empty() { return body.is_empty() }
  csv.has_same_cells([columns] + body, whole)
}

spec fn is_on_one_line(row: [Text]) -> Bool {
  every cell in row { not cell.has('\n') and not cell.has('\r') }
}

// Every row has a cell for each column, or this fails.
pub fn parse(text: Str) -> Sheet {
  claim if succeeds {
    is_csv_of(text, result.columns, result.rows.map(row => row.cells))
  }

  // No row can have swallowed the line after it.
  claim if succeeds {
    is_on_one_line(result.columns) and every row in result.rows { is_on_one_line(row.cells) }
  }

  claim if succeeds { csv.are_nonempty_names_unique(result.columns) }
  claim if succeeds {
    every row in result.rows { row.cells.size == result.columns.size }
  }

  // The header is first read as any row is, so that a line break is named before other mistakes.
  var reader = csv.reader(text, ','), rows = List<Row>()
  _ = next_row(edit reader)
  columns = csv.named_reader(text, ',').names

  spec whole = csv.table_of(csv.without_bom(text, true), ',')
  while next_row(edit reader) {
    invariant if whole.is_empty() {
      rows.is_empty() and reader.remaining() == ""
    } else {
      rows.size < whole.size
        and whole[rows.size + 1..] == csv.table_of(reader.remaining(), ',')
        and csv.has_same_cells([columns] + rows.map(row => row.cells), whole[..rows.size + 1])
    }

    if reader.row.size != columns.size {
      fail csv.ParseError { line: reader.line, kind: :wrong_cell_count }
    }

    rows.push(Row { line: reader.line, cells: reader.row })
  }

  Sheet { columns, rows }
}

// CSV lets a cell span lines, but that can't be told from two ditto marks, which hide a product.
fn next_row(edit reader: csv.Reader) -> Bool {
  has_row = reader.next() catch e {
    if e.kind is :bare_cr { fail LineBreak { line: reader.line, is_lone_cr: true } }

    // A mistake can be below the row's first line only if a cell has run on.
    if e.line > reader.line { fail LineBreak { line: reader.line } }
    fail e
  }

  if has_row and reader.row.any(cell => cell.has('\n') or cell.has('\r')) {
    fail LineBreak { line: reader.line }
  }

  has_row
}

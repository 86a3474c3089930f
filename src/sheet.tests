test "rows keep their lines, and quoted cells their commas" {
  sheet = parse("\u{feff}sku,name\r\n\r\nA1,\"Nuts, salted\"\r\n")
  expect sheet.columns == ["sku", "name"]
  expect sheet.rows == [Row { line: 3, cells: ["A1", "Nuts, salted"] }]
}

expect parse("sku,name\nA1") fails csv.ParseError { line: 2, kind: :wrong_cell_count }

test "a blank line isn't a row, but a line of empty cells is" {
  expect parse("ean\n\n\"\"\n").rows == [Row { line: 3, cells: [""] }]
  expect parse("sku,name\n\n,\n").rows == [Row { line: 3, cells: ["", ""] }]
}

expect parse("sku,name\nA1,\"two\nlines\"\nB2,Tea\n") fails LineBreak { line: 2, is_lone_cr: false }
expect parse("sku,name\rA1,Tea\r") fails LineBreak { line: 1, is_lone_cr: true }

test "a stray quote or a repeated column isn't called a line break" {
  expect parse("sku,name\nA1,\"\nB2,Tea\n") fails csv.ParseError { line: 2, kind: :unclosed_quote }
  expect parse("sku,name\nA1,12\"\nB2,6\"\n") fails csv.ParseError { line: 2, kind: :bare_quote }
  expect parse("\nsku,sku\n") fails csv.ParseError { line: 2, kind: :duplicate_column }
}

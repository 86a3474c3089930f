// The list of words that `plan` may shorten: CSV with the header column,long,short.

import ./form { Form }
import ./products
import ./sheet { Row, Sheet }

// One row. `column` is a position among the product list's columns.
pub data Word { column: Size, long: Text, short: Text } where long.size > 0

pub type Trouble = no_column(Text) | in_barcode(Text) | empty_short | longer_short

pub type BadWords = wrong_header | row(line: Int, Trouble)

pub fn BadWords.description(self) -> Text {
  :row(line, trouble) = self else return "the header has to be column,long,short"
  "line {line}: " + match trouble {
    :no_column(name) => products.describe_missing_column(name)
    :in_barcode(name) => "a barcode uses the column \"{name}\", so it can't be shortened"
    :empty_short => "`short` is empty"
    :longer_short => "`short` has more characters than `long`"
  }
}

pub spec fn avoid_barcodes(words: [Word], forms: [Form]) -> Bool {
  every word in words {
    every form in forms { not form.has_in_barcode(word.column) }
  }
}

// `columns` are the product list's, and `forms` are the run's.
pub fn from_sheet(sheet: Sheet, columns: [Text], forms: [Form]) -> List<Word> {
  claim if succeeds { avoid_barcodes(result, forms) }

  if sheet.columns != ["column", "long", "short"] { fail BadWords.wrong_header }
  var words = List<Word>()
  for row in sheet.rows {
    word = from_row(row, columns, forms) catch trouble { fail BadWords.row(row.line, trouble) }
    words.push(word)
  }

  words
}

fn from_row(row: Row, columns: [Text], forms: [Form]) -> Word {
  [name, long, short] = row.cells else panic("a row has a cell for each column of its header")
  column = products.column_named(name, columns) else fail Trouble.no_column(name)
  if forms.any(each => each.has_in_barcode(column)) { fail Trouble.in_barcode(name) }
  if short.is_empty() { fail Trouble.empty_short }
  if short.char_count() > long.char_count() { fail Trouble.longer_short }
  Word { column, long, short }
}

// Returns the cell with `short` in place of each `long` that stands alone, or none if none does.
pub fn Word.shorten(self, cell: Str) -> Text? {
  var text = "", copied = 0, at = 0
  while at < cell.size {
    if stands_alone(@long, cell, at) {
      text.add(cell[copied..at])
      text.add(@short)
      at += @long.size
      copied = at
    } else {
      at += 1
    }
  }

  if copied == 0 { return none }
  text.add(cell[copied..])
  text
}

fn stands_alone(long: [u8], cell: [u8], at: Size) -> Bool {
  end = at + long.size
  (at == 0 or cell[at - 1] == ' ')
    and (end == cell.size or end < cell.size and cell[end] == ' ')
    and cell[at..end] == long
}

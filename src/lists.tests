import server/scenarios { check_all_or_nothing, check_concurrent }
import ./helpers { product_of }

table Awkward | text: Str {
  empty       | ""
  space       | " "
  comma       | ","
  quote       | "\""
  cr          | "\r"
  lf          | "\n"
  bom         | "\u{feff}"
  formula     | "=1"
  accent      | "é"
}

fn cell_of(parts: [Awkward]) -> Text { parts.map(part => part.text).join("") }

test "every cell reads back exactly, in the header too" (
  header: List<Awkward>,
  cells: List<List<Awkward>>,
) {
  // With one column, an empty cell could be taken for a blank line.
  width = each(1, 2)
  columns = copy [cell_of(header), "last"][..width]
  rows = cells.map(cell => List.filled(width, cell_of(cell)))
  placements = rows.map(row => Placement { given: product_of(row), outcome: :refused })
  lists = Lists { placements, columns, omitted: [], form_count: 1 }
  expect csv.rows(lists.text_of(:refused), ',') == [columns] + rows
}

data Column { cell: List<Awkward>, is_omitted: Bool }

// If only the first column is left, an empty cell could be taken for a blank line.
test "the columns that aren't omitted keep their order, and their cells" (
  first_cell: List<Awkward>,
  others: List<Column>,
) {
  var columns: List<Text> = [each("sku", "")], cells: List<Text> = [cell_of(first_cell)]
  var kept_columns = copy columns, kept_row = copy cells, omitted = List<Size>()
  for at, column in others {
    columns.push("column {at}")
    cells.push(cell_of(column.cell))
    if column.is_omitted {
      omitted.insert(0, at + 1)
    } else {
      kept_columns.push("column {at}")
      kept_row.push(cell_of(column.cell))
    }
  }

  placements = [Placement { given: product_of(cells), outcome: :as_given(0) }]
  lists = Lists { placements, columns, omitted, form_count: 1 }
  expect csv.rows(lists.text_of(:numbered(0)), ',') == [kept_columns, kept_row]
}

// A program that saves two lists in run/, with its argument as the product in each.
fn save_argument() -> u8 {
  given = product_of(Env.args().map(argument => "{argument}"))
  placements = [Placement { given, outcome: :as_given(0) }, Placement { given, outcome: :refused }]
  columns: List<Text> = ["name"]
  Lists { placements, columns, omitted: [], form_count: 1 }.save("run") catch e {
    return match e {
      FolderExists(_) => io.report(2, "exists")
      Unwritable(unwritable) => io.report(4, "{unwritable.why}")
    }
  }

  0
}

test "whatever fails, the folder has all of its lists or isn't there" with scenarios {
  scenarios.run(save_argument, autostart: false, () => check_all_or_nothing("Tea"))
}

test "two saves at once never mix their lists" with scenarios {
  scenarios.run(save_argument, autostart: false, () => check_concurrent("Tea", "Rice", busy: [
    "busy",
  ]))
}

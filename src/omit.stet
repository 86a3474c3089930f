// The columns that `plan --omit` leaves out of the numbered lists.

import cli
import ./form { Form }
import ./plan { Placement }
import ./products

pub type BadName = no_column(Text) | first_column(Text)

pub fn BadName.description(self) -> Text {
  match self {
    :no_column(name) => products.describe_missing_column(name)
    :first_column(name) => "\"{name}\" is the first column, which a product goes by"
  }
}

// Each position is that of the column with the name. None is the first column, or has no name.
pub spec fn are_positions_of(omitted: [Size], names: [Text], columns: [Text]) -> Bool {
  omitted.size == names.size and every at, column in omitted {
    0 < column < columns.size and columns[column] == names[at] and names[at] != ""
  }
}

// Returns each name's position among the columns. It fails for the first name that's wrong.
pub fn columns_named(names: [Text], columns: [Text]) -> List<Size> {
  claim if succeeds { are_positions_of(result, names, columns) }
  claim fails == any name in names { name == "" or not columns.has(name) or columns[0] == name }

  var omitted = List<Size>()
  for name in names {
    column = products.column_named(name, columns) else fail BadName.no_column(name)
    if column == 0 { fail BadName.first_column(name) }
    omitted.push(column)
  }

  omitted
}

// This template's list couldn't be printed without this column.
pub data Needed { column: Size, form_at: Size }

pub fn Needed.description(self, columns: [Text], template_files: [cli.File]) -> Text {
  "{template_files[@form_at]} prints the column \"{columns[@column]}\", "
    + "so list {@form_at + 1} needs it"
}

// No placeholder of a product's template stands for an omitted column.
pub spec fn keeps_what_prints(omitted: [Size], forms: [Form], placements: [Placement]) -> Bool {
  every placement in placements {
    if placement.form_at() is some(at) and at < forms.size {
      every slot in forms[at].slots {
        every column in omitted { not slot.pieces.has(:column(column)) }
      }
    }
  }
}

// A template that's given no product has no list, so it needs no column.
pub fn first_needed(omitted: [Size], forms: [Form], placements: [Placement]) -> Needed? {
  claim (result is none) == keeps_what_prints(omitted, forms, placements)

  for column in omitted {
    for form_at, form in forms {
      if form.prints(column) and placements.any(placement => placement.form_at() == form_at) {
        return Needed { column, form_at }
      }
    }
  }

  none
}

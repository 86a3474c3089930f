// The columns that `plan --omit` leaves out of the numbered lists.

import ./form { Form }
import ./plan { Placement }

pub type BadName = no_column(Text) | first_column(Text)

pub fn BadName.description(self) -> Text {
  match self {
    :no_column(name) => "the product list has no column named \"{name}\""
    :first_column(name) => "\"{name}\" is the first column, which a product goes by"
  }
}

// Returns each name's position among the columns. It fails for the first name that's wrong.
pub fn columns_named(names: [Text], columns: [Text]) -> List<Size> {
  var omitted = List<Size>()
  for name in names {
    column = form.column_named(name, columns) else fail BadName.no_column(name)
    if column == 0 { fail BadName.first_column(name) }
    omitted.push(column)
  }

  omitted
}

// This template's list couldn't be printed without this column.
pub data Needed { column: Size, template: Size }

// A template that's given no product has no list, so it needs no column.
pub fn first_needed(omitted: [Size], forms: [Form], placements: [Placement]) -> Needed? {
  for column in omitted {
    for template, form in forms {
      if form.prints(column) and placements.any(placement => placement.template() == template) {
        return Needed { column, template }
      }
    }
  }

  none
}

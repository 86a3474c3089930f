import ./helpers { form_from, product_of }

// The templates here print digits, which are 13 dots long. One has room for `room` of them.
fn form_of(content: Str, room: Int) -> Form {
  source = "L203,300,100 Ud M{240 - 13 * room},0 S8 T\"{content}\""
  form_from(source, ["a", "b", "c"])
}

fn word(column: Size, long: Str, short: Str) -> Word { Word { column, long, short } }

test "cells are put back from left to right, while there's room" {
  rows = [word(1, "22", "2"), word(0, "11", "1"), word(2, "3333", "3")]
  expect choose(product_of(["11", "22", "3333"]), [form_of(`{a}{b}{c}`, 4)], rows)
    == :shortened(0, product_of(["11", "2", "3"]))
}

test "a later template that fits now wins over an earlier one that needs another row" {
  forms = [form_of(`{a}`, 1), form_of(`{a}`, 2)]
  expect choose(product_of(["111", "", ""]), forms, [word(0, "111", "11"), word(0, "11", "1")])
    == :shortened(1, product_of(["11", "", ""]))
}

test "a product stays on its template, even if what's put back would fit an earlier one" {
  // "W" is wider than "1", so the first row keeps the product off the first template.
  forms = [form_of(`{a}{b}`, 2), form_of(`{a}{b}`, 3)]
  expect choose(product_of(["1", "222", ""]), forms, [word(0, "1", "W"), word(1, "222", "2")])
    == :shortened(1, product_of(["1", "2", ""]))
}

type Column = Size where it < 3
type Digits = Int where 1 <= it <= 4
type Room = Int where 1 <= it <= 9

// In the model, a cell is a run of digits, and a template prints some of the cells in one line.
data Row { column: Column, long: Digits, short: Digits }
data Layout { shows: [Bool; 3], room: Room }

fn Layout.holds(self, cells: [Digits]) -> Bool {
  [0, 1, 2].sum(at => if @shows[at] { cells[at] } else { 0 }) <= @room
}

fn digits(count: Int) -> Text { "7".repeat(count) }

fn modeled(given: [Digits], layouts: [Layout], rows: [Row]) -> Outcome {
  for at, layout in layouts {
    if layout.holds(given) { return :as_given(at) }
  }

  var cells = copy given
  for row in rows {
    if cells[row.column] == row.long { cells[row.column] = row.short }
    for at, layout in layouts {
      if not layout.holds(cells) { continue }
      for column in 0..3 {
        var tried = copy cells
        tried[column] = given[column]
        if layout.holds(tried) { cells = tried }
      }

      return :shortened(at, product_of(cells.map(count => digits(count))))
    }
  }

  :refused
}

test "every product is placed as a model that counts digits places it" (
  layouts: [Layout; 2],
  rows: [Row; 8],
) {
  forms = layouts.map(layout => {
    shown = [0, 1, 2].filter(at => layout.shows[at])
    form_of(shown.map(at => [`{a}`, `{b}`, `{c}`][at]).join(""), layout.room)
  })

  word_list = rows.map(row => word(row.column, digits(row.long), digits(row.short)))
  for code in 0..64 {
    given: List<Digits> = [code / 16 + 1, code / 4 % 4 + 1, code % 4 + 1]
    expect choose(product_of(given.map(count => digits(count))), forms, word_list)
      == modeled(given, layouts, rows)
  }
}

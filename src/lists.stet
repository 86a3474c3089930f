// Saves a plan's lists in a new folder.

import csv
import file_trees
import io
import system
import ./plan { Placement }

pub data FolderExists {}
pub data Unwritable { why: Text }

// The folder appears with all of its lists or not at all, since a list that's missing would look
// like one with no products. `omitted` has the positions of the columns that only refused.csv gets.
pub fn save(
  folder: Path,
  placements: [Placement],
  columns: [Text],
  omitted: [Size],
  form_count: Size,
) {
  claim before file_trees.save_tree_with(to, _, _) { to == folder }
  claim if succeeds { file_trees.save_tree_with returned _ }

  // Each list is saved under its own template's number, and the refused one keeps every column.
  claim before add_list(_, name, form_at, listed, header, left_out) {
    name == (if form_at is some(at) { "{at + 1}.csv" } else { "refused.csv" })
      and listed == placements
      and header == columns
      and if form_at is none { left_out.is_empty() } else { left_out == omitted }
  }

  // The save refuses a name that's taken too, but it calls one such as "." invalid.
  is_taken = io.exists(folder) catch e { fail Unwritable { why: "{e.reason}" } }
  if is_taken { fail FolderExists {} }

  options = system.TreeOptions {
    max_total_bytes: Size.largest(),
    max_entries: Size.largest(),
    mode: 0o666,
  }

  file_trees.save_tree_with(folder, options, tree => {
    claim if succeeds {
      add_list(form_at: none) returned _
        and every at in 0..form_count { add_list(form_at: at) returned _ }
    }

    for at in 0..form_count {
      add_list(edit tree, "{at + 1}.csv", at, placements, columns, omitted)
    }

    add_list(edit tree, "refused.csv", none, placements, columns, omitted: [])
  }) catch e {
    if e.code == "exists" { fail FolderExists {} }
    fail Unwritable { why: "{e}" }
  }
}

fn add_list(
  edit tree: file_trees.TreeWriter,
  name: Str,
  form_at: Size?,
  placements: [Placement],
  columns: [Text],
  omitted: [Size],
) {
  claim if succeeds {
    (file_trees.TreeWriter.add_file(name: name) returned _)
      == any placement in placements { placement.form_at() == form_at }
  }

  claim before file_trees.TreeWriter.add_file(_, _, _, _) {
    text_of_list(form_at, placements, columns, omitted) returned _
  }

  if not placements.any(placement => placement.form_at() == form_at) { return }
  text = text_of_list(form_at, placements, columns, omitted)
  tree.add_file(name, add => add(text))
}

// The header and the products lose the same positions, so each cell stays under its column's name.
spec fn kept_cells(row: [Text], omitted: [Size]) -> [Text] {
  claim if omitted.is_empty() { result == row }

  range_list(0, row.size).filter(column => not omitted.has(column)).map(column => row[column])
}

fn without(row: [Text], omitted: [Size]) -> List<Text> {
  claim result == kept_cells(row, omitted)

  var kept = List<Text>()
  for column, cell in row {
    if not omitted.has(column) { kept.push(cell) }
  }

  kept
}

// With no template, it's the list of refused products.
spec fn rows_of_list(
  form_at: Size?,
  placements: [Placement],
  columns: [Text],
  omitted: [Size],
) -> [List<Text>] {
  [kept_cells(columns, omitted)]
    + placements
      .filter(placement => placement.form_at() == form_at)
      .map(placement => kept_cells(placement.listed().cells, omitted))
}

// A row with no cells can't be written, but no product list has one.
spec fn reads_back_as(text: [u8], rows: [List<Text>]) -> Bool {
  if csv.has_valid_row_sizes(rows) {
    csv.has_same_cells(rows, csv.table_of(csv.without_bom(text, true), ','))
  }
}

fn text_of_list(form_at: Size?, placements: [Placement], columns: [Text], omitted: [Size]) -> Text {
  claim reads_back_as(result, rows_of_list(form_at, placements, columns, omitted))

  spec rows = rows_of_list(form_at, placements, columns, omitted)
  spec is_valid = csv.has_valid_row_sizes(rows)
  var out = csv.Writer.for_programs(',', line_ending: :lf)
  out.write_row(without(columns, omitted))
  prove if is_valid {
    csv.is_written_table(out.pending_text(), rows[..1], ',', false)
  } by {
    csv.written_table_grows(out.pending_text(), "", rows, 0, out)
  }

  spec var done = 1
  for at, placement in placements {
    invariant done == rows_of_list(form_at, placements[..at], columns, omitted).size
    invariant 0 < done <= rows.size

    // The text so far holds the first `done` rows.
    invariant if is_valid {
      csv.is_written_table(out.pending_text(), rows[..done], ',', false)
    }

    if placement.form_at() == form_at {
      spec before = out.pending_text()
      cells = placement.listed().cells

      // Copying rows that lose nothing would slow a long run by a fifth.
      if omitted.is_empty() { out.write_row(cells) } else { out.write_row(without(cells, omitted)) }
      prove done < rows.size and rows[done] == kept_cells(cells, omitted)
      prove if is_valid {
        csv.is_written_table(out.pending_text(), rows[..done + 1], ',', false)
      } by {
        csv.written_table_grows(out.pending_text(), before, rows, done, out)
      }

      spec done += 1
    }
  }

  prove reads_back_as(out.pending_text(), rows) by {
    if is_valid {
      csv.written_table_reads_back(out.pending_text(), rows, ',', false)
    }
  }

  out.take_text()
}

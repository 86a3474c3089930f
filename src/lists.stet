// Saves a plan's lists in a new folder.

import csv
import file_trees
import io
import system
import ./plan { Placement }

// What the lists are made from. `omitted` has the positions of the columns that only refused.csv
// gets.
pub data Lists { placements: [Placement], columns: [Text], omitted: [Size], form_count: Size }

type ListId = numbered(form_at: Size) | refused

pub data FolderExists {}
pub data Unwritable { why: Text }

// The folder appears with all of its lists or not at all, since a list that's missing would look
// like one with no products.
pub fn Lists.save(self, folder: Path) {
  claim before file_trees.save_tree_with(to, _, _) { to == folder }
  claim if succeeds { file_trees.save_tree_with returned _ }
  claim before Lists.add_list(lists, _, _) { lists == self }

  // The save refuses a name that's taken too, but it calls one such as "." invalid.
  is_taken = io.exists(folder) catch e { fail Unwritable { why: "{e.reason}" } }
  if is_taken { fail FolderExists {} }

  options = system.TreeOptions {
    max_total_bytes: Size.largest(),
    max_entries: Size.largest(),
    mode: 0o666,
  }

  file_trees.save_tree_with(folder, options, tree => {
    claim if succeeds {
      Lists.add_list(list: ListId.refused) returned _
        and every at in 0..@form_count { Lists.add_list(list: ListId.numbered(at)) returned _ }
    }

    for at in 0..@form_count { @add_list(edit tree, :numbered(at)) }
    @add_list(edit tree, :refused)
  }) catch e {
    if e.code == "exists" { fail FolderExists {} }
    fail Unwritable { why: "{e}" }
  }
}

fn Lists.add_list(self, edit tree: file_trees.TreeWriter, list: ListId) {
  // A list is saved just if it has a product, and under its own template's number.
  spec name = if list is :numbered(at) { "{at + 1}.csv" } else { "refused.csv" }
  claim if succeeds {
    (file_trees.TreeWriter.add_file(name: name) returned _)
      == any placement in @placements { belongs_in(placement, list) }
  }

  claim before file_trees.TreeWriter.add_file(_, _, _, _) { Lists.text_of(self, list) returned _ }

  if not @placements.any(placement => list_of(placement) == list) { return }
  text = @text_of(list)
  tree.add_file(list.file_name(), add => add(text))
}

fn ListId.file_name(self) -> Text {
  match self {
    :numbered(form_at) => "{form_at + 1}.csv"
    :refused => "refused.csv"
  }
}

spec fn belongs_in(placement: Placement, list: ListId) -> Bool {
  match list {
    :numbered(form_at) => placement.form_at() == form_at
    :refused => placement.form_at() is none
  }
}

fn list_of(placement: Placement) -> ListId {
  if placement.form_at() is some(form_at) { :numbered(form_at) } else { :refused }
}

// The header and the products lose the same positions, so each cell stays under its column's name.
spec fn kept_cells(row: [Text], omitted: [Size]) -> [Text] {
  claim if omitted.is_empty() { result == row }

  range_list(0, row.size).filter(column => not omitted.has(column)).map(column => row[column])
}

fn without(row: [Text], omitted: [Size]) -> List<Text> {
  claim result == kept_cells(row, omitted)

  var kept = List<Text>()
  for column, cell in row {
    if not omitted.has(column) { kept.push(cell) }
  }

  kept
}

// The refused list keeps every column.
spec fn Lists.cells_in(self, list: ListId, row: [Text]) -> [Text] {
  if list is :refused { row } else { kept_cells(row, @omitted) }
}

spec fn Lists.rows_of(self, list: ListId) -> [List<Text>] {
  [@cells_in(list, @columns)] + @placements
    .filter(placement => belongs_in(placement, list))
    .map(placement => @cells_in(list, placement.listed().cells))
}

// A row with no cells can't be written, but no product list has one.
spec fn reads_back_as(text: [u8], rows: [List<Text>]) -> Bool {
  if csv.has_valid_row_sizes(rows) {
    csv.has_same_cells(rows, csv.table_of(csv.without_bom(text, true), ','))
  }
}

fn Lists.text_of(self, list: ListId) -> Text {
  claim reads_back_as(result, @rows_of(list))

  spec rows = @rows_of(list)
  spec is_valid = csv.has_valid_row_sizes(rows)
  omitted: [Size] = if list is :refused { [] } else { @omitted }
  var out = csv.Writer.for_programs(',', line_ending: :lf)
  out.write_row(without(@columns, omitted))
  prove if is_valid {
    csv.is_written_table(out.pending_text(), rows[..1], ',', false)
  } by {
    csv.written_table_grows(out.pending_text(), "", rows, 0, out)
  }

  spec var done = 1
  for at, placement in @placements {
    invariant done == 1 + @placements[..at].filter(each => belongs_in(each, list)).size
    invariant 0 < done <= rows.size

    // The text so far holds the first `done` rows.
    invariant if is_valid {
      csv.is_written_table(out.pending_text(), rows[..done], ',', false)
    }

    if list_of(placement) == list {
      spec before = out.pending_text()
      cells = placement.listed().cells

      // Copying rows that lose nothing would slow a long run by a fifth.
      if omitted.is_empty() { out.write_row(cells) } else { out.write_row(without(cells, omitted)) }
      prove done < rows.size and rows[done] == @cells_in(list, cells)
      prove if is_valid {
        csv.is_written_table(out.pending_text(), rows[..done + 1], ',', false)
      } by {
        csv.written_table_grows(out.pending_text(), before, rows, done, out)
      }

      spec done += 1
    }
  }

  prove reads_back_as(out.pending_text(), rows) by {
    if is_valid {
      csv.written_table_reads_back(out.pending_text(), rows, ',', false)
    }
  }

  out.take_text()
}

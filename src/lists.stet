// Saves a plan's lists in a new folder.

import csv
import file_trees
import io
import system
import ./plan { Placement }

pub data FolderExists {}
pub data Unwritable { why: Text }

// The folder appears with all of its lists or not at all, since a list that's missing would look
// like one with no products.
pub fn save(folder: Path, placements: [Placement], columns: [Text], template_count: Size) {
  // The save refuses a name that's taken too, but it calls one such as "." invalid.
  is_taken = io.exists(folder) catch e { fail Unwritable { why: "{e.reason}" } }
  if is_taken { fail FolderExists {} }

  options = system.TreeOptions {
    max_total_bytes: Size.largest(),
    max_entries: Size.largest(),
    mode: 0o666,
  }

  file_trees.save_tree_with(folder, options, tree => {
    for at in 0..template_count { add_list(edit tree, "{at + 1}.csv", at, placements, columns) }
    add_list(edit tree, "refused.csv", none, placements, columns)
  }) catch e {
    if e.code == "exists" { fail FolderExists {} }
    fail Unwritable { why: "{e}" }
  }
}

fn add_list(
  edit tree: file_trees.TreeWriter,
  name: Str,
  template: Size?,
  placements: [Placement],
  columns: [Text],
) {
  if not placements.any(placement => placement.template() == template) { return }
  text = text_of_list(template, placements, columns)
  tree.add_file(name, add => add(text))
}

// With no template, it's the list of refused products.
fn text_of_list(template: Size?, placements: [Placement], columns: [Text]) -> Text {
  var out = csv.Writer.for_programs(',', line_ending: :lf)
  out.write_row(columns)
  for placement in placements {
    if placement.template() == template { out.write_row(placement.listed().cells) }
  }

  out.take_text()
}

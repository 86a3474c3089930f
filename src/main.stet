// labels check PRODUCTS TEMPLATE...
// labels preview PRODUCTS TEMPLATE... [--only PRODUCT]
// labels compare TEMPLATE...
// labels plan PRODUCTS TEMPLATE... [--shorten WORDS] [--out FOLDER] [--omit COLUMN]...
//
// Reads the command line, runs its command, and sees that none of the output is lost.
import cli
import file_trees
import system { Stdout }
import ./check_command { run_labels }
import ./compare_command { run_compare }
import ./exit { Stopped }
import ./plan_command { Planning, run_plan }

// Files are only ever written into a new folder, which doesn't take the place of anything.
claim never uses files except [
  files.read,
  file_trees.save_tree_with,
  file_trees.TreeWriter.add_file,
]

claim before file_trees.save_tree_with(_, options, _) { not options.replace_target }

// Checks shelf label templates.
type Command =
  | check(products: cli.File, templates: Files)  // name the products that won't print cleanly
  | preview(products: cli.File, templates: Files, Selection)  // draw each label as text
  | compare(templates: Files)  // compare every box with the old reader's
  | plan(products: cli.File, templates: Files, Planning)  // split the products among templates

type Files = List<cli.File> where it.size > 0

data Selection {
  only: Text?,  // just the product whose first cell is this
}

Command is cli.Cli
Selection is cli.Cli { only as "--only PRODUCT" }

fn run(command: Command) -> u8 {
  claim if succeeds {
    match command {
      :check(list, files) => run_labels(list, files, none, false) returned result
      :preview(list, files, selection) =>
        run_labels(list, files, selection.only, true) returned result
      :compare(files) => run_compare(files) returned result
      :plan(list, files, planning) => run_plan(list, files, planning) returned result
    }
  }

  // It returns a code only after the last line has been written out.
  claim if succeeds { Stdout.flush returned :done }
  claim before Console.print(_) { Stdout.flush never called }

  exit_code = match command {
    :check(list, files) => run_labels(list, files, none, is_preview: false)
    :preview(list, files, selection) => run_labels(list, files, selection.only, is_preview: true)
    :compare(files) => run_compare(files)
    :plan(list, files, planning) => run_plan(list, files, planning)
  }

  flush_output()
  exit_code
}

// Without this, a list of refusals that was cut short would exit with 1, just like a whole one.
fn flush_output() {
  if Stdout.flush() is :failed(_) {
    fail Stopped { exit_code: exit.output_lost, message: "the output is incomplete" }
  }
}

fn main() -> u8 {
  // Once the command line is understood, only a whole run exits with 0 or 1.
  claim result >= 2
    or cli.read<Command> failed _
    or any cli.read<Command>(_, _, _, _, _) returned command { run(command) returned result }

  claim every run(_) returned code { result == code }

  // Whatever was asked for, it exits with 0 or 1 only after the last line has been written out.
  claim result >= 2 or Stdout.flush returned :done
  claim before Console.print(_) { Stdout.flush never called }

  // The claims above are about what main returns, so nothing may end the program another way.
  claim Exit.quit never called

  command = cli.read<Command>("labels", reject_repeats: true, prints_help: false) catch e {
    exit_code = cli.report(e)
    flush_output() catch lost { return lost.report() }
    return exit_code
  }

  run(command) catch e { e.report() }
}

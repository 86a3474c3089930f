// labels check PRODUCTS TEMPLATE...
// labels preview PRODUCTS TEMPLATE... [--only PRODUCT]
// labels compare TEMPLATE...
// labels plan PRODUCTS TEMPLATE... [--shorten WORDS] [--out FOLDER] [--omit COLUMN]...
//
// Reads the files that the command line names, prints the answers and chooses the exit code.
import cli
import file_trees
import io
import system { Stdout }
import ./compare
import ./exit { Stopped, bad_file }
import ./form { Form }
import ./lists
import ./load { load_form, load_products, load_words, read_file }
import ./omit
import ./plan { Placement }
import ./preview
import ./products { Product, ProductList }
import ./report { was_named, was_warned_of }
import ./verdict { has_bad_barcode, is_all_clean, is_clean }
import ./words { Word }

// Files are only ever written into a new folder, which doesn't take the place of anything.
claim never uses files except [
  files.read,
  file_trees.save_tree_with,
  file_trees.TreeWriter.add_file,
]

claim before file_trees.save_tree_with(_, options, _) { not options.replace_target }

// Checks shelf label templates.
type Command =
  | check(products: cli.File, templates: Templates)  // name the products that won't print cleanly
  | preview(products: cli.File, templates: Templates, Selection)  // draw each label as text
  | compare(templates: Templates)  // compare every box with the old reader's
  | plan(products: cli.File, templates: Templates, Planning)  // split the products among templates

type Templates = List<cli.File> where it.size > 0

data Selection {
  only: Text?,  // just the product whose first cell is this
}

data Planning {
  shorten: cli.File?,  // a CSV of column,long,short, for products that fit no template
  out: cli.File?,      // a new folder, for each template's list and the list of refused products
  omit: List<Text>,    // a column to leave out of the numbered lists
}

Command is cli.Cli
Selection is cli.Cli { only as "--only PRODUCT" }

Planning is cli.Cli {
  shorten as "--shorten WORDS", out as "--out FOLDER", omit as "--omit COLUMN"
}

// Every file is read before anything is printed, so a bad one can't leave half a report.
fn run_labels(products_file: cli.File, templates: [cli.File], only: Text?, is_preview: Bool) -> u8 {
  claim if succeeds { last report_products returned code and code == result }

  // What's judged is what was loaded, less only the products that --only leaves out.
  claim before report_products(judged, _, _, _) {
    any load_products(file) returned list {
      file == products_file
        and judged
          == if only is some(name) {
            list.products.filter(product => product.cells.first() == name)
          } else {
            list.products
          }
    }
  }

  claim before report_products(_, forms, files, _) {
    files == templates and forms.size == templates.size and any load_products(_) returned list {
      every at, form in forms { load_form(templates[at], list.columns) returned form }
    }
  }

  // No verdict is given unless there's a product to judge, and a field on every template.
  claim before report_products(judged, forms, _, _) {
    not judged.is_empty() and every form in forms { not form.slots.is_empty() }
  }

  var list = load_products(products_file)
  forms = templates.map(file => load_form(file, list.columns))
  if only is some(name) {
    list.products.retain(product => product.name() == name)
    if list.products.is_empty() {
      fail bad_file(products_file, "no product is named \"{name}\"")
    }
  }

  report_products(list.products, forms, templates, is_preview)
}

fn report_products(
  products: [Product],
  forms: [Form],
  templates: [cli.File],
  is_preview: Bool,
) -> u8 {
  require forms.size == templates.size
  claim result == if every product in products { is_all_clean(forms, product) } { 0 } else { 1 }
  claim every product in products {
    every at, form in forms { is_clean(form, product) or was_named(product, templates[at]) }
  }

  claim before report.summary(refused, checked) {
    checked == products.size
      and refused == products.count(product => not is_all_clean(forms, product))
  }

  var refused_count = 0
  for product in products {
    if report.print_verdicts(product, forms, templates, is_preview) { refused_count += 1 }
  }

  if is_preview { report.print(preview.legend) }
  report.print(report.summary(refused_count, products.size))
  if refused_count == 0 { exit.all_clean } else { exit.label_refused }
}

// The lists are saved before anything is printed, so a run that can't save them has no report.
fn run_plan(products_file: cli.File, templates: [cli.File], planning: Planning) -> u8 {
  claim if succeeds { last report_plan returned code and code == result }

  // What's planned is what was loaded: at least one product, and a field on every template.
  claim before plan.place_all(products, forms, _) {
    not products.is_empty()
      and every form in forms { not form.slots.is_empty() }
      and forms.size == templates.size
      and any load_products(file) returned list {
        file == products_file
          and products == list.products
          and every at, form in forms { load_form(templates[at], list.columns) returned form }
      }
  }

  // That plan is the one that's saved, and the one that's reported.
  claim before lists.save(folder, placements, columns, _, template_count) {
    planning.out is some(out)
      and folder == out.path()
      and template_count == templates.size
      and plan.place_all returned placements
      and any load_products(_) returned list { columns == list.columns }
  }

  // The lists lose just the columns that were named, and none that they need in order to print.
  claim before lists.save(_, placements, columns, omitted, _) {
    omit.are_positions_of(omitted, planning.omit, columns)
      and any plan.place_all(_, forms, _) returned planned {
        planned == placements and omit.keeps_what_prints(omitted, forms, placements)
      }
  }

  // No second column of the same name can carry the costs out.
  claim before lists.save(_, _, columns, omitted, _) {
    every column, name in columns { omitted.has(column) == planning.omit.has(name) }
  }

  // A name that's wrong stops the run, even if nothing is to be saved.
  claim if succeeds {
    any load_products(_) returned list {
      omit.columns_named(planning.omit, list.columns) returned _
    }
  }

  claim before report_plan(placements, _, forms, files) {
    files == templates and plan.place_all(_, forms, _) returned placements
  }

  // Nothing is printed unless every file was good, and the lists that were asked for are saved.
  claim if fails { Console.print never called }
  claim before Console.print(_) { planning.out is none or lists.save returned _ }

  list = load_products(products_file)
  forms = templates.map(file => load_form(file, list.columns))
  word_list: List<Word> = if planning.shorten is some(file) {
    load_words(file, list.columns, forms)
  } else {
    []
  }

  omitted = omit.columns_named(planning.omit, list.columns) catch e {
    fail bad_omit(e.description())
  }

  placements = plan.place_all(list.products, forms, word_list)
  if omit.first_needed(omitted, forms, placements) is some(needed) {
    fail bad_omit(needed.description(list.columns, templates))
  }

  if planning.out is some(folder) {
    save_lists(folder, placements, list.columns, omitted, forms.size)
  }

  report_plan(placements, list.columns, forms, templates)
}

fn bad_omit(why: Str) -> Stopped {
  Stopped { exit_code: exit.bad_input, message: "--omit: {why}" }
}

fn save_lists(
  folder: cli.File,
  placements: [Placement],
  columns: [Text],
  omitted: [Size],
  template_count: Size,
) {
  lists.save(folder.path(), placements, columns, omitted, template_count) catch e {
    fail match e {
      lists.FolderExists(_) => bad_file(folder, "it already exists")
      lists.Unwritable(unwritable) => Stopped {
        exit_code: exit.output_lost,
        message: "{folder}: the lists can't be written: {unwritable.why}",
      }
    }
  }
}

fn report_plan(
  placements: [Placement],
  columns: [Text],
  forms: [Form],
  templates: [cli.File],
) -> u8 {
  require forms.size == templates.size
  claim result == if any placement in placements { placement.outcome is :refused } { 1 } else { 0 }
  claim every placement in placements {
    if placement.outcome is :refused {
      every at, form in forms {
        is_clean(form, placement.given) or was_named(placement.given, templates[at])
      }
    }
  }

  // No product is shortened without a word about it.
  claim every placement in placements {
    if placement.outcome is :shortened(at, product) {
      at < templates.size
        and report.print_shortened(placement.given, product, columns, templates[at]) called
    }
  }

  // No product is moved past a barcode that can't hold its content without being named.
  claim every placement in placements {
    if placement.template() is some(chosen) {
      every at, form in forms {
        if at < chosen and has_bad_barcode(form, placement.given) {
          was_warned_of(placement.given, templates[at])
        }
      }
    }
  }

  for placement in placements {
    if placement.template() is some(chosen) {
      report.print_bad_barcodes(placement.given, chosen, forms, templates)
    }

    match placement.outcome {
      :as_given(_) => {}
      :shortened(at, product) =>
        report.print_shortened(placement.given, product, columns, templates[at])
      :refused => _ = report.print_verdicts(placement.given, forms, templates, is_preview: false)
    }
  }

  for at, template in templates {
    count = placements.count(placement => placement.template() == at)
    report.print(report.list_total(at, template, count))
  }

  shortened_count = placements.count(placement => placement.outcome is :shortened(_, _))
  refused_count = placements.count(placement => placement.outcome is :refused)
  report.print(report.plan_summary(shortened_count, refused_count, placements.size))
  if refused_count == 0 { exit.all_clean } else { exit.label_refused }
}

fn run_compare(templates: [cli.File]) -> u8 {
  // A disagreement is never hidden by another outcome, and 0 means that no file was passed over.
  claim (result == 3) == any compare.both_readers(_) returned both { both.by_new != both.by_old }
  claim result != 0 or compare.both_readers.calls.size == templates.size

  // It's 0 just if every template was read, and both readers made the same boxes of it.
  claim (result == 0)
    == (read_file never failed and every compare.both_readers(_) returned both {
      both.by_new is :accepted(_) and both.by_old == both.by_new
    })

  // A bad file doesn't keep a later one from being compared.
  claim every file in templates { read_file(file) called }
  claim after read_file(_) returned source { compare.both_readers(source) called }

  var exit_code = exit.all_clean
  for file in templates {
    source = read_file(file) catch e {
      exit_code = max(exit_code, e.report())
      continue
    }

    comparison = compare.both_readers(source)
    report.print("{file}")
    for line in comparison.report() { report.print("  {line}") }
    if comparison.by_new is :refused(_) { exit_code = max(exit_code, exit.bad_input) }
    if not comparison.is_same() { exit_code = exit.readers_disagree }
  }

  exit_code
}

fn run(command: Command) -> u8 {
  claim if succeeds {
    match command {
      :check(list, templates) => run_labels(list, templates, none, false) returned result
      :preview(list, templates, selection) =>
        run_labels(list, templates, selection.only, true) returned result
      :compare(templates) => run_compare(templates) returned result
      :plan(list, templates, planning) => run_plan(list, templates, planning) returned result
    }
  }

  // It returns a code only after the last line has been written out.
  claim if succeeds { Stdout.flush returned :done }
  claim before Console.print(_) { Stdout.flush never called }

  exit_code = match command {
    :check(products, templates) => run_labels(products, templates, none, is_preview: false)
    :preview(products, templates, selection) =>
      run_labels(products, templates, selection.only, is_preview: true)
    :compare(templates) => run_compare(templates)
    :plan(products, templates, planning) => run_plan(products, templates, planning)
  }

  flush_output()
  exit_code
}

// Without this, a list of refusals that was cut short would exit with 1, just like a whole one.
fn flush_output() {
  if Stdout.flush() is :failed(_) {
    fail Stopped { exit_code: exit.output_lost, message: "the output is incomplete" }
  }
}

fn main() -> u8 {
  // Once the command line is understood, only a whole run exits with 0 or 1.
  claim result >= 2
    or cli.read<Command> failed _
    or any cli.read<Command>(_, _, _, _, _) returned command { run(command) returned result }

  claim every run(_) returned code { result == code }

  // Whatever was asked for, it exits with 0 or 1 only after the last line has been written out.
  claim result >= 2 or Stdout.flush returned :done
  claim before Console.print(_) { Stdout.flush never called }

  // The claims above are about what main returns, so nothing may end the program another way.
  claim Exit.quit never called

  command = cli.read<Command>("labels", reject_repeats: true, prints_help: false) catch e {
    exit_code = cli.report(e)
    flush_output() catch lost { return lost.report() }
    return exit_code
  }

  run(command) catch e { e.report() }
}

// labels check PRODUCTS TEMPLATE...
// labels compare TEMPLATE...
//
// Reads the files that the command line names, prints the answers and chooses the exit code.
import cli
import io
import printf
import system
import ./compare { Disagreement }
import ./faults
import ./form { Form }
import ./label { Label }
import ./products { ProductList }
import ./report
import ./template { Mistake }

// Checks shelf label templates.
type Command =
  | check(products: cli.File, templates: Templates)  // name the products that won't print cleanly
  | compare(templates: Templates)                    // compare every box with the old reader's

type Templates = List<cli.File> where it.size > 0

Command is cli.Cli

// If a run has several outcomes, the highest code wins.
const all_clean: u8 = 0
const label_refused: u8 = 1
const bad_input: u8 = 2
const readers_disagree: u8 = 3

type Stopped { exit_code: u8, message: Text }

// Templates and product lists are other people's text, which mustn't control the terminal.
fn print(line: Str) { Console.print(printf.replace_control_chars(line)) }

fn read_file(file: cli.File) -> List<u8> {
  io.read(file.path()) catch e {
    fail Stopped { exit_code: bad_input, message: "{e.unquoted()}" }
  }
}

fn bad_file(file: cli.File, why: Str) -> Stopped {
  Stopped { exit_code: bad_input, message: "{file}: {why}" }
}

fn load_products(file: cli.File) -> ProductList {
  bytes = read_file(file)
  text = bytes.utf8() else fail bad_file(file, "it isn't UTF-8")
  products.parse(text) catch e { fail bad_file(file, "{e}") }
}

fn load_form(file: cli.File, columns: [Text]) -> Form {
  source = read_file(file)
  template = compare.agreed_template(source) catch e {
    fail match e {
      Mistake(mistake) => bad_file(file, mistake.description())
      Disagreement(_) => Stopped {
        exit_code: readers_disagree,
        message: "{file}: the new and old readers disagree, and `labels compare` shows where",
      }
    }
  }

  Form(template, columns) catch e { fail bad_file(file, e.description()) }
}

// Every file is read before anything is printed, so a bad one can't leave half a report.
fn run_check(products_file: cli.File, templates: [cli.File]) -> u8 {
  list = load_products(products_file)
  forms = templates.map(file => load_form(file, list.columns))
  var refused_count = 0
  for product in list.products {
    var is_refused = false
    for at, form in forms {
      label = Label(form, product)
      found = faults.find(label)
      if found.is_empty() { continue }
      is_refused = true
      print("{product.title()} on {templates[at]}: REFUSED")
      for fault in found { print("  {report.describe(fault, label)}") }
    }

    if is_refused { refused_count += 1 }
  }

  print(report.summary(refused_count, list.products.size))
  if refused_count == 0 { all_clean } else { label_refused }
}

fn run_compare(templates: [cli.File]) -> u8 {
  var exit_code = all_clean
  for file in templates {
    comparison = compare.both_readers(read_file(file))
    print("{file}")
    for line in comparison.report() { print("  {line}") }
    if comparison.by_new is :refused(_) { exit_code = max(exit_code, bad_input) }
    if not comparison.is_same() { exit_code = readers_disagree }
  }

  exit_code
}

fn run(command: Command) -> u8 {
  match command {
    :check(products, templates) => run_check(products, templates)
    :compare(templates) => run_compare(templates)
  }
}

fn main() -> u8 {
  command = cli.read<Command>("labels") catch e { return cli.report(e) }
  run(command) catch e {
    io.report(e.exit_code, "labels: {system.unquoted_line(e.message)}")
  }
}

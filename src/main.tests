// `labels` runs the real main, and the real C module, on a fake disk. The tests here are about the
// command line. Each command's own are in its *_command.tests, and those of bad files in
// load.tests.
import io
import ./old_module { OldModule }
import ./reader

with main

// Runs a command line, and forgets what earlier runs printed. The line is split at its spaces, so
// write ␣ for one that's inside an argument.
pub fn labels(line: Str) -> u8 {
  Stdout.out.clear()
  Log.lines.clear()
  Env.arguments = line.split(' ').map(word => word.replace("␣", " "))
  main()
}

// Makes the old reader turn the next template's first box.
pub fn turn_old_box() {
  var turned = reader.read(shelf)
  turned.boxes[0].rotation = :south
  OldModule.read.answer_next(turned)
}

// The help is made from comments in the code, so a careless edit to one of those would change it.
test "--help describes each command and each option" {
  expect labels("--help") == 0 and Stdout.out == """
    usage: labels COMMAND
    Checks shelf label templates.
      check PRODUCTS TEMPLATES...    name the products that won't print cleanly
      preview PRODUCTS TEMPLATES...  draw each label as text
      compare TEMPLATES...           compare every box with the old reader's
      plan PRODUCTS TEMPLATES...     split the products among templates
      -h, --help

    """

  expect labels("preview --help") == 0 and Stdout.out == """
    usage: labels preview [options] PRODUCTS TEMPLATES...
    draw each label as text
      --only PRODUCT  just the product whose first cell is this
      -h, --help

    """

  expect labels("plan --help") == 0 and Stdout.out == """
    usage: labels plan [options] PRODUCTS TEMPLATES...
    split the products among templates
      --shorten WORDS  a CSV of column,long,short, for products that fit no template
      --out FOLDER     a new folder, for each template's list and the list of refused products
      --omit COLUMN    a column to leave out of the numbered lists (can be repeated)
      -h, --help

    """
}

test "lost output exits with 4, whatever the verdict was" {
  command = each(
    "check list shelf",
    "preview list shelf --only A1",
    "compare shelf",
    "plan list shelf",
    "--help",
  )

  Stdout.lost = true
  expect labels(command) == 4 and Log.lines == ["labels: the output is incomplete"]
}

test "a wrong command line exits with 2, and not as if labels had passed" {
  expect labels("{each("check", "preview", "plan", "print")} list") == 2 and Stdout.out == ""
}

test "an option that takes one value can't be given twice, even with the same value" {
  Fs.files["w"] = "column,long,short\n".bytes
  Fs.files["x"] = "column,long,short\n".bytes
  (command, option, first, second) = each(
    ("preview list shelf", "--only", "B2", "A1"),
    ("plan list shelf", "--shorten", "w", "x"),
    ("plan list shelf --omit cost", "--out", "monday", "tuesday"),
  )

  Fs.files["list"] = "sku,name,cost\nA1,Tea,0.40\nB2,Extra strong breakfast tea,2.10\n".bytes
  names_before = io.list_names(".")
  again = "{option}{each(" ", "=")}{each(second, first)}"
  expect labels("{command} {option} {first} {again}") == 2
  expect Stdout.out == "" and io.list_names(".") == names_before
  expect Log.lines[0] == "labels: {option} was given twice (see --help)"
}

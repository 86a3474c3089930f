// Reads the files that the command line names. One that's wrong stops the run, and is named.

import cli
import csv
import io
import ./compare { Disagreement }
import ./exit { Stopped, bad_file }
import ./form { Form }
import ./old_module { OldModule }
import ./products { ProductList }
import ./reader
import ./sheet { Sheet }
import ./syntax
import ./template { Mistake }
import ./words { Word }

pub fn read_file(file: cli.File) -> List<u8> {
  io.read(file.path()) catch e {
    fail Stopped { exit_code: exit.bad_input, message: "{e.unquoted()}" }
  }
}

fn load_sheet(file: cli.File) -> Sheet {
  bytes = read_file(file)
  text = bytes.utf8() else fail bad_file(file, "it isn't UTF-8")
  sheet.parse(text) catch e {
    fail bad_file(file, match e {
      sheet.LineBreak(found) => found.description()
      csv.ParseError(mistake) => "{mistake}"
    })
  }
}

pub fn load_products(file: cli.File) -> ProductList {
  claim if succeeds {
    any io.read(path, _) returned bytes { path == file.path() and result.has_rows_of(bytes) }
  }

  list = ProductList(load_sheet(file))
  if list.products.is_empty() { fail bad_file(file, "it has no products") }
  list
}

pub fn load_words(file: cli.File, columns: [Text], forms: [Form]) -> List<Word> {
  loaded = load_sheet(file)
  words.from_sheet(loaded, columns, forms) catch e { fail bad_file(file, e.description()) }
}

pub fn load_form(file: cli.File, columns: [Text]) -> Form {
  // The form has exactly the boxes that both readers make of this file, and the file's dpi.
  claim if succeeds {
    any io.read(path, _) returned source {
      path == file.path()
        and any OldModule.read(asked) returned theirs {
          asked == source
            and reader.read(source) returned theirs
            and reader.read_dpi(source) returned result.dpi
            and result.is_made_from(theirs, columns)
        }
    }
  }

  // Its lines end where an editor shows that they do, so no comment can hide the next one.
  claim if succeeds {
    any io.read(path, _) returned source { path == file.path() and syntax.has_no_lone_cr(source) }
  }

  source = read_file(file)
  if syntax.has_byte_order_mark(source) {
    fail bad_file(file, "it begins with a byte order mark (save it as UTF-8 without one)")
  }

  if syntax.line_of_lone_cr(source) is some(line) {
    fail bad_file(
      file,
      "a CR isn't followed by an LF, on line {line} (a line has to end in LF or CRLF)",
    )
  }

  template = compare.agreed_template(source) catch e {
    fail match e {
      Mistake(mistake) => bad_file(file, mistake.description())
      Disagreement(_) => Stopped {
        exit_code: exit.readers_disagree,
        message: "{file}: the new and old readers disagree, and `labels compare` shows where",
      }
    }
  }

  if template.boxes.is_empty() { fail bad_file(file, "it has no fields") }
  dpi = reader.read_dpi(source) catch e { fail bad_file(file, e.description()) }
  Form(template, dpi, columns) catch e { fail bad_file(file, e.description()) }
}

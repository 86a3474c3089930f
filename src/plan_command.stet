// `labels plan`, which splits the products among the templates, saves the lists and reports.

import cli
import ./exit { Stopped, bad_file }
import ./form { Form }
import ./lists { Lists }
import ./load { load_form, load_products, load_words }
import ./omit
import ./plan { Placement }
import ./report { was_named, was_warned_of }
import ./verdict { has_bad_barcode, is_clean }
import ./words { Word }

pub data Planning {
  shorten: cli.File?,  // a CSV of column,long,short, for products that fit no template
  out: cli.File?,      // a new folder, for each template's list and the list of refused products
  omit: List<Text>,    // a column to leave out of the numbered lists
}

pub Planning is cli.Cli {
  shorten as "--shorten WORDS", out as "--out FOLDER", omit as "--omit COLUMN"
}

// The lists are saved before anything is printed, so a run that can't save them has no report.
pub fn run_plan(products_file: cli.File, template_files: [cli.File], planning: Planning) -> u8 {
  claim if succeeds { last report_plan returned code and code == result }

  // What's planned is what was loaded: at least one product, and a field on every template.
  claim before plan.place_all(products, forms, _) {
    not products.is_empty()
      and every form in forms { not form.slots.is_empty() }
      and forms.size == template_files.size
      and any load_products(file) returned list {
        file == products_file
          and products == list.products
          and every at, form in forms { load_form(template_files[at], list.columns) returned form }
      }
  }

  // That plan is the one that's saved, and the one that's reported.
  claim before Lists.save(saved, folder) {
    planning.out is some(out)
      and folder == out.path()
      and saved.form_count == template_files.size
      and plan.place_all returned saved.placements
      and any load_products(_) returned list { saved.columns == list.columns }
  }

  // The lists lose just the columns that were named, and none that they need in order to print.
  claim before Lists.save(saved, _) {
    omit.are_positions_of(saved.omitted, planning.omit, saved.columns)
      and any plan.place_all(_, forms, _) returned planned {
        planned == saved.placements and omit.keeps_what_prints(saved.omitted, forms, planned)
      }
  }

  // No second column of the same name can carry the costs out.
  claim before Lists.save(saved, _) {
    every column, name in saved.columns { saved.omitted.has(column) == planning.omit.has(name) }
  }

  // A name that's wrong stops the run, even if nothing is to be saved.
  claim if succeeds {
    any load_products(_) returned list {
      omit.columns_named(planning.omit, list.columns) returned _
    }
  }

  claim before report_plan(placements, _, forms, files) {
    files == template_files and plan.place_all(_, forms, _) returned placements
  }

  // Nothing is printed unless every file was good, and the lists that were asked for are saved.
  claim if fails { Console.print never called }
  claim before Console.print(_) { planning.out is none or Lists.save returned _ }

  list = load_products(products_file)
  forms = template_files.map(file => load_form(file, list.columns))
  word_list: List<Word> = if planning.shorten is some(file) {
    load_words(file, list.columns, forms)
  } else {
    []
  }

  omitted = omit.columns_named(planning.omit, list.columns) catch e {
    fail bad_omit(e.description())
  }

  placements = plan.place_all(list.products, forms, word_list)
  if omit.first_needed(omitted, forms, placements) is some(needed) {
    fail bad_omit(needed.description(list.columns, template_files))
  }

  if planning.out is some(folder) {
    save_lists(Lists { placements, columns: list.columns, omitted, form_count: forms.size }, folder)
  }

  report_plan(placements, list.columns, forms, template_files)
}

fn bad_omit(why: Str) -> Stopped {
  Stopped { exit_code: exit.bad_input, message: "--omit: {why}" }
}

fn save_lists(to_save: Lists, folder: cli.File) {
  to_save.save(folder.path()) catch e {
    fail match e {
      lists.FolderExists(_) => bad_file(folder, "it already exists")
      lists.Unwritable(unwritable) => Stopped {
        exit_code: exit.output_lost,
        message: "{folder}: the lists can't be written: {unwritable.why}",
      }
    }
  }
}

fn report_plan(
  placements: [Placement],
  columns: [Text],
  forms: [Form],
  template_files: [cli.File],
) -> u8 {
  require forms.size == template_files.size
  claim result == if any placement in placements { placement.outcome is :refused } { 1 } else { 0 }
  claim every placement in placements {
    if placement.outcome is :refused {
      every at, form in forms {
        is_clean(form, placement.given) or was_named(placement.given, template_files[at])
      }
    }
  }

  // No product is shortened without a word about it.
  claim every placement in placements {
    if placement.outcome is :shortened(at, product) {
      at < template_files.size
        and report.print_shortened(placement.given, product, columns, template_files[at]) called
    }
  }

  // No product is moved past a barcode that can't hold its content without being named.
  claim every placement in placements {
    if placement.form_at() is some(chosen) {
      every at, form in forms {
        if at < chosen and has_bad_barcode(form, placement.given) {
          was_warned_of(placement.given, template_files[at])
        }
      }
    }
  }

  for placement in placements {
    if placement.form_at() is some(chosen) {
      report.print_bad_barcodes(placement.given, chosen, forms, template_files)
    }

    match placement.outcome {
      :as_given(_) => {}
      :shortened(at, product) =>
        report.print_shortened(placement.given, product, columns, template_files[at])
      :refused =>
        _ = report.print_verdicts(placement.given, forms, template_files, is_preview: false)
    }
  }

  for at, template_file in template_files {
    count = placements.count(placement => placement.form_at() == at)
    report.print(report.list_total(at, template_file, count))
  }

  shortened_count = placements.count(placement => placement.outcome is :shortened(_, _))
  refused_count = placements.count(placement => placement.outcome is :refused)
  report.print(report.plan_summary(shortened_count, refused_count, placements.size))
  if refused_count == 0 { exit.all_clean } else { exit.label_refused }
}

// `labels check` and `labels preview`, which judge each product on each template.

import cli
import ./exit { bad_file }
import ./form { Form }
import ./load { load_form, load_products }
import ./preview
import ./products { Product }
import ./report { was_named }
import ./verdict { is_all_clean, is_clean }

// Every file is read before anything is printed, so a bad one can't leave half a report.
pub fn run_labels(
  products_file: cli.File,
  template_files: [cli.File],
  only: Text?,
  is_preview: Bool,
) -> u8 {
  claim if succeeds { last report_products returned code and code == result }

  // What's judged is what was loaded, less only the products that --only leaves out.
  claim before report_products(judged, _, _, _) {
    any load_products(file) returned list {
      file == products_file
        and judged
          == if only is some(name) {
            list.products.filter(product => product.cells.first() == name)
          } else {
            list.products
          }
    }
  }

  claim before report_products(_, forms, files, _) {
    files == template_files
      and forms.size == template_files.size
      and any load_products(_) returned list {
        every at, form in forms { load_form(template_files[at], list.columns) returned form }
      }
  }

  // No verdict is given unless there's a product to judge, and a field on every template.
  claim before report_products(judged, forms, _, _) {
    not judged.is_empty() and every form in forms { not form.slots.is_empty() }
  }

  var list = load_products(products_file)
  forms = template_files.map(file => load_form(file, list.columns))
  if only is some(name) {
    list.products.retain(product => product.name() == name)
    if list.products.is_empty() {
      fail bad_file(products_file, "no product is named \"{name}\"")
    }
  }

  report_products(list.products, forms, template_files, is_preview)
}

fn report_products(
  products: [Product],
  forms: [Form],
  template_files: [cli.File],
  is_preview: Bool,
) -> u8 {
  require forms.size == template_files.size
  claim result == if every product in products { is_all_clean(forms, product) } { 0 } else { 1 }
  claim every product in products {
    every at, form in forms {
      is_clean(form, product) or was_named(product, template_files[at])
    }
  }

  claim before report.summary(refused, checked) {
    checked == products.size
      and refused == products.count(product => not is_all_clean(forms, product))
  }

  var refused_count = 0
  for product in products {
    if report.print_verdicts(product, forms, template_files, is_preview) { refused_count += 1 }
  }

  if is_preview { report.print(preview.legend) }
  report.print(report.summary(refused_count, products.size))
  if refused_count == 0 { exit.all_clean } else { exit.label_refused }
}

// Chooses the template that each product is printed on, and shortens a product that fits none.

import ./form { Form }
import ./products { Product }
import ./verdict { Verdict }
import ./words { Word }

// A template is a position among the forms, which are in order of preference.
pub type Outcome = as_given(template: Size) | shortened(template: Size, Product) | refused

pub data Placement { given: Product, outcome: Outcome }

// This is none if the product is refused.
pub fn Placement.template(self) -> Size? {
  match @outcome {
    :as_given(template) | :shortened(template, _) => template
    :refused => none
  }
}

// The product as it goes in its list.
pub fn Placement.listed(self) -> read Product {
  if @outcome is :shortened(_, product) { product } else { @given }
}

pub fn place_all(products: [Product], forms: [Form], words: [Word]) -> List<Placement> {
  products.map(given => Placement { given, outcome: choose(given, forms, words) })
}

fn choose(given: Product, forms: [Form], words: [Word]) -> Outcome {
  if first_fit(given, forms) is some(template) { return :as_given(template) }

  var product = copy given
  for word in words {
    // If the row changes nothing, the product still fits no template.
    product.cells[word.column] = word.shorten(product.cells[word.column]) else continue
    if first_fit(product, forms) is some(template) {
      return :shortened(template, put_back(product, given, forms[template]))
    }
  }

  :refused
}

// Undoes each cell's shortening, from left to right, if the label is clean without it.
fn put_back(take product: Product, given: Product, form: Form) -> Product {
  for column, cell in given.cells {
    if product.cells[column] == cell { continue }
    short = replace(edit product.cells[column], cell)
    if not fits(product, form) { product.cells[column] = short }
  }

  product
}

fn first_fit(product: Product, forms: [Form]) -> Size? {
  forms.find_where(form => fits(product, form))
}

fn fits(product: Product, form: Form) -> Bool { Verdict(form, product).faults.is_empty() }

// Chooses the template that each product is printed on.

import ./form { Form }
import ./products { Product }
import ./verdict { Verdict }

// A template is a position among the forms, which are in order of preference.
pub type Outcome = as_given(template: Size) | refused

pub data Placement { given: Product, outcome: Outcome }

// This is none if the product is refused.
pub fn Placement.template(self) -> Size? {
  match @outcome {
    :as_given(template) => template
    :refused => none
  }
}

pub fn place_all(products: [Product], forms: [Form]) -> List<Placement> {
  products.map(given => Placement { given, outcome: choose(given, forms) })
}

fn choose(given: Product, forms: [Form]) -> Outcome {
  if first_fit(given, forms) is some(template) { return :as_given(template) }
  :refused
}

fn first_fit(product: Product, forms: [Form]) -> Size? {
  forms.find_where(form => fits(product, form))
}

fn fits(product: Product, form: Form) -> Bool { Verdict(form, product).faults.is_empty() }

// Chooses the template that each product is printed on, and shortens a product that fits none.

import ./form { Form }
import ./products { Product }
import ./verdict { Verdict, is_clean }
import ./words { Word, avoid_barcodes }

// `form_at` is a position among the forms. There's one form for each template, in order of
// preference.
pub type Outcome = as_given(form_at: Size) | shortened(form_at: Size, Product) | refused

pub data Placement { given: Product, outcome: Outcome }

// This is none if the product is refused.
pub fn Placement.form_at(self) -> Size? {
  match @outcome {
    :as_given(form_at) | :shortened(form_at, _) => form_at
    :refused => none
  }
}

// The product as it goes in its list.
pub fn Placement.listed(self) -> read Product {
  if @outcome is :shortened(_, product) { product } else { @given }
}

// It's clean on this template, and on none that's preferred.
pub spec fn is_first_fit(form_at: Size, product: Product, forms: [Form]) -> Bool {
  form_at < forms.size
    and is_clean(forms[form_at], product)
    and every earlier in 0..form_at { not is_clean(forms[earlier], product) }
}

pub spec fn fits_none(product: Product, forms: [Form]) -> Bool {
  every form in forms { not is_clean(form, product) }
}

// The two differ only in columns that have a word to shorten.
pub spec fn differs_only_by(product: Product, given: Product, words: [Word]) -> Bool {
  product.cells.size == given.cells.size and every column in 0..given.cells.size {
    product.cells[column] == given.cells[column] or any word in words { word.column == column }
  }
}

// It doesn't say which rows are applied, or that they're all tried before a product is refused.
pub spec fn Placement.is_sound(self, forms: [Form], words: [Word]) -> Bool {
  match @outcome {
    :as_given(form_at) => is_first_fit(form_at, @given, forms)
    :shortened(form_at, product) => fits_none(@given, forms)
      and form_at < forms.size
      and is_clean(forms[form_at], product)
      and differs_only_by(product, @given, words)
    :refused => fits_none(@given, forms)
  }
}

// What's scanned is what was given, whichever of the templates the product is printed on.
pub spec fn Placement.keeps_barcodes(self, forms: [Form]) -> Bool {
  every each in forms { each.has_same_barcodes(@listed(), @given) }
}

pub fn place_all(products: [Product], forms: [Form], words: [Word]) -> List<Placement> {
  proved require avoid_barcodes(words, forms)
  claim result.map(placement => placement.given) == products
  claim every placement in result { placement.is_sound(forms, words) }
  claim every placement in result { placement.keeps_barcodes(forms) } by {
    sound_keeps_barcodes(placement, forms, words)
  }

  // What goes in a template's list prints cleanly on it. Only a product that needs it is changed,
  // and only a refused one is on no template.
  claim every placement in result {
    match placement.form_at() {
      some(at) => at < forms.size
        and is_clean(forms[at], placement.listed())
        and (placement.listed() == placement.given or fits_none(placement.given, forms))
        and placement.outcome is not :refused
      none => placement.listed() == placement.given and placement.outcome is :refused
    }
  }

  products.map(given => Placement { given, outcome: choose(given, forms, words) })
}

proof fn sound_keeps_barcodes(placement: Placement, forms: [Form], words: [Word]) {
  require placement.is_sound(forms, words), avoid_barcodes(words, forms)
  claim placement.keeps_barcodes(forms)

  prove every each in forms { each.has_same_barcodes(placement.listed(), placement.given) } by {
    form.barcodes_need_only_their_columns(each, placement.listed(), placement.given)
  }
}

fn choose(given: Product, forms: [Form], words: [Word]) -> Outcome {
  claim Placement { given, outcome: result }.is_sound(forms, words)

  if first_fit(given, forms) is some(form_at) { return :as_given(form_at) }

  var product = copy given
  for word in words {
    // If the row changes nothing, the product still fits no template.
    product.cells[word.column] = word.shorten(product.cells[word.column]) else continue
    if first_fit(product, forms) is some(form_at) {
      return :shortened(form_at, put_back(product, given, forms[form_at]))
    }
  }

  :refused
}

// Undoes each cell's shortening, from left to right, if the label is clean without it.
fn put_back(take product: Product, given: Product, form: Form) -> Product {
  claim if is_clean(form, old product) { is_clean(form, result) }
  claim result.cells.size == (old product).cells.size and every column, cell in result.cells {
    cell == (old product).cells[column] or cell == given.cells.get(column)
  }

  for column, cell in given.cells {
    if product.cells[column] == cell { continue }
    short = replace(edit product.cells[column], cell)
    if not fits(product, form) { product.cells[column] = short }
  }

  product
}

fn first_fit(product: Product, forms: [Form]) -> Size? {
  claim match result {
    some(form_at) => is_first_fit(form_at, product, forms)
    none => fits_none(product, forms)
  }

  forms.find_where(form => fits(product, form))
}

fn fits(product: Product, form: Form) -> Bool {
  claim result == is_clean(form, product)

  Verdict(form, product).faults.is_empty()
}

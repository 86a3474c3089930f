import ./helpers { form_from, product_of }

const header: List<Text> = ["sku", "cost", "", "name", "cost, net"]

expect columns_named([], header) == []
expect columns_named(["cost, net", "cost", "cost"], header) == [4, 1, 1]

test "a name has to match exactly, and an empty one doesn't pick a column that has no name" {
  name = each("Cost", "cost ", " cost", "cos", "cost,name", "")
  expect columns_named(["name", name], header) fails BadName.no_column(name)
}

test "the first name that's wrong is the one that's given" {
  expect columns_named(["cost", "sku", "size"], header) fails BadName.first_column("sku")
  expect columns_named(["cost", "size", "sku"], header) fails BadName.no_column("size")
}

fn form_of(fields: Str) -> Form { form_from("L203,580,400 {fields}", header) }

fn placed(outcome: plan.Outcome) -> Placement { Placement { given: product_of(header), outcome } }

test "a column is needed by any kind of field, on a template that's given a product" {
  forms = [form_of(`T"{name}"`), form_of("T\"\{name}\" {each("T", "C", "E")}\"at \{cost}\"")]
  on_second = placed(each(plan.Outcome.as_given(1), :shortened(1, product_of(header))))
  placements = [placed(:as_given(0)), on_second]
  expect first_needed([4, 1, 3], forms, placements) == Needed { column: 1, form_at: 1 }
  expect first_needed([4, 3, 1], forms, placements) == Needed { column: 3, form_at: 0 }
  expect first_needed([4], forms, placements) is none
}

test "a template that's given no product needs no column" {
  forms = [form_of(`T"{name}"`), form_of(`T"{cost}"`)]
  expect first_needed([1], forms, [placed(:as_given(0)), placed(:refused)]) is none
}

test "text that only looks like a placeholder needs no column" {
  expect first_needed([1], [form_of(`T"cost {{cost}" ; T"{cost}"`)], [placed(:as_given(0))]) is none
}

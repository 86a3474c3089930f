import ./helpers { form_from }

fn shortened(cell: Str, long: Str, short: Str) -> Text {
  Word { column: 0, long, short }.shorten(cell) else cell
}

test shortened {
  "Tea", "Tea", "T"                        => "T"
  "Tea Tea for Tea", "Tea", "T"            => "T T for T"
  "Teas tea Tea, (Tea) IceTea", "Tea", "T" => "Teas tea Tea, (Tea) IceTea"
  "Tea\u{a0}Tea\tTea\nTea", "Tea", "T"     => "Tea\u{a0}Tea\tTea\nTea"
  "  Tea  ", "Tea", "T"                    => "  T  "
  "a a a", "a a", "b"                      => "b a"
  "xa a a", "a a", "b"                     => "xa b"
  "a b b", "a b", "a"                      => "a b"
  "Łódź éŁódź Łódźé Łódź", "Łódź", "Lodz"  => "Lodz éŁódź Łódźé Lodz"
  " a  a ", " a ", "b"                     => "bb"
  "", "Tea", "T"                           => ""
}

table Part | text: Str {
  a        | "a"
  aa       | "aa"
  accent   | "é"
  blank    | ""
}

// The model splits the cell at its spaces, and looks for a run of parts. Two matches can meet with
// no part between them only if `long` begins and ends with a space, which is in the table above.
test "shortening agrees with a model that splits the cell at its spaces" (
  cell: List<Part>,
  short: Part,
) {
  long: List<Part> = match each(0..5) {
    0 => [:a]
    1 => [:a, :a]
    2 => [:accent, :a]
    3 => [:blank, :a]
    else => [:aa, :blank]
  }

  var expected = List<Text>(), rest = cell[..]
  while not rest.is_empty() {
    is_match = rest.first_items(long.size) == long
    expected.push(if is_match { short.text } else { rest[0].text })
    rest = rest[if is_match { long.size } else { 1 }..]
  }

  expect shortened(spaced(cell), spaced(long), short.text) == expected.join(" ")
}

fn spaced(parts: [Part]) -> Text { parts.map(part => part.text).join(" ") }

// Only `name` and `size` are in no barcode, and one column has no name.
fn read_words(text: Str) -> List<Word> {
  columns: List<Text> = ["sku", "name", "ean", "", "size"]
  sources = [`L203,99,99 T"{name}{sku}" E"{ean}"`, `L203,99,99 C"size" C"B-{sku}"`]
  forms = sources.map(source => form_from(source, columns))
  from_sheet(sheet.parse(text), columns, forms)
}

test "rows keep their order, and are read as a product list's are" {
  expect read_words("\u{feff}column,long,short\r\n\r\nsize,\"1,000 g\", 1 kg\r\nname,Lodz,Łódź\r\n")
    == [
      Word { column: 4, long: "1,000 g", short: " 1 kg" },
      Word { column: 1, long: "Lodz", short: "Łódź" },
    ]
}

expect read_words("column,long,short").is_empty()

test "any other header is refused" {
  header = each("", "column,short,long", "Column,long,short", "column,long", "column,long,short,")
  expect read_words(header) fails BadWords.wrong_header
}

test "a bad row is refused, with its line" {
  (row, message) = each(
    ("Name,Tea,T", `the product list has no column named "Name"`),
    (",Tea,T", `the product list has no column named ""`),
    ("ean,00,0", `a barcode uses the column "ean", so it can't be shortened`),
    ("sku,BULK,B", `a barcode uses the column "sku", so it can't be shortened`),
    ("name,Tea,", "`short` is empty"),
    ("name,,", "`short` is empty"),
    ("name,,T", "`short` has more characters than `long`"),
    ("name,Łódź,Lodzz", "`short` has more characters than `long`"),
  )

  var found = ""
  _ = read_words("column,long,short\nname,Tea,T\n\n{row}\n") catch BadWords(bad) {
    found = bad.description()
  }

  expect found == "line 4: {message}"
}

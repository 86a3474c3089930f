// These tests run `labels plan`.
import file_details
import io
import ./main { labels, name_only }

with main

// Adds shelf.lbl, small.lbl with the name in smaller type, and plain.lbl, which is small.lbl with
// no barcode.
fn stock_templates(prints_size: Bool = false) {
  size = if prints_size { "M25,120 S8 T\"\{size}\"\n" } else { "" }
  price = "M555,100 Ar S22 T\"£\{price}\"\n"
  ean = "M40,215 Al H110 E\"\{ean}\"\n"
  templates = [("shelf.lbl", 11, ean), ("small.lbl", 9, ean), ("plain.lbl", 9, "")]
  for (file, points, barcode) in templates {
    Fs.files[file] = concat(["L203,580,400\nM25,15 S{points} T\"\{name}\"\n", size, price, barcode])
  }
}

// Adds the templates, with each product's size on them, and these products as p.csv.
fn stock_groceries(rows: [Text]) {
  stock_templates(prints_size: true)
  Fs.files["p.csv"] = "sku,name,size,price,ean\n{rows.join("\n")}\n".bytes
}

// ---- Choosing a template ----

test "plan gives each product to the first template that it fits, and names the rest" {
  stock_groceries([
    "A1,Earl Grey Tea,80 bags,2.49,5012345678900",
    "A2,Extra Mature West Country Cheddar,350 g,4.75,5012345678900",
    "A3,Oat Biscuits,250 g,0.95,5012345678901",
    "A4,Basmati Rice,1 kg,1.85,5012345678900",
  ])
  files_before = Fs.files
  expect labels("plan p.csv shelf.lbl small.lbl") == 1 and Fs.files == files_before
  expect Stdout.out == """
    A3 (line 4) on shelf.lbl: REFUSED
      EAN-13 "5012345678901" (template line 5) has the wrong check digit
    A3 (line 4) on small.lbl: REFUSED
      EAN-13 "5012345678901" (template line 5) has the wrong check digit
    list 1 (shelf.lbl): 2 products
    list 2 (small.lbl): 1 product
    4 products checked, 0 shortened, 1 won't print cleanly

    """
}

test "plan exits with 0 if every product has a template, and gives a total for an unused one" {
  Fs.files["list"] = "name\n{"Tea\n".repeat(1203)}".bytes
  expect labels("plan list tiny shelf") == 0
  expect Stdout.out == """
    list 1 (tiny): 1,203 products
    list 2 (shelf): 0 products
    1,203 products checked, 0 shortened, 0 won't print cleanly

    """
}

// ---- Bad barcodes ----

test "plan names a product that it moves past a bad barcode, and still exits with 0" {
  stock_templates()
  Fs.files["p.csv"] = """
    sku,name,price,ean
    A1,Earl Grey Tea,2.49,5012345678900
    A2,Oat Biscuits,0.95,5012345678901
    A3,Extra Mature West Country Cheddar,4.75,5012345678900
    A4,Loose Carrots,0.60,

    """.bytes
  expect labels("plan p.csv shelf.lbl plain.lbl{each("", " --out today")}") == 0
  expect Stdout.out == """
    A2 (line 3) on shelf.lbl: BAD BARCODE
      EAN-13 "5012345678901" (template line 4) has the wrong check digit
    A4 (line 5) on shelf.lbl: BAD BARCODE
      EAN-13 "" (template line 4) has nothing to encode
    list 1 (shelf.lbl): 1 product
    list 2 (plain.lbl): 3 products
    4 products checked, 0 shortened, 0 won't print cleanly

    """
}

test "bad barcodes come in the templates' order, before SHORTENED, and not for a refused product" {
  stock_templates()
  Fs.files["both.lbl"] = """
    L203,580,400
    M25,15 S11 T"\{name}"
    M40,80 H80 C"\{sku}"
    M40,215 H110 E"\{ean}"

    """.bytes
  Fs.files["p.csv"] = """
    sku,name,price,ean
    É1,"Organic Dark Chocolate Thins, Mint and Lime",2.10,36000291452
    BULK-0000000000000000731,Extra Mature West Country Cheddar,4.75,5012345678900
    B3,Traditional Stove Top Espresso Maker and Jug,124.00,5012345678901
    B4,Basmati Rice,1.85,4006381333931
    É5,Oat Biscuits,0.95,5012345678900

    """.bytes
  Fs.files["w.csv"] = "column,long,short\nname,Organic,Org\nname,Chocolate,Choc\n".bytes
  expect labels("plan p.csv both.lbl shelf.lbl plain.lbl --shorten w.csv") == 1
  expect Stdout.out == """
    É1 (line 2) on both.lbl: BAD BARCODE
      Code 128 "É1" (template line 3) can hold only printable ASCII
      EAN-13 "36000291452" (template line 4) needs exactly 13 digits
    É1 (line 2) on shelf.lbl: BAD BARCODE
      EAN-13 "36000291452" (template line 4) needs exactly 13 digits
    É1 (line 2) on plain.lbl: SHORTENED
      name is now "Org Dark Choc Thins, Mint and Lime"
    B3 (line 4) on both.lbl: REFUSED
      EAN-13 "5012345678901" (template line 4) has the wrong check digit
      text "Traditional Stove Top Espresso Maker and Jug" (template line 2) crosses the right edge by 226 dots
    B3 (line 4) on shelf.lbl: REFUSED
      EAN-13 "5012345678901" (template line 4) has the wrong check digit
      text "Traditional Stove Top Espresso Maker and Jug" (template line 2) crosses the right edge by 226 dots
    B3 (line 4) on plain.lbl: REFUSED
      text "Traditional Stove Top Espresso Maker and Jug" (template line 2) crosses the right edge by 88 dots
    É5 (line 6) on both.lbl: BAD BARCODE
      Code 128 "É5" (template line 3) can hold only printable ASCII
    list 1 (both.lbl): 1 product
    list 2 (shelf.lbl): 1 product
    list 3 (plain.lbl): 2 products
    5 products checked, 1 shortened, 1 won't print cleanly

    """
}

// Whether each refuses a label, and why if it's a barcode that can't hold its content.
table Drawn      | field: Str         | is_clean: Bool | reason: Str {
  good_text      | `T"a"`             | true           | ""
  good_ean       | `E"5012345678900"` | true           | ""
  not_in_font    | `T"Ł"`             | false          | ""
  long_barcode   | `J700,0 C"A"`      | false          | ""
  narrow_barcode | `W1 C"A"`          | false          | ""
  wrong_digit    | `E"5012345678901"` | false          | "has the wrong check digit"
  short_ean      | `E"{sku}"`         | false          | "needs exactly 13 digits"
  empty_code     | `C""`              | false          | "has nothing to encode"
  accented_code  | `C"É"`             | false          | "can hold only printable ASCII"
}

// A plain template is put among the others, so the product always gets one. Every template prints
// the name, which isn't in the font until it's shortened if it's "Ł".
test "a product's report has each bad barcode of the templates before its own, and no other" (
  drawn: [[Drawn; 2]; 3],
) {
  var layouts = drawn.map(fields => fields)
  layouts.insert(each(0..=3), [:good_text, :good_text])
  var command = "plan list --shorten words"
  for at, fields in layouts {
    Fs.files["{at}"] = concat([
      "L203,580,400 T\"\{name}\"",
      "\nM50,60 W2 {fields[0].field}",
      "\nM50,200 W2 {fields[1].field}",
    ])
    command.add(" {at}")
  }

  name = each("L", "Ł")
  Fs.files["list"] = "sku,name\nA1,{name}\n".bytes
  Fs.files["words"] = "column,long,short\nname,Ł,L\n".bytes
  expect labels(command) == 0

  // Each line of the report ends with its line of this.
  var endings = List<Text>()
  for at, fields in layouts {
    if fields.all(field => field.is_clean) {
      if name == "Ł" { endings.extend(["on {at}: SHORTENED", `name is now "L"`]) }
      break
    }

    if fields.all(field => field.reason == "") { continue }
    endings.push("A1 (line 2) on {at}: BAD BARCODE")
    for row, field in fields {
      if field.reason != "" { endings.push("(template line {row + 2}) {field.reason}") }
    }
  }

  lines = Stdout.out.lines()
  expect lines.find_where(line => line.starts_with("list 1 ")) == endings.size
  for at, ending in endings { expect lines[at].ends_with(ending) }
}

// ---- Shortening ----

fn stock_long_groceries() {
  stock_groceries([
    "B1,Organic Chocolate,approximately 90 g,1.20,5012345678900",
    "B2,Extra Mature West Country Cheddar,350 g,4.75,5012345678900",
    `B3,"Organic Dark Chocolate ""Thins"", Mint and Lime",approximately 90 g,2.10,5012345678900`,
    `B4,Traditional Stove Top Espresso Maker and Jug,"6 cups, stainless steel",124.00,5012345678900`,
    "B5,Organic Chocolates and chocolate Truffles in a Gift Box,200 g,6.00,5012345678900",
  ])
  Fs.files["w.csv"] = """
    column,long,short
    size,approximately,approx.
    name,Chocolate,Choc
    name,Extra Mature,Ex Mat
    name,Organic,Org
    name,Traditional,Trad
    size,stainless steel,s/steel

    """.bytes
}

const long_groceries_report = """
  B3 (line 4) on small.lbl: SHORTENED
    name is now "Org Dark Choc "Thins", Mint and Lime"
  B4 (line 5) on shelf.lbl: REFUSED
    text "Traditional Stove Top Espresso Maker and Jug" (template line 2) crosses the right edge by 226 dots
    text "6 cups, stainless steel" (template line 3) collides with text "£124.00" (template line 4)
  B4 (line 5) on small.lbl: REFUSED
    text "Traditional Stove Top Espresso Maker and Jug" (template line 2) crosses the right edge by 88 dots
    text "6 cups, stainless steel" (template line 3) collides with text "£124.00" (template line 4)
  B5 (line 6) on shelf.lbl: REFUSED
    text "Organic Chocolates and chocolate Truffles in a Gift Box" (template line 2) crosses the right edge by 349 dots
  B5 (line 6) on small.lbl: REFUSED
    text "Organic Chocolates and chocolate Truffles in a Gift Box" (template line 2) crosses the right edge by 185 dots
  list 1 (shelf.lbl): 1 product
  list 2 (small.lbl): 2 products
  5 products checked, 1 shortened, 2 won't print cleanly

  """

test "plan shortens only what fits nowhere, and refuses a product with its cells as given" {
  stock_long_groceries()
  expect labels("plan p.csv shelf.lbl small.lbl --shorten w.csv") == 1
  expect Stdout.out == long_groceries_report
}

test "each row works on the result of those before, until the product fits" {
  Fs.files["p.csv"] =
    "name\nChocolate Chocolate Chip Cookie\nMilk Chocolate Chip Cookie Dough\nTea\n".bytes
  Fs.files["t.lbl"] = name_only.bytes
  Fs.files["w.csv"] =
    "column,long,short\nname,Chocolate,Choc\nname,Choc Chip,C/C\nname,Cookie,Ckie\n".bytes
  expect labels("plan p.csv t.lbl t.lbl --shorten w.csv") == 0
  expect Stdout.out == """
    Chocolate Chocolate Chip Cookie (line 2) on t.lbl: SHORTENED
      name is now "Choc C/C Cookie"
    Milk Chocolate Chip Cookie Dough (line 3) on t.lbl: SHORTENED
      name is now "Milk C/C Cookie Dough"
    list 1 (t.lbl): 3 products
    list 2 (t.lbl): 0 products
    3 products checked, 2 shortened, 0 won't print cleanly

    """
}

test "a row can replace a word that isn't in the font" {
  Fs.files["p.csv"] = "sku,name\nC1,Łódź Rye\nC2,Rye Łódź\nC3,Łódź-Rye\n".bytes
  Fs.files["t.lbl"] = name_only.bytes
  Fs.files["w.csv"] = "column,long,short\nname,Łódź,Lodz\n".bytes
  expect labels("plan p.csv t.lbl --shorten w.csv") == 1
  expect Stdout.out == """
    C1 (line 2) on t.lbl: SHORTENED
      name is now "Lodz Rye"
    C2 (line 3) on t.lbl: SHORTENED
      name is now "Rye Lodz"
    C3 (line 4) on t.lbl: REFUSED
      text "Łódź-Rye" (template line 2) has U+0141, which isn't in the font
    list 1 (t.lbl): 2 products
    3 products checked, 2 shortened, 1 won't print cleanly

    """
}

test "changed cells are reported from left to right, whatever the order of the rows" {
  Fs.files["list"] = "name,note,size\nŁ 1,Ł 2,Ł 3\n".bytes
  Fs.files["shelf"] = `L203,300,100 T"{size} {name}"`.bytes
  Fs.files["w.csv"] = "column,long,short\nsize,Ł,s\nnote,Ł,x\nname,Ł,n\n".bytes
  expect labels("plan list shelf --shorten w.csv") == 0
  expect Stdout.out.starts_with(
    "Ł 1 (line 2) on shelf: SHORTENED\n  name is now \"n 1\"\n  size is now \"s 3\"\nlist 1"
  )
}

test "WORDS can change the first column, and a `short` of one space can blank a cell" {
  Fs.files["p.csv"] = "name,note\nExtra Mature West Country Cheddar,keep cool\nTea,Łódź\n".bytes
  Fs.files["t.lbl"] = "L203,400,200\nM20,20 T\"\{name}\"\nN T\"\{note}\"\n".bytes
  Fs.files["w.csv"] = "\u{feff}column,long,short\nnote,cool,c\nnote,Łódź, \nname,Extra Mature West Country,Ex Mat\n".bytes
  expect labels("plan p.csv t.lbl --shorten w.csv") == 0
  expect Stdout.out == """
    Extra Mature West Country Cheddar (line 2) on t.lbl: SHORTENED
      name is now "Ex Mat Cheddar"
    Tea (line 3) on t.lbl: SHORTENED
      note is now " "
    list 1 (t.lbl): 2 products
    2 products checked, 2 shortened, 0 won't print cleanly

    """
}

test "a bad list of words stops plan, even if no product needs it" {
  stock_groceries(["A1,Earl Grey Tea,80 bags,2.49,5012345678900"])
  Fs.files["bin.lbl"] = "L300,500,250\nM250,70 Ac W3 C\"B-\{sku}\"\n".bytes
  header = "column,long,short\n"
  (contents, message): (List<u8>?, Str) = each(
    (none, "no such file or folder"),
    (concat([header, "name,", [0xa3], ",L\n"]), "it isn't UTF-8"),
    (concat([header, "name,Tea\n"]), "a row has a different number"),
    (concat([""]), "the header has to be column,long,short"),
    (
      concat([header, "name,Earl Grey,EG\nsku,BULK,B\n"]),
      `line 3: a barcode uses the column "sku"`,
    ),
    (concat([header, "name,Tea,Teas\n"]), "line 2: `short` has more characters than `long`"),
  )

  if contents is some(bytes) { Fs.files["words.csv"] = bytes }
  expect labels("plan p.csv shelf.lbl bin.lbl --shorten words.csv --out run") == 2
  expect Stdout.out == "" and not io.exists("run")
  expect Log.lines[0].starts_with("labels: words.csv: {message}")
}

test "a line break in WORDS stops plan" {
  Fs.files["w.csv"] = "column,long,short\nname,Tea,T\nname,Extra,\"E{each("\n", "\r")}x\"\n".bytes
  expect labels("plan list shelf --shorten w.csv --out today") == 2
  expect Stdout.out == "" and not io.exists("today")
  expect Log.lines == ["labels: w.csv: line 3: a cell has a line break"]
}

// ---- Saving the lists ----

test "plan saves each template's list and the refused one, and won't use their folder again" {
  stock_long_groceries()
  expect labels("plan p.csv shelf.lbl small.lbl --shorten w.csv --out run") == 1
  expect Stdout.out == long_groceries_report and Log.lines.is_empty()
  expect io.list_names("run") == ["1.csv", "2.csv", "refused.csv"]
  given = io.read_text("p.csv")
  lines = given.lines()
  expect io.read_text("run/1.csv") == "{lines[0]}\n{lines[1]}\n"
  expect io.read_text("run/refused.csv") == "{lines[0]}\n{lines[4]}\n{lines[5]}\n"

  // This template refuses every product, and so shows its cells.
  Fs.files["show.lbl"] = "L203,580,400\nM20,20 E\"\{name}|\{size}\"\n".bytes
  expect labels("check run/2.csv show.lbl") == 1 and Log.lines.is_empty()
  expect Stdout.out == """
    B2 (line 2) on show.lbl: REFUSED
      EAN-13 "Extra Mature West Country Cheddar|350 g" (template line 2) needs exactly 13 digits
    B3 (line 3) on show.lbl: REFUSED
      EAN-13 "Org Dark Choc "Thins", Mint and Lime|approximately 90 g" (template line 2) needs exactly 13 digits
    2 products checked, 2 won't print cleanly

    """

  expect labels("check run/2.csv small.lbl") == 0 and Log.lines.is_empty()

  files_before = Fs.files
  expect labels("plan p.csv shelf.lbl --out run") == 2 and Stdout.out == ""
  expect Log.lines == ["labels: run: it already exists"]
  expect Fs.files == files_before
}

test "a list with no products isn't written, and the others keep their numbers" {
  Fs.files["list"] = "name\nBiscuits!\n".bytes
  expect labels("plan list tiny shelf shelf --out run") == 0 and io.list_names("run") == ["2.csv"]
}

test "anything with the folder's name stops plan, and is left alone" {
  io.make_folders("empty")
  file_details.make_symlink("nowhere", "link")
  files_before = Fs.files
  folder = each("empty", "empty/", "list", "link", ".")
  expect labels("plan list shelf --out {folder}") == 2 and Stdout.out == ""
  expect Log.lines == ["labels: {folder}: it already exists"]
  expect Fs.files == files_before and io.list_names("empty").is_empty()
}

test "a folder that can't be made exits with 4, and there's no report" {
  Fs.denied = ["locked"]
  folder = each("list/run", "gone/run", "locked")
  expect labels("plan list shelf --out {folder}") == 4 and Stdout.out == ""
  expect Log.lines.any(line => line.starts_with("labels: {folder}: the lists can't be written: "))
}

// The three lists take 16, 22 and 39 bytes.
test "a disk that fills up exits with 4, and leaves no list" {
  names_before = io.list_names(".")
  Fs.free_bytes = each(0, 10, 16, 30, 38, 76)
  expect labels("plan list tiny shelf --out run") == 4 and Stdout.out == ""
  expect io.list_names(".") == names_before
}

// ---- Omitting columns ----

// Adds p.csv with costs and suppliers, the templates, which print neither, and w.csv.
fn stock_costs() {
  stock_templates()
  Fs.files["p.csv"] = """
    sku,cost,name,price,ean,supplier
    A1,1.10,Earl Grey Tea,2.49,0036000291452,"Leaf, Bud & Co"
    A2,2.95,Extra Mature West Country Cheddar,4.75,5012345678900,Vale Dairy
    A3,0.40,Oat Biscuits,0.95,5012345678901,Mill Lane
    A4,,"Organic Dark Chocolate ""Thins"", Mint and Lime",2.10,5012345678900,Cocoa House
    A5,0.90,Basmati Rice,1.85,4006381333931,Mill Lane

    """.bytes
  Fs.files["w.csv"] = "column,long,short\nname,Organic,Org\nname,Chocolate,Choc\n".bytes
}

const plan_without_costs = "plan p.csv shelf.lbl small.lbl --omit supplier --shorten w.csv --omit cost --out today --omit supplier"

test "--omit leaves columns out of the numbered lists, but not out of refused.csv" {
  stock_costs()
  expect labels(plan_without_costs) == 1
  expect Stdout.out == """
    A3 (line 4) on shelf.lbl: REFUSED
      EAN-13 "5012345678901" (template line 4) has the wrong check digit
    A3 (line 4) on small.lbl: REFUSED
      EAN-13 "5012345678901" (template line 4) has the wrong check digit
    A4 (line 5) on small.lbl: SHORTENED
      name is now "Org Dark Choc "Thins", Mint and Lime"
    list 1 (shelf.lbl): 2 products
    list 2 (small.lbl): 2 products
    5 products checked, 1 shortened, 1 won't print cleanly

    """
  expect io.read_text("today/1.csv") == """
    sku,name,price,ean
    A1,Earl Grey Tea,2.49,0036000291452
    A5,Basmati Rice,1.85,4006381333931

    """
  expect io.read_text("today/2.csv") == """
    sku,name,price,ean
    A2,Extra Mature West Country Cheddar,4.75,5012345678900
    A4,"Org Dark Choc ""Thins"", Mint and Lime",2.10,5012345678900

    """
  expect io.read_text("today/refused.csv") == """
    sku,cost,name,price,ean,supplier
    A3,0.40,Oat Biscuits,0.95,5012345678901,Mill Lane

    """
}

// Each of these templates refuses every product, and so shows its cells.
test "check finds the columns that were kept, and not those that were omitted" {
  stock_costs()
  expect labels(plan_without_costs) == 1
  Fs.files["kept.lbl"] = "L203,580,400\nM40,40 E\"\{name}|\{price}|\{ean}\"\n".bytes
  expect labels("check today/2.csv kept.lbl") == 1
  expect Stdout.out == """
    A2 (line 2) on kept.lbl: REFUSED
      EAN-13 "Extra Mature West Country Cheddar|4.75|5012345678900" (template line 2) needs exactly 13 digits
    A4 (line 3) on kept.lbl: REFUSED
      EAN-13 "Org Dark Choc "Thins", Mint and Lime|2.10|5012345678900" (template line 2) needs exactly 13 digits
    2 products checked, 2 won't print cleanly

    """

  for (list, column) in [("1.csv", "cost"), ("2.csv", "supplier")] {
    Fs.files["{column}.lbl"] = "L203,580,400\nM40,40 E\"\{{column}}\"\n".bytes
    expect labels("check today/{list} {column}.lbl") == 2 and Stdout.out == ""
    expect Log.lines[0].contains("no column named \"{column}\"")
  }

  Fs.files["all.lbl"] =
    "L203,580,400\nM40,40 E\"\{cost}|\{name}|\{price}|\{ean}|\{supplier}\"\n".bytes
  expect labels("check today/refused.csv all.lbl") == 1
  expect Stdout.out == """
    A3 (line 2) on all.lbl: REFUSED
      EAN-13 "0.40|Oat Biscuits|0.95|5012345678901|Mill Lane" (template line 2) needs exactly 13 digits
    1 product checked, 1 won't print cleanly

    """
}

test "a column that can't be omitted stops plan, with or without --out" {
  stock_costs()
  (name, message) = each(
    ("Cost", `the product list has no column named "Cost"`),
    ("", `the product list has no column named ""`),
    ("sku", `"sku" is the first column, which a product goes by`),
    ("price", `shelf.lbl prints the column "price", so list 1 needs it`),
    ("ean", `shelf.lbl prints the column "ean", so list 1 needs it`),
  )

  names_before = io.list_names(".")
  expect labels("plan p.csv shelf.lbl --omit supplier --omit {name}{each(" --out today", "")}") == 2
  expect Stdout.out == "" and Log.lines == ["labels: --omit: {message}"]
  expect io.list_names(".") == names_before
}

test "the names for --omit are looked at after WORDS, and before FOLDER" {
  stock_costs()
  expect labels("plan p.csv shelf.lbl --omit Cost --shorten gone") == 2
  expect Log.lines == ["labels: gone: no such file or folder"]
  expect labels("plan p.csv shelf.lbl --out p.csv --omit {each("Cost", "sku", "price")}") == 2
  expect Log.lines[0].starts_with("labels: --omit: ")
}

test "a column that's missing for WORDS is named before one that's missing for --omit" {
  Fs.files["p.csv"] = "sku,name,cost\nA1,Tea,1.10\n".bytes
  Fs.files["t.lbl"] = "L203,400,200\nM20,20 T\"\{name}\"\n".bytes
  Fs.files["w.csv"] = "column,long,short\nname,Tea,T\n\nName,Organic,Org\n".bytes
  expect labels("plan p.csv t.lbl --shorten w.csv --omit Cost") == 2 and Stdout.out == ""
  expect Log.lines == [`labels: w.csv: line 4: the product list has no column named "Name"`]
}

test "a name for --omit can hold a comma, and nothing is written without --out" {
  stock_costs()
  Fs.files["p.csv"] =
    "sku,name,price,ean,\"cost, net\"\nB1,Basmati Rice,1.85,4006381333931,0.90\n".bytes
  files_before = Fs.files
  expect labels("plan p.csv shelf.lbl --omit cost,␣net") == 0 and Fs.files == files_before
  expect Stdout.out
    == "list 1 (shelf.lbl): 1 product\n1 product checked, 0 shortened, 0 won't print cleanly\n"
}

test "a template can print an omitted column only if it's given no product" {
  Fs.files["sku.lbl"] = `L203,300,100 T"{sku}"`.bytes
  expect labels("plan list sku.lbl shelf --omit name --out run") == 0
  expect io.list_names("run") == ["1.csv"] and io.read_text("run/1.csv") == "sku\nA1\nB2\nC3\n"
  expect labels("plan list shelf sku.lbl --omit name --out other") == 2 and not io.exists("other")
}

fn stock_name_and_cost_templates() {
  Fs.files["name.lbl"] = "L203,400,200\nM20,20 T\"\{name}\"\nN T\"£\{price}\"\n".bytes
  Fs.files["cost.lbl"] = "L203,400,200\nM20,20 T\"\{sku} \{cost}\"\n".bytes
}

test "repeated products and empty cells fit the first template, so no list needs the cost" {
  stock_name_and_cost_templates()
  Fs.files["p.csv"] = """
    sku,name,price,cost
    A1,Tea,2.49,1.10
    A1,Tea,2.99,1.10
    B2,Jam,,0.90
    ,,,

    """.bytes
  expect labels("plan p.csv name.lbl cost.lbl --omit cost") == 0
  expect Stdout.out == """
    list 1 (name.lbl): 4 products
    list 2 (cost.lbl): 0 products
    4 products checked, 0 shortened, 0 won't print cleanly

    """
}

test "a later template that needs an omitted column is named, with its list" {
  stock_name_and_cost_templates()
  Fs.files["p.csv"] = """
    sku,name,price,cost
    A1,Tea,2.49,1.10
    C3,Extra Mature West Country Cheddar,4.75,2.95

    """.bytes
  expect labels("plan p.csv name.lbl cost.lbl --omit cost") == 2 and Stdout.out == ""
  expect Log.lines == [`labels: --omit: cost.lbl prints the column "cost", so list 2 needs it`]
}

type CellLength = Int where 0 <= it <= 30
type Letter = a | b | c

// The longest cells fit neither template, and the first product always fits the first.
test "--omit changes nothing but those columns, and each numbered list still passes check" (
  rows: List<[CellLength; 3]>,
  printed: [Letter; 2],
  omitted: List<Letter>,
) {
  var list = "sku,a,b,c\nA0,1,2,3\n"
  for row in rows {
    list.add("A1,{"1".repeat(row[0])},{"2".repeat(row[1])},{"3".repeat(row[2])}\n")
  }

  Fs.files["list"] = list.bytes
  Fs.files["1"] = "L254,100,100 S8 T\"\{{printed[0].name}}\"".bytes
  Fs.files["2"] = "L254,300,100 S8 T\"\{{printed[1].name}}\"".bytes
  exit_code = labels("plan list 1 2 --out whole")
  whole_report = copy Stdout.out

  code = labels("plan list 1 2 --out cut{omitted.map(letter => " --omit {letter.name}").join("")}")
  if omitted.has(printed[0]) or omitted.has(printed[1]) and io.exists("whole/2.csv") {
    expect code == 2 and Stdout.out == "" and not io.exists("cut")
    return
  }

  expect code == exit_code and Stdout.out == whole_report
  expect io.list_names("cut") == io.list_names("whole")
  for name in io.list_names("whole") {
    (whole, cut) = (io.read_text("whole/{name}"), io.read_text("cut/{name}"))
    if name == "refused.csv" {
      expect cut == whole
      continue
    }

    kept = Letter.all.filter(letter => not omitted.has(letter))
    expect cut
      == whole.lines()
        .map(line => {
          cells = line.split(',').list()
          "{cells[0]}{kept.map(letter => ",{cells[Int(letter) + 1]}").join("")}\n"
        })
        .join("")
    expect labels("check cut/{name} {name.trim_suffix(".csv")}") == 0
  }
}

test "a repeated --shorten is found on both sides of an --omit" {
  stock_costs()
  expect labels("plan p.csv shelf.lbl --shorten w.csv --omit cost --shorten w.csv") == 2
  expect Stdout.out == "" and Log.lines[0] == "labels: --shorten was given twice (see --help)"
}

test "plan's help gives --omit" {
  expect labels("plan --help") == 0 and Stdout.out.contains("--omit COLUMN")
}

// These tests run the commands on files that are wrong, or nearly so.
import ./main { labels, name_only, shelf, turn_old_box }

with main

test "a bad file stops check and plan before they print anything" {
  (list, template, message) = each(
    ("sku,name\nB2,WWWWWWWWWWWWWWWW\n".bytes, "broken", "broken: line 2: a value is missing"),
    (
      "sku,title\nA1,Tea\n".bytes,
      "shelf",
      `shelf: line 1: the product list has no column named "name"`,
    ),
    ("sku,name\nB2,WWWWWWWWWWWWWWWW\nC3\n".bytes, "shelf", "list: a row has a different number"),
    (concat(["sku,name\nA1,", [0xa3]])[..], "shelf", "list: it isn't UTF-8"),
  )

  Fs.files["list"] = list
  expect labels("{each("check", "plan")} list shelf {template}") == 2 and Stdout.out == ""
  expect Log.lines[0].starts_with("labels: {message}")
}

test "blank text is a field, and a line of two quotes is a product" {
  Fs.files["list"] = "ean\r\n5012345678900\r\n\r\n\"\"\r\n".bytes
  Fs.files["e.lbl"] = "L203,580,400 ; CRLF\r\nM50,50 H50 E\"\{ean}\"\r\n".bytes
  Fs.files["blank.lbl"] = "L203,580,400 T\"{each(" ", "")}\"\r\n".bytes
  expect labels("check list e.lbl blank.lbl") == 1
  expect Stdout.out
    == " (line 4) on e.lbl: REFUSED\n"
      + "  EAN-13 \"\" (template line 2) has nothing to encode\n"
      + "2 products checked, 1 won't print cleanly\n"
}

// ---- Product lists ----

test "a list with no products stops the run" {
  Fs.files["list"] = each("sku,name,ean\n\n", "name\r\n\r\n\r\n", "sku", "\n", "\u{feff}", "").bytes
  command = each(
    "check list shelf",
    "preview list shelf",
    "plan list shelf",
    "preview list shelf --only A1",
  )
  expect labels(command) == 2 and Stdout.out == ""
  expect Log.lines == ["labels: list: it has no products"]
}

test "two ditto marks stop the run, and don't make one product of two" {
  Fs.files["t.lbl"] = name_only.bytes
  Fs.files["p.csv"] = """
    sku,name,note,cost
    A,Tea,",0.40
    B,Extra Mature West Country Cheddar Cheese,",2.10

    """.bytes
  command = each("check p.csv t.lbl", "preview p.csv t.lbl", "plan p.csv t.lbl --omit cost --out x")
  expect labels(command) == 2 and Stdout.out == "" and not io.exists("x")
  expect Log.lines == ["labels: p.csv: line 2: a cell has a line break"]
}

test "the first row with a line break is named, even if its column is omitted" {
  Fs.files["t.lbl"] = name_only.bytes
  Fs.files["p.csv"] = concat([
    "sku,name,cost,note\r\nA,\"Tea, \"\"Best\"\"\",0.40,\r\n\r\n",
    "B,Jam,0.90,\"keep\r\ncool\"\r\nC,Rice,0.70,\"top\r\nshelf\"\r\n",
  ])
  expect labels("plan p.csv t.lbl --omit note --out today") == 2
  expect Stdout.out == "" and not io.exists("today")
  expect Log.lines == ["labels: p.csv: line 4: a cell has a line break"]
}

// A cell as it's typed. All but the first three have a quote that may pair with another line's.
table Typed | text: Str {
  word      | "a"
  empty     | ""
  quoted    | `"a,""b"`
  ditto     | `"`
  opening   | `"a`
  closing   | `a"`
}

// A line is blank if it has no cells. Every product is refused, and so is named with its line.
test "in a list that's accepted, each line after the header that isn't blank is a product" (
  header: Typed,
  lines: [[Typed; 2]?; 4],
) {
  end = each("\n", "\r\n")
  var list = "sku,{header.text}{end}", expected = List<Text>()
  for at, line in lines {
    if line is some(cells) {
      list.add("{cells[0].text},{cells[1].text}")
      expected.push("(line {at + 2}) on off.lbl: REFUSED")
    }

    list.add(end)
  }

  Fs.files["list"] = list.bytes
  Fs.files["off.lbl"] = `L203,300,100 M-50,0 T"a"`.bytes
  is_plain = (lines.filter_map(line => line).flat_map(cells => copy cells[..]) + [header]).all(
    cell => cell is :word | :empty | :quoted
  )
  expect labels("check list off.lbl") == if is_plain and not expected.is_empty() { 1 } else { 2 }
  if not is_plain { return }
  named = Stdout.out.lines().filter(line => line.ends_with("REFUSED"))
  expect named.size == expected.size
  for at, line in named { expect line.ends_with(expected[at]) }
}

table Break | text: Str {
  lf        | "\"a\nb\""
  crlf      | "\"\r\n\""
  cr        | "\"a\r\""
  bare_cr   | "a\rb"
  dittos    | "\",1\nB,\""
  ragged    | "\"\n\",1"
  stray     | "\"a\nb\"c"
  two_kinds | "\"a\nb\",c\rd"
}

type BlankLines = Int where 0 <= it <= 2

// The first row is the header. A row may have other mistakes too, and so may later ones.
test "any line break in any cell stops the run, with the line on which its row starts" (
  rows: [(BlankLines, [Break?; 2]); 3],
) {
  var list = each("", "\u{feff}"), first: Int? = none
  for at, (blank_lines, cells) in rows {
    list.add("\r\n".repeat(blank_lines))
    if first is none and cells.any(cell => cell is not none) { first = list.count("\n") + 1 }
    list.add("{cells[0]?.text else "a{at}"},{cells[1]?.text else "b"}\n")
  }

  Fs.files["list"] = list.bytes
  Fs.files["a.lbl"] = `L203,300,100 T"a"`.bytes
  line = first else {
    expect labels("check list a.lbl") == 0
    return
  }

  expect labels("check list a.lbl") == 2 and Stdout.out == ""
  expect Log.lines[0].starts_with("labels: list: line {line}: a cell has a line break")
}

test "a list whose lines end in CR alone is told how they have to end" {
  Fs.files["list"] = "sku,name\rA1,Tea\r".bytes
  expect labels("check list shelf") == 2
  expect Log.lines == [
    "labels: list: line 1: a cell has a line break (a CR isn't followed by an LF, and a line has to end in LF or CRLF)",
  ]
}

// ---- Templates ----

test "check and plan won't use a template that the readers disagree on" {
  turn_old_box()
  expect labels("{each("check", "plan")} list shelf") == 3
    and Stdout.out == ""
    and Log.lines[0].contains("shelf: the new and old readers")
}

test "a template with no fields stops the run, wherever it's named" {
  Fs.files["bare"] = "L203,580,400\n{each("", `; M20,20 T"{name}"`, "M20,20 S8 N")}\n".bytes
  (first, second) = each(("shelf", "bare"), ("bare", "shelf"))
  expect labels("{each("check", "preview", "plan")} list {first} {second}") == 2
  expect Stdout.out == "" and Log.lines == ["labels: bare: it has no fields"]
}

test "a template whose lines end in CR alone stops the run" {
  Fs.files["old.lbl"] = "L203,580,400 ; hi\rM20,20 T\"\{name}\"\r".bytes
  Fs.files["list"] = "sku,name,ean\nA1,{"W".repeat(27)},5012345678900\n".bytes
  expect labels("{each("check", "preview", "plan")} list old.lbl") == 2 and Stdout.out == ""
  expect Log.lines == [
    "labels: old.lbl: a CR isn't followed by an LF, on line 1 (a line has to end in LF or CRLF)",
  ]
}

test "a lone CR is named wherever it is, even where it's also another mistake" {
  Fs.files["shelf"] = each("\r{shelf}", "{shelf}\r", "{shelf} T\"a\rb\"", "R45\r{shelf}").bytes
  expect labels("check list shelf") == 2 and Stdout.out == ""
  expect Log.lines[0].starts_with("labels: shelf: a CR")
}

table LineEnd | text: Str {
  lf          | "\n"
  crlf        | "\r\n"
  cr          | "\r"
  cr_crlf     | "\r\r\n"
}

data TemplateLine { has_comment: Bool, end: LineEnd }

// Every field is off the label, so one that's judged is named.
test "a template's fields are all judged, or its line ends stop the run" (
  lines: [TemplateLine; 3],
) {
  var source = "L203,300,100 Ud"
  for at, line in lines {
    source.add(
      " M-50,{40 * at} T\"{at}\"{if line.has_comment { " ; hi" } else { "" }}{line.end.text}"
    )
  }

  Fs.files["shelf"] = source.bytes
  exit_code = labels("{each("check", "preview")} list shelf")
  if lines.find_where(line => line.end is :cr | :cr_crlf) is some(at) {
    expect exit_code == 2 and Stdout.out == ""
    expect Log.lines[0].starts_with(
      "labels: shelf: a CR isn't followed by an LF, on line {at + 1} "
    )
  } else {
    expect exit_code == 1
    for at in 0..lines.size {
      expect Stdout.out.contains("\"{at}\" (template line {at + 1})")
    }
  }
}

test "a template's byte order mark is named, though a product list may have one" {
  Fs.files["p.csv"] = "\u{feff}sku,name\nA,Tea\n".bytes
  Fs.files["t.lbl"] = "\u{feff}{name_only}".bytes
  expect labels("{each("check", "preview", "plan")} p.csv shelf t.lbl") == 2 and Stdout.out == ""
  expect Log.lines
    == ["labels: t.lbl: it begins with a byte order mark (save it as UTF-8 without one)"]
}

type Encoding = utf8 | utf16_be | utf16_le | utf32_be | utf32_le

fn Encoding.encode(self, char: Char) -> List<u8> {
  code = u16(Int(char))
  match self {
    :utf8 => concat(["{char}"])
    :utf16_be => concat([code.be_bytes()])
    :utf16_le => concat([code.le_bytes()])
    :utf32_be => concat([u32(code).be_bytes()])
    :utf32_le => concat([u32(code).le_bytes()])
  }
}

// In UTF-16, a CRLF looks like a lone CR. A mark in a comment isn't at the start, and does no harm.
test "a template's byte order mark is named just if it has one, however it was saved" (
  encoding: Encoding,
  has_mark: Bool,
  end: LineEnd,
) {
  source =
    "{if has_mark { "\u{feff}" } else { "" }}{each("", shelf, "; \u{feff}", "R45")}{end.text}"
  Fs.files["t.lbl"] = source.char_list().flat_map(char => encoding.encode(char))
  _ = labels("check list t.lbl")
  expect Log.lines.any(line => line.contains("t.lbl: it begins with a byte order mark")) == has_mark
}

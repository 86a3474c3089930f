// These tests run `labels check` and `labels preview`.
import ./main { labels, shelf }

with main

// ---- check ----

test "check names each product that won't print cleanly, on each template" {
  expect labels("check list shelf tiny") == 1
  expect Stdout.out == """
    B2 (line 3) on shelf: REFUSED
      text "Extra strong breakfast tea" (template line 1) crosses the right edge by 39 dots
    B2 (line 3) on tiny: REFUSED
      text "Extra strong breakfast tea" (template line 1) crosses the right edge by 189 dots
    C3 (line 4) on tiny: REFUSED
      text "Biscuits!" (template line 1) crosses the right edge by 5 dots
    3 products checked, 2 won't print cleanly

    """
}

type Digits = Int where 0 <= it <= 30

// A digit is 13 dots long here, and there's room for 230 dots.
test "check names exactly the products whose text is too long" (lengths: List<Digits>) {
  var list = "sku,name\n", expected = List<Text>()
  for at, length in lengths {
    list.add("same sku,{"7".repeat(length)}\n")
    if length * 13 > 230 { expected.push("same sku (line {at + 2}) on shelf: REFUSED") }
  }

  Fs.files["list"] = list.bytes
  expect labels("check list shelf")
    == if lengths.is_empty() { 2 } else if expected.is_empty() { 0 } else { 1 }
  expect Stdout.out.lines().filter(line => line.ends_with("REFUSED")).join("|")
    == expected.join("|")
}

test "check gives every reason for a refusal" {
  Fs.files["shelf"] = `L203,300,100 Ud M-1,0 T"{sku}" T"{name}"`.bytes
  Fs.files["list"] = "sku,name\nA1,Tea\n".bytes
  expect labels("check list shelf") == 1
  expect Stdout.out == """
    A1 (line 2) on shelf: REFUSED
      text "A1" (template line 1) crosses the left edge by 1 dot
      text "Tea" (template line 1) crosses the left edge by 1 dot
      text "A1" (template line 1) collides with text "Tea" (template line 1)
    1 product checked, 1 won't print cleanly

    """
}

test "text may touch a barcode's margin, but not enter it, and the margin has to be on the label" {
  Fs.files["p.csv"] = "sku,n\nA,12\n".bytes
  Fs.files["touch.lbl"] = "L254,400,200 Ud\nM100,60 H50 C\"\{sku}\"\nM212,70 T\"\{\{\{n}}\"\n".bytes
  Fs.files["enter.lbl"] = "L254,400,200 Ud\nM100,60 H50 C\"\{sku}\"\nM211,70 T\"\{\{\{n}}\"\n".bytes
  Fs.files["edge.lbl"] = "L254,400,200 Ud\nM19,3 H50 C\"\{sku}\"\n".bytes
  expect labels("check p.csv touch.lbl enter.lbl edge.lbl") == 1
  expect Stdout.out == """
    A (line 2) on enter.lbl: REFUSED
      text "\{12}" (template line 3) enters the blank margin of Code 128 "A" (template line 2)
    A (line 2) on edge.lbl: REFUSED
      the blank margin of Code 128 "A" (template line 2) crosses the left edge by 1 dot and the top edge by 1 dot
    1 product checked, 1 won't print cleanly

    """
}

test "a barcode passes at the least size, and is refused just below it" {
  templates = [
    ("e204.lbl", "L204,580,400", `E"{ean}"`),
    ("e205.lbl", "L205,580,400", `E"{ean}"`),
    ("c317.lbl", "L317,580,400", `C"{sku}"`),
    ("c318.lbl", "L318,580,400", `C"{sku}"`),
    ("h59.lbl", "L300,580,400", `W3 H50 E"{ean}"`),
    ("h58.lbl", "L300,580,400", `W3 Ud H58 E"{ean}"`),
  ]

  Fs.files["list"] = "sku,ean\nA1,5012345678900\n".bytes
  var command = "check list"
  for (name, label, field) in templates {
    Fs.files[name] = "{label}\nM50,50 {field}\n".bytes
    command.add(" {name}")
  }

  expect labels(command) == 1
  expect Stdout.out == """
    A1 (line 2) on e205.lbl: REFUSED
      EAN-13 "5012345678900" (template line 2) is too narrow to scan: it needs W3 or more
    A1 (line 2) on c318.lbl: REFUSED
      Code 128 "A1" (template line 2) is too narrow to scan: it needs W3 or more
    A1 (line 2) on h58.lbl: REFUSED
      EAN-13 "5012345678900" (template line 2) is too short to scan: it needs 59 dots or more
    1 product checked, 1 won't print cleanly

    """
}

test "barcodes that are too small are named after a label's other faults" {
  Fs.files["list"] = "sku,ean\nA1,5012345678900\nA2,5012345678901\n".bytes
  Fs.files["t.lbl"] = """
    L600,580,400 Ud
    M100,100 W1 H1 E"\{ean}"
    M100,900 W3 H100 C"\{sku}"
    M100,50 T"Tea"

    """.bytes
  expect labels("check list t.lbl") == 1
  expect Stdout.out == """
    A1 (line 2) on t.lbl: REFUSED
      Code 128 "A1" (template line 3) crosses the bottom edge by 55 dots
      EAN-13 "5012345678900" (template line 2) collides with text "Tea" (template line 4)
      EAN-13 "5012345678900" (template line 2) is too narrow to scan: it needs W6 or more
      EAN-13 "5012345678900" (template line 2) is too short to scan: it needs 118 dots or more
      Code 128 "A1" (template line 3) is too narrow to scan: it needs W4 or more
      Code 128 "A1" (template line 3) is too short to scan: it needs 118 dots or more
    A2 (line 3) on t.lbl: REFUSED
      EAN-13 "5012345678901" (template line 2) has the wrong check digit
      Code 128 "A2" (template line 3) crosses the bottom edge by 55 dots
      Code 128 "A2" (template line 3) is too narrow to scan: it needs W4 or more
      Code 128 "A2" (template line 3) is too short to scan: it needs 118 dots or more
    2 products checked, 2 won't print cleanly

    """
}

// On edge.lbl, the type is 1,000 dots high and there's room for 100.
test "Žatec Lager prints, and each of Ž ž Ÿ „ ‚ • has its width" {
  Fs.files["list"] = "name\nŽatec Lager\nŽ\nž\nŸ\n„\n\u{201a}\n•\n".bytes
  Fs.files["fit.lbl"] = "L203,580,400\nM20,20 T\"\{name}\"\n".bytes
  Fs.files["edge.lbl"] = "L500,254,508\nUd M400,0 S144 T\"\{name}\"\n".bytes
  expect labels("check list fit.lbl edge.lbl") == 1
  expect Stdout.out == """
    Žatec Lager (line 2) on edge.lbl: REFUSED
      text "Žatec Lager" (template line 2) crosses the right edge by 5,237 dots
    Ž (line 3) on edge.lbl: REFUSED
      text "Ž" (template line 2) crosses the right edge by 511 dots
    ž (line 4) on edge.lbl: REFUSED
      text "ž" (template line 2) crosses the right edge by 400 dots
    Ÿ (line 5) on edge.lbl: REFUSED
      text "Ÿ" (template line 2) crosses the right edge by 567 dots
    „ (line 6) on edge.lbl: REFUSED
      text "„" (template line 2) crosses the right edge by 234 dots
    ‚ (line 7) on edge.lbl: REFUSED
      text "‚" (template line 2) crosses the right edge by 122 dots
    • (line 8) on edge.lbl: REFUSED
      text "•" (template line 2) crosses the right edge by 250 dots
    7 products checked, 7 won't print cleanly

    """
}

test "a product's text or a template's name can't control the terminal or forge a line" {
  Fs.files["list"] = "sku,name\n\x1b[2J,a\x0bb\n".bytes
  Fs.files["a\nb"] = shelf.bytes
  expect labels("check list a\nb") == 1 and Stdout.out.lines().size == 3
  expect not Stdout.out.has(0x1b) and not Stdout.out.has(0x0b)
}

// ---- preview ----

test "preview draws every label, refused or not" {
  expect labels("preview list shelf") == 1 and Stdout.out.utf8_lossy().count("┌") == 3
  expect Stdout.out.starts_with("A1 (line 2) on shelf: ok\n┌") and Stdout.out.contains("·Tea·")
  expect Stdout.out.contains("B2 (line 3) on shelf: REFUSED\n  text")
  expect Stdout.out.ends_with("{preview.legend}\n3 products checked, 1 won't print cleanly\n")
}

test "preview prints each label's verdict and picture, and then the legend" {
  Fs.files["p.csv"] = """
    sku,name,price
    A1,Oat Biscuits,0.95
    B2,Extra Mature West Country Cheddar,1249.00

    """.bytes
  Fs.files["t.lbl"] = """
    L203,500,250
    M20,15 S10 T"\{name}"
    M50,100 H100 C"\{sku}"
    M480,120 Ar S16 T"£\{price}"

    """.bytes
  expect labels("preview p.csv t.lbl") == 1
  expect Stdout.out == """
    A1 (line 2) on t.lbl: ok
    ┌─────────────────────────────────────────────────────────┐
    │                                                         │
    │  ·Oat······Biscuits····                                 │
    │  ······················                                 │
    │                                                         │
    │                                                         │
    │   ░░░░░░░░░░░░░░░░░░░░░░                                │
    │   ░░░▌▌▌▌▌▌▌▌▌▌▌▌▌▌▌▌░░░                                │
    │   ░░░▌▌▌▌▌▌▌▌▌▌▌▌▌▌▌▌░░░             ·················  │
    │   ░░░▌▌▌▌▌▌▌▌▌▌▌▌▌▌▌▌░░░             ······£0.95······  │
    │   ░░░▌▌▌▌▌▌▌▌▌▌▌▌▌▌▌▌░░░             ·················  │
    │   ░░░▌▌▌▌▌▌▌▌▌▌▌▌▌▌▌▌░░░                                │
    │   ░░░░░░░░░░░░░░░░░░░░░░                                │
    │                                                         │
    │                                                         │
    └─────────────────────────────────────────────────────────┘

    B2 (line 3) on t.lbl: REFUSED
      text "Extra Mature West Country Cheddar" (template line 2) crosses the right edge by 82 dots
    ┌─────────────────────────────────────────────────────────┐
    │                                                         │
    │  ··Extra·······Mature·······West·······Country·······Ch·!
    │  ·······················································!
    │                                                         │
    │                                                         │
    │   ░░░░░░░░░░░░░░░░░░░░░░                                │
    │   ░░░▌▌▌▌▌▌▌▌▌▌▌▌▌▌▌▌░░░                                │
    │   ░░░▌▌▌▌▌▌▌▌▌▌▌▌▌▌▌▌░░░  ····························  │
    │   ░░░▌▌▌▌▌▌▌▌▌▌▌▌▌▌▌▌░░░  ··········£1249.00··········  │
    │   ░░░▌▌▌▌▌▌▌▌▌▌▌▌▌▌▌▌░░░  ····························  │
    │   ░░░▌▌▌▌▌▌▌▌▌▌▌▌▌▌▌▌░░░                                │
    │   ░░░░░░░░░░░░░░░░░░░░░░                                │
    │                                                         │
    │                                                         │
    └─────────────────────────────────────────────────────────┘

    · text's box   ▌ ▀ bars   ░ blank margin   # clash   ! edge is crossed
    2 products checked, 1 won't print cleanly

    """
}

test "preview refuses a barcode that's too small, and still draws it" {
  Fs.files["shelf"] = `L300,580,400 M50,50 Ud H1 E"5012345678900"`.bytes
  expect labels("preview list shelf --only A1") == 1 and Stdout.out.contains("▌▌")
  expect Stdout.out.contains("it needs W3 or more")
    and Stdout.out.contains("it needs 59 dots or more")
}

test "preview can draw just one product" {
  expect labels("preview list shelf --only C3") == 0
    and Stdout.out.utf8_lossy().count("┌") == 1
    and Stdout.out.starts_with("C3 (line 4)")
}

test "--only keeps every product of that name, and no longer name" {
  Fs.files["list"] = "sku,name\nA1,Tea\nA10,Tea\nA1,Extra strong breakfast tea\n".bytes
  expect labels("preview list shelf --only A1") == 1
  expect Stdout.out.lines().filter(line => line.starts_with("A1")).join("|")
    == "A1 (line 2) on shelf: ok|A1 (line 4) on shelf: REFUSED"
}

test "preview refuses a product that isn't in the list" {
  expect labels("preview list shelf --only Z9") == 2
  expect Log.lines == [`labels: list: no product is named "Z9"`]
}

test "a tall label is drawn narrow, unless it has a clash" {
  Fs.files["p.csv"] = "sku,price\nA1,0.95\nB2,1249.00\n".bytes
  Fs.files["strip.lbl"] = """
    L203,250,600
    M30,20 S10 T"£\{price}"
    M200,200 R90 S6 T"\{sku} \{price}"

    """.bytes
  Fs.files["clash.lbl"] = "L203,250,300\nM30,20 S10 T\"£\{price}\"\nJ0,30 T\"\{sku}\"\n".bytes
  expect labels("preview p.csv strip.lbl clash.lbl --only B2") == 1
  expect Stdout.out == """
    B2 (line 3) on strip.lbl: ok
    ┌─────────────────────────┐
    │                         │
    │                         │
    │   ···············       │
    │   ···£1249.00····       │
    │   ···············       │
    │   ···············       │
    │                         │
    │                         │
    │                         │
    │                         │
    │                         │
    │                         │
    │                         │
    │                         │
    │                         │
    │                         │
    │                         │
    │                         │
    │                         │
    │                         │
    │                  B·     │
    │                  2·     │
    │                  ··     │
    │                  1·     │
    │                  2·     │
    │                  4·     │
    │                  9·     │
    │                  .·     │
    │                  0·     │
    │                  0·     │
    │                  ··     │
    │                         │
    │                         │
    │                         │
    │                         │
    │                         │
    │                         │
    │                         │
    │                         │
    │                         │
    │                         │
    │                         │
    │                         │
    │                         │
    │                         │
    │                         │
    │                         │
    │                         │
    │                         │
    │                         │
    │                         │
    │                         │
    │                         │
    │                         │
    │                         │
    │                         │
    │                         │
    │                         │
    │                         │
    │                         │
    └─────────────────────────┘

    B2 (line 3) on clash.lbl: REFUSED
      text "£1249.00" (template line 2) collides with text "B2" (template line 3)
    ┌──────────────────────────────────────────────────┐
    │                                                  │
    │                                                  │
    │      ······························              │
    │      ···········£1249.00···········              │
    │      ······························              │
    │      #########·····················              │
    │      ···B2····                                   │
    │      ·········                                   │
    │      ·········                                   │
    │                                                  │
    │                                                  │
    │                                                  │
    │                                                  │
    │                                                  │
    │                                                  │
    │                                                  │
    │                                                  │
    │                                                  │
    │                                                  │
    │                                                  │
    │                                                  │
    │                                                  │
    │                                                  │
    │                                                  │
    │                                                  │
    │                                                  │
    │                                                  │
    │                                                  │
    │                                                  │
    │                                                  │
    └──────────────────────────────────────────────────┘

    · text's box   ▌ ▀ bars   ░ blank margin   # clash   ! edge is crossed
    1 product checked, 1 won't print cleanly

    """
}

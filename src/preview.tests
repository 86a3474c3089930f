import ./commands { Align, Command, Field, Rotation, Stock }
import ./helpers { label_from, label_of }
import ./old_module { OldModule }
import ./template { Mistake }

fn lines_of(label: Label) -> List<Text> { draw(label, faults.find(label)) }

fn picture(commands: Str) -> Text { lines_of(label_of(commands)).join("\n") }

fn picture_of_template(source: Str) -> Text { lines_of(label_from(source)).join("\n") }

test "text, bars, margins, clashes and crossed edges are drawn" {
  commands = `M14,14 T"Tea 2" M330,0 T"Coffee" M100,84 H56 C"A" M203,98 T"12" M380,84 R90 T"Up"`
  expect picture(commands) == """
    ┌─────────────────────────────────────────────────────────┐
    │                                               ··········!
    │  ·············                                ···Coff···!
    │  ··Tea······2·                                ··········!
    │  ·············                                          │
    │                                                         │
    │                                                         │
    │           ░░░▌▌▌▌▌▌▌▌▌▌▌▌▌░░░                   ··U··   │
    │           ░░░▌▌▌▌▌▌▌▌▌▌▌▌▌░░#·····              ··p··   │
    │           ░░░▌▌▌▌▌▌▌▌▌▌▌▌▌░░#·12··              ·····   │
    │           ░░░▌▌▌▌▌▌▌▌▌▌▌▌▌░░#·····                      │
    │                                                         │
    │                                                         │
    │                                                         │
    │                                                         │
    └─────────────────────────────────────────────────────────┘
    """
}

test "turned text reads the way that it prints" {
  lines = lines_of(label_of(`M200,100 R180 T"abc" R270 T"xyz"`))
  expect lines.any(line => line.contains("cba"))
  expect lines.filter_map(line => "xyz".char_list().first_where(char => line.char_list().has(char)))
    == ['z', 'y', 'x']
}

test "a fault of one dot is shown, and fields that only touch show none" {
  expect picture(`T"12" M39,34 T"12"`).contains("#")
  expect picture(`M361,0 T"12"`).contains("!")
  touching = picture(`T"12" M40,0 T"12" M360,165 T"12"`)
  expect not touching.contains("#") and not touching.contains("!")
}

test "text that's too small for a cell each is cut short with an ellipsis" {
  label = label_from(`L203,2000,500 S4 T"Lentils and other pulses"`)
  expect lines_of(label)[1].starts_with("│Lentils a…")
}

test "any label is drawn as a neat rectangle, with a ! just if it crosses an edge" (
  stock: Stock,
  steps: List<Command>,
) {
  var commands: List<Command> = [:label(stock)]
  for step in steps {
    if step is :label(_) | :place(_) { continue }  // These two fields stand in for any others.
    commands.push(step)
    commands.push(:place(Field { kind: :text, content: " il W".bytes }))
    commands.push(:place(Field { kind: :code128, content: "A".bytes }))
  }

  label = label_from(OldModule.save(commands)) catch Mistake(_) { return }
  lines = lines_of(label)

  // Turned text or a clash can give a tall label a square one's rows for each square of its height.
  has_clash = faults.find(label).any(fault => fault is :collides(_, _) | :enters_margin(_, _))
  is_detailed = has_clash or label.marks.any(mark => not is_across(mark.field.rotation))
  most_rows = if is_detailed { 62 * label.bounds.bottom.ceil_div(label.bounds.right) } else { 62 }

  // Only a field that's thinner than an unstretched cell can add a row or a column.
  cell = max(label.bounds.right, label.bounds.bottom).ceil_div(60)
  inks = label.marks.filter_map(mark => shared(mark.ink, label.bounds))
  expect lines.size <= most_rows + inks.count(ink => ink.bottom - ink.top < 2 * cell)
  expect lines[0].char_count() <= 122 + inks.count(ink => ink.right - ink.left < cell)
  expect lines.all(line => line.char_count() == lines[0].char_count())
  expect lines.any(line => line.contains("!"))
    == faults.find(label).any(fault => fault is :crosses_edge(_) | :margin_crosses_edge(_))
}

test "a ! is on the edge that's crossed, and on no other" {
  (at, edge) = each(("-1,80", 0), ("361,80", 1), ("180,-1", 2), ("180,166", 3))
  rows = lines_of(label_of("M{at} T\"12\""))
  flagged = [
    rows.any(row => row.starts_with("!")),
    rows.any(row => row.ends_with("!")),
    rows[0].contains("!"),
    rows[rows.size - 1].contains("!"),
  ]

  for side, is_flagged in flagged { expect is_flagged == (side == edge) }
}

test "bars turn with their barcode" {
  turned = picture(`M200,50 R90 C"A"`)
  expect turned.contains("▀") and not turned.contains("▌")
}

test "lines of small print on a large label each get a row" {
  drawn = picture_of_template(`L203,1000,500 S6 M20,20 T"Contains nuts" N T"Keep chilled"`)
  expect drawn.contains("Contains") and drawn.contains("nuts") and drawn.contains("chilled")
}

test "small print at the very edge of a large label is drawn" {
  expect picture_of_template(`L203,1000,1500 S6 M20,1478 T"Best before"`).contains("Best")
}

type Inset = Int where 0 <= it <= 100  // in dots
type SmallPoints = Int where 4 <= it <= 12

data Sample { x: Inset, y: Inset, points: SmallPoints, rotation: Rotation, align: Align }

// One command's four digits don't reach across the largest label.
fn move_to(x: Int, y: Int) -> Text { "R0 M{x % 3},{y % 3}" + " J{x / 3},{y / 3}".repeat(3) }

// The fields crowd into one corner. The first is a barcode, and each other is a letter of its own.
// A barcode that's too small to scan is drawn as well, and is the likeliest to be lost.
test "every field of a clean label is in its preview" (
  stock: Stock,
  corner: (Bool, Bool),
  samples: [Sample; 8],
) {
  var source = "L{stock.dpi},{stock.width},{stock.height} Ud W1"
  bounds = label_from(source).bounds
  for at, sample in samples {
    x = if corner.0 { bounds.right - sample.x } else { Int(sample.x) }
    y = if corner.1 { bounds.bottom - sample.y } else { Int(sample.y) }
    field = if at == 0 { "H{sample.points} C" } else { "S{sample.points} T" }
    longer = "{source} {move_to(x, y)} R{sample.rotation.degrees} A{sample.align.name[..1]} "
      + "{field}\"{Char(u8('a' + at))}\""
    found = faults.find(label_from(longer))
    if found.all(fault => fault is :too_narrow(_) | :too_short(_)) { source = longer }
  }

  label = label_from(source)
  drawn = lines_of(label).join("\n")
  for mark in label.marks {
    if mark.field.kind is :text {
      expect drawn.count(mark.field.text) == 1
    } else {
      expect drawn.contains("▌") or drawn.contains("▀")
    }
  }
}

test "letters that fall off the label aren't drawn on it" {
  // There's room for 72 dots, and each W takes 34.
  expect not picture(`M328,20 T"WWWiiiiiiiiii"`).contains("i")

  // The letters that print start at the first W.
  drawn = picture(`M-68,20 T"illicitWWWW"`)
  expect not drawn.contains("t") and drawn.count("W") == 4
}

test "text that's just off the label doesn't hide text that's on it" {
  drawn = picture_of_template(`L203,1000,1500 Ud S4 T"a" M0,-11 T"b"`)
  expect drawn.contains("a") and not drawn.contains("b")
}

type Overshoot = Int where -60 <= it <= 60  // in dots
type Letter = Int where 0 <= it < 10

// Each letter is also laid out as a field by itself, which says where it prints.
test "a preview has just the letters that are at least half on the label" (
  letters: [Letter; 10],
  corner: (Bool, Bool),
  past: (Overshoot, Overshoot),
  rotation: Rotation,
) {
  x = past.0 + if corner.0 { 400 } else { 0 }
  y = past.1 + if corner.1 { 200 } else { 0 }
  start = "M{x},{y} R{rotation.degrees}"
  var text = "", printed = List<Char>()
  for letter in letters {
    char = "WiMl@jmtra".char_list()[letter]
    ink = label_of("{start} J{font.measure(text, 35).length},0 T\"{char}\"").marks[0].ink
    if 0 <= ink.left + ink.right <= 800 and 0 <= ink.top + ink.bottom <= 400 { printed.push(char) }
    text.push_char(char)
  }

  var drawn = picture("{start} T\"{text}\"").char_list()
  drawn.retain(char => text.char_list().has(char))
  if rotation is :west | :north { drawn.reverse() }
  expect drawn == printed
}

test "a field that's wholly off the label leaves nothing on it" {
  field = each(`M20,-11 T"b"`, `M-7,20 T"b"`, `W1 H1 M20,-3 C"b"`)
  drawn = picture_of_template("L203,1000,1500 Ud S4 {field}")
  expect drawn.char_list().all(char => "┌─┐│└┘! \n".char_list().has(char))
}

// Whether it has every character of "£1249.00", whichever way they read.
fn shows_price(source: Str) -> Bool {
  drawn = picture_of_template("{source} T\"£1249.00\"")
  "£1249.00".char_list().all(char => drawn.count("{char}") == "£1249.00".count("{char}"))
}

test "a price that's whole on a square label is whole on a tall one" {
  (width, height, place) = each(
    (250, 2800, "M30,20 S10"),
    (250, 2800, "M200,20 R90"),
    (250, 2800, "M200,200 R180"),
    (250, 2800, "M30,200 R270"),
    (1000, 1500, "M30,20 S6"),
  )

  expect shows_price("L203,{width},{width} {place}")
  expect shows_price("L203,{width},{height} {place}")
}

type Percent = Int where 0 <= it <= 100
type Repeats = Int where 2 <= it <= 12

data Run { x: Percent, y: Percent, points: SmallPoints, rotation: Rotation, repeats: Repeats }

// Each field repeats a letter of its own, and starts in the label's top square or a little below.
test "text that's whole on a square label is whole on any taller one" (
  stock: Stock,
  runs: [Run; 4],
) {
  (width, height) = (min(stock.width, stock.height), max(stock.width, stock.height))
  side = label_from("L{stock.dpi},{width},{width}").bounds.right
  var commands = "Ud"
  for at, run in runs {
    longer = "{commands} {move_to(side * run.x / 100, side * run.y / 80)} R{run.rotation.degrees} "
      + "S{run.points} T\"{"iWte"[at..at + 1].repeat(run.repeats)}\""

    // A # covers letters that aren't cut, so clashes have a test of their own.
    found = faults.find(label_from("L{stock.dpi},{width},{height} {longer}"))
    if not found.any(fault => fault is :collides(_, _)) { commands = longer }
  }

  square = picture_of_template("L{stock.dpi},{width},{width} {commands}")
  tall = picture_of_template("L{stock.dpi},{width},{height} {commands}")
  for at, run in runs {
    letter = "iWte"[at..at + 1]
    if square.count(letter) == run.repeats { expect tall.count(letter) == run.repeats }
  }
}

type Overlap = Int where 1 <= it <= 27   // in dots
type Strip = Int where 250 < it <= 9999  // in tenths of a millimeter

test "a clash covers no more of a tall label's text than of a square one's" (
  overlap: Overlap,
  height: Strip,
) {
  commands = "Ud M20,20 T\"aaaa\" J0,{28 - overlap} T\"eeee\""
  square = picture_of_template("L203,250,250 {commands}")
  tall = picture_of_template("L203,250,{height} {commands}")
  expect tall.contains("#")
  expect tall.count("a") >= square.count("a") and tall.count("e") >= square.count("e")
}

test "a clash that's off a tall label isn't drawn, but still gives it a square one's columns" {
  commands = `Ud M-99,-99 T"a" T"a"`
  tall = picture_of_template("L203,250,900 {commands}")
  expect not tall.contains("#")
  expect tall.lines()[0] == picture_of_template("L203,250,250 {commands}").lines()[0]
}

// The i is too thin for a column, and the fs need its extra one. The l's would do for the i too.
test "a field that's lower down takes no column from text in the top square" {
  commands = `Ud S4 M14,20 T"fff" M12,100 T"i" M11,900 T"l"`
  expect picture_of_template("L203,1000,{each(1000, 1500)} {commands}").contains("fff")
}

import ./commands { Align, Rotation }
import ./helpers { label_from, label_of }

fn faults_in(commands: Str) -> List<Fault> { find(label_of(commands)) }

// "12" is 40 x 35 dots, on a label of 400 x 200.
test "text may touch each edge, and is refused one dot further" {
  expect faults_in(`T"12" M360,165 T"12"`) == []
  expect faults_in("M{each("-1,0", "0,-1", "361,0", "0,166", "900,900")} T\"12\"")
    == [:crosses_edge(0)]
}

test "texts may touch, and collide one dot further" {
  expect faults_in(`T"12" M40,0 T"12" M0,35 T"12"`) == []
  expect faults_in(`T"12" M39,34 T"12"`) == [:collides(0, 1)]
}

// Its bars are at 100..192 x 60..110, and its margin at 80..212 x 56..114.
const bars = `M100,60 H50 C"A"`

test "text may touch a barcode's margin on any side, and is refused one dot further" {
  (touching, entering) =
    each(("40,70", "41,70"), ("212,70", "211,70"), ("120,21", "120,22"), ("120,114", "120,113"))
  expect faults_in("{bars} M{touching} T\"12\"") == []
  expect faults_in("{bars} M{entering} T\"12\"") == [:enters_margin(1, 0)]
  expect faults_in("M{entering} T\"12\" {bars}") == [:enters_margin(0, 1)]
}

test "two barcodes may share a margin, but not print in it" {
  expect faults_in("{bars} M212,60 C\"A\"") == []
  expect faults_in("{bars} M211,60 C\"A\"") == [:enters_margin(1, 0), :enters_margin(0, 1)]
}

expect faults_in(`M20,4 C"A"`) == []
expect faults_in(`M19,4 C"A"`) == [:margin_crosses_edge(0)]
expect faults_in(`M-1,4 C"A"`) == [:crosses_edge(0)]
expect faults_in(`M20,4 E"12"`) == [:unprintable(0)]
expect faults_in(`M-50,-50 T"" T"  "`) == []

type Spot = Int where 0 <= it <= 200

data Sample { x: Spot, y: Spot, rotation: Rotation, align: Align, is_barcode: Bool }

// Walks over the field a dot at a time, as FORMAT.md describes it. At 127 dpi, "12" in 8-point type
// is 16 x 14 dots. The barcode is 46 x 25 with a margin of 10 and 2, and is big enough to scan.
fn model_dots(sample: Sample, with_margin: Bool) -> List<(Int, Int)> {
  (length, height) = if sample.is_barcode { (46, 25) } else { (16, 14) }
  (ends, sides) = if sample.is_barcode and with_margin { (10, 2) } else { (0, 0) }
  start = -length * Int(sample.align) / 2
  var dots = List<(Int, Int)>()
  for along in start - ends..start + length + ends {
    for down in -sides..height + sides {
      var center = (2 * along + 1, 2 * down + 1)  // in half dots
      for _ in 0..sample.rotation.degrees / 90 { center = (-center.1, center.0) }
      dots.push((sample.x + center.0.floor_div(2), sample.y + center.1.floor_div(2)))
    }
  }

  dots
}

fn model_is_clean(samples: [Sample]) -> Bool {
  for at, sample in samples {
    reserved = Set.of(model_dots(sample, true))
    for (x, y) in reserved {
      if not (0 <= x < 400 and 0 <= y < 200) { return false }
    }

    for other_at, other in samples {
      if other_at != at and model_dots(other, false).any(dot => reserved.has(dot)) { return false }
    }
  }

  true
}

fn expect_model_verdict(samples: [Sample]) {
  var commands = "L127,800,400 Ud S8 W1 H25"
  for sample in samples {
    commands.add(" M{sample.x},{sample.y} R{sample.rotation.degrees} A{sample.align.name[..1]}")
    commands.add(if sample.is_barcode { `C"A"` } else { `T"12"` })
  }

  expect find(label_from(commands)).is_empty() == model_is_clean(samples)
}

test "verdicts match a model that paints every dot" (samples: [Sample; 3]) {
  for count in 1..=3 { expect_model_verdict(samples[..count]) }
}

// Generated fields seldom just touch, so this slides text across a barcode and off the label.
test "verdicts match the model at every step of a slide" {
  rotation = each(Rotation.all)
  barcode = Sample { x: 60, y: 60, rotation, align: each(Align.all), is_barcode: true }
  for step in 0..140 {
    text = Sample { x: step, y: 60, rotation: :west, align: :center, is_barcode: false }
    expect_model_verdict([barcode, text])
    expect_model_verdict([Sample { ..text, x: 60, y: step, rotation }, barcode])
  }
}

test "a barcode is refused just if it's under the least size, at every dpi and bar width" {
  (field, least_mm) = each((`E"5012345678900"`, 0.249), (`C"A1"`, 0.16))
  for dpi in 100..=600 {
    least_height = (5.0 / 25.4 * F64(dpi)).round().to_int() else panic("it's small")
    for width in 1..=10 {
      start = "L{dpi},9999,9999 M500,500 W{width}"
      narrow: List<Fault> = if F64(width) * 25.4 / F64(dpi) < least_mm {
        [:too_narrow(0)]
      } else {
        []
      }

      expect find(label_from("{start} Um H50 {field}")) == narrow
      expect find(label_from("{start} Ud H{least_height} {field}")) == narrow
      expect find(label_from("{start} Ud H{least_height - 1} {field}")) == narrow + [:too_short(0)]
    }
  }
}

test "a barcode's size doesn't depend on how it's turned" {
  start = "M200,100 Ac R{each(0, 90, 180, 270)}"
  expect faults_in("{start} H50 C\"A\"") == []
  expect faults_in("{start} W1 H49 C\"A\"") == [:too_narrow(0), :too_short(0)]
}

test "text has no least size, and nor has a barcode that can't hold its content" {
  expect faults_in(`W1 H1 S4 T"12"`) == []
  expect faults_in(`W1 H1 E"12" C""`) == [:unprintable(0), :unprintable(1)]
}

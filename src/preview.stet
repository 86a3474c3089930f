// Draws a label in characters. It's only a picture: verdicts come from the dots, and not from here.

import ./commands { Kind, Rotation }
import ./faults { Fault }
import ./font
import ./geometry { Rect }
import ./label { Label, Mark }

pub const legend = "· text's box   ▌ ▀ bars   ░ blank margin   # clash   ! edge is crossed"

const columns_in_square = 60     // about how wide a square label's picture starts
const widths_in_cell_height = 2  // as in a terminal
const max_stretch = 2            // how many times larger a square label's picture can be drawn

// How many dots one character of the picture stands for.
data CellSize { width: Int, height: Int }

// The part of a field that's on the label. A barcode has no `chars`.
data Visible { kind: Kind, rotation: Rotation, ink: Rect, chars: List<Char> }

// Turns dots into cells, in one direction. It keeps edges in order, so fields that share no dot
// share no cell. There's an extra cell just before each of `extra_cells`, which are in dots.
data Axis { dots_per_cell: Int, extra_cells: List<Int> = [] }

data Scale { across: Axis, down: Axis }

// The label is at columns 0..width and rows 0..height, and the frame is one cell outside that.
data Canvas { width: Int, height: Int, rows: List<List<Char>> }

// `faults` are the ones that were found in this label.
pub fn draw(label: Label, faults: [Fault]) -> List<Text> {
  fields = label.marks.filter_map(mark => visible_part(mark, label.bounds))
  has_clash = faults.any(fault => fault is :collides(_, _) | :enters_margin(_, _))
  scale = choose_scale(label.bounds, fields, has_clash)
  area = scale.cells(label.bounds)
  var canvas = Canvas(area.right, area.bottom)
  for mark in label.marks {
    if shared(mark.reserved, label.bounds) is some(part) { canvas.fill(scale.cells(part), '░') }
  }

  for field in fields { canvas.draw_ink(field, scale.cells(field.ink)) }

  // Faults are found in dots, so that rounding to cells can neither hide one nor invent one.
  for mark in label.marks {
    canvas.flag_edges(mark.reserved, label.bounds, scale.cells(mark.reserved))
  }

  for fault in faults {
    match fault {
      :collides(first, second) => {
        canvas.flag_clash(label.marks[first], label.marks[second], label.bounds, scale)
        canvas.flag_clash(label.marks[second], label.marks[first], label.bounds, scale)
      }
      :enters_margin(at, barcode) =>
        canvas.flag_clash(label.marks[at], label.marks[barcode], label.bounds, scale)
      else => {}
    }
  }

  canvas.rows.map(row => {
    var line = ""
    for char in row { line.push_char(char) }
    line
  })
}

fn shared(a: Rect, b: Rect) -> Rect? {
  if not a.overlaps(b) { return none }
  Rect {
    left: max(a.left, b.left),
    top: max(a.top, b.top),
    right: min(a.right, b.right),
    bottom: min(a.bottom, b.bottom),
  }
}

fn is_across(rotation: Rotation) -> Bool { rotation is :east | :west }

fn visible_part(mark: Mark, bounds: Rect) -> Visible? {
  Visible {
    kind: mark.field.kind,
    rotation: mark.field.rotation,
    ink: try shared(mark.ink, bounds),
    chars: if mark.field.kind is :text { visible_chars(mark, bounds) } else { [] },
  }
}

// The characters whose middles are on the label. Their widths differ, so this goes by dots.
fn visible_chars(mark: Mark, bounds: Rect) -> List<Char> {
  (ink, rotation) = (mark.ink, mark.field.rotation)
  type_size = if is_across(rotation) { ink.bottom - ink.top } else { ink.right - ink.left }
  var visible = List<Char>(), start = 0
  for char in inked_chars(mark) {
    extent = font.measure("{char}", type_size) catch _ { panic("a mark's text is in the font") }
    along = 2 * start + extent.length  // This and the middle are in half dots.
    (x, y) = match rotation {
      :east => (2 * ink.left + along, ink.top + ink.bottom)
      :south => (ink.left + ink.right, 2 * ink.top + along)
      :west => (2 * ink.right - along, ink.top + ink.bottom)
      :north => (ink.left + ink.right, 2 * ink.bottom - along)
    }

    if 2 * bounds.left <= x <= 2 * bounds.right and 2 * bounds.top <= y <= 2 * bounds.bottom {
      visible.push(char)
    }

    start += extent.length
  }

  visible
}

fn inked_chars(mark: Mark) -> List<Char> {
  chars = mark.field.text.char_list()
  first = chars.find_where(char => not font.is_space(char)) else panic("a mark isn't blank")
  last = chars.find_last_where(char => not font.is_space(char)) else panic("a mark isn't blank")
  chars[first..last + 1]
}

// Cells start large, and shrink until every character has one or they're as small as they may be.
fn choose_scale(bounds: Rect, fields: [Visible], has_clash: Bool) -> Scale {
  wanted = starting_cell(bounds, has_clash).shrunk_to_fit(fields)
  limit = smallest_cell(bounds)
  var scale = Scale {
    across: Axis { dots_per_cell: max(wanted.width, limit.width) },
    down: Axis { dots_per_cell: max(wanted.height, limit.height) },
  }

  // The top square goes first, so that it has the extra cells that a square label would.
  if top_square(bounds) is some(square) {
    scale.make_room(fields.filter_map(field => shared(field.ink, square)))
  }

  scale.make_room(fields.map(field => field.ink))
  scale
}

// It goes by the longer side, to keep the picture small. With a clash it goes by the width, since a
// # would cover more text in larger cells.
fn starting_cell(bounds: Rect, has_clash: Bool) -> CellSize {
  cell_for_square(if has_clash { bounds.right } else { max(bounds.right, bounds.bottom) })
}

// It goes by the width alone, so text that's whole on a square label is whole on a taller one.
fn smallest_cell(bounds: Rect) -> CellSize {
  cell = cell_for_square(bounds.right)
  CellSize { width: cell.width.ceil_div(max_stretch), height: cell.height.ceil_div(max_stretch) }
}

fn cell_for_square(side: Int) -> CellSize {
  width = side.ceil_div(columns_in_square)
  CellSize { width, height: width * widths_in_cell_height }
}

fn CellSize.shrunk_to_fit(self, fields: [Visible]) -> CellSize {
  var width = @width, height = @height
  for field in fields {
    if field.chars.is_empty() { continue }
    if is_across(field.rotation) {
      width = min(width, (field.ink.right - field.ink.left) / field.chars.size)
    } else {
      height = min(height, (field.ink.bottom - field.ink.top) / field.chars.size)
    }
  }

  CellSize { width, height }
}

// This is none unless the label is taller than it's wide.
fn top_square(bounds: Rect) -> Rect? {
  if bounds.bottom > bounds.right { Rect { ..bounds, bottom: bounds.right } } else { none }
}

fn Scale.make_room(edit self, inks: [Rect]) {
  @across.make_room(inks.map(ink => (ink.left, ink.right)))
  @down.make_room(inks.map(ink => (ink.top, ink.bottom)))
}

// A span that would round to nothing gets an extra cell. Taking them by their ends adds the fewest.
fn Axis.make_room(edit self, spans: [(Int, Int)]) {
  for (start, end) in spans.sorted_by(span => span.1) {
    if @edge(start) == @edge(end) { @extra_cells.push(end) }
  }
}

fn Axis.edge(self, dots: Int) -> Int {
  nearest = (dots + @dots_per_cell / 2).floor_div(@dots_per_cell)
  nearest + @extra_cells.count(extra => extra <= dots)
}

// A margin or a clash may round to nothing, so this keeps at least one cell each way.
fn Scale.cells(self, rect: Rect) -> Rect {
  left = @across.edge(rect.left)
  top = @down.edge(rect.top)
  Rect {
    left,
    top,
    right: max(@across.edge(rect.right), left + 1),
    bottom: max(@down.edge(rect.bottom), top + 1),
  }
}

fn Canvas.new(width: Int, height: Int) -> Canvas {
  var rows: List<List<Char>> = ["┌{"─".repeat(width)}┐".char_list()]
  rows.grow_by(height, "│{" ".repeat(width)}│".char_list())
  rows.push("└{"─".repeat(width)}┘".char_list())
  Canvas { width, height, rows }
}

fn Canvas.put(edit self, x: Int, y: Int, char: Char) {
  require 0 <= x < @width and 0 <= y < @height

  @rows[y + 1][x + 1] = char
}

// Whatever falls off the label is clipped, as it is in print.
fn Canvas.fill(edit self, cells: Rect, char: Char) {
  for y in max(cells.top, 0)..min(cells.bottom, @height) {
    for x in max(cells.left, 0)..min(cells.right, @width) { @put(x, y, char) }
  }
}

// The cells on the label that are closest to these.
fn Canvas.nearest(self, cells: Rect) -> Rect {
  Rect {
    left: cells.left.clamp(0, @width - 1),
    top: cells.top.clamp(0, @height - 1),
    right: cells.right.clamp(1, @width),
    bottom: cells.bottom.clamp(1, @height),
  }
}

fn Canvas.flag_edges(edit self, rect: Rect, bounds: Rect, cells: Rect) {
  near = @nearest(cells)
  for y in near.top..near.bottom {
    if rect.left < bounds.left { @rows[y + 1][0] = '!' }
    if rect.right > bounds.right { @rows[y + 1][@width + 1] = '!' }
  }

  for x in near.left..near.right {
    if rect.top < bounds.top { @rows[0][x + 1] = '!' }
    if rect.bottom > bounds.bottom { @rows[@height + 1][x + 1] = '!' }
  }
}

// Shows where `mark` prints in what `other` reserves, as far as that's on the label.
fn Canvas.flag_clash(edit self, mark: Mark, other: Mark, bounds: Rect, scale: Scale) {
  clash = shared(mark.ink, other.reserved) else panic("the fields of a clash overlap")
  if shared(clash, bounds) is some(part) { @fill(@nearest(scale.cells(part)), '#') }
}

fn Canvas.draw_ink(edit self, field: Visible, cells: Rect) {
  if field.kind is not :text {
    return @fill(cells, if is_across(field.rotation) { '▌' } else { '▀' })
  }

  @fill(cells, '·')
  middle_x = (cells.left + cells.right - 1).floor_div(2)
  middle_y = (cells.top + cells.bottom - 1).floor_div(2)
  length = if is_across(field.rotation) {
    cells.right - cells.left
  } else {
    cells.bottom - cells.top
  }

  for (along, char) in spread(field.chars, length) {
    match field.rotation {
      :east => @put(cells.left + along, middle_y, char)
      :south => @put(middle_x, cells.top + along, char)
      :west => @put(cells.right - 1 - along, middle_y, char)
      :north => @put(middle_x, cells.bottom - 1 - along, char)
    }
  }
}

// Gives each character a cell. Each word is kept together, in the middle of its share of the box.
fn spread(chars: [Char], length: Int) -> List<(Int, Char)> {
  if chars.size > length {
    return List.filled_by(length, at => (Int(at), if at == length - 1 { '…' } else { chars[at] }))
  }

  var placed = List<(Int, Char)>(), start = 0
  for word in chars.split_where(font.is_space) {
    for at, char in word {
      twice_middle = 2 * start + word.size
      shift = twice_middle * (length - chars.size) / (2 * chars.size)
      placed.push((start + at + shift, char))
    }

    start += word.size + 1
  }

  placed
}

// Draws a label in characters. It's only a picture: verdicts come from the dots, and not from here.

import ./font
import ./geometry { Rect }
import ./label { Label, Mark }

pub const legend = "· text's box   ▌ ▀ bars   ░ blank margin   # clash   ! edge is crossed"

// Turns dots into cells, in one direction. It keeps edges in order, so fields that share no dot
// share no cell. There's an extra cell just before each of `extra_cells`, which are in dots.
data Axis { dots_per_cell: Int, extra_cells: List<Int> }

data Scale { across: Axis, down: Axis }

// The label is at columns 0..width and rows 0..height, and the frame is one cell outside that.
data Canvas { width: Int, height: Int, rows: List<List<Char>> }

pub fn draw(label: Label) -> List<Text> {
  scale = choose_scale(label)
  area = scale.cells(label.bounds)
  var canvas = Canvas(area.right, area.bottom)
  for mark in label.marks { canvas.fill(scale.cells(mark.reserved), '░') }
  for mark in label.marks {
    canvas.draw_ink(mark, scale.cells(mark.ink), is_clipped: not mark.ink.is_within(label.bounds))
  }

  // Faults are found in dots, so that rounding to cells can neither hide one nor invent one.
  for at, mark in label.marks {
    canvas.flag_edges(mark.reserved, label.bounds, scale.cells(mark.reserved))
    for other_at, other in label.marks {
      if other_at == at { continue }
      clash = shared(mark.ink, other.reserved) else continue
      on_label = shared(clash, label.bounds) else continue
      canvas.fill(canvas.nearest(scale.cells(on_label)), '#')
    }
  }

  canvas.rows.map(row => {
    var line = ""
    for char in row { line.push_char(char) }
    line
  })
}

fn shared(a: Rect, b: Rect) -> Rect? {
  if not a.overlaps(b) { return none }
  Rect {
    left: max(a.left, b.left),
    top: max(a.top, b.top),
    right: min(a.right, b.right),
    bottom: min(a.bottom, b.bottom),
  }
}

fn is_across(mark: Mark) -> Bool { mark.field.rotation is :east | :west }

fn inked_chars(mark: Mark) -> List<Char> {
  chars = mark.field.text.char_list()
  first = chars.find_where(char => not font.is_blank(char)) else panic("a mark isn't blank")
  last = chars.find_last_where(char => not font.is_blank(char)) else panic("a mark isn't blank")
  chars[first..last + 1]
}

// A picture is about 60 columns wide, with cells twice as high as they're wide, like a terminal's.
// It's stretched up to twice as far either way if that gives every character a cell.
fn choose_scale(label: Label) -> Scale {
  usual = max(label.bounds.right, label.bounds.bottom).ceil_div(60)
  var across = usual, down = 2 * usual
  for mark in label.marks {
    if mark.field.kind is not :text { continue }
    count = inked_chars(mark).size
    if is_across(mark) {
      across = min(across, (mark.ink.right - mark.ink.left) / count)
    } else {
      down = min(down, (mark.ink.bottom - mark.ink.top) / count)
    }
  }

  inks = label.marks.filter_map(mark => shared(mark.ink, label.bounds))
  Scale {
    across: Axis(max(across, usual.ceil_div(2)), inks.map(ink => (ink.left, ink.right))),
    down: Axis(max(down, usual), inks.map(ink => (ink.top, ink.bottom))),
  }
}

// A span that would round to nothing gets an extra cell. Taking them by their ends adds the fewest.
fn Axis.new(dots_per_cell: Int, spans: [(Int, Int)]) -> Axis {
  var axis = Axis { dots_per_cell, extra_cells: [] }
  for (start, end) in spans.sorted_by(span => span.1) {
    if axis.edge(start) == axis.edge(end) { axis.extra_cells.push(end) }
  }

  axis
}

fn Axis.edge(self, dots: Int) -> Int {
  nearest = (dots + @dots_per_cell / 2).floor_div(@dots_per_cell)
  nearest + @extra_cells.count(extra => extra <= dots)
}

// A margin or a clash may round to nothing, so this keeps at least one cell each way.
fn Scale.cells(self, rect: Rect) -> Rect {
  left = @across.edge(rect.left)
  top = @down.edge(rect.top)
  Rect {
    left,
    top,
    right: max(@across.edge(rect.right), left + 1),
    bottom: max(@down.edge(rect.bottom), top + 1),
  }
}

fn Canvas.new(width: Int, height: Int) -> Canvas {
  var rows: List<List<Char>> = ["┌{"─".repeat(width)}┐".char_list()]
  rows.grow_by(height, "│{" ".repeat(width)}│".char_list())
  rows.push("└{"─".repeat(width)}┘".char_list())
  Canvas { width, height, rows }
}

// Whatever falls off the label is clipped, as it is in print.
fn Canvas.put(edit self, x: Int, y: Int, char: Char) {
  if 0 <= x < @width and 0 <= y < @height { @rows[y + 1][x + 1] = char }
}

fn Canvas.fill(edit self, cells: Rect, char: Char) {
  for y in max(cells.top, 0)..min(cells.bottom, @height) {
    for x in max(cells.left, 0)..min(cells.right, @width) { @put(x, y, char) }
  }
}

// The cells on the label that are closest to these.
fn Canvas.nearest(self, cells: Rect) -> Rect {
  Rect {
    left: cells.left.clamp(0, @width - 1),
    top: cells.top.clamp(0, @height - 1),
    right: cells.right.clamp(1, @width),
    bottom: cells.bottom.clamp(1, @height),
  }
}

fn Canvas.flag_edges(edit self, rect: Rect, bounds: Rect, cells: Rect) {
  near = @nearest(cells)
  for y in near.top..near.bottom {
    if rect.left < bounds.left { @rows[y + 1][0] = '!' }
    if rect.right > bounds.right { @rows[y + 1][@width + 1] = '!' }
  }

  for x in near.left..near.right {
    if rect.top < bounds.top { @rows[0][x + 1] = '!' }
    if rect.bottom > bounds.bottom { @rows[@height + 1][x + 1] = '!' }
  }
}

fn Canvas.draw_ink(edit self, mark: Mark, cells: Rect, is_clipped: Bool) {
  if mark.field.kind is not :text {
    return @fill(cells, if is_across(mark) { '▌' } else { '▀' })
  }

  @fill(cells, '·')
  middle_x = (cells.left + cells.right - 1).floor_div(2)
  middle_y = (cells.top + cells.bottom - 1).floor_div(2)
  length = if is_across(mark) { cells.right - cells.left } else { cells.bottom - cells.top }
  for (along, char) in spread(inked_chars(mark), length, is_clipped) {
    match mark.field.rotation {
      :east => @put(cells.left + along, middle_y, char)
      :south => @put(middle_x, cells.top + along, char)
      :west => @put(cells.right - 1 - along, middle_y, char)
      :north => @put(middle_x, cells.bottom - 1 - along, char)
    }
  }
}

// Gives each character a cell. Each word is kept together, in the middle of its share of the box.
// But clipped text is spread letter by letter, or the lost letters might be drawn on the label.
fn spread(chars: [Char], length: Int, is_clipped: Bool) -> List<(Int, Char)> {
  if chars.size > length {
    return List.filled_by(length, at => (Int(at), if at == length - 1 { '…' } else { chars[at] }))
  }

  var placed = List<(Int, Char)>(), start = 0
  for word in chars.split_where(font.is_blank) {
    for at, char in word {
      twice_middle = if is_clipped { 2 * (start + at) + 1 } else { 2 * start + word.size }
      shift = twice_middle * (length - chars.size) / (2 * chars.size)
      placed.push((start + at + shift, char))
    }

    start += word.size + 1
  }

  placed
}

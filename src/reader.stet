// The new reader. It obeys a template's commands in order, and leaves a box for each field.

import ./commands { Align, BarWidth, Command, Dpi, Field, Number, Points, Rotation, Stock, Unit }
import ./meaning { Spot, in_dots, spot }
import ./syntax { Parser }
import ./template { Coordinate, FieldBox, Length, Mistake, Point, Reason, Template }
import ./units { to_dots }

// Everything that one command leaves for the next.
data Pen {
  dpi: Dpi,
  unit: Unit = :tenth_mm,
  cursor: Point = Point { x: 0, y: 0 },
  line_start: Point = Point { x: 0, y: 0 },
  rotation: Rotation = :east,
  align: Align = :left,
  type_size: Length,
  bar_width: BarWidth = 2,
  bar_height: Length,
}

pub fn read(source: [u8]) -> Template {
  claim if succeeds { last read_commands returned template and template == result }

  var parser = Parser.new(source)
  read_commands(edit parser) catch reason { fail Mistake { line: parser.line, reason } }
}

// The old reader doesn't give the dpi, so it's no part of the Template that the two compare.
pub fn read_dpi(source: [u8]) -> Dpi {
  claim if succeeds {
    any read_stock(_) returned stock { result == stock.dpi }
  }

  var parser = Parser.new(source)
  stock = read_stock(edit parser) catch reason { fail Mistake { line: parser.line, reason } }
  stock.dpi
}

fn read_stock(edit parser: Parser) -> Stock {
  some(:label(stock)) = parser.next_command() else fail Reason.no_label
  stock
}

fn read_commands(edit parser: Parser) -> Template {
  proved require parser.given.is_empty()

  // It reads to the end, and each field gets a box with the settings that are in force there.
  claim if succeeds {
    parser.is_at_end()
      and parser.given.first() is some(:label(stock))
      and result.width == in_dots(stock.width, :tenth_mm, stock.dpi)
      and result.height == in_dots(stock.height, :tenth_mm, stock.dpi)
      and meaning.are_boxes_of(result.boxes, parser.given, stock.dpi)
  }

  stock = read_stock(edit parser)
  var pen = Pen.new(stock.dpi), boxes = List<FieldBox>()
  while parser.next_command() is some(command) {
    invariant pen.is_left_by(parser.given) and meaning.are_boxes_of(boxes, parser.given, pen.dpi)

    pen.obey(command)
    if command is :place(field) { boxes.push(pen.box(field, parser.line)) }
  }

  Template {
    width: to_dots(stock.width, :tenth_mm, stock.dpi),
    height: to_dots(stock.height, :tenth_mm, stock.dpi),
    boxes,
  }
}

fn Pen.new(dpi: Dpi) -> Pen {
  Pen { dpi, type_size: type_dots(10, dpi), bar_height: to_dots(100, :tenth_mm, dpi) }
}

fn Pen.obey(edit self, command: Command) {
  // Each setting lasts until its own command changes it.
  claim @dpi == old @dpi
  claim command is :unit(_) or @unit == old @unit
  claim command is :rotate(_) or @rotation == old @rotation
  claim command is :align(_) or @align == old @align
  claim command is :type_size(_) or @type_size == old @type_size
  claim command is :bar_width(_) or @bar_width == old @bar_width
  claim command is :bar_height(_) or @bar_height == old @bar_height
  claim command is :move(_) | :new_line or @line_start == old @line_start
  claim command is :move(_) | :jog(_) | :new_line or @cursor == old @cursor

  // And that command does set it, unless FORMAT.md rules the command out.
  claim succeeds == (old self).can_obey(command)
  claim if succeeds { spot(@cursor) == (old self).destination(command) }
  claim if succeeds {
    match command {
      :unit(unit) => @unit == unit
      :rotate(rotation) => @rotation == rotation
      :align(align) => @align == align
      :type_size(points) => @type_size == points * @dpi / 72
      :bar_width(width) => @bar_width == width
      :bar_height(height) => @bar_height == in_dots(height, @unit, @dpi)
      :move(_) | :new_line => @line_start == @cursor
      :label(_) | :jog(_) | :place(_) => true
    }
  }

  match command {
    :label(_) => fail Reason.second_label
    :unit(unit) => @unit = unit
    :move(position) => @start_line(within_reach(@dots(position.x), @dots(position.y)))
    :jog(offset) => @cursor = step(@cursor, @rotation, @dots(offset.along), @dots(offset.down))
    :new_line => @start_line(step(@line_start, @rotation, 0, @type_size + @type_size / 5))
    :rotate(rotation) => @rotation = rotation
    :type_size(points) => @type_size = type_dots(points, @dpi)
    :align(align) => @align = align
    :bar_width(width) => @bar_width = width
    :bar_height(height) => @bar_height = Length.of(@dots(height)) else fail Reason.bad_value
    :place(_) => {}
  }
}

spec fn Pen.is_left_by(self, commands: [Command]) -> Bool {
  @unit == meaning.unit_after(commands)
    and @rotation == meaning.rotation_after(commands)
    and @align == meaning.align_after(commands)
    and @type_size == meaning.type_size_after(commands, @dpi)
    and @bar_width == meaning.bar_width_after(commands)
    and @bar_height == meaning.bar_height_after(commands, @dpi)
    and spot(@line_start) == meaning.line_start_after(commands, @dpi)
    and spot(@cursor) == meaning.cursor_after(commands, @dpi)
}

spec fn Pen.destination(self, command: Command) -> Spot {
  match command {
    :move(to) => Spot { x: in_dots(to.x, @unit, @dpi), y: in_dots(to.y, @unit, @dpi) }
    :jog(jog) => {
      along = in_dots(jog.along, @unit, @dpi)
      spot(@cursor).moved(@rotation, along, in_dots(jog.down, @unit, @dpi))
    }
    :new_line => spot(@line_start).moved(@rotation, 0, 6 * @type_size / 5)
    else => spot(@cursor)
  }
}

spec fn Pen.can_obey(self, command: Command) -> Bool {
  match command {
    :label(_) => false
    :bar_height(height) => 1 <= in_dots(height, @unit, @dpi) <= 32767
    else => @destination(command).is_within_reach()
  }
}

fn Pen.start_line(edit self, point: Point) {
  @line_start = point
  @cursor = point
}

fn Pen.box(self, field: Field, line: Int) -> FieldBox {
  FieldBox {
    kind: field.kind,
    anchor: @cursor,
    rotation: @rotation,
    align: @align,
    height: if field.kind is :text { @type_size } else { @bar_height },
    bar_width: @bar_width,
    content: field.content,
    line,
  }
}

// The old reader rounds each length by itself, and not their total, so this has to as well.
fn Pen.dots(self, length: Number) -> Int { to_dots(length, @unit, @dpi) }

// Unlike a length, a type size rounds down.
fn type_dots(points: Points, dpi: Dpi) -> Length { points * dpi / 72 }

fn step(from: Point, rotation: Rotation, along: Int, down: Int) -> Point {
  match rotation {
    :east => within_reach(from.x + along, from.y + down)
    :south => within_reach(from.x - down, from.y + along)
    :west => within_reach(from.x - along, from.y - down)
    :north => within_reach(from.x + down, from.y - along)
  }
}

fn within_reach(x: Int, y: Int) -> Point {
  Point {
    x: Coordinate.of(x) else fail Reason.out_of_reach,
    y: Coordinate.of(y) else fail Reason.out_of_reach,
  }
}

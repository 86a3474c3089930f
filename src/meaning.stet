// What commands mean, by FORMAT.md. The new reader is proved against this, and none of it runs.

import ./commands { Align, Command, Field, Rotation, Unit }
import ./template { FieldBox, Point }

// A point that may be beyond the printer's reach.
pub spec data Spot { x: Int, y: Int }

pub spec fn spot(point: Point) -> Spot { Spot { x: point.x, y: point.y } }

pub spec fn Spot.is_within_reach(self) -> Bool { -32768 <= @x <= 32767 and -32768 <= @y <= 32767 }

// `along` is the way that text reads, and `down` is toward the foot of its letters.
pub spec fn Spot.moved(self, rotation: Rotation, along: Int, down: Int) -> Spot {
  (cosine, sine) = match rotation.degrees {
    0 => (1, 0)
    90 => (0, 1)
    180 => (-1, 0)
    else => (0, -1)
  }

  Spot { x: @x + along * cosine - down * sine, y: @y + along * sine + down * cosine }
}

// Rounds to the nearest dot, with halves away from zero.
pub spec fn in_dots(length: Int, unit: Unit, dpi: Int) -> Int {
  dots = match unit {
    :dots => length.abs()
    :tenth_mm => (length.abs() * dpi + 127) / 254
    :hundredth_inch => (length.abs() * dpi + 50) / 100
  }

  if length < 0 { -dots } else { dots }
}

// The setting that's in force after some commands is that of the latest one to set it, however
// long ago that was.
pub spec fn unit_after(commands: [Command]) -> Unit {
  last = commands.last() else return :tenth_mm
  if last is :unit(unit) { unit } else { unit_after(commands[..commands.size - 1]) }
}

pub spec fn rotation_after(commands: [Command]) -> Rotation {
  last = commands.last() else return :east
  if last is :rotate(rotation) { rotation } else { rotation_after(commands[..commands.size - 1]) }
}

pub spec fn align_after(commands: [Command]) -> Align {
  last = commands.last() else return :left
  if last is :align(align) { align } else { align_after(commands[..commands.size - 1]) }
}

pub spec fn bar_width_after(commands: [Command]) -> Int {
  last = commands.last() else return 2
  if last is :bar_width(width) { width } else { bar_width_after(commands[..commands.size - 1]) }
}

pub spec fn type_size_after(commands: [Command], dpi: Int) -> Int {
  last = commands.last() else return 10 * dpi / 72
  if last is :type_size(points) { return points * dpi / 72 }
  type_size_after(commands[..commands.size - 1], dpi)
}

// It's in the unit that was in force when it was set.
pub spec fn bar_height_after(commands: [Command], dpi: Int) -> Int {
  last = commands.last() else return in_dots(100, :tenth_mm, dpi)
  if last is :bar_height(height) {
    return in_dots(height, unit_after(commands[..commands.size - 1]), dpi)
  }

  bar_height_after(commands[..commands.size - 1], dpi)
}

pub spec fn line_start_after(commands: [Command], dpi: Int) -> Spot {
  last = commands.last() else return Spot { x: 0, y: 0 }
  earlier = commands[..commands.size - 1]
  unit = unit_after(earlier)
  start = line_start_after(earlier, dpi)
  match last {
    :move(to) => Spot { x: in_dots(to.x, unit, dpi), y: in_dots(to.y, unit, dpi) }
    :new_line => start.moved(rotation_after(earlier), 0, 6 * type_size_after(earlier, dpi) / 5)
    else => start
  }
}

pub spec fn cursor_after(commands: [Command], dpi: Int) -> Spot {
  last = commands.last() else return Spot { x: 0, y: 0 }
  earlier = commands[..commands.size - 1]
  unit = unit_after(earlier)
  cursor = cursor_after(earlier, dpi)
  match last {
    :move(_) | :new_line => line_start_after(commands, dpi)
    :jog(jog) => cursor.moved(
      rotation_after(earlier),
      in_dots(jog.along, unit, dpi),
      in_dots(jog.down, unit, dpi),
    )
    else => cursor
  }
}

// There's one box for each field, in order, with the settings that were in force there.
pub spec fn are_boxes_of(boxes: [FieldBox], commands: [Command], dpi: Int) -> Bool {
  last = commands.last() else return boxes.is_empty()
  earlier = commands[..commands.size - 1]
  :place(field) = last else return are_boxes_of(boxes, earlier, dpi)
  box = boxes.last() else return false
  is_box_of(box, field, earlier, dpi) and are_boxes_of(boxes[..boxes.size - 1], earlier, dpi)
}

pub spec fn is_box_of(box: FieldBox, field: Field, earlier: [Command], dpi: Int) -> Bool {
  box.kind == field.kind
    and box.content == field.content
    and spot(box.anchor) == cursor_after(earlier, dpi)
    and box.rotation == rotation_after(earlier)
    and box.align == align_after(earlier)
    and box.bar_width == bar_width_after(earlier)
    and box.height
      == if field.kind is :text {
        type_size_after(earlier, dpi)
      } else {
        bar_height_after(earlier, dpi)
      }
}

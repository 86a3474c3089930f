// Rectangles of printer dots.

import ./commands { Rotation }
import ./template { Point }

// It includes its left and top edges, and not its right and bottom ones. So two that only touch
// share no dot.
pub data Rect { left: Int, top: Int, right: Int, bottom: Int } where left < right and top < bottom

pub spec fn Rect.has(self, x: Int, y: Int) -> Bool { @left <= x < @right and @top <= y < @bottom }

pub fn Rect.overlaps(self, other: Rect) -> Bool {
  claim result == any x: Int, y: Int { @has(x, y) and other.has(x, y) }

  spec x = max(@left, other.left)
  spec y = max(@top, other.top)
  does_overlap =
    @left < other.right and other.left < @right and @top < other.bottom and other.top < @bottom
  prove if does_overlap { @has(x, y) and other.has(x, y) }
  does_overlap
}

pub fn Rect.is_within(self, outer: Rect) -> Bool {
  claim result == every x: Int, y: Int {
    if @has(x, y) { outer.has(x, y) }
  }

  prove @has(@left, @top) and @has(@right - 1, @bottom - 1)
  outer.left <= @left and @right <= outer.right and outer.top <= @top and @bottom <= outer.bottom
}

// Where a field's dot lands, if it's `along` dots from the anchor and `down` from the field's top.
// An anchor is a corner between dots, so the first dot to its left or above it is at -1.
pub spec fn Rect.has_turned(
  self,
  anchor: Point,
  rotation: Rotation,
  along: Int,
  down: Int,
) -> Bool {
  match rotation {
    :east => @has(anchor.x + along, anchor.y + down)
    :south => @has(anchor.x - down - 1, anchor.y + along)
    :west => @has(anchor.x - along - 1, anchor.y - down - 1)
    :north => @has(anchor.x + down, anchor.y - along - 1)
  }
}

// Takes a rectangle that's measured from a field's anchor, as the field reads, onto the label.
pub fn Rect.turned(self, anchor: Point, rotation: Rotation) -> Rect {
  claim every along: Int, down: Int {
    @has(along, down) == result.has_turned(anchor, rotation, along, down)
  }

  (left, top, right, bottom) = match rotation {
    :east => (@left, @top, @right, @bottom)
    :south => (-@bottom, @left, -@top, @right)
    :west => (-@right, -@bottom, -@left, -@top)
    :north => (@top, -@right, @bottom, -@left)
  }

  Rect {
    left: anchor.x + left,
    top: anchor.y + top,
    right: anchor.x + right,
    bottom: anchor.y + bottom,
  }
}

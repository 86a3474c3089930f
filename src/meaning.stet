// What FORMAT.md says that commands mean. The new reader is proved against this, and none of it
// runs.

import ./commands { Rotation, Unit }

// A point that may be beyond the printer's reach.
pub spec data Spot { x: Int, y: Int }

pub spec fn Spot.is_within_reach(self) -> Bool { -32768 <= @x <= 32767 and -32768 <= @y <= 32767 }

// `along` is the way that text reads, and `down` is toward the foot of its letters.
pub spec fn Spot.moved(self, rotation: Rotation, along: Int, down: Int) -> Spot {
  (cosine, sine) = match rotation.degrees {
    0 => (1, 0)
    90 => (0, 1)
    180 => (-1, 0)
    else => (0, -1)
  }

  Spot { x: @x + along * cosine - down * sine, y: @y + along * sine + down * cosine }
}

// Rounds to the nearest dot, with halves away from zero.
pub spec fn in_dots(length: Int, unit: Unit, dpi: Int) -> Int {
  dots = match unit {
    :dots => length.abs()
    :tenth_mm => (length.abs() * dpi + 127) / 254
    :hundredth_inch => (length.abs() * dpi + 50) / 100
  }

  if length < 0 { -dots } else { dots }
}

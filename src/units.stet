// Turns a length into printer dots.

import ./commands { Dpi, Number, Unit }
import ./meaning { in_dots }

// It rounds to the nearest dot, with halves away from zero, as the old reader does.
pub fn to_dots(length: Number, unit: Unit, dpi: Dpi) -> Int {
  claim result == in_dots(length, unit, dpi)

  per_inch: Int = match unit {
    :dots => return length
    :tenth_mm => 254
    :hundredth_inch => 100
  }

  Int(length).mul_div(dpi, per_inch, :half_up) else panic("four digits can't overflow")
}

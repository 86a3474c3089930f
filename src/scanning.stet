// The least size of a barcode, which is the stockroom's rule.

import ./commands { Dpi, Kind }
import ./meaning { in_dots }
import ./units

// A narrow bar is W x 25.4 / dpi millimeters wide, and that isn't rounded.
pub spec fn is_wide_enough(kind: Kind, bar_width: Int, dpi: Int) -> Bool {
  match kind {
    :text => true
    :code128 => bar_width * 25_400 >= 160 * dpi
    :ean13 => bar_width * 25_400 >= 249 * dpi
  }
}

pub spec fn is_high_enough(kind: Kind, height: Int, dpi: Int) -> Bool {
  kind is :text or height >= in_dots(50, :tenth_mm, dpi)
}

const microns_per_inch = 25_400

// In dots, as W gives it.
pub fn least_bar_width(kind: Kind, dpi: Dpi) -> Int {
  require kind is not :text
  claim is_wide_enough(kind, result, dpi) and not is_wide_enough(kind, result - 1, dpi)

  microns = if kind is :ean13 { 249 } else { 160 }
  (microns * dpi).ceil_div(microns_per_inch)
}

// It's 5 mm in dots, rounded as a template's lengths are, so that `Um H50` always passes.
pub fn least_height(dpi: Dpi) -> Int {
  claim result == in_dots(50, :tenth_mm, dpi)

  units.to_dots(50, :tenth_mm, dpi)
}

// The harms that rounding could do: bars of a true 5 mm are never refused, and none that pass are
// more than half a dot short of it.
pub proof fn rounding_does_no_harm(height: Int, dpi: Dpi) {
  claim if height * 254 >= 50 * dpi { height >= least_height(dpi) }
  claim if height >= least_height(dpi) { (2 * height + 1) * 254 >= 2 * 50 * dpi }
}

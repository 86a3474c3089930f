// What either reader makes of a template: positioned boxes, or the first mistake in it.

import ./commands { Align, BarWidth, Kind, Rotation }

// The printer counts dots in 16 bits, from the label's top left corner.
pub type Coordinate = Int where -32768 <= it <= 32767
pub type Length = Int where 1 <= it <= 32767

pub data Point { x: Coordinate, y: Coordinate }

// Where a field goes. Its length isn't known until a product fills it.
pub data FieldBox {
  kind: Kind,
  anchor: Point,  // where the cursor was
  rotation: Rotation,
  align: Align,
  height: Length,       // of the type or the bars
  bar_width: BarWidth,  // Only a barcode uses this.
  content: List<u8>,
  line: Int,
}

pub data Template { width: Length, height: Length, boxes: List<FieldBox> }

pub table Reason  | message: Str {
  unknown_command | "there's no such command"
  bad_value       | "a value is missing, malformed or out of range"
  bad_content     | "a field's content has to be in quotes, with no control characters"
  no_label        | "a template has to begin with L"
  second_label    | "a template can have only one L"
  out_of_reach    | "the cursor is beyond the printer's reach"
}

pub data Mistake { line: Int, reason: Reason }

pub fn Mistake.description(self) -> Text { "line {@line}: {@reason.message}" }

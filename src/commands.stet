// The commands that a template is written in. FORMAT.md says what each one does.

pub type Number = Int where -9999 <= it <= 9999
pub type Dpi = Int where 100 <= it <= 600
pub type LabelSide = Int where 10 <= it <= 9999  // in tenths of a millimeter
pub type Points = Int where 4 <= it <= 144
pub type BarWidth = Int where 1 <= it <= 10     // in dots
pub type BarHeight = Int where 1 <= it <= 9999  // in the current unit

pub type Unit = dots | tenth_mm | hundredth_inch
pub type Align = left | center | right

pub table Kind | title: Str {
  text         | "text"
  code128      | "Code 128"
  ean13        | "EAN-13"
}

// The direction that a field reads in, turned clockwise from left-to-right.
pub table Rotation | degrees: Int {
  east             | 0
  south            | 90
  west             | 180
  north            | 270
}

pub data Stock { dpi: Dpi, width: LabelSide, height: LabelSide }
pub data Position { x: Number, y: Number }
pub data Offset { along: Number, down: Number }
pub data Field { kind: Kind, content: List<u8> }

pub type Command =
  | label(Stock)
  | unit(Unit)
  | move(Position)
  | jog(Offset)
  | new_line
  | rotate(Rotation)
  | type_size(Points)
  | align(Align)
  | bar_width(BarWidth)
  | bar_height(BarHeight)
  | place(Field)

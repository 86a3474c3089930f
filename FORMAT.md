# The template format

A template is a run of commands. Each is one capital letter, followed by its values with no spaces.
Spaces and line breaks between commands are optional, and `;` starts a comment that runs to the end
of the line.

    L203,580,400           ; a 58 x 40 mm label, for a 203 dpi printer
    M30,20 S10 T"{name}"   ; the name, 3 mm from the left and 2 mm from the top
    N S7 T"Aisle {aisle}"  ; one line lower, in smaller type

| Command | What it does | At first |
|-|-|-|
| `L`dpi`,`width`,`height | Describes the label. It comes first, and only once. The dpi is 100 to 600, and each side is 10 to 9999 tenths of a millimeter. | |
| `Ud` `Um` `Ui` | Sets the unit for `M`, `J` and `H`: dots, tenths of a millimeter or hundredths of an inch. | `Um` |
| `M`x`,`y | Moves the cursor to a point, measured from the top left corner, and starts a line there. | `M0,0` |
| `J`along`,`down | Jogs the cursor along the way that text now reads, and toward the foot of its letters. The line's start stays where it is. | |
| `N` | Starts a new line, below the start of the last one by the type size and a fifth. "Below" turns with the rotation. | |
| `R0` `R90` `R180` `R270` | Sets the rotation, clockwise. Fields turn about the cursor. | `R0` |
| `S`points | Sets the type size, from 4 to 144. | `S10` |
| `Al` `Ac` `Ar` | Sets whether a field starts, is centered or ends at the cursor. | `Al` |
| `W`dots | Sets the width of a narrow bar, from 1 to 10. | `W2` |
| `H`height | Sets the height of the bars. | `H100` |
| `T"`content`"` | Places text. | |
| `C"`content`"` | Places a Code 128 barcode. | |
| `E"`content`"` | Places an EAN-13 barcode. | |

**Settings** last until they're changed. A new unit doesn't change what has already been set.

**Fields** hang from the cursor: it's on their top edge. Placing one doesn't move the cursor. In
content, write `""` for a quote. Content can't hold a control character, such as a tab or a line break.

**Placeholders.** In content, `{price}` stands for the product's cell in the column named `price`,
and `{{` for a `{`. A `}` by itself needs no escape. Content is UTF-8.

**Numbers** have one to four digits, after an optional `-`.

**Whole dots.** Each length becomes dots as it's read, so the rounding of several jogs adds up.
Lengths round to the nearest dot, with halves away from zero. A type size, and the fifth that `N`
adds, round down. The cursor has to stay within -32768 to 32767 dots, and bars have to be 1 to 32767
dots high.

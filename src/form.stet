// A template whose placeholders have been matched with a product list's columns.

import ./commands { Dpi }
import ./products { Product }
import ./template { FieldBox, Length, Template }

pub type Piece = literal(Text) | column(Size)

pub data Slot { box: FieldBox, pieces: List<Piece> }

pub data Form { dpi: Dpi, width: Length, height: Length, slots: List<Slot> }

pub type Trouble = not_utf8 | unclosed_brace | no_column(Text)

pub data BadContent { line: Int, trouble: Trouble }

pub fn BadContent.description(self) -> Text {
  "line {@line}: " + match @trouble {
    :not_utf8 => "the content isn't UTF-8"
    :unclosed_brace => "a \{ has no } after it"
    :no_column(name) => products.describe_missing_column(name)
  }
}

// Every box is kept as the readers gave it. None of its content is lost, and each placeholder has
// the column of its name.
pub spec fn Form.is_made_from(self, template: Template, columns: [Text]) -> Bool {
  @width == template.width
    and @height == template.height
    and @slots.map(slot => slot.box) == template.boxes
    and every slot in @slots {
      spelled(slot.pieces, columns) == slot.box.content and are_nameable(slot.pieces, columns)
    }
}

pub fn Form.new(template: Template, dpi: Dpi, columns: [Text]) -> Form {
  claim if succeeds { result.is_made_from(template, columns) and result.dpi == dpi }

  var slots = List<Slot>()
  for box in template.boxes {
    pieces = split_content(box.content, columns) catch trouble {
      fail BadContent { line: box.line, trouble }
    }

    slots.push(Slot { box, pieces })
  }

  Form { dpi, width: template.width, height: template.height, slots }
}

// How FORMAT.md writes these pieces.
spec fn spelled(pieces: [Piece], columns: [Text]) -> [u8] {
  pieces.flat_map(piece => match piece {
    :literal(text) => text.bytes.flat_map(byte => if byte == '{' { [byte, byte] } else { [byte] })
    :column(column) => ['{'] + (columns.get(column) else "").bytes + ['}']
  })
}

// A placeholder could name each column that's used. Otherwise two lists of pieces could be spelled
// alike, as "{{a}" is by the text "{a}" and by a column named "{a".
spec fn are_nameable(pieces: [Piece], columns: [Text]) -> Bool {
  every piece in pieces {
    if piece is :column(column) {
      columns.get(column) is some(name) and name != "" and name[0] != '{' and not name.has('}')
    }
  }
}

fn split_content(content: [u8], columns: [Text]) -> List<Piece> {
  claim if succeeds {
    spelled(result, columns) == content and are_nameable(result, columns)
  }

  var rest = content.utf8() else fail Trouble.not_utf8
  var pieces = List<Piece>()
  loop {
    invariant spelled(pieces, columns) + rest.bytes == content

    (literal, after_brace) = rest.cut('{')
    pieces.push(:literal(literal))
    inside = after_brace else return pieces
    if inside.strip_prefix("\{") is some(after) {
      pieces.push(:literal("\{"))
      rest = after
    } else {
      (name, some(after)) = inside.cut('}') else fail Trouble.unclosed_brace
      column = products.column_named(name, columns) else fail Trouble.no_column(name)
      pieces.push(:column(column))
      rest = after
    }
  }
}

pub fn Form.prints(self, column: Size) -> Bool {
  @slots.any(slot => slot.pieces.has(:column(column)))
}

pub fn Form.has_in_barcode(self, column: Size) -> Bool {
  @slots.any(slot => slot.box.kind is not :text and slot.pieces.has(:column(column)))
}

pub spec fn text_of(pieces: [Piece], product: Product) -> Str {
  last = pieces.last() else return ""
  text_of(pieces[..pieces.size - 1], product) + match last {
    :literal(text) => text
    :column(column) => product.cells.get(column) else ""
  }
}

// Every barcode on the form holds the same for both products.
pub spec fn Form.has_same_barcodes(self, a: Product, b: Product) -> Bool {
  every slot in @slots {
    slot.box.kind is :text or text_of(slot.pieces, a) == text_of(slot.pieces, b)
  }
}

pub proof fn barcodes_need_only_their_columns(form: Form, a: Product, b: Product) {
  require a.cells.size == b.cells.size,
    every column in 0..a.cells.size {
      a.cells[column] == b.cells[column] or not form.has_in_barcode(column)
    }

  claim form.has_same_barcodes(a, b)
}

// The product has to come from the list whose columns the form was made with.
pub fn Slot.filled(self, product: Product) -> Text {
  claim result == text_of(@pieces, product)

  var text = ""
  for piece in @pieces {
    match piece {
      :literal(literal) => text.add(literal)
      :column(column) => text.add(product.cells[column])
    }
  }

  text
}

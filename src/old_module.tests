// These tests call the real C code, in its sandbox.
import ./commands { Field, Offset, Position, Stock }

test "every command is saved as FORMAT.md spells it" {
  saved = OldModule.save([
    :label(Stock { dpi: 203, width: 580, height: 400 }),
    :unit(:hundredth_inch),
    :move(Position { x: 12, y: -3 }),
    :type_size(8),
    :align(:right),
    :place(Field { kind: :text, content: `6" nails`.bytes }),
    :new_line,
    :jog(Offset { along: -5, down: 6 }),
    :rotate(:north),
    :bar_width(3),
    :bar_height(40),
    :place(Field { kind: :code128, content: `{sku}`.bytes }),
    :place(Field { kind: :ean13, content: [] }),
  ])

  expect saved.utf8_lossy() == """
    L203,580,400
    Ui M12,-3 S8 Ar T"6"" nails"
    N J-5,6 R270 W3 H40 C"\{sku}"
    E""

    """
}

test "no commands make an empty file" { expect OldModule.save([]).is_empty() }

test "content with a control character isn't saved" {
  content: List<u8> = ['a', each(0, '\t', '\n', 0x7f)]
  expect OldModule.save([:place(Field { kind: :text, content })]) fails Unsavable {}
}

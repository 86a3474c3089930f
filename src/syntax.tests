import ./old_module { OldModule }

fn parse(source: [u8]) -> List<Command> {
  var parser = Parser.new(source), parsed = List<Command>()
  while parser.next_command() is some(command) { parsed.push(command) }
  parsed
}

test "whatever the old module saves is read back as the same commands" (written: List<Command>) {
  saved = OldModule.save(written) catch _ {
    expect written.any(command => {
      command is :place(field) and field.content.any(byte => byte < 32 or byte == 127)
    })

    return
  }

  expect parse(saved) == written
}

test "commands need no spaces between them, and a comment ends with its line" {
  expect parse(`UdNM-0,007T"a;b"""; N` + "\nN") == [
    :unit(:dots),
    :new_line,
    :move(Position { x: 0, y: 7 }),
    :place(Field { kind: :text, content: `a;b"`.bytes }),
    :new_line,
  ]
}

test "only LF ends a comment, and not what some editors show as a line break" {
  other_break = each("\u{2028}", "\u{2029}", "\u{85}", "\u{b}", "\u{c}")
  expect parse("; hi{other_break}T\"a\"\nN") == [:new_line]
}

test "a value that's malformed or out of range is refused" {
  source = each(
    "M1",
    "M1,",
    "M1, 2",
    "M+1,2",
    "M--1,2",
    "M00001,2",
    "R45",
    "R360",
    "S3",
    "S145",
    "W0",
    "W11",
    "H0",
    "U",
    "Ux",
    "AL",
    "L99,10,10",
    "L601,10,10",
    "L203,9,10",
    "L203,10,9",
  )
  expect parse(source) fails Reason.bad_value
}

test "content has to be quoted, closed and free of control characters" {
  expect parse(each("Ta", `T "a"`, `T"a`, `T"a""`, "T\"\t\"")) fails Reason.bad_content
}

expect parse("n") fails Reason.unknown_command

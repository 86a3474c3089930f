// These tests run `labels compare`.
import ./main { labels, name_only, turn_old_box }

with main

test "compare lists every box" {
  expect labels("compare shelf") == 0
  expect Stdout.out == """
    shelf
      same     label of 240 x 80 dots
      same     line 1: text at 10,10, turned 0, left, 22 high, W2: "\{name}"
      the readers agree

    """
}

test "compare goes on after a broken template, and exits with 2" {
  expect labels("compare broken shelf") == 2
  expect Stdout.out.contains("same     a mistake on line 2") and Stdout.out.contains("240 x 80")
}

test "compare names a missing file, and goes on" {
  expect labels("compare gone shelf") == 2 and Log.lines == ["labels: gone: no such file or folder"]
  expect Stdout.out.contains("the readers agree")
}

test "compare gives each template's boxes with their settings, or its first mistake" {
  Fs.files["turns.lbl"] = """
    L300,500,250 ; settings last
    M100,50 R90 S12 Ac T"\{name}"
    N J15,-5 Ui H25 W3 C"6"" \{sku}"
    Ud R270 J7,3 Ar E"\{ean}"

    """.bytes
  Fs.files["broken.lbl"] = "L203,580,400\nM30,20 T\"a\"\nR45\n".bytes
  Fs.files["mark.lbl"] = "\u{feff}L203,580,400 T\"a\"\n".bytes
  expect labels("compare turns.lbl broken.lbl mark.lbl") == 2
  expect Stdout.out == """
    turns.lbl
      same     label of 591 x 295 dots
      same     line 2: text at 118,59, turned 90, center, 50 high, W2: "\{name}"
      same     line 3: Code 128 at 64,77, turned 90, center, 75 high, W3: "6" \{sku}"
      same     line 4: EAN-13 at 67,70, turned 270, right, 75 high, W3: "\{ean}"
      the readers agree
    broken.lbl
      same     a mistake on line 3: a value is missing, malformed or out of range
      the readers agree
    mark.lbl
      same     a mistake on line 1: there's no such command
      the readers agree

    """
}

test "compare exits with 3 if the readers disagree, whatever comes later" {
  turn_old_box()
  expect labels("compare shelf {each("broken", "gone")}") == 3
  expect Stdout.out.contains("THE READERS DISAGREE")
}

// ---- Templates that the other commands stop at ----

test "compare still reads a template whose lines end in CR alone" {
  Fs.files["old.lbl"] = "L203,580,400 ; hi\rM20,20 T\"\{name}\"\r".bytes
  expect labels("compare old.lbl") == 0
  expect Stdout.out == "old.lbl\n  same     label of 464 x 320 dots\n  the readers agree\n"
}

test "compare still reads a template with no fields" {
  Fs.files["bare"] = "L203,580,400".bytes
  expect labels("compare bare") == 0
}

test "compare reads a template with a byte order mark as the old reader does" {
  Fs.files["t.lbl"] = "\u{feff}{name_only}".bytes
  expect labels("compare t.lbl") == 2 and Log.lines.is_empty()
  expect Stdout.out
    == "t.lbl\n  same     a mistake on line 1: there's no such command\n  the readers agree\n"
}

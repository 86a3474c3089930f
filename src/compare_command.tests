// These tests run `labels compare`.
import ./main { labels, name_only, turn_old_box }

with main

test "compare lists every box" {
  expect labels("compare shelf") == 0
  expect Stdout.out == """
    shelf
      same     label of 240 x 80 dots
      same     line 1: text at 10,10, turned 0, left, 22 high, W2: "\{name}"
      the readers agree

    """
}

test "compare goes on after a broken template, and exits with 2" {
  expect labels("compare broken shelf") == 2
  expect Stdout.out.contains("same     a mistake on line 2") and Stdout.out.contains("240 x 80")
}

test "compare names a missing file, and goes on" {
  expect labels("compare gone shelf") == 2 and Log.lines == ["labels: gone: no such file or folder"]
  expect Stdout.out.contains("the readers agree")
}

test "compare exits with 3 if the readers disagree, whatever comes later" {
  turn_old_box()
  expect labels("compare shelf {each("broken", "gone")}") == 3
  expect Stdout.out.contains("THE READERS DISAGREE")
}

// ---- Templates that the other commands stop at ----

test "compare still reads a template whose lines end in CR alone" {
  Fs.files["old.lbl"] = "L203,580,400 ; hi\rM20,20 T\"\{name}\"\r".bytes
  expect labels("compare old.lbl") == 0
  expect Stdout.out == "old.lbl\n  same     label of 464 x 320 dots\n  the readers agree\n"
}

test "compare still reads a template with no fields" {
  Fs.files["bare"] = "L203,580,400".bytes
  expect labels("compare bare") == 0
}

test "compare reads a template with a byte order mark as the old reader does" {
  Fs.files["t.lbl"] = "\u{feff}{name_only}".bytes
  expect labels("compare t.lbl") == 2 and Log.lines.is_empty()
  expect Stdout.out
    == "t.lbl\n  same     a mistake on line 1: there's no such command\n  the readers agree\n"
}

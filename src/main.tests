// These tests run the real main, and the real C module, on a fake disk.
import system { FakeDisk, FakeEnv, FakeLog, FakeStdout }
import ./old_module { OldModule }
import ./reader

const shelf = `L203,300,100 Ud M10,10 S8 T"{name}"`

fn stockroom() -> FakeDisk {
  var disk = FakeDisk.new()
  disk.files["shelf"] = shelf.bytes
  disk.files["broken"] = "L203,300,100\nR45".bytes
  disk
}

with Env = FakeEnv.new(),
  Fs, Disk = stockroom(),
  Log = FakeLog.new(),
  Stdout, Console = FakeStdout.new()

// Makes the old reader turn the next template's first box.
fn turn_old_box() {
  var turned = reader.read(shelf)
  turned.boxes[0].rotation = :south
  OldModule.read.answer_next(turned)
}

test "compare lists every box" {
  Env.arguments = ["compare", "shelf"]
  expect main() == 0
  expect Stdout.out == """
    shelf
      same     label of 240 x 80 dots
      same     line 1: text at 10,10, turned 0, left, 22 high, W2: "\{name}"
      the readers agree

    """
}

test "compare goes on after a broken template, and exits with 2" {
  Env.arguments = ["compare", "broken", "shelf"]
  expect main() == 2
  expect Stdout.out.contains("same     a mistake on line 2") and Stdout.out.contains("240 x 80")
}

test "compare exits with 3 if the readers disagree, whatever comes later" {
  turn_old_box()
  Env.arguments = ["compare", "shelf", "broken"]
  expect main() == 3 and Stdout.out.contains("THE READERS DISAGREE")
}

test "a missing file is named" {
  Env.arguments = ["compare", "gone"]
  expect main() == 2 and Log.lines == ["labels: gone: no such file or folder"]
}

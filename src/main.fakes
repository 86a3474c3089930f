// The machine that a test gets by saying `with main`, and the files that it starts with.
import system { FakeDisk, FakeEnv, FakeLog, FakeStdout }
import unix

pub const shelf = `L203,300,100 Ud M10,10 S8 T"{name}"`
pub const name_only = "L203,400,200\nM20,20 S10 T\"\{name}\"\n"

fn stockroom() -> FakeDisk {
  var disk = FakeDisk.new()
  disk.files["shelf"] = shelf.bytes
  disk.files["broken"] = "L203,300,100\nR45".bytes
  disk.files["tiny"] = `L203,100,100 Ud S8 T"{name}"`.bytes
  disk.files["list"] = "sku,name\nA1,Tea\nB2,Extra strong breakfast tea\nC3,Biscuits!\n".bytes
  disk
}

with Env = FakeEnv.new(),
  Fs, Disk, FileInfo, FileControl = stockroom(),
  Process = unix.FakeProcess.new(),
  Log = FakeLog.new(),
  Stdout, Console = FakeStdout.new()

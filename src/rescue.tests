import system { FakeDisk, FakeLog }
import tasks
import ./export_helpers { out }

with Fs, Disk, FileInfo, FileControl = FakeDisk.new(), Log = FakeLog.new()

test "however rescues interleave, each text is in the file that its editor names" {
  texts: List<Text> = ["a", "b", "c"]
  names = simulate(only: [], () => tasks.map(texts, text => keep(out(), text)))
  expect names.map(name => Fs.files[name].utf8_lossy()) == texts
}

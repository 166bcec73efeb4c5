// These tests export sweeps that end in different ways. A file counts as the same with or without
// the line break that ends its last line.
import system { FakeDisk, FakeLog }
import ./exporting { export_text, runs_of }

with Fs, Disk, FileInfo, FileControl = FakeDisk.new(), Log = FakeLog.new()

test "a last line that has only a list isn't blank, even where its value is empty" {
  _ = export_text(`a {{1}}` + each("\n", ""))
  text = `a {{1}}` + "\n" + `{{x: "", y}}`
  expect runs_of(text + each("\n", "")) == "1 exported, 2 new"
  expect runs_of(text + "\n\n") == "2 new, 3 new"
}

import system { FakeDisk, FakeLog }

with Fs, Disk, FileInfo, FileControl = FakeDisk.new(), Log = FakeLog.new()

fn Document.press(edit self, key: tui.Key, mods: tui.Mods = :plain) {
  _ = @handle(:key(key, mods), page_lines: 2)
}

test "a file that isn't edited keeps every byte" (parts: List<Text>) {
  contents = parts.join(each("\n", "\r\n", "\r"))
  expect Document.new(contents).contents() == contents
}

test "a new line in a Windows file ends like the others" {
  var document = Document.new("a\r\nb\r\n")
  document.press(:end)
  document.press(:enter)
  document.press(:tab)
  expect document.contents() == "a\r\n\t\r\nb\r\n"
  expect document.caret_line() == 1 and document.caret_column() == 8
}

test "paging, undo and redo" {
  var document = Document.new("a\nb\nc\nd")
  document.press(:page_down)
  document.press(:char('x'))
  document.press(:char('z'), :ctrl)
  expect not document.is_modified()
  document.press(:char('z'), :alt)
  expect document.is_modified() and document.text() == "a\nb\nxc\nd"
}

test "a save doesn't overwrite another program's change" {
  var document = Document.open("a.in")
  document.press(:char('x'))
  document.save("a.in")
  expect Fs.files["a.in"] == "x" and not document.is_modified()

  io.save("a.in", "theirs")
  expect document.save("a.in") fails io.Error { reason: :changed, .. }
  document.overwrite("a.in")
  expect Fs.files["a.in"] == "x"
}

test "a Windows file keeps its line endings when it's saved or overwritten" {
  io.save("a.in", "a\r\n")
  var document = Document.open("a.in")
  document.press(:enter)
  if each(true, false) { document.save("a.in") } else { document.overwrite("a.in") }
  expect Fs.files["a.in"] == "\r\na\r\n" and not document.is_modified()
}

test "a file that can't be read isn't taken for a new one" {
  io.save("a.in", "a")
  Fs.denied = ["a.in"]
  expect Document.open("a.in") fails io.Error { reason: :denied, .. }
}

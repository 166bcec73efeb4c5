import system { FakeDisk }

with Fs, Disk, FileInfo, FileControl = FakeDisk.new()

table Piece     | text: Str {
  word          | "word"
  letter        | "é"
  line_break    | "\n"
  windows_break | "\r\n"
}

type Pieces = List<Piece> where it.size <= 6

test "a file's digests are those of its lines, however the last one ends" (pieces: Pieces) {
  file = pieces.map(piece => piece.text).join("")
  found = Digests.of(file, LastLine.of(file))
  expect found.exact == sha256_of_text(file)

  var same: List<Text> = [file]
  if file.lines().last() is some(last) and not last.is_empty() {
    stem = file.trim_suffix("\n").trim_suffix("\r")
    same = [stem, stem + "\n", stem + "\r\n"]
  }

  expect (found.alike + [found.exact]).sorted() == same.map(text => sha256_of_text(text)).sorted()

  io.save("file", file)
  expect Digests.read(Folder.open_to_read("."), "file") == found
}

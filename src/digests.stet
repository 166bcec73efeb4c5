// How a run's file is compared with an earlier one, of which the ledger has only a digest. A file
// counts as the same with or without the line break that ends its last line.
import codec
import io { Folder }
import sha256 { Sha256 }
import xxh

// A digest is a SHA-256, in hex. These two give that of just the bytes, as for a copy or a table.
pub fn sha256_of_text(text: Str) -> Text { codec.hex(sha256.sha256(text)) }

pub fn sha256_of_file(file: io.File) -> Text {
  var hash = Sha256.new()
  file.read_with(chunk => hash.add(chunk))
  codec.hex(hash.digest())
}

// `exact` is the file's own, and `alike` has those of the other files that count as the same.
pub data Digests { exact: Text, alike: List<Text> }

pub fn Digests.has(self, digest: Str) -> Bool { digest == @exact or @alike.has(digest) }

// A blank line is nothing but its line break, so it can't do without that.
pub type LastLine = open | closed | blank

const endings: List<Text> = ["", "\n", "\r\n"]

// It's enough for two line breaks, and the byte before them.
const tail_bytes = 5

pub fn LastLine.of(text: [u8]) -> LastLine {
  line = without_break(text)
  if line.is_empty() or line.ends_with("\n") { return :blank }
  if line.size < text.size { :closed } else { :open }
}

fn without_break(text: [u8]) -> [u8] {
  text.strip_suffix("\r\n") else text.strip_suffix("\n") else text
}

// `last_line` is the sweep's. If its values are empty, the file alone wouldn't show that it's
// there.
pub fn Digests.of(file: [u8], last_line: LastLine) -> Digests {
  at = max(file.size - tail_bytes, 0)
  var hash = Sha256.new()
  hash.add(file[..at])
  Digests.by_tail(file[at..], last_line, tail => hash.digest_with(tail))
}

// Returns none unless a file that we may read has this name. It may be a run's huge output.
pub fn Digests.read(folder: Folder, name: Str) -> Digests? {
  file = folder.open(name) catch e {
    if e.reason is :missing | :is_folder | :not_folder | :not_file | :link | :denied { return none }
    fail e
  }

  size = file.size()
  at = max(size - tail_bytes, 0)
  saved = file.read_exact(at, size - at) else fail file.error(:changed)
  var hash = Sha256.new()
  file.read_with(max_bytes: at, chunk => hash.add(chunk))
  Digests.by_tail(saved, LastLine.of(saved), tail => hash.digest_with(tail))
}

// An outline is a checksum of a file that has 0000 for its number, so it's the same for any run
// that could have that file. It only narrows a search, and the digest decides, so a quick one will
// do.
pub fn Digests.outlines_of(file: [u8], last_line: LastLine) -> Digests {
  at = max(file.size - tail_bytes, 0)
  Digests.by_tail(file[at..], last_line, tail => xxh.xxh64(concat([file[..at], tail])).be_bytes())
}

// The files differ only in their tails, so the rest needn't be hashed more than once.
fn Digests.by_tail<n>(tail: [u8], last_line: LastLine, hash_with: fn([u8]) -> [u8; n]) -> Digests {
  var alike = List<Text>()
  for stem in stems_of(tail, last_line) {
    for ending in endings {
      other = concat([stem, ending])
      if other != tail { alike.push(codec.hex(hash_with(other))) }
    }
  }

  Digests { exact: codec.hex(hash_with(tail)), alike }
}

// Returns the tail up to the end of its last line. If empty values leave nothing on that line, the
// one above it may be taken for the last as well.
fn stems_of(tail: [u8], last_line: LastLine) -> List<[u8]> {
  if last_line is :blank { return [] }

  stem = if last_line is :closed { without_break(tail) } else { tail }
  if LastLine.of(stem) is :closed { [stem, without_break(stem)] } else { [stem] }
}

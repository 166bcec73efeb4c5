// How a run's file is compared with an earlier one, of which the ledger has only a digest. A file
// counts as the same with or without the line break that ends its last line.
import codec
import io { Folder }
import sha256 { Sha256 }
import xxh

// A digest is a SHA-256, in hex. These two give that of just the bytes, as for a copy or a table.
pub fn sha256_of_text(text: Str) -> Text { codec.hex(sha256.sha256(text)) }

pub fn sha256_of_file(file: io.File) -> Text {
  var hash = Sha256.new()
  file.read_with(chunk => hash.add(chunk))
  codec.hex(hash.digest())
}

// `exact` is the file's own, and `alike` has those of the other files that count as the same.
pub data Digests { exact: Text, alike: List<Text> }

pub fn Digests.has(self, digest: Str) -> Bool { digest == @exact or @alike.has(digest) }

// A blank line is nothing but its line break, so it can't do without that.
pub type LastLine = open | closed | blank

const endings: List<Text> = ["", "\n", "\r\n"]

// It's enough for two line breaks, and the byte before them.
const tail_bytes = 5

pub fn LastLine.of(text: [u8]) -> LastLine {
  line = without_break(text)
  if line.is_empty() or line.ends_with("\n") { return :blank }
  if line.size < text.size { :closed } else { :open }
}

fn without_break(text: [u8]) -> [u8] {
  text.strip_suffix("\r\n") else text.strip_suffix("\n") else text
}

// `last_line` is the sweep's. If its values are empty, the file alone wouldn't show that it's
// there.
pub fn Digests.of(file: [u8], last_line: LastLine) -> Digests {
  at = max(file.size - tail_bytes, 0)
  var hash = Sha256.new()
  hash.add(file[..at])
  (exact, alike) = hash_each_ending(file[at..], last_line, tail => hash.digest_with(tail))
  Digests { exact, alike }
}

// Returns none unless a file that we may read has this name. It may be a run's huge output.
pub fn Digests.read(folder: Folder, name: Str) -> Digests? {
  file = folder.open(name) catch e {
    if e.reason is :missing | :is_folder | :not_folder | :not_file | :link | :denied { return none }
    fail e
  }

  size = file.size()
  at = max(size - tail_bytes, 0)
  saved = file.read_exact(at, size - at) else fail file.error(:changed)
  var hash = Sha256.new()
  file.read_with(max_bytes: at, chunk => hash.add(chunk))
  (exact, alike) = hash_each_ending(saved, LastLine.of(saved), tail => hash.digest_with(tail))
  Digests { exact, alike }
}

// An outline is a checksum of a file that has 0000 for its number, so it's the same for any run
// that could have that file. It only narrows a search, and the digest decides, so a quick one will
// do. `exact` and `alike` are as in Digests.
pub data Outlines { exact: Text, alike: List<Text> }

pub fn Outlines.of(file: [u8], last_line: LastLine) -> Outlines {
  at = max(file.size - tail_bytes, 0)
  (exact, alike) = hash_each_ending(
    file[at..],
    last_line,
    tail => xxh.xxh64(concat([file[..at], tail])).be_bytes(),
  )
  Outlines { exact, alike }
}

// What the earlier runs that may have a file are looked up by. A file with {{=#}} has no digests
// until its number is settled, so it goes by its outlines.
pub type SearchKeys = digests(Digests) | outlines(Outlines)

pub fn SearchKeys.exact(self) -> Str {
  match self {
    :digests(digests) => digests.exact
    :outlines(outlines) => outlines.exact
  }
}

pub fn SearchKeys.alike(self) -> [Text] {
  match self {
    :digests(digests) => digests.alike
    :outlines(outlines) => outlines.alike
  }
}

pub spec fn SearchKeys.has(self, key: Str) -> Bool { key == @exact() or @alike().has(key) }

// Returns the hash of the file, and those of the others that count as the same. They differ only in
// their tails, so the rest needn't be hashed more than once.
fn hash_each_ending<n>(
  tail: [u8],
  last_line: LastLine,
  hash_with: fn([u8]) -> [u8; n],
) -> (Text, List<Text>) {
  var alike = List<Text>()
  for stem in stems_of(tail, last_line) {
    for ending in endings {
      other = concat([stem, ending])
      if other != tail { alike.push(codec.hex(hash_with(other))) }
    }
  }

  (codec.hex(hash_with(tail)), alike)
}

// A stem is the tail up to the end of its last line. There are two if empty values leave nothing on
// that line, for the rule that adding or removing an @@copy line never changes a run's status.
//
// Say that `a 1` is followed by a last line with just an empty value. The file is "a 1\n", or
// "a 1\n\n" once an @@ line follows, so those count as the same by the stem "a 1\n". But the first
// is also "a 1" with a last line break. So both need the stem "a 1" too, or the @@ line would
// change which runs they match.
fn stems_of(tail: [u8], last_line: LastLine) -> List<[u8]> {
  if last_line is :blank { return [] }

  stem = if last_line is :closed { without_break(tail) } else { tail }
  if LastLine.of(stem) is :closed { [stem, without_break(stem)] } else { [stem] }
}

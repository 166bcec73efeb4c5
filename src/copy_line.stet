// An @@copy line, which names a file to copy into each run's folder.
import scan { Scanner }
import ./template { Span }
import ./values { blanks }

// `path` is from the sweep's folder, and `name` is what the copies are called.
pub data CopyLine { path: Text, name: Text, span: Span }

// Reads the rest of the line.
pub fn CopyLine.read(edit input: Scanner, span: Span) -> CopyLine {
  path = input.eat_until('\n').trim_chars(blanks)
  if path.is_empty() { fail input.error("expected the path of a file to copy") }

  name = path.split('/').list().last_where(part => not part.is_empty()) else path
  CopyLine { path, name, span }
}

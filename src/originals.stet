// The files that a sweep's @@copy lines name, as an export finds them.
import error
import file_details
import io
import system
import ./copy_line { CopyLine }
import ./layout { Layout }

// It's kept open and isn't held in memory, since a WAVECAR can have many gigabytes.
pub type Original { pub readonly name: Text, file: io.File }

// Fails unless all of the file can be read. `sweep_file` is as the command line gave it.
pub fn Original.open(line: CopyLine, sweep_file: Str) -> Original {
  {
    file = file_details.open_regular_file(locate(line.path, sweep_file))
    file.read_with(_ => {})
    Original { name: line.name, file }
  } catch e {
    fail error.other("can't copy {e}")
  }
}

// The path may climb out of the sweep's folder. The limits in package.stet say how far.
fn locate(path: Str, sweep_file: Str) -> Path {
  folder = if sweep_file.find_last('/') is some(slash) { sweep_file[..slash + 1] } else { "" }
  system.any_path(if path.starts_with("/") { path } else { folder + path })
}

// Fails unless each run has a place for these copies.
pub fn check_places(lines: [CopyLine], layout: Layout) {
  for line in lines {
    :folders(input) =
      layout else fail error.other("can't copy {line.path}, since runs only get folders with --as")
    if line.name == input {
      fail error.other("can't copy {line.path} under the input's name")
    }
  }
}

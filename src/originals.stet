// The files that a sweep's @@copy lines name, as an export finds them.
import error
import file_changes { SaveBatch, SaveOptions }
import file_details
import io { Folder }
import system
import ./copy_line { CopyLine }
import ./digests { sha256_of_file }
import ./layout { Layout }

// It's kept open and isn't held in memory, since a WAVECAR can have many gigabytes.
pub type Original {
  pub readonly name: Text,
  pub readonly digest: Text,
  file: io.File,
  as_opened: io.Stat,
  mode: Int,
}

// Fails unless all of the file can be read. `sweep_file` is as the command line gave it.
pub fn Original.open(line: CopyLine, sweep_file: Str) -> Original {
  claim if succeeds { result.name == line.name }

  {
    file = file_details.open_regular_file(locate(line.path, sweep_file))
    (as_opened, mode) = (file.stat(), file_details.metadata_of(file).mode)
    Original { name: line.name, digest: sha256_of_file(file), file, as_opened, mode }
  } catch e {
    fail error.other("can't copy {e}")
  }
}

// The path may climb out of the sweep's folder. The limits in package.stet say how far.
fn locate(path: Str, sweep_file: Str) -> Path {
  folder = if sweep_file.find_last('/') is some(slash) { sweep_file[..slash + 1] } else { "" }
  system.any_path(if path.starts_with("/") { path } else { folder + path })
}

// Fails if the file has changed since it was opened, as the copy might mix two versions.
pub fn Original.stage_copy(self, edit batch: SaveBatch, folder: Folder) {
  claim never uses files except [files.read, SaveBatch.stage]
  claim before SaveBatch.stage(_, _, staged, used) {
    staged == @name and used.overwrite is :nothing
  }

  claim if succeeds { SaveBatch.stage returned _ }

  // A run has to be able to write its WAVECAR, even if the original is read-only.
  options = SaveOptions { mode: (@mode & 0o777) | 0o600, overwrite: :nothing }
  batch.stage(folder, @name, options, add => {
    @file.read_with(chunk => add(chunk))
    if @file.stat() != @as_opened { fail @file.error(:changed) }
  })
}

// Fails unless each run has a place for these copies.
pub fn check_places(lines: [CopyLine], layout: Layout) {
  claim succeeds == every line in lines { layout is :folders(input) and line.name != input }

  for line in lines {
    :folders(input) =
      layout else fail error.other("can't copy {line.path}, since runs only get folders with --as")
    if line.name == input {
      fail error.other("can't copy {line.path} under the input's name")
    }
  }
}

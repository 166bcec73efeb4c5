// Tells a run's results from the copies that exports have left in its folder.
import file_trees
import io { Folder }
import ./copy_log { CopyLog }
import ./digests { Digests }
import ./ledger { RunNumber }
import ./originals { Original }

// What has the name of the folder of a run that's about to be written.
pub type Occupant =
  | nothing
  | obstacle    // A file, a link, or a folder that we may not read.
  | results     // A folder with something in it that no export left.
  | old_copies  // One without results, but with a copy that this export wouldn't make.
  | bare        // One with no more in it than this export would leave if it stopped.

pub fn look_into(
  folder: Folder,
  name: Str,
  number: RunNumber,
  originals: [Original],
  copy_log: CopyLog,
) -> Occupant {
  names = folder.list_names(name) catch e {
    if e.reason is :missing { return :nothing }
    if e.reason is :not_folder | :link | :denied { return :obstacle }
    fail e
  }

  found = RunFolder { parent: folder, name, number, names }
  if found.has_results(originals, copy_log) { return :results }
  if found.has_old_copies(originals, copy_log) { :old_copies } else { :bare }
}

type RunFolder { parent: read Folder, name: Str, number: RunNumber, names: [Text] }

// There are results unless the @@copy lines account for all of the files, or the log does. The
// lines go by names alone, so they also cover a copy that's been edited, or that's older than the
// log. The log covers a copy that has lost its line, if that's still as an export left it.
fn RunFolder.has_results(self, originals: [Original], copy_log: CopyLog) -> Bool {
  files = @whole_files()
  not all_have_lines(files, originals) and not @are_logged(files, copy_log)
}

// Whether an export set out to give this run each of these files, with the bytes that it has.
fn RunFolder.are_logged(self, files: [Text], copy_log: CopyLog) -> Bool {
  // The names come first, to spare hashing a run's huge output.
  logged = copy_log.names_for(@number)
  files.all(file => logged.has(file))
    and files.all(file => @digest(file) is some(digest) and copy_log.has(@number, file, digest))
}

// In a folder without results, a copy is old if it has lost its line, or differs from its original.
fn RunFolder.has_old_copies(self, originals: [Original], copy_log: CopyLog) -> Bool {
  // Part of a copy may be from any line that the run has had, and only that line would clear it up.
  has_part = @names.any(name => file_trees.is_unfinished(name))
  has_lost_line = not all_have_lines(@whole_files(), originals)
    or (has_part and not all_have_lines(copy_log.names_for(@number), originals))

  has_lost_line
    or originals.any(
      original => @names.has(original.name) and @digest(original.name) != original.digest
    )
}

// A kill can leave part of a file under a hidden name, which this leaves out.
fn RunFolder.whole_files(self) -> List<Text> {
  @names.filter(name => not file_trees.is_unfinished(name))
}

fn RunFolder.digest(self, file: Str) -> Text? { Digests.read(@parent, "{@name}/{file}")?.exact }

fn all_have_lines(names: [Text], originals: [Original]) -> Bool {
  names.all(name => originals.any(original => original.name == name))
}

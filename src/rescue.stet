// Keeps a sweep's text that the user had no chance to save, in the folder of runs.
import io { Folder }
import ./archive { Archive }
import ./lookup { unused_name }

const rescued_stem = "unsaved"

// Returns where the text is.
pub fn keep(archive: Archive, text: Str) -> Text {
  // The whole text is saved, and no file is replaced.
  claim if succeeds {
    any io.save_new(_, saved) returned _ { saved == text.bytes }
  }

  claim never uses files except [files.read, Folder.open_or_create, io.save_new]

  folder = Folder.open_or_create(archive.path)
  loop {
    // Another editor, on the same dropped connection, may take the name first. Unlike a Folder's
    // `save_new`, this one waits for that editor.
    name = unused_name(folder, rescued_stem)
    io.save_new("{archive.path}/{name}", text) catch io.Error { reason: :exists, .. } { continue }
    return folder.name_of(name)
  }
}

// Returns where the latest text that `keep` saved is, until the user removes it.
pub fn find_latest(archive: Archive) -> Text? {
  folder = Folder.open_to_read(archive.path) catch io.Error { reason: :missing, .. } { return none }
  names = folder.list_names().filter(name => name.starts_with("{rescued_stem}."))
  folder.name_of(try names.max_by(name => (name.size, name[..])))
}

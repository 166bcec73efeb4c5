// The state of the interface, and what the user can do to it. It knows nothing about the screen.
import ./archive { Archive }
import ./document { Document }

pub type Dialog = quit | overwrite

pub data App {
  path: Path,
  archive: Archive,
  document: Document,
  dialog: Dialog? = none,
  notice: Text = "",  // This lasts until the next key.
  // The first line and column of the text that are on the screen.
  top_line: Size = 0,
  left_column: Size = 0,
}

pub fn App.open(take path: Path, take archive: Archive) -> App {
  App { document: Document.open(path), path, archive }
}

// Returns whether the text was saved.
pub fn App.save(edit self, overwrites: Bool = false) -> Bool {
  @dialog = none
  (if overwrites { @document.overwrite(@path) } else { @document.save(@path) }) catch e {
    if e.reason is :changed { @dialog = :overwrite } else { @notice = "Not saved: {e}" }
    return false
  }

  @notice = "Saved."
  true
}

// How the runs' files are named and arranged in the folder of runs.

pub type InputName = Text
  where it != "" and it != "." and it != ".." and not it.has('/'),
    "has to be a file's name, with no slash"

pub type Layout =
  | files(extension: Text)     // As in run-0007.in. The extension has its dot, or is empty.
  | folders(input: InputName)  // As in run-0007/INCAR. The rest of a run's folder is its results.

// Writes a run's number for its file's name, and for the file itself.
pub fn spell_number(number: Int) -> Text { number.zero_pad(4) }

// The runs' files get the extension of the sweep's own file.
pub fn Layout.like(sweep_file: Str) -> Layout {
  (_, ending) = sweep_file.cut_last('.')
  :files(if ending is some(letters) and not letters.has('/') { ".{letters}" } else { "" })
}

// Returns the name that a run takes up in the folder of runs: its file's, or its own folder's.
pub fn Layout.entry_name(self, number: Int) -> Text {
  match self {
    :files(extension) => "run-{spell_number(number)}{extension}"
    :folders(_) => "run-{spell_number(number)}"
  }
}

// Returns where a run's file is, relative to the folder of runs.
pub fn Layout.file_name(self, number: Int) -> Text {
  match self {
    :files(_) => @entry_name(number)
    :folders(input) => "{@entry_name(number)}/{input}"
  }
}

pub fn Layout.describe(self) -> LogLine {
  match self {
    :files(extension) if extension.is_empty() => "no extension"
    :files(extension) => "the extension {extension}"
    :folders(input) => "folders with the input {input}"
  }
}

// Looks for names in the folder of runs.
import io { Folder }

// A run's folder that can't be looked into mustn't keep the others from being used.
pub fn is_there(folder: Folder, name: Str) -> Bool {
  folder.exists(name) catch e {
    if e.reason is :link | :denied { return false }
    fail e
  }
}

// Returns the first of STEM.1, STEM.2 and so on that nothing has.
pub fn unused_name(folder: Folder, stem: Str) -> Text {
  var version = 1
  while folder.exists("{stem}.{version}") { version += 1 }
  "{stem}.{version}"
}

// Moves what an export would overwrite to replaced/, since results may have come from it.
import io { Folder }
import ./copy_log { CopyLog }
import ./layout { Layout }
import ./lookup { unused_name }
import ./originals { Original }
import ./plan { Run }
import ./run_folder { look_into }

const replaced_folder = "replaced"

// Sets aside the files or the whole folders of the runs that are outdated. An unfinished run may
// still have its old one, and a missing run's folder may have nothing but old copies.
pub fn retire_old_files(
  folder: Folder,
  layout: Layout,
  runs: [Run],
  originals: [Original],
  copy_log: CopyLog,
) {
  claim never uses files except [files.read, set_aside]
  claim before set_aside(_, name) { may_retire(name, layout, runs) }

  claim if succeeds {
    every run in runs {
      if run.status is :outdated | :unfinished {
        (any set_aside(_, name) returned _ { name == layout.entry_name(run.number) })
          or (run.status is :unfinished
            and layout is :folders(_)
            and any look_into(_, name) returned :bare { name == layout.entry_name(run.number) })
      }
    }
  }

  for run in runs {
    name = layout.entry_name(run.number)
    is_in_the_way = match run.status {
      :new | :exported => false
      // With an empty log there are no @@copy lines either, so nothing can be an old copy. That
      // spares a look into each missing run's folder, and runs that are plain files have none.
      :missing => not copy_log.is_empty()
        and look_into(folder, name, run.number, originals, copy_log) is :old_copies
      :outdated => true
      :unfinished =>
        layout is :files(_) or look_into(folder, name, run.number, originals, copy_log) is not :bare
    }

    if is_in_the_way { set_aside(folder, name) }
  }
}

// Whether the name is that of a run which is replaced, or whose folder has only old copies.
pub spec fn may_retire(name: Str, layout: Layout, runs: [Run]) -> Bool {
  any run in runs {
    name == layout.entry_name(run.number)
      and (run.status is :outdated | :unfinished
        or (run.status is :missing
          and any look_into(_, seen) returned :old_copies { seen == name }))
  }
}

// Moves the file or the folder that has this name, if there is one.
pub fn set_aside(folder: Folder, name: Str) {
  claim never uses files except [files.read, Folder.make_folders, Folder.rename_new]
  claim before Folder.rename_new(_, moved, _) { moved == name }
  claim if succeeds {
    Folder.exists(_, name) returned false or Folder.rename_new returned _
  }

  if not folder.exists(name) { return }

  folder.make_folders(replaced_folder)
  folder.rename_new(name, unused_name(folder, "{replaced_folder}/{name}"))
}

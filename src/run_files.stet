// Writes the runs' inputs and their copies. Nothing here overwrites a file.
import file_changes { SaveBatch, SaveOptions }
import io { Folder }
import ./layout { Layout }
import ./originals { Original }
import ./plan { Run }
import ./sweep { Sweep }

// How many runs are put in place together. It's as many files or folders as a SaveBatch holds.
table batch_size(layout: Layout) -> Int {
  :files(_)   => 200
  :folders(_) => 50
}

// If it fails, at least the first `done` of the runs have been written.
pub fn write_files(
  folder: Folder,
  layout: Layout,
  sweep: Sweep,
  runs: [Run],
  originals: [Original],
  edit done: Size,
) {
  claim never uses files except [file_changes.save_many, write_copies, stage_run, SaveBatch.commit]
  claim if succeeds { file_changes.save_many returned _ }
  claim before stage_run(_, _, used, number, contents) {
    used == layout and any run in runs {
      number == run.number and contents == sweep.render(run.steps, run.number)
    }
  }

  claim if succeeds {
    every run in runs {
      any stage_run(_, _, _, number, contents) returned _ {
        number == run.number and contents == sweep.render(run.steps, run.number)
      }
    }
  }

  // No input is begun until its copies are in place, so no stop can leave it without them.
  claim before stage_run(_, _, _, number, _) {
    originals.is_empty()
      or last write_copies(_, used, group, given) returned _
        and used == layout
        and identical(given, originals)
        and any run in group { run.number == number }
  }

  file_changes.save_many((edit batch) => {
    var start: Size = 0
    while start < runs.size {
      end = min(start + batch_size(layout), runs.size)
      if not originals.is_empty() { write_copies(folder, layout, runs[start..end], originals) }
      for run in runs[start..end] {
        stage_run(edit batch, folder, layout, run.number, sweep.render(run.steps, run.number))
      }

      batch.commit()
      (start, done) = (end, end)
    }
  })
}

fn write_copies(folder: Folder, layout: Layout, runs: [Run], originals: [Original]) {
  claim never uses files except [files.read, file_changes.save_many, stage_copies]
  claim if succeeds { file_changes.save_many returned _ }
  claim if succeeds {
    every run in runs {
      any stage_copies(_, _, name, given) returned _ {
        name == layout.entry_name(run.number) and identical(given, originals)
      }
    }
  }

  file_changes.save_many((edit batch) => {
    for run in runs {
      stage_copies(edit batch, folder, layout.entry_name(run.number), originals)
    }
  })
}

// A file that has a copy's name already is kept. It's either that very copy, or is among a missing
// run's results, which an export mustn't change or give a different input.
fn stage_copies(edit batch: SaveBatch, folder: Folder, name: Str, originals: [Original]) {
  claim never uses files except [files.read, Folder.make_folders, Folder.sync, Original.stage_copy]
  claim before Folder.subfolder(_, opened) { opened == name }
  claim if succeeds {
    every original in originals {
      (any Original.stage_copy(staged, _, _) returned _ { staged.name == original.name })
        or any Folder.exists(_, found) returned true { found == original.name }
    }
  }

  folder.make_folders(name, durable: false)
  inside = folder.subfolder(name)
  for original in originals {
    if inside.exists(original.name) {
      inside.sync()  // The export that left it may have stopped before it synced the name.
    } else {
      original.stage_copy(edit batch, inside)
    }
  }
}

fn stage_run(edit batch: SaveBatch, folder: Folder, layout: Layout, number: Int, contents: Str) {
  claim never uses files except [files.read, Folder.make_folders, stage_file]
  claim if succeeds { stage_file returned _ }
  claim before stage_file(_, _, name, staged) {
    staged == contents and match layout {
      :files(_) => name == layout.file_name(number)
      :folders(input) => name == input
        and last Folder.subfolder(_, opened) returned _
        and opened == layout.entry_name(number)
    }
  }

  name = layout.entry_name(number)
  match layout {
    :files(_) => stage_file(edit batch, folder, name, contents)
    :folders(input) => {
      // `save_ledger` syncs the new folder's name before it calls the run written.
      folder.make_folders(name, durable: false)
      stage_file(edit batch, folder.subfolder(name), input, contents)
    }
  }
}

fn stage_file(edit batch: SaveBatch, folder: Folder, name: Str, contents: Str) {
  claim never uses files except [SaveBatch.stage]
  claim before SaveBatch.stage(_, _, staged, options) {
    staged == name and options.overwrite is :nothing
  }

  claim if succeeds { SaveBatch.stage returned _ }

  batch.stage(folder, name, SaveOptions { mode: 0o666, overwrite: :nothing }, add => add(contents))
}

// Works out from the folder how far an export got. src/backlog.stet has the stages of a run.
import io { Folder }
import ./digests { Digests }
import ./layout { Layout }
import ./ledger { Ledger, RunNumber }
import ./lookup { is_there }

// Makes up for an export that couldn't record its end, as after a kill. `present` has the runs
// whose files' names are taken.
pub fn recover(folder: Folder, layout: Layout, present: Set<Int>, edit recorded: Ledger) {
  for number, stage in copy recorded.backlog.stages {
    if stage is :unwritten(:name, _) and present.has(number) {
      recorded.backlog.mark_written(number)
    }
  }

  settle(folder, layout, edit recorded)
}

// Marks each run of the backlog as written if its file is in the folder, which makes its job due,
// and otherwise as abandoned.
pub fn settle(folder: Folder, layout: Layout, edit recorded: Ledger) {
  // No job is dropped that's due, or whose run was unwritten.
  claim if succeeds {
    every number, _ in old recorded.backlog.stages {
      (earlier, now) = (old recorded.backlog, recorded.backlog)
      if earlier.is_due(number) or (earlier.is_unwritten(number) and earlier.has_job(number)) {
        now.is_due(number)
          or (not earlier.is_due(number) and now.is_unwritten(number) and now.has_job(number))
      }
    }
  }

  // No run becomes unwritten, and one stays so unless its file has the right contents.
  claim if succeeds {
    every number: RunNumber {
      if recorded.backlog.is_unwritten(number) { (old recorded.backlog).is_unwritten(number) }
    }
  }

  claim if succeeds {
    every number, _ in old recorded.backlog.stages {
      if (old recorded.backlog).is_unwritten(number) and not recorded.backlog.is_unwritten(number) {
        any Digests.read(_, name) returned found {
          name == layout.file_name(number)
            and found is some(file)
            and recorded.has_file(number, file)
        }
      }
    }
  }

  for number, stage in copy recorded.backlog.stages {
    is_written = match stage {
      :unwritten(_, _) => Digests.read(folder, layout.file_name(number)) is some(file)
        and recorded.has_file(number, file)
      :restoring => is_there(folder, layout.file_name(number))
      :written => continue
    }

    if is_written {
      recorded.backlog.mark_written(number)
    } else {
      recorded.backlog.mark_abandoned(number)
    }
  }
}

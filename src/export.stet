// An export from start to end: it locks the folder, works out an order, and carries that out.
import error
import io { Folder }
import tasks
import ./archive { Archive, ledger_name, save_ledger }
import ./census { Census }
import ./layout { Layout }
import ./ledger { Ledger }
import ./order { Order, Wanted, are_planned }
import ./originals { Original, check_places }
import ./plan { Plan, Run }
import ./recovery
import ./replaced { may_retire, retire_old_files, set_aside }
import ./reports { list_jobs, save_table, table_name }
import ./run_files { write_files }
import ./sweep { Sweep }

// How long to wait for another editor that's exporting to the same folder.
const lock_wait = 5s

// Returns the numbers of the runs that it wrote, in order.
pub fn export_sweep(archive: Archive, sweep: Sweep, census: Census, wanted: Wanted) -> List<Int> {
  // The plan is made once, from what the folder holds after it's been locked.
  claim Plan.of.calls.size <= 1
  claim before Archive.read_exports(_) { Folder.lock returned _ }
  claim before Plan.of(planned, counted, earlier) {
    identical(planned, sweep)
      and counted == census
      and last Archive.read_exports returned found
      and identical(found, earlier)
  }

  // What's carried out is that plan, in the folder's layout and with the sweep's @@copy files.
  claim before carry_out(_, _, used, order, given) {
    last Archive.read_exports returned found
      and last Plan.of returned fresh
      and identical(used, sweep)
      and order.follows(fresh, wanted)
      and order.layout == archive.layout_for(found.ledger)
      and order.ledger.backlog.keeps_due_jobs_of(found.ledger.backlog)
      and are_ready_to_copy(given, sweep, order.layout)
      and if census.lists_steps_of(sweep) { order.describes_files_of(sweep) }
  }

  // That happens even if there's no file to write, and nothing else changes the folder.
  claim if succeeds {
    any carry_out(_, _, _, order) returned _ {
      is_permutation(result, order.runs.map(run => Int(run.number)))
    }
  }

  claim never uses files except [files.read, Folder.open_or_create, Folder.lock, carry_out]

  // An export that's refused doesn't even make the folder.
  if not sweep.copy_lines.is_empty() and not io.exists(archive.path) {
    check_places(sweep.copy_lines, archive.asked)
  }

  originals = sweep.copy_lines.map(line => Original.open(line, archive.sweep_file))
  folder = Folder.open_or_create(archive.path)
  _lock = folder.lock(lock_wait)

  // Another editor may have exported since this one last looked.
  earlier = archive.read_exports(folder)
  layout = archive.layout_for(earlier.ledger)
  check_places(sweep.copy_lines, layout)
  plan = Plan.of(sweep, census, earlier)
  refuse_strangers(folder, layout, plan.runs, wanted, originals)

  order = Order.of(sweep, plan, wanted, layout, originals)
  numbers = order.runs.map(run => Int(run.number)).sorted()
  carry_out(archive, folder, sweep, order, originals)
  numbers
}

// Whether each @@copy line has a place, and a file that's been opened, and these are those files.
spec fn are_ready_to_copy(originals: [Original], sweep: Sweep, layout: Layout) -> Bool {
  originals.size == sweep.copy_lines.size
    and (every i, line in sweep.copy_lines { originals[i].name == line.name })
    and every line in sweep.copy_lines {
      layout is :folders(input)
        and line.name != input
        and any Original.open(opened, _) returned _ { opened == line }
    }
}

// A file or a folder that the ledger doesn't know would be taken for the new run that gets its
// name. Likewise, whatever has a copy's name beside a missing run's results is taken for the copy.
fn refuse_strangers(
  folder: Folder,
  layout: Layout,
  runs: [Run],
  wanted: Wanted,
  originals: [Original],
) {
  for run in runs {
    if not wanted.includes(run.status) { continue }

    name = layout.entry_name(run.number)
    if run.status is :new and folder.exists(name) {
      fail error.other("{name} is already there, but {ledger_name} doesn't list it")
    }

    if run.status is :missing
        and layout is :folders(_)
        and folder.stat(name) is some(found)
        and found.kind is not :folder {
      fail error.other("{name} is already there, but is a file or a link, and not a folder")
    }

    if run.status is not :missing { continue }
    for original in originals {
      place = "{name}/{original.name}"
      if folder.stat(place) is some(found) and found.kind is not :file {
        fail error.other("{place} is already there, but is a folder or a link, and not a file")
      }
    }
  }
}

// The ledger is saved first, and has each new or replaced file as unwritten until it's in place. So
// wherever a crash falls after that, the next export knows which runs are unfinished.
fn carry_out(
  archive: Archive,
  folder: Folder,
  sweep: Sweep,
  take order: Order,
  originals: [Original],
) {
  proved require order.is_recorded()

  // The order's ledger is saved, then old files move aside, and only then are its runs written.
  claim before save_ledger(_, saved) { has_same_runs(saved, order.ledger) }
  claim before retire_old_files(_, _, runs) { save_ledger returned _ and runs == order.runs }
  claim before set_aside(_, name) {
    name == table_name or may_retire(name, order.layout, order.runs)
  }

  claim before write_files(_, layout, used, runs, given) {
    retire_old_files returned _
      and last save_ledger(_, saved) returned _
      and are_planned(runs, saved.backlog)
      and layout == order.layout
      and runs == order.runs
      and identical(used, sweep)
      and identical(given, originals)
  }

  // If it finishes, it has saved the table, and listed the runs that it wrote or that were due.
  claim if succeeds {
    write_files returned _ and save_table returned _ and list_jobs returned _
  }

  claim before list_jobs(_, backlog) {
    last write_files(_, _, _, runs) returned _
      and backlog.keeps_due_jobs_of(order.ledger.backlog)
      and every run in runs { backlog.is_due(run.number) }
  }

  claim never uses files except [
    save_ledger,
    retire_old_files,
    write_files,
    save_table,
    list_jobs,
    record_end,
  ]

  var ledger = take order.ledger, done: Size = 0
  save_ledger(folder, ledger)
  has_end_to_record = not ledger.backlog.stages.is_empty() or ledger.table_digests.size > 1
  {
    retire_old_files(folder, order.layout, order.runs, originals, ledger.copy_log)
    write_files(folder, order.layout, sweep, order.runs, originals, edit done)
    ledger.backlog.mark_all_written(order.runs)
    save_table(folder, order.table, edit ledger.table_digests)
    tasks.uncanceled(forever, () => list_jobs(folder, edit ledger.backlog))
    if has_end_to_record { record_end(archive, edit ledger) }
  } catch e {
    // These count as written even if their files have been moved away already.
    ledger.backlog.mark_all_written(order.runs[..done])

    // If this fails too, the next export goes by the files that are in the folder.
    if has_end_to_record {
      record_end(archive, edit ledger) catch _ {}
    }

    fail e
  }
}

// Saves how far an export got. A signal that stops the export doesn't stop this.
fn record_end(archive: Archive, edit ledger: Ledger) {
  claim never uses files except [files.read, Folder.open_to_edit, save_ledger]
  claim before save_ledger(_, saved) { has_same_runs(saved, old ledger) }

  tasks.uncanceled(forever, () => {
    // The folder is opened again, since a handle whose sync has failed refuses all later ones.
    folder = Folder.open_to_edit(archive.path)
    recovery.settle(folder, archive.layout_for(ledger), edit ledger)
    save_ledger(folder, ledger)
  })
}

spec fn has_same_runs(a: Ledger, b: Ledger) -> Bool {
  identical(a.numbers, b.numbers) and a.digests == b.digests and a.layout == b.layout
}

// What an export leaves beside the runs: a table of them.
import csv
import ./layout { Layout }
import ./plan { Run }
import ./sweep { Sweep }

pub const table_name = "runs.csv"

// What the ledger remembers about those files.
pub data Reports {
  // The digests of the tables that the editor may have left. An export adds its own before it saves
  // that, and drops the others afterward.
  tables: List<Text> = [],
}

// Whether an export that has saved this has nothing more to record.
pub fn Reports.is_settled(self) -> Bool { @tables.size <= 1 }

// No list's name has a dot, so none can clash with the first columns.
pub fn table_of(sweep: Sweep, layout: Layout, runs: [Run]) -> Text {
  names = sweep.places.keys()
  var text = ""
  csv.add_exact_row(edit text, ["run.number", "run.file", "run.status"] + names, ',', :lf)
  for run in runs.sorted_by(run => run.number) {
    cells: List<Text> = ["{run.number}", layout.file_name(run.number), run.status.name]
    row = cells + names.map(name => sweep.value(name, run.steps).text)
    csv.add_exact_row(edit text, row, ',', :lf)
  }

  text
}

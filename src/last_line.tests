// These tests export sweeps that end in different ways. A file counts as the same with or without
// the line break that ends its last line.
import io
import system { FakeDisk, FakeLog }
import ./archive { Archive }
import ./census { Census }
import ./digests { sha256_of_text }
import ./export { export_sweep }
import ./export_helpers {
  export_text, file, files_set_aside, kill_when, out_as_incar, planned_runs, runs_of,
}
import ./histories { Line, LowNumber, visited_lines }
import ./order { Wanted }
import ./plan { Run }
import ./sweep { Sweep }

with Fs, Disk, FileInfo, FileControl = FakeDisk.new(), Log = FakeLog.new()

test "a last line that has only a list isn't blank, even where its value is empty" {
  _ = export_text(`a {{1}}` + each("\n", ""))
  text = `a {{1}}` + "\n" + `{{x: "", y}}`
  expect runs_of(text + each("\n", "")) == "1 exported, 2 new"
  expect runs_of(text + "\n\n") == "2 new, 3 new"
}

test "an unfinished run's file is known with or without its last line break" {
  kill_when([`a {{1}} dt 5`], `a {{1}} dt 6`, () => files_set_aside().size == 1)
  (ending, runs) = each(("\n", "1 exported"), ("\n\n", "1 unfinished"))
  io.save("out/run-0001.in", "a 1 dt 6" + ending)
  expect runs_of(`a {{1}} dt 6`) == runs
}

table Ending   | typed: Str {
  open         | ""
  closed       | "\n"
  windows      | "\r\n"
  copy_line    | "\n@@copy POSCAR"
  closed_lines | "\n@@copy POSCAR\n@@exclude 1 == 2\n"
}

// The last of these ends with a line that's blank in some of the runs.
table Closing   | typed: Str {
  plain         | ""
  numbered      | ` log {{=#}}`
  optional_line | "\n\{\{extra: \"\", x}}"
}

type Sitting { line: Line, ending: Ending, wanted: Wanted, moved_away: LowNumber }
type Sittings = List<Sitting> where 3 <= it.size <= 8

// The same sweeps go to a second folder, but always with just a line break at the end.
test "through any history, how the sweep ends changes no number or status" (
  sittings: Sittings,
  closing: Closing,
) {
  set_time_limit(120s)
  io.save("POSCAR", "cell")
  (varied, steady) = (out_as_incar(), Archive.new("steady", "melt.in", "INCAR"))
  for Sitting { line, ending, wanted, moved_away } in sittings {
    body = visited_lines[line] + closing.typed
    expected = planned_runs(body + "\n", steady)
    for other in Ending.all { expect planned_runs(body + other.typed, varied) == expected }

    (sweep, plain) = (Sweep.parse(body + ending.typed), Sweep.parse(body + "\n"))
    (census, before) = (Census.of(sweep, 1000), copy Fs.files)
    written = export_sweep(varied, sweep, census, wanted)
    expect written == export_sweep(steady, plain, census, wanted)
    for index, Run { number, .. } in expected {
      input = "run-{number.zero_pad(4)}/INCAR"
      if written.has(number) {
        previewed = sweep.render(census.permitted[index], number)
        expect file(input) == previewed
        expect varied.load().ledger.digests[number - 1] == sha256_of_text(previewed)
      } else {
        expect Fs.files.get("out/{input}") == before.get("out/{input}")
      }
    }

    expect varied.load().ledger.former == steady.load().ledger.former
    io.remove_tree("out/run-000{moved_away}")
    io.remove_tree("steady/run-000{moved_away}")
  }
}

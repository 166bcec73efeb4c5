// The ledger as JSON, with a line for each run, so that people and scripts can look up its values.
import error
import json { Json }
import ./backlog { Backlog, Stage }
import ./copy_log { CopyLog }
import ./layout { InputName }
import ./ledger { Combination, Ledger, RunNumber }

data SavedLedger {
  extension: Text?,
  input_name: InputName?,
  table_sha256: List<Text>?,
  copies: CopyLog?,
  runs: List<SavedRun>,
}

data SavedRun {
  number: Int,
  values: List<Map<Text, Text>>,
  former_values: List<Map<Text, Text>>?,
  sha256: Text,
  outline: Text?,
  progress: Progress?,
  job: Job?,
}

SavedLedger is Json { is_saved = true }
SavedRun is Json

// These two fields spell a run's stage in the backlog, and nothing outside this file knows them.
type Progress = started | unfinished
type Job = planned | due

table read_stage(progress: Progress?, job: Job?) -> Stage? {
  none              | none           => none
  none              | some(:planned) => :restoring
  none              | some(:due)     => :written
  some(:started)    | some(:planned) => :unwritten(:name, :once_written)
  some(:started)    | some(:due)     => :unwritten(:name, :next_line)
  some(:started)    | none           => :unwritten(:name, :not_listed)
  some(:unfinished) | some(:planned) => :unwritten(:contents, :once_written)
  some(:unfinished) | some(:due)     => :unwritten(:contents, :next_line)
  some(:unfinished) | none           => :unwritten(:contents, :not_listed)
}

fn spell_stage(stage: Stage?) -> (Progress?, Job?) {
  claim read_stage(result.0, result.1) == stage

  match stage else return (none, none) {
    :restoring => (none, :planned)
    :written => (none, :due)
    :unwritten(evidence, listing) => {
      progress: Progress = if evidence is :name { :started } else { :unfinished }
      match listing {
        :once_written => (progress, :planned)
        :next_line => (progress, :due)
        :not_listed => (progress, none)
      }
    }
  }
}

// The code and its claims ask a backlog the same questions, so this pins the answers to the fields.
pub proof fn stages_mean_what_is_saved(backlog: Backlog, number: RunNumber) {
  claim if spell_stage(backlog.stages.get(number)) returns (progress, job) {
    backlog.is_unwritten(number) == (progress is not none)
      and backlog.has_job(number) == (job is not none)
      and backlog.is_due(number) == (job == :due)
  }
}

spec fn SavedRun.all_values(self) -> [Map<Text, Text>] { @values + (@former_values else []) }

pub fn encode(recorded: Ledger) -> Text {
  var head = match recorded.layout {
    some(:files(extension)) => "\"extension\":{json.quote(extension)},"
    some(:folders(input)) => "\"input_name\":{json.quote(input)},"
    none => ""
  }

  tables = recorded.table_digests
  if not tables.is_empty() { head.add("\"table_sha256\":{json.encode(tables)},") }
  if not recorded.copy_log.is_empty() { head.add("\"copies\":{json.encode(recorded.copy_log)},") }

  "\{{head}\"runs\":[\n{to_runs(recorded).map(run => json.encode(run)).join(",\n")}\n]}\n"
}

pub fn decode(contents: [u8]) -> Ledger {
  saved = json.decode_saved<SavedLedger>(contents)
  var recorded = from_runs(saved.runs)
  if saved.extension is some(extension) { recorded.layout = :files(extension) }
  if saved.input_name is some(input) { recorded.layout = :folders(input) }
  recorded.table_digests = saved.table_sha256 else []
  recorded.copy_log = saved.copies else CopyLog.new()
  recorded
}

// If the runs come back from the JSON as they went in and are accepted, every combination has the
// number that it had, and every run has its digest.
pub proof fn saving_keeps_numbers(recorded: Ledger) {
  claim if from_runs(to_runs(recorded)) returns restored {
    restored.digests == recorded.digests and every known, number in recorded.numbers {
      if known.is_well_formed() { restored.numbers.get(known) == number }
    }
  }

  prove every a: Combination {
    every b: Combination {
      every values: Map<Text, Text> {
        if spells(values, a) and spells(values, b) { a == b }
      }
    }
  } by {
    same_members_sorted(a.names, b.names, (left, right) => left < right)
  }
}

spec fn spells(values: Map<Text, Text>, known: Combination) -> Bool {
  known.is_well_formed()
    and (every name, _ in values { known.names.has(name) })
    and every index, name in known.names { values.get(name) == known.ids[index] }
}

fn to_runs(recorded: Ledger) -> List<SavedRun> {
  claim result.size == recorded.digests.size
    and every index, run in result { run.sha256 == recorded.digests[index] }
  claim every known, number in recorded.numbers {
    if known.is_well_formed() {
      any values in result[number - 1].all_values() { spells(values, known) }
    }
  }

  var runs = List<SavedRun>()
  for index, sha256 in recorded.digests {
    (progress, job) = spell_stage(recorded.backlog.stages.get(index + 1))
    runs.push(SavedRun {
      number: index + 1,
      values: [],
      former_values: none,
      sha256,
      outline: recorded.outlines.get(index + 1),
      progress,
      job,
    })
  }

  for combination, number in recorded.numbers {
    edit run = runs[number - 1]
    if recorded.former.has(combination) {
      run.former_values = (run.former_values else []) + [to_values(combination)]
    } else {
      run.values.push(to_values(combination))
    }
  }

  runs
}

fn to_values(combination: Combination) -> Map<Text, Text> {
  claim if combination.is_well_formed() { spells(result, combination) }

  var values = Map<Text, Text>()
  for index, name in combination.names { values[name] = combination.ids[index] }
  values
}

fn from_runs(runs: [SavedRun]) -> Ledger {
  claim if succeeds { result.digests == runs.map(run => run.sha256) }
  claim if succeeds {
    every index, run in runs {
      every values in run.all_values() { has_entry(result, values, index + 1) }
    }
  }

  var recorded = Ledger.new()
  for at, run in runs {
    invariant recorded.digests == runs[..at].map(done => done.sha256)
    invariant every index, done in runs[..at] {
      every values in done.all_values() { has_entry(recorded, values, index + 1) }
    }

    number = recorded.add_run(run.sha256)
    if run.number != number { fail error.other("run {number} isn't in its place") }
    if run.outline is some(outline) { recorded.set_outline(number, outline) }
    if read_stage(run.progress, run.job) is some(stage) { recorded.backlog.stages[number] = stage }

    listed = run.values + (run.former_values else [])
    for place, values in listed {
      invariant every index, done in runs[..at] {
        every earlier in done.all_values() { has_entry(recorded, earlier, index + 1) }
      }

      invariant every earlier in listed[..place] { has_entry(recorded, earlier, number) }

      combination = from_values(values)
      if recorded.numbers.has(combination) or not recorded.is_free(combination.names, number) {
        fail error.other("the values of run {number} clash with others")
      }

      recorded.assign(combination, number)
      if place >= run.values.size { recorded.former.add(combination) }
    }
  }

  recorded
}

spec fn has_entry(recorded: Ledger, values: Map<Text, Text>, number: Int) -> Bool {
  any known, held in recorded.numbers { held == number and spells(values, known) }
}

fn from_values(values: Map<Text, Text>) -> Combination {
  claim spells(values, result)

  names = values.keys().sorted()
  Combination { ids: names.map(name => values[name]), names }
}

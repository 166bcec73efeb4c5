// The ledger as JSON, with a line for each run, so that people and scripts can look up its values.
import error
import json { Json }
import ./ledger { Combination, Ledger }

data SavedLedger { runs: List<SavedRun> }
data SavedRun { number: Int, values: List<Map<Text, Text>>, sha256: Text }

SavedLedger is Json { is_saved = true }
SavedRun is Json

pub fn encode(recorded: Ledger) -> Text {
  var runs = List<SavedRun>()
  for index, sha256 in recorded.digests {
    runs.push(SavedRun { number: index + 1, values: [], sha256 })
  }

  for combination, number in recorded.numbers {
    var values = Map<Text, Text>()
    for index, name in combination.names { values[name] = combination.ids[index] }
    runs[number - 1].values.push(values)
  }

  "\{\"runs\":[\n{runs.map(run => json.encode(run)).join(",\n")}\n]}\n"
}

pub fn decode(contents: [u8]) -> Ledger {
  var recorded = Ledger.new()
  for run in json.decode_saved<SavedLedger>(contents).runs {
    number = recorded.add_run(run.sha256)
    if run.number != number { fail error.other("run {number} isn't in its place") }

    for values in run.values {
      names = values.keys().sorted()
      combination = Combination { ids: names.map(name => values[name]), names }
      if recorded.numbers.has(combination) or not recorded.is_free(combination.names, number) {
        fail error.other("the values of run {number} clash with others")
      }

      recorded.assign(combination, number)
    }
  }

  recorded
}

import ./digests { Digests, Outlines }
import ./layout { Layout }
import ./sweep { Sweep }

type Entry {
  has_two_lists: Bool,
  id: Text,
  digest: Bool,
  has_outline: Bool,
  stage: Stage?,
  is_former: Bool,
  copied: (Text, Text)?,
}

fn only(exact: Str) -> Digests { Digests { exact, alike: [] } }

test "a ledger reads back as it was written" (
  entries: List<Entry>,
  layout: Layout?,
  tables: List<Text>,
) {
  var written = Ledger.new()
  written.layout = layout
  written.table_digests = tables
  for entry in entries {
    names: List<Text> = if entry.has_two_lists { ["a", "b"] } else { ["a"] }
    combination = Combination { ids: names.map(name => name + entry.id), names }
    file = only("{entry.digest}")
    (number, _) = written.enter(combination, :digests(file), _ => file)
    if entry.stage is some(stage) { written.backlog.stages[number] = stage }
    if entry.has_outline { written.set_outline(number, "outline {number}") }
    if entry.is_former { written.former.add(combination) }
    if entry.copied is some((name, digest)) { written.copy_log.add(number, name, digest) }
  }

  expect decode(encode(written)) == written
}

test "the format" {
  var written = Ledger.new()
  _ = written.enter(
    Combination { names: ["T"], ids: ["300"] },
    :digests(only("ab")),
    _ => only("ab"),
  )
  expect encode(written).lines()
    == [`{"runs":[`, `{"number":1,"values":[{"T":"300"}],"sha256":"ab"}`, `]}`]
}

test "every progress and job that a ledger may have is written back as it was" {
  fields = each("", `,"progress":"started"`, `,"progress":"unfinished"`)
    + each("", `,"job":"planned"`, `,"job":"due"`)
  saved = [`{"runs":[`, `{"number":1,"values":[],"sha256":"ab"` + fields + "}", `]}`, ""].join("\n")
  expect encode(decode(saved)) == saved
}

// This pins the ids and the digest. The second run's keys are out of order, as a script may leave
// them.
test "a ledger that's already in use still gives its runs" {
  recorded = decode(
    [
      `{"runs":[{"number":1,"values":[{"T":"0.001","mode":"cg"}],"sha256":"ab"},`,
      `{"number":2,"values":[{"mode":"cg","T":"300"}],`,
      `"sha256":"ba7816bf8f01cfea414140de5dae2223b00361a396177a9cb410ff61f20015ad"}]}`,
    ].join("")
  )
  sweep = Sweep.parse(`mode {{cg}} T {{3e2, 1e-3}}`)
  expect [0, 1].map(step => recorded.numbers[sweep.combination([0, step])]) == [2, 1]
  expect recorded.has_file(2, only(Digests.of("abc", :open).exact))
}

// Ledgers hold these, so another checksum would lose their runs.
expect Outlines.of("abc", :open).exact == "44bc2cf5ad770999"

test "a ledger that would muddle the numbers is refused" {
  first = `{"number":1,"values":[{"T":"1"}],"sha256":"ab"}`
  second = each(
    `{"number":3,"values":[{"T":"2"}],"sha256":"cd"}`,
    `{"number":2,"values":[{"T":"1"}],"sha256":"cd"}`,
    `{"number":2,"values":[{"T":"2"},{"T":"3"}],"sha256":"cd"}`,
  )
  expect decode(`{"runs":[` + first + "," + second + `]}`) fails error.Error { .. }
}

test "a ledger whose input name would lead out of a run's folder is refused" {
  expect decode(`{"input_name":"INCAR","runs":[]}`).layout == :folders("INCAR")
  expect decode(`{"input_name":"` + each("", "..", "../jobs.txt") + `","runs":[]}`) fails _
}

// A slow, plain model of sweeps and exports, written from the spec and NOTES.md. It mustn't call
// the program's code, or one slip would change both.

// `value` is the same for all of the spellings of one number.
data Spelling { text: Text, value: Text }

// These overlap, so that one value often turns up in several spellings.
table Item      | typed: Str        | expansion: Str {
  one           | "1"               | "1=1"
  one_and_two   | "1..2"            | "1=1 2=2"
  two_down      | "2.0..1 by -1"    | "2.0=2 1.0=1"
  halves        | "0.5..1.2 by 0.5" | "0.5=0.5 1.0=1"
  powers        | "5e-1..1 times 2" | "5e-1=0.5 1e0=1"
  fortran       | "20D-1"           | "20D-1=2"
  word          | "cg"              | "cg=cg"
  quoted_word   | `"cg"`            | "cg=cg"
  quoted_number | `"1.0"`           | "1.0=1.0"
}

type Items = List<Item> where 1 <= it.size <= 2

// A line of the text, which has a list or else the list's first value as fixed text.
type Slot { items: Items, form: Form }
type Form = list | renamed_list | fixed

// One version of a sweep's text.
pub type Draft { x: Slot, y: Slot, z: Slot, ties_x_to_z: Bool, excludes_ones: Bool, layout: Layout }

type Layout = plain | with_note | with_number | reversed

type Which = x | y | z

pub type Edit =
  | retype(Which, Items)
  | reverse(Which)
  | change_form(Which, Form)
  | switch_tie
  | switch_exclusion
  | lay_out(Layout)

pub fn Draft.apply(edit self, change: Edit) {
  match change {
    :retype(which, items) => @slot(which).items = items
    :reverse(which) => @slot(which).items = @slot(which).items.reversed()
    :change_form(which, form) => @slot(which).form = form
    :switch_tie => @ties_x_to_z = not @ties_x_to_z
    :switch_exclusion => @excludes_ones = not @excludes_ones
    :lay_out(layout) => @layout = layout
  }
}

// A few ways to write a line, so that sweeps with different lists often make the same files.
pub type Pin = varied | renamed | at_one | at_word

table pinned_slot(pin: Pin) -> Slot {
  :varied  => Slot { items: [:one, :word], form: :list }
  :renamed => Slot { items: [:word, :one], form: :renamed_list }
  :at_one  => Slot { items: [:one], form: :fixed }
  :at_word => Slot { items: [:word], form: :fixed }
}

pub fn Draft.pinned(pins: [Pin; 3], is_numbered: Bool) -> Draft {
  (x, y, z) = (pinned_slot(pins[0]), pinned_slot(pins[1]), pinned_slot(pins[2]))
  layout: Layout = if is_numbered { :with_number } else { :plain }
  Draft { x, y, z, ties_x_to_z: false, excludes_ones: false, layout }
}

fn Draft.slot(self, which: Which) -> edit Slot {
  match which {
    :x => @x
    :y => @y
    :z => @z
  }
}

data Line { word: Text, name: Text?, typed: Text, spellings: List<Spelling> }

// `values` has each list's name and value, `spelled` those values as they're written, and `text` is
// the file but for its number.
pub data ModelRun { values: Map<Text, Text>, spelled: List<Text>, text: Text }

pub fn ModelRun.file(self, number: Int) -> Text {
  @text.replace(`{{=#}}`, "{number}".pad_start(4, '0'))
}

fn Slot.line(self, word: Str) -> Line {
  spellings = @items.flat_map(item => item.expansion.words().map(pair => {
    (text, value) = pair.cut('=')
    Spelling { text, value: value else panic("each has a value") }
  }))

  typed = @items.map(item => item.typed).join(", ")
  match @form {
    :list => Line { word, name: "{word}", typed: "\{\{{typed}}}", spellings }
    :renamed_list => Line { word, name: "{word}2", typed: "\{\{{word}2: {typed}}}", spellings }
    :fixed => Line { word, name: none, typed: spellings[0].text, spellings: [spellings[0]] }
  }
}

fn Draft.lines(self) -> List<Line> {
  lines: List<Line> = [@x.line("x"), @y.line("y"), @z.line("z")]
  if @layout is :reversed { lines.reversed() } else { lines }
}

fn Draft.note(self) -> Str {
  match @layout {
    :with_note => "# note\n"
    :with_number => "# run \{\{=#}}\n"
    :plain | :reversed => ""
  }
}

fn Draft.has_tie(self) -> Bool {
  @ties_x_to_z and @x.form is not :fixed and @z.form is not :fixed
}

fn Draft.has_exclusion(self) -> Bool { @excludes_ones and @x.form is :list and @y.form is :list }

pub fn Draft.text(self) -> Text {
  var text = @note() + @lines().map(line => "{line.word} = {line.typed}\n").join("")
  if @has_tie() {
    text.add("@@tie {@z.line("z").name else ""} {@x.line("x").name else ""}\n")
  }

  if @has_exclusion() { text.add("@@exclude x == 1 and y != 1\n") }
  text
}

fn Line.has_lookalikes(self) -> Bool {
  @spellings.any(a => @spellings.any(b => a.text == b.text and a.value != b.value))
}

// Returns none if the tied lists differ in length, or a list has two values that are spelled alike.
pub fn Draft.runs(self) -> List<ModelRun>? {
  [top, middle, bottom] = @lines() else panic("there are three lines")
  if @has_tie() and top.spellings.size != bottom.spellings.size { return none }
  if @lines().any(line => line.has_lookalikes()) { return none }

  var runs = List<ModelRun>()
  for i, a in top.spellings {
    for b in middle.spellings {
      for k, c in bottom.spellings {
        if @has_tie() and i != k { continue }

        var run = ModelRun { values: Map(), spelled: [], text: @note() }
        for (line, spelling) in [(top, a), (middle, b), (bottom, c)] {
          if line.name is some(name) {
            run.values[name] = spelling.value
            run.spelled.push(spelling.text)
          }

          run.text.add("{line.word} = {spelling.text}\n")
        }

        is_excluded = @has_exclusion() and run.values["x"] == "1" and run.values["y"] != "1"
        if not is_excluded and runs.all(other => other.values != run.values) { runs.push(run) }
      }
    }
  }

  runs
}

// What's been exported under one number. `held_by` has the values of each combination that has it,
// and `values` those that ledger.json should give for its file.
data Exported {
  number: Int,
  file: Text,
  in_folder: Text? = none,
  is_unfinished: Bool = false,
  held_by: List<Map<Text, Text>> = [],
  values: List<Map<Text, Text>> = [],
}

// Whether it has the run's file, and belongs to no combination of the run's lists.
fn Exported.could_serve(self, run: ModelRun) -> Bool {
  @file == run.file(@number)
    and @held_by.all(values => values.keys().sorted() != run.values.keys().sorted())
}

pub type ModelFolder {
  exported: List<Exported> = [],
  pub readonly set_aside: List<Text> = [],
  pub readonly jobs: List<List<Int>> = [],  // These are the lines of jobs.txt.
  pub readonly unlisted: List<Int> = [],
}

pub fn ModelFolder.new() -> ModelFolder { ModelFolder {} }

// Enters the runs of a sweep, and returns the number and the status that each is shown with.
pub fn ModelFolder.enter(edit self, runs: [ModelRun]) -> List<(Int, Text)> {
  known = @exported.size
  own = runs.map(run => @own_index(run))

  var shown = List<(Int, Text)>()
  for at, run in runs {
    stand_ins = List.filled_by(known, index => index).filter(index => {
      @exported[own[at]].file != run.file(own[at] + 1)
        and @exported[index].could_serve(run)
        and @exported[index].held_by.any(
          values => values.any((name, _) => not run.values.has(name))
        )
        and shown.all(other => other.0 != index + 1)
    })

    index = stand_ins.first() else own[at]
    shown.push((index + 1, if index >= known { "new" } else { @exported[index].status_of(run) }))
  }

  shown
}

fn Exported.status_of(self, run: ModelRun) -> Text {
  if @is_unfinished { return "unfinished" }
  if @file != run.file(@number) { return "outdated" }
  if @in_folder == run.file(@number) { "exported" } else { "missing" }
}

fn ModelFolder.own_index(edit self, run: ModelRun) -> Int {
  if @exported.find_where(earlier => earlier.held_by.has(run.values)) is some(own) { return own }

  index = @exported.find_where(earlier => earlier.could_serve(run)) else @exported.size
  if index == @exported.size {
    @exported.push(Exported { number: index + 1, file: run.file(index + 1) })
  }

  @exported[index].held_by.push(run.values)
  @exported[index].values.push(run.values)
  index
}

pub fn ModelFolder.put_aside(edit self, number: Int) {
  if @exported[number - 1].in_folder.take() is some(old_file) { @set_aside.push(old_file) }
}

// An export sets out to write the run's file.
pub fn ModelFolder.begin(edit self, number: Int, run: ModelRun) {
  edit earlier = @exported[number - 1]
  if earlier.file != run.file(number) { earlier.values = [run.values] }
  (earlier.file, earlier.is_unfinished) = (run.file(number), true)
}

pub fn ModelFolder.finish(edit self, number: Int) {
  edit earlier = @exported[number - 1]
  (earlier.in_folder, earlier.is_unfinished) = (earlier.file, false)
  @unlisted.push_unique(number)
}

pub fn ModelFolder.list_jobs(edit self) {
  if not @unlisted.is_empty() { @jobs.push(@unlisted.sorted()) }
  @unlisted.clear()
}

pub fn ModelFolder.remove(edit self, number: Int) {
  if edit @exported.get(number - 1) is some(earlier) { earlier.in_folder = none }
}

// Returns each run's file, from run 1 on, or none where it isn't in the folder.
pub fn ModelFolder.files(self) -> List<Text?> { @exported.map(earlier => earlier.in_folder) }

pub fn ModelFolder.values(self) -> List<List<Map<Text, Text>>> {
  @exported.map(earlier => earlier.values)
}

// Returns the table of a sweep that's just been exported. None of the model's values needs quotes.
pub fn ModelFolder.table(self, draft: Draft, runs: [ModelRun]) -> Text {
  var text = "run.number,run.file,run.status", reopened = copy self
  for line in draft.lines() {
    if line.name is some(name) { text.add(",{name}") }
  }

  shown = reopened.enter(runs)
  for number in 1..=@exported.size {
    at = shown.find_where(other => other.0 == number) else continue
    text.add("\n{number},run-{number.zero_pad(4)}.in,{shown[at].1}")
    for value in runs[at].spelled { text.add(",{value}") }
  }

  text + "\n"
}

// The folder of one run that was exported with --as INCAR. Each Map has files by their names.
pub data ModelRunFolder {
  files: Map<Text, Text> = Map(),
  replaced: List<Map<Text, Text>> = [],
  last_input: Text? = none,
  given: List<(Text, Text)> = [],  // The name and the contents of each copy that it was to get.
}

// Missing and outdated runs are both wanted. Returns whether the run is written.
pub fn ModelRunFolder.export(edit self, input: Text, copies: Map<Text, Text>) -> Bool {
  if @last_input == input and @files.has("INCAR") { return false }

  for name, contents in copies { @given.push((name, contents)) }
  has_results = @files.any((name, _) => not copies.has(name))
    and @files.any((name, contents) => not @given.has((name, contents)))
  has_old_copies = not has_results and @files.any((name, contents) => copies.get(name) != contents)
  if @last_input is not none and (@last_input != input or has_old_copies) {
    @replaced.push(replace(edit @files, Map()))
  }

  for name, contents in copies {
    if not @files.has(name) { @files[name] = contents }
  }

  (@files["INCAR"], @last_input) = (input, input)
  true
}

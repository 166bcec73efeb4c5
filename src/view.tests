// These tests type at the view, with a fake disk and no terminal.
import io
import system { FakeDisk, FakeLog }
import ./archive { Archive }
import ./rescue
import ./survey { Problem }
import /test/keys {
  alt_z, backspace, ctrl_c, ctrl_g, ctrl_k, ctrl_n, ctrl_p, ctrl_q, ctrl_r, ctrl_s, ctrl_x, ctrl_y,
  ctrl_z, down, end, enter, escape, export, export_with_outdated, export_without_missing, f1, left,
}

with Fs, Disk, FileInfo, FileControl = FakeDisk.new(), Log = FakeLog.new()

type Desk { app: App, session: ui.Session }

fn Desk.new(text: Str, size: (Int, Int) = (100, 24)) -> Desk {
  io.save("melt.in", text)
  Desk { app: App.open("melt.in", Archive.new("out", "melt.in")), session: ui.Session.new(size) }
}

// Returns the screen after these keys.
fn Desk.press(edit self, keys: Str) -> Text {
  @session.send_keys(keys)
  @session.render((edit provider) => with ui.View = edit provider { show(edit @app) }).text()
}

test "the text scrolls to keep the caret in sight" {
  var desk = Desk("first\n" + "\n".repeat(50) + "left" + " ".repeat(200) + "right")
  expect desk.press("").contains(" 1 first")
  expect desk.press(down.repeat(51)).contains("52 left")
  expect desk.press(end).contains("right")
}

test "quitting asks about unsaved changes" {
  var desk = Desk("a")
  expect desk.press("b" + ctrl_q).contains("Save your changes")
  expect desk.press("x" + escape).contains("melt.in (modified)") and not desk.session.has_quit()

  (answer, saved) = each(("s", "ba"), ("d", "a"))
  _ = desk.press(ctrl_q + answer)
  expect desk.session.has_quit() and Fs.files["melt.in"] == saved
}

test "even a blank is an unsaved change, and Ctrl-C asks about it too" {
  var desk = Desk("a")
  expect desk.press(each(" ", enter) + each(ctrl_q, ctrl_c)).contains("Save your changes")
  expect not desk.session.has_quit()
}

test "it doesn't quit if the save fails" {
  var desk = Desk("a")
  Fs.free_bytes = 0
  expect desk.press("b" + ctrl_q + "s").contains("Not saved") and not desk.session.has_quit()
}

test "saving asks before it overwrites another program's change" {
  var desk = Desk("a")
  io.save("melt.in", "theirs")
  expect desk.press("b" + ctrl_s).contains("Another program") and Fs.files["melt.in"] == "theirs"
  expect desk.press("o").contains("Saved.") and Fs.files["melt.in"] == "ba"
}

test "text is still unsaved if overwriting fails" {
  var desk = Desk("a")
  io.save("melt.in", "theirs")
  _ = desk.press("b" + ctrl_s)
  Fs.free_bytes = 0
  expect desk.press("o").contains("Not saved")
  expect desk.press(ctrl_q).contains("Save your changes")
}

test "the count and the caret's factor follow each edit" {
  var desk = Desk(`P {{1..3}} T {{300, 350}}`)
  expect desk.press("").starts_with(" 6 runs   6 new")

  screen = desk.press(end + left + left + ", 400")
  expect screen.starts_with(" 9 runs   9 new") and screen.contains("T ×3, from 3 to 9")
  expect desk.press(end + "\r@@exclude T * P > 1000")
    .starts_with(" 7 runs   7 new   (2 more excluded)")
}

test "no count is shown while there's a mistake, and a key goes to it" {
  var desk = Desk("title\n" + `T {{300, 350}`)
  screen = desk.press("")
  expect screen.starts_with(" No count") and screen.contains("Line 2: expected }}")
  expect desk.press(ctrl_g + "}").starts_with(" 2 runs")
  expect desk.press("\r@@exclude T / 0 > 1").contains("Line 3: this divides by zero")
}

test "a line can exclude more combinations than an Int holds" {
  names = List.filled_by(20, i => "n{i}")
  text = "@@exclude {names.join("+")} > 0\n" + names.map(name => name + ` {{0..9}}`).join("\n")
  var desk = Desk(text)
  desk.app.set_outcome(survey.Outcome.of(desk.app.parsed(), desk.app.exports))
  screen = desk.press("")
  expect screen.starts_with(" 1 run   1 new   (99,999,999,999,999,999,999 more excluded)")
  expect screen.contains("This line excludes 99,999,999,999,999,999,999 combinations")
}

test "a sweep that's too large to list still has an exact count" {
  var desk = Desk(List.filled_by(20, i => "n{i} " + `{{1..10}}`).join("\n"))
  expect desk.press("").starts_with(" 100,000,000,000,000,000,000 runs   too many")
}

test "an earlier count isn't shown, or exported, while a large sweep is being counted" {
  var desk = Desk(`a {{1..60}} b {{1..6}}`)
  expect desk.press("").starts_with(" 360 runs")
  expect desk.press(end + left + left + "0").starts_with(" Counting…")
  expect not desk.press(export).contains("write") and Fs.files.keys() == ["melt.in"]
}

test "a count that gave up isn't shown as exact, and can't be exported" {
  var desk = Desk(`a {{1..1000}} b {{1..1000}}` + "\n@@exclude a == b")
  expect desk.press(ctrl_x).contains("Export to")

  desk.app.set_outcome(:too_many)
  screen = desk.press("")
  expect screen.starts_with(" More than 100,000 runs") and not screen.contains("Export to")
  expect desk.press(ctrl_x).contains("too many runs to export")
}

test "it doesn't say that no file is needed when there are too many to list" {
  expect not Desk(`a {{1..1000}} b {{1..1000}}`).press(ctrl_r + "n").contains("No file is needed")
}

test "without a list of the runs, no search answers for them" {
  var desk = Desk(`a {{1, 2}}`)
  _ = desk.press(ctrl_r)
  desk.app.set_outcome(each(:pending, :too_many, :faulty(Problem { offset: 0, message: "slip" })))
  expect desk.press(each("n", "g1\r", "g3\r")).contains("The runs haven't been listed.")
}

test "the preview steps through the permitted runs, and goes round" {
  var desk = Desk(`T={{300..303}} K` + "\n@@exclude T == 301", each((100, 24), (60, 24)))
  expect desk.press("").contains("T=300 K")

  screen = desk.press(ctrl_n)
  expect screen.contains("run-0002.in · new · 2 of 3") and screen.contains("T=302 K")
  expect desk.press(ctrl_p + ctrl_p).contains("T=303 K")
}

test "the preview follows the caret, and can be scrolled from the table" {
  var desk = Desk("top\n" + "@@exclude 1 > 2\n\n".repeat(40) + `n={{7, 8}}`)
  expect not desk.press("").contains("n=7")
  expect desk.press(each(down.repeat(80), ctrl_r + "j".repeat(16))).contains("n=7")
}

test "the preview follows the caret past @@copy lines" {
  lines = List.filled_by(40, index => "@@copy f{index}\n").join("")
  expect Desk(lines + `n={{7, 8}}` + "\n".repeat(80)).press(down.repeat(40)).contains("n=7")
}

test "the preview shows a value at the end of a long line" {
  expect Desk("x ".repeat(600) + `T={{7, 8}}`, (80, 24)).press(end).contains("T=7")
}

// Has the lists v0 to v11, each after this many words. Only the preview can show "v3=7".
fn wordy_text(words: Size, lists_per_line: Size) -> Text {
  List
    .filled_by(12, index => {
      ending = if (index + 1) % lists_per_line == 0 { "\n" } else { " " }
      "é ".repeat(words) + "v{index}=\{\{7{", 7".repeat(30)}}}{ending}"
    })
    .join("")
}

test "however long the lines are, the preview shows the value at the caret" {
  var desk = Desk("@@exclude v0 == 1\n" + wordy_text(each(0, 90, 400), each(1, 5, 12)), (80, 24))
  for name in desk.app.parsed().places.keys() {
    desk.app.document.move_caret(desk.app.parsed().choice(name).span.end - 3)
    expect desk.press("").contains("{name}=7")
  }
}

test "however long the lines are, scrolling from the table passes every value" {
  set_time_limit(120s)
  var desk = Desk(wordy_text(each(0, 90), each(1, 12)), (80, 24))
  _ = desk.press(ctrl_r)
  for key in ["j", "k"] {
    var seen = desk.press("")
    for _ in 0..30 { seen.add(desk.press(key)) }
    for index in 0..12 { expect seen.contains("v{index}=7") }
  }
}

test "any run can be chosen from the table" {
  var desk = Desk(`a={{1..30}} b={{1..20}}`)
  expect desk.press(ctrl_r + down).contains("a=1 b=2")
  expect desk.press(end).contains("a=30 b=20")
  expect desk.press("g41\r").contains("a=3 b=1")
  expect desk.press("g601\r").contains("This sweep has no run 601.")
  _ = desk.press(escape)
  expect desk.press("# ").contains("# a=3 b=1")
}

test "an export writes the previewed files, and the next one only what's new" {
  var desk = Desk(`P={{1, 2}} T={{300}}`)
  expect desk.press("").contains("P=1 T=300")

  screen = desk.press(export)
  expect screen.starts_with(" 2 runs   0 new   2 exported")
  expect screen.contains("Wrote 2 files to out: 1-2") and Fs.files["out/run-0001.in"] == "P=1 T=300"
  expect desk.press(ctrl_r + "n").contains("No file is needed.")

  expect desk.press(enter + end + left + left + ", 350").starts_with(" 4 runs   2 new   2 exported")
  expect desk.press(ctrl_r + "nn").contains("run-0004.in · new")
  expect desk.press(ctrl_x).contains("write 2 files")
  expect desk.press(enter).contains(": 3-4") and Fs.files["out/run-0004.in"] == "P=2 T=350"
}

test "the table, the preview and the search show a run's number, and not its position" {
  var desk = Desk(`T={{1.50, 2.50}}`)
  _ = desk.press(export)

  desk = Desk(`T={{3.50, 2.50, 1.50}}`)
  var screen = desk.press(ctrl_r)
  rows = screen.lines().map(line => line.replace("│", " ").words().list().join(" "))
  expect rows.has("3 new 3.50") and rows.has("2 exported 2.50") and rows.has("1 exported 1.50")
  expect screen.contains("run-0003.in · new · 1 of 3")

  screen = desk.press("g1\r")
  expect screen.contains("run-0001.in · exported · 3 of 3") and screen.contains("T=1.50")
}

test "the preview has the run's number, which the help explains" {
  _ = Desk(`a={{1, 2}} m{{=#}}.log`).press(export)
  var desk = Desk(`a={{3, 2, 1}} m{{=#}}.log`)
  expect desk.press("").contains("a=3 m0003.log") and desk.press(ctrl_p).contains("a=1 m0001.log")
  expect desk.press(f1).contains("The run's number")
}

test "the preview shows a value that comes after many numbers" {
  expect Desk(`{{ = # }} `.repeat(600) + `T={{7}} ` + "x ".repeat(600), (80, 24))
    .press(end + left.repeat(1201))
    .contains("T=7")
}

test "an export says how many files it will write, and doesn't save the text" {
  var desk = Desk(`T={{1..3}}`)
  _ = desk.press(export)
  expect desk.press("#" + end + left + left + ", 4" + ctrl_x).contains("write 1 file")
  expect desk.press("o").contains("write 4 files")
  expect desk.press(enter).contains("Wrote 4 files") and Fs.files["melt.in"] == `T={{1..3}}`
}

test "an export plans again at Enter, and so may write more than it offered to" {
  _ = Desk(`a {{1..3}}` + "\n").press(export)
  var desk = Desk(`a {{1..4}}` + "\n")
  expect desk.press(ctrl_x).contains("write 1 file")
  for number in [1, 3] { io.remove("out/run-000{number}.in") }
  expect desk.press(enter).contains("Wrote 3 files") and Fs.files["out/jobs.txt"] == "1-3\n1,3-4\n"
}

test "the user chooses whether missing and outdated files are written" {
  var desk = Desk(`T={{1..3}}`)
  _ = desk.press(export)
  io.remove("out/run-0002.in")
  expect desk.press(export_without_missing).starts_with(" 3 runs   0 new   2 exported   1 missing")
  expect desk.press(export).contains("Wrote 1 file to out: 2")

  expect desk.press("#").starts_with(" 3 runs   0 new   3 outdated")
  expect desk.press(export).contains("No file was written.")
  expect desk.press(export_with_outdated).starts_with(" 3 runs   0 new   3 exported")
}

test "a Windows file's runs have its line endings" {
  var desk = Desk(`T={{1, 2}}` + "\r\n@@exclude T == 1\r\nend\r\n")
  _ = desk.press(export)
  expect Fs.files["out/run-0001.in"] == "T=2\r\nend\r\n"
}

const mark = "\u{feff}"

test "a byte-order mark doesn't hide an @@ line, or move down the file" {
  expect Desk(mark + "@@exclude T == 1\n" + `T={{1, 2}}`).press("").starts_with(" 1 run ")

  _ = Desk(mark + `T={{1}}`).press("# note\r" + export)
  expect Fs.files["out/run-0001.in"] == mark + "# note\nT=1"
}

test "it says why it can't export" {
  var desk = Desk(`T={{1, 2}}`)
  Fs.free_bytes = 0
  screen = desk.press(export)
  expect screen.contains("The export stopped") and screen.starts_with(" 2 runs   2 new")
  expect desk.press(`{{x` + ctrl_x).contains("Mend the mistake")
}

test "a run that a stopped export never wrote isn't said to have been exported" {
  var desk = Desk(`T={{1, 2}}` + "\n".repeat(5000))
  Fs.free_bytes = 4500  // There's room for the ledger, but not for a run.
  expect desk.press(export).contains("The export stopped")

  Fs.free_bytes = 1_000_000
  desk = Desk(desk.app.document.text(), (80, 24))
  screen = desk.press(ctrl_r + "n")
  expect screen.starts_with(" 2 runs   0 new   2 unfinished")
  expect screen.contains("run-0002.in · unfinished") and screen.count("unfinished") == 4
  expect desk.press(ctrl_x).contains("write       2 unfinished")
}

test "an export to a folder that another extension has taken is refused, and the text stays" {
  var first = Desk(`a {{1, 2}}`), second = Desk(`a {{1, 2}}`, (80, 24))
  second.app.archive = Archive.new("out", "melt.inp")
  (earlier_keys, later_keys) = each(("", ctrl_x), (ctrl_x, enter))
  _ = second.press(earlier_keys)
  _ = first.press(export)

  before = copy Fs.files
  screen = second.press(later_keys)
  expect [".in,", ".inp", "--out"].all(word => screen.contains(word))
  expect Fs.files == before and screen.contains(`a {{1, 2}}`) and not second.session.has_quit()
}

test "a run with a folder is shown so, and the question says that its results move too" {
  var first = Desk(`a {{1, 2}}`), second = Desk(`a {{1, 2}}`, (80, 24))
  first.app.archive = Archive.new("out", "melt.in", "INCAR")
  screen = first.press(ctrl_x)
  expect not screen.contains("results") and first.press(enter).contains("run-0001/INCAR · exported")

  // This one started before the folder had its input name.
  expect second.press("#" + ctrl_x).contains("Its results move too.")
  expect second.press("o" + enter).contains("run-0001/INCAR · exported")
  expect Fs.files["out/run-0001/INCAR"] == "#a 1"
}

test "the question names the files to copy, which the help explains" {
  var desk = Desk(`a {{1, 2}}` + "\n@@copy POSCAR\n@@copy pots/POTCAR", (80, 24))
  desk.app.archive = Archive.new("out", "melt.in", "INCAR")
  io.save("POSCAR", "cell")
  screen = desk.press(ctrl_x)
  expect screen.contains("a copy of POSCAR, pots/POTCAR.") and not screen.contains("keeps")
  expect desk.press(enter).contains("can't copy \"pots/POTCAR\": no such file")

  Fs.write_file("pots/POTCAR", "pot")
  expect desk.press(export).starts_with(" 2 runs   0 new   2 exported")
  io.remove("out/run-0001/INCAR")
  expect desk.press(ctrl_x).contains("A missing run with results keeps")
  expect desk.press(escape).contains("1 missing") and desk.press(f1).contains("Copy this file")
}

test "the help can be read to its end on a small screen" {
  var desk = Desk("", (80, 24))
  screen = desk.press(f1)
  expect screen.contains("These lists advance together") and screen.contains("go back")
  expect desk.press(end).contains("Scroll the preview")
}

test "text that was rescued is mentioned at the next start" {
  _ = rescue.keep(Archive.new("out", "melt.in"), "lost")
  expect Desk("").press("").contains("is in out/unsaved.1")
}

const fragments: List<Text> =
  `{{|}}|{{=a}}|..|,|"|1|-| by | |é|字|@@tie a b|@@exclude a > |g|n|o`.split('|')
      .map(text => "{text}")
    + [enter, "\t", backspace, ctrl_z, escape, down, left, end, ctrl_g, ctrl_n, ctrl_r, ctrl_x]

// The screen is drawn after each pick, so thousands of them would take minutes.
type Picks = List<u8> where it.size <= 200

test "no keys upset the screen, whatever its size" (picks: Picks, columns: u8, rows: u8) {
  var desk = Desk(`a {{1, 2}} b {{3, x}}` + "\n", (columns, rows % 30))
  for pick in picks { expect desk.press(fragments[pick % fragments.size]) succeeds }
}

const edits: List<Text> = [
  "1",
  "2",
  ",",
  "..",
  backspace,
  ctrl_z,
  alt_z,
  ctrl_k,
  ctrl_y,
  left,
  down,
  end,
  export + escape,
]

test "after any edits and exports, the runs are those that a fresh start would find" (
  picks: Picks,
) {
  var desk = Desk(`a {{1, 2}}` + "\n" + `b {{3, 4}}` + "\n@@exclude a + b == 5")
  _ = desk.press(end + left + left)
  for pick in picks {
    headline = desk.press(edits[pick % edits.size]).lines()[0]
    var fresh = Desk(desk.app.document.text())
    expect headline == fresh.press("").lines()[0] and desk.app.runs() == fresh.app.runs()
  }
}

// Edits, saves and exports a file. Returns the screen, and the sweep's file followed by its runs'.
fn work_on(contents: Str, picks: [u8]) -> (Text, List<Text>) {
  io.remove_tree("out")
  var desk = Desk(contents)
  for pick in picks { _ = desk.press(edits[pick % edits.size]) }
  screen = desk.press(ctrl_s + export)
  names = Fs.files.keys().filter(name => name.ends_with(".in")).sorted()
  (screen, names.map(name => Fs.files[name].utf8_lossy()))
}

type FewPicks = List<u8> where it.size <= 8

test "a file's mark and line endings go to its runs, and change nothing else" (picks: FewPicks) {
  (start, line_break) = each((mark, "\n"), (mark, "\r\n"), ("", "\r\n"))
  text = each("", "@@exclude a == 1\n", "@@tie a b\n") + `a {{1, 2}}` + "\n" + `b {{3, 4}}`
  (screen, files) = work_on(text, picks)
  expect work_on(start + text.replace("\n", line_break), picks)
    == (screen, files.map(file => start + file.replace("\n", line_break)))
}

fn desk_with_folders(text: Str) -> Desk {
  io.save("POSCAR", "cell")
  var desk = Desk(text)
  desk.app.archive = Archive.new("out", "melt.in", "INCAR")
  desk
}

const both_exported = " 2 runs   0 new   2 exported"

test "an @@ line at the end outdates no run, but a blank line does" {
  var desk = desk_with_folders(`a {{1, 2}}`)
  _ = desk.press(export)
  for keys in [end + enter, "@@copy POSCAR", enter] {
    expect desk.press(keys).starts_with(both_exported)
  }

  expect desk.press(export_with_outdated).contains("No file was written")
  expect Fs.files["out/run-0001/INCAR"] == "a 1" and not Fs.is_folder("out/replaced")

  (text, count) = each(
    (`a {{1, 2}}` + "\n@@exclude a == 2", " 1 run   0 new   1 exported"),
    (`a {{b: 1, 2}}` + "\n", both_exported),
    (`a {{1, 2}}` + "\n\n", " 2 runs   0 new   2 outdated"),
  )
  var reopened = Desk(text)
  expect reopened.press("").starts_with(count)
}

// The digests are those of `a 1` and `a 2`, each with a line break.
test "an earlier version's runs are exported with or without the last line break" {
  Fs.write_file(
    "out/ledger.json",
    [
      `{"input_name":"INCAR","runs":[`,
      `{"number":1,"values":[{"a":"1"}],"sha256":"6a03830a1811a4a0f43d6bf891c9461728aa0f1b49f389fcdc8b36e67e6560c2"},`,
      `{"number":2,"values":[{"a":"2"}],"sha256":"737f60f768e0a49ce124ad9b87d09a3a3793996928747dbbe9fcd4bc3f14a459"}]}`,
    ].join(""),
  )
  for number in [1, 2] { Fs.write_file("out/run-000{number}/INCAR", "a {number}\n") }

  var desk = Desk(`a {{1, 2}}` + each("\n@@copy POSCAR\n", ""))
  expect desk.press("").starts_with(both_exported)
}

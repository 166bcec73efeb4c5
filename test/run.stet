// Types into the built program, PROGRAM, on a terminal of its own, and checks what it draws and
// writes. Each check starts in an empty folder, so they can run in any order.
import exec
import io
import net
import settings
import tasks
import extra/tui
import ./keys { ctrl_p, ctrl_q, ctrl_s, ctrl_x, end, enter, left }

// Plays the program's output on `screen`, which is a terminal emulator, until that shows `text`.
fn wait_for(terminal: net.Conn, edit screen: tui.Pane, text: Str) {
  while not screen.frame(0).text().contains(text) {
    output = tasks.limit_waits(60s, () => terminal.next()) catch _ { none }
    _ = screen.push(output else panic("it didn't show {text}, but {screen.frame(0).text()}"))
  }
}

// Opens melt.in, takes these steps and quits. A step has keys to type, and a text to wait for.
fn edit_sweep(steps: [(Str, Str)]) {
  program = settings.program("PROGRAM") else panic("PROGRAM isn't set")
  options = exec.Start {
    input: :terminal,
    output: :terminal,
    rows: 24,
    columns: 80,
    input_permit: exec.any_input(),
  }

  :started(child) = exec.start("{program} melt.in", options) else panic("it didn't start")
  terminal = Exec.stream(child, :input) else panic("it has no terminal")
  var screen = tui.Pane.new(80, 24, 0)
  for (keys, text) in steps {
    terminal.add(keys.bytes)
    wait_for(terminal, edit screen, text)
  }

  terminal.add((ctrl_s + ctrl_q).bytes)

  // Read to the end, since it can't end while the terminal's buffer is full.
  while tasks.limit_waits(60s, () => terminal.next()) is not none {}
  if not exec.wait_for_end(child) is :exited(0) { panic("it didn't end cleanly") }
}

// Exports an earlier version of the sweep, which has to write these runs.
fn export_earlier(text: Str, numbers: Str) {
  io.save("melt.in", text)
  edit_sweep([(ctrl_x, "enter write"), (enter, ": {numbers}")])
}

fn save_ledger(contents: Str) {
  io.make_folders("melt.in.runs")
  io.save("melt.in.runs/ledger.json", contents)
}

// Has the folder of runs remember --as INCAR.
fn use_folders() { save_ledger(`{"input_name":"INCAR","runs":[]}`) }

fn check_file(name: Str, expected: Str) {
  found = io.Folder.open_to_read("melt.in.runs").read_text(name)
  if found != expected { panic("{name} is {found}") }
}

fn check_run(number: Str, expected: Str) { check_file("run-{number}.in", expected) }

fn numbers_last_from_one_session_to_the_next() {
  io.save("melt.in", `P={{1..200}} T={{300, 350}}`)
  edit_sweep([("", "400 runs   400 new"), (ctrl_x, "write 400 files"), (enter, ": 1-400")])

  io.save("melt.in", `P={{200..1}} T={{350, 300}}`)
  edit_sweep([
    ("", "400 runs   0 new"),
    (end + left + left, "T ×2"),
    (", 400", "600 runs   200 new   400 exported"),
    (ctrl_x, "write 200 files"),
    (enter, ": 401-600"),
  ])
  check_run("0001", "P=1 T=300")
  check_run("0401", "P=200 T=400")
}

fn a_pinned_value_finds_its_runs() {
  export_earlier(`P={{1..200}} T={{300, 350}}`, "1-400")
  export_earlier(`P={{200..1}} T={{350, 300, 400}}`, "401-600")

  io.save("melt.in", `P={{1..200}} T=300`)
  edit_sweep([("", "200 exported"), (ctrl_x, "write 0 files"), (enter, "No file was written")])
  io.save("melt.in", `P={{200..1}} T=400`)
  edit_sweep([("", "0 new   200 exported"), ("", "run-0401.in · exported")])
}

fn a_sweep_becomes_a_job_array() {
  use_folders()
  io.save("melt.in", `P={{1..110}} log={{=#}}`)
  edit_sweep([("", "run-0001/INCAR"), (ctrl_x, "write 110 files"), (enter, ": 1-110")])
  io.save("melt.in.runs/run-0007/OUTCAR", "result")

  io.save("melt.in", `P={{7, 111}} log={{=#}}!`)
  edit_sweep([("", "1 new   1 outdated"), (ctrl_x, "results move too"), ("o" + enter, ": 7,111")])
  check_file("run-0007/INCAR", "P=7 log=0007!")
  check_file("replaced/run-0007.1/OUTCAR", "result")
  check_file("jobs.txt", "1-110\n7,111\n")
  check_file(
    "runs.csv",
    "run.number,run.file,run.status,P\n7,run-0007/INCAR,exported,7\n111,run-0111/INCAR,exported,111\n",
  )
}

fn files_within_reach_are_copied() {
  use_folders()
  export_earlier(`P={{1..111}} log={{=#}}`, "1-111")

  wave = "0123456789".repeat(500_000)
  io.save("WAVECAR", wave)
  io.save("melt.in", `P={{112, 113}}` + "\n@@copy WAVECAR\n@@copy ../POTCAR")
  edit_sweep([("", "2 new"), (ctrl_x, "WAVECAR, ../POTCAR"), (enter, "access is denied")])

  io.save("melt.in", `P={{112, 113}}` + "\n@@copy melt.in.runs/../WAVECAR")
  edit_sweep([("", "2 new"), (ctrl_x, "write 2 files"), (enter, ": 112-113")])
  check_file("run-0113/WAVECAR", wave)
}

fn the_largest_sweep_is_listed() {
  export_earlier(`P={{1..200}} T={{300, 350, 400}}`, "1-600")
  io.save("melt.in", `a={{1..1000}} b={{1..101}}` + "\n@@exclude b == 7")
  edit_sweep([("", "100,000 runs   100,000 new"), (ctrl_p, "a=1000 b=101")])
  io.remove_tree("melt.in.runs")
  io.save("melt.in", `n {{1..100000}} log={{=#}}`)
  edit_sweep([("", "100,000 runs   100,000 new"), (ctrl_p, "n 100000 log=100000")])
}

// The ledger is saved and read at its full size. Only the last file is written, to spare the disk.
fn the_largest_ledger_is_read_back() {
  rows = List.filled_by(99_999, index => {
    "\{\"number\":{index + 1},\"values\":[\{\"n\":\"{index + 1}\"}],\"sha256\":\"{"0".repeat(64)}\"}"
  })

  save_ledger(`{"runs":[` + rows.join(",") + `]}`)
  io.save("melt.in", `n={{100000..1}}`)
  edit_sweep([("", "1 new   99,999 outdated"), (ctrl_x, "write 1 file"), (enter, ": 100000")])
  edit_sweep([("", "0 new   1 exported   99,999 outdated")])
  check_run("100000", "n=100000")
  if io.read_text("melt.in.runs/runs.csv").count("\n") != 100_001 { panic("the table lacks rows") }
}

fn mixtures_are_counted_in_seconds() {
  for (names, range, condition, runs) in [
    ("a b c d e f g h", "0..100 by 10", "!= 100", "19,448 runs   19,448 new   (214,339,433 more"),
    ("a b c d e f g h", "0..100 by 10", "!= 100\n@@exclude a > 50", "19,118 runs"),
    ("a b c d e f g h", "0..1 by 0.1", "!= 1", "19,448 runs"),
    ("a b c d e f g", "0..100 by 10", "> 100", "19,448 runs"),
    ("a b c d e f", "0..100 by 5", "!= 100", "53,130 runs"),
  ] {
    lists = names.words().map(name => "{name} \{\{{range}}}\n").join("")
    io.save("melt.in", "{lists}@@exclude {names.replace(" ", "+")} {condition}\n")
    start = Clock.monotonic()
    edit_sweep([("", runs)])
    if Clock.monotonic() - start > 10s { panic("it took too long to count {runs}") }
  }
}

fn a_count_that_would_take_days_gives_way() {
  endless =
    "@@exclude a * b * c * d > 0\n" + `a={{1..1000}} b={{1..1000}} c={{1..1000}} d={{1..1000}}`
  io.save("melt.in", endless)
  edit_sweep([("", "Counting")])
  edit_sweep([("", "Counting"), (end + " + 1e9", "More than 100,000 runs")])
}

fn a_huge_condition_does_not_overflow_the_stack() {
  io.save("melt.in", `a={{1..3}}` + "\n@@exclude a" + " + 1".repeat(200_000) + " == 200002")
  edit_sweep([("", "2 runs   2 new")])
  io.save("melt.in", `a={{1..3}}` + "\n@@exclude " + "(".repeat(100_000))
  edit_sweep([("", "nested too deeply")])
}

fn in_empty_folder<E>(check: fn() fails E) {
  for name in io.list_names(".") { io.remove_tree("./{name}") }
  check()
}

fn main() {
  in_empty_folder(numbers_last_from_one_session_to_the_next)
  in_empty_folder(a_pinned_value_finds_its_runs)
  in_empty_folder(a_sweep_becomes_a_job_array)
  in_empty_folder(files_within_reach_are_copied)
  in_empty_folder(the_largest_sweep_is_listed)
  in_empty_folder(the_largest_ledger_is_read_back)
  in_empty_folder(mixtures_are_counted_in_seconds)
  in_empty_folder(a_count_that_would_take_days_gives_way)
  in_empty_folder(a_huge_condition_does_not_overflow_the_stack)
}

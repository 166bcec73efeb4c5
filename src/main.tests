// These tests run the real main on a fake terminal. Time is simulated, so waiting takes no time.
// They run as written, since the program would rightly keep running if a key or a signal were lost.
import sockets { FakeSignals }
import system { FakeDisk, FakeEnv, FakeLog, FakeStdin, FakeStdout }
import unix { FakeStderr, FakeTerminal }
import ./order { Wanted }
import /test/keys { backspace, ctrl_q, ctrl_s, end, export }

with Env = FakeEnv { vars: Map(), arguments: ["melt.in"] },
  Fs, Disk, FileInfo, FileControl = FakeDisk.new(),
  Log = FakeLog.new(),
  Signals = FakeSignals.new(),
  Stderr = FakeStderr {},
  Stdin = FakeStdin { input: [], stays_open: true },
  Stdout, Console = FakeStdout.new(),
  Terminal = FakeTerminal.new()

test "a new file is typed and saved, and the terminal is put back" {
  run_as_written()
  Stdin.after(1s, "T = 300\r" + ctrl_s + ctrl_q)
  expect main() == 0 and Terminal.mode is :normal
  expect Fs.files["melt.in"] == "T = 300\n"
}

const example_sweep: Str = embed "../examples/silicon/si.in"
const example_poscar: Str = embed "../examples/silicon/POSCAR"
const example_kpoints: Str = embed "../examples/silicon/KPOINTS"
const example_potcar: Str = embed "../examples/silicon/pots/POTCAR"

test "the walk-through in README.md goes as it's shown" {
  run_as_written()
  (sweep, runs) = ("examples/silicon/si.in", "examples/silicon/si.in.runs")
  Fs.write_file(sweep, example_sweep)
  Fs.write_file("examples/silicon/POSCAR", example_poscar)
  Fs.write_file("examples/silicon/KPOINTS", example_kpoints)
  Fs.write_file("examples/silicon/pots/POTCAR", example_potcar)
  Env.arguments = [sweep, "--as", "INCAR"]
  Stdin.after(1s, export + ctrl_q)
  expect main() == 0 and Fs.files["{runs}/jobs.txt"] == "1-6\n"
  expect io.list_names("examples/silicon/si.in.runs/run-0002")
    == ["INCAR", "KPOINTS", "POSCAR", "POTCAR"]
  expect Fs.files["{runs}/run-0002/INCAR"]
    == "SYSTEM = silicon, run 0002\nENCUT  = 300\nSIGMA  = 0.1\nISMEAR = 0\n"

  Fs.write_file(sweep, example_sweep.replace("500", "600"))
  Stdin.after(2s, export + ctrl_q)
  expect main() == 0 and Fs.files["{runs}/jobs.txt"] == "1-6\n7-8\n"
}

test "a large sweep is counted in the background, and then exported" {
  run_as_written()
  Fs.write_file("melt.in", `a={{1..60}} b={{1..60}}` + "\n@@exclude a + b < 119")
  Stdin.after(1s, "# ")
  Stdin.after(1m, export + ctrl_s + ctrl_q)
  expect main() == 0 and Stdout.out.contains("3,600 combinations to check")
  expect Fs.files["melt.in.runs/run-0003.in"] == "# a=60 b=60\n"
}

test "the export is of the latest text, even if it was typed while another was being counted" {
  run_as_written()
  Fs.write_file("melt.in", "@@exclude a + b < 11\n" + `a={{1..60}} b={{1..60}}`)
  Stdin.after(1s, end + "9" + backspace.repeat(2) + "20")  // The bound becomes 119, and then 120.
  Stdin.after(1m, export + ctrl_s + ctrl_q)
  expect main() == 0 and Fs.files["melt.in.runs/run-0001.in"] == "a=60 b=60"
  expect not Fs.files.has("melt.in.runs/run-0002.in")
}

test "unsaved text is kept after a signal, without touching the file" {
  run_as_written()
  Fs.write_file("melt.in", "old")
  Fs.write_file("melt.in.runs/unsaved.1", "from an earlier time")
  Stdin.after(1s, "new ")
  signal: SignalKind = each(:term, :xcpu)
  Signals.after(2s, signal)
  _ = main()
  expect Terminal.mode is :normal and Signals.exit_signal == signal
  expect Fs.files["melt.in"] == "old" and Fs.files["melt.in.runs/unsaved.2"] == "new old"
}

test "a Windows file's unsaved text is kept with its line endings" {
  run_as_written()
  Fs.write_file("melt.in", "old\r\n")
  Stdin.stays_open = false
  Stdin.after(1s, "new\r")
  expect main() == 130 and Fs.files["melt.in.runs/unsaved.1"] == "new\r\nold\r\n"
}

test "unsaved text is kept when the input ends, even with a dialog open" {
  run_as_written()
  Stdin.stays_open = false
  Stdin.after(1s, "new" + each("", ctrl_q))
  expect main() == 130 and Fs.files["melt.in.runs/unsaved.1"] == "new"
  expect Stderr.bytes.contains("melt.in.runs/unsaved.1")
}

// The fake terminal can only fail at the start, so the text is typed beforehand.
test "unsaved text is kept if the terminal fails" {
  run_as_written()
  var app = App.open("melt.in", Archive.new("out", "melt.in"))
  _ = app.edit_text(:paste("new"), page_lines: 1)
  Terminal.attached = false
  expect edit_until_done(edit app) == 1 and Fs.files["out/unsaved.1"] == "new"
}

test "unsaved text is printed if the disk can't take it" {
  run_as_written()
  Fs.free_bytes = 0
  Stdin.after(1s, "T = 300")
  Signals.after(2s, :hup)
  _ = main()
  expect Stderr.bytes.starts_with("T = 300\n")
}

test "nothing is rescued that was saved or discarded" {
  run_as_written()
  Stdin.stays_open = false
  (keys, code) = each((ctrl_s, 130), (ctrl_q + "d", 0))
  Stdin.after(1s, "new" + keys)
  expect main() == code and not Fs.files.has("melt.in.runs/unsaved.1")
}

test "it says so if there's no terminal" {
  Terminal.attached = false
  expect main() == 1 and Log.lines.any(line => line.contains("can't use the terminal"))
}

test "a file that isn't text is refused" {
  run_as_written()
  Fs.write_file("melt.in", [0xff])
  expect main() == 1 and Log.lines.any(line => line.contains("UTF-8"))
}

test "a damaged ledger is refused, and isn't taken for an empty one" {
  run_as_written()
  Fs.write_file("melt.in.runs/ledger.json", "[")
  expect main() == 1 and Log.lines.any(line => line.contains("is damaged"))
}

test "a sweep is refused a folder whose runs have another extension, even once they've left it" {
  run_as_written()
  Fs.write_file("melt.in", `a {{1, 2}}`)
  var first = App.open("melt.in", Archive.new("runs", "melt.in"))
  first.export(Wanted {})
  for name in ["run-0001.in", "run-0002.in"] { io.remove("runs/{name}") }

  (file, code, words) =
    each(("melt.inp", 1, ".inp"), ("INCAR", 1, "no extension"), ("other.in", 0, ""))
  Fs.write_file(file, `a {{1, 2}}`)
  Env.arguments = [file, "--out", "runs"]
  Stdin.after(1s, ctrl_q)
  expect main() == code
  expect Log.lines.count(line => [".in,", words, "--out"].all(word => line.contains(word))) == code
}

test "a folder of runs remembers --as, and refuses another name" {
  run_as_written()
  for file in ["s.in", "s.txt"] { Fs.write_file(file, `a {{1..3}}`) }
  Env.arguments = ["s.in", "--as", "INCAR"]
  Stdin.after(1s, export + ctrl_q)
  expect main() == 0 and Fs.files["s.in.runs/run-0003/INCAR"] == "a 3"

  Env.arguments = ["s.in", "--as", "POSCAR"]
  expect main() == 1
  expect Log.lines.any(line => ["INCAR", "POSCAR", "--out"].all(word => line.contains(word)))

  io.remove("s.in.runs/run-0003/INCAR")
  Env.arguments = [each("s.in", "s.txt"), "--out", "s.in.runs"]
  Stdin.after(2s, export + ctrl_q)
  expect main() == 0 and Fs.files["s.in.runs/run-0003/INCAR"] == "a 3"
}

test "--as is refused where plain files were exported" {
  run_as_written()
  Fs.write_file("melt.in", `a {{1, 2}}`)
  var first = App.open("melt.in", Archive.new("runs", "melt.in"))
  first.export(Wanted {})

  Env.arguments = ["melt.in", "--out", "runs", "--as", "INCAR"]
  expect main() == 1
  expect Log.lines.any(line => [".in,", "INCAR", "--out"].all(word => line.contains(word)))
}

test "--as is refused anything but a file's name" {
  run_as_written()
  Env.arguments = ["melt.in", "--as", each("a/b", "/", "INCAR/", ".", "..", "")]
  expect main() == 2 and Fs.files.is_empty() and not Fs.is_folder("melt.in.runs")
}

test "--as is refused a name of more than 255 bytes" {
  run_as_written()
  Env.arguments = ["s.in", "--as", each("x".repeat(256), "é".repeat(128))]
  Stdin.after(1s, export + ctrl_q)
  expect main() == 2 and Fs.files.is_empty() and not Fs.is_folder("s.in.runs")
  expect Log.lines.any(line => line.contains("--as"))
}

type Length = Int where 240 <= it <= 270

test "an --as name is refused at the start, or else its runs are exported and can be opened again" (
  length: Length,
  is_accented: Bool,
) {
  run_as_written()
  name = (if is_accented { "é".repeat(length) } else { "x".repeat(length) }).first_bytes(length)
  Fs.write_file("s.in", `a {{1, 2}}`)
  Env.arguments = ["s.in", "--as", name]
  Stdin.after(1s, export + ctrl_q)
  if main() == 2 {
    expect io.save("./{name}", "") fails _
    expect not Fs.is_folder("s.in.runs")
  } else {
    expect Archive.new("s.in.runs", "s.in").load().present == Set.of([1, 2])
  }
}

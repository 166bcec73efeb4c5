// These tests run whole processes on a simulated machine, which can fail in the middle of a write.
import tasks
import unix { SignalKind }
import server/scenarios { HostProcess, read_file, start_command, write_file }
import ./main
import ./reports
import /test/keys { ctrl_q, ctrl_x, enter, export, export_with_outdated, export_without_missing }

fn open_editor(file: Str, text: Str) -> HostProcess {
  write_file(file, text)
  start_command("{file} --out out", has_terminal: true)
}

// Types the keys, quits, and returns the exit code.
fn finish(editor: HostProcess, keys: Str) -> Int? {
  editor.type_text(keys + ctrl_q)
  editor.wait_for_exit(1m)
}

fn run_files(count: Int) -> List<Text?> {
  List.filled_by(count, index => read_file("out/run-000{index + 1}.in"))
}

test "a kill or a power cut in the middle of an export loses no file, and moves no number"
    with scenarios {
  scenarios.run(main.main, autostart: false, () => {
    expect finish(open_editor("melt.in", `T {{1}} a`), export) == 0
    editor = open_editor("melt.in", `T {{1, 2, 3}} b`)
    simulate(() => _ = finish(editor, export_with_outdated))
    seen = run_files(3)

    expect finish(open_editor("melt.in", `T {{3, 2, 1}} b`), export_with_outdated) == 0
    finished = run_files(4)
    expect finished == ["T 1 b", "T 2 b", "T 3 b", none]
      or (finished == ["T 1 b", "T 3 b", "T 2 b", none] and seen[1..] == [none, none])
    expect read_file("out/replaced/run-0001.in.1") == "T 1 a"
    expect read_file("out/jobs.txt") is some("1\n1-3\n" | "1\n1-3\n1-3\n")
    expect read_file("out/replaced/runs.csv.1") is none
  })
}

test "a kill or a power cut while run folders are replaced keeps the results from the new inputs"
    with scenarios {
  scenarios.run(main.main, autostart: false, () => {
    write_file("melt.in", `T {{1, 2}} a`)
    expect finish(start_command("melt.in --out out --as INCAR", has_terminal: true), export) == 0
    for number in [1, 2] { write_file("out/run-000{number}/OUTCAR", "result {number}") }

    editor = open_editor("melt.in", `T {{1, 2, 3}} b`)
    simulate(() => _ = finish(editor, export_with_outdated))
    expect finish(open_editor("melt.in", `T {{1, 2, 3}} b`), export_with_outdated) == 0
    for number in [1, 2, 3] {
      expect read_file("out/run-000{number}/INCAR") == "T {number} b"
      expect read_file("out/run-000{number}/OUTCAR") is none
    }

    expect [1, 2].all(n => read_file("out/replaced/run-000{n}.1/OUTCAR") == "result {n}")
    expect read_file("out/jobs.txt") is some("1-2\n1-3\n" | "1-2\n1-3\n1-3\n")
  })
}

test "a kill or a power cut leaves no part of a copy, and no input without its copies"
    with scenarios {
  scenarios.run(main.main, autostart: false, () => {
    wave = "0123456789".repeat(1000)
    write_file("study/s.in", `a {{1, 2}}` + "\n@@copy POSCAR\n@@copy ../WAVECAR")
    write_file("study/POSCAR", "cell")
    write_file("WAVECAR", wave)
    editor = start_command("study/s.in --out out --as INCAR", has_terminal: true)
    simulate(() => _ = finish(editor, export))
    for number in [1, 2] {
      has_input = read_file("out/run-000{number}/INCAR") is not none
      for (name, contents) in [("POSCAR", "cell"), ("WAVECAR", wave[..])] {
        found = read_file("out/run-000{number}/{name}")
        expect found == contents or (found is none and not has_input)
      }
    }

    expect finish(start_command("study/s.in --out out --as INCAR", has_terminal: true), export) == 0
    for number in [1, 2] {
      expect ["INCAR", "POSCAR", "WAVECAR"].map(name => read_file("out/run-000{number}/{name}"))
        == ["a {number}\n", "cell", wave]
    }
  })
}

test "an editor that's been open since before another's export doesn't reuse its numbers"
    with scenarios {
  scenarios.run(main.main, autostart: false, () => {
    slow = open_editor("slow.in", `T {{3, 2}}`)
    slow.type_text(ctrl_x)
    expect scenarios.becomes_true(1m, () => slow.terminal_output().contains("write 2 files"))

    expect finish(open_editor("quick.in", `T {{1, 2}}`), export) == 0
    expect finish(slow, enter) == 0
    expect run_files(4) == ["T 1", "T 2", "T 3", none]
  })
}

test "a run whose number another editor has taken gets its new one in its file" with scenarios {
  scenarios.run(main.main, autostart: false, () => {
    slow = open_editor("slow.in", `a {{7}} log={{=#}}`)
    slow.type_text(ctrl_x)
    expect scenarios.becomes_true(1m, () => slow.terminal_output().contains("write 1 file"))
    expect slow.terminal_output().contains("0001")

    expect finish(open_editor("quick.in", `a {{1, 2}} log={{=#}}`), export) == 0
    expect finish(slow, enter) == 0
    expect run_files(4) == ["a 1 log=0001", "a 2 log=0002", "a 7 log=0003", none]
    expect read_file("out/jobs.txt") == "1-2\n3\n" and read_file("out/replaced/runs.csv.1") is none
  })
}

fn type_a_comment(editor: HostProcess) {
  editor.type_text("# ")
  expect scenarios.becomes_true(1m, () => editor.terminal_output().contains("modified"))
}

test "unsaved text is kept at a limit on CPU time" with scenarios {
  scenarios.run(main.main, autostart: false, () => {
    editor = open_editor("melt.in", `a {{1, 2}}`)
    type_a_comment(editor)
    editor.signal(:xcpu)
    expect editor.wait_for_exit(1m) == 152
    expect read_file("out/unsaved.1") == `# a {{1, 2}}` and read_file("melt.in") == `a {{1, 2}}`
  })
}

// The folder of runs stops answering before the last key, and then the signal comes. Returns what's
// rescued once the folder answers again.
fn rescued_after_stall(keys: Str, signal: SignalKind, stall: Duration) -> Text? {
  expect finish(open_editor("melt.in", `T {{1}}`), export) == 0
  editor = open_editor("melt.in", `T {{1, 2}}`)
  type_a_comment(editor)
  last_key = keys.last_bytes(1)
  editor.type_text(keys.trim_suffix(last_key))
  _ = tasks.sleep(1s)

  scenarios.main_host().edit_disk(disk => _ = disk.stall("out"))
  editor.type_text(last_key)
  _ = tasks.sleep(1s)
  editor.signal(signal)
  _ = tasks.sleep(stall)
  scenarios.main_host().edit_disk(disk => _ = disk.stall(none))
  expect editor.wait_for_exit(1m) == 128 + signal.number
  read_file("out/unsaved.1")
}

test "unsaved text is kept if the connection drops while a slow disk holds up an export"
    with scenarios {
  scenarios.run(main.main, autostart: false, () => {
    expect rescued_after_stall(export, :hup, 10s) == `# T {{1, 2}}`
  })
}

test "whatever the editor is doing at a signal, and however long that takes, the text is kept"
    with scenarios {
  keys = each("", ctrl_x, export_with_outdated, ctrl_q)
  signal: SignalKind = each(:hup, :term, :int, :quit)
  stall = each(0s, 1m, 24h)
  scenarios.run(main.main, autostart: false, () => {
    expect rescued_after_stall(keys, signal, stall) == `# T {{1, 2}}`
  })
}

// These can be caught too, but don't end a program.
const harmless_signals: List<SignalKind> = [:winch, :chld, :cont, :tstp]

fn fatal_signals() -> List<SignalKind> {
  SignalKind.all.filter(signal => signal.can_be_received and not harmless_signals.has(signal))
}

test "every signal that would end the editor, and that it can catch, leaves the text kept"
    with scenarios {
  signal = each(fatal_signals())
  (keys, stall) = each(("", 0s), ("", 1m), (export, 1m))
  scenarios.run(main.main, autostart: false, () => {
    expect rescued_after_stall(keys, signal, stall) == `# T {{1, 2}}`
  })
}

// A limit on CPU time sends its signal again each second.
test "a signal that comes again doesn't cut the rescue short" with scenarios {
  (first, second): (SignalKind, SignalKind) = each((:xcpu, :xcpu), (:usr1, :alrm), (:hup, :xcpu))
  scenarios.run(main.main, autostart: false, () => {
    expect finish(open_editor("melt.in", `T {{1}}`), export) == 0
    editor = open_editor("melt.in", `T {{1}}`)
    type_a_comment(editor)
    scenarios.main_host().edit_disk(disk => _ = disk.stall("out"))
    for signal in [first, second] {
      editor.signal(signal)
      _ = tasks.sleep(10s)
    }

    scenarios.main_host().edit_disk(disk => _ = disk.stall(none))
    expect editor.wait_for_exit(1m) == 128 + first.number
    expect read_file("out/unsaved.1") == `# T {{1}}`
  })
}

test "an export that a dropped connection stops still records what it wrote" with scenarios {
  scenarios.run(main.main, autostart: false, () => {
    editor = open_editor("melt.in", `T {{1..300}}`)
    editor.type_text(export)
    while read_file("out/run-0001.in") is none { _ = tasks.sleep(100us) }
    editor.signal(:hup)
    expect editor.wait_for_exit(1m) == 129 and read_file("out/run-0300.in") is none
    written = List
      .filled_by(300, index => index + 1)
      .filter(number => read_file("out/run-{number.zero_pad(4)}.in") is not none)

    scenarios.main_host().edit_disk(disk => _ = disk.files.swap_remove("out/run-0001.in"))
    expect finish(open_editor("melt.in", `T {{1, 300}}`), export_without_missing) == 0
    expect read_file("out/run-0001.in") is none and read_file("out/run-0300.in") == "T 300"
    expect read_file("out/jobs.txt") == reports.as_ranges(written + [300]) + "\n"
  })
}

test "a stopped export counts a file that left meanwhile as written, but not a stranger"
    with scenarios {
  scenarios.run(main.main, autostart: false, () => {
    editor = open_editor("melt.in", `T {{1..300}}`)
    editor.type_text(export)
    while read_file("out/run-0001.in") is none { _ = tasks.sleep(100us) }
    scenarios.main_host().edit_disk(disk => _ = disk.files.swap_remove("out/run-0001.in"))
    write_file("out/run-0300.in", "a stranger")
    expect finish(editor, "") == 0 and read_file("out/run-0300.in") == "a stranger"

    expect finish(open_editor("melt.in", `T {{1, 300}}`), export_without_missing) == 0
    expect read_file("out/run-0001.in") is none and read_file("out/run-0300.in") == "T 300"
    expect read_file("out/replaced/run-0300.in.1") == "a stranger"
  })
}

test "two editors that lose their connection together both keep their text" with scenarios {
  scenarios.run(main.main, autostart: false, () => {
    editors = [open_editor("a.in", "a"), open_editor("b.in", "b")]
    for editor in editors { type_a_comment(editor) }
    for editor in editors { editor.signal(:hup) }
    for editor in editors { expect editor.wait_for_exit(1m) == 129 }
    expect [1, 2].filter_map(n => read_file("out/unsaved.{n}")).sorted() == ["# a", "# b"]
  })
}

# Reviews

## 2027-01-08, of 8e3ec4b
I drove the built program in a terminal, mostly with `--as INCAR`. A slash with blanks around it is a line break.

### Bugs
**1. After a stopped export, missing runs can get an old POSCAR, with no warning.**
- Input: POSCAR is `old`, and there's a WAVECAR beside it.
  1. Export `a {{1, 2}} / (a line of 5,000 #s) / @@copy POSCAR / @@copy WAVECAR`, and move both runs' folders away.
  2. Export again under `ulimit -f 4`. That stops, and leaves each folder with POSCAR and WAVECAR but no INCAR.
  3. Take out `@@copy WAVECAR`, as one might after filling the disk. Change POSCAR to `new`, and export without the limit.
- Right answer: both runs have the POSCAR `new`, and no WAVECAR. The ticket says that a copy has "the bytes that the file has at that export", and README.md says that moving a folder away gets fresh copies. NOTES.md excepts runs with results, and its wording takes in these folders, but no job has ever run in them. They have only what the editor left. Runs that were new in step 2 do get the right files.
- What it did: it said "Wrote 2 files", called both runs exported, and listed them in jobs.txt. Both have the POSCAR `old`, and the WAVECAR that was taken out.
- A dropped connection does it too. With 120 missing runs, a 5 MB WAVECAR and SIGHUP in step 2, 28 runs ended up with `old` and 92 with `new`, all in one line of jobs.

**2. Adding or removing `@@copy` at the end of a sweep can make every run outdated.**
- Input: in a new sweep, type `a {{1, 2}}`, with no line break after it, and export. Press Enter, and type `@@copy POSCAR`.
- Right answer: 2 exported. The ticket says that these lines have no bearing on any run's status, and README.md that "adding a line does nothing to the runs that are exported".
- What it did: it showed 2 outdated. An export with `o` then moved both folders to replaced/, results and all, and listed the runs as jobs again. Their inputs had only gained a last line break.
- Going back from an exported `a {{1, 2}} / @@copy POSCAR` to `a {{1, 2}}` also gives 2 outdated, against the ticket's case 2. Adding `@@exclude a == 2` in the same way makes run 1 outdated.

### For the owner to decide
README.md or NOTES.md gives each of these as a rule or a gap. I saw each, and each could hurt.
- **A new POSCAR can land beside old results.** Delete INCAR and POSCAR from a run that has an OUTCAR, change the sweep's POSCAR, and export. The run gets the new one, though rule 10 says that no different input goes beside results.
- **A failed job's log counts as results.** With slurm.out in the folder and INCAR deleted, the run is written again with its old POSCAR, even if that's what you've just mended. The question gives the rule, but doesn't say which runs have files that differ.
- **A missing run's folder can move unannounced.** Edit a run's POSCAR by hand before any job, delete its INCAR, and export. The folder goes to replaced/, and neither the question nor the message says so.
- **Going back after a stopped `o` repeats finished runs.** If that export stops before it has moved anything, and you restore the old text, the next one still moves the results to replaced/ and lists the runs as jobs. Their inputs are the same as before.
- **Any INCAR passes for the exported one,** even if it's empty, a folder or a dangling link.
- **Quoting a version late mislabels its results.** After exporting `v {{3.10}}` and then `v {{"3.1", "3.10"}}`, runs.csv says that run 1 is 3.1, and outdated. Its input and results are 3.10's, and run 2 repeats them.

### What else I tried, and found right
- 35 @@copy paths: `..`, absolute paths, links in and out of reach, devices, a pipe, folders, and odd or 255-byte names. Nothing outside the editor's reach was copied. Also 150 copies, a run's own WAVECAR as the original, permissions, `--out`, CR LF and a byte-order mark.
- SIGKILL, SIGHUP, SIGTERM, SIGINT and failed writes among the copies, an original that's rewritten or replaced during an export, and two editors exporting at once. I saw no partial copy, and no input without its copies.
- A ledger that's empty, cut short or gone, names that aren't UTF-8, and control characters in the text.
- The counts of 29 sweeps with odd ranges, ties and exclusions, some on each side of the 100,000 limit.
- 100,000 runs with two copies each took 14 s to export, and 37 s to replace.

I didn't try power cuts, or files that only a user other than root is denied.

### What's called proved
In a scratch copy I planted six slips at once, and all 185 claims were still proved. I didn't run the tests on them. README.md no longer calls these things proved.

| Where | The slip |
|-|-|
| `Plan.by_own_numbers` | Looks up earlier runs by an empty key, so a renamed list repeats its runs |
| `App.export` | Replaces outdated runs without `o` |
| `stage_run` | Saves the input in the folder of runs, and not in the run's own |
| `stage_copies` | Looks for an existing copy in the folder of runs, and not in the run's own |
| `with_line` | Adds nothing to jobs.txt for more than five runs |
| `Archive.export` | Lists every run of the sweep as a job, even if none was written |

## 2027-01-08, second review, of 429cefc
I drove the built program in a terminal, and looked where the review above didn't: reading lists and conditions, editing and saving, the screen, signals and the time to count. The code hasn't changed since that review, so its two bugs are still open. A slash with blanks around it is a line break.

### Bugs
**1. If a list's last value ends in `}`, the other values' runs get a stray brace, and extending the list changes a run's number.**
- Input: export `temp {{${Tlow}, ${Tmid}}}`, with variables as LAMMPS or a shell writes them. Then extend it to `temp {{${Tlow}, ${Tmid}, ${Thigh}}}`, and export again.
- Right answer: the files are `temp ${Tlow}`, `temp ${Tmid}` and `temp ${Thigh}`, as runs 1 to 3, or else the list is called a mistake. README.md asks for quotes only around values that have commas, are empty or are versions. SPEC.md says that a combination keeps its number however its lists are extended.
- What it did: it reported no mistake. run-0001.in is `temp ${Tlow}}`, and runs.csv gives run 2's value as `${Tmid`. After the extension it showed 2 new and 1 exported. `${Tmid}` went from run 2 to run 3, whose file is `temp ${Tmid}}`, and jobs.txt gained `3-4`. The preview does show the stray brace, but not for the last value's run.
- With quotes, or a blank before the closing `}}`, the files are right.

**2. A sweep of mixtures takes minutes to count, and any edit starts that again.**
- Input: eight lines, from `a {{0..100 by 10}}` to `h {{0..100 by 10}}`, and `@@exclude a+b+c+d+e+f+g+h != 100`. That's every alloy of eight elements, in steps of 10%.
- Right answer: 19,448 runs, within seconds. That's a fifth of the limit of 100,000, and neither README.md nor NOTES.md gives another limit. A Python script that drops a mixture once it's over 100 lists them in 0.08 s.
- What it did: it showed "Counting…" for 263 s, and then the right count. Until then there's no preview or export. Typing `#` on an empty line, which can't change the count, sent it back to "Counting…". Six elements in steps of 5 (53,130 runs) took 79 s. Typing and quitting stay quick meanwhile.

**3. Unsaved text is lost when the editor reaches a soft limit on CPU time.**
- Input: run the editor under `ulimit -S -t 5`, as a stand-in for a login node's limit. Open the six elements of bug 2, type `my note`, and wait.
- Right answer: the text is in s.in.runs/unsaved.1. NOTES.md promises that "after a signal", and in rule 7. README.md excepts only a crash, `kill -9` and a power cut, and a program can catch SIGXCPU.
- What it did: it ended with status 152, saved nothing and printed nothing. SIGUSR1 and SIGALRM lose the text too. SIGHUP, SIGTERM, SIGINT, SIGQUIT and closing the terminal all rescue it.

### For the owner to decide
I saw each of these. They follow from the rules in README.md and NOTES.md, but could hurt.
- **An export can do much more than its question said,** since it plans again at Enter. With "write 1 file" on the screen, I moved 100 exported runs away. Enter wrote 101, and gave no chance to press `m`. With "1 outdated" and `o` on the screen, another editor exported 49 runs of an older text. Enter moved all 50 folders to replaced/.
- **Refining a range can make all of its runs outdated.** Export `x {{0.1..0.5 by 0.1}}`, and change it to `x {{0.05..0.5 by 0.05}}`. 0.1 is now spelled 0.10, so all five are outdated, and `o` repeats them. The question only says that the text has changed.
- **Some renamings and new lists do repeat runs,** though NOTES.md concludes that they don't. Export `box {{x: 1, 2}} {{y: 3, 4}}`, swap the two names, and export: runs 5 to 8 have the very files of runs 1 to 4. Or export `dt {{5, 6}}`, `dt 5`, `dt 7` with `o`, and `dt {{6, 7}}`: runs 1 and 3 are both `dt 7`.
- **What only looks like a range or a number is taken as text, with no warning.** `T {{300K..500K by 50K}}` is one run with those words in it, and so is `x {{−5..5}}` with a pasted minus sign. `f {{1/3, 1/2}} / @@exclude f == 0.5` excludes nothing.
- **A matrix is taken for a list.** `m = {{1,2},{3,4}}` is four runs, with `1`, `2}`, `{3` and `4`.
- **The table of runs can't show many lists.** At 80 columns with nine lists, 0.000125 is cut to `0.00…` or `0.000…`, and can't be told from 0.000150.

### What else I tried, and found right
- 400 drawn sweeps with nested conditions, arithmetic and division by zero. Each count or mistake agreed with Python's exact fractions.
- 160 sessions of 500 random keys and pastes, with resizes, wide and combining characters and CR LF, each ended by a hang-up. None crashed. Nor did any pane or the help, export, quit and go-to dialogs, on screens down to 1 by 1.
- Saving through a link, outside the working folder, and over a file that was changed or deleted. Also undo past a save, mixed line endings, keys typed ahead, pastes of up to 20 MB, and odd `--out` folders.
- A sweep of 200,000 lines takes about 50 ms a key. 100,000 runs of 20 lists took 14 s to export, and their 43 MB ledger took 3 s to open.

I didn't try power cuts, or files that only a user other than root is denied. As the issue asked, I didn't go through what README.md calls proved.

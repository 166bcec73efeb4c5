# Reviews

## 2027-01-08, of 8e3ec4b
I drove the built program in a terminal, mostly with `--as INCAR`. A slash with blanks around it is a line break.

### Bugs
**1. After a stopped export, missing runs can get an old POSCAR, with no warning.**
- Input: POSCAR is `old`, and there's a WAVECAR beside it.
  1. Export `a {{1, 2}} / (a line of 5,000 #s) / @@copy POSCAR / @@copy WAVECAR`, and move both runs' folders away.
  2. Export again under `ulimit -f 4`. That stops, and leaves each folder with POSCAR and WAVECAR but no INCAR.
  3. Take out `@@copy WAVECAR`, as one might after filling the disk. Change POSCAR to `new`, and export without the limit.
- Right answer: both runs have the POSCAR `new`, and no WAVECAR. The ticket says that a copy has "the bytes that the file has at that export", and README.md says that moving a folder away gets fresh copies. NOTES.md excepts runs with results, and its wording takes in these folders, but no job has ever run in them. They have only what the editor left. Runs that were new in step 2 do get the right files.
- What it did: it said "Wrote 2 files", called both runs exported, and listed them in jobs.txt. Both have the POSCAR `old`, and the WAVECAR that was taken out.
- A dropped connection does it too. With 120 missing runs, a 5 MB WAVECAR and SIGHUP in step 2, 28 runs ended up with `old` and 92 with `new`, all in one line of jobs.

**2. Adding or removing `@@copy` at the end of a sweep can make every run outdated.**
- Input: in a new sweep, type `a {{1, 2}}`, with no line break after it, and export. Press Enter, and type `@@copy POSCAR`.
- Right answer: 2 exported. The ticket says that these lines have no bearing on any run's status, and README.md that "adding a line does nothing to the runs that are exported".
- What it did: it showed 2 outdated. An export with `o` then moved both folders to replaced/, results and all, and listed the runs as jobs again. Their inputs had only gained a last line break.
- Going back from an exported `a {{1, 2}} / @@copy POSCAR` to `a {{1, 2}}` also gives 2 outdated, against the ticket's case 2. Adding `@@exclude a == 2` in the same way makes run 1 outdated.

### For the owner to decide
README.md or NOTES.md gives each of these as a rule or a gap. I saw each, and each could hurt.
- **A new POSCAR can land beside old results.** Delete INCAR and POSCAR from a run that has an OUTCAR, change the sweep's POSCAR, and export. The run gets the new one, though rule 10 says that no different input goes beside results.
- **A failed job's log counts as results.** With slurm.out in the folder and INCAR deleted, the run is written again with its old POSCAR, even if that's what you've just mended. The question gives the rule, but doesn't say which runs have files that differ.
- **A missing run's folder can move unannounced.** Edit a run's POSCAR by hand before any job, delete its INCAR, and export. The folder goes to replaced/, and neither the question nor the message says so.
- **Going back after a stopped `o` repeats finished runs.** If that export stops before it has moved anything, and you restore the old text, the next one still moves the results to replaced/ and lists the runs as jobs. Their inputs are the same as before.
- **Any INCAR passes for the exported one,** even if it's empty, a folder or a dangling link.
- **Quoting a version late mislabels its results.** After exporting `v {{3.10}}` and then `v {{"3.1", "3.10"}}`, runs.csv says that run 1 is 3.1, and outdated. Its input and results are 3.10's, and run 2 repeats them.

### What else I tried, and found right
- 35 @@copy paths: `..`, absolute paths, links in and out of reach, devices, a pipe, folders, and odd or 255-byte names. Nothing outside the editor's reach was copied. Also 150 copies, a run's own WAVECAR as the original, permissions, `--out`, CR LF and a byte-order mark.
- SIGKILL, SIGHUP, SIGTERM, SIGINT and failed writes among the copies, an original that's rewritten or replaced during an export, and two editors exporting at once. I saw no partial copy, and no input without its copies.
- A ledger that's empty, cut short or gone, names that aren't UTF-8, and control characters in the text.
- The counts of 29 sweeps with odd ranges, ties and exclusions, some on each side of the 100,000 limit.
- 100,000 runs with two copies each took 14 s to export, and 37 s to replace.

I didn't try power cuts, or files that only a user other than root is denied.

### What's called proved
In a scratch copy I planted six slips at once, and all 185 claims were still proved. I didn't run the tests on them. README.md no longer calls these things proved.

| Where | The slip |
|-|-|
| `Plan.by_own_numbers` | Looks up earlier runs by an empty key, so a renamed list repeats its runs |
| `App.export` | Replaces outdated runs without `o` |
| `stage_run` | Saves the input in the folder of runs, and not in the run's own |
| `stage_copies` | Looks for an existing copy in the folder of runs, and not in the run's own |
| `with_line` | Adds nothing to jobs.txt for more than five runs |
| `Archive.export` | Lists every run of the sweep as a job, even if none was written |

# sweep

sweep is a terminal editor for researchers who need hundreds of nearly identical input files for a computing cluster. You type lists and ranges into one input file, right where the values belong. The editor counts the runs that the file means, previews any of them, and shows how much the list at the caret multiplies the total. It exports only the files that are still needed, and a run keeps its number when you extend or reorder the lists.

## From a sweep to a job array
The folder examples/silicon has a small study for VASP, with a placeholder for its POTCAR. You need VASP and Slurm only for the last step. The sweep is si.in:

    SYSTEM = silicon, run {{=#}}
    ENCUT  = {{300..500 by 100}}
    SIGMA  = {{0.05, 0.1}}
    ISMEAR = 0
    @@copy POSCAR
    @@copy KPOINTS
    @@copy pots/POTCAR

1. From the top of this repository, build the editor and open the sweep. The top line reads `6 runs   6 new`. With `--as INCAR`, each run gets a folder, in which its input has that name.

       stet build
       tmp/main examples/silicon/si.in --as INCAR

2. Press Ctrl-X to see what an export would write, and Enter to write it. Then press Ctrl-Q to quit.
3. Look at what was exported:

       $ ls examples/silicon/si.in.runs
       jobs.txt  ledger.json  run-0001  run-0002  run-0003  run-0004  run-0005  run-0006  runs.csv
       $ ls examples/silicon/si.in.runs/run-0002
       INCAR  KPOINTS  POSCAR  POTCAR
       $ cat examples/silicon/si.in.runs/run-0002/INCAR
       SYSTEM = silicon, run 0002
       ENCUT  = 300
       SIGMA  = 0.1
       ISMEAR = 0
       $ cat examples/silicon/si.in.runs/jobs.txt
       1-6

4. On your cluster, submit the last line of jobs.txt as a job array. The example's job.sh finds each run's folder by its number. Afterward, runs.csv tells your analysis which values each run had.

       cd examples/silicon/si.in.runs
       sbatch --array="$(tail -n 1 jobs.txt)" ../job.sh

To extend the study, open the sweep again and change 500 to 600. The top line then reads `8 runs   2 new   6 exported`, and an export writes just the two new runs and adds the line `7-8` to jobs.txt. An export that has no runs to list adds no line, so the last one is then the one that you've submitted already.

## The command line

    tmp/main FILE [--out FOLDER] [--as NAME]

The runs go to the folder FILE.runs, or to the one that `--out` names. The editor may only touch the working folder and the paths that you give it, so a file that's elsewhere needs `--out`. It won't follow a symbolic link out of the working folder, so give the real path instead.

Without `--as`, each run is one file, such as run-0007.in. Those runs share a folder, so give each its own output with a line such as `log melt-{{=#}}.log`. With `--as INCAR`, each run is a folder, as in run-0007/INCAR. The name can have up to 255 bytes, and later starts don't need the option.

A folder of runs belongs to the `--as` name of its first export, or else to the sweep's extension, and having none counts as one. A sweep with another is refused, so give it its own `--out`. With a name, the sweep's extension doesn't matter.

## Writing a sweep
This is examples/melt.in, which means 156 runs. Open it with `tmp/main examples/melt.in`.

    # Melts an alloy at {{=temperature}} K
    temperature = {{300..500 by 50}}
    pressure    = {{1, 10, 100}}
    thermostat  = {{berendsen, nose-hoover}}
    timestep    = {{0.002, 0.001}}
    steps       = {{50000, 100000}}
    seed        = {{1..4}}
    @@tie timestep steps
    @@exclude temperature >= 450 and pressure == 1
    @@exclude thermostat == berendsen and timestep > 0.001

| Write | For |
|-|-|
| `dt = {{1, 2, 5}}` | A list, named after the word before it |
| `{{size: 1, 2, 5}}` | A list with a name of its own |
| `n {{1..8, 20}}`, `x {{0..1 by 0.25}}`, `tol {{1e-6..1e-3 times 10}}` | Ranges, in exact decimals |
| `flags {{"a, b", ""}}` | Values that have commas, or are empty. The quotes aren't written |
| `temp {{${Tlow}, ${Tmid}}}` | Values with braces of their own. They need quotes if those don't pair up, or have a comma between them |
| `{{=dt}}` | A list's value again |
| `{{=#}}` | The run's number as its file's name has it, such as 0007 |
| `{{="{{"}}`, `{{="@@"}}` | Text that would otherwise be read as markup |
| `@@tie dt size` | Lists that advance together |
| `@@exclude dt / size > 0.5 and n in (1, 2)` | Combinations to leave out. A condition can use `== != < <= > >= in + - * / and or not` and parentheses |
| `@@copy pots/POTCAR` | A file to copy into each run's folder, here as POTCAR. Its path is from the sweep's folder |

## Keys
| Key | What it does |
|-|-|
| Ctrl-N, Ctrl-P | Previews the next or the previous run |
| Ctrl-R | Lists the runs. There, `n` goes to the next needed one, `g` goes to a number, and `j` and `k` scroll the preview |
| Ctrl-X | Shows what an export would write, and writes it at Enter |
| Ctrl-S, Ctrl-Q | Saves, quits |
| Ctrl-Z, Alt-Z | Undoes, redoes |
| F1 | Shows the rest |

## Exports
An export compares the sweep with the folder's ledger.json, which has a line for each run, with its values. Keep that file, since it's where the numbers are remembered.

| A run is | If | An export |
|-|-|-|
| new | it has never been exported | writes it, under the next number |
| exported | its file is in the folder | leaves it alone |
| missing | its file was written, and has left the folder | writes it again, unless you press `m` |
| outdated | its file would now be different | skips it, unless you press `o`. The old file then moves to replaced/ |
| unfinished | it was new or outdated, and an export stopped before writing it | always writes it, from the present text |

A run is called exported only if the file that you preview was written under its name, with one exception: a file counts as the same with or without the line break that ends its last line. That holds wherever it's compared with an earlier run's, so an @@ line at the end outdates nothing. An added blank line is still a change. A file that's there is left alone, and one that's written is exactly as previewed.

### Run folders and copies
With `--as`, a run's status goes by its input alone, and whatever else is in its folder is your results. A missing input is written again beside them. Before an outdated or unfinished run is written, its whole folder moves to replaced/run-0007.1, then .2, and so on.

Each run that's written also gets a copy of every `@@copy` file, with the bytes that it has at that export. The export is refused if a file can't be read or is out of the editor's reach, if its copy would have the input's name, or if the runs have no folders.

Copies have no bearing on a run's status, so changing POSCAR or adding a line does nothing to the runs that are exported. To give one fresh copies, move its folder away and export again. Deleting just its input isn't enough once it has results, since it then keeps the files that it has, such as its own WAVECAR. A copy that's as an export left it isn't a result, even if that export stopped or you've since taken its line out.

### The table and the jobs
Each export that finishes also leaves two files in the folder of runs.
- **runs.csv** has a row for each run of the present sweep, by rising number. Its columns are `run.number`, `run.file`, `run.status` and then the lists' values. If you've changed it, your version first moves to replaced/runs.csv.1, then .2.
- **jobs.txt** gains a line, such as `1-3,7`, with the runs that were written since its last one.

### When you change which lists there are
Suppose that you export `dt 5`, then `dt {{5, 6}}`, and settle on `dt 6`. The runs that have those files then stand in for the first export's, and you see their numbers and statuses. A stand-in is the lowest run that has the same file, was exported with a list that the sweep no longer has, and belongs to no combination of the present lists. This changes no number in the ledger, and lasts only while the files match. After any other change to the fixed text, you're back at the first export's runs, outdated. Write `dt {{6}}` to avoid that.

When a run's file is replaced, its `values` in ledger.json start afresh with the combination that replaced it. The others move to `former_values`, and keep the number.

## What to watch for
- **What only looks like a range or a number is text,** and there's no warning. `{{300K..500K by 50K}}` is one value, and `f {{1/3, 1/2}}` loses no run to `@@exclude f == 0.5`. Likewise, the matrix `{{1,2},{3,4}}` is read as a list of four values.
- **A version number needs quotes before its first export.** Without them, 3.10 is the number 3.1, and is recorded as that. If you then wrote `{{"3.1", "3.10"}}`, its runs' numbers would go to "3.1". A list is a mistake if it has a quoted value and a number that are one value spelled differently, as in `{{"3.1", 3.10}}`, or two values spelled alike, as in `{{"1.0", 1.0}}`.
- **Refining a range can outdate its runs.** Going from `{{0.1..0.5 by 0.1}}` to `{{0.05..0.5 by 0.05}}` respells 0.1 as 0.10, so those runs' files change.
- **Renaming a list can repeat its runs,** as when two lists swap names. Usually it doesn't, and NOTES.md gives the exceptions.
- **An export can do more than it offered to,** since it looks at the folder again when you press Enter. If files have left meanwhile, it writes those too, and `o` covers any runs that another editor's export has just made outdated.
- **Hand edits to exported files go unnoticed.** Anything that has an input's name passes for it, even an empty file, a folder or a link that leads nowhere.
- **A narrow table of runs cuts values short,** so two that differ may look alike. The preview has them whole.

### Sweeps that can be slow to count
A condition that compares a sum of lists with a number, as a mixture's `@@exclude a+b+c+d+e+f+g+h != 100` does, rules out many combinations at a time. Its lists may be subtracted, or multiplied or divided by numbers. Eight elements in steps of 10% are counted in under a second.

A sweep with many millions of combinations can still be slow if one of these has to rule them out, since it's judged for each combination of the lists that it names:
- a condition that multiplies lists together or divides by one, such as `a*b*c*d*e*f*g*h > 100`
- a sum with a list that has text among its values, or whose numbers span more than about 30 digits

So can a bound such as `>` near the middle of a long sum's range, if the rest of the conditions then exclude nearly all that it permits. You can type and quit meanwhile, but each edit starts the count again.

## When something goes wrong
**If an export stops,** the next one makes up for it, and that includes runs.csv and jobs.txt. An export records which files it wrote even then, and a run's copies come before its input, so no input is left without them.

**If an export with `o` stops, going back to the old text doesn't undo it.** The runs that it hadn't written yet stay unfinished. The next export moves their files and results to replaced/, writes the same inputs again, and lists them as jobs.

**After a kill, or on a disk that stays full,** an export can't record what it wrote. The editor then goes by which files are in the folder, and the next export records that. A run may be listed twice in jobs.txt. Files that you move away before the next export are written twice, and aren't listed until they're written again.

**If your connection drops, or a signal ends the editor,** your unsaved text is kept in the folder of runs, and the next start says where. NOTES.md lists the signals.

**Folders from earlier versions still open.** One from before extensions were recorded takes that of its next export. NOTES.md says what else differs in them.

## What's proved, and what's tested
The compiler proves the editor's main rules for every input: each permitted combination is counted once, tied lists advance together, a run keeps its number, and an export overwrites no run. Reading the sweep, drawing the screen and surviving a kill are only tested. `stet prove --thorough` checks the proofs, and `stet test --thorough --scripts` runs the tests. The rest of this section says where each proof stops.

The proofs start from the lists and the @@ lines as they've been read, and don't rule out a crash. Files are compared by their SHA-256 digests. These things are only tested, and several rules rely on them:
- **Reading the sweep:** its lists, ranges and @@ lines, which values are the same, and whether a condition holds, which includes turning it into sums of whole numbers.
- **Comparing files:** that the digests are the file's own and those of the same file with another last line break, and no others.
- **The screen:** that the count is for the latest text, and that an export gets that text and your choices of `m` and `o`.
- **The folder:** seeing what's in it, naming each file, and getting its bytes into the right folder on the disk.
- **ledger.json:** that what's saved is read back the same. Only a part of that is proved: the numbers and digests survive being put into rows and taken out again.
- **Trouble:** what's left after a kill, a power cut, a failing disk or two exports at once, and that an export succeeds when nothing's wrong.

### The count
These things are proved:
- Each combination that no exclusion rules out is counted once, and nothing else is. The screen shows that number.
- Combinations are skipped together only if an exclusion holds for each of them.
- Counting gives up only above the limit, or at a condition that can't be judged.
- For a sweep that's too large to list, the lists' sizes are multiplied exactly.

The rest of the count's line is only tested. So are how many combinations each exclusion rules out, how long counting takes, and the factor at the caret. Drawn conditions are compared with a plain count that judges each combination in exact fractions.

### Ties and files
These things are proved:
- A tie is refused for its lengths exactly when they differ.
- Tied lists advance together, and lists that no chain of ties links vary separately.
- A run's text is the sweep's, with its values and its number filled in.

It's only tested that the preview shows the file that's exported, and its number.

### Run numbers
These things are proved:
- A combination keeps its number, however you extend, reorder or tie the lists.
- A run is shown under that number, unless its file has changed and a stand-in has the same file (see Exports). It then gets the lowest stand-in that no other run has, and the ledger doesn't change.
- No two runs of a sweep share a number.
- A used number goes to a new combination only if it has the same file.

It's only tested that the earlier run with the same file is found, as when you rename a list, and that a stand-in is found for a file with `{{=#}}`. So are the order in which new runs are numbered, which `values` become former ones, and folders from before extensions were recorded.

### What an export writes and moves
These things are proved:
- Each run's status follows from its file, the ledger and the files that were found.
- An export locks the folder, reads the ledger and saves the updated one, before it moves or writes any run. That ledger marks the new and replaced runs as unwritten, and a run with that mark is unfinished.
- An export that succeeds has written every new or unfinished run, and the missing or outdated ones that it was asked for. It writes no other run.
- The number in a run's file is the one that it's written under.
- No run's file is deleted or overwritten.
- An export moves nothing aside but runs.csv, outdated runs if it was asked to, whatever is in an unfinished run's way, and a missing run's folder that has only old copies.
- It moves the outdated and unfinished runs that it replaces before it writes any run. An unfinished run's folder may stay if it has no more than a stopped export leaves.
- The folder's extension or `--as` name is recorded, and a sweep with another is refused.

Telling results from what an export left is only tested. So are clearing a run's mark exactly when its file is written, and holding the lock to the end.

### Copies
These things are proved:
- An export doesn't save the ledger, or move or write a run, unless every @@copy file has been opened, the runs have folders, and no copy has the input's name.
- Before a run's input is begun, each file has been copied, or skipped because one of its name was found.
- No copy overwrites anything.

It's only tested that a copy has the right file's bytes, that a file which can't be read to its end is refused, and which files a run keeps in place of fresh copies. It's also only tested that a run without results gets the present copies and no others, and that these lines change no count, number or status.

### runs.csv and jobs.txt
These things are proved:
- An export that succeeds has saved runs.csv. The old one moves aside first, unless the ledger has its digest.
- Each run is marked as a job in the ledger before it's written.
- An export that succeeds in writing runs has saved jobs.txt, and kept the lines that it read there.

The rows of runs.csv are only tested, and so is that a table which you've edited isn't taken for the editor's own. It's also only tested that the new line of jobs.txt has every run that was written, even by a stopped export, and no other, and that a run is listed just once unless an export was killed.

### Unsaved text
It's proved that if the editor shuts down without your quitting it, as at a dropped connection, it saves your unsaved text whole in a new file, or prints something if it can't. That doesn't cover a crash, a power cut, or a signal that it can't catch, such as that of `kill -9` or of a hard limit on CPU time.

Telling whether the text is modified, saving it with Ctrl-S, and asking before you quit are only tested. So are that it shuts down in this way at each signal that NOTES.md lists, where the rescued text goes, what's printed, that a signal leaves time for the rescue, and that several editors can rescue at once.

### Other checks
Drawn histories of edits and exports are also compared with a plain model, src/model.tests. They have ranges, ties, other spellings, `{{=#}}`, and lists that are added, renamed or made fixed. Each export reads the saved ledger, and some meet a failing disk. The model has runs.csv and jobs.txt too. Other histories, with `--as` and kills, check that no result is lost or meets a different input. Histories of `@@copy` lines, jobs and deleted files are compared with a model of one run's folder. Others, with exports that stop, check that a run without results gets just the present copies.

Two things are checked at run time. A ledger.json whose numbers are out of place or clash is refused, and so is a new run whose file's or folder's name is taken.

# sweep

A terminal editor in which one simulation input file holds lists and ranges. It counts the runs that the file means, previews any of them, shows how much the list at the caret multiplies the total, and exports only the files that are still needed.

    stet build
    tmp/main examples/melt.in

The runs go to the folder FILE.runs, or to the one that `--out FOLDER` names. The program may only touch the working folder and the paths that you give it, so a file that's elsewhere needs `--out`. It won't follow a symbolic link out of the working folder, so give the real path instead.

## From a sweep to a job array
1. Write the lists into the input file. If the runs will share a folder, give each its own output with a line such as `log melt-{{=#}}.log`.
2. Open it. If your program needs its input to have a certain name, give that with `--as`, and each run gets a folder, as in melt.in.runs/run-0007/INCAR. Later starts don't need the option.

       tmp/main melt.in --as INCAR

3. Name the other files that each run needs in its folder, on lines of the sweep:

       @@copy POSCAR
       @@copy KPOINTS
       @@copy pots/POTCAR

4. Press Ctrl-X, and then Enter.
5. Write a job script that finds its run by its number. This is job.sh, for Slurm:

       #!/bin/sh
       cd "$(printf 'run-%04d' "$SLURM_ARRAY_TASK_ID")" && vasp_std

6. Submit the last line of jobs.txt, which looks like `1-3,7`:

       cd melt.in.runs
       sbatch --array="$(tail -n 1 jobs.txt)" ../job.sh

7. Read runs.csv into your analysis, to see which values each run has.

After you extend the sweep, repeat steps 4 and 6. An export that has no runs to list adds no line, so the last one is then the one that you've submitted already.

## Writing a sweep
This is examples/melt.in, which means 156 runs:

    # Melts an alloy at {{=temperature}} K
    temperature = {{300..500 by 50}}
    pressure    = {{1, 10, 100}}
    thermostat  = {{berendsen, nose-hoover}}
    timestep    = {{0.002, 0.001}}
    steps       = {{50000, 100000}}
    seed        = {{1..4}}
    @@tie timestep steps
    @@exclude temperature >= 450 and pressure == 1
    @@exclude thermostat == berendsen and timestep > 0.001

| Write | For |
|-|-|
| `dt = {{1, 2, 5}}` | A list, named after the word before it |
| `{{size: 1, 2, 5}}` | A list with a name of its own |
| `n {{1..8, 20}}`, `x {{0..1 by 0.25}}`, `tol {{1e-6..1e-3 times 10}}` | Ranges, in exact decimals |
| `flags {{"a, b", ""}}` | Values that have commas, or are empty. The quotes aren't written |
| `{{=dt}}` | A list's value again |
| `{{=#}}` | The run's number as its file's name has it, such as 0007 |
| `{{="{{"}}`, `{{="@@"}}` | Text that would otherwise be read as markup |
| `@@tie dt size` | Lists that advance together |
| `@@exclude dt / size > 0.5 and n in (1, 2)` | Combinations to leave out. A condition can use `== != < <= > >= in + - * / and or not` and parentheses |
| `@@copy pots/POTCAR` | A file to copy into each run's folder, here as POTCAR. Its path is from the sweep's folder |

Put quotes around versions such as 3.10 before their first export. Without them, 3.10 is the number 3.1, and is recorded as that. If you then wrote `{{"3.1", "3.10"}}`, its runs' numbers would go to "3.1". A list is a mistake if it has a quoted value and a number that are one value spelled differently, as in `{{"3.1", 3.10}}`, or two values spelled alike, as in `{{"1.0", 1.0}}`.

## Keys
| Key | What it does |
|-|-|
| Ctrl-N, Ctrl-P | Previews the next or the previous run |
| Ctrl-R | Lists the runs. There, `n` goes to the next needed one, `g` goes to a number, and `j` and `k` scroll the preview |
| Ctrl-X | Shows what an export would write, and writes it at Enter |
| Ctrl-S, Ctrl-Q | Saves, quits |
| Ctrl-Z, Alt-Z | Undoes, redoes |
| F1 | Shows the rest |

## Exports
Each run is a file such as run-0007.in, or with `--as INCAR`, run-0007/INCAR. The folder's ledger.json has a line for each run, with its values. Keep it, since that's where the numbers are remembered. When a file is replaced, its `values` start afresh with the combination that replaced it. The others move to `former_values`, and keep the number.

| A run is | If | An export |
|-|-|-|
| new | it has never been exported | writes it, under the next number |
| exported | its file is in the folder | leaves it alone |
| missing | its file was written, and has left the folder | writes it again, unless you press `m` |
| outdated | its file would now be different | skips it, unless you press `o`. The old file then moves to replaced/ |
| unfinished | it was new or outdated, and an export stopped before writing it | always writes it, from the present text |

An export records which files it wrote, even if it stops. Where it can't, as after a kill or on a disk that stays full, the editor goes by which files are in the folder, and the next export records that. Files that you move away before then are written twice.

With `--as`, a run's status goes by its input alone, and whatever else is in its folder is your results. A missing input is written again beside them. Before an outdated or unfinished run is written, its whole folder moves to replaced/run-0007.1, then .2, and so on. If anything has the name of a new run's folder, the export is refused.

Each run that's written also gets a copy of every `@@copy` file, with the bytes that it has at that export. The copies come first, so an export that stops leaves no input without them. They have no bearing on a run's status, so changing POSCAR or adding a line does nothing to the runs that are exported. To give one fresh copies, move its folder away and export again. Deleting just its input isn't enough once it has results, since it then keeps the files that it has, such as its own WAVECAR. The export is refused if a file can't be read or is out of the editor's reach, if its copy would have the input's name, or if the runs have no folders.

Each export that finishes also leaves two files in the folder of runs. If it can't save one, it says that it stopped, and the next export makes up for it.
- **runs.csv** has a row for each run of the present sweep, by rising number: `run.number`, `run.file`, `run.status` and then the lists' values. If you've changed it, your version first moves to replaced/runs.csv.1, then .2.
- **jobs.txt** gains a line with the runs that were written since its last one, by this export or by ones that stopped. After a kill, or on a disk that stays full, a run may be listed twice. And if such an export wrote a file that you move away before the next, that run isn't listed until it's written again.

Suppose that you export `dt 5`, then `dt {{5, 6}}`, and settle on `dt 6`. The runs that have those very files then stand in for the first export's, and you see their numbers and statuses. A stand-in is the lowest run that has exactly the file, was exported with a list that the sweep no longer has, and belongs to no combination of the present lists. This changes no number in the ledger, and lasts only while the files match. After any other change to the fixed text, you're back at the first export's runs, outdated. Write `dt {{6}}` to avoid that.

A folder belongs to the `--as` name of its first export, or else to its extension, and having none counts as one. A sweep with another is refused, so give it its own `--out`. With a name, the sweep's extension doesn't matter. A folder from before extensions were recorded takes that of its next export.

## What's proved, and what's tested
The proofs start from the lists and the @@ lines as they've been read. They cover the calls that return, and don't rule out a panic. A file is compared by its SHA-256 digest.

| Rule | Proved | Only tested |
|-|-|-|
| The count | A finished search has each combination for which no exclusion holds, once, and no other. No two have the same values, and no choice of values is left out. It gives up only above the limit, or at a condition that can't be judged. The count on the screen is the number that it found. For a sweep that's too large to list, the sizes are multiplied exactly | Reading the text, expanding ranges, telling which values are the same, and judging one condition. That the search on the screen is the latest text's. The rest of the count's line, and the factor at the caret |
| Ties | Ties are refused exactly when one has lists of different lengths. Each @@tie line's lists are on one axis, and lists that no chain of ties links aren't. A run's file is the text with its values and its number filled in, and the values of tied lists all come from the same place | Finding the @@tie lines, and reading their names |
| Run numbers | A combination is its lists' names and values, whatever their order, their other values or their ties. Nothing that's done to a ledger changes a combination's number. A run is shown under that number, unless its file differs and a stand-in has its very file. It then gets the lowest stand-in that no other run has, and the ledger is the same as without it. No two runs of a sweep share a number. A used number goes to a new combination only if it has the same file, and such a number is always taken if one is free. With `{{=#}}`, files are compared under the earlier run's number, and one is sure to be found only if the ledger has its outline, which is a checksum of the file with 0000 for its number. A ledger that's rebuilt from its saved rows has the same numbers and digests | Writing those rows as JSON and reading them, and that a saved ledger is accepted. The order in which new runs are numbered. That outlines are recorded, and find the runs that had `{{=#}}` in the same places |
| Exports | Each run's status follows from its file, the ledger and the files that are present. An export locks the folder, reads the ledger, and saves the updated one before it moves or writes any run's file, even if there's none to write. That ledger has each file that it's about to write as unwritten, except the missing, and a run whose mark hasn't been cleared is unfinished. If it succeeds, it has saved a file under the name of every new or unfinished run, and every missing or outdated one that you asked for. Each has the number that it's written under. It writes no other run, deletes none and overwrites none. It sets aside only outdated runs' files or folders, if you asked, those in an unfinished run's way, a missing run's folder that it found to have only old copies, and runs.csv. It has set aside all of the outdated and unfinished runs' before it writes any, except a folder that it found bare, with no more than a stopped export leaves. It records the extension or the `--as` name, and a folder whose ledger has another is refused | Saving those marks, the extension and the name, telling that a folder is bare or has only old copies, and clearing a mark exactly when its file was written. Finding which files are present, and naming them. Which `values` are former ones. Old files in a folder that was shared before extensions were recorded. The last step, in which a run's text goes to the disk. That an export does succeed, and holds its lock to the end. Exports that meet kills, power cuts, a failing disk or other exports |
| Copies | An export doesn't save its ledger, or move or write a run, until each @@copy line's file has been opened, the runs have folders, and no copy has the input's name. No input is begun until a copy of each file has been saved for its run, or its folder was found to have that name already. No copy overwrites anything | A copy's name, its bytes and the folder that it lands in. Finding the file from its path, and reading all of it beforehand. What kills, power cuts and a failing disk leave. Which files a missing run keeps. That the lines change no count, number or status |
| runs.csv | An export that succeeds has saved it. What had its name is set aside first, unless the ledger has its digest | Its rows, and that only the editor's own tables get their digests in the ledger |
| jobs.txt | Each run is marked as a job in the saved ledger before its file is written. An export that succeeds has saved a line for the runs that it wrote and those that it found due, or none if there are none, after what it read from the file | Spelling the line, and that it has no other run. That a stopped export's runs are found due by the next, and are listed just once unless it was killed |
| The preview | | That it shows the file that's exported, and its number |
| Unsaved text | If the editor ends without your quitting it, modified text is saved whole in a new file, or something is printed if that fails | Telling whether the text is modified, saving it, and asking before you quit. Where a rescue goes and what it prints. That a signal leaves time for it, and that it succeeds beside other rescues |

Drawn histories of edits and exports are also compared with a plain model, src/model.tests. They have ranges, ties, other spellings, `{{=#}}`, and lists that are added, renamed or made fixed. Each export reads the saved ledger, and some meet a failing disk. The model has runs.csv and jobs.txt too. Other histories, with `--as` and kills, check that no result is lost or meets a different input. Histories of `@@copy` lines, jobs and deleted files are compared with a model of one run's folder.

Checked at run time: a ledger.json whose numbers are out of place or clash is refused, and so is a new run whose file's or folder's name is taken.

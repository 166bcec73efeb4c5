# Notes

## Rules that must always hold
1. The count that I see is the number of different combinations that my exclusions permit.
2. Lists that I tie advance together, and tied lists of different lengths are refused.
3. Each of a list's values is written whole, wherever it stands in the list.
4. A combination that I've exported keeps its run number, however I extend or reorder the lists. It's shown under another only if that run has the same file.
5. No two combinations of a sweep share a run number, and the number of a run that I dropped isn't given to a different file.
6. A run is called exported only if the file that I preview was written under that name, with or without the line break that ends its last line.
7. Adding or removing an @@copy line never changes a run's status.
8. An export writes only the files that are still needed, and never skips a run of my sweep whose file was never written.
9. An export never destroys a run's file or my results, and never puts a different input beside my results. An input here is the run's own file, or a copy that the run still has.
10. The file that's exported is the one that I previewed, and has the number that it's written under. That differs from the previewed number only if another editor has taken it meanwhile.
11. An export, even one that stops, never leaves part of a copy under its name, or an input that it wrote without the @@copy files beside it. A run without results gets the present ones, and no others.
12. Every run that's written is in jobs.txt once an export has finished.
13. What I've typed isn't lost when I quit or my connection drops, unless I say so.

## Other rules

### Lists and ranges
- A list stays on one line, and no two have the same name. A value with an unseen character, such as a no-break space, needs quotes.
- In `{{{`, the first brace is the file's own. So a first value that begins with `{` needs a blank before it, or quotes. A value that has `{{` needs quotes.
- Numbers are the same value however they're spelled (0.5, 0.50, 5e-1, 5d-1), and the first spelling in a list is written. A quoted value is text, so `"3.1"` and `"3.10"` differ, though `"3.1"` is the same value as the number 3.1. Inside quotes, `""` is one quote.
- A range's values are written like its first number, with at least its decimals and leading zeros, and its exponent letter. Respelling a value keeps its runs' numbers, and makes them outdated.
- A range includes its end only if a step lands on it. One whose ends aren't whole needs a step. It may have 100,000 values, of 100 characters each.
- Tied lists are measured with their repeats, and only a whole repeated row is dropped. Ties that share a list join up.
- A file that has only CR LF line endings keeps them, and so do its runs. A byte-order mark likewise stays at the start of each.

### Conditions and the count
- In a condition, a word that's compared with a list is one of that list's values if it has that value, and otherwise a list's name. Any other text needs quotes. A condition may nest about 100 deep.
- A condition that divides by zero, orders or adds text, or compares `"3.1"` with the number 3.1, is a mistake, unless another line excludes those combinations. While there's a mistake, there's no count, preview or export.
- At most 100,000 runs are listed or exported. Above that the count is exact if there are no exclusions, and otherwise reads "More than 100,000".
- The factor at the caret is the total, divided by the number of combinations of the other lists that are run at all. With exclusions it can be a fraction.

### Run numbers
- A new run's number is provisional until it's exported. New runs are numbered with the last list changing fastest.
- A combination is its lists' names and values. One that the ledger doesn't know takes over the number of an earlier run that has its file. So renaming a list, or turning a fixed value into a list or back into that value, usually repeats no run. The next export records the match, even if it writes nothing. The runs are new all the same if:
  - a combination of the same names has that number, even as a former one. After `box {{x: 1, 2}} {{y: 3, 4}}` is exported, `box {{y: 1, 2}} {{x: 3, 4}}` has the new runs 5 to 8, with the files of runs 1 to 4.
  - other text changes before an export has recorded the match.
  - the file has `{{=#}}`, and the earlier run's latest export with `{{=#}}`, if it had one, didn't have it in the same places.
- A file with `{{=#}}` is compared with an earlier run's as it would be under that run's number.
- The last line break that a comparison ignores may be LF or CR LF, whichever the sweep has. If several earlier runs differ only in that, the lowest is found.
- A last line that has only a list isn't a blank line, even where the list's value is empty. So adding `{{x: "", y}}` as the last line leaves the runs of `""` exported. A blank line after that is a change.
- A run stands in for at most one run of a sweep, the first in the table. It doesn't if any combination of the same names has its number, or is about to take it over. Its former combinations count as its own.
- A former combination returns to `values` only by replacing the file again.

### Exports
- The folder is read at the start, and before and after each export. A damaged ledger keeps the editor from starting, as does a file that isn't UTF-8.
- An export uses the text on the screen, and doesn't save it. It's refused if the name of a new run's file or folder is taken.
- An editor without `--as` follows the folder of runs, even if another editor's export gave that its input name after this one started. A name that `--as` can't take gives exit code 2.
- A link in place of a run's folder isn't followed, so the run is missing. An export that would write a missing input there, or where a file has the folder's name, is refused.
- Anything called runs.csv that isn't a file, such as a folder or a link, moves to replaced/ like an edited table.

### Copies and results
- An @@copy path is taken as it's typed, with no quotes, lists or `~`. It may have `..`, begin with a slash or be a link, if it leads to a file within the editor's reach. A slash at its end doesn't count as a part.
- The @@copy files are checked at Enter, even if there's no run to write. An export stops if one of them is rewritten while it's being copied.
- A copy has its file's permissions, as with cp, but its owner may always read and write it.
- A run has results if its folder has a name that no @@copy line gives, unless each file there has the name and the bytes of a copy that some export set out to give that run. So a failed job's log counts.
- A missing run with results keeps the files that it has, and gets only the copies that it lacks. Those may differ from the ones that it ran with.
- If a missing run has no results, but has a copy that differs from its file or has lost its line, its folder moves to replaced/ and it gets fresh copies. The export's question doesn't mention that.
- An export that would write a missing run is refused if a folder or a link has a copy's name there.

### Exports that stop
- An export that can't even save the ledger changes nothing, so its runs stay new or outdated.
- If a different file has an unfinished run's name, as its old version may, the run stays unfinished, and the export moves that file to replaced/. But after a kill, any file with the name of a run that was new is taken for its own.
- With a folder for each run, an unfinished run's folder moves to replaced/ even without `o`, since its results may be from an older input. One that holds nothing, or only what a stopped export left, is used as it is, unless a copy in it differs from its file or has lost its line.
- runs.csv is saved before jobs.txt, so an export that can't save the table adds no line. An export that stops after it has added its line has listed its runs.
- A run that a stopped export wrote is in the next line of jobs.txt even if it has since left the folder or the sweep.
- An export that's killed can leave hidden files that end in `.saving~`. They aren't taken for runs.

### Unsaved text
- The signals that end the editor with its text kept are SIGHUP, SIGINT, SIGQUIT, SIGTERM, SIGXCPU, SIGUSR1, SIGUSR2, SIGALRM, SIGVTALRM, SIGPROF, SIGIO, SIGPWR and the real-time ones. All but the first four do so even if they were ignored at the start.
- After one of those signals or a dropped connection, unsaved text goes to unsaved.N in the folder of runs, and each start mentions it until it's removed. If it can't be written there, it's printed to standard error. So an editor that's waiting for its disk or its terminal doesn't end at a signal until that wait does.

### Folders from earlier versions
- In a folder from before extensions were recorded, `--as` is refused if there are runs. A run's recorded file may be there under another extension, beside a different one under this sweep's. The run then counts as exported with this sweep's file. If the other has left the folder, ours can't be told from a hand edit, and passes for the recorded one.
- Runs that were written before there was a jobs.txt aren't listed in it, even if their export stopped.
- Copies from before the ledger recorded them are known only by the present @@copy lines.

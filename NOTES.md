# Notes

## Open questions
- Is a last line a blank line if it has only a list, and that list's value is empty? An added blank line is a change, but rule 15 needs this one to count the same with or without its line break. For now rule 15 wins, so adding such a line at the end doesn't change that value's runs.

## Rules that must always hold
1. The count that I see is the number of different combinations that my exclusions permit.
2. Lists that I tie advance together, and tied lists of different lengths are refused.
3. A combination that I've exported keeps its run number, however I extend or reorder the lists. It's shown under another only if that run has the same file.
4. No two combinations of a sweep share a run number, and the number of a run that I dropped isn't given to a different file.
5. An export writes only the files that are still needed, and never destroys one.
6. The file that's exported is the one that I previewed, but for its number if another editor has taken that meanwhile.
7. What I've typed isn't lost when I quit or my connection drops, unless I say so.
8. A run is called exported only if the file that I preview was written under that name, with or without the line break that ends its last line.
9. An export never skips a run of my sweep whose file was never written.
10. An export never changes or deletes my results, and never puts a different input beside them. That's about the run's own input and the copies that it still has.
11. The number in a run's file is the one that it's written under.
12. Every run that's written is in jobs.txt once an export has finished.
13. An export that stops never leaves part of a copy under its name, or an input that it wrote without the @@copy files beside it.
14. A run without results gets the present @@copy files, and no others, whenever its input is written.
15. Adding or removing an @@copy line never changes a run's status.
16. Each of a list's values is written whole, wherever it stands in the list.

## Other rules
- A combination is its lists' names and values. One that the ledger doesn't know takes over an earlier run's number if it makes that run's file, and no combination of the same names has that number. So renaming a list, or turning a fixed value into a list or back into that value, doesn't repeat runs. The next export records the match, even if it writes nothing. If other text changes before that, the runs are new.
- The last line break that a comparison ignores may be LF or CR LF, whichever the sweep has. If several earlier runs differ only in that, the lowest is found.
- A file with `{{=#}}` is compared with an earlier run's as it would be under that run's number. Under other lists, that run is found only if its latest export with `{{=#}}` had it in the same places.
- A run stands in for at most one run of a sweep, the first in the table. It doesn't if any combination of the same names has its number, or is about to take it over. Its former combinations count as its own.
- A former combination returns to `values` only by replacing the file again. Values that went stale before former ones were listed apart stay until the file is next replaced.
- Numbers are the same value however they're spelled (0.5, 0.50, 5e-1, 5d-1), and the first spelling in a list is written. A quoted value is text, so `"3.1"` and `"3.10"` differ, though `"3.1"` is the same value as the number 3.1. Inside quotes, `""` is one quote.
- At most 100,000 runs are listed or exported. Above that the count is exact if there are no exclusions, and otherwise reads "More than 100,000". A range may have 100,000 values, of 100 characters each.
- A range's values are written like its first number, with at least its decimals and leading zeros, and its exponent letter. Respelling a value keeps its runs' numbers, and makes them outdated.
- A range includes its end only if a step lands on it. One whose ends aren't whole needs a step.
- Tied lists are measured with their repeats, and only a whole repeated row is dropped. Ties that share a list join up.
- A list stays on one line, and no two have the same name. A value with an unseen character, such as a no-break space, needs quotes.
- In `{{{`, the first brace is the file's own. So a first value that begins with `{` needs a blank before it, or quotes. A value that has `{{` needs quotes.
- In a condition, a word that's compared with a list is one of that list's values if it has that value, and otherwise a list's name. Any other text needs quotes. A condition may nest about 100 deep.
- A condition that divides by zero, orders or adds text, or compares `"3.1"` with the number 3.1, is a mistake, unless another line excludes those combinations. While there's a mistake, there's no count, preview or export.
- The factor at the caret is the total, divided by the number of combinations of the other lists that are run at all. With exclusions it can be a fraction.
- A new run's number is provisional until it's exported. New runs are numbered with the last list changing fastest.
- An export uses the text on the screen, and doesn't save it. It doesn't notice hand edits to exported files, and refuses to go on if the name of a new run's file or folder is taken.
- In a folder from before extensions were recorded, a run's recorded file may be there under another extension, beside a different one under this sweep's. The run then counts as exported with this sweep's file. If the other has left the folder, ours can't be told from a hand edit, and passes for the recorded one.
- The folder is read at the start, and before and after each export. A damaged ledger keeps the editor from starting, as does a file that isn't UTF-8.
- An export that can't even save the ledger changes nothing, so its runs stay new or outdated.
- If a different file has an unfinished run's name, as its old version may, the run stays unfinished, and the export moves that file to replaced/. But after a kill, any file with the name of a run that was new is taken for its own.
- With a folder for each run, an unfinished run's folder moves to replaced/ even without `o`, since its results may be from an older input. One that holds nothing, or only what a stopped export left, is used as it is, unless a copy in it differs from its file or has lost its line.
- A missing run has results if its folder has a name that no @@copy line gives, unless each file there has the name and the bytes of a copy that some export set out to give that run. If it has none, and has a copy that differs from its file or has lost its line, the folder moves to replaced/ and the run gets fresh copies. Copies from before the ledger recorded them are known only by the present lines. An export that would write a missing run is refused if a folder or a link has a copy's name there.
- A missing run with results keeps the files that it has, and gets only the copies that it lacks. Those may differ from the ones that it ran with.
- An @@copy path is taken as it's typed, with no quotes, lists or `~`. It may have `..`, begin with a slash or be a link, if it leads to a file within the editor's reach. A slash at its end doesn't count as a part.
- The @@copy files are checked at Enter, even if there's no run to write. An export stops if one of them is rewritten while it's being copied.
- A copy has its file's permissions, as with cp, but its owner may always read and write it.
- A link in place of a run's folder isn't followed, so the run is missing. An export that would write a missing input there, or where a file has the folder's name, is refused.
- An editor without `--as` follows the folder of runs, even if another editor's export gave that its input name after this one started. `--as` is refused in a folder with runs from before extensions were recorded. A name that `--as` can't take gives exit code 2, like any other wrong option.
- runs.csv is saved before jobs.txt, so an export that can't save the table adds no line. Anything else that's called runs.csv, such as a folder or a link, moves to replaced/ like an edited table.
- A run that a stopped export wrote is in the next line of jobs.txt even if it has since left the folder or the sweep. An export that stops after it has added its line has listed its runs. What an earlier version of the editor wrote isn't listed, even if that export stopped.
- An export that's killed can leave hidden files that end in `.saving~`. They aren't taken for runs.
- A file that has only CR LF line endings keeps them, and so do its runs. A byte-order mark likewise stays at the start of each.
- The signals that end the editor with its text kept are SIGHUP, SIGINT, SIGQUIT, SIGTERM, SIGXCPU, SIGUSR1, SIGUSR2, SIGALRM, SIGVTALRM, SIGPROF, SIGIO, SIGPWR and the real-time ones. All but the first four do so even if they were ignored at the start.
- After one of those signals or a dropped connection, unsaved text goes to unsaved.N in the folder of runs, and each start mentions it until it's removed. If it can't be written there, it's printed to standard error. So an editor that's waiting for its disk or its terminal doesn't end at a signal until that wait does.

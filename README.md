# sweep

A terminal editor in which one simulation input file holds lists and ranges. It counts the runs that the file means, previews any of them, shows how much the list at the caret multiplies the total, and exports only the files that are still needed.

    stet build
    tmp/main examples/melt.in

The runs go to the folder FILE.runs, or to the one that `--out FOLDER` names. The program may only touch the working folder and the paths that you give it, so a file that's elsewhere needs `--out`.

## Writing a sweep
This is examples/melt.in, which means 156 runs:

    # Melts an alloy at {{=temperature}} K
    temperature = {{300..500 by 50}}
    pressure    = {{1, 10, 100}}
    thermostat  = {{berendsen, nose-hoover}}
    timestep    = {{0.002, 0.001}}
    steps       = {{50000, 100000}}
    seed        = {{1..4}}
    @@tie timestep steps
    @@exclude temperature >= 450 and pressure == 1
    @@exclude thermostat == berendsen and timestep > 0.001

| Write | For |
|-|-|
| `dt = {{1, 2, 5}}` | A list, named after the word before it |
| `{{size: 1, 2, 5}}` | A list with a name of its own |
| `n {{1..8, 20}}`, `x {{0..1 by 0.25}}`, `tol {{1e-6..1e-3 times 10}}` | Ranges, in exact decimals |
| `flags {{"a, b", ""}}` | Values that have commas, or are empty. The quotes aren't written |
| `{{=dt}}` | A list's value again |
| `{{="{{"}}`, `{{="@@"}}` | Text that would otherwise be read as markup |
| `@@tie dt size` | Lists that advance together |
| `@@exclude dt / size > 0.5 and n in (1, 2)` | Combinations to leave out. A condition can use `== != < <= > >= in + - * / and or not` and parentheses |

## Keys
| Key | What it does |
|-|-|
| Ctrl-N, Ctrl-P | Previews the next or the previous run |
| Ctrl-R | Lists the runs. There, `n` goes to the next needed one, `g` goes to a number, and `j` and `k` scroll the preview |
| Ctrl-X | Shows what an export would write, and writes it at Enter |
| Ctrl-S, Ctrl-Q | Saves, quits |
| Ctrl-Z, Alt-Z | Undoes, redoes |
| F1 | Shows the rest |

## Exports
Each run is a file such as run-0007.in. The folder's ledger.json has a line for each run, with its values. Keep it, since that's where the numbers are remembered.

| A run is | If | An export |
|-|-|-|
| new | it has never been exported | writes it, under the next number |
| exported | its file is in the folder | leaves it alone |
| missing | its file has left the folder | writes it again, unless you press `m` |
| outdated | its file would now be different | skips it, unless you press `o`. The old file then moves to replaced/ |

## What's proved, and what's tested
Proved:
- Tied lists are accepted exactly when their lengths are equal. The steps through a list, or through tied lists, include each different value or row once.
- When the search for a sweep's runs finishes, it has every combination of those steps that's judged to be permitted, once each, and no other. Each becomes one run.
- Nothing that's done to a ledger changes a combination's number, and no two combinations of the same lists share one. A used number only goes to another combination if its file has the same digest.
- An export saves the ledger before it writes any run's file. It writes no run that it found to be exported, and sets no file aside unless you asked.

Only tested:
- Reading the text, expanding ranges, telling which values are the same, and judging conditions. Whole sweeps are compared with nested loops.
- The count of a sweep that's too large to list, and the factor at the caret.
- Recognizing a combination after edits, choosing its status, and saving and reading the ledger.
- Exports that meet crashes, a failing disk or other exports.
- The editor and the screen, including that the preview is the file that's exported.

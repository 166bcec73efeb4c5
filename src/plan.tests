fn plan_for(sweep: Sweep, earlier: Exports) -> Plan {
  Plan.of(sweep, Census.of(sweep, 1000), earlier)
}

fn Exports.record(edit self, plan: Plan) {
  @ledger = plan.ledger
  for run in plan.runs { @present.add(run.number) }
}

// Exports each text in turn, and describes the runs of the last.
fn runs_after(texts: [Str]) -> Text {
  var exports = Exports {}, described = ""
  for text in texts {
    sweep = Sweep.parse(text)
    plan = plan_for(sweep, exports)
    exports.record(plan)
    described = plan.runs.map(run => "{run.number} {run.status.name}").join(", ")
  }

  described
}

test "numbers survive when lists are extended and reordered" {
  expect runs_after([`a {{1, 2}} b {{x, y}}`, `a {{2, 0, 1}} b {{y, x}}`])
    == "4 exported, 3 exported, 5 new, 6 new, 2 exported, 1 exported"
  expect runs_after([`a {{0..1 by 0.5}}`, `a {{0..1 by 0.25}}`])
    == "1 exported, 4 new, 2 exported, 5 new, 3 exported"
}

test "numbers survive when a range's values are typed out" {
  expect runs_after([`tol {{1e-6..1e-3 times 10}}`, `tol {{0.001, 1e-5, 0.01}}`])
    == "4 outdated, 2 exported, 5 new"
}

test "a dropped run's number is kept for it" {
  expect runs_after([`a {{1, 2}}`, `a {{1, 3}}`]) == "1 exported, 3 new"
  expect runs_after([`a {{1, 2}}`, `a {{1, 3}}`, `a {{2}}`]) == "2 exported"
}

test "numbers survive when a tie is removed" {
  lists = `a {{1, 2}} b {{x, y}}`
  expect runs_after(["@@tie a b\n" + lists, lists]) == "1 exported, 3 new, 4 new, 2 exported"
}

test "a run whose file would differ is outdated, and keeps its number" {
  expect runs_after([`a {{1, 2}}`, `a {{2, 1}} # note`]) == "2 outdated, 1 outdated"
  expect runs_after([`a {{1, 2}}`, `a {{1, 2.0}}`]) == "1 exported, 2 outdated"

  // Runs 2 and 3 now have each other's files, but they're still the same combinations.
  expect runs_after([`{{a: 1, 2}} {{b: 1, 2}}`, `{{b: 1, 2}} {{a: 1, 2}}`])
    == "1 exported, 3 outdated, 2 outdated, 4 exported"
}

test "any change to a file's bytes makes it outdated, but for its last line break" {
  changed = each(`a {{1}} X`, `a {{1}} x `, `a {{1}}  x`, `a {{1}} x` + "\n\n")
  (first, second) = (`a {{1}} x` + each("", "\n"), `a {{1}} x` + each("", "\n", "\r\n"))
  expect runs_after([first, changed]) == "1 outdated"
    and runs_after([changed, first]) == "1 outdated"
  expect runs_after([first, second]) == "1 exported" and runs_after([second, first]) == "1 exported"
}

// Before a last line break was ignored, it gave a renamed list new runs.
test "of two earlier runs that differ only in their last line break, the first is found" {
  var exports = Exports { present: Set.of([2]) }
  for file in ["a 1", "a 1\n"] { _ = exports.ledger.add_run(digests.sha256_of_text(file)) }
  [run] =
    plan_for(Sweep.parse(`a {{1}}` + each("", "\n")), exports).runs else panic("there's one run")
  expect run.number == 1 and run.status is :missing
}

test "a run is known by its file when a list is renamed, added or removed" {
  (fixed, listed) = (`a {{1, 2}} dt 5`, `a {{1, 2}} dt {{5, 6}}`)
  expect runs_after([fixed, `a {{size: 2, 1}} dt 5`]) == "2 exported, 1 exported"
  expect runs_after([fixed, listed]) == "1 exported, 3 new, 2 exported, 4 new"
  expect runs_after([listed, `a {{1, 2}} dt 6`]) == "2 exported, 4 exported"
  expect runs_after([fixed, listed, `a {{1, 2}} dt 6`, fixed]) == "1 exported, 2 exported"
  expect runs_after([fixed, listed, listed + "!"])
    == "1 outdated, 3 outdated, 2 outdated, 4 outdated"
}

test "a replaced file is known by what it holds now, when its list is renamed" {
  var exports = Exports {}
  exports.record(plan_for(Sweep.parse(`a {{1}} old`), exports))
  exports.ledger.replace_file(1, digests.sha256_of_text("a 1 new"))

  (text, number) = each((`a {{b: 1}} new`, 1), (`a {{b: 1}} old`, 2))
  expect plan_for(Sweep.parse(text), exports).runs[0].number == number
}

test "a combination keeps its number even if its file comes to match another run's" {
  expect runs_after(["a 1.0", `a {{1..2}}`, `a {{0.5..1 by 0.5}}`]) == "4 new, 2 outdated"
}

test "a run stands in only while the files match" {
  (text, runs) = each(("6", "3 exported, 4 exported"), ("6 # note", "1 outdated, 2 outdated"))
  expect runs_after([`a {{1, 2}} dt 5`, `a {{1, 2}} dt {{5, 6}}`, `a {{1, 2}} dt ` + text]) == runs
}

test "runs with the same file get the lowest stand-ins, and don't share one" {
  (marked, pinned) = (`{{a: 1, 11}}{{b: 1, 11}}!`, `{{a: 1, 11}}{{b: 1, 11}}`)
  expect runs_after([marked, `{{x: 1, 11}}{{y: 1, 11}}`, pinned])
    == "5 exported, 6 exported, 7 exported, 8 exported"
  expect runs_after([marked, `{{x: 111}}`, pinned])
    == "1 outdated, 5 exported, 3 outdated, 4 outdated"
}

test "a run doesn't stand in if a new combination, even a later one, takes its number" {
  expect runs_after([`{{a: 1}}{{b: 11}}!`, `{{x: 111}}`, `{{a: 1, 11}}{{b: 11, 1}}`])
    == "1 outdated, 3 new, 4 new, 2 exported"
}

test "two combinations that happen to make the same file are still two runs" {
  expect runs_after([`{{a: 1, 11}}{{b: 1, 11}}`, `{{a: 11, 1}}{{b: 1, 11}}`])
    == "3 exported, 4 exported, 1 exported, 2 exported"
}

type Digit = Int where 0 <= it <= 3
type Digits = List<Digit> where 1 <= it.size <= 4
type Draft { xs: Digits, ys: Digits, excluded_sum: Digit, is_swapped: Bool }

fn Draft.text(self) -> Text {
  var lines = [("x", @xs), ("y", @ys)].map(((name, digits)) => {
    "{name} = \{\{{digits.map(digit => "{digit}").join(",")}}}\n"
  })

  if @is_swapped { lines.reverse() }
  lines.join("") + "@@exclude x + y == {@excluded_sum}"
}

test "through any edits, each pair of values has the number that it first got" (
  drafts: List<Draft>,
) {
  var exports = Exports {}, first_numbers = Map<Text, Int>()
  for draft in drafts {
    sweep = Sweep.parse(draft.text())
    plan = plan_for(sweep, exports)
    for run in plan.runs {
      pair = sweep.value("x", run.steps).text + sweep.value("y", run.steps).text
      expect (run.status is :new) == not first_numbers.has(pair)
      expect run.number == first_numbers.get_or_insert(pair, first_numbers.size + 1)
    }

    exports.record(plan)
  }
}

// The record of which run number each combination was exported under.
import ./backlog { Backlog }
import ./copy_log { CopyLog }
import ./digests { Digests, SearchKeys }
import ./layout { Layout }

pub type RunNumber = Int where it >= 1

// Says which value each list has, and nothing about where those stand in the text. `names` is
// sorted, and `ids` has a value's id for each.
pub data Combination { names: List<Text>, ids: List<Text> }

pub spec fn Combination.is_well_formed(self) -> Bool {
  @names.strictly_sorted((a, b) => a < b) and @ids.size == @names.size
}

pub spec fn Combination.has_list_besides(self, names: [Text]) -> Bool {
  any name in @names { not names.has(name) }
}

pub type Ledger {
  pub layout: Layout? = none,  // It's none until an export records it.
  pub backlog: Backlog = Backlog {},
  // The digests of each runs.csv that the editor may have left. An export adds its own before it
  // saves that, and drops the others afterward.
  pub table_digests: List<Text> = [],
  pub copy_log: CopyLog = CopyLog.new(),
  // The digest of each run's file, from run 1 on. A run is never dropped, so no number is reused.
  pub readonly digests: List<Text> = [],
  // The outline of each file that was exported with {{=#}}.
  pub readonly outlines: Map<RunNumber, Text> = Map(),
  pub readonly numbers: Map<Combination, RunNumber> = Map(),
  // The combinations whose run's file has since been replaced by another's. They keep the number.
  pub former: Set<Combination> = Set(),
  // The reverse of `numbers`. A run can have a combination for each set of names, as it does once
  // a fixed value has been made into a list.
  holders: Map<(List<Text>, RunNumber), List<Text>> = Map(),
  // The runs that have, or once had, each digest or outline.
  by_key: Map<Text, List<RunNumber>> = Map(),
}
  claim every combination, number in @numbers {
    number <= @digests.size and @holders.get((combination.names, number)) == combination.ids
  }
  claim every (names, number), ids in @holders {
    @numbers.get(Combination { names, ids }) == number
  }
  claim every index, digest in @digests {
    @by_key.get(digest) is some(runs) and runs.has(index + 1)
  }
  claim every number, outline in @outlines {
    @by_key.get(outline) is some(runs) and runs.has(number)
  }
  // Nothing changes a combination's number, or drops a run.
  claim every method {
    @digests.size >= (old @digests).size
      and every combination, number in old @numbers { @numbers.get(combination) == number }
  }

// No two combinations of the same lists share a run number.
pub proof fn numbers_are_not_shared(ledger: Ledger, a: Combination, b: Combination) {
  require a.names == b.names and a.ids != b.ids and ledger.numbers.has(a)

  claim ledger.numbers.get(a) != ledger.numbers.get(b)
}

pub spec fn Ledger.keeps_numbers_of(self, earlier: Ledger) -> Bool {
  every combination, number in earlier.numbers { @numbers.get(combination) == number }
}

// Whether this is the earlier ledger with only additions.
pub spec fn Ledger.builds_on(self, earlier: Ledger) -> Bool {
  @keeps_numbers_of(earlier) and earlier.digests.is_prefix_of(@digests)
}

pub fn Ledger.new() -> Ledger { Ledger {} }

// Whether the run's file counts as the same as the one with these digests.
pub fn Ledger.has_file(self, number: RunNumber, file: Digests) -> Bool {
  claim result == @counts_as(number, file)

  number <= @digests.size and file.has(@digests[number - 1])
}

pub spec fn Ledger.counts_as(self, number: Int, file: Digests) -> Bool {
  @digests.get(number - 1) is some(digest) and file.has(digest)
}

// Records a combination, and returns its run number and its file's digests under that number.
// `digests_as` gives those for any number, and `keys` are what earlier runs are looked up by.
pub fn Ledger.enter(
  edit self,
  combination: Combination,
  keys: SearchKeys,
  digests_as: pure fn(RunNumber) -> Digests,
) -> (RunNumber, Digests) {
  claim @numbers.get(combination) == result.0 and result.1 == digests_as(result.0)

  // A number that's been used only goes to a new combination that has the same file.
  claim if not (old @numbers).has(combination) {
    result.0 == (old @digests).size + 1 or (old self).has_file(result.0, result.1)
  }

  // And it always does, unless another combination of the same lists has that number.
  claim every number in 1..=(old @digests).size {
    if (old self).could_take_over(combination.names, number, digests_as(number))
        and (old self).has_key(number, keys) {
      result.0 <= (old @digests).size
    }
  }

  claim every other: Combination {
    other == combination or @numbers.get(other) == (old @numbers).get(other)
  }

  claim @digests
    == if result.0 > (old @digests).size { old @digests + [result.1.exact] } else { old @digests }

  if @numbers.get(combination) is some(earlier) { return (earlier, digests_as(earlier)) }

  number = @find_twin(combination.names, keys, digests_as) else @digests.size + 1
  file = digests_as(number)
  if number > @digests.size { _ = @add_run(file.exact) }
  @assign(combination, number)
  (number, file)
}

// Whether one of these is the run's digest or its outline.
pub spec fn Ledger.has_key(self, number: Int, keys: SearchKeys) -> Bool {
  (@digests.get(number - 1) is some(digest) and keys.has(digest))
    or any held, outline in @outlines { held == number and keys.has(outline) }
}

pub spec fn Ledger.could_take_over(self, names: [Text], number: Int, file: Digests) -> Bool {
  @counts_as(number, file)
    and every other, held in @numbers { held != number or other.names != names }
}

// Finds a run with this file that was exported from other lists than these. That's how runs are
// recognized after a list is renamed, a fixed value is made into a list, or a list into a fixed
// one.
fn Ledger.find_twin(
  self,
  names: List<Text>,
  keys: SearchKeys,
  digests_as: pure fn(RunNumber) -> Digests,
) -> RunNumber? {
  @runs_with(keys)
    .first_where(number => @is_free(names, number) and @has_file(number, digests_as(number)))
}

// Returns the runs that may have one of these keys. They're in order, so that which one is found
// doesn't depend on how the file ends.
fn Ledger.runs_with(self, keys: SearchKeys) -> List<RunNumber> {
  claim every number: RunNumber {
    if @has_key(number, keys) { result.has(number) }
  }

  var found: List<RunNumber> = @by_key.get(keys.exact()) else []
  for at, key in keys.alike() {
    invariant every done, runs in @by_key {
      if done == keys.exact() or keys.alike()[..at].has(done) {
        every number in runs { found.has(number) }
      }
    }

    if @by_key.get(key) is some(runs) { found.extend(runs) }
  }

  found.sorted()
}

// Returns the runs that may stand in for those of a sweep with these lists. They were exported with
// a list that it no longer has, and no combination of its lists has their number.
pub fn Ledger.spare_runs(self, names: List<Text>) -> Set<RunNumber> {
  claim every number: RunNumber { result.has(number) == @is_spare(names, number) }

  var spare = Set<RunNumber>()
  for combination, number in @numbers {
    invariant every found in spare { @is_spare(names, found) }
    invariant every other, held in @numbers {
      if not _rest.has(other) and other.has_list_besides(names) and @is_free(names, held) {
        spare.has(held)
      }
    }

    if combination.names.any(name => not names.has(name)) and @is_free(names, number) {
      spare.add(number)
    }
  }

  spare
}

pub spec fn Ledger.is_spare(self, names: [Text], number: Int) -> Bool {
  (any other, held in @numbers { held == number and other.has_list_besides(names) })
    and every other, held in @numbers { held != number or other.names != names }
}

// Returns the lowest of these runs that has this file.
pub fn Ledger.find_stand_in(
  self,
  spare: Set<RunNumber>,
  keys: SearchKeys,
  digests_as: pure fn(RunNumber) -> Digests,
) -> RunNumber? {
  claim if result is some(found) { spare.has(found) and @counts_as(found, digests_as(found)) }
  claim every number in spare {
    if @counts_as(number, digests_as(number)) and @has_key(number, keys) {
      result is some(found) and found <= number
    }
  }

  @runs_with(keys)
    .filter(number => spare.has(number) and @has_file(number, digests_as(number)))
    .min()
}

// Whether no combination of these lists has the number.
pub fn Ledger.is_free(self, names: List<Text>, number: RunNumber) -> Bool {
  claim result == every other, held in @numbers { held != number or other.names != names }

  not @holders.has((names, number))
}

pub fn Ledger.assign(edit self, combination: Combination, number: RunNumber) {
  proved require number <= @digests.size and not @numbers.has(combination)
  proved require every other, held in @numbers {
    held != number or other.names != combination.names
  }

  @numbers[combination] = number
  @holders[(combination.names, number)] = combination.ids
}

pub fn Ledger.add_run(edit self, digest: Str) -> RunNumber {
  @digests.push(digest)
  @by_key.get_or_insert(digest, []).push(@digests.size)
  @digests.size
}

// Records that a run's file has been replaced.
pub fn Ledger.replace_file(edit self, number: RunNumber, digest: Str) {
  require number <= @digests.size

  claim identical(@numbers, old @numbers)
  claim @digests == (old @digests).with_item_at(number - 1, digest)

  @digests[number - 1] = digest
  @by_key.get_or_insert(digest, []).push_unique(number)
}

pub fn Ledger.set_outline(edit self, number: RunNumber, outline: Str) {
  @outlines[number] = outline
  @by_key.get_or_insert(outline, []).push_unique(number)
}

// Records that a sweep with these lists has replaced these runs' files.
pub fn Ledger.start_values_afresh(edit self, names: List<Text>, replaced: Set<RunNumber>) {
  for combination, number in @numbers {
    if not replaced.has(number) { continue }
    if combination.names == names {
      _ = @former.swap_remove(combination)
    } else {
      @former.add(combination)
    }
  }
}

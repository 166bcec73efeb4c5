// What the ledger remembers about the @@copy files, so that a copy isn't taken for a result once
// its line has gone.
import json { Json }
import ./ledger { RunNumber }

// For each name and digest, it has the runs that an export has set out to give that copy. Nothing
// is dropped, since an export may stop before it has moved an old copy away.
pub type CopyLog { runs: Map<Text, Map<Text, Set<RunNumber>>> = Map() }

pub CopyLog is Json

pub fn CopyLog.new() -> CopyLog { CopyLog {} }

pub fn CopyLog.is_empty(self) -> Bool { @runs.is_empty() }

pub fn CopyLog.add(edit self, number: RunNumber, name: Str, digest: Str) {
  @runs.get_or_insert(name, Map()).get_or_insert(digest, Set()).add(number)
}

pub fn CopyLog.has(self, number: RunNumber, name: Str, digest: Str) -> Bool {
  @runs.get(name)?.get(digest) is some(given) and given.has(number)
}

// Returns the names of all of the copies that a run may have.
pub fn CopyLog.names_for(self, number: RunNumber) -> List<Text> {
  @runs.keys().filter(name => @runs[name].any((_, given) => given.has(number)))
}

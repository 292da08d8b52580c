// The state of an audit: every key that's committed or seen, and the windows that have closed.
import ./commit_log { CommitLog }
import ./keys { Key }
import ./tally { Group, Place, Sighting, Tally }

pub data Commit { window: Text, tally: Tally }

pub type Ledger {
  pub readonly committed: Map<Key, Commit>,
  pub readonly uncommitted: Map<Key, Tally>,
  pub readonly watermarks: Map<Text, Place>,  // Each closed window's first watermark record.
}
  // No key is counted both as committed and as uncommitted.
  claim every key, _ in @uncommitted { not @committed.has(key) }
  claim every _, seen in @uncommitted { not seen.history.is_empty() }

pub spec fn Ledger.window_of(self, key: Key) -> Text? { @committed.get(key)?.window }

pub spec fn Ledger.awaits_watermark(self, key: Key) -> Bool {
  @window_of(key) is some(window) and not @watermarks.has(window)
}

pub spec fn Ledger.has_seen(self, key: Key, sighting: Sighting) -> Bool {
  (@committed.get(key) is some(commit) and commit.tally.history.has(sighting))
    or (@uncommitted.get(key) is some(seen) and seen.history.has(sighting))
}

pub fn Ledger.new(log: CommitLog) -> Ledger {
  claim every key: Key { result.committed.has(key) == log.window_of.has(key) }
  claim every key, commit in result.committed {
    log.window_of.get(key) == commit.window and commit.tally.history.is_empty()
  }

  claim result.uncommitted.is_empty() and result.watermarks.is_empty()

  var committed = Map<Key, Commit>()
  for key, window in log.window_of { committed[key] = Commit { window, tally: Tally.new() } }
  Ledger { committed, uncommitted: Map(), watermarks: Map() }
}

pub fn Ledger.close_window(edit self, window: Str, place: Place) {
  claim @watermarks.get(window) == ((old @watermarks).get(window) else place)
  claim every other: Text {
    other == window or @watermarks.get(other) == (old @watermarks).get(other)
  }

  claim identical(@committed, old @committed) and identical(@uncommitted, old @uncommitted)

  if not @watermarks.has(window) { @watermarks[window] = place }
}

// Keys and watermarks have to be recorded in the order that they're read.
pub fn Ledger.record(edit self, key: Key, place: Place) {
  claim match (old @committed).get(key) {
    some(before) => @committed.get(key) is some(after)
      and after.window == before.window
      and after.tally.history
        == before.tally.history
          + [Sighting { place, is_before_watermark: not @watermarks.has(before.window) }]
    none => @uncommitted.has(key)
  }

  claim every other: Key {
    other == key
      or (identical(@committed.get(other), (old @committed).get(other))
        and identical(@uncommitted.get(other), (old @uncommitted).get(other)))
  }

  claim identical(@watermarks, old @watermarks)
  claim every other: Key { @window_of(other) == (old self).window_of(other) }
  claim every other: Key {
    every sighting: Sighting {
      @has_seen(other, sighting)
        == ((old self).has_seen(other, sighting)
          or (other == key
            and sighting.place == place
            and sighting.is_before_watermark == (old self).awaits_watermark(key)))
    }
  }

  if edit @committed.get(key) is some(commit) {
    commit.tally.record(Sighting { place, is_before_watermark: not @watermarks.has(commit.window) })
  } else {
    @uncommitted.get_or_insert(key, Tally.new())
      .record(Sighting { place, is_before_watermark: false })
  }
}

// The keys are in the order of the commit log.
pub fn Ledger.keys_in(self, group: Group) -> List<Key> {
  claim every key: Key {
    result.has(key) == (@committed.get(key) is some(commit) and commit.tally.group() == group)
  }

  claim every key: Key { result.count(other => other == key) <= 1 }

  @committed.keys().filter(key => @committed[key].tally.group() == group)
}

pub proof fn each_key_is_in_one_group(ledger: Ledger, key: Key) {
  claim ledger.keys_in(:clean).count(other => other == key)
      + ledger.keys_in(:duplicated).count(other => other == key)
      + ledger.keys_in(:missing).count(other => other == key)
      + ledger.keys_in(:early).count(other => other == key)
    == if ledger.committed.has(key) { 1 } else { 0 }
}

pub fn Ledger.passes(self) -> Bool {
  claim result
    == (@uncommitted.is_empty()
      and every _, commit in @committed { commit.tally.group() is :clean })

  @uncommitted.is_empty() and @committed.all((_, commit) => commit.tally.group() is :clean)
}

// The state of an audit: every key that's committed or seen, and the windows that have closed.
import ./commit_log { CommitLog }
import ./keys { Key }
import ./streams { Stream }
import ./tally { Group, Place, Sighting, Tally }

pub data Commit { window: Text, tally: Tally }

pub type Ledger {
  pub readonly committed: Map<Key, Commit>,
  pub readonly uncommitted: Map<Key, Tally>,
  pub readonly streams: List<Stream>,                      // Each file's, in the order of reading.
  pub readonly watermarks: Map<Stream, Map<Text, Place>>,  // Each closed window's first record.
}
  // No key is counted both as committed and as uncommitted.
  claim every key, _ in @uncommitted { not @committed.has(key) }
  claim every _, seen in @uncommitted { not seen.history.is_empty() }

pub spec fn Ledger.window_of(self, key: Key) -> Text? { @committed.get(key)?.window }

pub spec fn Ledger.awaits_watermark(self, key: Key, file: Size) -> Bool {
  @window_of(key) is some(window)
    and @streams.get(file) is some(stream)
    and @watermark(stream, window) is none
}

pub spec fn Ledger.has_seen(self, key: Key, sighting: Sighting) -> Bool {
  (@committed.get(key) is some(commit) and commit.tally.history.has(sighting))
    or (@uncommitted.get(key) is some(seen) and seen.history.has(sighting))
}

pub fn Ledger.new(log: CommitLog, take file_streams: List<Stream>) -> Ledger {
  claim every key: Key { result.committed.has(key) == log.window_of.has(key) }
  claim every key, commit in result.committed {
    log.window_of.get(key) == commit.window and commit.tally.history.is_empty()
  }

  claim result.uncommitted.is_empty() and result.watermarks.is_empty()
  claim result.streams == old file_streams

  var committed = Map<Key, Commit>()
  for key, window in log.window_of { committed[key] = Commit { window, tally: Tally.new() } }
  Ledger { committed, uncommitted: Map(), streams: file_streams, watermarks: Map() }
}

// Returns the place of the window's first watermark record in the stream.
pub fn Ledger.watermark(self, stream: Stream, window: Str) -> Place? {
  find_watermark(@watermarks, stream, window)
}

// This takes only the watermarks, so that `record` can call it while it edits a commit.
fn find_watermark(
  watermarks: Map<Stream, Map<Text, Place>>,
  stream: Stream,
  window: Str,
) -> Place? {
  (try watermarks.get(stream)).get(window)
}

// Closes the window in the stream of the place's file.
pub fn Ledger.close_window(edit self, window: Str, place: Place) {
  require place.file < @streams.size
  claim @watermark(@streams[place.file], window)
    == ((old self).watermark(@streams[place.file], window) else place)
  claim every stream: Stream {
    every other: Text {
      (stream == @streams[place.file] and other == window)
        or @watermark(stream, other) == (old self).watermark(stream, other)
    }
  }

  claim identical(@committed, old @committed) and identical(@uncommitted, old @uncommitted)
  claim identical(@streams, old @streams)

  edit closed = @watermarks.get_or_insert(@streams[place.file], Map())
  if not closed.has(window) { closed[window] = place }
}

// Keys and watermarks have to be recorded in the order that they're read.
pub fn Ledger.record(edit self, key: Key, place: Place) {
  require place.file < @streams.size
  claim match (old @committed).get(key) {
    some(before) => @committed.get(key) is some(after)
      and after.window == before.window
      and after.tally.history
        == before.tally.history
          + [Sighting { place, is_before_watermark: (old self).awaits_watermark(key, place.file) }]
    none => @uncommitted.has(key)
  }

  claim every other: Key {
    other == key
      or (identical(@committed.get(other), (old @committed).get(other))
        and identical(@uncommitted.get(other), (old @uncommitted).get(other)))
  }

  claim identical(@watermarks, old @watermarks) and identical(@streams, old @streams)
  claim every other: Key { @window_of(other) == (old self).window_of(other) }
  claim every other: Key {
    every sighting: Sighting {
      @has_seen(other, sighting)
        == ((old self).has_seen(other, sighting)
          or (other == key
            and sighting.place == place
            and sighting.is_before_watermark == (old self).awaits_watermark(key, place.file)))
    }
  }

  if edit @committed.get(key) is some(commit) {
    watermark = find_watermark(@watermarks, @streams[place.file], commit.window)
    commit.tally.record(Sighting { place, is_before_watermark: watermark is none })
  } else {
    @uncommitted.get_or_insert(key, Tally.new())
      .record(Sighting { place, is_before_watermark: false })
  }
}

// The keys are in the order of the commit log.
pub fn Ledger.keys_in(self, group: Group) -> List<Key> {
  claim every key: Key {
    result.has(key) == (@committed.get(key) is some(commit) and commit.tally.group() == group)
  }

  claim every key: Key { result.count(other => other == key) <= 1 }

  @committed.keys().filter(key => @committed[key].tally.group() == group)
}

pub proof fn each_key_is_in_one_group(ledger: Ledger, key: Key) {
  claim ledger.keys_in(:clean).count(other => other == key)
      + ledger.keys_in(:duplicated).count(other => other == key)
      + ledger.keys_in(:missing).count(other => other == key)
      + ledger.keys_in(:early).count(other => other == key)
    == if ledger.committed.has(key) { 1 } else { 0 }
}

pub fn Ledger.passes(self) -> Bool {
  claim result
    == (@uncommitted.is_empty()
      and every _, commit in @committed { commit.tally.group() is :clean })

  @uncommitted.is_empty() and @committed.all((_, commit) => commit.tally.group() is :clean)
}

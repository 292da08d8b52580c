// Takes the output a line at a time, and ties the ledger to the text of all the lines so far.
part proofs/audit

import ./commit_log { CommitLog }
import ./forms { Form }
import ./keys { Key }
import ./ledger { Ledger }
import ./markers { Markers }
import ./scanner { Scanner }
import ./streams { Stream }
import ./tally { Place, Sighting }
import ./text_rules {
  Line, is_as_promised, is_closed, is_printed, is_printed_alone, is_printed_early, is_printed_twice,
  is_straight_after, occurs_at, watermark_of,
}

pub type Audit {
  pub readonly scanner: Scanner,
  pub readonly ledger: Ledger,
  pub readonly files_read: Size = 0,
  pub readonly line_number: Size = 0,  // How many lines of the current file have been added.
  pub readonly lines: ProofOnly<List<Line>> = proof_only([]),
}
  claim @scanner.serves(@ledger)
  claim are_in_order(@lines, @files_read, @line_number)
  claim every line in @lines { @ledger.streams.get(line.file) == line.stream }
  claim has_every_watermark(@ledger, @scanner.markers.watermark, @lines)
  claim has_every_sighting(@ledger, @scanner.markers, @lines)

pub fn Audit.new(log: CommitLog, markers: Markers, take file_streams: List<Stream>) -> Audit {
  claim if succeeds {
    identical(result.scanner.markers, markers) and result.ledger.streams == old file_streams
  }

  claim if succeeds {
    result.lines.is_empty() and result.files_read == 0 and result.line_number == 0
  }

  claim if succeeds {
    every key: Key { result.ledger.window_of(key) == log.window_of.get(key) }
  }

  Audit { scanner: Scanner.new(log, markers), ledger: Ledger.new(log, file_streams) }
}

spec fn line_at(file_streams: [Stream], file: Size, number: Size, text: [u8]) -> Line {
  require file < file_streams.size

  Line { file, number, stream: file_streams[file], text }
}

pub fn Audit.add_line(edit self, text: [u8]) {
  require @files_read < @ledger.streams.size
  claim @files_read == old @files_read and @line_number == old @line_number + 1
  claim @lines == old @lines + [line_at(@ledger.streams, @files_read, @line_number, text)]
  claim every key: Key { @ledger.window_of(key) == (old @ledger).window_of(key) }
  claim identical(@scanner, old @scanner) and identical(@ledger.streams, old @ledger.streams)

  @line_number += 1
  @scanner.scan_line(text, Place { file: @files_read, line: @line_number, column: 1 }, edit @ledger)
  spec line = line_at(@ledger.streams, @files_read, @line_number, text)
  @lines = proof_only(@lines + [line])
  proof one_more_line(old @ledger, @ledger, @scanner.markers, old @lines, line)
}

pub fn Audit.end_file(edit self) {
  claim @files_read == old @files_read + 1 and @line_number == 0
  claim @lines == old @lines
    and identical(@ledger, old @ledger)
    and identical(@scanner, old @scanner)

  @files_read += 1
  @line_number = 0
}

// The spec's four groups, in terms of the output's bytes.
pub proof fn group_follows_the_text(audit: Audit, key: Key) {
  claim if audit.ledger.committed.get(key) is some(commit) {
    commit.tally.group()
      == if is_printed_twice(key, audit.lines) {
        :duplicated
      } else if is_printed_early(key, commit.window, audit.scanner.markers.watermark, audit.lines) {
        :early
      } else if is_printed(key, audit.lines) {
        :clean
      } else {
        :missing
      }
  }

  if audit.ledger.committed.get(key) is some(commit) {
    history_follows_the_text(audit, key, commit.window, commit.tally.history)
  }
}

// The harm: a key is called clean on the strength of a later watermark, or another stream's.
pub proof fn clean_key_follows_its_own_watermark(audit: Audit, key: Key) {
  claim if audit.ledger.committed.get(key) is some(commit) and commit.tally.group() is :clean {
    every i, line in audit.lines {
      if any at in 0..line.text.size { keys.is_written_at(key, line.text, at) } {
        any j, earlier in audit.lines {
          j < i
            and audit.ledger.streams[earlier.file] == audit.ledger.streams[line.file]
            and watermark_of(audit.scanner.markers.watermark, earlier.text) == commit.window
        }
      }
    }
  }

  group_follows_the_text(audit, key)
}

// `whole` and `apart` are audits of the same commits and lines, without --partition and with it.
pub proof fn partitions_only_make_clean_keys_early(whole: Audit, apart: Audit, key: Key) {
  require every stream in whole.ledger.streams { stream is :whole_folder }
  require whole.ledger.window_of(key) == apart.ledger.window_of(key),
    identical(whole.scanner.markers, apart.scanner.markers),
    whole.lines.size == apart.lines.size,
    every i, line in whole.lines { line.text == apart.lines[i].text }
  claim whole.ledger.uncommitted.has(key) == apart.ledger.uncommitted.has(key)
  claim if whole.ledger.committed.get(key) is some(before) {
    apart.ledger.committed.get(key) is some(after)
      and (after.tally.group() == before.tally.group()
        or (before.tally.group() is :clean and after.tally.group() is :early))
  }

  group_follows_the_text(whole, key)
  group_follows_the_text(apart, key)
  uncommitted_follows_the_text(whole, key)
  uncommitted_follows_the_text(apart, key)  // Neither depends on the streams.
}

// `plain` and `ignoring` are audits of the same commits and lines, without --ignore-after and with
// it.
pub proof fn ignoring_hides_only_other_ids(plain: Audit, ignoring: Audit, key: Key) {
  require plain.scanner.markers.ignore_after.is_empty()
  require plain.ledger.window_of(key) == ignoring.ledger.window_of(key),
    identical(plain.scanner.markers.watermark, ignoring.scanner.markers.watermark),
    plain.lines == ignoring.lines

  // The harm: the option hides a key that was lost, replayed or written too soon.
  claim if plain.ledger.committed.get(key) is some(before) {
    ignoring.ledger.committed.get(key) is some(after)
      and after.tally.group() == before.tally.group()
  }

  // An uncommitted key is still listed, unless each of its places comes straight after a TEXT.
  claim ignoring.ledger.uncommitted.has(key)
    == (plain.ledger.uncommitted.has(key) and any line in plain.lines {
      any at in 0..line.text.size {
        occurs_at(key, false, plain.scanner.markers, line.text, at)
          and not is_straight_after(ignoring.scanner.markers.ignore_after, line.text, at)
      }
    })

  group_follows_the_text(plain, key)
  group_follows_the_text(ignoring, key)
  uncommitted_follows_the_text(plain, key)
  uncommitted_follows_the_text(ignoring, key)
}

pub proof fn uncommitted_follows_the_text(audit: Audit, key: Key) {
  claim audit.ledger.uncommitted.has(key)
    == (not audit.ledger.committed.has(key)
      and is_printed_alone(key, audit.scanner.markers, audit.lines))

  prove every i, line in audit.lines {
    every at in 0..line.text.size {
      if not audit.ledger.committed.has(key)
          and occurs_at(key, false, audit.scanner.markers, line.text, at) {
        audit.ledger.uncommitted.has(key)
      }
    }
  } by {
    is_seen(audit, key, i, at)
  }

  if audit.ledger.uncommitted.get(key) is some(seen) {
    prove audit.ledger.has_seen(key, seen.history[0])
  }
}

// The audit passes exactly when the pipeline kept its promise.
pub proof fn verdict_follows_the_text(audit: Audit) {
  claim audit.ledger.passes() == every key: Key {
    is_as_promised(key, audit.ledger.window_of(key), audit.scanner.markers, audit.lines)
  }

  prove every key: Key {
    is_as_promised(key, audit.ledger.window_of(key), audit.scanner.markers, audit.lines)
      == (not audit.ledger.uncommitted.has(key)
        and if audit.ledger.committed.get(key) is some(commit) { commit.tally.group() is :clean })
  } by {
    group_follows_the_text(audit, key)
    uncommitted_follows_the_text(audit, key)
  }
}

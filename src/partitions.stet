// Counts each partition's files, and the clean and early keys that are printed in them.
import ./keys { Key }
import ./ledger { Ledger }

pub data Counts { files: Size = 0, clean: Size = 0, early: Size = 0 }

// `partition` is none for the files that don't match, which are counted together.
pub data Row { partition: Text?, counts: Counts }

// The partitions are in the order of their first files, and any files that don't match come last.
// There are no rows without --partition.
pub fn rows(ledger: Ledger) -> List<Row> {
  claim if ledger.streams.has(:whole_folder) {
    result.is_empty()
  } else {
    result.sum(row => row.counts.files) == ledger.streams.size
      and result.sum(row => row.counts.clean) == ledger.keys_in(:clean).size
      and result.sum(row => row.counts.early) == ledger.keys_in(:early).size
  }

  if ledger.streams.has(:whole_folder) { return [] }
  var all = count(ledger).map((partition, counts) => Row { partition, counts })
  all.sort_by(row => row.partition is none)
  all
}

spec fn adds_up(counts: Map<Text?, Counts>, files: Int, clean: Int, early: Int) -> Bool {
  counts.values().sum(each => each.files) == files
    and counts.values().sum(each => each.clean) == clean
    and counts.values().sum(each => each.early) == early
}

fn count(ledger: Ledger) -> Map<Text?, Counts> {
  claim adds_up(
    result,
    ledger.streams.size,
    ledger.keys_in(:clean).size,
    ledger.keys_in(:early).size,
  )

  var counts = Map<Text?, Counts>()
  for done, stream in ledger.streams {
    invariant adds_up(counts, done, 0, 0)

    counts.get_or_insert(stream.partition_name(), Counts {}).files += 1
  }

  for done, key in ledger.keys_in(:clean) {
    invariant adds_up(counts, ledger.streams.size, done, 0)

    counts[partition_of_key(ledger, key)].clean += 1
  }

  for done, key in ledger.keys_in(:early) {
    invariant adds_up(counts, ledger.streams.size, ledger.keys_in(:clean).size, done)

    counts[partition_of_key(ledger, key)].early += 1
  }

  counts
}

fn partition_of_key(ledger: Ledger, key: Key) -> Text? {
  copies = ledger.committed[key].tally.copies else panic("a clean or early key has been seen")
  ledger.streams[copies.first.file].partition_name()
}

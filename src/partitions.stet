// Counts each partition's files, and the clean and early keys that are printed in them.
import ./keys { Key }
import ./ledger { Ledger }

pub data Counts { files: Size = 0, clean: Size = 0, early: Size = 0 }

// `partition` is none for the files that don't match, which are counted together.
pub data Row { partition: Text?, counts: Counts }

// The partitions are in the order of their first files, and any files that don't match come last.
// There are no rows without --partition.
pub fn rows(ledger: Ledger) -> List<Row> {
  if ledger.streams.has(:whole_folder) { return [] }
  all = count(ledger).map((partition, counts) => Row { partition, counts })
  all.filter(row => row.partition is not none) + all.filter(row => row.partition is none)
}

fn count(ledger: Ledger) -> Map<Text?, Counts> {
  var counts = Map<Text?, Counts>()
  for stream in ledger.streams {
    counts.get_or_insert(stream.partition_name(), Counts {}).files += 1
  }

  for key in ledger.keys_in(:clean) { counts[partition_of(ledger, key)].clean += 1 }
  for key in ledger.keys_in(:early) { counts[partition_of(ledger, key)].early += 1 }
  counts
}

fn partition_of(ledger: Ledger, key: Key) -> Text? {
  copies = ledger.committed[key].tally.copies else panic("a clean or early key has been seen")
  ledger.streams[copies.first.file].partition_name()
}

# audit-once

This command checks that a data pipeline wrote each committed event exactly once. It's for the engineer who needs evidence of that after a replay or a failover. You give it the commit log, which lists each event's idempotency key, and the folder of files that the pipeline wrote. It reads those files in one pass, and reports the keys that are duplicated, missing, printed before their window's watermark, or never committed.

## Running an audit
From the top of this project, build the command and audit the example job:

    stet build -o tmp/audit-once
    tmp/audit-once example/commits.txt example/outputs

That prints the following, where a place is `file:line:column`:

    duplicated 7c4e1a90d2b64f35b8a07e6d5c4b3a29 window 10:00, at part-1.txt:3:17 and part-2.txt:2:17
    missing e5093b7ac1f8462d9b3a8c7d6e5f4012 window 10:05
    early b81d06f4937a42c5ae5f1b2c3d4e6f70 window 10:05, at part-1.txt:4:18, before the watermark at part-2.txt:3
    uncommitted 04d7f2c86e1b49a3857c9d0e1f2a3b4c at part-2.txt:4:17
    FAIL: 4 committed (1 clean, 1 duplicated, 1 missing, 1 early), 1 uncommitted, 2 files read

It exits with 0 if all is well, 1 if it found something wrong, and 2 if the audit couldn't be done. Before you rely on a pass, read [How a wrong job can still pass](#how-a-wrong-job-can-still-pass).

To keep a report, save it outside the output folder. Inside, it would be read as part of the job's output, and a report of a failure would stop the next audit.

    tmp/audit-once example/commits.txt example/outputs > tmp/report.txt

## The input
- **The commit log** has a line `KEY WINDOW` for each key. A key is 32 hex digits, in either case, and a window is any one word. If the log is inside the output folder, it isn't read as output.
- **The output files** are free text. They're read as one stream, in order of name, with subfolders and hidden files included. A number in a name goes by its decimal value, so `part-9` comes before `part-10`.
- **A watermark record** is a line `WATERMARK WINDOW`, with nothing else on it, unless `--watermark` gives another form. It closes its window for the rest of its file and for the later files of its stream.
- **A committed key** belongs after its own window's watermark, and a later window's won't do. So it's early if its own never comes, and a pipeline that writes watermarks as trailers has every key called early.
- **An uncommitted key** is any other run of exactly 32 hex digits, unless it's in the window's name in a watermark record. A longer run, such as a SHA-256 digest, isn't one.

The output has to be complete when the audit begins, even if a piped commit log is still arriving. The audit begins by opening the commit log and listing the folder, and its verdict is about those files and no others. If the commit log changes before it ends, or an output file is changed, added, removed or renamed, it stops with exit code 2. It also stops if it comes to read a file whose subfolder has been swapped for another, even if that's swapped back later. A file that comes and goes without being read needn't stop it.

## Speed and memory
The command is meant for thousands of keys. With 10,000 keys, it read 1 GB in 4 seconds.
- Each committed key takes about 3 KB of memory. A million keys took 3 GB, and three million were refused.
- Each uncommitted id takes about 300 bytes, so five million took 1.5 GB.
- A line is held in memory whole, so 1 GB without a line break took 1 GB.

## A parallel job, with its own watermarks
Two options, which work alone or together, say how a job writes its watermarks and names its files:

    tmp/audit-once --watermark '"type":"watermark"*"window":"{name}"' --partition 'part-{name}-' \
      example/commits.txt example/parallel

That finds a key that task 1 wrote too soon, which task 0's watermark would have covered:

    early e5093b7ac1f8462d9b3a8c7d6e5f4012 window 10:05, at hour=2/part-1-1:1:40, before the watermark at hour=2/part-1-1:2
    partition 0: 2 files, 2 clean, 0 early
    partition 1: 2 files, 1 clean, 1 early
    no partition: 1 file, 0 clean, 0 early
    FAIL: 4 committed (3 clean, 0 duplicated, 0 missing, 1 early), 0 uncommitted, 5 files read

**A form** picks a name out of some text. It needs `{name}` exactly once, no `*` after it, and something besides `{name}` and `*`. A bad form, or either option given twice, exits with 2.
- What comes before `{name}` is split at each `*`. Each piece is found at its first place after the piece before, starting from the text's beginning. No later place is tried.
- The name starts there, and ends where what follows `{name}` is first found. If nothing follows, it ends with the text.
- There's no match if something isn't found, or if the name isn't one word. It isn't trimmed, case matters, and there are no escapes.

**`--watermark FORM`** replaces `WATERMARK WINDOW`. A line that matches is a watermark record, and the name is its window, which closes at the end of that line. A committed key anywhere on the line still counts, and an uncommitted one is listed unless it's wholly inside the name, or is ignored as below.

**`--partition FORM`** is matched with each file's path inside the folder, subfolders included, and the name is the file's partition. Use it if parallel tasks each write their own watermarks. Names are compared exactly, so `3` and `03` differ.
- Each partition is a stream of its own, even if other files come between its files, and a watermark closes its window in that stream only. A file that doesn't match is still audited, as a stream by itself.
- Duplicated, missing and uncommitted keys are still judged over the whole folder.
- Each partition gets a line, also on a pass, that counts its files and the clean and early keys printed in them. The files that don't match are counted together, as `no partition`.

## Ids that aren't keys
A trace id or an MD5 digest has 32 hex digits too, so it's listed as uncommitted. To pass over such ids, give the text that comes before them, once for each field:

    tmp/audit-once --ignore-after '"trace":"' --ignore-after -md5: \
      example/commits.txt example/traced

That job passes, though without `--ignore-after` its two trace ids and its digest would be listed:

    PASS: 4 committed (4 clean, 0 duplicated, 0 missing, 0 early), 0 uncommitted, 1 file read

**`--ignore-after TEXT`** leaves a run of exactly 32 hex digits out of the findings and the counts, wherever it comes straight after TEXT on the same line. It works alone or with the other options, and on a watermark's line too, which still closes the same window.
- TEXT is plain text. Case matters, `*` and `{name}` mean nothing special, and it may begin with a dash. Giving the same one twice is fine, and an empty one exits with 2.
- Nothing may come between TEXT and the id, not even a space.
- Only that place is ignored. An id that's also printed elsewhere is listed with those other places alone.
- **A committed key is never ignored,** since that could hide a replay. It counts after TEXT as it does anywhere, so a record that repeats its key as its trace id is still duplicated, and a key that's only there isn't missing.

## Files that are refused
Keys can't be seen in a compressed or binary file. So if any output file is one of these, the audit names it, prints no report and exits with 2. Unpack it, or convert it to text.
- It begins as gzip, zstd, lz4, xz, bzip2, zip, framed Snappy, UTF-16 or UTF-32 does, even if it would unpack to nothing. A split zip file is known by its first piece, such as `part-2.z01`. UTF-16 and UTF-32 are known by a byte-order mark, or by starting with any two ASCII characters but NUL.
- It begins with `PAR1`, `Obj` or `ORC`, as Parquet, Avro and ORC do, and one of its first eight bytes is below 20 hex and isn't a tab, LF or CR. Text that merely begins with those letters is audited.
- Its own name ends in `.snappy`, `.deflate`, `.br` or `.lzo`, in upper or lower case, whatever is in it. A folder's name doesn't count, and a commit log inside the folder is skipped.

A saved report is refused in the same way, since its line `missing KEY` would count as that key's record. Move it out of the folder. A file counts as a report if it has a line that begins `duplicated KEY window `, `missing KEY window `, `early KEY window ` or `uncommitted KEY at `, where KEY is 32 lowercase hex digits. The spaces are exact, the last one included, case matters, and no option changes this. A passing report has no such line, and is audited.

Any other file is searched as bytes, including checksum files and logs that a crash left zeros in.

## How a wrong job can still pass
The audit sees only text, and doesn't know what a record is. These are the known ways that it can pass a job that broke its promise.

**A lost key can pass** if its digits are somewhere else.
- Any mention of a key counts as its record, such as an error message, an indented finding, a field that `--ignore-after` names, or part of a longer run of hex digits.
- An unfinished record counts as written, as in a `_temporary` folder, an `.inprogress` file or a line that's cut short.
- A commit log inside the folder is read as output if the audit is given a pipe or a copy of it. Its own lines then count as the records.
- A pipe whose command failed looks like an empty commit log, which passes if the job wrote no keys either.

**A replay can pass** if its digits can't be seen.
- A format that isn't refused can hide a key. Examples are zlib data in a file named `part-2.zz`, and a `.lz4` file in Hadoop's layout, which has no signature.
- Only a file's start shows its format, so gzip or UTF-16 that's appended to a text file isn't noticed.
- A key isn't found if it's written with dashes, as a UUID is, or is cut across two lines or two files.
- A change during the audit isn't noticed if it keeps the file's inode, its size and both its modification and status-change times. That can happen within a tick of the disk's clock, or through a memory mapping.

**An early key can pass** if its window seems to close too soon.
- Without `--partition`, one task's watermark covers the later files of other tasks too.
- The order of names may not be the order of writing. That's so of names that count in hex (`0000000A` is read before `00000009`), ULIDs, fractions (`t-1.5` before `t-1.25`) and rotated logs (`out.log` before `out.log.1`).
- A watermark that's cut short can close another window, as when `WATERMARK w12` is cut to `WATERMARK w1`.
- A line inside a record of several lines can be taken for a watermark.
- An ordinary record that matches the form of `--watermark` closes a window too. `"window":"{name}"` would match every event in the example, so put in the form something that only a watermark has.
- A form takes the first name that it finds. So `part-{name}-` also matches a folder's name, and puts every file under `counterpart-eu-1` in the partition `eu`. It also joins two jobs' `a/part-0-0` and `b/part-0-0` in one stream, and a form for `--watermark` can pick a nested `"window"` field.
- An unset shell variable after `--ignore-after` makes the next argument its TEXT, which can turn `--partition=FORM` off. So quote the variable.

**An uncommitted key can pass** if it isn't taken for a key.
- It's only seen if no other hex digit touches it, so `id=KEY` will do, but `idKEY` and `id%3DKEY` won't.
- A TEXT of `--ignore-after` needn't be a whole field's name, so `id=` covers `trace_id=` and `event_id=` alike. Choose one that never comes before a record's own key.

## What's proved, and what's tested
Stet's prover checks a proved rule for every input, while a test tries only some. `stet prove --thorough` runs the proofs, and `stet test --thorough --scripts` runs the tests.

These are proved of the lines that the audit reads, with or without the options. Keys that a compressed file hides aren't in those lines. `src/text_rules.stet` has the exact terms.
- Every committed key is in exactly one group: clean, duplicated, missing or early.
- A committed key is duplicated exactly when its digits are at two positions that don't overlap, and missing exactly when they're nowhere.
- A committed key that's printed once is clean if an earlier line of its own stream is a watermark record of its window. Otherwise it's early.
- Any other run of exactly 32 hex digits is an uncommitted key, unless it's inside the window's name in a watermark record, or straight after a TEXT of `--ignore-after`. Nothing else is, so no key is both committed and uncommitted.
- The verdict is a pass exactly when every committed key is printed once, after its watermark, and no key is uncommitted.
- Adding `--partition` can only turn clean keys into early ones.
- Adding `--ignore-after` changes no committed key's group and makes no key uncommitted. An uncommitted key stays so, unless each of its places comes straight after a TEXT.

These are proved of the rest of the command:
- A line of the commit log adds the commit that it spells, and no other. It's refused only if it's malformed or gives a key a second window, and a refusal stops the audit.
- Parsing a key's hex text and printing it back gives the same text in lowercase.
- Which forms are valid, and which name each picks, is exactly as described above. With `--partition`, two files share a stream exactly when the form picks the same name from their paths.
- There's a verdict only if every file that the folder's listing gave, apart from the commit log, was opened, still had the inode, size and modification time that the listing gave, and passed the check of its first bytes and its name, and no read failed.
- The report has one line for each key that's wrong, which begins with its group and the key. Then come the partitions' lines, and a summary with the verdict and the number of keys in each group. No file's or window's name can add a line.
- A failed report's first line is always recognized as a finding, and a line that's recognized as one is never counted as output.
- Without `--partition` there are no partitions' lines. With it, their counts of clean and early keys add up to the summary's, and their counts of files to the number that were read.
- That report is all that a finished audit prints to standard output. The exit code is then 0 for a pass and 1 otherwise, and it's 2 if the audit was refused.

The proofs rely on Stet's own proofs of its libraries. They say nothing of a run that panics or runs out of memory, which has another exit code. That a key's copies are found in order is checked as the program runs.

The rest is only tested:
- The proofs begin at lines, so only tests show that the commit log and the files are split into lines correctly, and that each line is handed on in order and as part of the right file.
- Tests show that subfolders are listed, the commit log is recognized among the files, links are refused, and the files are read in the right order.
- Tests show that a file of a refused kind is recognized by its first bytes, its name or its lines.
- Tests show that a change to the commit log, a file or the folder during the audit is noticed. They make a change before each of the command's file operations, and swap a folder or a link out and back at each pair of them.
- Tests check the rest of a finding's line, which is its window, its places, its count of copies and its partition.
- Tests check which partition's line a file or a key is counted in, and those lines' names and order.
- Tests check the order of the uncommitted findings, and the summary's count of files.
- Tests show that each form is taken as it was typed, and that a bad form, an empty TEXT, or a second `--watermark` or `--partition` is refused.
- Only tests show that valid input gets a verdict at all, and isn't refused as having too many keys.

The tests compare the whole report and the exit code with a plain model's, on generated commit logs and folders, with and without the options. They also fail each disk call in turn, and run the built program on 50,000 keys and on what the real compressors write.

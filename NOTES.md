# Notes

## Rules that must always hold
1. Every committed key lands in exactly one group: clean, duplicated, missing or early. A key that's both duplicated and early is duplicated.
2. A key is duplicated exactly when it occurs at two or more positions that don't overlap.
3. A key is clean only if it's printed, and a watermark record of its window comes before it in its own stream.
4. Parsing a key's hex text and printing it back gives the same text, in lowercase.
5. No key is counted both as committed and as uncommitted.
6. A verdict is about the files that were in the folder when the audit began, and no others. It's a pass only if every one of them was read and nothing was wrong.
7. A folder with a file of a refused kind, as README.md lists them, never gets a verdict, wherever that file is in it. A failed audit's report, saved as a file of its own, is always such a file. No other file is refused for its contents or its name.
8. Adding `--partition` can only turn clean keys into early ones. The partitions' lines add up to the summary's counts of files, clean keys and early keys.
9. An uncommitted key that's listed without `--ignore-after` is listed with it, unless each of its places comes straight after a TEXT.

## Other rules that a user would notice
- Files are read in order of name, and a watermark also covers the later files of its stream. The folder is one stream, unless there's `--partition FORM`. Then each partition is a stream, and so is each file whose path doesn't match. Only early keys are judged by stream.
- Numbers in file names are decimal, and each run of digits goes by its value. So `0000000A` is read before `00000009`, and `t-1.5` before `t-1.25`.
- A commit is a line `KEY WINDOW`, and a watermark record is a line `WATERMARK WINDOW`. With `--watermark FORM`, it's a line that matches the form instead.
- A form or a TEXT is matched with bytes, so neither it nor the rest of a line or a path need be UTF-8. Either may begin with a dash. A bad form, an empty TEXT, or a second `--watermark` or `--partition` stops the audit with exit code 2 before anything is read.
- A form's name is one word if it isn't empty and has no space, tab, LF, CR or form feed. It isn't trimmed, so `closed={name}` doesn't match `closed= w1`. A window's name also has to be UTF-8, as in the commit log, while a partition's needn't be, as a file's needn't.
- A key belongs after its own window's watermark. A later window's watermark doesn't close an earlier window, so where a window's own never comes, its printed keys are early.
- A committed key occurs wherever its 32 digits do, even inside a longer run of hex digits, overlapping another key or straight after a TEXT of `--ignore-after`. It can't span two lines or two files. A line ends at LF or CR LF, and not at a CR alone.
- An uncommitted key is a run of exactly 32 hex digits, and a longer run is never listed. So an MD5 digest is listed, while a SHA-256 digest, a key that touches another hex digit, and a key that's wholly inside the window's name in a watermark record aren't.
- With `--ignore-after TEXT`, a place of an uncommitted key is in no finding and no count if what comes before it on its line ends with a TEXT. The key's other places are listed, and the first of them sets its order. A TEXT that ends in a hex digit or holds an LF ignores nothing, since no whole run can come straight after it on a line.
- A window closes at the end of its first watermark record in a stream, so one of its keys that's anywhere on that line is early. Repeats, and watermarks of windows with no commits, are fine. Window names and the word `WATERMARK` are case-sensitive.
- In the commit log, blank lines and repeats of a commit are ignored. A malformed line, or a key that's committed to two windows, stops the audit with exit code 2.
- An empty commit log is valid, and passes if the output has no keys.
- Hidden files are read too. If the commit log is inside the folder, it's skipped.
- An entry that isn't a regular file or a folder, such as a link, stops the audit with exit code 2. So does a file that can't be read.
- If a folder has several files of a refused kind, only the first in reading order is named. Its path is quoted unless it's one plain word, and is cut short after about 1,000 bytes.
- An output file that's changed, added, removed or renamed during the audit stops it with exit code 2, unless it comes and goes without being read. So does a change to the commit log, unless that's a pipe. A change is seen by the file's inode, size, modification time and status-change time, so a `chmod` or a new hard link counts too.
- The folder is listed before the commit log is read, so the output has to be complete even while a piped commit log is still arriving.
- A file system that changes the inode of an untouched file during the audit, as some FUSE and FAT mounts can, stops it too.
- Findings are listed as duplicated, missing and early, each in the commit log's order, and then uncommitted, in the order found. Each gives the key's first two places and counts the others. Columns count bytes, and a byte-order mark at the start of a file is ignored.
- An early key's line gives the first watermark of its window in its own stream. If there's none, it says so, and with `--partition` adds `in partition NAME` or `in that file`.
- With `--partition`, each partition has a line between the findings and the summary, in the order of their first files, and then the files that don't match have one together. A duplicated key is counted in none. A partition's name is shown as a file's is, with U+FFFD for a control character or a byte that isn't UTF-8.

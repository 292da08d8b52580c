# Notes

## Rules that must always hold
1. Every committed key lands in exactly one group: clean, duplicated, missing or early. A key that's both duplicated and early is duplicated.
2. A key is duplicated exactly when it occurs at two or more positions that don't overlap.
3. A key is clean only if it's printed, and a watermark record of its window comes before it in its own stream.
4. Parsing a key's hex text and printing it back gives the same text, in lowercase.
5. No key is counted both as committed and as uncommitted.
6. A verdict is about the files that were in the folder when the audit began, and no others. It's a pass only if every one of them was read and nothing was wrong.
7. A folder with a file of a refused kind, as README.md lists them, never gets a verdict, wherever that file is in it. A failed audit's report, saved as a file of its own, is always such a file. No other file is refused for its contents or its name.
8. Adding `--partition` can only turn clean keys into early ones. The partitions' lines add up to the summary's counts of files, clean keys and early keys.
9. An uncommitted key that's listed without `--ignore-after` is listed with it, unless each of its places comes straight after a TEXT.

## Other rules that a user would notice
- A line ends at LF or CR LF, and not at a CR alone. A byte-order mark at the start of a file is ignored.
- In the commit log, blank lines and repeats of a commit are ignored. A malformed line, or a key that's committed to two windows, stops the audit with exit code 2.
- A committed key counts even where it overlaps another key.
- A window closes at the end of its first watermark record in a stream, so one of its keys that's anywhere on that line is early. Repeats, and watermarks of windows with no commits, are fine. Window names and the word `WATERMARK` are case-sensitive.
- A form or a TEXT is matched with bytes, so neither it nor the rest of a line or a path need be UTF-8. A form may begin with a dash. A bad command line stops the audit before anything is read.
- A form's name is one word if it isn't empty and has no space, tab, LF, CR or form feed. A window's name also has to be UTF-8, as in the commit log, while a partition's needn't be, as a file's needn't.
- A TEXT that ends in a hex digit or holds an LF ignores nothing, since no whole run can come straight after it on a line.
- An entry that isn't a regular file or a folder, such as a link, stops the audit with exit code 2. So does a file that can't be read.
- If a folder has several files of a refused kind, only the first in reading order is named. Its path is quoted unless it's one plain word, and is cut short after about 1,000 bytes.
- A `chmod` or a new hard link during the audit counts as a change to the file. So does a new inode, which some FUSE and FAT mounts can give a file that nobody has touched. A commit log that's a pipe is never taken to have changed.
- Findings are listed as duplicated, missing and early, each in the commit log's order, and then uncommitted, in the order of their first places that aren't ignored. Each gives the key's first two places and counts the others. Columns count bytes.
- An early key's line gives the first watermark of its window in its own stream. If there's none, it says so, and with `--partition` adds `in partition NAME` or `in that file`.
- The partitions' lines are in the order of their first files, and the line `no partition` comes last. A duplicated key is counted in none. A partition's name is shown as a file's is, with U+FFFD for a control character or a byte that isn't UTF-8.

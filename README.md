# audit-once

Checks that a pipeline wrote each committed event exactly once. It reads a folder of output files in one pass, and reports the idempotency keys that are duplicated, missing, printed before their window's watermark, or never committed.

    stet build -o tmp/audit-once
    tmp/audit-once example/commits.txt example/outputs

That prints the following, where a place is `file:line:column`:

    duplicated 7c4e1a90d2b64f35b8a07e6d5c4b3a29 window 10:00, at part-1.txt:3:17 and part-2.txt:2:17
    missing e5093b7ac1f8462d9b3a8c7d6e5f4012 window 10:05
    early b81d06f4937a42c5ae5f1b2c3d4e6f70 window 10:05, at part-1.txt:4:18, before the watermark at part-2.txt:3
    uncommitted 04d7f2c86e1b49a3857c9d0e1f2a3b4c at part-2.txt:4:17
    FAIL: 4 committed (1 clean, 1 duplicated, 1 missing, 1 early), 1 uncommitted, 2 files read

It exits with 0 if all is well, 1 if it found something wrong, and 2 if the audit couldn't be done.

## The input
- **The commit log** has a line `KEY WINDOW` for each key. A key is 32 hex digits, in either case, and a window is any one word.
- **The output files** are free text. They're read as one stream, in order of name, with subfolders included and `part-9` before `part-10`. Unpack any compressed ones first, since their keys can't be seen.
- **A watermark record** is a line `WATERMARK WINDOW`, with nothing else on it. The window's keys belong after it.

It's meant for thousands of keys, and takes about 3 KB of memory for each. With 10,000 keys, it read 1 GB in 4 seconds. A million keys took 3 GB, and three million were refused.

## What's proved, and what's tested
These are proved of the keys and watermarks that the scan finds:
- Every committed key is in exactly one group: clean, duplicated, missing or early.
- A key is duplicated exactly when two of its positions don't overlap, and missing exactly when it has none. Otherwise it's early exactly when it was found before its window's watermark.
- No key is both committed and uncommitted.
- The verdict is a pass exactly when every committed key is clean and none is uncommitted.

It's also proved that parsing a key's hex text and printing it back gives the same text in lowercase.

The rest is only tested: reading the commit log, choosing and ordering the files, finding the keys and watermarks in them, and turning the result into the report and the exit code. The tests compare the whole command with a plain model on generated outputs, and run it on 50,000 keys. That a key's copies are found in order is checked as the program runs.

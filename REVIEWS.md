# Reviews
Each describes the program as it was then. The four bugs below have since been fixed, a saved report is now refused, and the owner has settled that a committed key counts after `--ignore-after`.

## 2027-01-07, of ac7e6a8

### What was tried
All on the built program.
- About 98,000 generated audits, against a separate model written from README.md and NOTES.md. They mixed all three options, overlapping keys, odd names, CR LF, byte-order marks and long lines. Every report and exit code agreed.
- Files from gzip, zstd, lz4, xz, bzip2, zip and iconv; files cut short; links, pipes and a full disk; the commit log or the tool's own report inside the folder.
- Seven kinds of change to the folder or the commit log during an audit. Each gave exit code 2.
- 100,000 keys, files, partitions or windows, a million uncommitted ids and a line of 500 MB: each under 3 seconds. A million keys took 17 seconds and 3 GB. Nothing panicked.

Each case below starts from this, which rightly passes. `K` is the key, and `L` is any other.

    K=7c4e1a90d2b64f35b8a07e6d5c4b3a29
    echo "$K w1" > log
    mkdir out
    printf 'WATERMARK w1\nid=%s\n' $K > out/part-1

### Bugs, worst first
In all three, a replay is in a file of a refused kind. **The right answer** is exit code 2, no report, and a message that names the file, by rule 7 of NOTES.md and "Files that are refused" in README.md. **The program** exits with 0 and prints:

    PASS: 1 committed (1 clean, 0 duplicated, 0 missing, 0 early), 0 uncommitted, 2 files read

1. **A bzip2 file whose first stream is empty hides a replay.** A job leaves one if it appends a stream for each batch, and its first batch is empty. `bzip2 -t` accepts the file and `bzcat` prints the key. The same steps with gzip, zstd, lz4 or xz are refused.

       bzip2 < /dev/null > out/part-2.bz2
       bzip2 < out/part-1 >> out/part-2.bz2

2. **A zip file that's written with a size limit hides a replay.** This makes one whole archive, which Python's `zipfile` reads. One that's large enough to split, into `part-2.z01` and so on, passes too.

       (cat out/part-1; seq 100) > replay
       zip -s 1m out/part-2.zip replay

3. **UTF-16 or UTF-32 that starts with an ASCII control character hides a replay,** if it has no byte-order mark. NOTES.md says that these are known "by starting with two ASCII characters". A colored log starts with ESC and `[`, and a JSON text sequence with RS and `{`. Both pass, in UTF-16LE, UTF-16BE and UTF-32LE.

       printf '\033[32mid=%s\n' $K | iconv -t UTF-16LE > out/part-2

### For the owner to decide
These follow the written rules, but each gave a PASS and exit code 0 that could hurt a user.

README.md doesn't warn of these:
1. **A report that's saved in the folder turns a lost key into a pass.** Commit `L` to `w1` too, and don't print it. `audit-once log out > out/report-1.txt` rightly fails, with `missing L`. The next audit reads that line as `L`'s record, and passes with 2 clean. Running `audit-once log out >> out/report.txt` twice does the same.
2. **A record that was never finished counts as written.** `K` is clean if its only copy is in `out/z/_temporary/0/part`, in `out/.part-2.inprogress`, or in a last line that's cut off at `{"id":"K`.
3. **A watermark that's cut short can close another window.** If `part-1` ends in `WATERMARK w1`, cut from `WATERMARK w12`, then a `K` in `part-2` that comes before the real watermark of `w1` is clean.
4. **A commit log from a failed pipe is taken as empty.** `zcat nope.gz | audit-once /dev/stdin out` passes if the job wrote no keys either.
5. **Only a file's start shows its kind.** A replay that's appended to `part-1` in UTF-16 or gzip passes.

README.md or NOTES.md names these:

6. **`--ignore-after` doesn't ignore a committed key,** though its ticket says that the place is in no count. If `L` is committed and lost, and another record has `parent=L`, then `--ignore-after parent=` passes, where the ticket gives `missing L`. The other way round, a correct job that writes `id=K trace=K` can never pass. This is the open question in NOTES.md.
7. **A replay in a format outside the list passes:** zlib in `part-2.zz`, `part-2.lzma` from `xz --format=lzma`, or UTF-16 without a byte-order mark that starts with `é`. So does a replay that writes the key with dashes, as a UUID.
8. **An uncommitted key passes** as `idL`, `id%3DL` or JSON's `id\u003dL`, and as `event_id=L` under `--ignore-after id=`.
9. **An early key passes** if the order of names isn't the order of writing, as with `00000009` and `0000000A`, or a rotated `out.log.1` and `out.log`. It also passes under another task's watermark without `--partition`, and after an ordinary record that matches the form of `--watermark`.

### What's called proved
Two slips, made in a scratch copy of `src/main.stet`, left every claim proved: giving the report one more file name than was read, and lowercasing a form before it's parsed. The program has neither slip. But the summary's count of files, and a form's arriving as it was typed, are only tested.

## 2027-01-07, a second review, of 6f724b7
The code is the same as above, and the three bugs above still happen. This review looked where that one didn't.

### What was tried
All on the built program. These held:
- Odd arguments, such as a TEXT of `--help`, `--` or `a,b=`; odd file names and dates; the commit log and the folder reached through links and `..`.
- Nine kinds of error at each open, list, stat, read, close and write of one audit, 693 runs in all. Each gave the right report or exit code 2. No signal gave a false pass.
- Keys, CR LF and byte-order marks across the ends of read buffers, in 1,536 files. A commit log that comes a byte at a time, or stalls for 70 seconds. A slow reader of the report.
- A commit log or a folder that's replaced during the audit, or whose link is pointed elsewhere. Each gave exit code 2.
- 100,000 keys in each of nine patterns, such as counters: under a second. 100 MB of zeros that match a key: 10 seconds. Two million keys passed in 91 seconds, and 2.5 million were refused. Nothing panicked.

Each case below starts from the same `log` and `out` as above.

### Bugs
1. **A subfolder that's swapped out and back during the audit hides a replay.** It takes unlucky timing, as when a partition is published by a rename and then rolled back. Here `s/part-2` holds a replay both when the audit starts and when it ends. The two large files just give time for the renames.

       yes | head -c 300M | tee out/a > out/z
       mkdir out/s new; cp out/part-1 out/s/part-2; : > new/part-2
       reading() { until ls -l /proc/$!/fd | grep -q "out/$1$"; do sleep 0.1; done; }
       audit-once log out &
       reading a; mv out/s old; mv new out/s
       reading z; mv out/s new; mv old out/s
       wait $!

   **The right answer** is exit code 2 and no report, since NOTES.md says that a file that's "changed, added, removed or renamed during the audit stops it". README.md excuses only a change that keeps a file's size and times, and `s/part-2` went from 49 bytes to none and back. **The program** exited with 0 in three runs of three, and printed this, while a second audit calls `K` duplicated:

       PASS: 1 committed (1 clean, 0 duplicated, 0 missing, 0 early), 0 uncommitted, 4 files read

   A file that's added and removed again during the audit doesn't stop it either, though there the verdict was right for the folder as it began and ended.

### For the owner to decide
These follow the written rules. All but the last gave a PASS and exit code 0 that could hurt a user.

README.md doesn't warn of these:
1. **Any mention of a lost key counts as its record.** Commit `L` to `w1` too, and don't write its record. The audit passes if a later file has `ERROR could not write L`. It also passes if `L` is the first half of a SHA-256 digest in the output, or if `L` is the counter `00…01` and some other field is 1, padded to 64 digits.
2. **A commit log that's inside the folder is read as output if it's piped in.** With the log in `out/z-commits` and only the watermark in `part-1`, `sort out/z-commits | audit-once /dev/stdin out` passes a job that wrote no records. If the job did write them, they're all called duplicated.
3. **A replay that's cut across two files passes,** as after `printf 'id=%s\n' $K | split -b 20 - out/part-2.`. NOTES.md has the rule.
4. **README.md's own forms can pick the wrong name, and pass an early key.** `part-{name}-` puts both `counterpart-eu-1/part-0-0` and `counterpart-eu-1/part-1-0` in partition `eu`, and two jobs' `a/part-0-0` and `b/part-0-0` in one stream. The form for `--watermark` closes `w1` on `{"type":"watermark","next":{"window":"w1"},"window":"w0"}`.
5. **A record of several lines can close a window without `--watermark`,** if one of them is `WATERMARK w1`, even indented inside a quoted CSV field.
6. **An empty shell variable can turn `--partition` off.** `--ignore-after $UNSET '--partition=part-{name}-'` takes the second option as its TEXT, so an early key passes under another task's watermark.

README.md names these:

7. **A `.lz4` file in Hadoop's layout isn't refused,** though a reader who sees lz4 in README.md's list would expect it to be. It has two 4-byte lengths and a raw block, with no signature. In one that was made by hand, a replay of 1,000 counter keys passed. With a correct job's 1,000 random keys in one, 983 were called missing.
8. **A replay that's written through a memory mapping during the audit passes,** if its page had been written to before the audit began.

This one gave the right verdict:

9. **Memory isn't only 3 KB for each committed key,** which is all that README.md gives. A 4.2 GB stretch of zeros with no LF took 4.2 GB, and five million uncommitted ids took 1.5 GB. Running out of memory wasn't tried.

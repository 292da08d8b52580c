# Reviews

## 2027-01-07, of ac7e6a8

### What was tried
All on the built program.
- About 98,000 generated audits, against a separate model written from README.md and NOTES.md. They mixed all three options, overlapping keys, odd names, CR LF, byte-order marks and long lines. Every report and exit code agreed.
- Files from gzip, zstd, lz4, xz, bzip2, zip and iconv; files cut short; links, pipes and a full disk; the commit log or the tool's own report inside the folder.
- Seven kinds of change to the folder or the commit log during an audit. Each gave exit code 2.
- 100,000 keys, files, partitions or windows, a million uncommitted ids and a line of 500 MB: each under 3 seconds. A million keys took 17 seconds and 3 GB. Nothing panicked.

Each case below starts from this, which rightly passes. `K` is the key, and `L` is any other.

    K=7c4e1a90d2b64f35b8a07e6d5c4b3a29
    echo "$K w1" > log
    mkdir out
    printf 'WATERMARK w1\nid=%s\n' $K > out/part-1

### Bugs, worst first
In all three, a replay is in a file of a refused kind. **The right answer** is exit code 2, no report, and a message that names the file, by rule 7 of NOTES.md and "Files that are refused" in README.md. **The program** exits with 0 and prints:

    PASS: 1 committed (1 clean, 0 duplicated, 0 missing, 0 early), 0 uncommitted, 2 files read

1. **A bzip2 file whose first stream is empty hides a replay.** A job leaves one if it appends a stream for each batch, and its first batch is empty. `bzip2 -t` accepts the file and `bzcat` prints the key. The same steps with gzip, zstd, lz4 or xz are refused.

       bzip2 < /dev/null > out/part-2.bz2
       bzip2 < out/part-1 >> out/part-2.bz2

2. **A zip file that's written with a size limit hides a replay.** This makes one whole archive, which Python's `zipfile` reads. One that's large enough to split, into `part-2.z01` and so on, passes too.

       (cat out/part-1; seq 100) > replay
       zip -s 1m out/part-2.zip replay

3. **UTF-16 or UTF-32 that starts with an ASCII control character hides a replay,** if it has no byte-order mark. NOTES.md says that these are known "by starting with two ASCII characters". A colored log starts with ESC and `[`, and a JSON text sequence with RS and `{`. Both pass, in UTF-16LE, UTF-16BE and UTF-32LE.

       printf '\033[32mid=%s\n' $K | iconv -t UTF-16LE > out/part-2

### For the owner to decide
These follow the written rules, but each gave a PASS and exit code 0 that could hurt a user.

README.md doesn't warn of these:
1. **A report that's saved in the folder turns a lost key into a pass.** Commit `L` to `w1` too, and don't print it. `audit-once log out > out/report-1.txt` rightly fails, with `missing L`. The next audit reads that line as `L`'s record, and passes with 2 clean. Running `audit-once log out >> out/report.txt` twice does the same.
2. **A record that was never finished counts as written.** `K` is clean if its only copy is in `out/z/_temporary/0/part`, in `out/.part-2.inprogress`, or in a last line that's cut off at `{"id":"K`.
3. **A watermark that's cut short can close another window.** If `part-1` ends in `WATERMARK w1`, cut from `WATERMARK w12`, then a `K` in `part-2` that comes before the real watermark of `w1` is clean.
4. **A commit log from a failed pipe is taken as empty.** `zcat nope.gz | audit-once /dev/stdin out` passes if the job wrote no keys either.
5. **Only a file's start shows its kind.** A replay that's appended to `part-1` in UTF-16 or gzip passes.

README.md or NOTES.md names these:

6. **`--ignore-after` doesn't ignore a committed key,** though its ticket says that the place is in no count. If `L` is committed and lost, and another record has `parent=L`, then `--ignore-after parent=` passes, where the ticket gives `missing L`. The other way round, a correct job that writes `id=K trace=K` can never pass. This is the open question in NOTES.md.
7. **A replay in a format outside the list passes:** zlib in `part-2.zz`, `part-2.lzma` from `xz --format=lzma`, or UTF-16 without a byte-order mark that starts with `é`. So does a replay that writes the key with dashes, as a UUID.
8. **An uncommitted key passes** as `idL`, `id%3DL` or JSON's `id\u003dL`, and as `event_id=L` under `--ignore-after id=`.
9. **An early key passes** if the order of names isn't the order of writing, as with `00000009` and `0000000A`, or a rotated `out.log.1` and `out.log`. It also passes under another task's watermark without `--partition`, and after an ordinary record that matches the form of `--watermark`.

### What's called proved
Two slips, made in a scratch copy of `src/main.stet`, left every claim proved: giving the report one more file name than was read, and lowercasing a form before it's parsed. The program has neither slip. But the summary's count of files, and a form's arriving as it was typed, are only tested.

# Reviews

## 2027-01-07, of b5e44c7
Two bugs were found. Both need a handle from `grants.readable_files`. None was found with `grants.readable`, in the replay, or in the limit on violations.

### What was tried
- 40,000 random traces against a model in Python, with no limit and with limits of 0, 1, 2, 3, 7 and 2^56. They had reused names, updates, ties, numbers near 2^63 and 2^64, backward ticks, cut lines, tabs, CR LF and byte order marks. Every printed line agreed.
- Odd names for files and subfolders, 230 nested folders, ten kinds of symbolic link, a top folder that's a link or a file, and the report written into the folder that's being checked.
- Odd contents: UTF-16, CR alone, zero bytes, terminal escapes, and the same trace twice in one file.
- A trace that's rewritten, replaced, renamed, or swapped for a pipe or an outside link during the check. Nothing hung, no bad trace passed, and nothing outside the folder was replayed.
- Eight kinds of flood, each of about a million violations, with and without a limit (each under 1 s). Files at and just over `max_trace_bytes`, 80,000 files, and 20,000 subfolders.

Denied permissions were only tried on the tests' fake disk, since the review ran as root.

### Bugs
**1. A trace that's named through a link to a folder, or with `./`, is passed over, and the report is clean.**

Input: in the folder `traces`, `good` holds `0 tick`, `latest` is a symbolic link to the subfolder `run-7`, and `run-7/t` holds:

    0 timeout a completions=0 ticks=5
    5 fire a
    6 fire a

The call is `check_folder(grants.readable_files("traces", ["good", "latest/t"], 1 << 30))`.

Right answer: a finding for `latest/t` or `latest`, or a failed call. The file exists and the handle refuses to read it ("access is denied"), so it's unreadable. Rule 6 in NOTES.md says that no trace is passed over in silence, and rule 10 that a clean report means every trace was read. The exception there is only for a name that has no file. A name that is itself a link does get an `:unreadable` finding.

What it did: no findings, and a `trace_count` of 1. The double firing is lost without warning. It's the same for `./run-7/t`, for `run-7//t` and for the file's absolute path. Naming it `run-7/t` gives the double firing.

**2. Subfolders that can't be listed turn a check of one second into one of four minutes.**

Input: 10,000 subfolders, `00000` to `09999`, each with a file `t` that holds `0 tick`. Every tenth can't be listed, as when some runs belong to another user. The handle is from `grants.readable_files`, and names all 10,000 files. Here the listings were made to fail by a top folder whose path has about 4,000 bytes, and 100 more characters in each tenth name.

Right answer: 1,000 `:unreadable` findings and 9,000 traces, in about a second. The same folder takes 0.6 s with `grants.readable`, and 1.0 s with this kind of handle if every subfolder can be listed.

What it did: gave that report after 238 s. With only such subfolders, 500 took 0.8 s, 1,000 took 4.5 s and 2,000 took 12.5 s.

### For the owner to decide
Each of these follows README.md or NOTES.md, and was seen, but could hurt a user.

1. **A limit doesn't stop every flood.** With a limit of 10, a million timeouts that are lost, fire twice or were never armed still give a million findings, 59 to 83 MB when printed. So does a name that's armed on each of a million ticks and never fires. The ticket asks for ten and a count. This is the open question in NOTES.md.
2. **With `grants.readable_files`, a name that has no file is no finding.** `["good", "missing"]` gives a clean report, so a run that died before it made its file passes, though an empty file wouldn't. So does a name that's a subfolder with bad traces in it. And with that handle, an unrelated entry of the top folder that can't be looked up fails the whole call.
3. **A crash that leaves a well-formed last line isn't noticed.** `0 timeout a completions=0 ticks=5` / `1 submit r` is clean, however long the run went on. It can also blame a good timeout: if `6 fire t12` is cut to `6 fire t1`, then `t1` is said to have fired twice and `t12` never.
4. **Zero bytes count as part of a name or a comment.** If a crash zeroes a stretch from inside one submission's name to inside a later line's last word, it all reads as one submission. A trace whose second firing was in that stretch gave no findings.
5. **A stale firing can stand in for a lost one.** `0 timeout a completions=0 ticks=5` / `2 cancel a` / `2 timeout a completions=0 ticks=3` / `5 fire a` is clean, even if it was the canceled timeout that fired.
6. **A file within the size limit can need 17 times its size in memory,** and running out ends the caller's program. 128 MiB of `0 fire a` lines took 2.2 GB with a limit of 10, and so did 128 MiB of blank lines. At that rate, the default limit of 1 GiB allows 17 GB. A typical trace of 1 GiB took 3.5 GB.

## 2027-01-07, of 27a3b4c
A second look, where the review above didn't go. One more bug was found, and it happens with either kind of handle. The two above are still open.

### What was tried
- The package added to a new program by the steps in README.md, which was then built, run and released.
- Real denied permissions, on files, subfolders and the top folder, with both kinds of handle. Each gave the documented answer. Bug 2 above took 88 s with 1,000 locked subfolders among 10,000, against 0.2 s with `grants.readable`.
- 1,500 real deadlines and cancels at random moments, and up to 2,000 checks at once on one handle. Each call gave the whole report or failed.
- Ten system errors, injected at each file call in turn. A bad trace was only passed over when the disk kept saying that it didn't exist, which looks like its removal.
- File names that aren't UTF-8 or differ only in such a byte, hard links, 2,000 nested folders, 160,000 files, 80,000 subfolders, a 200 MB name, and 61 large traces in a row.
- A trace that's still being written, one that's rotated, and a subfolder or the top folder that's swapped during the check.

### Bugs
**1. A bad trace that's rotated during the check is never read, and the report is clean.**

Input: the folder has a good trace `big` that takes a while to replay, here 2 million timeouts (134 MB), and `run`, which holds:

    0 timeout a completions=0 ticks=5
    5 fire a
    6 fire a

Start `tmp/demo FOLDER`. After 0.2 s, while it's busy with `big`, do in that folder what the next test run might do:

    mv run run.1; echo "0 tick" > run

Right answer: the double firing, another finding for `run` or `run.1`, or a failed call. The bad trace was in the folder, unchanged, for the whole check. Rules 6 and 10 in NOTES.md say that no trace is passed over in silence, and that a clean report means every trace was read. NOTES.md lets a file be missed if it's added later or renamed during both listings, and this one is neither. The `mv` alone does give `run: no such file or folder`.

What it did: `0 findings in 2 traces` and exit code 0, five times out of five. A check just before or after reports the double firing. The report was also clean in these cases:
- The bad trace is `current/t`. That subfolder is renamed to `previous`, and a new `current/t` is good.
- The folder that's checked is a link, `latest`, which is moved from `run-7` to `run-8`. `run-7/run` and `run-8/big` are bad, and the other two files are good. So neither folder is clean, and no file in them changes.

### For the owner to decide
Each of these follows README.md or NOTES.md, and was seen, but could hurt a user.

1. **A completion that's recorded twice can hide an early firing.** `0 timeout a completions=2 ticks=9` / `1 submit r` / `2 complete r` / `2 complete r` / `2 fire a` is clean, though only one request completed.
2. **Order within a tick counts for some events and not for others.** `0 timeout a completions=3 ticks=9` / `4 fire a` and then three completions on tick 4 is clean, so with a coarse clock a ring that ignores N can pass. But a periodic timer that records its new arming just above its firing is blamed three times: `0 timeout a completions=0 ticks=5` / `5 timeout a completions=0 ticks=5` / `5 fire a` / `10 fire a` is said to be still waiting, to fire early and to fire twice.
3. **A limit can slow the check,** though the ticket says that it shouldn't. 8 million names that fire with no arming took 2.9 s with a limit of 10, and 1.9 s with none.
4. **No setting bounds the memory for a whole folder.** Twenty traces, each of a million names that fire with no arming (about 20 MB), took 2.4 GB with a limit of 10. One took 0.2 GB. Running out ends the caller's program.
5. **Some ordinary folders can never pass.** A link such as `latest` to a subfolder gives `latest: it's a folder`, though all of its traces were checked. A `.gitignore` that holds `*.tmp` is a rejected trace.

# ringreplay
This Stet package checks the timeouts of an asynchronous I/O layer, such as one built on io_uring. You record a trace of each test run, and give the package a read-only handle on the folder of traces. It replays each one, and checks that every timeout fired after N completions or T ticks, whichever came first, and exactly once. It reports each violation with its file and line.

## A first example
Run these commands in a shell, starting in this folder. First make a new program in a temporary folder, add the package to it, and let the package read files:

```sh
package=$PWD
cd "$(mktemp -d)"
stet new . tool empty --name checker
stet add "$package" local/ringreplay
echo "  may use files.read" >> package.stet
```

Next, write a trace. Each line begins with its tick. Here the timeout `flush` should fire after one completion or ten ticks. The completion comes on tick 3, but `flush` doesn't fire until tick 10.

```sh
mkdir traces
cat > traces/run.trace <<'END'
0 timeout flush completions=1 ticks=10
1 submit read-1
3 complete read-1
10 fire flush
END
```

Then write the program, which checks the folder and prints what it finds:

```sh
cat > src/main.stet <<'END'
import grants
import local/ringreplay

fn main() -> u8 {
  report = ringreplay.check_folder(grants.readable("traces"))
  for finding in report.findings { Console.print("{finding}") }
  if report.findings.is_empty() { 0 } else { 1 }
}
END
```

Last, add `may read traces` to the program's limits, which `stet needs --fix` does for you, and run it:

```sh
stet needs --fix
stet run
```

The program prints this, and exits with 1:

```text
run.trace:4: timeout flush fired on tick 10, but was due on tick 3
```

If you change the trace's last line to `3 fire flush`, it prints nothing and exits with 0.

The package also comes with a demo, which checks any folder that you name. To try it on the sample traces, go back to the package's folder:

    $ stet build demo/main.stet -o tmp/demo
    $ tmp/demo demo/traces
    buggy.trace:3: timeout idle never fired, but was due on tick 15
    buggy.trace:6: timeout batch fired on tick 10, but was due on tick 3
    buggy.trace:7: timeout batch fired on tick 11, but had already fired at line 6
    clock-skew.trace:3: trace rejected: ticks go backwards, from 7 to 6
    server.trace:6: timeout slot-1 never fired, but was due on tick 28
    server.trace:7: timeout slot-1 was still waiting when its name was armed again at line 8
    6 findings in 4 traces

## Writing a trace
A trace has one event on each line, which begins with its tick. Blank lines, and lines that begin with `#`, are skipped. A line with a zero byte, or one that isn't UTF-8, is malformed, even if it's a comment.

| Line | Event |
|-|-|
| `0 timeout batch completions=2 ticks=10` | Arms `batch` to fire after N = 2 completions or T = 10 ticks. With `completions=0`, only the ticks count. |
| `1 submit read-1` | A submission. |
| `3 complete read-1` | A completion, which counts for every timeout that's armed above it. |
| `3 update batch completions=2 ticks=10` | Gives `batch` a new N and T, both counted from this line (below). |
| `4 fire batch` | The timeout fired. |
| `5 cancel batch` | The timeout was canceled. |
| `20 tick` | Time passed. End a trace with one, to say how long the run went on. |

Numbers are unsigned and have up to 64 bits. Ticks may repeat or jump, but not go backwards. A name is any word.

### Using a name again
A name may be armed any number of times, and each arming is a timeout of its own. A firing, a cancel or an update belongs to the latest arming of its name above it. Completions still count for a timeout once its name has passed on.

    0 timeout slot-1 completions=0 ticks=5
    5 fire slot-1
    6 timeout slot-1 completions=0 ticks=5
    8 cancel slot-1

If a name is armed again before its timeout has fired or been canceled in time, the old timeout gets one violation, and the replay goes on.

A trace can't show that a firing really came from an earlier holder of the name, and the replay doesn't guess. So **a stale firing on the new timeout's due tick passes if the new one never fires.**

### Updating a timeout
An update takes effect if its timeout hasn't fired or been canceled in time, and it's itself in time, by the same test as a cancel (see Faults). The timeout then has the new N and T: only the completions below the update count, and T runs from its tick. The deadline may move either way, any number of times, and the timeout still fires once. This one is due on tick 14:

    0 timeout idle completions=0 ticks=10
    4 update idle completions=0 ticks=10
    14 fire idle

Any other update, or one whose name hasn't been armed above it, does nothing and is no finding, since a real ring just refuses it. It still shows that time has passed. An update isn't a completion.

## Reading the report
`check_folder` returns a report with a `trace_count` and a list of `findings`, which are sorted by file and then by line. All is well exactly when `findings` is empty. Each finding has a `file` and a `problem`, and prints as one line.

| Problem | Meaning |
|-|-|
| `:violation(v)` | A timeout misbehaved. `v` has the `line`, the `tick`, the `timeout`'s name and a `fault`, from the next table. |
| `:not_listed(count)` | The trace has this many more violations, which your `max_violations` left out. |
| `:rejected(bad)` | The trace was only replayed down to its first bad line. `bad` has that `line`, and a `flaw`: `:malformed` or `:ticks_go_backwards(from, to)`. |
| `:no_events` | The trace has no event and no bad line, as when its run crashed before it wrote anything. One `tick` line is an event. |
| `:unreadable(error)` | The trace couldn't be read, or is too large. Or `file` is a subfolder that couldn't be listed or an entry that couldn't be looked up, and then it isn't in `trace_count`. |
| `:changed` | The trace was replaced or written to during the check. |

### Faults
A timeout's deadline is set by its last update that took effect, or else by its arming. It's *due* on the earlier of the tick of the Nth completion after that event, and that event's tick plus T. A cancel or an update is *in time* if it comes before both T ticks and N completions. A line gets the first of these faults that fits:

| Fault | Reported at | Meaning |
|-|-|-|
| `:never_armed` | the firing | No line above it armed that name. |
| `:fired_again(first_line)` | the firing | It had already fired. |
| `:fired_after_cancel(cancel_line)` | the firing | It had been canceled in time. |
| `:fired_early(due)`, `:fired_late(due)` | the firing | It fired on some other tick than the one on which it was due. |
| `:still_waiting(rearm_line)` | the line that set its deadline | It hadn't fired or been canceled in time when its name was armed again, and that was on or before the tick on which it was due. |
| `:never_fired(due)` | the line that set its deadline | The trace reached the tick on which it was due, and it never fired and wasn't canceled in time. |

NOTES.md says how ties are settled.

### A trace with a bad line
A rejected trace first gets the violations that the lines above its first bad line give as a trace of their own. Nothing on or below that line counts. The rest of the last good event's tick may have been lost, so two faults are left out: a `:never_fired` that was due on that very tick, and a `:fired_early` on that very tick. A `:still_waiting` never is.

## Checking a folder
Every file in the folder and below it is replayed as a trace of its own. There are two exceptions, which give no finding and aren't in `trace_count`:
- a regular file of zero bytes whose own name begins with a dot, such as `.gitkeep`
- a link that leads to a folder and stays inside the checked folder all the way, such as `latest`. That folder's traces are checked once, under their own paths.

### When the call fails
- It fails with `NoTraces` if there's no trace and nothing to report, since that's most likely the wrong folder.
- It fails at once with `NotWholeFolder` if the handle allows only certain names, as one from `grants.readable_files` or `restrict_to` does. Such a handle could leave a trace out without a word, so the message says that a handle on a whole folder is needed.
- It fails with an `io.Error` if the top folder can't be listed. The error's `reason` says why, and it prints as `"the folder of traces": no such file or folder`.
- It also fails with an `io.Error` if your task is canceled or runs out of time before the last trace has been read. You never get part of a report.

### Large traces
One trace is held in memory at a time. One of 8 million lines (250 MB) took about 2 seconds and 1 GB. So that a stray core dump can't use up your memory, a file of over 1 GiB is reported as unreadable. To change that limit, write `check_folder(folder, max_trace_bytes: 4 << 30)`. A file within the limit can still be too much for a small machine (see Limits).

### Limiting the violations that are listed
One bad run can have a million violations. To list just the first few of each trace and count the rest, write `check_folder(folder, max_violations: 10)`. The limit may be 0, and by default there's none. The demo takes it as a second argument:

    $ tmp/demo demo/traces 0
    buggy.trace:3: timeout idle never fired, but was due on tick 15
    buggy.trace:7: timeout batch fired on tick 11, but had already fired at line 6
    buggy.trace: 1 violation not listed
    clock-skew.trace:3: trace rejected: ticks go backwards, from 7 to 6
    server.trace:6: timeout slot-1 never fired, but was due on tick 28
    server.trace: 1 violation not listed
    6 findings in 4 traces

As that shows, **some violations are listed even past the limit,** since they must always be reported, even if that's slower:
- a timeout's second firing, but not its later ones
- a timeout that never fired or was still waiting, if the trace reached the tick on which it was due
- the first firing of each name that hasn't been armed

So a run that loses a million timeouts, or fires each of them twice, still gives a million findings.

The count comes after the trace's listed violations and before any rejection, and only if something was left out. Each trace has the whole limit to itself, and is replayed as far as it is with none. A rejection, a trace with no events, a trace that changed and anything unreadable are always reported, and use none of it. The two faults that are left out above a bad line aren't counted.

A limit saves time when it leaves much out, and otherwise changes it by a few percent. The exception that was measured is a million different names that fire with no arming, which took about a third longer with a limit than without. With 8 million such names, it took about half as long again.

### Traces that change during the check
A trace must be the same file, unchanged, from when the check first sees it until it has been read. If it's rotated, overwritten or appended to, or a folder or link above it is swapped, you get the findings for what was read, and then `run: trace changed during the check`. One that has gone, or can't be read, is just reported as unreadable.

The check compares the file's identity, size and time of last change, as they were listed and just after the read. So **these changes can't be noticed:**
- One that keeps the size and the time. That's so of a write of the same size within a tick of the disk's clock (a few milliseconds, or 2 seconds on FAT), one that puts the time back, as `cp -p` can, and a write through a memory mapping. A new file may also be given a removed one's identity.
- One that's undone in time, as when a trace is moved away for another, which is read, and is then moved back.
- One that the disk doesn't show yet, as when a network mount caches what it knows of a file.
- Any change to a trace after it has been read, and a trace that's added after the listing.
- For a link to a file, a change to that file, or to another link on the way to it. The file is still checked under its own name, and a change before it's read there is reported there. A link that led to nothing or to an empty file is said to have changed if it then has something to read.

This also relies on the disk to give an untouched file the same identity and time whenever it's asked, which a few network and FUSE mounts don't.

## Limits
- **A crash that leaves a well-formed last line isn't noticed.** The trace is taken to end there. If `6 fire t12` is cut to `6 fire t1`, it counts as a firing of `t1`.
- **A completion that's recorded twice counts twice,** so it can hide an early firing.
- **A firing must be recorded above its name's next arming,** even on the same tick. Below it, it belongs to the new timeout, so good timeouts get blamed.
- **A trace can need 17 times its size in memory, and all findings are held until the end.** No setting bounds the memory for a whole folder, and running out ends your program.

## What's proved
The promises below are proved for every input, from a folder's entries and each file's bytes to the report that you get. The proofs take Stet's own library as given, including how it lists a folder and splits text into lines and words. They're about what a trace records, so a stale firing can still pass for a good one. If you give `max_violations`, a violation that they call reported may only be counted.

**A clean report means that the timeouts behaved.** If there are no findings, every trace that was found was read whole, had an event and was replayed to its end. Each timeout in it fired exactly once, on its due tick, or was canceled in time and never fired, or is the last of its name and isn't yet due.

**A timeout that misbehaved is reported.** In a trace that isn't rejected, you get exactly the faults in the table above. Each comes once, under its own file, with the right line, tick, name and due tick. An update that comes too late never excuses a late or missing firing.

**A timeout that behaved isn't blamed.** In such a trace, one is never reported if it fires just once, on its due tick, with no cancel in time above that. Nor is one that hasn't fired, still has its name and isn't yet due. One that's canceled in time is never reported for failing to fire.

**A trace is read as it was written.** Each line that isn't blank or a comment is read as the event that it spells, and the events keep their order. A trace is rejected exactly when a line is malformed or its tick goes backwards, and then at the first such line, with the right flaw. A zero byte anywhere gets it rejected.

**A bad line doesn't hide what's above it.** There you're still told of a timeout that fired twice, a name that fired more often than it was armed, and a timeout that was still waiting when its name was armed again. You're also told of one that was due before the last good tick, never fired and wasn't canceled in time.

**No timeout is blamed for lines that were lost.** One that's reported above a bad line would still be, however the run went on from the last good tick. That doesn't cover an event that's recorded out of order. If `6 tick` is followed by `5 fire a`, the firing is the bad line, so `a` may be said never to have fired.

**A limit on violations only shortens the list.** Those that are listed are unchanged and in order, and the rest are counted exactly, so a limit never makes a trace pass. If you'd be told with no limit that a timeout fired twice, that one never fired although its deadline was reached, or that a name fired more often than it was armed, you still are.

**Nothing that's listed is passed over.** Every subfolder that's seen is searched, unless it has gone or is reported as unreadable. An entry that can't be looked up is reported too. Every other entry, except an empty hidden file or a link that the handle follows to a folder, is read once under your `max_trace_bytes`, and is replayed or reported as unreadable. The call only fails if the handle is refused, there's no trace and nothing to report, the search as a whole fails, or the reading is interrupted.

**A trace only passes if it looked unchanged.** After its read, it had the identity, size and time that every listing of it saw. It's only said to have changed if two of those looks differed, or it's a link that had no bytes behind it and then had some.

**A printed finding is always one line.** It begins with its file's name, and has no ASCII control character.

**The package only reads files.** Also, no index or sum in its own code can go out of range, though it can still run out of memory.

The promises about timeouts are stated exactly in laws.stet and replay.stet, and the others as claims on the functions that keep them.

## What's only tested
- A trace that's renamed during the listing is still found, and a path is put together rightly from its names.
- A handle on certain names is told from one on a whole folder. Stet has no call for that, so the check goes by how the handle refuses a name of 5,000 zero bytes. One that's made to allow that very name isn't refused.
- A trace that's rotated, overwritten or appended to does look different, and an untouched one doesn't.
- A locked subfolder is reported under its own path, and doesn't fail the listing as a whole.
- Links, pipes and failing disks give the findings that they should. Stet's `grants` keeps reads inside the folder, by a check at run time.
- A deadline that passes during a read or a listing fails the call, and isn't blamed on a trace or a subfolder.
- A failure's message is right, and so are a printed finding's wording, numbers and timeout name.
- The check handles a trace of a million lines, a million armings or updates of one name, a million violations under a limit, a folder with 100,000 findings, and a file that's too large for memory. Speed and memory were only measured by hand.

The tests also compare the replay with an independent model, on generated traces with and without a bad line, and with every limit.

To check all of this yourself, run `stet prove --thorough` and then `stet test --thorough --scripts` in this folder.

# ringreplay
A Stet package that replays recorded ring traces, and checks that each timeout fired after N completions or T ticks, whichever came first, and exactly once. You give it a read-only handle on a folder, and it reports each violation with its file and line.

## Using it
Add it with `stet add PATH/TO/THIS/FOLDER local/ringreplay`. In your package.stet, put `may use files.read` below the package's entry, and `may read traces` in your program's limits.

```stet
import grants
import local/ringreplay

fn main() -> u8 {
  report = ringreplay.check_folder(grants.readable("traces"))
  for finding in report.findings { Console.print("{finding}") }
  if report.findings.is_empty() { 0 } else { 1 }
}
```

**The handle has to be on a whole folder.** One that allows only certain names, as from `grants.readable_files` or `restrict_to`, could leave a trace out without a word. So the call fails at once with `NotWholeFolder`, whose message says that a handle on a whole folder is needed.

Every file in the folder and below it is replayed as a trace of its own. There are two exceptions, which give no finding and aren't in `trace_count`:
- a regular file of zero bytes whose own name begins with a dot, such as `.gitkeep`
- a link that leads to a folder and stays inside the checked folder all the way, such as `latest`. That folder's traces are checked once, under their own paths.

All is well exactly when `findings` is empty. The call fails if there's no trace and nothing to report, if the top folder can't be listed, or if a cancel or your deadline interrupts the reading. If the top folder can't be listed, the failure is an `io.Error` whose `reason` says why, and it prints as `"the folder of traces": no such file or folder`.

Each finding has a `file` and a `problem`:

| Problem | Meaning |
|-|-|
| `:violation(v)` | A timeout misbehaved. `v` has the `line`, the `tick`, the `timeout`'s name and a `fault` (below). |
| `:not_listed(count)` | The trace has this many more violations, which your `max_violations` left out (below). |
| `:rejected(bad)` | The trace was only replayed down to its first bad line (below). `bad` has that `line`, and a `flaw`: `:malformed` or `:ticks_go_backwards(from, to)`. |
| `:no_events` | The trace has no event and no bad line, as when its run crashed before it wrote anything. One `tick` line is an event. |
| `:unreadable(error)` | The file couldn't be read, or is too large (below). Or `file` is a subfolder that couldn't be listed, which isn't in `trace_count`. |
| `:changed` | The trace was replaced or written to during the check (below). |

To try it, build the demo and run it on the sample traces:

    $ stet build demo/main.stet -o tmp/demo
    $ tmp/demo demo/traces
    buggy.trace:3: timeout idle never fired, but was due on tick 15
    buggy.trace:6: timeout batch fired on tick 10, but was due on tick 3
    buggy.trace:7: timeout batch fired on tick 11, but had already fired at line 6
    clock-skew.trace:3: trace rejected: ticks go backwards, from 7 to 6
    server.trace:6: timeout slot-1 never fired, but was due on tick 28
    server.trace:7: timeout slot-1 was still waiting when its name was armed again at line 8
    6 findings in 4 traces

One trace is held in memory at a time. One of 8 million lines (250 MB) took about 2 seconds and 1 GB. So that a stray core dump can't use up your memory, a file of over 1 GiB is reported as unreadable. To change that limit, write `check_folder(folder, max_trace_bytes: 4 << 30)`. A file within the limit can still be too much for a small machine (see Limits).

### Traces that change during the check
A trace must be the same file, unchanged, from when the check first sees it until it has been read. If it's rotated, overwritten or appended to, or a folder or link above it is swapped, you get the findings for what was read, and then `run: trace changed during the check`. One that has gone, or can't be read, is just reported as unreadable.

The check compares the file's identity, size and time of last change, as they were listed and just after the read. So **these changes can't be noticed:**
- One that keeps the size and the time. That's so of a write of the same size within a tick of the disk's clock (a few milliseconds, or 2 seconds on FAT), one that puts the time back, as `cp -p` can, and a write through a memory mapping. A new file may also be given a removed one's identity.
- One that's undone in time, as when a trace is moved away for another, which is read, and is then moved back.
- One that the disk doesn't show yet, as when a network mount caches what it knows of a file.
- Any change to a trace after it has been read, and a trace that's added after the listing.
- For a link to a file, a change to that file, or to another link on the way to it. The file is still checked under its own name, and a change before it's read there is reported there. A link that led to nothing or to an empty file is said to have changed if it then has something to read.

This also relies on the disk to give an untouched file the same identity and time whenever it's asked, which a few network and FUSE mounts don't.

### Limiting the violations that are listed
One bad run can have a million violations. To list just the first few of each trace and count the rest, write `check_folder(folder, max_violations: 10)`. The limit may be 0, and by default there's none. The demo takes it as a second argument:

    $ tmp/demo demo/traces 0
    buggy.trace:3: timeout idle never fired, but was due on tick 15
    buggy.trace:7: timeout batch fired on tick 11, but had already fired at line 6
    buggy.trace: 1 violation not listed
    clock-skew.trace:3: trace rejected: ticks go backwards, from 7 to 6
    server.trace:6: timeout slot-1 never fired, but was due on tick 28
    server.trace: 1 violation not listed
    6 findings in 4 traces

As that shows, **some violations are listed even past the limit,** since they must always be reported, even if that's slower:
- a timeout's second firing, but not its later ones
- a timeout that never fired or was still waiting, if the trace reached the tick on which it was due
- the first firing of each name that hasn't been armed

So a run that loses a million timeouts, or fires each of them twice, still gives a million findings.

The count comes after the trace's listed violations and before any rejection, and only if something was left out. Each trace has the whole limit to itself, and is replayed as far as it is with none. A rejection, a trace with no events, a trace that changed and anything unreadable are always reported, and use none of it. The two faults that are left out above a bad line (below) aren't counted.

A limit saves time when it leaves much out, and otherwise changes it by a few percent. The exception that was measured is a million different names that fire with no arming, which took about a third longer with a limit than without.

## Traces
A trace has one event on each line, which begins with its tick. Blank lines, and lines that begin with `#`, are skipped. A line with a zero byte, or one that isn't UTF-8, is malformed, even if it's a comment.

| Line | Event |
|-|-|
| `0 timeout batch completions=2 ticks=10` | Arms `batch` to fire after N = 2 completions or T = 10 ticks. With `completions=0`, only the ticks count. |
| `1 submit read-1` | A submission. |
| `3 complete read-1` | A completion, which counts for every timeout that's armed above it. |
| `3 update batch completions=2 ticks=10` | Gives `batch` a new N and T, both counted from this line (below). |
| `4 fire batch` | The timeout fired. |
| `5 cancel batch` | The timeout was canceled. |
| `20 tick` | Time passed. End a trace with one, to say how long the run went on. |

Numbers are unsigned and have up to 64 bits. Ticks may repeat or jump, but not go backwards. A name is any word.

### Using a name again
A name may be armed any number of times, and each arming is a timeout of its own. A firing, a cancel or an update belongs to the latest arming of its name above it. Completions still count for a timeout once its name has passed on.

    0 timeout slot-1 completions=0 ticks=5
    5 fire slot-1
    6 timeout slot-1 completions=0 ticks=5
    8 cancel slot-1

If a name is armed again before its timeout has fired or been canceled in time, the old timeout gets one violation, and the replay goes on.

A trace can't show that a firing really came from an earlier holder of the name, and the replay doesn't guess. So **a stale firing on the new timeout's due tick passes if the new one never fires.**

### Updating a timeout
An update takes effect if its timeout hasn't fired or been canceled in time, and it's itself in time, by the same test as a cancel (below). The timeout then has the new N and T: only the completions below the update count, and T runs from its tick. The deadline may move either way, any number of times, and the timeout still fires once. This one is due on tick 14:

    0 timeout idle completions=0 ticks=10
    4 update idle completions=0 ticks=10
    14 fire idle

Any other update, or one whose name hasn't been armed above it, does nothing and is no finding, since a real ring just refuses it. It still shows that time has passed. An update isn't a completion.

## Faults
A timeout's deadline is set by its last update that took effect, or else by its arming. It's *due* on the earlier of the tick of the Nth completion after that event, and that event's tick plus T. A cancel or an update is *in time* if it comes before both T ticks and N completions. A line gets the first of these faults that fits:

| Fault | Reported at | Meaning |
|-|-|-|
| `:never_armed` | the firing | No line above it armed that name. |
| `:fired_again(first_line)` | the firing | It had already fired. |
| `:fired_after_cancel(cancel_line)` | the firing | It had been canceled in time. |
| `:fired_early(due)`, `:fired_late(due)` | the firing | It fired on some other tick than the one on which it was due. |
| `:still_waiting(rearm_line)` | the line that set its deadline | It hadn't fired or been canceled in time when its name was armed again, and that was on or before the tick on which it was due. |
| `:never_fired(due)` | the line that set its deadline | The trace reached the tick on which it was due, and it never fired and wasn't canceled in time. |

NOTES.md says how ties are settled.

A rejected trace first gets the violations that the lines above its first bad line give as a trace of their own. Nothing on or below that line counts. The rest of the last good event's tick may have been lost, so two faults are left out: a `:never_fired` that was due on that very tick, and a `:fired_early` on that very tick. A `:still_waiting` never is.

## Limits
- **A crash that leaves a well-formed last line isn't noticed.** The trace is taken to end there. If `6 fire t12` is cut to `6 fire t1`, it counts as a firing of `t1`.
- **A completion that's recorded twice counts twice,** so it can hide an early firing.
- **A firing must be recorded above its name's next arming,** even on the same tick. Below it, it belongs to the new timeout, so good timeouts get blamed.
- **A trace can need 17 times its size in memory, and all findings are held until the end.** No setting bounds the memory for a whole folder, and running out ends your program.

## What's proved
The proofs run from each folder's entries and each file's bytes to the report that you get. They take Stet's own library as given, including how it lists a folder and splits text into lines and words. They're about what a trace records: each firing counts as that of the latest arming of its name, so a stale one can pass for a good one (above).

**Finding the traces** (listing.stet). Every subfolder that's seen is searched, whatever its name or depth, unless it has gone or is reported as unreadable. An entry that can't be looked up is reported too. Every other entry is a trace, except an empty hidden file, or a link that the handle follows to a folder.

**The report** (ringreplay.stet).
- Every trace that's found is read once, whole, with your `max_trace_bytes` as the limit. The listings also try each link, to see where it leads.
- The report has exactly each trace's problems, under its name: its violations and any rejection, or that it has no events, and then any change, or else why it couldn't be read. One that would pass, but can't be looked up after its read, is unreadable too. The report also has one finding for each subfolder that couldn't be listed. They're sorted by path.
- The call fails only if the handle is refused, there's no trace and nothing to report, the search as a whole fails, or a read is interrupted.
- If there are no findings, every trace that was found was read, had an event and was replayed to its end, and no subfolder that's still there failed to be listed. After its read, each one also had the identity, size and time that every listing of it had seen.
- A trace is only said to have changed if two of those looks at it differed, or it's a link that had no bytes behind it and then had some.

**A line** (event.stet, against the definitions in syntax.stet). One that has a zero byte or isn't UTF-8 is malformed. Otherwise it's skipped exactly when it's blank or a comment. Any other line is read as the event that it spells, with its numbers and its timeout's name in full, and is malformed exactly when it spells none.

**A trace** (recording.stet). It's rejected exactly when a line is malformed or has a tick that goes backwards, and then at the first such line. The rejection has the right flaw: `from` is the tick of the event above, and `to` is the line's own. Every event above that line, or in the whole trace if there's none, is kept in the order of its line. A trace with a zero byte anywhere is always rejected.

**The replay** (replay.stet, against the definitions in rules.stet). It finds exactly the faults in the table above, each once, in the order of their lines, and with the right line, tick, name and due tick. Above a bad line, it leaves out just the two that are named there.

**Laws of the replay** (laws.stet). These are stated without rules.stet, as a check on it. Each arming counts as a timeout, and has exactly one deadline, however it's updated. If you give `max_violations`, what they call reported may only be counted (below).

In a trace that isn't rejected:
- If there's no violation, every arming fired exactly once, on its due tick, or was canceled in time and never fired, or is the last of its name and isn't yet due when the trace ends.
- A timeout is always reported if it fires twice, early, late, with no arming above or after a cancel in time, or if it never fires although its deadline was reached with no cancel in time.
- An update that comes too late never excuses a late or missing firing.
- A timeout is never reported if it fires just once, on its due tick, with no cancel in time above that, or if it hasn't fired, still has its name and isn't yet due when the trace ends.
- One that's canceled in time is never reported for failing to fire.

In that kind of trace, and also in the lines above a bad one:
- A name is always reported if it fires more often than it's armed, however often it's updated.
- A timeout is always reported if its name is armed again before it has fired or been canceled in time.

In the lines above a bad one:
- A timeout is always reported if it fires twice, or if it was due before the last good tick, never fired and wasn't canceled in time.
- One that's reported would still be, however the run went on from the last good tick. An event that's recorded out of order isn't covered: in `6 tick` / `5 fire a`, the firing is the bad line, so `a` may be said never to have fired.

**The limit on violations** (excerpt.stet, ringreplay.stet and laws.stet). A trace lists exactly its first `max_violations` violations and the three kinds that are always listed, and then any count, and then any rejection.
- A trace has no findings with a limit exactly when it has none without one.
- The violations that are listed and the count, which is never 0, add up to those that it has with no limit.
- Each one that's listed is one of those, unchanged, and they're in the order of their lines.
- Whatever the limit, you're still told of a timeout that fired twice, one that never fired although its deadline was reached, and a name that fired more often than it was armed, if you would be with no limit.

**The rest.** A printed finding begins with its file's name, and has no ASCII control character, so it's always one line. No index or sum in the package's own code can go out of range, and the compiler checks that the package can only read files.

## What's only tested
- That a trace which is renamed during the listing is still found, and that a path is put together rightly from its names.
- That a handle on certain names is told from one on a whole folder. Stet has no call for that, so it goes by how the handle refuses a name of 5,000 zero bytes. One that's made to allow that very name isn't refused.
- What a failure of the call says.
- That a trace which is rotated, overwritten or appended to does look different, and that an untouched one doesn't.
- That a locked subfolder is reported under its own path and doesn't fail the listing as a whole, and what happens to links, pipes and failing disks. Stet's `grants` keeps reads inside the folder, by a check at run time.
- That a deadline which passes during a read or a listing fails the call, and isn't blamed on a trace or a subfolder.
- The rest of a printed finding: its wording, its numbers and the timeout's name.
- That a trace of a million lines, a million armings or updates of one name, a million violations under a limit, a folder with 100,000 findings, and a file that's too large for memory are handled. Speed and memory were only measured by hand.

The replay is also compared with an independent model, on generated traces with and without a bad line, and with every limit.

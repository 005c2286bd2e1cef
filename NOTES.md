# Notes

## Open questions about the spec
There are none.

## Rules that must always hold
Each arming is a timeout of its own, and a firing, a cancel or an update belongs to the latest arming of its name above it. Rules 1 to 4 are about a trace that can be read and isn't rejected, except where they mention a bad line.

1. A timeout is due on the earlier of two ticks: that of the Nth completion after its arming, and its arming tick plus T. Once an update has taken effect, N and T are those of the last one that did, and count from it. An update that comes too late never excuses a late or missing firing. If a timeout fires on any other tick, I'm told, with the file and the line. Past a limit that I gave, it's only counted under its file.
2. Three things are always reported, and not just counted, whatever limit I give and even above a bad line:
   - a timeout that fires twice
   - a name that fires more often than it's armed, however often it's updated
   - a timeout that never fires and wasn't canceled in time, although its deadline passed within the trace. Above a bad line, that means that it was due before the last good tick.
3. A timeout that behaved is never reported. One that was canceled before its deadline is never expected to fire, and none above a bad line is blamed for what the lost rest of the last good tick could have put right.
4. In a trace with no findings, every arming fired exactly once, on its due tick, or was canceled in time and never fired, or is the last of its name and isn't yet due when the trace ends.
5. A trace whose ticks go backwards is rejected at that line, and is never reordered.
6. A trace with a zero byte never passes.
7. No trace is passed over in silence, and a bad one doesn't hide what's wrong in the others. So a report with no findings means that every trace that the check saw, in the folder and below it, had an event and was replayed to its end as it was when seen. README.md says which changes can't be noticed.
8. A folder that nothing touches during the check is never said to have changed.
9. A limit on violations only shortens the list. Each violation that's listed is just as it would be with no limit, and in the same order, and each trace counts exactly those that it leaves out. So a report has no findings with a limit exactly when it has none without one.
10. My traces are only read, and nothing outside their folder is.

## Other rules

### Ties
- A cancel or an update is too late once T ticks have elapsed, so the timeout still has to fire. But one on a line above the Nth completion is in time, even on the same tick.
- A firing may be recorded above the Nth completion, on the same tick, since only ticks are compared.

### The replay
- Completions aren't matched with submissions. One with no submission still counts.
- A timeout's firing or cancel isn't a completion for other timeouts.
- A cancel does nothing if its timeout hasn't been armed, and it doesn't excuse a firing above it.
- A violation's `tick` is that of the line at which it's reported.
- If a timeout fires early and the trace ends before its Nth completion, the due tick that's reported is T after its last update that took effect, or else after its arming.
- A violation that's listed whatever the limit still uses up a place, if it's among the first `max_violations`. Above a bad line, a timeout that was still waiting is listed past the limit if it was due on or before the last good tick.

### Text
- A line ends with LF or CR LF. A comment with a CR in the middle is malformed, since it could hide events.
- A byte order mark is skipped at the start of a file, and nowhere else.
- A number may have leading zeros but no sign, and names that differ only in case are different names.
- In a printed finding, a control character in a name is replaced by U+FFFD.

### The folder
- The folder is listed twice before any trace is read, and a file in either listing is a trace. So one that's renamed meanwhile is replayed, or is reported as missing under its old name, or both. One that's renamed during both listings may be missed.
- Whether a hidden file is empty, or a link leads to a folder, is judged when it's listed. It's only left out if both listings leave it out.
- A link to a file is followed if it stays inside the folder all the way. A pipe, a device, and a link that leads outside, to nothing or to a locked subfolder, is an unreadable trace.
- A subfolder that fails in either listing is a finding, and any traces that the other listing saw in it are checked too. One that has gone by the time it's listed isn't a finding.
- An entry that can't even be looked up, such as a dead mount, may be a subfolder, so it's reported as unreadable and isn't counted, unless the other listing saw a trace there.
- A trace has changed if the two listings disagree about it, even if it's then put back. So has one that's removed or renamed while it's being read.
- If a trace was read but then can't be looked up, it isn't said to have changed. It's reported as unreadable, unless it has other findings.

# Notes

## Open questions about the spec
**May a link to a locked subfolder be a finding?** A link to a folder inside should give none. But if you may not read that folder, the handle says "access is denied", just as it does for a link that leads outside. So such a link is still an unreadable trace. The subfolder is a finding itself, so the report couldn't have been clean.

## Rules that must always hold
Rules 1 to 4 and 11 to 13 are about a trace that can be read and isn't rejected. Rule 12 also holds of the lines above a bad one. Each arming is a timeout of its own, and a firing, a cancel or an update belongs to the latest arming of its name above it. A violation that's only counted isn't reported, so rules 2, 3, 8 and 12 hold whatever limit I give on violations.

1. A timeout is due on the earlier of two ticks: that of the Nth completion after its arming, and its arming tick plus T. Once an update has taken effect, N and T are those of the last one that did, and count from it. If it fires on any other tick, I'm told, with the file and the line. Past a limit that I gave, it's only counted under its file.
2. A timeout that fires twice is always reported.
3. A timeout that never fires, although its deadline passed within the trace, is always reported.
4. A timeout that was canceled before its deadline is never expected to fire, and one that behaved is never reported.
5. A trace whose ticks go backwards is rejected at that line, and is never reordered.
6. No trace is passed over in silence, and a bad one doesn't hide what's wrong in the others.
7. My traces are only read, and nothing outside their folder is.
8. A timeout that fires twice above a trace's first bad line is always reported, and so is one that was due before the last good tick, never fired and wasn't canceled in time.
9. No timeout is blamed for what the lost rest of the last good tick could have put right.
10. A report with no findings means that every trace that the check saw, in the folder and below it, had an event and was replayed to its end as it was when seen. README.md says which changes can't be noticed.
11. In a trace with no findings, every arming fired exactly once, on its due tick, or was canceled in time and never fired, or is the last of its name and isn't yet due when the trace ends.
12. A name that fires more often than it's armed is always reported, however often it's updated.
13. An update that comes too late never excuses a late or missing firing.
14. A report has no findings with a limit on violations exactly when it has none without one.
15. For each trace, the violations listed and the count of those not listed add up to the violations that it has with no limit.
16. A violation that's listed is just as it would be with no limit, and in the same order.
17. A trace with a zero byte never passes.
18. A folder that nothing touches during the check is never said to have changed.

## Other rules
- A trace that isn't rejected holds the whole of its last tick, so a timeout that's due then and hasn't fired is reported.
- A cancel is too late once T ticks have elapsed, so the timeout still has to fire. But a cancel on a line above the Nth completion is in time, even on the same tick.
- A firing may be recorded above the Nth completion, on the same tick, since only ticks are compared.
- With N = 0, only T counts, as in io_uring.
- A name may be armed any number of times. If its timeout has neither fired nor been canceled in time by then, that one gets one violation: it never fired, if it was due on a tick before the new arming's, and otherwise it was still waiting. The second is reported even on the last good tick above a bad line.
- Completions count for every timeout that's armed above them, even once its name has passed on.
- A firing is never put down to an earlier holder of its name, so a stale one on the new timeout's due tick passes if the new one never fires.
- An update takes effect if its timeout hasn't fired or been canceled in time, and it's in time by the same test as a cancel, ties included. Any other update, or one whose name hasn't been armed above it, only shows that time has passed.
- A timeout that never fired, or was still waiting, is reported with the line and tick of its last update that took effect, or else of its arming.
- A violation that's listed whatever the limit still uses up one of the first K places, if it falls in them. Above a bad line, a timeout that was still waiting is listed past the limit if it was due on or before the last good tick.
- A file of over 1 GiB is reported as unreadable, unless the caller gives another `max_trace_bytes`.
- Completions aren't matched with submissions. One with no submission still counts.
- A timeout's firing, cancel or update isn't a completion for other timeouts.
- A cancel does nothing if its timeout hasn't been armed, and it doesn't excuse a firing above it.
- If a timeout fires early and the trace ends before its Nth completion, the due tick that's reported is T after its last update that took effect, or else after its arming.
- A line ends with LF or CR LF. A comment with a CR in the middle is malformed, since it could hide events.
- A hidden link or pipe is treated like any other, and an empty file that's only in a hidden folder is a trace. Whether a hidden file is empty is judged when it's listed.
- The folder is listed twice before any trace is read, and a file in either listing is a trace. So one that's renamed meanwhile is replayed, or is reported as missing under its old name, or both. One that's added later, or renamed during both listings, may be missed.
- A trace has changed if the two listings disagree about it, even if it's then put back. So has one that's removed or renamed while it's being read.
- If a trace was read but then can't be looked up, it isn't said to have changed. It's reported as unreadable, unless it has other findings.
- A subfolder that fails in either listing is a finding, and any traces that the other listing saw in it are checked too. One that has gone by the time it's listed isn't a finding.
- An entry that can't even be looked up, such as a dead mount, may be a subfolder, so it's reported as unreadable and isn't counted, unless the other listing saw a trace there.
- A link to a file is followed if it stays inside the folder all the way. A link that leads outside or to nothing, and a pipe or a device, is reported as unreadable. Whether a link leads to a folder is judged when it's listed, and it's a trace if either listing couldn't tell that it does.
- If the caller's task is canceled or runs out of time before the last trace has been read, the call fails, and doesn't return part of a report.
- In a printed finding, a control character in a name is replaced by U+FFFD.

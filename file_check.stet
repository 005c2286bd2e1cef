// Reads one trace's file and replays it, to find its problems.
import grants
import io
import ./excerpt
import ./handle
import ./recording { Parsed }
import ./replay
import ./ringreplay { Problem }
import ./trace_file { Comparison, TraceFile, compare_with_listing }

// Fails if the task is canceled or out of time.
pub fn check_file(
  folder: grants.Readable,
  file: TraceFile,
  max_trace_bytes: Size,
  max_violations: Size?,
) -> List<Problem> fails io.Error {
  // The whole file is read once, and what was read is compared with the listing once.
  claim grants.Readable.read.calls.size == 1
  claim before grants.Readable.read(_, name, max_bytes) {
    name == file.path and max_bytes == max_trace_bytes
  }

  claim compare_with_listing.calls.size == if grants.Readable.read returned _ { 1 } else { 0 }
  claim before compare_with_listing(_, compared, contents) {
    compared == file and grants.Readable.read returned contents
  }

  // Its problems are those of its contents, and then what the comparison adds.
  claim if compare_with_listing failed _ { fails }
  claim every compare_with_listing(_, _, contents) returned comparison {
    problems = check_contents(contents, max_violations)
    succeeds and result == problems + added_by(comparison, problems)
  }

  // The harm: whatever the comparison shows, nothing that's wrong with the contents is lost.
  claim every grants.Readable.read(_, name) returned contents {
    problems = check_contents(contents, max_violations)
    name == file.path and if succeeds { result.starts_with(problems) }
  }

  // And a trace only passes if it looked the same, and is only called changed if it didn't.
  claim if succeeds and result.is_empty() { compare_with_listing(_, file) returned :unchanged }
  claim if succeeds and result.has(:changed) { compare_with_listing(_, file) returned :changed }

  // A file that can't be read is a problem, and only stops the check if the others would fail too.
  claim every grants.Readable.read failed e {
    if handle.interrupts(e) { fails } else { succeeds and result == [:unreadable(e)] }
  }

  contents = folder.read(file.path, max_trace_bytes) catch e {
    handle.fail_if_interrupted(folder, e)
    return [:unreadable(e)]
  }

  // This comes before the replay, so that a change after the read isn't held against the trace.
  comparison = compare_with_listing(folder, file, contents)
  var problems = check_contents(contents, max_violations)
  match comparison {
    :unchanged => {}
    :changed => problems.push(:changed)
    :unknown(e) => if problems.is_empty() { problems.push(:unreadable(e)) }
  }

  problems
}

pub fn check_contents(contents: [u8], max_violations: Size?) -> List<Problem> {
  spec parsed = recording.parse(contents)

  // The harm: a file is only called clean if it had an event and was replayed to its end.
  claim if result.is_empty() {
    parsed.bad_line is none and not parsed.trace.events.is_empty()
  }

  // Nor is one in which a crash may have zeroed some events.
  claim if contents.has(0) { not result.is_empty() }

  // Contents alone can't show a change.
  claim not result.has(:changed)

  // Whether it's clean doesn't depend on the limit.
  claim if parsed.bad_line is none and not parsed.trace.events.is_empty() {
    result.is_empty() == replay.find_violations(parsed.trace).is_empty()
  }

  claim result
    == if parsed.bad_line is some(bad) {
      excerpt.problems_for(
        parsed.trace.events,
        replay.find_violations_if_cut_short(parsed.trace),
        max_violations,
      ) + [Problem.rejected(bad)]
    } else if parsed.trace.events.is_empty() {
      [Problem.no_events]
    } else {
      excerpt.problems_for(
        parsed.trace.events,
        replay.find_violations(parsed.trace),
        max_violations,
      )
    }

  Parsed { trace, bad_line } = recording.parse(contents)
  if bad_line is some(bad) {
    violations = replay.find_violations_if_cut_short(trace)
    return excerpt.as_problems(trace.events, violations, max_violations) + [:rejected(bad)]
  }

  if trace.events.is_empty() { return [:no_events] }
  excerpt.as_problems(trace.events, replay.find_violations(trace), max_violations)
}

// The claims above are written in these terms.

// A trace that may have changed isn't said to have, but it can't pass either.
spec fn added_by(comparison: Comparison, problems: [Problem]) -> [Problem] {
  if comparison is :changed { return [Problem.changed] }
  if comparison is :unknown(e) and problems.is_empty() { [Problem.unreadable(e)] } else { [] }
}

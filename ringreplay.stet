// Replays recorded ring traces, and checks that each timeout fired after N completions or T ticks,
// whichever came first, and exactly once.

pub module

must be proved
must only panic explicitly

import grants
import io
import printf
import ./recording { Parsed }
import ./replay

pub type Violation = replay.Violation
pub type Fault = replay.Fault
pub type BadLine = recording.BadLine
pub type Flaw = recording.Flaw

// All is well exactly when `findings` is empty. They're sorted by file, and then by line.
pub data Report { trace_count: Size, findings: List<Finding> }

// `file` is the trace's path inside the folder, as in "nightly/run-7.trace".
pub data Finding { file: Text, problem: Problem }

// A trace that couldn't be checked is a finding too, so that it can't be taken for a clean one.
pub type Problem = violation(Violation) | rejected(BadLine) | unreadable(io.Error) | no_events

// The folder has no traces. That's most likely the wrong folder, so it doesn't count as a pass.
pub data NoTraces {}

NoTraces is Shown {
  fn text(self) -> LogLine { "the folder has no traces" }
}

// One line in the form that compilers use, as in "a.trace:7: timeout flush never fired, …".
Finding is Shown {
  fn text(self) -> Text {
    // Names come from the folder, and mustn't be able to start a line or control a terminal.
    claim every byte in result.bytes { byte >= ' ' and byte != 127 }

    // Whatever the problem, the line says which file it's in.
    claim result.starts_with(printf.replace_control_chars(@file) + ":")

    rest = match @problem {
      :violation(violation) => "{violation.line}: {describe_violation(violation)}"
      :rejected(bad) => "{bad.line}: trace rejected: {describe_flaw(bad.flaw)}"
      :unreadable(error) if error.reason is :too_large =>
        " it's too large for max_trace_bytes, or for the handle's own limit"
      :unreadable(error) => " {error.reason}"
      :no_events => " trace has no events"
    }

    printf.replace_control_chars(@file) + ":" + printf.replace_control_chars(rest)
  }
}

// A typical trace takes four times its size in memory, so this needs about 4 GiB.
pub const default_max_trace_bytes: Size = 1 << 30

// Replays every file in the folder and below it, except an empty hidden one such as .gitkeep. One
// that's larger than `max_trace_bytes` is reported as unreadable, since running out of memory would
// end the caller's program. Fails with an io.Error if a folder can't be listed, or the task is
// canceled.
pub fn check_folder(
  folder: grants.Readable,
  max_trace_bytes: Size = default_max_trace_bytes,
) -> Report fails NoTraces | io.Error uses files.read {
  // However a file is reached, it's read under the caller's limit, and under no lower one.
  claim before grants.Readable.read(_, _, max_bytes) { max_bytes == max_trace_bytes }
  claim never uses files except [
    grants.Readable.walk,
    grants.Readable.list_names,
    grants.Readable.read,
  ]

  // Every file that's listed is checked once, in order, and all of its problems are reported.
  claim list_files.calls.size == 1
  claim before check_file(_, file) {
    last list_files returned files and files.get(check_file.calls.size) == file
  }

  claim if succeeds {
    last list_files returned files
      and check_file.calls.size == result.trace_count == files.size
      and result.trace_count > 0
      and result.findings == findings_so_far(files)
  }

  // No failure is swallowed, and none is made up.
  claim (fails io.Error) == (grants.Readable.walk failed _ or check_file failed _)
  claim if fails NoTraces(_) { last list_files returned files and files.is_empty() }

  // The harm: nothing that's wrong with a trace that was read is missing from the report.
  claim if succeeds { has_all_that_was_read(result.findings) }

  traces = list_files(folder)
  if traces.is_empty() { fail NoTraces {} }

  var findings = List<Finding>()
  for at, trace in traces {
    invariant check_file.calls.size == at and check_file never failed
    invariant findings == findings_so_far(traces)
    invariant has_all_that_was_read(findings)

    problems = check_file(folder, trace, max_trace_bytes)
    spec earlier = findings
    for done, problem in problems {
      invariant findings == earlier + findings_in(trace, problems[..done])

      findings.push(Finding { file: trace, problem })
    }

    prove has_all(findings, trace, problems)
    proof adding_loses_nothing(earlier, findings_in(trace, problems))
    prove every grants.Readable.read(_, file) returned contents {
      if check_contents(contents) returns found {
        has_all(earlier, file, found) or file == trace and found == problems
      }
    }
  }

  Report { trace_count: traces.size, findings }
}

// The paths of the files in the folder and below it.
fn list_files(folder: grants.Readable) -> List<Text> fails io.Error {
  // They're all the files that a walk saw and no others, each once, and sorted.
  claim if succeeds {
    every file: Text {
      result.has(file)
        == any grants.Readable.walk returned entries { file_names(entries).has(file) }
    }
  }

  claim if succeeds {
    every at in 1..result.size { result[at - 1] < result[at] }
  }

  claim fails == grants.Readable.walk failed _

  // A walk silently leaves out what's renamed under it, but one rename can't hide a file from two.
  var files = walk_files(folder) + walk_files(folder)
  files.sort()
  files.dedup()
  files
}

fn walk_files(folder: grants.Readable) -> List<Text> fails io.Error {
  claim grants.Readable.walk.calls.size == 1
  claim fails == grants.Readable.walk failed _
  claim if succeeds {
    last grants.Readable.walk returned entries and result == file_names(entries)
  }

  folder.walk(_ => true).filter(is_trace).map(entry => entry.name)
}

// An empty hidden file, such as .gitkeep, is only there to keep its folder.
fn is_trace(entry: io.Entry) -> Bool {
  (above, below) = entry.name.cut_last('/')
  is_placeholder =
    entry.stat.kind == :file and entry.stat.size == 0 and (below else above).starts_with(".")
  entry.stat.kind != :folder and not is_placeholder
}

fn check_file(folder: grants.Readable, file: Str, limit: Size) -> List<Problem> fails io.Error {
  // The whole file is read once, and its problems are those of its contents.
  claim grants.Readable.read.calls.size == 1
  claim before grants.Readable.read(_, name, max_bytes) { name == file and max_bytes == limit }

  claim every grants.Readable.read(_, name) returned contents {
    name == file and succeeds and result == check_contents(contents)
  }

  // A file that can't be read is a problem, and only stops the check if the others would fail too.
  claim every grants.Readable.read failed e {
    if e.reason is :canceled or e.reason is :busy and grants.Readable.list_names failed _ {
      fails
    } else {
      succeeds and result == [:unreadable(e)]
    }
  }

  contents = folder.read(file, limit) catch e {
    // A cancel says nothing about this trace, and would fail all the later reads too.
    if e.reason is :canceled { fail e }

    // If the caller's deadline passed during the read, that looks like a busy file, but the next
    // wait fails. `tasks.is_canceled` would tell too, but every caller would have to grant `tasks`.
    if e.reason is :busy { _ = folder.list_names(".") }
    return [:unreadable(e)]
  }

  check_contents(contents)
}

fn check_contents(contents: [u8]) -> List<Problem> {
  spec parsed = recording.parse(contents)

  // The harm: a file is only called clean if it had an event and was replayed to its end.
  claim if result.is_empty() {
    parsed.bad_line is none and not parsed.trace.events.is_empty()
  }

  claim result
    == if parsed.bad_line is some(bad) {
      problems_for(replay.find_violations_if_cut_short(parsed.trace)) + [Problem.rejected(bad)]
    } else if parsed.trace.events.is_empty() {
      [Problem.no_events]
    } else {
      problems_for(replay.find_violations(parsed.trace))
    }

  Parsed { trace, bad_line } = recording.parse(contents)
  if bad_line is some(bad) {
    return as_problems(replay.find_violations_if_cut_short(trace)) + [:rejected(bad)]
  }

  if trace.events.is_empty() { return [:no_events] }
  as_problems(replay.find_violations(trace))
}

fn as_problems(violations: [Violation]) -> List<Problem> {
  violations.map(violation => :violation(violation))
}

fn describe_violation(violation: Violation) -> Text {
  fired = "fired on tick {violation.tick}"
  what = match violation.fault {
    :fired_early(due) => "{fired}, but wasn't due until tick {due}"
    :fired_late(due) => "{fired}, but was due on tick {due}"
    :never_fired(due) => "never fired, but was due on tick {due}"
    :fired_again(first_line) => "{fired}, but had already fired at line {first_line}"
    :fired_after_cancel(cancel_line) => "{fired}, but was canceled at line {cancel_line}"
    :never_armed => "{fired}, but hadn't been armed"
  }

  "timeout {violation.timeout} {what}"
}

fn describe_flaw(flaw: Flaw) -> Text {
  match flaw {
    :malformed => "this line isn't a well-formed event"
    :ticks_go_backwards(from, to) => "ticks go backwards, from {from} to {to}"
    :name_reused(name) => "timeout {name} has already been armed"
  }
}

// The claims above are written in these terms.

spec fn file_names(entries: [io.Entry]) -> [Text] {
  entries
    .filter(entry => entry.stat.kind is not :folder and not is_empty_and_hidden(entry))
    .map(entry => entry.name)
}

// It's a regular file of zero bytes, and the last part of its path begins with a dot.
spec fn is_empty_and_hidden(entry: io.Entry) -> Bool {
  start = (entry.name.find_last('/') else -1) + 1
  entry.stat.kind is :file and entry.stat.size == 0 and entry.name.bytes.get(start) == '.'
}

spec fn problems_for(violations: [Violation]) -> [Problem] {
  violations.map(violation => Problem.violation(violation))
}

spec fn findings_in(file: Text, problems: [Problem]) -> [Finding] {
  problems.map(problem => Finding { file, problem })
}

// What the calls of `check_file` have returned, each under the name of its file.
spec fn findings_so_far(files: [Text]) -> [Finding] {
  gathered(files, check_file.calls.map(call => call.result else []))
}

spec fn gathered(files: [Text], results: [List<Problem>]) -> [Finding] {
  problems = results.last() else return []
  file = files.get(results.size - 1) else return []
  gathered(files, results[..results.size - 1]) + findings_in(file, problems)
}

spec fn has_all_that_was_read(findings: [Finding]) -> Bool {
  every grants.Readable.read(_, file) returned contents {
    if check_contents(contents) returns problems { has_all(findings, file, problems) }
  }
}

spec fn has_all(findings: [Finding], file: Str, problems: [Problem]) -> Bool {
  opaque

  every problem in problems {
    any finding in findings { finding.file == file and finding.problem == problem }
  }
}

proof fn adding_loses_nothing(findings: [Finding], more: [Finding]) {
  claim every file: Text, problems: List<Problem> {
    if has_all(findings, file, problems) { has_all(findings + more, file, problems) }
  }
}

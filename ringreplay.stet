// Replays recorded ring traces, and checks that each timeout fired after N completions or T ticks,
// whichever came first, and exactly once.

pub module

must be proved

import grants
import io
import ./recording
import ./replay

pub type Violation = replay.Violation
pub type Fault = replay.Fault
pub type BadLine = recording.BadLine
pub type Flaw = recording.Flaw

// All is well exactly when `findings` is empty. They're sorted by file, and then by line.
pub data Report { trace_count: Size, findings: List<Finding> }

// `file` is the trace's path inside the folder, as in "nightly/run-7.trace".
pub data Finding { file: Text, problem: Problem }

// A trace that couldn't be checked is a finding too, so that it can't be taken for a clean one.
pub type Problem = violation(Violation) | rejected(BadLine) | unreadable(io.Error)

// The folder has no files. That's most likely the wrong folder, so it doesn't count as a pass.
pub data NoTraces {}

// Replays every file in the folder and below it. Fails with an io.Error if a folder can't be
// listed, or the task is canceled.
pub fn check_folder(folder: grants.Readable) -> Report fails NoTraces | io.Error uses files.read {
  traces = folder.walk(_ => true).filter(entry => entry.stat.kind != :folder)
  if traces.is_empty() { fail NoTraces {} }

  var findings = List<Finding>()
  for entry in traces {
    for problem in check_file(folder, entry.name) {
      findings.push(Finding { file: entry.name, problem })
    }
  }

  Report { trace_count: traces.size, findings }
}

fn check_file(folder: grants.Readable, file: Str) -> List<Problem> fails io.Error {
  text = folder.read_text(file) catch e {
    // A cancel says nothing about this trace, and would fail all the later reads too.
    if e.reason is :canceled { fail e }
    return [:unreadable(e)]
  }

  check_text(text)
}

fn check_text(text: Str) -> List<Problem> {
  trace = recording.parse(text) catch bad_line { return [:rejected(bad_line)] }
  replay.find_violations(trace).map(violation => :violation(violation))
}

// Replays recorded ring traces, and checks that each timeout fired after N completions or T ticks,
// whichever came first, and exactly once.

pub module

must be proved
must only panic explicitly

import grants
import io
import printf
import system
import ./recording
import ./replay

pub type Violation = replay.Violation
pub type Fault = replay.Fault
pub type BadLine = recording.BadLine
pub type Flaw = recording.Flaw

// All is well exactly when `findings` is empty. They're sorted by file, and then by line.
pub data Report { trace_count: Size, findings: List<Finding> }

// `file` is the trace's path inside the folder, as in "nightly/run-7.trace".
pub data Finding { file: Text, problem: Problem }

// A trace that couldn't be checked is a finding too, so that it can't be taken for a clean one.
pub type Problem = violation(Violation) | rejected(BadLine) | unreadable(io.Error)

// The folder has no files. That's most likely the wrong folder, so it doesn't count as a pass.
pub data NoTraces {}

NoTraces is Shown {
  fn text(self) -> LogLine { "the folder has no traces" }
}

// One line in the form that compilers use, as in "a.trace:7: timeout flush never fired, …".
Finding is Shown {
  fn text(self) -> Text {
    // Names come from the folder, and mustn't be able to start a line or control a terminal.
    printf.replace_control_chars(match @problem {
      :violation(violation) => "{@file}:{violation.line}: {describe_violation(violation)}"
      :rejected(bad) => "{@file}:{bad.line}: trace rejected: {describe_flaw(bad.flaw)}"
      :unreadable(error) => error.unquoted()
    })
  }
}

// Replays every file in the folder and below it. Fails with an io.Error if a folder can't be
// listed, or the task is canceled.
pub fn check_folder(folder: grants.Readable) -> Report fails NoTraces | io.Error uses files.read {
  traces = folder.walk(_ => true).filter(entry => entry.stat.kind != :folder)
  if traces.is_empty() { fail NoTraces {} }

  var findings = List<Finding>()
  for entry in traces {
    for problem in check_file(folder, entry.name) {
      findings.push(Finding { file: entry.name, problem })
    }
  }

  Report { trace_count: traces.size, findings }
}

fn check_file(folder: grants.Readable, file: Str) -> List<Problem> fails io.Error {
  claim grants.Readable.read_text.calls.size == 1
  claim before grants.Readable.read_text(_, name, max_bytes) {
    name == file and max_bytes == system.no_limit
  }

  claim every grants.Readable.read_text returned text { succeeds and result == check_text(text) }
  claim every grants.Readable.read_text failed e {
    if succeeds {
      result == [:unreadable(e)] and e.reason is not :canceled
    } else {
      e.reason is :canceled | :busy
    }
  }

  text = folder.read_text(file) catch e {
    // A cancel says nothing about this trace, and would fail all the later reads too.
    if e.reason is :canceled { fail e }

    // If the caller's deadline passed during the read, that looks like a busy file, but the next
    // wait fails. `tasks.is_canceled` would tell too, but every caller would have to grant `tasks`.
    if e.reason is :busy { _ = folder.list_names(".") }
    return [:unreadable(e)]
  }

  check_text(text)
}

fn check_text(text: Str) -> List<Problem> {
  claim if recording.parse(text) fails bad_line { result == [:rejected(bad_line)] }
  claim if recording.parse(text) returns trace {
    result == replay.find_violations(trace).map(violation => Problem.violation(violation))
  }

  trace = recording.parse(text) catch bad_line { return [:rejected(bad_line)] }
  replay.find_violations(trace).map(violation => :violation(violation))
}

fn describe_violation(violation: Violation) -> Text {
  fired = "fired on tick {violation.tick}"
  what = match violation.fault {
    :fired_early(due) => "{fired}, but wasn't due until tick {due}"
    :fired_late(due) => "{fired}, but was due on tick {due}"
    :never_fired(due) => "never fired, but was due on tick {due}"
    :fired_again(first_line) => "{fired}, but had already fired at line {first_line}"
    :fired_after_cancel(cancel_line) => "{fired}, but was canceled at line {cancel_line}"
    :never_armed => "{fired}, but hadn't been armed"
  }

  "timeout {violation.timeout} {what}"
}

fn describe_flaw(flaw: Flaw) -> Text {
  match flaw {
    :malformed => "this line isn't a well-formed event"
    :ticks_go_backwards(from, to) => "ticks go backwards, from {from} to {to}"
    :name_reused(name) => "timeout {name} has already been armed"
  }
}

// How findings and failures print.
part of ringreplay

import printf

// One line in the form that compilers use, as in "a.trace:7: timeout flush never fired, …".
Finding is Shown {
  fn text(self) -> Text {
    // Names come from the folder, and mustn't be able to start a line or control a terminal.
    claim every byte in result.bytes { byte >= ' ' and byte != 127 }

    // Whatever the problem, the line says which file it's in.
    claim result.starts_with(printf.replace_control_chars(@file) + ":")

    rest = match @problem {
      :violation(violation) => "{violation.line}: {describe_violation(violation)}"
      :rejected(bad) => "{bad.line}: trace rejected: {describe_flaw(bad.flaw)}"
      :unreadable(error) if error.reason is :too_large =>
        " it's too large for max_trace_bytes, or for the handle's own limit"
      :unreadable(error) => " {error.reason}"
      :no_events => " trace has no events"
      :not_listed(1) => " 1 violation not listed"
      :not_listed(count) => " {count} violations not listed"
      :changed => " trace changed during the check"
    }

    printf.replace_control_chars(@file) + ":" + printf.replace_control_chars(rest)
  }
}

fn describe_violation(violation: Violation) -> Text {
  fired = "fired on tick {violation.tick}"
  what = match violation.fault {
    :fired_early(due) => "{fired}, but wasn't due until tick {due}"
    :fired_late(due) => "{fired}, but was due on tick {due}"
    :never_fired(due) => "never fired, but was due on tick {due}"
    :still_waiting(rearm_line) =>
      "was still waiting when its name was armed again at line {rearm_line}"
    :fired_again(first_line) => "{fired}, but had already fired at line {first_line}"
    :fired_after_cancel(cancel_line) => "{fired}, but was canceled at line {cancel_line}"
    :never_armed => "{fired}, but hadn't been armed"
  }

  "timeout {violation.timeout} {what}"
}

fn describe_flaw(flaw: Flaw) -> Text {
  match flaw {
    :malformed => "this line isn't a well-formed event"
    :ticks_go_backwards(from, to) => "ticks go backwards, from {from} to {to}"
  }
}

NoTraces is Shown {
  fn text(self) -> LogLine { "the folder has no traces" }
}

NotWholeFolder is Shown {
  fn text(self) -> LogLine {
    "a handle on a whole folder is needed, and this one allows only certain names"
  }
}

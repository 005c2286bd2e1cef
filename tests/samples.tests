// Traces that many tests use, and the findings that they expect.
import io
import ringreplay { Finding, Violation }
import system

pub const good = """
  # It has every kind of event.
  0 timeout flush completions=1 ticks=10
  0 timeout idle completions=0 ticks=5
  1 submit read-1
  1 update idle completions=0 ticks=9
  2 cancel idle
  3 complete read-1
  3 fire flush
  20 tick
  """

pub const five_ticks = "0 timeout a completions=0 ticks=5"

// The largest tick, which is too large for an Int.
pub const last_tick: u64 = 18_446_744_073_709_551_615

pub const late = "{five_ticks}\n6 fire a\n"

pub fn late_in(file: Str) -> Finding {
  violation = Violation { line: 2, tick: 6, timeout: "a", fault: :fired_late(5) }
  Finding { file, problem: :violation(violation) }
}

pub fn unreadable(file: Str, reason: system.FsError) -> Finding {
  Finding { file, problem: :unreadable(io.Error { path: file, reason }) }
}

pub const fired_twice = "{five_ticks}\n5 fire a\n6 fire a\n"

// These two are printed for a trace called "run".
pub const second_firing = "run:3: timeout a fired on tick 6, but had already fired at line 2"

pub fn malformed_at(line: Int) -> Text {
  "run:{line}: trace rejected: this line isn't a well-formed event"
}

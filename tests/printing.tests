// How findings and failures print.
import file_details
import ringreplay { BadLine, Fault, Finding, NoTraces, Problem, Violation }
import system { FakeDisk }
import ./fake_folder { check, messages, put }
import ./samples { good, last_tick }

with Fs, Disk, FileInfo, FileControl = FakeDisk.new()

test "each violation prints with its file and line" {
  text = """
    0 timeout early completions=0 ticks=5
    0 timeout late completions=0 ticks=5
    0 timeout lost completions=0 ticks=5
    0 timeout canceled completions=0 ticks=5
    1 cancel canceled
    4 fire early
    5 fire early
    5 fire canceled
    6 fire late
    7 fire ghost
    """

  put("runs/a", text)
  expect messages(check()) == [
    "runs/a:3: timeout lost never fired, but was due on tick 5",
    "runs/a:6: timeout early fired on tick 4, but wasn't due until tick 5",
    "runs/a:7: timeout early fired on tick 5, but had already fired at line 6",
    "runs/a:8: timeout canceled fired on tick 5, but was canceled at line 5",
    "runs/a:9: timeout late fired on tick 6, but was due on tick 5",
    "runs/a:10: timeout ghost fired on tick 7, but hadn't been armed",
  ]
}

test "a trace that couldn't be checked prints with the reason" {
  put("a", "5 tick\n4 tick\n")
  put("b", "5 tock\n")
  put("d", [0xff])
  file_details.make_symlink("gone", "e")
  expect messages(check()) == [
    "a:2: trace rejected: ticks go backwards, from 5 to 4",
    "b:1: trace rejected: this line isn't a well-formed event",
    "d:1: trace rejected: this line isn't a well-formed event",
    "e: no such file or folder",
  ]
}

test "an unreadable file prints its whole path, however long" {
  file = "{"d".repeat(200)}/".repeat(5) + "run-7"
  put(file, good)
  Fs.read.answer_next(:failed(:denied))
  expect messages(check()) == ["{file}: access is denied"]
}

test "a name can't put control characters in a message" {
  put("a\nb", "0 fire \u{1b}[2J\n")
  file_details.make_symlink("gone", "c\nd")
  expect messages(check()) == [
    "a\u{fffd}b:1: timeout \u{fffd}[2J fired on tick 0, but hadn't been armed",
    "c\u{fffd}d: no such file or folder",
  ]
}

expect "{NoTraces {}}" == "the folder has no traces"

// Long names and large numbers

// A line of a very long trace, and the latest tick on which a timeout can be due.
const far_line = 9_876_543_210
const last_due: i128 = 36_893_488_147_419_103_230

const long_name = "n".repeat(5_000)

fn message_for(problem: Problem) -> Text { "{Finding { file: long_name, problem }}" }

test "a violation prints long names and large numbers in full" {
  fired = "fired on tick 18446744073709551615"
  (fault, what) = each(
    (Fault.fired_early(last_due), "{fired}, but wasn't due until tick 36893488147419103230"),
    (:fired_late(last_tick - 1), "{fired}, but was due on tick 18446744073709551614"),
    (:never_fired(last_tick), "never fired, but was due on tick 18446744073709551615"),
    (
      :still_waiting(far_line + 1),
      "was still waiting when its name was armed again at line 9876543211",
    ),
    (:fired_again(far_line - 1), "{fired}, but had already fired at line 9876543209"),
    (:fired_after_cancel(far_line - 1), "{fired}, but was canceled at line 9876543209"),
    (:never_armed, "{fired}, but hadn't been armed"),
  )

  violation = Violation { line: far_line, tick: last_tick, timeout: long_name, fault }
  expect message_for(:violation(violation)) == "{long_name}:9876543210: timeout {long_name} {what}"
}

test "a rejection prints long names and large numbers in full" {
  start = "{long_name}:9876543210: trace rejected:"
  backwards = BadLine { line: far_line, flaw: :ticks_go_backwards(last_tick, last_tick - 1) }
  expect message_for(:rejected(backwards))
    == "{start} ticks go backwards, from 18446744073709551615 to 18446744073709551614"
}

expect message_for(:not_listed(999_990)) == "{long_name}: 999990 violations not listed"

// Traces that are rejected at a bad line, and what's still reported above it.
import ringreplay { BadLine, Finding, Flaw, Problem }
import system { FakeDisk }
import /model { Step }
import ./fake_folder { check, messages, messages_for, put }
import ./samples { fired_twice, five_ticks, late, late_in, malformed_at, second_firing }

with Fs, Disk, FileInfo, FileControl = FakeDisk.new()

test "a rejected trace has its violations and then its rejection, and doesn't hide the others" {
  put("a", "{late}4 tick\n")
  put("b", late)
  bad_line = BadLine { line: 3, flaw: :ticks_go_backwards(6, 4) }
  expect check().findings
    == [late_in("a"), Finding { file: "a", problem: :rejected(bad_line) }, late_in("b")]
}

test "a sign, a comment after an event, or a byte order mark below the first line is malformed" {
  line = each("+5 tick", "5 tick # note", "\u{feff}5 tick")
  expect messages_for("0 tick / {line}") == [malformed_at(2)]
}

test "a double firing above a bad line is reported, whatever the flaw" {
  (bad_line, rejection) = each(
    ("7 comp", malformed_at(4)),
    ("4 tick", "run:4: trace rejected: ticks go backwards, from 6 to 4"),
  )

  put("run", "{fired_twice}{bad_line}")
  expect messages(check()) == [second_firing, rejection]
}

test "above a bad line, a lost timeout is reported only if it was due before the last good tick" {
  text = """
    0 timeout a completions=0 ticks=4
    0 timeout b completions=0 ticks=5
    5 tick
    5 fi
    9 fire ghost
    """

  put("run", text)
  expect messages(check())
    == ["run:1: timeout a never fired, but was due on tick 4", malformed_at(4)]
}

test "above a bad line, an early firing is reported only if it's before the last good tick" {
  early = "0 timeout a completions=1 ticks=10\n3 fire a\n"
  put("run", "{early}3 comp")
  expect messages(check()) == [malformed_at(3)]
  put("run", "{early}4 tick\n4 comp")
  expect messages(check())
    == ["run:2: timeout a fired on tick 3, but wasn't due until tick 10", malformed_at(4)]
}

// Bytes that a crash may leave

test "a file that isn't text is a finding, and doesn't hide the others" {
  put("a", [0xff, 0xfe])
  put("b", late)
  bad_line = BadLine { line: 1, flaw: :malformed }
  expect check().findings == [Finding { file: "a", problem: :rejected(bad_line) }, late_in("b")]
}

test "a byte that isn't UTF-8 makes its line malformed, even in a comment" {
  put("run", concat([fired_twice, "# caf", [0xc3]]))
  expect messages(check()) == [second_firing, malformed_at(4)]
}

test "a zero byte makes its line malformed, even in a comment" {
  put("run", "{fired_twice}# end\0")
  expect messages(check()) == [second_firing, malformed_at(4)]
}

test "a stretch that a crash zeroed is rejected, and gets no good timeout blamed" {
  put("run", "{five_ticks}\n5 fire a\n5 submit re{"\0".repeat(27)}ad-1\n")
  expect messages(check()) == [malformed_at(3)]
  put("run", "{five_ticks}\n5 fire a\0\0\0")
  expect messages(check()) == [malformed_at(2)]
}

test "wherever a crash cuts the trace below a double firing, that's reported" {
  rest = "# café ☕\r\n7 timeout é completions=1 ticks=10\n8 complete 😀\n8 fire é\n12 tick\n"
  for size in 0..=rest.size {
    put("run", concat(["\u{feff}", fired_twice, rest.bytes[..size]]))
    expect messages(check()).has(second_firing)
  }
}

test "whichever stretch of a trace is zeroed, it's rejected at the line where that begins" {
  text = "\u{feff}# é\r\n{five_ticks}\n\n1 submit r\n5 fire a\n"
  for start in 0..text.size {
    line = text.bytes[..start].count(byte => byte == '\n') + 1
    for end in start + 1..=text.size {
      put("run", concat([text.bytes[..start], "\0".repeat(end - start), text.bytes[end..]]))
      expect messages(check()) == [malformed_at(line)]
    }
  }
}

test "a name that a crash cut short leaves no bad line, and is taken as it stands" {
  run = "0 timeout t1 completions=0 ticks=5 / 0 timeout t12 completions=0 ticks=6"
    + " / 5 fire t1 / 6 fire t1"

  expect messages_for(run, each(none, 0)) == [
    "run:2: timeout t12 never fired, but was due on tick 6",
    "run:4: timeout t1 fired on tick 6, but had already fired at line 3",
  ]
}

// Against the model

// Ends a run's trace with a bad line, and with more below it that mustn't count.
fn expect_same_as_model_above(steps: [Step], bad_line: [u8], flaw: Flaw) {
  ring = model.run(steps, is_cut_short: true)
  above = ring.lines.map(line => "{line}\n").join("")
  put("run", concat([above, bad_line, "\n{ring.now} fire a\n{ring.now + 9} fire ghost\n"]))
  rejection = Problem.rejected(BadLine { line: ring.lines.size + 1, flaw })
  expect check().findings.map(finding => finding.problem)
    == ring.found.map(violation => Problem.violation(violation)) + [rejection]
}

test "generated traces with a bad line agree with a ring that's cut short" (steps: List<Step>) {
  expect_same_as_model_above(steps, "99 fi", :malformed)

  waited = steps + [Step.wait(1)]
  expect_same_as_model_above(waited, "0 fire a", :ticks_go_backwards(u64(model.run(waited).now), 0))
}

test "every four steps between an arming and a bad line agree with a ring that's cut short" {
  arming = Step.arm(:a, each(0..=2), each(0..=2))
  for later in model.every_series(model.steps_for_a, 4) {
    expect_same_as_model_above([arming] + later, "oops", :malformed)
  }
}

test "any line that isn't UTF-8 is malformed, and hides nothing above it" (
  steps: List<Step>,
  tail: List<u8>,
) {
  for start in ["", " ", "# caf", "9999 fire ", "9999 submit é", "9999 tick "] {
    // One that's never valid, a stray continuation, a cut character, an overlong one, a surrogate.
    for bytes in [concat([[0xff]]), [0x80], [0xe2, 0x82], [0xc0, 0x8a], [0xed, 0xa0, 0x80]] {
      expect_same_as_model_above(steps, concat([start, bytes, " ", tail]), :malformed)
    }
  }
}

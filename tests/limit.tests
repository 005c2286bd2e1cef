// The limit on the violations that are listed for each trace.
import file_details
import ringreplay { BadLine, Problem }
import system { FakeDisk }
import /model { Step }
import ./fake_folder { check, lock, messages, messages_for, put }
import ./samples { fired_twice, five_ticks, last_tick, late, malformed_at, second_firing }

with Fs, Disk, FileInfo, FileControl = FakeDisk.new()

const three_late = "0 timeout a completions=0 ticks=5 / 0 timeout b completions=0 ticks=5"
  + " / 0 timeout c completions=0 ticks=5 / 6 fire a / 6 fire b / 7 fire c"

const late_a = "run:4: timeout a fired on tick 6, but was due on tick 5"
const late_b = "run:5: timeout b fired on tick 6, but was due on tick 5"
const late_c = "run:6: timeout c fired on tick 7, but was due on tick 5"

test "with a limit, the first violations are listed and the rest are counted" {
  expect messages_for(three_late, 1) == [late_a, "run: 2 violations not listed"]
  expect messages_for(three_late, 2) == [late_a, late_b, "run: 1 violation not listed"]
}

test "a limit that isn't exceeded changes nothing" {
  expect messages_for(three_late, each(none, 3, 1000, Size.largest())) == [late_a, late_b, late_c]
}

test "a limit of 0 gives only the count, and nothing for a good trace" {
  expect messages_for(three_late, 0) == ["run: 3 violations not listed"]
  expect messages_for("{five_ticks} / 5 fire a", 0).is_empty()
}

test "each trace has the whole limit to itself" {
  for file in ["one", "two"] { put(file, three_late.replace(" / ", "\n")) }
  put("three", "")
  expect check(1).trace_count == 3
  expect messages(check(1)) == [
    "one:4: timeout a fired on tick 6, but was due on tick 5",
    "one: 2 violations not listed",
    "three: trace has no events",
    "two:4: timeout a fired on tick 6, but was due on tick 5",
    "two: 2 violations not listed",
  ]
}

test "the count comes before a rejection, and leaves out what the lost lines could put right" {
  run = "{three_late} / 7 timeout d completions=0 ticks=9 / 8 fire d"
  expect messages_for("{run} / 8 fi", 1)
    == [late_a, "run: 2 violations not listed", malformed_at(9)]
  expect messages_for("{run} / 9 tick", 1) == [late_a, "run: 3 violations not listed"]

  expect messages_for("{five_ticks} / 5 tick / 5 fi", 0) == [malformed_at(3)]
}

test "a trace is still replayed to its end once the limit is reached" {
  run = "{five_ticks} / 0 timeout b completions=1 ticks=9 / 1 cancel a / 2 fire a / 3 fire b"
    + " / 4 complete x"

  expect messages_for(run, 1) == [
    "run:4: timeout a fired on tick 2, but was canceled at line 3",
    "run: 1 violation not listed",
  ]
  expect messages_for(run, 0) == ["run: 2 violations not listed"]
}

test "what can't be checked is reported as it is with no limit" {
  for (file, text) in [("a", ""), ("b", "oops"), ("c/d", late)] { put(file, text) }
  file_details.make_symlink("gone", "e")
  lock("c", :shut)
  expect check(0) == check() and check().findings.size == 4
}

// What's listed even past the limit

test "a limit doesn't hide a double firing, a lost timeout or a firing with no arming" {
  (more, listed) = each(
    ("8 fire c", "run:7: timeout c fired on tick 8, but had already fired at line 6"),
    (
      "7 timeout d completions=0 ticks=1 / 9 tick",
      "run:7: timeout d never fired, but was due on tick 8",
    ),
    (
      "7 timeout d completions=0 ticks=1 / 7 timeout d completions=0 ticks=2 / 9 fire d",
      "run:7: timeout d was still waiting when its name was armed again at line 8",
    ),
    ("8 fire d", "run:7: timeout d fired on tick 8, but hadn't been armed"),
  )

  run = "{three_late} / {more}"
  expect messages_for(run, 0) == [listed, "run: 3 violations not listed"]
  expect messages_for(run, 3) == [late_a, late_b, late_c, listed]
  expect messages_for("{run} / oops", 1)
    == [late_a, listed, "run: 2 violations not listed", malformed_at(run.count(" / ") + 2)]
}

test "a violation that's always listed uses up its place within the limit" {
  expect messages_for("{fired_twice}6 timeout b completions=0 ticks=1 / 8 fire b", 1)
    == [second_firing, "run: 1 violation not listed"]
}

test "past the limit, each timeout that keeps firing is listed just once" {
  run = "{fired_twice}6 fire a / 6 timeout a completions=0 ticks=1" + " / 7 fire a".repeat(3)
  expect messages_for(run, each(0, 1)) == [
    second_firing,
    "run:7: timeout a fired on tick 7, but had already fired at line 6",
    "run: 2 violations not listed",
  ]
}

test "past the limit, each name that fires with no arming is listed just once" {
  expect messages_for("0 fire a / 1 fire a / 2 fire b / 3 fire a / 4 fire b", each(0, 1)) == [
    "run:1: timeout a fired on tick 0, but hadn't been armed",
    "run:3: timeout b fired on tick 2, but hadn't been armed",
    "run: 3 violations not listed",
  ]
}

test "past the limit, a timeout that was still waiting is listed only if its deadline passed" {
  run = "0 complete w / {five_ticks} / 1 update a completions=2 ticks=5 / 2 complete x"
    + " / 2 timeout a completions=0 ticks=9"

  waiting = "run:3: timeout a was still waiting when its name was armed again at line 5"
  expect messages_for("{run} / 5 tick", 0) == ["run: 1 violation not listed"]
  expect messages_for("{run} / 6 tick", 0) == [waiting]
  expect messages_for("{run} / 3 complete y", 0) == [waiting]
  expect messages_for("{run} / 6 tick / 6 fi", 0) == [waiting, malformed_at(7)]
  expect messages_for("{run} / oops / 6 tick", 0)
    == ["run: 1 violation not listed", malformed_at(6)]
}

test "past the limit, the largest deadline doesn't wrap around" {
  request = "timeout a completions={last_tick} ticks={last_tick}"
  expect messages_for("1 {request} / 2 complete x / {last_tick} {request}", 0)
    == ["run: 1 violation not listed"]
}

// Against the model

fn expect_same_as_model_with_every_limit(steps: [Step], is_cut_short: Bool) {
  ring = model.run([Step.submit] + steps, is_cut_short)
  put("run", ring.lines.join("\n") + if is_cut_short { "\noops" } else { "" })
  for limit in 0..=ring.found.size {
    var expected = ring.listed(limit).map(violation => Problem.violation(violation))
    left_out = ring.found.size - expected.size
    if left_out > 0 { expected.push(:not_listed(left_out)) }
    if is_cut_short {
      expected.push(:rejected(BadLine { line: ring.lines.size + 1, flaw: :malformed }))
    }

    expect check(limit).findings.map(finding => finding.problem) == expected
  }
}

test "generated traces agree with a ring, whatever the limit" (
  steps: List<Step>,
  is_cut_short: Bool,
) {
  expect_same_as_model_with_every_limit(steps, is_cut_short)
}

test "every three steps after a name is armed again agree with a ring, whatever the limit" {
  choices: List<Step> = [:wait(1), :complete, :cancel(:a), :fire(:a), :fire(:b), :arm(:a, 1, 1)]
  start: List<Step> = [:complete, :arm(:a, each(0..=2), each(0..=2)), :arm(:a, 0, 1)]
  is_cut_short = each(false, true)
  for later in model.every_series(choices, 3) {
    expect_same_as_model_with_every_limit(start + later, is_cut_short)
  }
}

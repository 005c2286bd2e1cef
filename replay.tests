import ./model { Step }

fn violations_in(text: Str) -> List<Violation> {
  parsed = recording.parse(text)
  expect parsed.bad_line is none
  find_violations(parsed.trace)
}

// Replays these lines, and returns the line and the fault of each violation.
fn faults(lines: [Str]) -> List<(Int, Fault)> {
  violations_in(lines.join("\n")).map(found => (found.line, found.fault))
}

const arm = "10 timeout a completions=2 ticks=5"

test "a violation has the line, the tick and the name of its firing" {
  expect violations_in("# run 7\n{arm}\n16 fire a")
    == [Violation { line: 3, tick: 16, timeout: "a", fault: :fired_late(15) }]
}

test "with too few completions, a timeout is due after T ticks" {
  expect faults([arm, "11 complete x", "14 fire a"]) == [(3, :fired_early(15))]
  expect faults([arm, "11 complete x", "15 fire a"]).is_empty()
  expect faults([arm, "11 complete x", "16 fire a"]) == [(3, :fired_late(15))]
}

test "a timeout is due at its Nth completion, if that comes first" {
  expect faults([arm, "11 complete x", "12 fire a", "13 complete y"]) == [(3, :fired_early(13))]
  expect faults([arm, "11 complete x", "13 complete y", "13 fire a"]).is_empty()
  expect faults([arm, "11 complete x", "13 complete y", "15 fire a"]) == [(4, :fired_late(13))]
}

test "an Nth completion at or after T ticks doesn't move the deadline" {
  expect faults([arm, "11 complete x", "15 complete y", "15 fire a"]).is_empty()
  expect faults([arm, "11 complete x", "17 complete y", "17 fire a"]) == [(4, :fired_late(15))]
}

test "on the arming tick, only the completions below the arming count" {
  expect faults(["10 complete x", arm, "10 complete y", "15 fire a"]).is_empty()
  expect faults([arm, "10 complete x", "10 complete y", "15 fire a"]) == [(4, :fired_late(10))]
}

test "a firing may be recorded above the Nth completion, on the same tick" {
  expect faults([arm, "11 complete x", "13 fire a", "13 complete y"]).is_empty()
}

test "submissions and other timeouts' firings aren't completions" {
  other = "10 timeout b completions=0 ticks=2"
  expect faults([arm, other, "11 submit x", "11 complete x", "12 fire b", "15 fire a"]).is_empty()
}

test "with N = 0 only the ticks count, and with T = 0 it's due at once" {
  expect faults(["0 timeout a completions=0 ticks=5", "1 complete x", "5 fire a"]).is_empty()
  expect faults(["3 timeout a completions=1 ticks=0", "4 fire a"]) == [(2, :fired_late(3))]
}

test "the largest numbers don't wrap around" {
  most = "18446744073709551615"
  expect faults(["{most} timeout a completions={most} ticks={most}", "{most} fire a"])
    == [(2, :fired_early(36893488147419103230))]
}

test "a firing of a timeout that hasn't been armed is reported" {
  expect faults(["0 fire a"]) == [(1, :never_armed)]
  expect faults(["10 fire a", arm, "15 fire a"]) == [(1, :never_armed)]
}

test "every firing after the first is reported, even on the right tick" {
  expect faults([arm, "15 fire a", "15 fire a", "90 fire a"])
    == [(3, :fired_again(2)), (4, :fired_again(2))]
}

test "an early firing isn't made good by a second one on time" {
  expect faults([arm, "12 fire a", "15 fire a"]) == [(2, :fired_early(15)), (3, :fired_again(2))]
}

test "a timeout that never fires is reported once the trace reaches its deadline" {
  expect faults([arm, "14 tick"]).is_empty()
  expect faults([arm, "15 tick"]) == [(1, :never_fired(15))]
  expect faults([arm, "90 submit x"]) == [(1, :never_fired(15))]
  expect faults([arm, "11 complete x", "12 complete y"]) == [(1, :never_fired(12))]
}

test "a firing above the arming doesn't count as that timeout's" {
  expect faults(["10 fire a", arm, "15 tick"]) == [(1, :never_armed), (2, :never_fired(15))]
}

test "violations are in the order of their lines" {
  expect faults([arm, "10 timeout b completions=0 ticks=1", "12 fire b", "20 tick"])
    == [(1, :never_fired(15)), (3, :fired_late(11))]
}

test "a timeout that's canceled before its deadline isn't expected to fire" {
  expect faults([arm, "14 cancel a", "90 tick"]).is_empty()
  expect faults([arm, "11 cancel a", "12 complete x", "12 complete y"]).is_empty()
}

test "a cancel once T ticks have elapsed is too late" {
  expect faults([arm, "15 cancel a"]) == [(1, :never_fired(15))]
  expect faults([arm, "15 cancel a", "15 fire a"]).is_empty()
  expect faults([arm, "16 cancel a", "17 fire a"]) == [(3, :fired_late(15))]
}

test "on the tick of the Nth completion, a cancel is in time only above it" {
  expect faults([arm, "11 complete x", "12 cancel a", "12 complete y"]).is_empty()
  expect faults([arm, "11 complete x", "12 complete y", "12 cancel a"]) == [(1, :never_fired(12))]
}

test "a firing after a cancel that was in time is reported" {
  expect faults([arm, "11 cancel a", "12 cancel a", "15 fire a", "15 fire a"])
    == [(4, :fired_after_cancel(2)), (5, :fired_again(4))]
}

test "a cancel doesn't excuse a firing above it" {
  expect faults([arm, "11 fire a", "12 cancel a"]) == [(2, :fired_early(15))]
}

test "a cancel of a timeout that hasn't been armed does nothing" {
  expect faults(["10 cancel a", arm, "11 cancel b", "15 tick"]) == [(2, :never_fired(15))]
}

const rearm = "13 timeout a completions=0 ticks=4"

test "a firing or a cancel below a new arming does nothing for the old timeout" {
  expect faults([arm, rearm, "14 cancel a"]) == [(1, :still_waiting(2))]
  expect faults([arm, rearm, "15 fire a"]) == [(1, :still_waiting(2)), (3, :fired_early(17))]
}

test "a timeout that loses its name never fired only if it was due on an earlier tick" {
  expect faults([arm, "11 complete x", "12 complete y", rearm]) == [(1, :never_fired(12))]
  expect faults([arm, "11 complete x", "13 complete y", rearm]) == [(1, :still_waiting(4))]
  expect faults([arm, rearm, "13 complete x", "13 complete y"]) == [(1, :still_waiting(2))]
}

test "a cancel that's too late doesn't free the name" {
  expect faults([arm, "11 complete x", "13 complete y", "13 cancel a", rearm])
    == [(1, :still_waiting(5))]
}

test "each timeout that's still waiting has the line of the arming just below it" {
  expect faults([arm, arm, arm]) == [(1, :still_waiting(2)), (2, :still_waiting(3))]
}

test "an early firing's due tick counts the completions after its name has passed on" {
  expect faults([arm, "12 fire a", rearm, "13 complete x", "14 complete y"])
    == [(2, :fired_early(14))]
}

test "a stale firing on the new timeout's due tick passes, if the new one never fires" {
  expect faults([arm, "11 cancel a", "12 timeout a completions=0 ticks=3", "15 fire a"]).is_empty()
}

const update = "12 update a completions=1 ticks=8"

test "a missed firing has the line and the tick of the last update that took effect" {
  expect violations_in("{arm}\n{update}\n20 update a completions=0 ticks=9")
    == [Violation { line: 2, tick: 12, timeout: "a", fault: :never_fired(20) }]

  expect violations_in("{arm}\n{update}\n{rearm}")
    == [Violation { line: 2, tick: 12, timeout: "a", fault: :still_waiting(3) }]
}

test "a missed firing is sorted by its update's line, and not its arming's" {
  expect faults([arm, "11 fire b", update, "20 tick"]) == [(2, :never_armed), (3, :never_fired(20))]
}

test "an update's N counts only the completions below it, even on its own tick" {
  expect faults([arm, "12 complete x", update, "20 fire a"]).is_empty()
  expect faults([arm, update, "12 complete x", "20 fire a"]) == [(4, :fired_late(12))]
}

test "an update with N = 0 stops the count, and one with T = 0 is due at once" {
  no_count = "11 update a completions=0 ticks=9"
  expect faults([arm, no_count, "12 complete x", "12 complete y", "20 fire a"]).is_empty()
  expect faults([arm, "12 update a completions=0 ticks=0", update]) == [(2, :never_fired(12))]
}

test "an updated timeout still fires only once" {
  expect faults([arm, update, "15 fire a", "20 fire a"])
    == [(3, :fired_early(20)), (4, :fired_again(3))]
}

test "an update isn't a completion, but it shows that time has passed" {
  other = "update b completions=0 ticks=1"
  expect faults([arm, "11 {other}", "11 {other}", "15 {other}"]) == [(1, :never_fired(15))]
}

test "an update doesn't reach an earlier or a later holder of its name" {
  expect faults([arm, rearm, "14 update a completions=0 ticks=9", "23 fire a"])
    == [(1, :still_waiting(2))]

  expect faults([update, rearm, "17 fire a"]).is_empty()
}

test "an update's largest numbers don't wrap around" {
  most = "18446744073709551615"
  expect faults([arm, "12 update a completions={most} ticks={most}", "{most} fire a"])
    == [(3, :fired_early(18446744073709551627))]
}

fn expect_same_as_model(steps: [Step]) {
  ring = model.run(steps)
  expect violations_in(ring.lines.join("\n")) == ring.found
}

test "generated traces agree with a ring that's run forward" (steps: List<Step>) {
  expect_same_as_model(steps)
}

test "generated traces of one busy name agree with a ring that's run forward" (steps: List<Step>) {
  expect_same_as_model(
    [Step.arm(:a, 3, 3)] + steps.map(step => match step {
      :update(_, completions, ticks) => :update(:a, completions, ticks)
      :arm(:b, completions, ticks) => :update(:a, completions, ticks)
      else => step
    })
  )
}

test "every five steps after an arming agree with a ring that's run forward" {
  arming = Step.arm(:a, each(0..=2), each(0..=2))
  for later in model.every_series(model.steps_for_a, 5) {
    expect_same_as_model([Step.complete, arming] + later)
  }
}

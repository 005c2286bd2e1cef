// Chooses which of a trace's violations are listed, if the caller limits them.
import bitset { BitSet }
import ./event { Event }
import ./recording
import ./replay { Violation }
import ./rules

// Says of each violation whether it's listed. The first `limit` are, and so is any later one that's
// the first to show something which is always reported: that a timeout fired twice, that one never
// fired although its deadline passed, or that a name fired more often than it had been armed.
pub fn choose(events: [Event], violations: [Violation], limit: Size) -> List<Bool> {
  proved require limit < violations.size, recording.is_valid(events)
  proved require every found in violations {
    any at in 0..events.size { rules.reports(found, events, at) }
  }

  claim result.size == violations.size
  claim every at in 0..result.size {
    result[at] == (at < limit or is_owed(events, violations, at))
  }

  // This takes a pass over the whole trace, which few traces need.
  has_waiting = violations[limit..].any(found => found.fault is :still_waiting(_))
  passed = if has_waiting { passed_deadlines(events) } else { BitSet() }

  var fired_twice = BitSet()  // each timeout is known by the line of its first firing
  var unarmed = Set<Str>()
  var is_listed = List<Bool>()
  for at, found in violations {
    invariant is_listed.size == at
    invariant every done in 0..at {
      is_listed[done] == (done < limit or is_owed(events, violations, done))
    }

    invariant every line: Int {
      fired_twice.has(line) == any done in 0..at { violations[done].fault == :fired_again(line) }
    }

    invariant every name: Str {
      unarmed.has(name) == any done in 0..at {
        violations[done].fault is :never_armed and violations[done].timeout == name
      }
    }

    is_always_listed = match found.fault {
      :fired_early(_) | :fired_late(_) | :fired_after_cancel(_) => false
      :never_fired(_) => true
      :still_waiting(_) => passed.has(found.line)
      :fired_again(first_line) => fired_twice.add(first_line)
      :never_armed => unarmed.add(found.timeout)
    }

    is_listed.push(at < limit or is_always_listed)
  }

  is_listed
}

// The lines of the armings and updates after which the trace has T ticks or N completions.
fn passed_deadlines(events: [Event]) -> BitSet {
  proved require recording.is_valid(events)

  claim every set in 0..events.size { result.has(events[set].line) == has_passed(events, set) }

  var lines = BitSet(), completions_below = 0
  last = events.last() else return lines
  for at, next in reverse events {
    invariant completions_below == rules.completion_ticks(events[at..]).size
    invariant every set in 0..events.size {
      lines.has(events[set].line) == (set >= at and has_passed(events, set))
    }

    if next.action is :complete { completions_below += 1 }
    :arm(request) | :update(request) = next.action else continue
    if last.tick - next.tick >= request.ticks or 0 < request.completions <= completions_below {
      lines.add(next.line)
    }
  }

  lines
}

// The claims above are written in these terms.

// Whether that violation is listed whatever the limit.
pub spec fn is_owed(events: [Event], violations: [Violation], at: Int) -> Bool {
  found = violations.get(at) else return false
  match found.fault {
    :fired_early(_) | :fired_late(_) | :fired_after_cancel(_) => false
    :never_fired(_) => true
    :still_waiting(_) => any set in 0..events.size {
      events[set].line == found.line and has_passed(events, set)
    }
    :fired_again(_) => every above in 0..at { violations[above].fault != found.fault }
    :never_armed => every above in 0..at {
      violations[above].fault is not :never_armed or violations[above].timeout != found.timeout
    }
  }
}

// Whether the event at `set` is an arming or an update whose due tick the trace reaches.
spec fn has_passed(events: [Event], set: Int) -> Bool {
  0 <= set < events.size
    and events[set].action is :arm(_) | :update(_)
    and rules.due_tick(events, set) <= events[events.size - 1].tick
}

// Chooses which of a trace's violations are listed, if the caller limits them.
import bitset { BitSet }
import ./event { Event }
import ./replay { Violation }

// Says of each violation whether it's listed. The first `limit` are, and so is any later one that's
// the first to show something which is always reported: that a timeout fired twice, that one never
// fired although its deadline passed, or that a name fired more often than it had been armed.
pub fn choose(events: [Event], violations: [Violation], limit: Size) -> List<Bool> {
  proved require limit < violations.size

  // This takes a pass over the whole trace, which few traces need.
  has_waiting = violations[limit..].any(found => found.fault is :still_waiting(_))
  passed = if has_waiting { passed_deadlines(events) } else { BitSet() }

  var fired_twice = BitSet()  // each timeout is known by the line of its first firing
  var unarmed = Set<Str>()
  var is_listed = List<Bool>()
  for at, found in violations {
    is_always_listed = match found.fault {
      :fired_early(_) | :fired_late(_) | :fired_after_cancel(_) => false
      :never_fired(_) => true
      :still_waiting(_) => passed.has(found.line)
      :fired_again(first_line) => fired_twice.add(first_line)
      :never_armed => unarmed.add(found.timeout)
    }

    is_listed.push(at < limit or is_always_listed)
  }

  is_listed
}

// The lines of the armings and updates after which the trace has T ticks or N completions.
fn passed_deadlines(events: [Event]) -> BitSet {
  var lines = BitSet(), completions_below = 0
  last = events.last() else return lines
  for next in reverse events {
    if next.action is :complete { completions_below += 1 }
    :arm(request) | :update(request) = next.action else continue
    if last.tick - next.tick >= request.ticks or 0 < request.completions <= completions_below {
      lines.add(next.line)
    }
  }

  lines
}

// Chooses which of a trace's violations are listed, if the caller limits them.
import ./event { Event }
import ./replay { Violation }

// Returns the positions of the first `limit` violations, and of any later one that's the first to
// show something which is always reported: that a timeout fired twice, that one never fired
// although its deadline passed, or that a name fired more often than it had been armed.
pub fn choose(events: [Event], violations: [Violation], limit: Size) -> List<Size> {
  // This takes a pass over the whole trace, which few traces need.
  completion_lines = if violations.any(found => found.fault is :still_waiting(_)) {
    events.filter_map(other => if other.action is :complete { other.line } else { none })
  } else {
    []
  }

  var listed = List<Size>()
  var fired_twice = Set<Int>()  // each timeout is known by the line of its first firing
  var unarmed = Set<Str>()
  for at, found in violations {
    is_always_listed = match found.fault {
      :fired_early(_) | :fired_late(_) | :fired_after_cancel(_) => false
      :never_fired(_) => true
      :still_waiting(_) => reaches_deadline(events, completion_lines, found.line)
      :fired_again(first_line) => fired_twice.add(first_line)
      :never_armed => unarmed.add(found.timeout)
    }

    if at < limit or is_always_listed { listed.push(at) }
  }

  listed
}

// Whether the trace has T ticks or N completions after the arming or the update on that line.
fn reaches_deadline(events: [Event], completion_lines: [Int], line: Int) -> Bool {
  set = events[events.partition_point(other => other.line < line)]
  :arm(request) | :update(request) = set.action else return false
  events[events.size - 1].tick - set.tick >= request.ticks
    or 0 < request.completions <= completion_lines.size
      and completion_lines[completion_lines.size - Int(request.completions)] > line
}

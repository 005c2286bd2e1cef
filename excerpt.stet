// The caller's limit on violations: which of a trace's are listed, and how many are only counted.
import bitset { BitSet }
import ./event { Event }
import ./recording
import ./replay { Violation }
import ./ringreplay { Problem }
import ./rules

// Returns the violations that are listed, and then the count of any that are left out.
pub fn as_problems(
  events: [Event],
  take violations: List<Violation>,
  max_violations: Size?,
) -> List<Problem> {
  proved require recording.is_valid(events)
  proved require every j in 0..violations.size {
    every i in 0..j { violations[i].line < violations[j].line }
  }

  proved require every found in violations {
    any at in 0..events.size { rules.reports(found, events, at) }
  }

  claim result == problems_for(events, old violations, max_violations)

  // The harm: a limit loses no violation without counting it, and alters or reorders none.
  claim result.is_empty() == (old violations).is_empty()
  claim result.sum(problem => violations_in(problem)) == (old violations).size
  claim every problem in result {
    problem is :not_listed(1..) or problem is :violation(found) and (old violations).has(found)
  }

  claim is_in_line_order(result)

  limit = max_violations else violations.size
  if violations.size <= limit { return violations.map(violation => :violation(violation)) }

  // The violations are moved and not copied, which pays for choosing among them.
  is_listed = choose(events, violations, limit)
  var problems = List<Problem>()
  problems.reserve(is_listed.count(flag => flag) + 1)
  for at, found in take violations {
    invariant problems == listed_among(events, old violations, limit, at)

    if is_listed[at] { problems.push(:violation(found)) }
  }

  left_out = is_listed.size - problems.size
  if left_out > 0 { problems.push(:not_listed(left_out)) }
  problems
}

// Says of each violation whether it's listed. The first `limit` are, and so is any later one that's
// the first to show something which is always reported: that a timeout fired twice, that one never
// fired although its deadline passed, or that a name fired more often than it had been armed.
pub fn choose(events: [Event], violations: [Violation], limit: Size) -> List<Bool> {
  proved require limit < violations.size, recording.is_valid(events)
  proved require every found in violations {
    any at in 0..events.size { rules.reports(found, events, at) }
  }

  claim result.size == violations.size
  claim every at in 0..result.size {
    result[at] == (at < limit or is_owed(events, violations, at))
  }

  // This takes a pass over the whole trace, which few traces need.
  has_waiting = violations[limit..].any(found => found.fault is :still_waiting(_))
  passed = if has_waiting { passed_deadlines(events) } else { BitSet() }

  var fired_twice = BitSet()  // each timeout is known by the line of its first firing
  var unarmed = Set<Str>()
  var is_listed = List<Bool>()
  for at, found in violations {
    invariant is_listed.size == at
    invariant every done in 0..at {
      is_listed[done] == (done < limit or is_owed(events, violations, done))
    }

    invariant every line: Int {
      fired_twice.has(line) == any done in 0..at { violations[done].fault == :fired_again(line) }
    }

    invariant every name: Str {
      unarmed.has(name) == any done in 0..at {
        violations[done].fault is :never_armed and violations[done].timeout == name
      }
    }

    is_always_listed = match found.fault {
      :fired_early(_) | :fired_late(_) | :fired_after_cancel(_) => false
      :never_fired(_) => true
      :still_waiting(_) => passed.has(found.line)
      :fired_again(first_line) => fired_twice.add(first_line)
      :never_armed => unarmed.add(found.timeout)
    }

    is_listed.push(at < limit or is_always_listed)
  }

  is_listed
}

// The lines of the armings and updates after which the trace has T ticks or N completions.
fn passed_deadlines(events: [Event]) -> BitSet {
  proved require recording.is_valid(events)

  claim every set in 0..events.size { result.has(events[set].line) == has_passed(events, set) }

  var lines = BitSet(), completions_below = 0
  last = events.last() else return lines
  for at, next in reverse events {
    invariant completions_below == rules.completion_ticks(events[at..]).size
    invariant every set in 0..events.size {
      lines.has(events[set].line) == (set >= at and has_passed(events, set))
    }

    if next.action is :complete { completions_below += 1 }
    :arm(request) | :update(request) = next.action else continue
    if last.tick - next.tick >= request.ticks or 0 < request.completions <= completions_below {
      lines.add(next.line)
    }
  }

  lines
}

// The claims above are written in these terms.

pub spec fn problems_for(
  events: [Event],
  violations: [Violation],
  max_violations: Size?,
) -> [Problem] {
  limit = max_violations else return violations.map(violation => Problem.violation(violation))
  listed = listed_among(events, violations, limit, violations.size)
  left_out = violations.size - listed.size
  listed + if left_out > 0 { [Problem.not_listed(left_out)] } else { [] }
}

// Those that are listed, of the first `end` violations.
spec fn listed_among(events: [Event], violations: [Violation], limit: Int, end: Int) -> [Problem] {
  require end <= violations.size

  claim result.size <= max(end, 0)
  claim if end <= limit {
    result == violations[..max(end, 0)].map(violation => Problem.violation(violation))
  }

  if end <= 0 { return [] }
  at = end - 1
  is_listed = at < limit or is_owed(events, violations, at)
  listed_among(events, violations, limit, at)
    + if is_listed { [Problem.violation(violations[at])] } else { [] }
}

// How many violations it stands for.
spec fn violations_in(problem: Problem) -> Int {
  match problem {
    :violation(_) => 1
    :not_listed(count) => count
    :rejected(_) | :unreadable(_) | :no_events | :changed => 0
  }
}

// The violations come first, in the order of their lines.
spec fn is_in_line_order(problems: [Problem]) -> Bool {
  every j in 0..problems.size {
    every i in 0..j {
      problems[i] is :violation(above)
        and if problems[j] is :violation(below) { above.line < below.line }
    }
  }
}

// Whether that violation is listed whatever the limit.
pub spec fn is_owed(events: [Event], violations: [Violation], at: Int) -> Bool {
  found = violations.get(at) else return false
  match found.fault {
    :fired_early(_) | :fired_late(_) | :fired_after_cancel(_) => false
    :never_fired(_) => true
    :still_waiting(_) => any set in 0..events.size {
      events[set].line == found.line and has_passed(events, set)
    }
    :fired_again(_) => every above in 0..at { violations[above].fault != found.fault }
    :never_armed => every above in 0..at {
      violations[above].fault is not :never_armed or violations[above].timeout != found.timeout
    }
  }
}

// Whether the event at `set` is an arming or an update whose due tick the trace reaches.
spec fn has_passed(events: [Event], set: Int) -> Bool {
  0 <= set < events.size
    and events[set].action is :arm(_) | :update(_)
    and rules.due_tick(events, set) <= events[events.size - 1].tick
}

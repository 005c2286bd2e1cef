// Replays one trace, and finds the lines on which a timeout misbehaved.
//
// The first pass notes what happened to each timeout, and the second judges each event. They're
// separate because a timeout that fires early may be due at a completion that's yet to come.
import ./event { Event, Request }
import ./recording { Recording }
import ./rules

// What a timeout did wrong. `due` is the tick on which it should have fired. That's T after an
// arming or an update at most, which may not fit in 64 bits.
pub type Fault =
  | fired_early(due: i128)
  | fired_late(due: i128)
  | never_fired(due: i128)
  | still_waiting(rearm_line: Int)
  | fired_again(first_line: Int)
  | fired_after_cancel(cancel_line: Int)
  | never_armed

// A fault, with the line and the tick of the event that shows it.
pub data Violation { line: Int, tick: u64, timeout: Text, fault: Fault }

data Deadline {
  set_at: Size,  // the position of an arming or an update among the events
  expiry: i128,  // that event's tick plus T
  completions_wanted: u64,
  completions_before: Size,  // how many had arrived by then
}

data Timeout {
  armed_at: Size,             // a position among the events
  deadline: Deadline,         // from its last update that took effect, or else its arming
  fired_at: Size? = none,     // the position of its first firing
  canceled_at: Size? = none,  // the position of the first cancel that came before its deadline
  rearmed_at: Size? = none,   // the position of the next arming of its name
}

// What the first pass learns.
data History {
  completion_ticks: List<u64> = [],
  timeouts: List<Timeout> = [],      // one for each arming
  holders: Map<Text, Size> = Map(),  // for each name, which of those has it now
  owners: List<Size?> = [],          // for each event, which of those it belongs to
}

// Returns the trace's violations in the order of their lines.
pub fn find_violations(trace: Recording) -> List<Violation> {
  spec events = trace.events

  // Every fault is reported, once, and nothing else is.
  claim every at in 0..events.size {
    rules.fault_at(events, at) is none or any found in result { rules.reports(found, events, at) }
  }

  claim every found in result {
    any at in 0..events.size { rules.reports(found, events, at) }
  }

  claim every j in 0..result.size {
    every i in 0..j { result[i].line < result[j].line }
  }

  var history = History {}
  for at in 0..trace.events.size {
    // The history says what the rules say, of the events so far.
    invariant history.covers(events, at)

    history.note(trace.events, at)
  }

  var violations = List<Violation>()
  for at, next in trace.events {
    // Every fault so far is reported, and nothing else is.
    invariant every done in 0..at {
      rules.fault_at(events, done) is none
        or any found in violations { rules.reports(found, events, done) }
    }

    invariant every found in violations {
      any done in 0..at { rules.reports(found, events, done) }
    }

    name = next.timeout_name() else continue
    fault = history.fault_at(trace.events, at) else continue
    violations.push(Violation { line: next.line, tick: next.tick, timeout: name, fault })
  }

  violations
}

// The same for the events above a bad line, where the rest of the last event's tick may be lost.
pub fn find_violations_if_cut_short(trace: Recording) -> List<Violation> {
  // Just two faults are left out, and the rest keep their order.
  spec last_tick = trace.events.last()?.tick else 0

  claim result == find_violations(trace).filter(found => {
    not (found.fault is :never_fired(due) and due == last_tick)
      and not (found.fault is :fired_early(_) and found.tick == last_tick)
  })

  last = trace.events.last() else return []
  var violations = find_violations(trace)
  violations.retain(found => not found.depends_on_rest_of(last.tick))
  violations
}

// The rest of a tick could hold a firing that's missing, or the completion that makes one due.
fn Violation.depends_on_rest_of(self, tick: u64) -> Bool {
  match @fault {
    :never_fired(due) => due == tick
    :fired_early(_) => @tick == tick
    :still_waiting(_) => false
    :fired_late(_) | :fired_again(_) | :fired_after_cancel(_) | :never_armed => false
  }
}

fn History.note(edit self, events: [Event], at: Size) {
  proved require at < events.size, recording.is_valid(events), @covers(events, at)

  claim @covers(events, at + 1)

  next = events[at]
  if next.action is :complete { @completion_ticks.push(next.tick) }

  var owner = if next.timeout_name() is some(name) { @holders.get(name) } else { none }
  if owner is some(index) { @timeouts[index].note(events, at, @completion_ticks.size) }
  if next.action is :arm(request) {
    owner = @timeouts.size
    @holders[request.name] = @timeouts.size
    deadline = Deadline(request, at, next.tick, @completion_ticks.size)
    @timeouts.push(Timeout { armed_at: at, deadline })
  }

  @owners.push(owner)
}

// Notes an event that names this timeout, and that has `arrived` completions above it.
fn Timeout.note(edit self, events: [Event], at: Size, arrived: Size) {
  proved require rules.reaches(events, @armed_at, at), recording.is_valid(events)
  proved require @covers(events, at), arrived == rules.completion_ticks(events[..at]).size

  claim @armed_at == old @armed_at and @covers(events, at + 1)

  next = events[at]
  is_in_time = next.tick < @deadline.expiry and not @deadline.has_enough(arrived)
  prove is_in_time == rules.is_before_deadline(events, @deadline.set_at, at)

  // The rules let any cancel stop an update. That's the same, since it was in time if this is.
  prove every above in 0..at {
    if is_in_time
        and rules.reaches(events, @armed_at, above)
        and events[above].action is :cancel(_) {
      rules.is_timely_cancel(events, @armed_at, above)
    }
  } by {
    earlier_cancel_is_in_time(events, @armed_at, above, at)
  }

  match next.action {
    :tick | :submit | :complete => {}
    :arm(_) => @rearmed_at = at
    :update(request) => if is_in_time and not @has_ended() {
      @deadline = Deadline(request, at, next.tick, arrived)
    }
    :fire(_) => if @fired_at is none { @fired_at = at }
    :cancel(_) => if is_in_time and @canceled_at is none { @canceled_at = at }
  }
}

fn Timeout.has_ended(self) -> Bool { @fired_at is not none or @canceled_at is not none }

fn History.fault_at(self, events: [Event], at: Size) -> Fault? {
  proved require at < events.size, recording.is_valid(events), @covers(events, events.size)

  claim result == rules.fault_at(events, at)

  match events[at].action {
    :tick | :submit | :complete | :cancel(_) => none
    :arm(_) | :update(_) => @timeouts[try @owners[at]].missed_firing(events, at, @completion_ticks)
    :fire(_) => {
      owner = @owners[at] else return :never_armed
      @timeouts[owner].firing_fault(events, at, @completion_ticks)
    }
  }
}

// A timeout that never fires has no line of its own, so it's reported where its deadline was set.
fn Timeout.missed_firing(self, events: [Event], at: Size, completion_ticks: [u64]) -> Fault? {
  proved require recording.is_valid(events), @covers(events, events.size)
  proved require completion_ticks == rules.completion_ticks(events)

  claim result
    == if at == @deadline.set_at { rules.missed_firing(events, @armed_at, at) } else { none }

  proof due_is_right(@deadline, events)
  if at != @deadline.set_at or @has_ended() { return none }

  due = @deadline.due(completion_ticks)
  if @rearmed_at is some(again) {
    if due < events[again].tick { :never_fired(due) } else { :still_waiting(events[again].line) }
  } else {
    if due <= events[events.size - 1].tick { :never_fired(due) } else { none }
  }
}

fn Timeout.firing_fault(self, events: [Event], at: Size, completion_ticks: [u64]) -> Fault? {
  proved require at < events.size,
    rules.is_firing(events, @armed_at, at),
    @covers(events, events.size)
  proved require completion_ticks == rules.completion_ticks(events)

  claim result == rules.firing_fault(events, @armed_at, at)

  proof due_is_right(@deadline, events)
  proof ending_fixes_deadline(events, @armed_at, at, events.size)
  if @fired_at is some(first) and first < at { return :fired_again(events[first].line) }
  if @canceled_at is some(cancel) and cancel < at {
    return :fired_after_cancel(events[cancel].line)
  }

  due = @deadline.due(completion_ticks)
  tick = i128(events[at].tick)
  if tick < due { :fired_early(due) } else if tick > due { :fired_late(due) } else { none }
}

fn Deadline.new(request: Request, at: Size, tick: u64, arrived: Size) -> Deadline {
  Deadline {
    set_at: at,
    expiry: i128(tick) + i128(request.ticks),
    completions_wanted: request.completions,
    completions_before: arrived,
  }
}

// The tick on which its timeout should fire, given the ticks of all the trace's completions.
fn Deadline.due(self, completion_ticks: [u64]) -> i128 {
  if not @has_enough(completion_ticks.size) { return @expiry }
  nth = completion_ticks[@completions_before + Int(@completions_wanted) - 1]
  min(i128(nth), @expiry)
}

// Whether its Nth completion is among the trace's first `arrived` completions.
fn Deadline.has_enough(self, arrived: Size) -> Bool {
  0 < @completions_wanted <= arrived - @completions_before
}

// Whether the history is right about the events above `end`.
spec fn History.covers(self, events: [Event], end: Int) -> Bool {
  0 <= end <= events.size
    and @completion_ticks == rules.completion_ticks(events[..end])
    and (every timeout in @timeouts { timeout.covers(events, end) })
    and (every j in 0..@timeouts.size {
      every i in 0..j { @timeouts[i].armed_at < @timeouts[j].armed_at }
    })
    and (every name: Str {
      @stands_for(@holders.get(name), rules.latest_arming(events, name, end))
    })
    and @owners.size == end
    and every at in 0..end { @stands_for(@owners[at], owner_of(events, at)) }
}

// Whether `index` picks the timeout that was armed at that position, or both are none.
spec fn History.stands_for(self, index: Size?, armed: Int?) -> Bool {
  if index is some(i) {
    i < @timeouts.size and armed == @timeouts[i].armed_at
  } else {
    armed is none
  }
}

// An arming belongs to the timeout that it starts.
spec fn owner_of(events: [Event], at: Int) -> Int? {
  require 0 <= at < events.size

  rules.latest_arming(events, try events[at].timeout_name(), at + 1)
}

spec fn Timeout.covers(self, events: [Event], end: Int) -> Bool {
  @armed_at < end <= events.size
    and events[@armed_at].action is :arm(_)
    and @deadline.set_at == rules.deadline_set_at(events, @armed_at, end)
    and @deadline.matches(events)
    and @fired_at == rules.first_firing(events, @armed_at, end)
    and @canceled_at == rules.first_timely_cancel(events, @armed_at, end)
    and @rearmed_at == rules.rearming(events, @armed_at, end)
}

spec fn Deadline.matches(self, events: [Event]) -> Bool {
  @set_at < events.size
    and events[@set_at].action is :arm(request) | :update(request)
    and @expiry == events[@set_at].tick + request.ticks
    and @completions_wanted == request.completions
    and @completions_before == rules.completion_ticks(events[..@set_at]).size
}

proof fn due_is_right(deadline: Deadline, events: [Event]) {
  require deadline.matches(events)

  // A proof's lists have no size limit, but `Deadline.due` is ordinary code, whose lists do.
  require events.size <= Size.max_items()

  claim deadline.due(rules.completion_ticks(events)) == rules.due_tick(events, deadline.set_at)
}

proof fn ending_fixes_deadline(events: [Event], armed: Int, ended: Int, end: Int) {
  require rules.reaches(events, armed, ended), events[ended].action is :fire(_) | :cancel(_)
  require ended <= end

  claim rules.deadline_set_at(events, armed, end) == rules.deadline_set_at(events, armed, ended)
}

proof fn earlier_cancel_is_in_time(events: [Event], armed: Int, cancel: Int, at: Int) {
  require recording.is_valid(events), cancel < at
  require rules.reaches(events, armed, cancel), events[cancel].action is :cancel(_)
  require rules.is_before_deadline(events, rules.deadline_set_at(events, armed, at), at)

  claim rules.is_timely_cancel(events, armed, cancel)
}

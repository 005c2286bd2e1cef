// When a timeout is due and what counts as a fault, said directly of a trace's events. These
// definitions are never compiled. replay.stet is proved to agree with them, and shares no code.
//
// `armed` and `at` are positions among the events.
import ./event { Event }
import ./replay { Fault, Violation }

// The ticks on which these events' completions arrived.
pub spec fn completion_ticks(events: [Event]) -> [u64] {
  events.filter(other => other.action is :complete).map(completion => completion.tick)
}

// The earlier of the tick of the Nth completion after the arming, and the arming tick plus T.
pub spec fn due_tick(events: [Event], armed: Int) -> i128 {
  require 0 <= armed < events.size

  :arm(request) = events[armed].action else return 0
  expiry = events[armed].tick + request.ticks
  nth = completion_ticks(events[armed..]).get(request.completions - 1) else return expiry
  min(nth, expiry)
}

// Whether the event at `at` comes after the arming, but before both T ticks and N completions.
pub spec fn is_before_deadline(events: [Event], armed: Int, at: Int) -> Bool {
  0 <= armed < at < events.size
    and events[armed].action is :arm(request)
    and events[at].tick < events[armed].tick + request.ticks
    and not 0 < request.completions <= completion_ticks(events[armed..at]).size
}

pub spec fn is_firing(events: [Event], armed: Int, at: Int) -> Bool {
  0 <= armed < at < events.size and events[at].action is :fire(name) and events[armed].arms(name)
}

pub spec fn is_timely_cancel(events: [Event], armed: Int, at: Int) -> Bool {
  is_before_deadline(events, armed, at)
    and events[at].action is :cancel(name)
    and events[armed].arms(name)
}

// The position of the timeout's first firing above `end`.
pub spec fn first_firing(events: [Event], armed: Int, end: Int) -> Int? {
  claim if result is some(first) { first < end and is_firing(events, armed, first) }
  claim every at in 0..(result else end) { not is_firing(events, armed, at) }

  range_list(0, end).find_where(at => is_firing(events, armed, at))
}

pub spec fn first_timely_cancel(events: [Event], armed: Int, end: Int) -> Int? {
  claim if result is some(first) { first < end and is_timely_cancel(events, armed, first) }
  claim every at in 0..(result else end) { not is_timely_cancel(events, armed, at) }

  range_list(0, end).find_where(at => is_timely_cancel(events, armed, at))
}

// The fault that's reported at an event, if any.
pub spec fn fault_at(events: [Event], at: Int) -> Fault? {
  require 0 <= at < events.size

  match events[at].action {
    :tick | :submit | :complete | :update(_) | :cancel(_) => none
    :arm(_) => {
      if first_firing(events, at, events.size) is not none { return none }
      if first_timely_cancel(events, at, events.size) is not none { return none }
      due = due_tick(events, at)
      if due <= events[events.size - 1].tick { :never_fired(due) } else { none }
    }
    :fire(name) => {
      armed = events[..at].find_where(earlier => earlier.arms(name)) else return :never_armed
      if first_firing(events, armed, at) is some(first) { return :fired_again(events[first].line) }
      if first_timely_cancel(events, armed, at) is some(cancel) {
        return :fired_after_cancel(events[cancel].line)
      }

      due = due_tick(events, armed)
      if events[at].tick < due { return :fired_early(due) }
      if events[at].tick > due { :fired_late(due) } else { none }
    }
  }
}

// Whether a violation has the line, the tick, the timeout and the fault of the event at `at`.
pub spec fn reports(violation: Violation, events: [Event], at: Int) -> Bool {
  0 <= at < events.size
    and violation.line == events[at].line
    and violation.tick == events[at].tick
    and fault_at(events, at) == violation.fault
    and (events[at].arms(violation.timeout)
      or events[at].action is :fire(name) and name == violation.timeout)
}

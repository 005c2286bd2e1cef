// When a timeout is due and what counts as a fault, said directly of a trace's events. These
// definitions are never compiled. replay.stet is proved to agree with them, and shares no code.
//
// `armed`, `set` and `at` are positions among the events. `armed` is that of a timeout's arming,
// and `set` that of the arming or the update that set its deadline.
import ./event { Event }
import ./replay { Fault, Violation }

// The ticks on which these events' completions arrived.
pub spec fn completion_ticks(events: [Event]) -> [u64] {
  events.filter(other => other.action is :complete).map(completion => completion.tick)
}

// The earlier of the tick of the Nth completion after `set`, and that event's tick plus T.
pub spec fn due_tick(events: [Event], set: Int) -> i128 {
  require 0 <= set < events.size

  :arm(request) | :update(request) = events[set].action else return 0
  expiry = events[set].tick + request.ticks
  nth = completion_ticks(events[set..]).get(request.completions - 1) else return expiry
  min(nth, expiry)
}

// Whether the event at `at` comes after `set`, but before both T ticks and N completions.
pub spec fn is_before_deadline(events: [Event], set: Int, at: Int) -> Bool {
  0 <= set < at < events.size
    and events[set].action is :arm(request) | :update(request)
    and events[at].tick < events[set].tick + request.ticks
    and not 0 < request.completions <= completion_ticks(events[set..at]).size
}

// The position of the name's latest arming above `end`.
pub spec fn latest_arming(events: [Event], name: Str, end: Int) -> Int? {
  require end <= events.size

  claim if result is some(armed) { 0 <= armed < end and events[armed].arms(name) }
  claim every at in (result else -1) + 1..end { not events[at].arms(name) }

  if end <= 0 { return none }
  if events[end - 1].arms(name) { end - 1 } else { latest_arming(events, name, end - 1) }
}

// Whether the event at `at` names that timeout, and comes while the timeout still holds its name.
pub spec fn reaches(events: [Event], armed: Int, at: Int) -> Bool {
  0 <= armed < at < events.size
    and events[armed].action is :arm(request)
    and events[at].names(request.name)
    and latest_arming(events, request.name, at) == armed
}

pub spec fn is_firing(events: [Event], armed: Int, at: Int) -> Bool {
  reaches(events, armed, at) and events[at].action is :fire(_)
}

pub spec fn is_rearming(events: [Event], armed: Int, at: Int) -> Bool {
  reaches(events, armed, at) and events[at].action is :arm(_)
}

pub spec fn is_timely_cancel(events: [Event], armed: Int, at: Int) -> Bool {
  reaches(events, armed, at)
    and events[at].action is :cancel(_)
    and is_before_deadline(events, deadline_set_at(events, armed, at), at)
}

// The position of the timeout's last update above `end` that took effect, or else of its arming.
pub spec fn deadline_set_at(events: [Event], armed: Int, end: Int) -> Int {
  claim result == armed
    or result < end and reaches(events, armed, result) and events[result].action is :update(_)

  decreases max(end - armed, 0)

  if end <= armed { return armed }
  at = end - 1
  set = deadline_set_at(events, armed, at)

  // Any cancel above an update that's in time was in time too.
  takes_effect = reaches(events, armed, at)
    and events[at].action is :update(_)
    and is_before_deadline(events, set, at)
    and every above in 0..at {
      not (reaches(events, armed, above) and events[above].action is :fire(_) | :cancel(_))
    }

  if takes_effect { at } else { set }
}

// The position of the timeout's first firing above `end`.
pub spec fn first_firing(events: [Event], armed: Int, end: Int) -> Int? {
  claim if result is some(first) { first < end and is_firing(events, armed, first) }
  claim every at in 0..(result else end) { not is_firing(events, armed, at) }

  range_list(0, end).find_where(at => is_firing(events, armed, at))
}

pub spec fn first_timely_cancel(events: [Event], armed: Int, end: Int) -> Int? {
  claim if result is some(first) { first < end and is_timely_cancel(events, armed, first) }
  claim every at in 0..(result else end) { not is_timely_cancel(events, armed, at) }

  range_list(0, end).find_where(at => is_timely_cancel(events, armed, at))
}

pub spec fn rearming(events: [Event], armed: Int, end: Int) -> Int? {
  claim if result is some(first) { first < end and is_rearming(events, armed, first) }
  claim every at in 0..(result else end) { not is_rearming(events, armed, at) }

  range_list(0, end).find_where(at => is_rearming(events, armed, at))
}

// The fault that's reported at an event, if any.
pub spec fn fault_at(events: [Event], at: Int) -> Fault? {
  require 0 <= at < events.size

  match events[at].action {
    :tick | :submit | :complete | :cancel(_) => none
    :arm(request) | :update(request) => {
      armed = latest_arming(events, request.name, at + 1) else return none
      if at == deadline_set_at(events, armed, events.size) {
        missed_firing(events, armed, at)
      } else {
        none
      }
    }
    :fire(name) => {
      armed = latest_arming(events, name, at) else return :never_armed
      firing_fault(events, armed, at)
    }
  }
}

pub spec fn missed_firing(events: [Event], armed: Int, set: Int) -> Fault? {
  require 0 <= set < events.size

  if first_firing(events, armed, events.size) is not none { return none }
  if first_timely_cancel(events, armed, events.size) is not none { return none }
  due = due_tick(events, set)
  if rearming(events, armed, events.size) is some(again) and due >= events[again].tick {
    return :still_waiting(events[again].line)
  }

  if due <= events[events.size - 1].tick { :never_fired(due) } else { none }
}

pub spec fn firing_fault(events: [Event], armed: Int, at: Int) -> Fault? {
  require 0 <= armed < at < events.size

  if first_firing(events, armed, at) is some(first) { return :fired_again(events[first].line) }
  if first_timely_cancel(events, armed, at) is some(cancel) {
    return :fired_after_cancel(events[cancel].line)
  }

  due = due_tick(events, deadline_set_at(events, armed, at))
  if events[at].tick < due { return :fired_early(due) }
  if events[at].tick > due { :fired_late(due) } else { none }
}

// Whether a violation has the line, the tick, the timeout and the fault of the event at `at`.
pub spec fn reports(violation: Violation, events: [Event], at: Int) -> Bool {
  0 <= at < events.size
    and violation.line == events[at].line
    and violation.tick == events[at].tick
    and fault_at(events, at) == violation.fault
    and events[at].names(violation.timeout)
}

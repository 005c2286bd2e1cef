// What must never happen to a user, proved of the real replay. These laws are stated without
// rules.stet, so they would catch a mistake in it. This file is only here for its proofs.

// The same line in ringreplay.stet doesn't cover this file, which it doesn't import.
must be proved

import ./event { Event }
import ./recording { Recording }
import ./replay { Violation, find_violations, find_violations_if_cut_short }
import ./rules

// A timeout that fires twice is always reported, whatever else happened to it.
pub proof fn second_firing_is_reported(trace: Recording, armed: Int, first: Int, second: Int) {
  spec events = trace.events

  require first < second, fires(events, armed, first), fires(events, armed, second)

  claim any found in find_violations(trace) {
    found.line == events[second].line and found.fault is :fired_again(_)
  }
}

// A firing above the arming isn't that timeout's, but it doesn't go unnoticed either.
pub proof fn unarmed_firing_is_reported(trace: Recording, fired: Int) {
  spec events = trace.events

  require 0 <= fired < events.size, events[fired].action is :fire(_)
  require every armed in 0..fired { not fires(events, armed, fired) }

  claim any found in find_violations(trace) { found.line == events[fired].line }
}

// A timeout that never fires is reported if the trace reaches its deadline with no cancel before.
pub proof fn lost_timeout_is_reported(trace: Recording, armed: Int) {
  spec events = trace.events

  require 0 <= armed < events.size, has_expired(events, armed, events.size - 1)
  require every at in armed..events.size { not fires(events, armed, at) }
  require every at in armed..events.size {
    if cancels(events, armed, at) { has_expired(events, armed, at) }
  }

  claim any found in find_violations(trace) {
    found.line == events[armed].line and found.fault is :never_fired(_)
  }

  due_by_expiry(events, armed, events.size - 1)
  prove rules.fault_at(events, armed) is some(:never_fired(_))
}

// A timeout that's canceled before its deadline is never reported for failing to fire.
pub proof fn canceled_timeout_is_not_expected(trace: Recording, armed: Int, cancel: Int) {
  spec events = trace.events

  require 0 <= armed < cancel < events.size
  require cancels(events, armed, cancel), not has_expired(events, armed, cancel)

  claim every found in find_violations(trace) { found.line != events[armed].line }

  prove rules.is_timely_cancel(events, armed, cancel)
}

// A firing after a cancel that came before the deadline is reported, whatever its tick.
pub proof fn firing_after_cancel_is_reported(
  trace: Recording,
  armed: Int,
  cancel: Int,
  fired: Int,
) {
  spec events = trace.events

  require cancels(events, armed, cancel), not has_expired(events, armed, cancel)
  require cancel < fired, fires(events, armed, fired)

  claim any found in find_violations(trace) {
    found.line == events[fired].line and found.fault is :fired_after_cancel(_) | :fired_again(_)
  }

  prove rules.is_timely_cancel(events, armed, cancel)
}

// A firing on a later tick than one on which the timeout had expired is reported.
pub proof fn late_firing_is_reported(trace: Recording, armed: Int, expired: Int, fired: Int) {
  spec events = trace.events

  require 0 <= armed <= expired < fired < events.size, fires(events, armed, fired)
  require has_expired(events, armed, expired), events[expired].tick < events[fired].tick

  claim any found in find_violations(trace) { found.line == events[fired].line }

  due_by_expiry(events, armed, expired)
}

// So is one after more than T ticks, even if the trace has no event between its deadline and then.
pub proof fn overdue_firing_is_reported(trace: Recording, armed: Int, fired: Int) {
  spec events = trace.events

  require fires(events, armed, fired), is_overdue(events, armed, fired)

  claim any found in find_violations(trace) { found.line == events[fired].line }
}

// A firing is reported if the timeout hasn't expired by the end of that tick.
pub proof fn early_firing_is_reported(trace: Recording, armed: Int, fired: Int) {
  spec events = trace.events

  require 0 <= armed < fired < events.size, fires(events, armed, fired)
  require every at in armed..events.size {
    if events[at].tick <= events[fired].tick { not has_expired(events, armed, at) }
  }

  claim any found in find_violations(trace) { found.line == events[fired].line }

  if events[armed].action is :arm(request) {
    nth_completion_arrives(events[armed..], request.completions)
  }
}

// A timeout that fires once, on the tick on which it expires, is never named in a violation.
pub proof fn punctual_timeout_is_not_reported(
  trace: Recording,
  armed: Int,
  expired: Int,
  fired: Int,
) {
  spec events = trace.events

  require fires(events, armed, fired)
  require every at in 0..events.size { at == fired or not names_firing(events, armed, at) }
  require every at in armed..fired {
    if cancels(events, armed, at) { has_expired(events, armed, at) }
  }

  // It expires on the tick of its firing, and no sooner.
  require has_expired(events, armed, expired), events[expired].tick == events[fired].tick
  require not is_overdue(events, armed, fired)
  require every at in armed..fired {
    if events[at].tick < events[fired].tick { not has_expired(events, armed, at) }
  }

  claim every found in find_violations(trace) { not events[armed].arms(found.timeout) }

  due_by_expiry(events, armed, expired)
  if events[armed].action is :arm(request) {
    nth_completion_arrives(events[armed..], request.completions)
  }

  // So it's due neither later nor sooner than it fired, and what's left is to rule out a cancel.
  prove rules.due_tick(events, armed) == events[fired].tick
  if rules.first_timely_cancel(events, armed, fired) is some(cancel) {
    timely_cancel_is_before_expiry(events, armed, cancel)
  }
}

// Nor is one that's still waiting when the trace ends.
pub proof fn pending_timeout_is_not_reported(trace: Recording, armed: Int) {
  spec events = trace.events

  require 0 <= armed < events.size, events[armed].action is :arm(_)
  require every at in 0..events.size { not names_firing(events, armed, at) }
  require not has_expired(events, armed, events.size - 1)

  claim every found in find_violations(trace) { not events[armed].arms(found.timeout) }

  prove rules.fault_at(events, armed) is none
}

// In the laws below, `trace` has the events above a bad line.

// A second firing there is always reported, even on the last good tick.
pub proof fn second_firing_survives_a_cut(trace: Recording, armed: Int, first: Int, second: Int) {
  spec events = trace.events

  require first < second, fires(events, armed, first), fires(events, armed, second)

  claim any found in find_violations_if_cut_short(trace) {
    found.line == events[second].line and found.fault is :fired_again(_)
  }
}

// So is a timeout that was due before the last good tick, never fired and wasn't canceled in time.
pub proof fn lost_timeout_survives_a_cut(trace: Recording, armed: Int, expired: Int) {
  spec events = trace.events
  spec last = events.size - 1

  require is_overdue(events, armed, last)
    or has_expired(events, armed, expired) and events[expired].tick < events[last].tick
  require every at in armed..events.size { not fires(events, armed, at) }
  require every at in armed..events.size {
    if cancels(events, armed, at) { has_expired(events, armed, at) }
  }

  claim any found in find_violations_if_cut_short(trace) {
    found.line == events[armed].line and found.fault is :never_fired(_)
  }

  if not is_overdue(events, armed, last) { due_by_expiry(events, armed, expired) }
  if rules.first_timely_cancel(events, armed, events.size) is some(cancel) {
    timely_cancel_is_before_expiry(events, armed, cancel)
  }
}

// No timeout is blamed for what the lost events could have put right: however the run went on, it
// would be reported in the whole trace too.
pub proof fn cut_blames_no_innocent_timeout(trace: Recording, whole: Recording, found: Violation) {
  spec events = trace.events

  require events.size <= whole.events.size, whole.events[..events.size] == events
  require find_violations_if_cut_short(trace).has(found)

  claim any other in find_violations(whole) { other.timeout == found.timeout }

  prove find_violations(trace).has(found)
  prove every at in 0..events.size {
    if rules.reports(found, events, at) {
      any other in find_violations(whole) { other.timeout == found.timeout }
    }
  } by {
    if events[at].action is :arm(_) {
      lost_timeout_stays_wrong(events, whole.events, at)
      if rules.first_firing(whole.events, at, whole.events.size) is some(fired) {
        prove rules.fault_at(whole.events, fired) is not none
      }
    } else {
      bad_firing_stays_wrong(events, whole.events, at)
    }
  }
}

// Whether T ticks have elapsed or N completions have arrived, once the event at `at` has happened.
spec fn has_expired(events: [Event], armed: Int, at: Int) -> Bool {
  0 <= armed <= at < events.size
    and events[armed].action is :arm(request)
    and (events[at].tick - events[armed].tick >= request.ticks
      or 0 < request.completions <= events[armed..=at].count(other => other.action is :complete))
}

spec fn is_overdue(events: [Event], armed: Int, at: Int) -> Bool {
  0 <= armed <= at < events.size
    and events[armed].action is :arm(request)
    and events[at].tick - events[armed].tick > request.ticks
}

// Whether the event at `at` fires that timeout's name, even if it's above the arming.
spec fn names_firing(events: [Event], armed: Int, at: Int) -> Bool {
  0 <= armed < events.size
    and 0 <= at < events.size
    and events[at].action is :fire(name)
    and events[armed].arms(name)
}

spec fn fires(events: [Event], armed: Int, at: Int) -> Bool {
  0 <= armed < at < events.size
    and events[armed].action is :arm(request)
    and events[at].action is :fire(name)
    and name == request.name
}

spec fn cancels(events: [Event], armed: Int, at: Int) -> Bool {
  0 <= armed < at < events.size
    and events[armed].action is :arm(request)
    and events[at].action is :cancel(name)
    and name == request.name
}

proof fn due_by_expiry(events: [Event], armed: Int, at: Int) {
  require recording.is_valid(events), has_expired(events, armed, at)

  claim rules.due_tick(events, armed) <= events[at].tick
}

proof fn timely_cancel_is_before_expiry(events: [Event], armed: Int, at: Int) {
  require rules.is_timely_cancel(events, armed, at)

  claim cancels(events, armed, at) and not has_expired(events, armed, at)
}

proof fn nth_completion_arrives(events: [Event], n: Int) {
  claim if rules.completion_ticks(events).get(n - 1) is some(tick) {
    any at in 0..events.size {
      events[at].tick == tick and events[..=at].count(other => other.action is :complete) == n
    }
  }

  if events.size > 0 { nth_completion_arrives(events[..events.size - 1], n) }
}

// Later events can only move a deadline that hadn't passed, and not to before the last tick.
proof fn due_after_more_events(events: [Event], whole: [Event], armed: Int) {
  spec last_tick = events[events.size - 1].tick

  require recording.is_valid(whole), 0 <= armed < events.size <= whole.size
  require whole[..events.size] == events

  claim min(rules.due_tick(whole, armed), last_tick)
    == min(rules.due_tick(events, armed), last_tick)

  spec lost = whole[events.size..]
  prove rules.completion_ticks(whole[armed..])
    == rules.completion_ticks(events[armed..]) + rules.completion_ticks(lost)
}

// In the whole trace, it's reported at its first firing, or else still at its arming.
proof fn lost_timeout_stays_wrong(events: [Event], whole: [Event], armed: Int) {
  require recording.is_valid(whole), 0 <= armed < events.size <= whole.size
  require whole[..events.size] == events
  require rules.fault_at(events, armed) is some(:never_fired(due))
    and due < events[events.size - 1].tick

  claim rules.fault_at(whole, rules.first_firing(whole, armed, whole.size) else armed) is not none

  due_after_more_events(events, whole, armed)

  // Its deadline had passed, so a later firing is late and a later cancel isn't in time.
  if rules.first_timely_cancel(whole, armed, whole.size) is some(cancel) {
    prove not rules.is_timely_cancel(events, armed, cancel)
    if cancel >= events.size {
      prove whole[armed..cancel] == events[armed..] + whole[events.size..cancel]
    }
  }
}

proof fn bad_firing_stays_wrong(events: [Event], whole: [Event], fired: Int) {
  require recording.is_valid(whole), 0 <= fired < events.size <= whole.size
  require whole[..events.size] == events, events[fired].action is :fire(_)
  require rules.fault_at(events, fired) is some(fault)
    and not (fault is :fired_early(_) and events[fired].tick == events[events.size - 1].tick)

  claim rules.fault_at(whole, fired) is not none

  :fire(name) = events[fired].action else return
  armed = events[..fired].find_where(earlier => earlier.arms(name)) else return
  due_after_more_events(events, whole, armed)
}

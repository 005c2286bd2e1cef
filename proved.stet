// What must never happen to a user, proved of the real replay. These laws are stated without
// rules.stet, so they would catch a mistake in it. This file is only here for its proofs.
//
// `armed` is the position of a timeout's arming, and `set` that of the event that set its deadline.

// The same line in ringreplay.stet doesn't cover this file, which it doesn't import.
must be proved

import ./event { Event }
import ./excerpt
import ./recording { Recording }
import ./replay { Violation, find_violations, find_violations_if_cut_short }
import ./rules

// A timeout that fires twice is always reported, whatever else happened to it.
pub proof fn second_firing_is_reported(trace: Recording, armed: Int, first: Int, second: Int) {
  spec events = trace.events

  require first < second, fires(events, armed, first), fires(events, armed, second)

  claim any found in find_violations(trace) {
    found.line == events[second].line and found.fault is :fired_again(_)
  }
}

// A firing above the arming isn't that timeout's, but it doesn't go unnoticed either.
pub proof fn unarmed_firing_is_reported(trace: Recording, fired: Int) {
  spec events = trace.events

  require 0 <= fired < events.size, events[fired].action is :fire(_)
  require every armed in 0..fired { not fires(events, armed, fired) }

  claim any found in find_violations(trace) { found.line == events[fired].line }
}

// A timeout that never fires is reported if the trace reaches its deadline with no cancel before.
pub proof fn lost_timeout_is_reported(trace: Recording, armed: Int, set: Int) {
  spec events = trace.events

  require has_deadline(events, armed, set), has_expired(events, set, events.size - 1)
  require never_fires(events, armed), not is_canceled_in_time(events, armed, set)

  claim any found in find_violations(trace) {
    found.line == events[set].line
      and (found.fault is :never_fired(_)
        or found.fault is :still_waiting(_) and not is_last_of_its_name(events, armed))
  }

  due_by_expiry(events, set, events.size - 1)
  never_ends(events, armed, set)
}

// A timeout that's canceled before its deadline is never reported for failing to fire.
pub proof fn canceled_timeout_is_not_expected(trace: Recording, armed: Int, set: Int) {
  spec events = trace.events

  require has_deadline(events, armed, set), is_canceled_in_time(events, armed, set)

  claim every found in find_violations(trace) {
    every at in armed..events.size {
      if belongs(events, armed, at) and found.line == events[at].line { fires(events, armed, at) }
    }
  }

  cancels_agree(events, armed, set)
}

// A firing after a cancel that came before the deadline is reported, whatever its tick.
pub proof fn firing_after_cancel_is_reported(
  trace: Recording,
  armed: Int,
  set: Int,
  cancel: Int,
  fired: Int,
) {
  spec events = trace.events

  require has_deadline(events, armed, set)
  require cancels(events, armed, cancel), not has_expired(events, set, cancel)
  require cancel < fired, fires(events, armed, fired)

  claim any found in find_violations(trace) {
    found.line == events[fired].line and found.fault is :fired_after_cancel(_) | :fired_again(_)
  }

  cancels_agree(events, armed, set)
}

// A firing on a later tick than one on which the timeout had expired is reported.
pub proof fn late_firing_is_reported(
  trace: Recording,
  armed: Int,
  set: Int,
  expired: Int,
  fired: Int,
) {
  spec events = trace.events

  require has_deadline(events, armed, set), fires(events, armed, fired)
  require has_expired(events, set, expired), events[expired].tick < events[fired].tick

  claim any found in find_violations(trace) { found.line == events[fired].line }

  due_by_expiry(events, set, expired)
  firing_is_judged(events, armed, set, fired)
}

// So is one after more than T ticks, even if the trace has no event between its deadline and then.
pub proof fn overdue_firing_is_reported(trace: Recording, armed: Int, set: Int, fired: Int) {
  spec events = trace.events

  require has_deadline(events, armed, set)
  require fires(events, armed, fired), is_overdue(events, set, fired)

  claim any found in find_violations(trace) { found.line == events[fired].line }

  firing_is_judged(events, armed, set, fired)
}

// A firing is reported if the timeout hasn't expired by the end of that tick.
pub proof fn early_firing_is_reported(trace: Recording, armed: Int, set: Int, fired: Int) {
  spec events = trace.events

  require has_deadline(events, armed, set), fires(events, armed, fired)
  require every at in set..events.size {
    if events[at].tick <= events[fired].tick { not has_expired(events, set, at) }
  }

  claim any found in find_violations(trace) { found.line == events[fired].line }

  firing_is_judged(events, armed, set, fired)
  due_ticks_agree(events, set, fired)
}

// A timeout that fires once, on the tick on which it expires, is never blamed.
pub proof fn punctual_timeout_is_not_reported(trace: Recording, armed: Int, set: Int, fired: Int) {
  spec events = trace.events

  require has_deadline(events, armed, set)
  require fires_only_at(events, armed, fired), is_on_due_tick(events, set, fired)
  require every at in armed..fired {
    if cancels(events, armed, at) { has_expired(events, set, at) }
  }

  claim every found in find_violations(trace) { not blames(found, events, armed) }

  firing_is_judged(events, armed, set, fired)
  due_ticks_agree(events, set, fired)
  cancels_agree(events, armed, set)
  prove rules.first_firing(events, armed, events.size) == fired
}

// Nor is one that still has its name and isn't yet due when the trace ends.
pub proof fn pending_timeout_is_not_reported(trace: Recording, armed: Int, set: Int) {
  spec events = trace.events

  require has_deadline(events, armed, set), is_last_of_its_name(events, armed)
  require never_fires(events, armed), not has_expired(events, set, events.size - 1)

  claim every found in find_violations(trace) { not blames(found, events, armed) }

  deadlines_agree(events, armed, set, events.size)
  prove rules.due_tick(events, set) > events[events.size - 1].tick
  prove rules.rearming(events, armed, events.size) is none
}

// In a trace with no violations, a timeout fired just once, on its due tick, or was canceled in
// time and never fired, or is the last of its name and isn't yet due.
pub proof fn clean_trace_has_only_good_timeouts(trace: Recording, armed: Int, set: Int) {
  spec events = trace.events

  require find_violations(trace).is_empty(), has_deadline(events, armed, set)

  claim (any fired in 0..events.size {
    fires_only_at(events, armed, fired) and is_on_due_tick(events, set, fired)
  })
    or never_fires(events, armed) and is_canceled_in_time(events, armed, set)
    or never_fires(events, armed)
      and is_last_of_its_name(events, armed)
      and not has_expired(events, set, events.size - 1)

  if rules.first_firing(events, armed, events.size) is some(fired) {
    firing_is_judged(events, armed, set, fired)
    due_ticks_agree(events, set, fired)
    prove every at in 0..events.size {
      if fires(events, armed, at) { at == fired }
    }
  } else if not is_canceled_in_time(events, armed, set) {
    never_ends(events, armed, set)
    if has_expired(events, set, events.size - 1) { due_by_expiry(events, set, events.size - 1) }
  }
}

// An update that comes once the deadline has passed excuses neither a late firing nor a missing
// one, whatever it asks for, and whatever updates and cancels follow it.
pub proof fn late_update_excuses_nothing(trace: Recording, armed: Int, set: Int, late: Int) {
  spec events = trace.events

  require is_in_force(events, armed, set, late), updates(events, armed, late)
  require has_expired(events, set, late)

  claim every fired in 0..events.size {
    if fires(events, armed, fired) and not is_on_due_tick(events, set, fired) {
      any found in find_violations(trace) { found.line == events[fired].line }
    }
  }

  claim if never_fires(events, armed) and not is_canceled_in_time(events, armed, set) {
    any found in find_violations(trace) { found.line == events[set].line }
  }

  // Every later update is too late as well, so the deadline that was missed is the last one.
  prove has_deadline(events, armed, set)
  prove every fired in 0..events.size {
    if fires(events, armed, fired) and not is_on_due_tick(events, set, fired) {
      rules.fault_at(events, fired) is not none
    }
  } by {
    firing_is_judged(events, armed, set, fired)
    due_ticks_agree(events, set, fired)
  }

  if never_fires(events, armed) and not is_canceled_in_time(events, armed, set) {
    lost_timeout_is_reported(trace, armed, set)
  }
}

// So that the laws above leave no timeout out, each has one deadline, however it's updated.
pub proof fn every_timeout_has_one_deadline(trace: Recording, armed: Int) {
  spec events = trace.events

  require 0 <= armed < events.size, events[armed].action is :arm(_)

  claim any set in armed..events.size {
    every other in 0..events.size { has_deadline(events, armed, other) == (other == set) }
  }

  spec set = rules.deadline_set_at(events, armed, events.size)
  rules_deadline_is_in_force(events, armed, events.size)
  prove every other in 0..events.size {
    if has_deadline(events, armed, other) { other == set }
  } by {
    deadlines_agree(events, armed, other, events.size)
  }
}

// In the laws below, `trace` has the events above a bad line.

// A second firing there is always reported, even on the last good tick.
pub proof fn second_firing_survives_a_cut(trace: Recording, armed: Int, first: Int, second: Int) {
  spec events = trace.events

  require first < second, fires(events, armed, first), fires(events, armed, second)

  claim any found in find_violations_if_cut_short(trace) {
    found.line == events[second].line and found.fault is :fired_again(_)
  }
}

// So is a timeout that was due before the last good tick, never fired and wasn't canceled in time.
pub proof fn lost_timeout_survives_a_cut(trace: Recording, armed: Int, set: Int, expired: Int) {
  spec events = trace.events
  spec last = events.size - 1

  require has_deadline(events, armed, set)
  require is_overdue(events, set, last)
    or has_expired(events, set, expired) and events[expired].tick < events[last].tick
  require never_fires(events, armed), not is_canceled_in_time(events, armed, set)

  claim any found in find_violations_if_cut_short(trace) {
    found.line == events[set].line
      and (found.fault is :never_fired(_)
        or found.fault is :still_waiting(_) and not is_last_of_its_name(events, armed))
  }

  if not is_overdue(events, set, last) { due_by_expiry(events, set, expired) }
  never_ends(events, armed, set)
}

// A name that fires more often than it's armed is always reported, with or without a bad line.
pub proof fn surplus_firing_is_reported(trace: Recording, name: Str) {
  spec events = trace.events

  require events.count(other => other.arms(name))
    < events.count(other => other.action == :fire(name))

  claim any found in find_violations(trace) { found.timeout == name }
  claim any found in find_violations_if_cut_short(trace) { found.timeout == name }

  each_firing_needs_an_arming(events, name, events.size)
}

// So is a timeout whose name is armed again before it has fired or been canceled in time.
pub proof fn abandoned_timeout_is_reported(trace: Recording, armed: Int, set: Int) {
  spec events = trace.events

  require has_deadline(events, armed, set), not is_last_of_its_name(events, armed)
  require never_fires(events, armed), not is_canceled_in_time(events, armed, set)

  claim any found in find_violations(trace) { found.line == events[set].line }
  claim any found in find_violations_if_cut_short(trace) { found.line == events[set].line }

  never_ends(events, armed, set)
}

// No timeout is blamed for what the lost events could have put right: however the run went on, it
// would be reported in the whole trace too, and not just some other holder of its name.
pub proof fn cut_blames_no_innocent_timeout(trace: Recording, whole: Recording, found: Violation) {
  spec events = trace.events

  require events.size <= whole.events.size, whole.events[..events.size] == events
  require find_violations_if_cut_short(trace).has(found)

  claim any other in find_violations(whole) {
    other.timeout == found.timeout and every armed in 0..events.size {
      if blames(found, events, armed) { blames(other, whole.events, armed) }
    }
  }

  at = range_list(0, events.size).find_where(at => rules.reports(found, events, at)) else return
  wrong = stays_wrong_at(events, whole.events, at)
  if events[at].action is :fire(_) {
    bad_firing_stays_wrong(events, whole.events, at)
  } else {
    lost_timeout_stays_wrong(events, whole.events, at)
  }

  prove rules.fault_at(whole.events, wrong) is not none
  other = find_violations(whole).first_where(other => rules.reports(other, whole.events, wrong))
    else return
  prove other.timeout == found.timeout
  prove every armed in 0..events.size {
    if blames(found, events, armed) { blames(other, whole.events, armed) }
  } by {
    prove belongs(events, armed, at)
    prove belongs(whole.events, armed, wrong)
  }
}

// In the laws below, `violations` are those of a whole trace or of the events above a bad line, and
// there are more of them than the caller's limit.

// A timeout that fires twice is still listed as having done so.
pub proof fn second_firing_survives_a_limit(
  trace: Recording,
  violations: [Violation],
  limit: Size,
  armed: Int,
  first: Int,
  second: Int,
) {
  spec events = trace.events

  require violations == find_violations(trace) or violations == find_violations_if_cut_short(trace)
  require limit < violations.size
  require first < second, fires(events, armed, first), fires(events, armed, second)

  claim any at, is_listed in excerpt.choose(events, violations, limit) {
    is_listed and violations[at].fault is :fired_again(_) and blames(violations[at], events, armed)
  }

  second_firing_is_reported(trace, armed, first, second)
  second_firing_survives_a_cut(trace, armed, first, second)
  at = violations.find_where(found => found.line == events[second].line) else return
  earliest = violations.find_where(found => found.fault == violations[at].fault) else return

  // The timeout's earliest repeat is the one that's listed.
  prove excerpt.is_owed(events, violations, earliest)
  same_fault_is_same_timeout(events, violations[at], violations[earliest], armed, second)
}

// So is one that never fired although its deadline passed, if it's reported with no limit.
pub proof fn lost_timeout_survives_a_limit(
  trace: Recording,
  violations: [Violation],
  limit: Size,
  armed: Int,
  set: Int,
  expired: Int,
) {
  spec events = trace.events

  require violations == find_violations(trace) or violations == find_violations_if_cut_short(trace)
  require limit < violations.size
  require has_deadline(events, armed, set), has_expired(events, set, expired)

  claim every at, is_listed in excerpt.choose(events, violations, limit) {
    if violations[at].line == events[set].line { is_listed }
  }

  due_by_expiry(events, set, expired)
}

// So is a name that fires more often than it's armed.
pub proof fn surplus_firing_survives_a_limit(
  trace: Recording,
  violations: [Violation],
  limit: Size,
  name: Str,
) {
  spec events = trace.events

  require violations == find_violations(trace) or violations == find_violations_if_cut_short(trace)
  require limit < violations.size
  require events.count(other => other.arms(name))
    < events.count(other => other.action == :fire(name))

  claim any at, is_listed in excerpt.choose(events, violations, limit) {
    is_listed
      and violations[at].timeout == name
      and violations[at].fault is :fired_again(_) | :never_armed
  }

  each_firing_needs_an_arming(events, name, events.size)

  earliest = violations.find_where(found => {
    found.timeout == name and found.fault is :fired_again(_) | :never_armed
  }) else return

  prove every above in 0..earliest {
    if violations[earliest].fault is :fired_again(_)
        and violations[above].fault == violations[earliest].fault {
      violations[above].timeout == name
    }
  } by {
    same_fault_is_same_name(events, violations[above], violations[earliest])
  }
}

// Whether the event at `at` is that arming, or a later one with its name that's above the next.
spec fn belongs(events: [Event], armed: Int, at: Int) -> Bool {
  0 <= armed <= at < events.size
    and events[armed].action is :arm(request)
    and events[at].names(request.name)
    and every later in armed + 1..=at { not events[later].arms(request.name) }
}

spec fn fires(events: [Event], armed: Int, at: Int) -> Bool {
  belongs(events, armed, at) and events[at].action is :fire(_)
}

spec fn cancels(events: [Event], armed: Int, at: Int) -> Bool {
  belongs(events, armed, at) and events[at].action is :cancel(_)
}

spec fn updates(events: [Event], armed: Int, at: Int) -> Bool {
  belongs(events, armed, at) and events[at].action is :update(_)
}

spec fn blames(found: Violation, events: [Event], armed: Int) -> Bool {
  any at in 0..events.size { belongs(events, armed, at) and found.line == events[at].line }
}

spec fn never_fires(events: [Event], armed: Int) -> Bool {
  every at in 0..events.size { not fires(events, armed, at) }
}

spec fn fires_only_at(events: [Event], armed: Int, fired: Int) -> Bool {
  fires(events, armed, fired)
    and every at in 0..events.size { at == fired or not fires(events, armed, at) }
}

spec fn is_canceled_in_time(events: [Event], armed: Int, set: Int) -> Bool {
  any at in 0..events.size {
    cancels(events, armed, at) and not has_expired(events, set, at)
  }
}

spec fn is_last_of_its_name(events: [Event], armed: Int) -> Bool {
  0 <= armed < events.size
    and events[armed].action is :arm(request)
    and every later in armed + 1..events.size { not events[later].arms(request.name) }
}

// Whether T ticks have elapsed or N completions have arrived, once the event at `at` has happened.
spec fn has_expired(events: [Event], set: Int, at: Int) -> Bool {
  0 <= set <= at < events.size
    and events[set].action is :arm(request) | :update(request)
    and (events[at].tick - events[set].tick >= request.ticks
      or 0 < request.completions <= events[set..=at].count(other => other.action is :complete))
}

spec fn is_overdue(events: [Event], set: Int, at: Int) -> Bool {
  0 <= set <= at < events.size
    and events[set].action is :arm(request) | :update(request)
    and events[at].tick - events[set].tick > request.ticks
}

// Whether it expires on the tick of the event at `at`, and no sooner.
spec fn is_on_due_tick(events: [Event], set: Int, at: Int) -> Bool {
  0 <= set <= at < events.size
    and not is_overdue(events, set, at)
    and (any other in set..events.size {
      has_expired(events, set, other) and events[other].tick == events[at].tick
    })
    and every other in set..at {
      if events[other].tick < events[at].tick { not has_expired(events, set, other) }
    }
}

// Whether `set` is the timeout's arming or an update that took effect: down to there it has only
// had updates, and each came before the deadline that the event before it had set.
spec fn took_effect(events: [Event], armed: Int, set: Int) -> Bool {
  belongs(events, armed, set) and every at in armed + 1..=set {
    if belongs(events, armed, at) {
      updates(events, armed, at) and not has_expired(events, event_before(events, armed, at), at)
    }
  }
}

// The position of the timeout's last event above `at`.
spec fn event_before(events: [Event], armed: Int, at: Int) -> Int {
  claim result == armed or result < at and belongs(events, armed, result)
  claim every between in result + 1..at { not belongs(events, armed, between) }

  range_list(0, at).find_last_where(above => belongs(events, armed, above)) else armed
}

// Whether `set` took effect, and every update below it came too late, or after a firing or a
// cancel.
spec fn has_deadline(events: [Event], armed: Int, set: Int) -> Bool {
  is_in_force(events, armed, set, events.size)
}

spec fn is_in_force(events: [Event], armed: Int, set: Int, end: Int) -> Bool {
  set < end and took_effect(events, armed, set) and every at in set + 1..end {
    if updates(events, armed, at) {
      has_expired(events, set, at)
        or any above in set..at { fires(events, armed, above) or cancels(events, armed, above) }
    }
  }
}

// The lemmas below tie those terms to the ones in rules.stet.

proof fn owners_agree(events: [Event], armed: Int, at: Int) {
  about belongs(events, armed, at)

  claim belongs(events, armed, at)
    == (0 <= at < events.size
      and 0 <= armed <= at
      and events[armed].action is :arm(request)
      and events[at].names(request.name)
      and rules.latest_arming(events, request.name, at + 1) == armed)
  claim (belongs(events, armed, at) and at != armed)
    == (rules.reaches(events, armed, at) and events[at].action is not :arm(_))
}

proof fn expiries_agree(events: [Event], set: Int, at: Int) {
  require 0 <= set < at < events.size, events[set].action is :arm(_) | :update(_)
  require events[at].action is not :complete

  claim rules.is_before_deadline(events, set, at) == not has_expired(events, set, at)
}

proof fn rules_deadline_is_in_force(events: [Event], armed: Int, end: Int) {
  require recording.is_valid(events), 0 <= armed < end <= events.size
  require events[armed].action is :arm(_)

  claim is_in_force(events, armed, rules.deadline_set_at(events, armed, end), end)

  at = end - 1
  if at == armed { return }
  rules_deadline_is_in_force(events, armed, at)
  set = rules.deadline_set_at(events, armed, at)
  if not updates(events, armed, at) { return }

  expiries_agree(events, set, at)
  if rules.deadline_set_at(events, armed, end) == at {
    prove every above in set + 1..at {
      if has_expired(events, set, above) { has_expired(events, set, at) }
    }
  }
}

proof fn nothing_later_took_effect(events: [Event], armed: Int, set: Int, end: Int, later: Int) {
  require is_in_force(events, armed, set, end), set < later < end

  claim not took_effect(events, armed, later)
  decreases later - set

  if took_effect(events, armed, later) {
    before = event_before(events, armed, later)
    if set < before { nothing_later_took_effect(events, armed, set, end, before) }
  }
}

proof fn deadlines_agree(events: [Event], armed: Int, set: Int, end: Int) {
  require recording.is_valid(events), has_deadline(events, armed, set), set < end <= events.size

  claim rules.deadline_set_at(events, armed, end) == set

  rules_deadline_is_in_force(events, armed, end)
  other = rules.deadline_set_at(events, armed, end)
  if set < other {
    nothing_later_took_effect(events, armed, set, events.size, other)
  }

  if other < set { nothing_later_took_effect(events, armed, other, end, set) }
}

proof fn cancels_agree(events: [Event], armed: Int, set: Int) {
  require recording.is_valid(events), has_deadline(events, armed, set)

  claim every at in 0..events.size {
    rules.is_timely_cancel(events, armed, at)
      == (cancels(events, armed, at) and not has_expired(events, set, at))
  } by {
    if cancels(events, armed, at) {
      deadlines_agree(events, armed, set, at)
      expiries_agree(events, set, at)
    }
  }
}

proof fn never_ends(events: [Event], armed: Int, set: Int) {
  require recording.is_valid(events), has_deadline(events, armed, set)
  require never_fires(events, armed), not is_canceled_in_time(events, armed, set)

  claim rules.first_firing(events, armed, events.size) is none
  claim rules.first_timely_cancel(events, armed, events.size) is none
  claim (rules.rearming(events, armed, events.size) is none) == is_last_of_its_name(events, armed)
  claim rules.fault_at(events, set) == rules.missed_firing(events, armed, set)

  cancels_agree(events, armed, set)
  deadlines_agree(events, armed, set, events.size)

  :arm(request) = events[armed].action else return
  if not is_last_of_its_name(events, armed) {
    name_is_lost(events, armed, request.name, events.size)
  }
}

proof fn name_is_lost(events: [Event], armed: Int, name: Str, end: Int) {
  require 0 <= armed < end <= events.size, events[armed].arms(name)

  claim rules.latest_arming(events, name, end) == armed
    or any again in armed..end { rules.is_rearming(events, armed, again) }
  decreases end

  if armed + 1 < end { name_is_lost(events, armed, name, end - 1) }
}

proof fn firing_is_judged(events: [Event], armed: Int, set: Int, fired: Int) {
  require recording.is_valid(events), has_deadline(events, armed, set), fires(events, armed, fired)

  claim set < fired and rules.deadline_set_at(events, armed, fired) == set
  claim rules.fault_at(events, fired) == rules.firing_fault(events, armed, fired)
  claim rules.fault_at(events, fired) is not none
    or rules.due_tick(events, set) == events[fired].tick

  deadlines_agree(events, armed, set, fired)
}

proof fn each_firing_needs_an_arming(events: [Event], name: Str, end: Int) {
  spec firings = events[..end].count(other => other.action == :fire(name))
  spec armings = events[..end].count(other => other.arms(name))
  spec is_unused = rules.latest_arming(events, name, end) is some(armed)
    and rules.first_firing(events, armed, end) is none

  require 0 <= end <= events.size

  claim firings + (if is_unused { 1 } else { 0 }) <= armings or any at in 0..end {
    events[at].action == :fire(name)
      and rules.fault_at(events, at) is some(:fired_again(_) | :never_armed)
  }

  decreases end

  if end > 0 { each_firing_needs_an_arming(events, name, end - 1) }
}

proof fn due_ticks_agree(events: [Event], set: Int, at: Int) {
  require recording.is_valid(events), 0 <= set <= at < events.size
  require events[set].action is :arm(_) | :update(_)

  claim is_on_due_tick(events, set, at) == (rules.due_tick(events, set) == events[at].tick)

  :arm(request) | :update(request) = events[set].action else return
  nth_completion_arrives(events[set..], request.completions)
  prove every other in set..events.size {
    if has_expired(events, set, other) { rules.due_tick(events, set) <= events[other].tick }
  } by {
    due_by_expiry(events, set, other)
  }
}

proof fn due_by_expiry(events: [Event], set: Int, at: Int) {
  require recording.is_valid(events), has_expired(events, set, at)

  claim rules.due_tick(events, set) <= events[at].tick
}

proof fn nth_completion_arrives(events: [Event], n: Int) {
  claim if rules.completion_ticks(events).get(n - 1) is some(tick) {
    any at in 0..events.size {
      events[at].tick == tick and events[..=at].count(other => other.action is :complete) == n
    }
  }

  if events.size > 0 { nth_completion_arrives(events[..events.size - 1], n) }
}

// Later events can only move a deadline that hadn't passed, and not to before the last tick.
proof fn due_after_more_events(events: [Event], whole: [Event], set: Int) {
  spec last_tick = events[events.size - 1].tick

  require recording.is_valid(whole), 0 <= set < events.size <= whole.size
  require whole[..events.size] == events

  claim min(rules.due_tick(whole, set), last_tick) == min(rules.due_tick(events, set), last_tick)
}

proof fn armings_ignore_later_events(events: [Event], whole: [Event], name: Str, end: Int) {
  require end <= events.size <= whole.size, whole[..events.size] == events

  claim rules.latest_arming(whole, name, end) == rules.latest_arming(events, name, end)
}

proof fn rules_ignore_later_events(events: [Event], whole: [Event], armed: Int, end: Int) {
  require 0 <= armed < events.size <= whole.size, end <= events.size
  require whole[..events.size] == events

  claim every at in 0..end {
    rules.reaches(whole, armed, at) == rules.reaches(events, armed, at)
  }

  claim rules.deadline_set_at(whole, armed, end) == rules.deadline_set_at(events, armed, end)
  claim every at in 0..end {
    rules.is_timely_cancel(whole, armed, at) == rules.is_timely_cancel(events, armed, at)
  }

  if end <= armed + 1 { return }
  at = end - 1
  rules_ignore_later_events(events, whole, armed, at)
}

// In the whole trace, a lost timeout is reported at its first firing, and all else where it was.
spec fn stays_wrong_at(events: [Event], whole: [Event], at: Int) -> Int {
  require 0 <= at < events.size

  :arm(request) | :update(request) = events[at].action else return at
  armed = rules.latest_arming(events, request.name, at + 1) else return at
  rules.first_firing(whole, armed, whole.size) else at
}

proof fn lost_timeout_stays_wrong(events: [Event], whole: [Event], set: Int) {
  require recording.is_valid(whole), 0 <= set < events.size <= whole.size
  require whole[..events.size] == events, events[set].action is not :fire(_)
  require rules.fault_at(events, set) is some(fault)
    and not (fault is :never_fired(due) and due == events[events.size - 1].tick)

  claim rules.fault_at(whole, stays_wrong_at(events, whole, set)) is not none

  :arm(request) | :update(request) = events[set].action else return
  armed = rules.latest_arming(events, request.name, set + 1) else return
  armings_ignore_later_events(events, whole, request.name, set + 1)
  rules_ignore_later_events(events, whole, armed, events.size)
  due_after_more_events(events, whole, set)

  // It had lost its name or passed its deadline, so no later cancel or update is in time.
  if rules.rearming(events, armed, events.size) is some(again) {
    prove rules.is_rearming(whole, armed, again)
    prove every at in events.size..whole.size { not rules.reaches(whole, armed, at) }
  } else {
    prove every at in events.size..whole.size { not rules.is_before_deadline(whole, set, at) } by {
      prove whole[set..at] == events[set..] + whole[events.size..at]
    }
  }

  deadline_stays(whole, armed, events.size, whole.size)
  prove rules.first_timely_cancel(whole, armed, whole.size) is none
  if rules.first_firing(whole, armed, whole.size) is some(fired) {
    prove fired >= events.size
    prove rules.deadline_set_at(whole, armed, fired) == set
    prove rules.firing_fault(whole, armed, fired) is not none
  } else {
    prove rules.missed_firing(whole, armed, set) is not none
  }
}

proof fn deadline_stays(events: [Event], armed: Int, start: Int, end: Int) {
  spec set = rules.deadline_set_at(events, armed, start)

  require start <= end
  require every at in start..end {
    not (rules.reaches(events, armed, at) and rules.is_before_deadline(events, set, at))
  }

  claim every at in start..=end { rules.deadline_set_at(events, armed, at) == set }

  decreases end - start

  if start < end { deadline_stays(events, armed, start, end - 1) }
}

proof fn bad_firing_stays_wrong(events: [Event], whole: [Event], fired: Int) {
  require recording.is_valid(whole), 0 <= fired < events.size <= whole.size
  require whole[..events.size] == events, events[fired].action is :fire(_)
  require rules.fault_at(events, fired) is some(fault)
    and not (fault is :fired_early(_) and events[fired].tick == events[events.size - 1].tick)

  claim rules.fault_at(whole, fired) is not none

  :fire(name) = events[fired].action else return
  armed = rules.latest_arming(events, name, fired) else return
  rules_ignore_later_events(events, whole, armed, fired)
  due_after_more_events(events, whole, rules.deadline_set_at(events, armed, fired))
}

// Two repeated firings that name the same first firing belong to the same arming.
proof fn repeats_share_an_arming(events: [Event], a: Int, b: Int) {
  require recording.is_valid(events), 0 <= a < events.size, 0 <= b < events.size
  require rules.fault_at(events, a) is some(:fired_again(_))
  require rules.fault_at(events, a) == rules.fault_at(events, b)

  claim events[a].action is :fire(name)
    and events[b].action == :fire(name)
    and rules.latest_arming(events, name, a) == rules.latest_arming(events, name, b)
}

proof fn same_fault_is_same_name(events: [Event], found: Violation, other: Violation) {
  require recording.is_valid(events), found.fault is :fired_again(_), other.fault == found.fault
  require any at in 0..events.size { rules.reports(found, events, at) }
  require any at in 0..events.size { rules.reports(other, events, at) }

  claim other.timeout == found.timeout

  a = range_list(0, events.size).find_where(at => rules.reports(found, events, at)) else return
  b = range_list(0, events.size).find_where(at => rules.reports(other, events, at)) else return
  repeats_share_an_arming(events, a, b)
}

proof fn same_fault_is_same_timeout(
  events: [Event],
  found: Violation,
  other: Violation,
  armed: Int,
  fired: Int,
) {
  require recording.is_valid(events), found.fault is :fired_again(_), other.fault == found.fault
  require rules.reports(found, events, fired), fires(events, armed, fired)
  require any at in 0..events.size { rules.reports(other, events, at) }

  claim blames(other, events, armed)

  again = range_list(0, events.size).find_where(at => rules.reports(other, events, at)) else return
  repeats_share_an_arming(events, fired, again)
}

// What must never happen to a user, proved of the real replay. The laws are stated without
// rules.stet, so they would catch a mistake in it. This file is only here for its proofs.
//
// A law's `require` lines say when it applies, and its `claim` lines what's then true, in the words
// of laws/terms.stet. The lines below those are its proof. In each law:
// - `armed` is the position of a timeout's arming, and `set` that of the event that set its
//   deadline.
// - `find_violations` replays a whole trace, and `find_violations_if_cut_short` the events above a
//   bad line.
// - `violations` come from either, and there are more of them than the caller's `limit`.

import ./excerpt
import ./laws/lemmas
import ./laws/terms {
  belongs, blames, cancels, fires, fires_only_at, has_deadline, has_expired, is_canceled_in_time,
  is_in_force, is_last_of_its_name, is_on_due_tick, is_overdue, never_fires, updates,
}
import ./recording { Recording }
import ./replay { Violation, find_violations, find_violations_if_cut_short }

// 1. A clean trace has only good timeouts.

// In a trace with no violations, a timeout fired just once, on its due tick, or was canceled in
// time and never fired, or is the last of its name and isn't yet due.
pub proof fn clean_trace_has_only_good_timeouts(trace: Recording, armed: Int, set: Int) {
  spec events = trace.events

  require find_violations(trace).is_empty(), has_deadline(events, armed, set)

  claim (any fired in 0..events.size {
    fires_only_at(events, armed, fired) and is_on_due_tick(events, set, fired)
  })
    or never_fires(events, armed) and is_canceled_in_time(events, armed, set)
    or never_fires(events, armed)
      and is_last_of_its_name(events, armed)
      and not has_expired(events, set, events.size - 1)

  lemmas.clean_firing_is_punctual(trace, armed, set)
  lemmas.clean_wait_is_pending(trace, armed, set)
}

// So that no law leaves a timeout out, each has one deadline, however it's updated.
pub proof fn every_timeout_has_one_deadline(trace: Recording, armed: Int) {
  spec events = trace.events

  require 0 <= armed < events.size, events[armed].action is :arm(_)

  claim any set in armed..events.size {
    every other in 0..events.size { has_deadline(events, armed, other) == (other == set) }
  }

  lemmas.only_the_rules_deadline_holds(events, armed)
}

// 2. A timeout that fires twice is always reported.

// The second firing is reported, whatever else happened to the timeout.
pub proof fn second_firing_is_reported(trace: Recording, armed: Int, first: Int, second: Int) {
  spec events = trace.events

  require first < second, fires(events, armed, first), fires(events, armed, second)

  claim any found in find_violations(trace) {
    found.line == events[second].line and found.fault is :fired_again(_)
  }
}

// It's reported above a bad line too, even on the last good tick.
pub proof fn second_firing_survives_a_cut(trace: Recording, armed: Int, first: Int, second: Int) {
  spec events = trace.events

  require first < second, fires(events, armed, first), fires(events, armed, second)

  claim any found in find_violations_if_cut_short(trace) {
    found.line == events[second].line and found.fault is :fired_again(_)
  }
}

// Whatever the limit, the timeout is still listed as having fired again.
pub proof fn second_firing_survives_a_limit(
  trace: Recording,
  violations: [Violation],
  limit: Size,
  armed: Int,
  first: Int,
  second: Int,
) {
  spec events = trace.events

  require violations == find_violations(trace) or violations == find_violations_if_cut_short(trace)
  require limit < violations.size
  require first < second, fires(events, armed, first), fires(events, armed, second)

  claim any at, is_listed in excerpt.choose(events, violations, limit) {
    is_listed and violations[at].fault is :fired_again(_) and blames(violations[at], events, armed)
  }

  second_firing_is_reported(trace, armed, first, second)
  second_firing_survives_a_cut(trace, armed, first, second)
  at = violations.find_where(found => found.line == events[second].line) else return
  earliest = violations.find_where(found => found.fault == violations[at].fault) else return

  // The timeout's earliest repeat is the one that's listed.
  prove excerpt.is_owed(events, violations, earliest)
  lemmas.same_fault_is_same_timeout(events, violations[at], violations[earliest], armed, second)
}

// 3. A timeout that should have fired, and never did, is always reported.

// It's reported if the trace reaches its deadline with no cancel before.
pub proof fn lost_timeout_is_reported(trace: Recording, armed: Int, set: Int) {
  spec events = trace.events

  require has_deadline(events, armed, set), has_expired(events, set, events.size - 1)
  require never_fires(events, armed), not is_canceled_in_time(events, armed, set)

  claim any found in find_violations(trace) {
    found.line == events[set].line
      and (found.fault is :never_fired(_)
        or found.fault is :still_waiting(_) and not is_last_of_its_name(events, armed))
  }

  lemmas.due_by_expiry(events, set, events.size - 1)
  lemmas.never_ends(events, armed, set)
}

// Above a bad line, it's reported if it was due before the last good tick.
pub proof fn lost_timeout_survives_a_cut(trace: Recording, armed: Int, set: Int, expired: Int) {
  spec events = trace.events
  spec last = events.size - 1

  require has_deadline(events, armed, set)
  require is_overdue(events, set, last)
    or has_expired(events, set, expired) and events[expired].tick < events[last].tick
  require never_fires(events, armed), not is_canceled_in_time(events, armed, set)

  claim any found in find_violations_if_cut_short(trace) {
    found.line == events[set].line
      and (found.fault is :never_fired(_)
        or found.fault is :still_waiting(_) and not is_last_of_its_name(events, armed))
  }

  if not is_overdue(events, set, last) { lemmas.due_by_expiry(events, set, expired) }
  lemmas.never_ends(events, armed, set)
}

// If its deadline passed and it's reported with no limit, it's listed whatever the limit.
pub proof fn lost_timeout_survives_a_limit(
  trace: Recording,
  violations: [Violation],
  limit: Size,
  armed: Int,
  set: Int,
  expired: Int,
) {
  spec events = trace.events

  require violations == find_violations(trace) or violations == find_violations_if_cut_short(trace)
  require limit < violations.size
  require has_deadline(events, armed, set), has_expired(events, set, expired)

  claim every at, is_listed in excerpt.choose(events, violations, limit) {
    if violations[at].line == events[set].line { is_listed }
  }

  lemmas.due_by_expiry(events, set, expired)
}

// With or without a bad line, it's reported if its name is armed again before a cancel in time.
pub proof fn abandoned_timeout_is_reported(trace: Recording, armed: Int, set: Int) {
  spec events = trace.events

  require has_deadline(events, armed, set), not is_last_of_its_name(events, armed)
  require never_fires(events, armed), not is_canceled_in_time(events, armed, set)

  claim any found in find_violations(trace) { found.line == events[set].line }
  claim any found in find_violations_if_cut_short(trace) { found.line == events[set].line }

  lemmas.never_ends(events, armed, set)
}

// 4. A firing that has no arming is always reported.

// A firing above the arming isn't that timeout's, but it doesn't go unnoticed either.
pub proof fn unarmed_firing_is_reported(trace: Recording, fired: Int) {
  spec events = trace.events

  require 0 <= fired < events.size, events[fired].action is :fire(_)
  require every armed in 0..fired { not fires(events, armed, fired) }

  claim any found in find_violations(trace) { found.line == events[fired].line }
}

// A name that fires more often than it's armed is always reported, with or without a bad line.
pub proof fn surplus_firing_is_reported(trace: Recording, name: Str) {
  spec events = trace.events

  require events.count(other => other.arms(name))
    < events.count(other => other.action == :fire(name))

  claim any found in find_violations(trace) { found.timeout == name }
  claim any found in find_violations_if_cut_short(trace) { found.timeout == name }

  lemmas.each_firing_needs_an_arming(events, name, events.size)
}

// Such a name is still listed, whatever the limit.
pub proof fn surplus_firing_survives_a_limit(
  trace: Recording,
  violations: [Violation],
  limit: Size,
  name: Str,
) {
  spec events = trace.events

  require violations == find_violations(trace) or violations == find_violations_if_cut_short(trace)
  require limit < violations.size
  require events.count(other => other.arms(name))
    < events.count(other => other.action == :fire(name))

  claim any at, is_listed in excerpt.choose(events, violations, limit) {
    is_listed
      and violations[at].timeout == name
      and violations[at].fault is :fired_again(_) | :never_armed
  }

  lemmas.each_firing_needs_an_arming(events, name, events.size)

  earliest = violations.find_where(found => {
    found.timeout == name and found.fault is :fired_again(_) | :never_armed
  }) else return

  prove every above in 0..earliest {
    if violations[earliest].fault is :fired_again(_)
        and violations[above].fault == violations[earliest].fault {
      violations[above].timeout == name
    }
  } by {
    lemmas.same_fault_is_same_name(events, violations[above], violations[earliest])
  }
}

// 5. A firing at the wrong time is always reported.

// A firing is reported if the timeout hasn't expired by the end of that tick.
pub proof fn early_firing_is_reported(trace: Recording, armed: Int, set: Int, fired: Int) {
  spec events = trace.events

  require has_deadline(events, armed, set), fires(events, armed, fired)
  require every at in set..events.size {
    if events[at].tick <= events[fired].tick { not has_expired(events, set, at) }
  }

  claim any found in find_violations(trace) { found.line == events[fired].line }

  lemmas.firing_is_judged(events, armed, set, fired)
  lemmas.due_ticks_agree(events, set, fired)
}

// A firing on a later tick than one on which the timeout had expired is reported.
pub proof fn late_firing_is_reported(
  trace: Recording,
  armed: Int,
  set: Int,
  expired: Int,
  fired: Int,
) {
  spec events = trace.events

  require has_deadline(events, armed, set), fires(events, armed, fired)
  require has_expired(events, set, expired), events[expired].tick < events[fired].tick

  claim any found in find_violations(trace) { found.line == events[fired].line }

  lemmas.due_by_expiry(events, set, expired)
  lemmas.firing_is_judged(events, armed, set, fired)
}

// So is one after more than T ticks, even if the trace has no event between its deadline and then.
pub proof fn overdue_firing_is_reported(trace: Recording, armed: Int, set: Int, fired: Int) {
  spec events = trace.events

  require has_deadline(events, armed, set)
  require fires(events, armed, fired), is_overdue(events, set, fired)

  claim any found in find_violations(trace) { found.line == events[fired].line }

  lemmas.firing_is_judged(events, armed, set, fired)
}

// A firing after a cancel that came before the deadline is reported, whatever its tick.
pub proof fn firing_after_cancel_is_reported(
  trace: Recording,
  armed: Int,
  set: Int,
  cancel: Int,
  fired: Int,
) {
  spec events = trace.events

  require has_deadline(events, armed, set)
  require cancels(events, armed, cancel), not has_expired(events, set, cancel)
  require cancel < fired, fires(events, armed, fired)

  claim any found in find_violations(trace) {
    found.line == events[fired].line and found.fault is :fired_after_cancel(_) | :fired_again(_)
  }

  lemmas.cancels_agree(events, armed, set)
}

// An update that comes once the deadline has passed excuses neither a late firing nor a missing
// one, whatever it asks for, and whatever updates and cancels follow it.
pub proof fn late_update_excuses_nothing(trace: Recording, armed: Int, set: Int, late: Int) {
  spec events = trace.events

  require is_in_force(events, armed, set, late), updates(events, armed, late)
  require has_expired(events, set, late)

  claim every fired in 0..events.size {
    if fires(events, armed, fired) and not is_on_due_tick(events, set, fired) {
      any found in find_violations(trace) { found.line == events[fired].line }
    }
  }

  claim if never_fires(events, armed) and not is_canceled_in_time(events, armed, set) {
    any found in find_violations(trace) { found.line == events[set].line }
  }

  // Every later update is too late as well, so the deadline that was missed is the last one.
  prove has_deadline(events, armed, set)
  lemmas.firing_off_its_tick_is_a_fault(events, armed, set)
  if never_fires(events, armed) and not is_canceled_in_time(events, armed, set) {
    lost_timeout_is_reported(trace, armed, set)
  }
}

// 6. A timeout that behaved is never reported.

// A timeout that fires once, on the tick on which it expires, is never blamed.
pub proof fn punctual_timeout_is_not_reported(trace: Recording, armed: Int, set: Int, fired: Int) {
  spec events = trace.events

  require has_deadline(events, armed, set)
  require fires_only_at(events, armed, fired), is_on_due_tick(events, set, fired)
  require every at in armed..fired {
    if cancels(events, armed, at) { has_expired(events, set, at) }
  }

  claim every found in find_violations(trace) { not blames(found, events, armed) }

  lemmas.firing_is_judged(events, armed, set, fired)
  lemmas.due_ticks_agree(events, set, fired)
  lemmas.cancels_agree(events, armed, set)
  lemmas.only_firing_is_first(events, armed, fired)
}

// Nor is one that still has its name and isn't yet due when the trace ends.
pub proof fn pending_timeout_is_not_reported(trace: Recording, armed: Int, set: Int) {
  spec events = trace.events

  require has_deadline(events, armed, set), is_last_of_its_name(events, armed)
  require never_fires(events, armed), not has_expired(events, set, events.size - 1)

  claim every found in find_violations(trace) { not blames(found, events, armed) }

  lemmas.deadlines_agree(events, armed, set, events.size)
  lemmas.is_not_yet_due(events, armed, set)
}

// A timeout that's canceled before its deadline is never reported for failing to fire.
pub proof fn canceled_timeout_is_not_expected(trace: Recording, armed: Int, set: Int) {
  spec events = trace.events

  require has_deadline(events, armed, set), is_canceled_in_time(events, armed, set)

  claim every found in find_violations(trace) {
    every at in armed..events.size {
      if belongs(events, armed, at) and found.line == events[at].line { fires(events, armed, at) }
    }
  }

  lemmas.cancels_agree(events, armed, set)
}

// Above a bad line, no timeout is blamed for what the lost events could have put right: however the
// run went on, it would be reported in the whole trace too, and not just some other holder of its
// name.
pub proof fn cut_blames_no_innocent_timeout(trace: Recording, whole: Recording, found: Violation) {
  spec events = trace.events

  require events.size <= whole.events.size, whole.events[..events.size] == events
  require find_violations_if_cut_short(trace).has(found)

  claim any other in find_violations(whole) {
    other.timeout == found.timeout and every armed in 0..events.size {
      if blames(found, events, armed) { blames(other, whole.events, armed) }
    }
  }

  lemmas.blame_survives_more_events(trace, whole, found)
}

// The proofs behind laws.stet, which tie its terms to those of rules.stet. Nothing here needs to be
// read to know what the laws say.
import ../event { Event }
import ../recording { Recording }
import ../replay { Violation, find_violations, find_violations_if_cut_short }
import ../rules
import ./terms {
  belongs, blames, cancels, event_before, fires, fires_only_at, has_deadline, has_expired,
  is_canceled_in_time, is_in_force, is_last_of_its_name, is_on_due_tick, never_fires, took_effect,
  updates,
}

// No other proof needs this one. It checks that both sides give each event to the same timeout.
pub proof fn owners_agree(events: [Event], armed: Int, at: Int) {
  claim belongs(events, armed, at)
    == (0 <= at < events.size
      and 0 <= armed <= at
      and events[armed].action is :arm(request)
      and events[at].names(request.name)
      and rules.latest_arming(events, request.name, at + 1) == armed)
  claim (belongs(events, armed, at) and at != armed)
    == (rules.reaches(events, armed, at) and events[at].action is not :arm(_))
}

proof fn expiries_agree(events: [Event], set: Int, at: Int) {
  require 0 <= set < at < events.size, events[set].action is :arm(_) | :update(_)
  require events[at].action is not :complete

  claim rules.is_before_deadline(events, set, at) == not has_expired(events, set, at)
}

proof fn rules_deadline_is_in_force(events: [Event], armed: Int, end: Int) {
  require recording.is_valid(events), 0 <= armed < end <= events.size
  require events[armed].action is :arm(_)

  claim is_in_force(events, armed, rules.deadline_set_at(events, armed, end), end)

  at = end - 1
  if at == armed { return }
  rules_deadline_is_in_force(events, armed, at)
  set = rules.deadline_set_at(events, armed, at)
  if not updates(events, armed, at) { return }

  expiries_agree(events, set, at)
  if rules.deadline_set_at(events, armed, end) == at {
    prove every above in set + 1..at {
      if has_expired(events, set, above) { has_expired(events, set, at) }
    }
  }
}

proof fn nothing_later_took_effect(events: [Event], armed: Int, set: Int, end: Int, later: Int) {
  require is_in_force(events, armed, set, end), set < later < end

  claim not took_effect(events, armed, later)
  decreases later - set

  if took_effect(events, armed, later) {
    before = event_before(events, armed, later)
    if set < before { nothing_later_took_effect(events, armed, set, end, before) }
  }
}

pub proof fn deadlines_agree(events: [Event], armed: Int, set: Int, end: Int) {
  require recording.is_valid(events), has_deadline(events, armed, set), set < end <= events.size

  claim rules.deadline_set_at(events, armed, end) == set

  rules_deadline_is_in_force(events, armed, end)
  other = rules.deadline_set_at(events, armed, end)
  if set < other {
    nothing_later_took_effect(events, armed, set, events.size, other)
  }

  if other < set { nothing_later_took_effect(events, armed, other, end, set) }
}

pub proof fn only_the_rules_deadline_holds(events: [Event], armed: Int) {
  spec set = rules.deadline_set_at(events, armed, events.size)

  require recording.is_valid(events), 0 <= armed < events.size, events[armed].action is :arm(_)

  claim armed <= set < events.size and has_deadline(events, armed, set)
  claim every other in 0..events.size {
    if has_deadline(events, armed, other) { other == set }
  } by {
    deadlines_agree(events, armed, other, events.size)
  }

  rules_deadline_is_in_force(events, armed, events.size)
}

pub proof fn cancels_agree(events: [Event], armed: Int, set: Int) {
  require recording.is_valid(events), has_deadline(events, armed, set)

  claim every at in 0..events.size {
    rules.is_timely_cancel(events, armed, at)
      == (cancels(events, armed, at) and not has_expired(events, set, at))
  } by {
    if cancels(events, armed, at) {
      deadlines_agree(events, armed, set, at)
      expiries_agree(events, set, at)
    }
  }
}

pub proof fn never_ends(events: [Event], armed: Int, set: Int) {
  require recording.is_valid(events), has_deadline(events, armed, set)
  require never_fires(events, armed), not is_canceled_in_time(events, armed, set)

  claim rules.first_firing(events, armed, events.size) is none
  claim rules.first_timely_cancel(events, armed, events.size) is none
  claim (rules.rearming(events, armed, events.size) is none) == is_last_of_its_name(events, armed)
  claim rules.fault_at(events, set) == rules.missed_firing(events, armed, set)

  cancels_agree(events, armed, set)
  deadlines_agree(events, armed, set, events.size)

  :arm(request) = events[armed].action else return
  if not is_last_of_its_name(events, armed) {
    name_is_lost(events, armed, request.name, events.size)
  }
}

proof fn name_is_lost(events: [Event], armed: Int, name: Str, end: Int) {
  require 0 <= armed < end <= events.size, events[armed].arms(name)

  claim rules.latest_arming(events, name, end) == armed
    or any again in armed..end { rules.is_rearming(events, armed, again) }
  decreases end

  if armed + 1 < end { name_is_lost(events, armed, name, end - 1) }
}

pub proof fn firing_is_judged(events: [Event], armed: Int, set: Int, fired: Int) {
  require recording.is_valid(events), has_deadline(events, armed, set), fires(events, armed, fired)

  claim set < fired and rules.deadline_set_at(events, armed, fired) == set
  claim rules.fault_at(events, fired) == rules.firing_fault(events, armed, fired)
  claim rules.fault_at(events, fired) is not none
    or rules.due_tick(events, set) == events[fired].tick

  deadlines_agree(events, armed, set, fired)
}

pub proof fn only_firing_is_first(events: [Event], armed: Int, fired: Int) {
  require fires_only_at(events, armed, fired)

  claim rules.first_firing(events, armed, events.size) == fired
}

pub proof fn firing_off_its_tick_is_a_fault(events: [Event], armed: Int, set: Int) {
  require recording.is_valid(events), has_deadline(events, armed, set)

  claim every fired in 0..events.size {
    if fires(events, armed, fired) and not is_on_due_tick(events, set, fired) {
      rules.fault_at(events, fired) is not none
    }
  } by {
    firing_is_judged(events, armed, set, fired)
    due_ticks_agree(events, set, fired)
  }
}

pub proof fn is_not_yet_due(events: [Event], armed: Int, set: Int) {
  require recording.is_valid(events), has_deadline(events, armed, set)
  require is_last_of_its_name(events, armed), not has_expired(events, set, events.size - 1)

  claim rules.due_tick(events, set) > events[events.size - 1].tick
  claim rules.rearming(events, armed, events.size) is none
}

pub proof fn clean_firing_is_punctual(trace: Recording, armed: Int, set: Int) {
  spec events = trace.events

  require find_violations(trace).is_empty(), has_deadline(events, armed, set)

  claim never_fires(events, armed) or any fired in 0..events.size {
    fires_only_at(events, armed, fired) and is_on_due_tick(events, set, fired)
  }

  fired = rules.first_firing(events, armed, events.size) else return
  firing_is_judged(events, armed, set, fired)
  due_ticks_agree(events, set, fired)
  prove every at in 0..events.size {
    if fires(events, armed, at) { at == fired }
  }
}

pub proof fn clean_wait_is_pending(trace: Recording, armed: Int, set: Int) {
  spec events = trace.events
  spec is_waiting = never_fires(events, armed) and not is_canceled_in_time(events, armed, set)

  require find_violations(trace).is_empty(), has_deadline(events, armed, set)

  claim if is_waiting {
    is_last_of_its_name(events, armed) and not has_expired(events, set, events.size - 1)
  }

  if not is_waiting { return }
  never_ends(events, armed, set)
  if has_expired(events, set, events.size - 1) { due_by_expiry(events, set, events.size - 1) }
}

pub proof fn each_firing_needs_an_arming(events: [Event], name: Str, end: Int) {
  spec firings = events[..end].count(other => other.action == :fire(name))
  spec armings = events[..end].count(other => other.arms(name))
  spec is_unused = rules.latest_arming(events, name, end) is some(armed)
    and rules.first_firing(events, armed, end) is none

  require 0 <= end <= events.size

  claim firings + (if is_unused { 1 } else { 0 }) <= armings or any at in 0..end {
    events[at].action == :fire(name)
      and rules.fault_at(events, at) is some(:fired_again(_) | :never_armed)
  }

  decreases end

  if end > 0 { each_firing_needs_an_arming(events, name, end - 1) }
}

pub proof fn due_ticks_agree(events: [Event], set: Int, at: Int) {
  require recording.is_valid(events), 0 <= set <= at < events.size
  require events[set].action is :arm(_) | :update(_)

  claim is_on_due_tick(events, set, at) == (rules.due_tick(events, set) == events[at].tick)

  :arm(request) | :update(request) = events[set].action else return
  nth_completion_arrives(events[set..], request.completions)
  prove every other in set..events.size {
    if has_expired(events, set, other) { rules.due_tick(events, set) <= events[other].tick }
  } by {
    due_by_expiry(events, set, other)
  }
}

pub proof fn due_by_expiry(events: [Event], set: Int, at: Int) {
  require recording.is_valid(events), has_expired(events, set, at)

  claim rules.due_tick(events, set) <= events[at].tick
}

proof fn nth_completion_arrives(events: [Event], n: Int) {
  claim if rules.completion_ticks(events).get(n - 1) is some(tick) {
    any at in 0..events.size {
      events[at].tick == tick and events[..=at].count(other => other.action is :complete) == n
    }
  }

  if events.size > 0 { nth_completion_arrives(events[..events.size - 1], n) }
}

// Later events can only move a deadline that hadn't passed, and not to before the last tick.
proof fn due_after_more_events(events: [Event], whole: [Event], set: Int) {
  spec last_tick = events[events.size - 1].tick

  require recording.is_valid(whole), 0 <= set < events.size <= whole.size
  require whole[..events.size] == events

  claim min(rules.due_tick(whole, set), last_tick) == min(rules.due_tick(events, set), last_tick)
}

proof fn armings_ignore_later_events(events: [Event], whole: [Event], name: Str, end: Int) {
  require end <= events.size <= whole.size, whole[..events.size] == events

  claim rules.latest_arming(whole, name, end) == rules.latest_arming(events, name, end)
}

proof fn rules_ignore_later_events(events: [Event], whole: [Event], armed: Int, end: Int) {
  require 0 <= armed < events.size <= whole.size, end <= events.size
  require whole[..events.size] == events

  claim every at in 0..end {
    rules.reaches(whole, armed, at) == rules.reaches(events, armed, at)
  }

  claim rules.deadline_set_at(whole, armed, end) == rules.deadline_set_at(events, armed, end)
  claim every at in 0..end {
    rules.is_timely_cancel(whole, armed, at) == rules.is_timely_cancel(events, armed, at)
  }

  if end <= armed + 1 { return }
  at = end - 1
  rules_ignore_later_events(events, whole, armed, at)
}

// In the whole trace, a lost timeout is reported at its first firing, and all else where it was.
spec fn stays_wrong_at(events: [Event], whole: [Event], at: Int) -> Int {
  require 0 <= at < events.size

  :arm(request) | :update(request) = events[at].action else return at
  armed = rules.latest_arming(events, request.name, at + 1) else return at
  rules.first_firing(whole, armed, whole.size) else at
}

proof fn lost_timeout_stays_wrong(events: [Event], whole: [Event], set: Int) {
  require recording.is_valid(whole), 0 <= set < events.size <= whole.size
  require whole[..events.size] == events, events[set].action is not :fire(_)
  require rules.fault_at(events, set) is some(fault)
    and not (fault is :never_fired(due) and due == events[events.size - 1].tick)

  claim rules.fault_at(whole, stays_wrong_at(events, whole, set)) is not none

  :arm(request) | :update(request) = events[set].action else return
  armed = rules.latest_arming(events, request.name, set + 1) else return
  armings_ignore_later_events(events, whole, request.name, set + 1)
  rules_ignore_later_events(events, whole, armed, events.size)
  due_after_more_events(events, whole, set)

  // It had lost its name or passed its deadline, so no later cancel or update is in time.
  if rules.rearming(events, armed, events.size) is some(again) {
    prove rules.is_rearming(whole, armed, again)
    prove every at in events.size..whole.size { not rules.reaches(whole, armed, at) }
  } else {
    prove every at in events.size..whole.size { not rules.is_before_deadline(whole, set, at) } by {
      prove whole[set..at] == events[set..] + whole[events.size..at]
    }
  }

  deadline_stays(whole, armed, events.size, whole.size)
  prove rules.first_timely_cancel(whole, armed, whole.size) is none
  if rules.first_firing(whole, armed, whole.size) is some(fired) {
    prove fired >= events.size
    prove rules.deadline_set_at(whole, armed, fired) == set
    prove rules.firing_fault(whole, armed, fired) is not none
  } else {
    prove rules.missed_firing(whole, armed, set) is not none
  }
}

proof fn deadline_stays(events: [Event], armed: Int, start: Int, end: Int) {
  spec set = rules.deadline_set_at(events, armed, start)

  require start <= end
  require every at in start..end {
    not (rules.reaches(events, armed, at) and rules.is_before_deadline(events, set, at))
  }

  claim every at in start..=end { rules.deadline_set_at(events, armed, at) == set }

  decreases end - start

  if start < end { deadline_stays(events, armed, start, end - 1) }
}

proof fn bad_firing_stays_wrong(events: [Event], whole: [Event], fired: Int) {
  require recording.is_valid(whole), 0 <= fired < events.size <= whole.size
  require whole[..events.size] == events, events[fired].action is :fire(_)
  require rules.fault_at(events, fired) is some(fault)
    and not (fault is :fired_early(_) and events[fired].tick == events[events.size - 1].tick)

  claim rules.fault_at(whole, fired) is not none

  :fire(name) = events[fired].action else return
  armed = rules.latest_arming(events, name, fired) else return
  rules_ignore_later_events(events, whole, armed, fired)
  due_after_more_events(events, whole, rules.deadline_set_at(events, armed, fired))
}

pub proof fn blame_survives_more_events(trace: Recording, whole: Recording, found: Violation) {
  spec events = trace.events

  require events.size <= whole.events.size, whole.events[..events.size] == events
  require find_violations_if_cut_short(trace).has(found)

  claim any other in find_violations(whole) {
    other.timeout == found.timeout and every armed in 0..events.size {
      if blames(found, events, armed) { blames(other, whole.events, armed) }
    }
  }

  at = range_list(0, events.size).find_where(at => rules.reports(found, events, at)) else return
  wrong = stays_wrong_at(events, whole.events, at)
  if events[at].action is :fire(_) {
    bad_firing_stays_wrong(events, whole.events, at)
  } else {
    lost_timeout_stays_wrong(events, whole.events, at)
  }

  prove rules.fault_at(whole.events, wrong) is not none
  other = find_violations(whole).first_where(other => rules.reports(other, whole.events, wrong))
    else return
  prove other.timeout == found.timeout
  prove every armed in 0..events.size {
    if blames(found, events, armed) { blames(other, whole.events, armed) }
  } by {
    prove belongs(events, armed, at)
    prove belongs(whole.events, armed, wrong)
  }
}

// Two repeated firings that name the same first firing belong to the same arming.
proof fn repeats_share_an_arming(events: [Event], a: Int, b: Int) {
  require recording.is_valid(events), 0 <= a < events.size, 0 <= b < events.size
  require rules.fault_at(events, a) is some(:fired_again(_))
  require rules.fault_at(events, a) == rules.fault_at(events, b)

  claim events[a].action is :fire(name)
    and events[b].action == :fire(name)
    and rules.latest_arming(events, name, a) == rules.latest_arming(events, name, b)
}

pub proof fn same_fault_is_same_name(events: [Event], found: Violation, other: Violation) {
  require recording.is_valid(events), found.fault is :fired_again(_), other.fault == found.fault
  require any at in 0..events.size { rules.reports(found, events, at) }
  require any at in 0..events.size { rules.reports(other, events, at) }

  claim other.timeout == found.timeout

  a = range_list(0, events.size).find_where(at => rules.reports(found, events, at)) else return
  b = range_list(0, events.size).find_where(at => rules.reports(other, events, at)) else return
  repeats_share_an_arming(events, a, b)
}

pub proof fn same_fault_is_same_timeout(
  events: [Event],
  found: Violation,
  other: Violation,
  armed: Int,
  fired: Int,
) {
  require recording.is_valid(events), found.fault is :fired_again(_), other.fault == found.fault
  require rules.reports(found, events, fired), fires(events, armed, fired)
  require any at in 0..events.size { rules.reports(other, events, at) }

  claim blames(other, events, armed)

  again = range_list(0, events.size).find_where(at => rules.reports(other, events, at)) else return
  repeats_share_an_arming(events, fired, again)
}

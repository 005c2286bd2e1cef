// The words in which laws.stet is written. They take nothing from rules.stet or from the replay's
// code, so that one slip can't change both sides of a law.
//
// `armed`, `set` and `at` are positions among the events. `armed` is that of a timeout's arming,
// and `set` that of the arming or the update that set its deadline.
import ../event { Event }
import ../replay { Violation }

// Whether the event at `at` is that arming, or a later one with its name that's above the next.
pub spec fn belongs(events: [Event], armed: Int, at: Int) -> Bool {
  0 <= armed <= at < events.size
    and events[armed].action is :arm(request)
    and events[at].names(request.name)
    and every later in armed + 1..=at { not events[later].arms(request.name) }
}

pub spec fn fires(events: [Event], armed: Int, at: Int) -> Bool {
  belongs(events, armed, at) and events[at].action is :fire(_)
}

pub spec fn cancels(events: [Event], armed: Int, at: Int) -> Bool {
  belongs(events, armed, at) and events[at].action is :cancel(_)
}

pub spec fn updates(events: [Event], armed: Int, at: Int) -> Bool {
  belongs(events, armed, at) and events[at].action is :update(_)
}

pub spec fn blames(found: Violation, events: [Event], armed: Int) -> Bool {
  any at in 0..events.size { belongs(events, armed, at) and found.line == events[at].line }
}

pub spec fn never_fires(events: [Event], armed: Int) -> Bool {
  every at in 0..events.size { not fires(events, armed, at) }
}

pub spec fn fires_only_at(events: [Event], armed: Int, fired: Int) -> Bool {
  fires(events, armed, fired)
    and every at in 0..events.size { at == fired or not fires(events, armed, at) }
}

pub spec fn is_canceled_in_time(events: [Event], armed: Int, set: Int) -> Bool {
  any at in 0..events.size {
    cancels(events, armed, at) and not has_expired(events, set, at)
  }
}

pub spec fn is_last_of_its_name(events: [Event], armed: Int) -> Bool {
  0 <= armed < events.size
    and events[armed].action is :arm(request)
    and every later in armed + 1..events.size { not events[later].arms(request.name) }
}

// Whether T ticks have elapsed or N completions have arrived, once the event at `at` has happened.
pub spec fn has_expired(events: [Event], set: Int, at: Int) -> Bool {
  0 <= set <= at < events.size
    and events[set].action is :arm(request) | :update(request)
    and (events[at].tick - events[set].tick >= request.ticks
      or 0 < request.completions <= events[set..=at].count(other => other.action is :complete))
}

pub spec fn is_overdue(events: [Event], set: Int, at: Int) -> Bool {
  0 <= set <= at < events.size
    and events[set].action is :arm(request) | :update(request)
    and events[at].tick - events[set].tick > request.ticks
}

// Whether it expires on the tick of the event at `at`, and no sooner.
pub spec fn is_on_due_tick(events: [Event], set: Int, at: Int) -> Bool {
  0 <= set <= at < events.size
    and not is_overdue(events, set, at)
    and (any other in set..events.size {
      has_expired(events, set, other) and events[other].tick == events[at].tick
    })
    and every other in set..at {
      if events[other].tick < events[at].tick { not has_expired(events, set, other) }
    }
}

// Whether `set` is the timeout's arming or an update that took effect: down to there it has only
// had updates, and each came before the deadline that the event before it had set.
pub spec fn took_effect(events: [Event], armed: Int, set: Int) -> Bool {
  belongs(events, armed, set) and every at in armed + 1..=set {
    if belongs(events, armed, at) {
      updates(events, armed, at) and not has_expired(events, event_before(events, armed, at), at)
    }
  }
}

// The position of the timeout's last event above `at`.
pub spec fn event_before(events: [Event], armed: Int, at: Int) -> Int {
  claim result == armed or result < at and belongs(events, armed, result)
  claim every between in result + 1..at { not belongs(events, armed, between) }

  range_list(0, at).find_last_where(above => belongs(events, armed, above)) else armed
}

// Whether `set` took effect, and every update below it came too late, or after a firing or a
// cancel.
pub spec fn has_deadline(events: [Event], armed: Int, set: Int) -> Bool {
  is_in_force(events, armed, set, events.size)
}

pub spec fn is_in_force(events: [Event], armed: Int, set: Int, end: Int) -> Bool {
  set < end and took_effect(events, armed, set) and every at in set + 1..end {
    if updates(events, armed, at) {
      has_expired(events, set, at)
        or any above in set..at { fires(events, armed, above) or cancels(events, armed, above) }
    }
  }
}

// The model runs a ring forward, as a kernel would, and counts each timeout down until it's due.
// With only three names and small numbers, steps often meet and ticks often tie.
import ./replay { Fault, Violation }

pub type Name = a | b | c
pub type Few = Int where 0 <= it <= 3

pub type Step =
  | wait(Few)
  | submit
  | complete
  | arm(Name, Few, Few)
  | update(Name, Few, Few)
  | cancel(Name)
  | fire(Name)

// One of each kind of step that can change what becomes of the timeout `a`.
pub const steps_for_a: List<Step> = [
  :wait(1),
  :complete,
  :cancel(:a),
  :fire(:a),
  :arm(:a, 1, 1),
  :update(:a, 1, 2),
]

// Every way to take `length` steps, each of which is one of the `choices`.
pub fn every_series(choices: [Step], length: Size) -> List<List<Step>> {
  List.filled_by(choices.size.pow(length), code => {
    List.filled_by(length, place => choices[code / choices.size.pow(place) % choices.size])
  })
}

expect every_series([:submit, :complete], 2)
  == [[:submit, :submit], [:complete, :submit], [:submit, :complete], [:complete, :complete]]

pub data ModelTimeout {
  name: Name,
  set_line: Int,  // where its countdown last began
  set_tick: Int,
  expiry: Int,
  completions_left: Int,
  became_due: Int? = none,
  cancel_line: Int? = none,
  firings: List<(Int, Int)> = [],  // each one's line and tick
  lost_name: (Int, Int)? = none,   // the line and tick on which its name was armed again
}

fn ModelTimeout.is_counting_down(self) -> Bool {
  @became_due is none and @firings.is_empty() and @cancel_line is none
}

pub data Model {
  is_cut_short: Bool,  // the run went on during the tick `now`, but that part of its trace is lost
  now: Int = 0,
  lines: List<Text> = [],
  timeouts: List<ModelTimeout> = [],
  found: List<Violation> = [],
}

fn Model.report(edit self, line: Int, tick: Int, name: Name, fault: Fault) {
  @found.push(Violation { line, tick: u64(tick), timeout: name.name, fault })
}

fn Model.holder(self, name: Name) -> edit ModelTimeout? {
  @timeouts.last_where(timeout => timeout.name == name)
}

fn Model.take_step(edit self, step: Step) {
  line = @lines.size + 1
  now = @now
  match step {
    :wait(ticks) => {
      @now += ticks
      @lines.push("{@now} tick")
    }
    :submit => @lines.push("{now} submit x")
    :complete => {
      @lines.push("{now} complete x")
      for edit timeout in @timeouts {
        timeout.completions_left -= 1
        if timeout.completions_left == 0 and timeout.became_due is none { timeout.became_due = now }
      }
    }
    :arm(name, completions, ticks) => {
      @lines.push("{now} timeout {name.name} completions={completions} ticks={ticks}")
      if edit @holder(name) is some(earlier) { earlier.lost_name = (line, now) }
      @timeouts.push(ModelTimeout {
        name,
        set_line: line,
        set_tick: now,
        expiry: now + ticks,
        completions_left: completions,
      })
    }
    :update(name, completions, ticks) => {
      @lines.push("{now} update {name.name} completions={completions} ticks={ticks}")
      if edit @holder(name) is some(timeout) and timeout.is_counting_down() {
        timeout.set_line = line
        timeout.set_tick = now
        timeout.expiry = now + ticks
        timeout.completions_left = completions
      }
    }
    :cancel(name) => {
      @lines.push("{now} cancel {name.name}")
      if edit @holder(name) is some(timeout) and timeout.became_due is none {
        timeout.cancel_line = timeout.cancel_line else line
      }
    }
    :fire(name) => {
      @lines.push("{now} fire {name.name}")
      if edit @holder(name) is some(timeout) {
        timeout.firings.push((line, now))
      } else {
        @report(line, now, name, :never_armed)
      }
    }
  }

  for edit timeout in @timeouts {
    if timeout.became_due is none and @now >= timeout.expiry { timeout.became_due = timeout.expiry }
  }
}

fn Model.judge(edit self, timeout: ModelTimeout) {
  name = timeout.name
  due = timeout.became_due else timeout.expiry
  if timeout.firings.is_empty() {
    if timeout.cancel_line is not none { return }
    may_yet_fire = @is_cut_short and due == @now
    if timeout.lost_name is some((rearm_line, rearm_tick)) {
      fault: Fault = if due < rearm_tick { :never_fired(due) } else { :still_waiting(rearm_line) }
      @report(timeout.set_line, timeout.set_tick, name, fault)
    } else if timeout.became_due is not none and not may_yet_fire {
      @report(timeout.set_line, timeout.set_tick, name, :never_fired(due))
    }

    return
  }

  (line, tick) = timeout.firings[0]
  if timeout.cancel_line is some(cancel_line) and cancel_line < line {
    @report(line, tick, name, :fired_after_cancel(cancel_line))
  } else if tick < due {
    may_yet_be_due = @is_cut_short and tick == @now
    if not may_yet_be_due { @report(line, tick, name, :fired_early(due)) }
  } else if tick > due {
    @report(line, tick, name, :fired_late(due))
  }

  for (later_line, later_tick) in timeout.firings[1..] {
    @report(later_line, later_tick, name, :fired_again(line))
  }
}

// The violations that are listed under a limit.
pub fn Model.listed(self, limit: Size) -> List<Violation> {
  var owed_lines = List<Int>()
  for timeout in @timeouts {
    if timeout.firings.get(1) is some((line, _)) { owed_lines.push(line) }
    if timeout.firings.is_empty() and timeout.became_due is not none {
      owed_lines.push(timeout.set_line)
    }
  }

  for name in Name.all {
    first = @found.first_where(found => found.timeout == name.name) else continue
    if first.fault is :never_armed { owed_lines.push(first.line) }
  }

  within_limit = @found.first_items(limit)
  @found.filter(found => within_limit.has(found) or owed_lines.has(found.line))
}

// Afterward, `lines` is the trace and `found` is what's wrong with it.
pub fn run(steps: [Step], is_cut_short: Bool = false) -> Model {
  var model = Model { is_cut_short }
  for step in steps { model.take_step(step) }
  for timeout in copy model.timeouts { model.judge(timeout) }
  model.found.sort_by(violation => violation.line)
  model
}

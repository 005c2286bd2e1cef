// A whole trace, and the reasons for rejecting one.
import ./event { Event }

// The events of one trace, in the order in which they were recorded.
pub type Recording { pub readonly events: List<Event> = [] }
  claim is_valid(@events)

pub type Flaw = malformed | ticks_go_backwards(from: u64, to: u64)

pub data BadLine { line: Int, flaw: Flaw }

const byte_order_mark = "\u{feff}"

// If there's a bad line, `trace` has just the events above it.
pub data Parsed { trace: Recording, bad_line: BadLine? }

// Reads a trace, and stops at its first bad line.
pub fn parse(contents: [u8]) -> Parsed {
  spec lines = contents[if contents.starts_with([0xef, 0xbb, 0xbf]) { 3 } else { 0 }..].lines()

  // It stops at the first bad line, and only there, and says what's wrong with it.
  spec end = if result.bad_line is some(bad) { bad.line - 1 } else { lines.size }
  claim every index in 0..end { not is_bad(lines, index) }
  claim if result.bad_line is some(BadLine { line, flaw }) {
    1 <= line <= lines.size
      and is_bad(lines, line - 1)
      and describes(flaw, event_on(lines, line - 1), events_above(lines, line - 1))
  }

  // Every event above that is kept, in the order of its line.
  claim result.trace.events == events_above(lines, end)

  // A zero byte gets the trace rejected, wherever it is.
  claim if contents.has(0) { result.bad_line is not none }

  body = contents.strip_prefix(byte_order_mark) else contents
  proof zero_is_on_a_line(body)
  var trace = Recording {}
  for index, content in body.lines() {
    invariant trace.events == events_above(lines, index)

    trace.add_line(index + 1, content) catch bad_line { return Parsed { trace, bad_line } }
  }

  Parsed { trace, bad_line: none }
}

fn Recording.add_line(edit self, line: Size, content: [u8]) fails BadLine {
  from content

  proved require every earlier in @events { earlier.line < line }

  malformed = BadLine { line, flaw: :malformed }
  if content.has(0) { fail malformed }  // A crash can zero a stretch that held other lines.
  text = content.utf8() else fail malformed
  if event.is_ignored(text) { return }
  @add(event.parse_event(line, text) else fail malformed)
}

fn Recording.add(edit self, take next: Event) fails BadLine {
  proved require every earlier in @events { earlier.line < next.line }

  claim fails == is_behind(old next, old @events)
  claim @events == if succeeds { old @events + [old next] } else { old @events }
  claim if fails BadLine { line, flaw } {
    line == old next.line and describes(flaw, old next, old @events)
  }

  if @events.last() is some(last) and next.tick < last.tick {
    fail BadLine { line: next.line, flaw: :ticks_go_backwards(last.tick, next.tick) }
  }

  @events.push(next)
}

// The claims above are written in these terms.

// Lines rise, and ticks never fall.
pub spec fn is_valid(events: [Event]) -> Bool {
  every j in 0..events.size {
    every i in 0..j {
      events[i].line < events[j].line and events[i].tick <= events[j].tick
    }
  }
}

spec fn event_on(lines: [[u8]], index: Int) -> Event? {
  if not 0 <= index < lines.size or lines[index].has(0) { return none }
  text = lines[index].utf8() else return none
  if event.is_ignored(text) { none } else { event.parse_event(index + 1, text) }
}

spec fn events_above(lines: [[u8]], index: Int) -> [Event] {
  if index <= 0 { return [] }
  events_above(lines, index - 1)
    + if event_on(lines, index - 1) is some(last) { [last] } else { [] }
}

spec fn is_behind(next: Event, events: [Event]) -> Bool {
  any earlier in events { next.tick < earlier.tick }
}

// Whether all that the flaw says is true of a line, given its event and the events above it. A line
// can only be malformed if it has no event, and only go backwards if it has one.
spec fn describes(flaw: Flaw, on_line: Event?, events: [Event]) -> Bool {
  next = on_line else return flaw is :malformed
  match flaw {
    :malformed => false
    :ticks_go_backwards(from, to) =>
      events.last() is some(last) and from == last.tick and to == next.tick and to < from
  }
}

spec fn is_bad(lines: [[u8]], index: Int) -> Bool {
  if not 0 <= index < lines.size { return false }
  if lines[index].has(0) { return true }
  text = lines[index].utf8() else return true
  if event.is_ignored(text) { return false }
  next = event_on(lines, index) else return true
  is_behind(next, events_above(lines, index))
}

proof fn zero_is_on_a_line(contents: [u8]) {
  decreases contents.size
  claim if contents.has(0) {
    any line in contents.line_list() { line.has(0) }
  }

  end = contents.find_or_end('\n')
  if end < contents.size { zero_is_on_a_line(contents[end + 1..]) }
}

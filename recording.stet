// A whole trace, and the reasons for rejecting one.
import ./event { Event }

// The events of one trace, in the order in which they were recorded.
pub type Recording { pub readonly events: List<Event> = [], armed: Set<Text> = Set() }

pub type Flaw = malformed | ticks_go_backwards(from: u64, to: u64) | name_reused(Text)

pub data BadLine { line: Int, flaw: Flaw }

// Reads a trace, and stops at its first bad line.
pub fn parse(text: Str) -> Recording fails BadLine {
  var recording = Recording {}
  for index, content in text.lines() {
    if event.is_ignored(content) { continue }
    line = index + 1
    recording.add(event.parse_event(line, content) else fail BadLine { line, flaw: :malformed })
  }

  recording
}

fn Recording.add(edit self, take next: Event) fails BadLine {
  if @events.last() is some(last) and next.tick < last.tick {
    fail BadLine { line: next.line, flaw: :ticks_go_backwards(last.tick, next.tick) }
  }

  if next.action is :arm(request) {
    // If a name could be reused, a timeout's second firing could pass for its successor's first.
    if @armed.has(request.name) {
      fail BadLine { line: next.line, flaw: :name_reused(request.name) }
    }

    @armed.add(request.name)
  }

  @events.push(next)
}

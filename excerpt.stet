// Chooses which of a trace's violations are listed, if the caller limits them.
import ./replay { Violation }

// Returns the positions of the first `limit` violations, and of any later one that's the first to
// show something which is always reported: that a timeout fired twice or was lost, or that a name
// fired more often than it had been armed.
pub fn choose(violations: [Violation], limit: Size) -> List<Size> {
  var listed = List<Size>()
  var fired_twice = Set<Int>()  // each timeout is known by the line of its first firing
  var unarmed = Set<Str>()
  for at, found in violations {
    is_always_listed = match found.fault {
      :fired_early(_) | :fired_late(_) | :fired_after_cancel(_) => false
      :never_fired(_) | :still_waiting(_) => true
      :fired_again(first_line) => fired_twice.add(first_line)
      :never_armed => unarmed.add(found.timeout)
    }

    if at < limit or is_always_listed { listed.push(at) }
  }

  listed
}

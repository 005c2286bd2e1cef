// Chooses which of a trace's violations are listed, if the caller limits them.
import ./replay { Violation }

// Returns the positions of the first `limit` violations, and of any later one that shows something
// which is always reported: a timeout that fired twice or was lost, or a firing with no arming.
pub fn choose(violations: [Violation], limit: Size) -> List<Size> {
  var listed = List<Size>()
  for at, found in violations {
    is_always_listed = match found.fault {
      :fired_early(_) | :fired_late(_) | :fired_after_cancel(_) => false
      :never_fired(_) | :still_waiting(_) | :fired_again(_) | :never_armed => true
    }

    if at < limit or is_always_listed { listed.push(at) }
  }

  listed
}

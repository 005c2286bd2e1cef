// Symbolic links among the traces.
import file_details
import grants
import io
import ringreplay { Finding, NoTraces, Report, check_folder }
import system { FakeDisk }
import ./changing_disk { make_all }
import ./fake_folder { check, lock, messages, put }
import ./samples { fired_twice, good, late, late_in, second_firing, unreadable }

with Fs, Disk, FileInfo, FileControl = FakeDisk.new()

test "a link is followed only inside the folder" {
  put("traces/a", late)
  put("outside", good)
  file_details.make_symlink("a", "traces/b")
  file_details.make_symlink("../outside", "traces/c")
  expect check_folder(grants.readable("traces")).findings
    == [late_in("a"), late_in("b"), unreadable("c", :denied)]
}

test "a link to a folder outside, or to nothing, is an unreadable trace" {
  for file in ["traces/a", "outside/a"] { put(file, good) }
  file_details.make_symlink("../outside", "traces/latest")
  file_details.make_symlink("gone", "traces/lost")
  expect check_folder(grants.readable("traces")) == Report {
    trace_count: 3,
    findings: [unreadable("latest", :denied), unreadable("lost", :missing)],
  }
}

test "a link that leaves the folder and comes back, or leads to itself, is an unreadable trace" {
  put("traces/run-7/t", "0 tick")
  file_details.make_symlink("../traces/run-7", "traces/back")
  file_details.make_symlink("loop", "traces/loop")
  report = check_folder(grants.readable("traces"))
  expect report.trace_count == 3
  expect messages(report)
    == ["back: access is denied", "loop: the path or the operation is invalid"]
}

test "a link to a locked subfolder is an unreadable trace" {
  put("good", "0 tick")
  put("run-7/t", fired_twice)
  file_details.make_symlink("run-7", "latest")
  lock("run-7", :shut)
  expect check().trace_count == 2
  expect messages(check()) == ["latest: access is denied", "run-7: access is denied"]
}

test "a trace and a link to it are each replayed" {
  put("run", fired_twice)
  file_details.make_symlink("run", "latest")
  expect check().trace_count == 2
  expect messages(check())
    == ["latest:3: timeout a fired on tick 6, but had already fired at line 2", second_firing]
}

// Links to folders inside

test "a link to a folder inside is no finding, and isn't a trace" {
  put("run-7/t", "0 tick")
  file_details.make_symlink("run-7", "latest")
  file_details.make_symlink("..", "run-7/up")
  expect check() == Report { trace_count: 1, findings: [] }
}

test "a folder's traces are checked once, under their own paths, though a link leads to it" {
  put("good", "0 tick")
  put("run-7/t", fired_twice)
  file_details.make_symlink("run-7", "latest")
  expect check().trace_count == 2
  expect messages(check())
    == ["run-7/t:3: timeout a fired on tick 6, but had already fired at line 2"]
}

test "an empty subfolder and a link to it aren't a pass" {
  io.make_folders("run-7")
  file_details.make_symlink("run-7", "latest")
  expect check() fails NoTraces {}
}

// Where a link is, inside traces/, and its way to a folder.
table FolderLink | at: Str        | to: Str {
  down           | "latest"       | "runs/7"
  up             | "runs/7/up"    | "../.."
  itself         | "runs/here"    | "."
  sideways       | "runs/other"   | "../empty"
  chained        | ".newest"      | "fixed"
  through        | "runs/7/again" | "../../fixed/7"
}

test "whichever links lead to folders inside, the report is as it is without them" (
  links: Set<FolderLink>,
  is_good: Bool,
) {
  put("traces/runs/7/t", if is_good { good } else { late })
  io.make_folders("traces/empty")
  file_details.make_symlink("runs", "traces/fixed")
  for link in links { make_all([:link("traces/{link.at}", to: link.to)]) }

  // An entry that can't be looked up makes the listing go one name at a time.
  var findings: List<Finding> = if is_good { [] } else { [late_in("runs/7/t")] }
  if each(false, true) {
    put("traces/runs/7/x", good)
    Fs.denied.push("traces/runs/7/x")
    findings.push(unreadable("runs/7/x", :denied))
  }

  expect check_folder(grants.readable("traces")) == Report { trace_count: 1, findings }
}

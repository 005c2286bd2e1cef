// Which files are found, and what's reported if a part of the folder can't be listed.
import file_details
import grants
import io
import ringreplay { NoTraces, Report, check_folder }
import system { FakeDisk }
import ./changing_disk { check_with, plan_at }
import ./fake_folder { DamagedDisk, Lock, check, lock, messages, put }
import ./samples { good, late, late_in, unreadable }

with Fs, Disk, FileInfo, FileControl = FakeDisk.new()

// Which files are traces

test "every file is replayed by itself, whatever its name or depth, in the order of the names" {
  for file in ["z", "nightly/deep/b.trace", "a.log", ".hidden"] { put(file, late) }
  expect check().findings
    == [late_in(".hidden"), late_in("a.log"), late_in("nightly/deep/b.trace"), late_in("z")]
}

test "no subfolder is passed over, whatever its name or depth" {
  folder = each(".git", "tmp", "old runs", "n".repeat(255), "d/".repeat(100) + "d")
  put("{folder}/a", late)
  expect check() == Report { trace_count: 1, findings: [late_in("{folder}/a")] }
}

// Generated texts lean toward the strings in the code, so this tries any name that it singles out.
test "no subfolder is passed over for its name" (name: Text) {
  if name is "" | "." | ".." or name.has('/') or name.has('\0') or name.size > 255 { return }
  files: List<Text> = ["{name}/a", "{name}/b/{name}/c"]
  for file in files { put(file, late) }
  expect check().findings == files.map(file => late_in(file))
}

test "a bad trace in a subfolder isn't hidden by a good one above" {
  put("good", "0 tick")
  put("archive/run", "0 fire x")
  expect check().trace_count == 2
  expect messages(check()) == ["archive/run:1: timeout x fired on tick 0, but hadn't been armed"]
}

test "a trace with no events is a finding, and a .gitkeep isn't a trace" {
  for (file, text) in [("a", ""), ("b", "# nothing"), ("c", "0 tick"), ("d", "oops")] {
    put(file, text)
  }

  put(".gitkeep", "")
  expect messages(check()) == [
    "a: trace has no events",
    "b: trace has no events",
    "d:1: trace rejected: this line isn't a well-formed event",
  ]

  expect check().trace_count == 4
}

test "empty hidden files alone aren't a pass, and a hidden file with any byte is a trace" {
  put(".gitkeep", "")
  put("old/.keep", "")
  expect check() fails NoTraces {}
  put(".hidden", "\n")
  expect messages(check()) == [".hidden: trace has no events"]
  expect check().trace_count == 1
}

test "only a regular file of zero bytes whose own name begins with a dot isn't a trace" {
  for file in [".gitkeep", ".old/.keep", ".old/run", "run.", "runs/a.b"] { put(file, "") }
  file_details.make_symlink(".gitkeep", ".link")
  file_details.make_pipe(".pipe", 0o600)
  expect check().trace_count == 5
  expect check().findings.map(finding => finding.file)
    == [".link", ".old/run", ".pipe", "run.", "runs/a.b"]
}

// Subfolders that can't be listed

test "a subfolder that can't be listed is a finding, and doesn't hide the others" {
  for file in ["a", "lost+found/b", "z"] { put(file, "0 fire x") }
  lock("lost+found", each(Lock.all))
  expect check().trace_count == 2
  expect messages(check()) == [
    "a:1: timeout x fired on tick 0, but hadn't been armed",
    "lost+found: access is denied",
    "z:1: timeout x fired on tick 0, but hadn't been armed",
  ]
}

test "a subfolder that can't be listed is reported even if there's no trace" {
  put("lost+found/b", late)
  lock("lost+found", each(Lock.all))
  expect check() == Report { trace_count: 0, findings: [unreadable("lost+found", :denied)] }
}

fn is_below_any(path: Str, folders: [Text]) -> Bool {
  folders.any(folder => path.starts_with("{folder}/"))
}

test "whichever subfolders are locked, each is one finding, and all the rest is checked" {
  files: List<Text> = ["a", "m-1", "m.d/e", "m/b", "m/deep/er/d", "m/z", "z/f"]
  for file in files { put(file, late) }

  // Inner ones come first, since they can't be reached afterward.
  folders: List<Text> = ["m/deep/er", "m/deep", "m", "m.d", "z"]
  locked = folders.filter(_ => each(false, true))
  how = each(Lock.all)
  for folder in locked { lock(folder, how) }

  traces = files.filter(file => not is_below_any(file, locked))
  outermost = locked.filter(folder => not is_below_any(folder, locked))
  findings =
    traces.map(file => late_in(file)) + outermost.map(folder => unreadable(folder, :denied))
  expect check() == Report {
    trace_count: traces.size,
    findings: findings.sorted_by(finding => finding.file[..]),
  }
}

test "a subfolder that's still there is a finding, whatever stops its listing" {
  reason = each(system.FsError.other, :too_many, :invalid, :missing, :busy)
  put("bad/a", late)
  put("z", late)
  with Fs = DamagedDisk { reason } {
    expect check_folder(grants.readable("."))
      == Report { trace_count: 1, findings: [unreadable("bad", reason), late_in("z")] }
  }
}

test "a subfolder that has gone by the time it's listed isn't a finding" {
  put("a", good)
  io.make_folders("scratch")
  with_scratch = grants.readable(".").list(".")
  io.remove("scratch")
  Fs.list_with_stat.answer_next(:ok(with_scratch))
  expect check() == Report { trace_count: 1, findings: [] }
}

// Entries that can't be looked up

test "a file that no listing can look up is reported once, with that reason, and isn't counted" {
  for file in ["runs/a", "runs/b"] { put(file, late) }
  Fs.denied.push("runs/a")
  expect check()
    == Report { trace_count: 1, findings: [unreadable("runs/a", :denied), late_in("runs/b")] }
}

test "a trace whose lookup fails in just one listing isn't also called a subfolder" {
  put("a", late)
  first_listing = "error(Fs.list_with_stat, 1, failed(other))"
  lookup_of_a = "error(Fs.stat_path, 2, failed(other))"  // The first lookup is `can_enter`'s.
  expect simulate(replay: "{first_listing}, {lookup_of_a}", () => check())
    == Report { trace_count: 1, findings: [late_in("a")] }
}

test "a file whose one lookup fails gets that reason, if the other listing misses its folder" {
  put("runs/a", late)
  first_listing_of_runs = "error(Fs.list_with_stat, 2, failed(other))"
  lookup_of_a = "error(Fs.stat_path, 2, failed(other))"  // The first lookup is `can_enter`'s.
  second_listing_of_runs = "lost_request(Fs.list_with_stat, 4)"
  faults = "{first_listing_of_runs}, {lookup_of_a}, {second_listing_of_runs}"
  expect simulate(replay: faults, () => check()).findings
    == [unreadable("runs", :busy), unreadable("runs/a", :other)]
}

test "whatever the disk does, a trace is judged rightly, or it or a folder above is unreadable" {
  files: List<Text> = ["a", "nightly/b", "nightly/deep/c"]
  for file in files { put(file, late) }
  report = simulate(() => check()) catch io.Error(_) { return }
  paths = report.findings.map(finding => finding.file)
  unlisted = paths.filter(path => not files.has(path))
  expect unlisted.all(path => path is "nightly" | "nightly/deep")
    and paths == Set.of(paths).keys().sorted()
  expect files.all(file => paths.has(file) or is_below_any(file, unlisted))

  // A file isn't counted if neither listing could tell that it's a file, and then it's unreadable.
  replayed = report.findings.count(finding => finding.problem is :violation(_))
  expect replayed <= report.trace_count <= paths.size - unlisted.size
  for finding in report.findings {
    expect files.has(finding.file) and finding == late_in(finding.file)
      or finding.problem is :unreadable(_)
  }
}

// Renames during a listing

fn check_while_renaming(from: Str, to: Str, listing: Int) -> Report {
  check_with(plan_at(:during_listing(listing), [:move(from, to)]))
}

test "a trace or a subfolder that's renamed while it's being listed isn't passed over" {
  (from, to, below) = each(("b.tmp", "b", ""), ("run.tmp", "run", "/b"))
  put("a", good)
  put("{from}{below}", late)
  expect check_while_renaming(from, to, listing: 1)
    == Report { trace_count: 2, findings: [late_in("{to}{below}")] }
}

test "whatever is moved within the folder, and whenever, each trace is replayed or is a finding" {
  files: List<Text> = ["a", "m/b", "m/deep/c", "z/d"]
  from = each("a", "m", "m/b", "m/deep", "m/deep/c", "z", "z/d")
  to = each("0", "zz", "m/0", "m/deep/0", "z/0")
  if to.starts_with("{from}/") { return }

  // Each trace fires a timeout that's named after it, and so is known wherever it ends up.
  for file in files { put(file, "0 fire {file}") }
  findings = check_while_renaming(from, to, listing: each(1..=8)).findings
  for file in files {
    replays = findings.count(finding => {
      finding.problem is :violation(violation) and violation.timeout == file
    })

    expect replays == 1 or replays == 0 and findings.has(unreadable(file, :missing))
  }
}

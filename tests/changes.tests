// Traces that change between being listed and being read.
import file_details
import grants
import io
import ringreplay { Report, check_folder }
import system { FakeDisk }
import ./changing_disk { Change, Plan, Point, check_while, check_with, make_all, plan_at }
import ./fake_folder { check, messages, put }
import ./samples { fired_twice, good, late, late_in, malformed_at, second_firing, unreadable }

with Fs, Disk, FileInfo, FileControl = FakeDisk.new()

const run_changed = "run: trace changed during the check"

test "a bad trace that's rotated or overwritten during the check doesn't pass" {
  put("big", good)
  put("run", fired_twice)
  rotation: List<Change> = each([:move("run", "run.1")], [])
  report = check_while(rotation + [Change.write("run", "0 tick")])
  expect report.trace_count == 2 and messages(report) == [run_changed]
}

test "a trace that's only renamed during the check is missing" {
  put("big", good)
  put("run", fired_twice)
  expect messages(check_while([:move("run", "run.1")])) == ["run: no such file or folder"]
}

test "a bad trace whose subfolder is rotated during the check doesn't pass" {
  put("big", good)
  put("current/t", fired_twice)
  expect messages(check_while([:move("current", "previous"), :write("current/t", "0 tick")]))
    == ["current/t: trace changed during the check"]
}

test "a bad trace doesn't pass if the folder is a link that's moved during the check" {
  for file in ["run-7/big", "run-8/big", "run-8/run"] { put(file, "0 tick") }
  put("run-7/run", fired_twice)
  file_details.make_symlink("run-7", "latest")
  expect messages(check_while([:remove("latest"), :link("latest", to: "run-8")], "latest"))
    == ["big: trace changed during the check", run_changed]
}

test "what was read of a trace that changed comes first, and the change uses none of the limit" {
  put("big", good)
  put("run", "0 tick")
  (text, limit, found): (Text, Size?, List<Text>) = each(
    (fired_twice, none, [second_firing]),
    (fired_twice, 0, [second_firing]),
    ("0 tick\n1 tick", none, []),
    ("{late}oops", 0, ["run: 1 violation not listed", malformed_at(3)]),
    ("", 0, ["run: trace has no events"]),
  )

  found_then_change: List<Text> = found + [run_changed]
  expect messages(check_while([:write("run", text)], limit: limit)) == found_then_change
}

test "a link has changed if it's moved, or if it led to no bytes and now does" {
  for file in ["big", "run-7", "run-8"] { put(file, good) }
  put(".next", "")
  (to, changes): (Text, List<Change>) = each(
    ("run-7", [:remove("run"), :link("run", to: "run-8")]),
    ("run-9", [:write("run-9", good)]),
    (".next", [:write(".next", good)]),
  )

  make_all([:link("run", to)])
  expect messages(check_while(changes)) == [run_changed]
}

test "a change to a link's file is reported under the file's own name" {
  put("big", good)
  put("run", fired_twice)
  file_details.make_symlink("run", "latest")
  report = check_while([:write("run", "0 tick")])
  expect report.trace_count == 3 and messages(report) == [run_changed]
}

test "a write to a trace that has been read, a new trace and a new mode aren't changes" {
  for file in ["a", "big", "run"] { put(file, "0 tick") }
  put(".keep", "")
  changes = ["a", ".keep", "new"].map(file => Change.write(file, fired_twice))
    + [Change.make_read_only("run")]

  read_of_big = Point.before_read(2)
  expect check_with(plan_at(read_of_big, changes)) == Report { trace_count: 3, findings: [] }
}

test "a trace that grows past max_trace_bytes is just too large" {
  for file in ["big", "run"] { put(file, "0 tick") }
  report = check_with(plan_at(:before_read(1), [:append("run", "\n1 tick")]), max_trace_bytes: 10)
  expect report.trace_count == 2
  expect messages(report)
    == ["run: it's too large for max_trace_bytes, or for the handle's own limit"]
}

test "a trace that's replaced by a link to a folder during the check is still a finding" {
  for file in ["big", "run", "runs/a"] { put(file, good) }
  expect check_while([:remove("run"), :link("run", to: "runs")]).findings
    == [unreadable("run", :is_folder)]
}

test "a trace that's swapped between the two listings has changed, even if it's put back" {
  put("traces/runs/t", "0 submit 000")
  put("spare", fired_twice)
  swap: List<Change> = [
    :move("traces/runs/t", "x"),
    :move("spare", "traces/runs/t"),
    :move("x", "spare"),
  ]
  make_all(swap)
  swapped = grants.readable("traces").list("runs")
  make_all(swap)

  top = grants.readable("traces").list(".")
  for listed in [top, swapped] { Fs.list_with_stat.answer_next(:ok(listed)) }
  expect messages(check_folder(grants.readable("traces")))
    == ["runs/t: trace changed during the check"]
}

test "a trace that can't be looked up after it's read doesn't pass, and isn't said to have changed" {
  put("a", good)
  put("b", late)
  lookup_after_reading_a = "error(Fs.stat_path, 1, failed(other))"
  lookup_after_reading_b = "error(Fs.stat_path, 2, failed(other))"
  faults = "{lookup_after_reading_a}, {lookup_after_reading_b}"
  expect simulate(replay: faults, () => check()).findings == [unreadable("a", :other), late_in("b")]
}

test "whatever the disk does, nothing in an untouched folder is said to have changed" {
  for (file, text) in [("a", good), ("runs/b", late), (".keep", "")] { put(file, text) }
  for at, to in ["a", "runs", "runs/b", ".keep", "gone"] { make_all([:link("link-{at}", to)]) }
  report = simulate(() => check()) catch io.Error(_) { return }
  expect report.findings.all(finding => finding.problem is not :changed)
}

// Any changes, at any points

// Ways to change traces/runs/t. All but `grow` keep its size, and `rotate` keeps its time too.
type Meddling = overwrite | grow | rotate | rotate_folder | remove

const watched = "traces/runs/t"

// Where someone may meddle, in a check of traces/a and traces/runs/t.
const points: List<Point> = [
  :before_listing(1),  // of traces
  :before_listing(2),  // of traces/runs
  :before_listing(3),  // of traces again
  :before_listing(4),  // of traces/runs again
  :before_read(1),
  :after_read(1),
  :before_read(2),
  :after_read(2),
]

// Takes one meddling, or none, for each of those points, and sets out the spare files that they
// need. Each one leaves the trace with text that it hasn't had before, until it's removed.
fn prepare(meddlings: [Meddling?]) -> Plan {
  var plan = Plan()
  for at, point in points {
    meddling = (meddlings.get(at) else none) else continue
    (spare, text) = ("spare-{at}", "0 submit {(at + 1).zero_pad(3)}")
    put("{spare}/t", text)
    plan[point] = match meddling {
      :overwrite => [:write(watched, text)]
      :grow => [:append(watched, "\n0 tick")]
      :rotate => [:move(watched, "{spare}/old"), :move("{spare}/t", watched)]
      :rotate_folder => [:move("traces/runs", "old-{at}"), :move(spare, "traces/runs")]
      :remove => [:remove(watched)]
    }

    if meddling is :remove { break }
  }

  plan
}

// A disk that notes what the trace held whenever a listing saw it, and what was read of any file.
type WitnessDisk { seen: List<List<u8>> = [], was_read: List<List<u8>> = [] }

WitnessDisk is Fs {
  fn list_with_stat(edit self, at: system.At) -> Fs.list_with_stat {
    listed = Fs.list_with_stat(at)
    if listed is :ok([entry]) and entry.name == "t" { @seen.push(Fs.files[watched]) }
    listed
  }

  fn read(edit self, at: system.At, max_bytes: Int) -> Fs.read {
    answer = Fs.read(at, max_bytes)
    if answer is :ok(contents) { @was_read.push(contents) }
    answer
  }

  forward begin, write, list, stat_path, prefetch, mkdir, mkdir_above, rename, remove
}

test "however and whenever a trace changes, it only passes if it was replayed as it was seen" (
  meddlings: List<Meddling?>,
) {
  put("traces/a", "0 tick")
  put(watched, "0 submit 000")
  plan = prepare(meddlings)
  var witness = WitnessDisk {}
  report = with Fs = edit witness { check_with(plan, "traces") }

  if not witness.seen.all(contents => witness.was_read.has(contents)) {
    expect messages(report)
      == if witness.was_read.size == 2 {
        ["runs/t: trace changed during the check"]
      } else {
        ["runs/t: no such file or folder"]
      }
  }

  was_touched_once_seen = witness.seen.first() is some(first) and Fs.files.get(watched) != first
  if not was_touched_once_seen { expect report.findings.is_empty() }
  expect report.findings.all(finding => finding.file == "runs/t")
}

// What fails the whole call: the wrong kind of handle, the top folder, and an interruption.
import file_details
import grants
import io
import ringreplay { NoTraces, NotWholeFolder, check_folder }
import system { FakeDisk }
import tasks
import ./fake_folder { DamagedDisk, Lock, check, lock, put }
import ./samples { fired_twice, good, late, late_in, unreadable }

with Fs, Disk, FileInfo, FileControl = FakeDisk.new()

// The message with which the call fails, or none if it gives a report.
fn failure_of(folder: grants.Readable) -> Text? {
  _ = check_folder(folder) catch e { return "{e}" }
  none
}

// A handle that allows only certain names

const refusal = "a handle on a whole folder is needed, and this one allows only certain names"

test "a handle that allows only certain names is refused" {
  put("good", "0 tick")
  put("run-7/t", fired_twice)
  file_details.make_symlink("run-7", "latest")
  others: List<Text> = each(
    ["latest/t"],
    ["./run-7/t"],
    ["missing"],
    [],
    ["a name that ringreplay made up", "a name that ringreplay made up\0", "\0", "", ".."],
  )

  expect failure_of(grants.readable_files(".", others + ["good"], 999)) == refusal
}

test "a handle on 10,000 files is refused at once, though 1,000 are in locked subfolders" {
  files: List<Text> = List.filled_by(10_000, run => "{run}/t")
  for file in files { put(file, "0 tick") }
  for run in 0..10_000 by 10 { Fs.denied.push("{run}") }
  expect check_folder(grants.readable_files(".", files, 999)) fails NotWholeFolder {}
  expect Fs.list_with_stat never called
}

test "whatever names a handle allows, it's refused before the disk is asked anything" (
  names: List<Text>,
) {
  put("traces/good", "0 tick")
  handle = match each(0..3) {
    0 => grants.readable_files("traces", names + ["good"], 999)
    1 => grants.readable_files("typo", names, 999)
    else => grants.writable("traces").restrict_to(names).readable
  }

  expect failure_of(handle) == refusal
  expect Fs.list_with_stat never called and Fs.stat_path never called and Fs.read never called
}

// The top folder

test "a folder that's empty or missing isn't a pass" {
  io.make_folders("traces/nightly")
  expect check_folder(grants.readable("traces")) fails NoTraces {}
  expect check_folder(grants.readable("typo")) fails io.Error { reason: :missing, .. }
}

test "a top folder that can't be listed fails the call" {
  put("traces/a", late)
  lock("traces", each(Lock.all))
  expect check_folder(grants.readable("traces")) fails io.Error { reason: :denied, .. }
}

test "a mistyped folder, or a file in its place, is called the folder of traces" {
  put("run", good)
  expect failure_of(grants.readable("typo")) == `"the folder of traces": no such file or folder`
  expect failure_of(grants.readable("run")) == `"the folder of traces": it isn't a folder`
}

test "whatever stops the top folder's listing, the call fails with that reason" (
  reason: system.FsError,
) {
  put("bad/a", late)
  with Fs = DamagedDisk { reason } {
    expect check_folder(grants.readable("bad")) fails io.Error {
      path: "the folder of traces",
      reason: found,
      ..,
    } and found == reason
  }
}

test "whatever the disk does, a failure names a trace, a subfolder or the folder of traces" {
  for file in ["a", "nightly/b"] { put(file, late) }
  _ = simulate(() => tasks.limit_waits(each(1s, forever), () => check())) catch io.Error(e) {
    expect e.path is "a" | "nightly" | "nightly/b" | "the folder of traces"
  }
}

// Cancels and deadlines

test "a deadline that passes during a read fails the call, even at the last trace" {
  put("a", late)
  folder = grants.readable(".")
  read_of_a = "lost_request(Fs.read, 1)"
  expect simulate(replay: read_of_a, () => {
    tasks.limit_waits(1s, () => check_folder(folder))
  }) fails io.Error { reason: :canceled, .. }
}

test "a read that stalls while the caller has time left is a finding, and doesn't hide the others" {
  put("a", late)
  put("b", late)
  read_of_a = "lost_request(Fs.read, 1)"
  report = simulate(replay: read_of_a, () => check())
  expect report.findings == [unreadable("a", :busy), late_in("b")]
}

test "a deadline that passes while a subfolder is listed fails the call, even at the very end" {
  put("nightly/a", late)
  second_listing_of_nightly = "lost_request(Fs.list_with_stat, 4)"
  expect simulate(replay: second_listing_of_nightly, () => {
    tasks.limit_waits(1s, () => check())
  }) fails io.Error { reason: :canceled, .. }
}

test "a subfolder that stalls while the caller has time left is a finding" {
  put("nightly/a", late)
  first_listing_of_nightly = "lost_request(Fs.list_with_stat, 2)"
  report = simulate(replay: first_listing_of_nightly, () => check())
  expect report.findings == [unreadable("nightly", :busy), late_in("nightly/a")]
}

// A disk on which someone else changes the folder, at chosen points of a check.
import file_details
import grants
import ringreplay { Report, check_folder, default_max_trace_bytes }
import system { FakeDisk }
import tasks

with Fs, Disk, FileInfo, FileControl = FakeDisk.new()

// What someone else may do in the folder. A write is in place if the file is there.
pub type Change =
  | write(Text, Text)
  | append(Text, Text)
  | move(Text, Text)
  | remove(Text)
  | link(Text, to: Text)
  | make_read_only(Text)

pub fn make_all(changes: [Change]) {
  for change in changes {
    change.make() catch e { panic("the test's change failed: {e}") }
  }
}

fn Change.make(self) {
  disk = grants.writable(".")
  match self {
    :write(file, text) => write_later(file, text)
    :append(file, text) => write_later(file, Disk.files[file].utf8_lossy() + text)
    :move(from, to) => disk.rename(from, to)
    :remove(file) => disk.remove(file)
    :link(name, to) => file_details.make_symlink(system.any_path(to), system.any_path(name))
    :make_read_only(file) => file_details.chmod(system.any_path(file), 0o444)
  }
}

// The wait gives the file a new time of last change. The fake is reached through `Disk`, since a
// test may have wrapped `Fs`.
fn write_later(file: Str, text: Str) {
  _ = tasks.sleep(1s)
  Disk.write_file(file, text)
}

// Each number counts from 1. A check lists every folder, then lists every folder again, and then
// reads the traces in the order of their paths.
pub type Point = before_listing(Int) | during_listing(Int) | before_read(Int) | after_read(Int)

pub type Plan = Map<Point, List<Change>>

pub fn plan_at(point: Point, changes: List<Change>) -> Plan { Map.of_pairs([(point, changes)]) }

type ChangingDisk { plan: Plan, listings: Int = 0, reads: Int = 0 }

fn ChangingDisk.reach(self, point: Point) {
  if @plan.get(point) is some(changes) { make_all(changes) }
}

ChangingDisk is Fs {
  fn list_with_stat(edit self, at: system.At) -> Fs.list_with_stat {
    @listings += 1
    @reach(:before_listing(@listings))
    listed = Fs.list_with_stat(at)
    changes = @plan.get(:during_listing(@listings)) else return listed
    make_all(changes)

    // A real listing reads the names first, and leaves out one that has gone when it looks again.
    :ok(entries) = listed else return listed
    :ok(names_now) = Fs.list(at) else return listed
    :ok(entries.filter(entry => names_now.has(entry.name)))
  }

  fn read(edit self, at: system.At, max_bytes: Int) -> Fs.read {
    @reads += 1
    @reach(:before_read(@reads))
    answer = Fs.read(at, max_bytes)
    @reach(:after_read(@reads))
    answer
  }

  forward begin, write, list, stat_path, prefetch, mkdir, mkdir_above, rename, remove
}

pub fn check_with(
  plan: Plan,
  folder: Path = ".",
  limit: Size? = none,
  max_trace_bytes: Size = default_max_trace_bytes,
) -> Report {
  with Fs = ChangingDisk { plan } {
    check_folder(grants.readable(folder), max_trace_bytes, limit)
  }
}

// The changes come after the listings, while the first trace is being read.
pub fn check_while(changes: List<Change>, folder: Path = ".", limit: Size? = none) -> Report {
  check_with(plan_at(:before_read(1), changes), folder, limit)
}

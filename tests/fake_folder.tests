// Fills a folder on a fake disk, and checks it.
import file_details
import grants
import ringreplay { Report, check_folder }
import system { FakeDisk }

with Fs, Disk, FileInfo, FileControl = FakeDisk.new()

pub fn put(file: Str, contents: [u8]) { Fs.files[file] = copy contents }

// A folder may be shut altogether, or give just its names, or fail even its own lookup, as a dead
// mount does.
pub type Lock = shut | names_only | no_lookup

pub fn lock(folder: Str, how: Lock) {
  here: Path = "."
  path = here.inside(folder) else panic("the tests' names are valid")
  match how {
    :shut => file_details.chmod(path, 0)
    :names_only => file_details.chmod(path, 0o400)
    :no_lookup => Fs.denied.push(folder)
  }
}

// A disk on which listing the subfolder "bad" fails, though it can be looked up.
pub data DamagedDisk { reason: system.FsError }

pub DamagedDisk is Fs {
  fn list_with_stat(self, at: system.At) -> Fs.list_with_stat {
    if at is :path(path) and path.display().ends_with("bad") { return :failed(@reason) }
    Fs.list_with_stat(at)
  }

  forward begin, read, write, list, stat_path, prefetch, mkdir, mkdir_above, rename, remove
}

pub fn check(limit: Size? = none) -> Report {
  check_folder(grants.fake_folder().readable, max_violations: limit)
}

pub fn messages(report: Report) -> List<Text> { report.findings.map(finding => "{finding}") }

// Checks a trace called "run", whose lines are separated by " / ".
pub fn messages_for(run: Str, limit: Size? = none) -> List<Text> {
  put("run", run.replace(" / ", "\n"))
  messages(check(limit))
}

// What's known of a trace's file, and whether it changed between being listed and being read.
import grants
import io
import ./handle

// How a file looked to one listing. A link's `stat` says nothing of its target, which is watched
// under its own name if it's a trace. A missing or empty target may not be, so that's noted.
pub data Sighting { path: Text, stat: io.Stat, is_empty_link: Bool }

// What all the sightings of one path add up to.
pub data TraceFile {
  path: Text,
  stat: io.Stat,         // from one of the sightings
  has_changed: Bool,     // Another had a different `stat`.
  was_empty_link: Bool,  // in any of them
}

// Makes one file of the sightings that share a path.
pub fn merge(sightings: [Sighting]) -> List<TraceFile> {
  proved require every j in 0..sightings.size {
    every i in 0..j { sightings[i].path <= sightings[j].path }
  }

  claim is_merged(result, sightings)

  var files = List<TraceFile>()
  for sighting in sightings {
    Sighting { path, stat, is_empty_link } = sighting
    if edit files.last() is some(last) and last.path == path {
      if last.stat != stat { last.has_changed = true }
      if is_empty_link { last.was_empty_link = true }
    } else {
      files.push(TraceFile { path, stat, has_changed: false, was_empty_link: is_empty_link })
    }
  }

  files
}

// A file that can't be looked up may or may not have changed.
pub type Comparison = unchanged | changed | unknown(io.Error)

// Says whether a file that has just been read is still the one that was listed, with the same size
// and time. Fails if the task is canceled or out of time.
pub fn compare_with_listing(folder: grants.Readable, file: TraceFile, contents: [u8]) -> Comparison
    fails io.Error {
  spec already_differs = file.has_changed or file.was_empty_link and not contents.is_empty()

  claim if already_differs { succeeds and result is :changed }

  // Otherwise it's looked up once, and that decides.
  claim grants.Readable.stat.calls.size == if already_differs { 0 } else { 1 }
  claim before grants.Readable.stat(_, name) { name == file.path }
  claim every grants.Readable.stat returned stat {
    succeeds and result == if stat == file.stat { :unchanged } else { :changed }
  }

  claim every grants.Readable.stat failed e {
    if handle.interrupts(e) { fails } else { succeeds and result == :unknown(e) }
  }

  if file.has_changed or file.was_empty_link and not contents.is_empty() { return :changed }
  stat = folder.stat(file.path) catch e {
    handle.fail_if_interrupted(folder, e)
    return :unknown(e)
  }

  if stat == file.stat { :unchanged } else { :changed }
}

// The claims above, and those in listing.stet, are written in these terms.

spec fn is_merged(files: [TraceFile], sightings: [Sighting]) -> Bool {
  (every at in 1..files.size { files[at - 1].path < files[at].path })
    and (every sighting in sightings { stands_for(files, sighting) })
    and every file in files {
      saw(sightings, file)
        and (if file.has_changed { saw_otherwise(sightings, file) })
        and if file.was_empty_link { saw_empty_link(sightings, file) }
    }
}

// One of the files has the sighting's path, and either looked the same or is marked as changed.
pub spec fn stands_for(files: [TraceFile], sighting: Sighting) -> Bool {
  any file in files {
    file.path == sighting.path
      and (file.stat == sighting.stat or file.has_changed)
      and (file.was_empty_link or not sighting.is_empty_link)
  }
}

pub spec fn saw(sightings: [Sighting], file: TraceFile) -> Bool {
  any sighting in sightings { sighting.path == file.path and sighting.stat == file.stat }
}

pub spec fn saw_empty_link(sightings: [Sighting], file: TraceFile) -> Bool {
  any sighting in sightings { sighting.path == file.path and sighting.is_empty_link }
}

pub spec fn saw_otherwise(sightings: [Sighting], file: TraceFile) -> Bool {
  any sighting in sightings { sighting.path == file.path and sighting.stat != file.stat }
}

// Finds the traces in a folder and below it, and the subfolders that can't be listed.
import grants
import io
import ./handle { about_top_folder, fail_if_interrupted }

// `stat` is how the trace looked to one listing, and `has_changed` says that the other disagreed.
// A link's `stat` says nothing of its file, which is watched under its own name if it's a trace.
// If it's missing or empty it may not be, so that's noted in `was_empty_link`.
pub data Trace {
  path: Text,
  stat: io.Stat,
  has_changed: Bool = false,
  was_empty_link: Bool = false,
}

// Both have paths inside the top folder, which is itself ".". An entry that can't be looked up may
// be a subfolder, so it's among the `unlisted`.
pub data Listing { traces: List<Trace> = [], unlisted: Map<Text, io.Error> = Map() }

// What's directly in one folder. An entry that can't be looked up is `unknown`.
data Contents {
  traces: List<Trace> = [],
  subfolders: List<Text> = [],
  unknown: Map<Text, io.Error> = Map(),
}

// Fails if the top folder can't be listed, or the task is canceled or out of time.
pub fn list_files(folder: grants.Readable) -> Listing fails io.Error {
  // It has all that a walk saw and nothing else, with the traces sorted and each path there once.
  claim if succeeds {
    every walk_files returned seen {
      every sighting in seen.traces { stands_for(result.traces, sighting) }
    }
  }

  claim if succeeds {
    every trace in result.traces {
      (any walk_files returned seen { saw(seen.traces, trace) })
        and if trace.has_changed {
          any walk_files returned seen { saw_otherwise(seen.traces, trace) }
        }
    }
  }

  claim if succeeds {
    every trace in result.traces {
      if trace.was_empty_link {
        any walk_files returned seen { saw_empty_link(seen.traces, trace) }
      }
    }
  }

  claim if succeeds {
    every path: Text {
      result.unlisted.has(path)
        == (not has_path(result.traces, path)
          and any walk_files returned seen { seen.unlisted.has(path) })
    }
  }

  claim if succeeds {
    every path, error in result.unlisted {
      any walk_files returned seen { seen.unlisted.get(path) == error }
    }
  }

  claim if succeeds {
    every at in 1..result.traces.size { result.traces[at - 1].path < result.traces[at].path }
  }

  claim fails == walk_files failed _

  // A walk silently leaves out what's renamed under it, but one rename can't hide a file from two.
  var listing = walk_files(folder)
  again = walk_files(folder)
  listing.traces.extend(again.traces)
  listing.traces.sort_by(trace => trace.path[..])
  listing.traces = merge(listing.traces)
  listing.add_unlisted(again.unlisted)
  listing.settle_lookups()
  listing
}

// Makes one trace of the sightings that share a path.
fn merge(sightings: [Trace]) -> List<Trace> {
  proved require every j in 0..sightings.size {
    every i in 0..j { sightings[i].path <= sightings[j].path }
  }

  claim is_merged(result, sightings)

  var traces = List<Trace>()
  for sighting in sightings {
    if edit traces.last() is some(last) and last.path == sighting.path {
      if last.stat != sighting.stat { last.has_changed = true }
      if sighting.was_empty_link { last.was_empty_link = true }
    } else {
      traces.push(Trace { ..sighting, has_changed: false })
    }
  }

  traces
}

fn Listing.add_unlisted(edit self, more: Map<Text, io.Error>) {
  claim @traces == old @traces
  claim every path: Text {
    @unlisted.get(path) == (more.get(path) else (old @unlisted).get(path))
  }

  for path, error in more { @unlisted[path] = error }
}

// What one walk couldn't look up may have turned out to be a file in the other.
fn Listing.settle_lookups(edit self) {
  claim @traces == old @traces
  claim every path: Text {
    @unlisted.get(path) == if has_path(@traces, path) { none } else { (old @unlisted).get(path) }
  }

  if @unlisted.is_empty() { return }
  files = Set.of(@traces.map(trace => trace.path))
  @unlisted.retain((path, _) => not files.has(path))
}

// `Readable.walk` would stop at the first subfolder that can't be listed.
fn walk_files(folder: grants.Readable) -> Listing fails io.Error {
  claim fails == (list_folder(path: ".") failed _ or fail_if_interrupted failed _)
  claim if succeeds { result.has_what_was_listed() }
  claim before follow(_, file) {
    any list_folder returned contents { contents.traces.has(file) }
  }

  // The harm: no folder is passed over, whatever its name or depth.
  claim list_folder(path: ".") called
  claim if succeeds { has_tried_each_subfolder([]) }

  var listing = Listing {}, waiting: List<Text> = ["."]
  while waiting.pop() is some(path) {
    invariant listing.has_what_was_listed()
    invariant waiting == ["."] or list_folder(path: ".") called
    invariant has_tried_each_subfolder(waiting)

    contents = list_folder(folder, path) catch e {
      if path == "." { fail about_top_folder(e) }
      fail_if_interrupted(folder, e)
      if not (e.reason is :missing and is_gone(folder, path)) { listing.unlisted[path] = e }
      continue
    }

    listing.traces.extend(follow_each(folder, contents.traces))
    listing.add_unlisted(contents.unknown)
    waiting.extend(contents.subfolders)
  }

  listing
}

fn list_folder(folder: grants.Readable, path: Str) -> Contents fails io.Error {
  claim grants.Readable.list.calls.size == 1
  claim before grants.Readable.list(_, name) { name == path }
  claim every grants.Readable.list returned entries {
    succeeds
      and result.unknown.is_empty()
      and result.traces == traces_among(path, entries)
      and every entry in entries {
        if entry.stat.kind is :folder { result.subfolders.has(join(path, entry.name)) }
      }
  }

  claim if succeeds {
    grants.Readable.list returned _
      or last look_up_each(_, path) returned some(found) and identical(result, found)
  }

  entries = folder.list(path) catch e {
    // One entry that can't be looked up, such as a dead mount, fails its whole folder's listing.
    if e.reason is :canceled | :busy or not can_enter(folder, path) { fail e }
    return look_up_each(folder, path) else fail e
  }

  Contents {
    traces: entries.filter(is_trace)
      .map(entry => Trace { path: join(path, entry.name), stat: entry.stat }),
    subfolders: entries
      .filter(entry => entry.stat.kind == :folder)
      .map(entry => join(path, entry.name)),
  }
}

// Returns none if every entry can be looked up, since then the folder itself was at fault.
fn look_up_each(folder: grants.Readable, path: Str) -> Contents? fails io.Error {
  // Every name is looked up, and is only left out if it has gone or is an empty hidden file.
  claim before grants.Readable.list_names(_, name) { name == path }
  claim if succeeds and result is some(contents) {
    last grants.Readable.list_names returned names and contents.accounts_for(path, names)
  }

  var contents = Contents {}
  names = folder.list_names(path)
  for done, name in names {
    invariant contents.accounts_for(path, names[..done])

    below = join(path, name)
    found = folder.stat(below) catch e {
      contents.unknown[below] = e
      continue
    }

    stat = found else continue
    if stat.kind == :folder { contents.subfolders.push(below) }
    if is_trace(io.Entry { name, stat }) { contents.traces.push(Trace { path: below, stat }) }
  }

  if contents.unknown.is_empty() { none } else { contents }
}

// An empty hidden file, such as .gitkeep, is only there to keep its folder.
fn is_trace(entry: io.Entry) -> Bool {
  is_placeholder = entry.stat.kind == :file and entry.stat.size == 0 and entry.name.starts_with(".")
  entry.stat.kind != :folder and not is_placeholder
}

fn follow_each(folder: grants.Readable, found: [Trace]) -> List<Trace> {
  claim every file in found { follow(_, file) called }
  claim before follow(_, file) { found.has(file) }
  claim has_just_what_was_followed(result)

  var traces = List<Trace>()
  for file in found {
    if follow(folder, file) is some(trace) { traces.push(trace) }
  }

  traces
}

// Returns none for a link to a folder, whose traces are found under their own paths. The handle
// only follows a link that stays inside it.
fn follow(folder: grants.Readable, file: Trace) -> Trace? {
  claim grants.Readable.read_bytes_at.calls.size == if file.stat.kind is :link { 1 } else { 0 }
  claim before grants.Readable.read_bytes_at(_, name, at, size) {
    name == file.path and at == 0 and size > 0
  }

  claim (result is none) == grants.Readable.read_bytes_at failed io.Error { reason: :is_folder, .. }
  claim if result is some(trace) {
    trace == Trace { ..file, was_empty_link: trace.was_empty_link }
      and trace.was_empty_link
        == (file.was_empty_link and file.stat.kind is not :link
          or grants.Readable.read_bytes_at returned []
          or grants.Readable.read_bytes_at failed io.Error { reason: :missing, .. })
  }

  if file.stat.kind is not :link { return file }

  // Listing the link would tell a folder too, but would take as long as that folder is large.
  was_empty_link = folder.read_bytes_at(file.path, 0, 1).is_empty() catch e {
    if e.reason is :is_folder { return none }
    e.reason is :missing
  }

  Trace { ..file, was_empty_link }
}

fn join(path: Str, name: Str) -> Text {
  if path == "." { name } else { "{path}/{name}" }
}

// Whether a trace that has just been read is still the file that was listed, with the same size and
// time.
pub fn is_as_listed(folder: grants.Readable, trace: Trace, contents: [u8]) -> Bool fails io.Error {
  claim fails == grants.Readable.stat failed _
  claim if succeeds {
    result
      == (not trace.has_changed
        and (contents.is_empty() or not trace.was_empty_link)
        and grants.Readable.stat(_, trace.path) returned some(trace.stat))
  }

  if trace.has_changed or trace.was_empty_link and not contents.is_empty() { return false }
  folder.stat(trace.path) == trace.stat
}

fn can_enter(folder: grants.Readable, path: Str) -> Bool {
  _ = folder.stat(join(path, "a name that ringreplay made up")) catch _ { return false }
  true
}

fn is_gone(folder: grants.Readable, path: Str) -> Bool {
  claim result == grants.Readable.stat(_, path) returned none

  (folder.stat(path) is none) catch _ { false }
}

// The claims above are written in these terms.

spec fn has_path(traces: [Trace], path: Str) -> Bool {
  any trace in traces { trace.path == path }
}

spec fn is_merged(traces: [Trace], sightings: [Trace]) -> Bool {
  (every at in 1..traces.size { traces[at - 1].path < traces[at].path })
    and (every sighting in sightings { stands_for(traces, sighting) })
    and every trace in traces {
      saw(sightings, trace)
        and (if trace.has_changed { saw_otherwise(sightings, trace) })
        and if trace.was_empty_link { saw_empty_link(sightings, trace) }
    }
}

// One of the traces has the sighting's path, and either looked the same or is marked as changed.
spec fn stands_for(traces: [Trace], sighting: Trace) -> Bool {
  any trace in traces {
    trace.path == sighting.path
      and (trace.stat == sighting.stat or trace.has_changed)
      and (trace.was_empty_link or not sighting.was_empty_link)
  }
}

spec fn saw(sightings: [Trace], trace: Trace) -> Bool {
  any sighting in sightings { sighting.path == trace.path and sighting.stat == trace.stat }
}

spec fn saw_empty_link(sightings: [Trace], trace: Trace) -> Bool {
  any sighting in sightings { sighting.path == trace.path and sighting.was_empty_link }
}

spec fn saw_otherwise(sightings: [Trace], trace: Trace) -> Bool {
  any sighting in sightings { sighting.path == trace.path and sighting.stat != trace.stat }
}

// It has exactly the traces that were seen, and the subfolders that failed, unless they'd gone.
spec fn Listing.has_what_was_listed(self) -> Bool {
  (after list_folder returned contents {
    (every file in contents.traces { follow(_, file) called })
      and every path, _ in contents.unknown { @unlisted.has(path) }
  })
    and has_just_what_was_followed(@traces)
    and (after list_folder(_, path) failed _ {
      @unlisted.has(path) or is_gone(path: path) returned true
    })
    and every path, error in @unlisted {
      (any list_folder(_, tried) failed e { tried == path and e == error })
        or any list_folder returned contents { contents.unknown.get(path) == error }
    }
}

spec fn has_just_what_was_followed(traces: [Trace]) -> Bool {
  (every follow returned kept {
    if kept is some(trace) { traces.has(trace) }
  }) and every trace in traces { follow returned some(trace) }
}

spec fn has_tried_each_subfolder(still_waiting: [Text]) -> Bool {
  after list_folder returned contents {
    every subfolder in contents.subfolders {
      still_waiting.has(subfolder) or list_folder(path: subfolder) called
    }
  }
}

spec fn Contents.accounts_for(self, path: Str, names: [Text]) -> Bool {
  every name in names {
    below = join(path, name)
    @subfolders.has(below)
      or @unknown.has(below)
      or any grants.Readable.stat(_, looked_up) returned found {
        looked_up == below
          and (found is none
            or found is some(stat)
              and stat.kind is not :folder
              and (@traces.has(Trace { path: below, stat })
                or not should_be_replayed(io.Entry { name, stat })))
      }
  }
}

spec fn traces_among(path: Str, entries: [io.Entry]) -> [Trace] {
  entries
    .filter(entry => should_be_replayed(entry))
    .map(entry => Trace { path: join(path, entry.name), stat: entry.stat })
}

// It's neither a folder, nor a regular file of zero bytes whose own name begins with a dot.
spec fn should_be_replayed(entry: io.Entry) -> Bool {
  entry.stat.kind is not :folder
    and not (entry.stat.kind is :file and entry.stat.size == 0 and entry.name.bytes.get(0) == '.')
}

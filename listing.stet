// Finds the traces' files in a folder and below it, and the places where that search failed.
import grants
import io
import ./handle { about_top_folder, fail_if_interrupted }
import ./trace_file { Sighting, TraceFile, saw, saw_empty_link, saw_otherwise, stands_for }

// What a search found. One folder gives `io.Entry`s, a walk of all the folders gives `Sighting`s,
// and two walks add up to `TraceFile`s.
//
// A failure is that of a subfolder that couldn't be listed, or of an entry that couldn't be looked
// up, and so may be one. Its path is inside the top folder, which is itself ".".
pub data Listing<Entry: Owned> { entries: List<Entry> = [], failures: Map<Text, io.Error> = Map() }

// Fails if the top folder can't be listed, or the task is canceled or out of time.
pub fn list_files(folder: grants.Readable) -> Listing<TraceFile> fails io.Error {
  // It has all that a walk saw and nothing else, with the files sorted and each path there once.
  claim if succeeds {
    every walk_files returned walk {
      every sighting in walk.entries { stands_for(result.entries, sighting) }
    }
  }

  claim if succeeds {
    every file in result.entries {
      (any walk_files returned walk { saw(walk.entries, file) })
        and if file.has_changed {
          any walk_files returned walk { saw_otherwise(walk.entries, file) }
        }
    }
  }

  claim if succeeds {
    every file in result.entries {
      if file.was_empty_link {
        any walk_files returned walk { saw_empty_link(walk.entries, file) }
      }
    }
  }

  claim if succeeds {
    every path: Text {
      result.failures.has(path)
        == (not has_path(result.entries, path)
          and any walk_files returned walk { walk.failures.has(path) })
    }
  }

  claim if succeeds {
    every path, error in result.failures {
      any walk_files returned walk { walk.failures.get(path) == error }
    }
  }

  claim if succeeds {
    every at in 1..result.entries.size { result.entries[at - 1].path < result.entries[at].path }
  }

  claim fails == walk_files failed _

  // A walk silently leaves out what's renamed under it, but one rename can't hide a file from two.
  var seen = walk_files(folder)
  again = walk_files(folder)
  seen.entries.append(take again.entries)
  seen.entries.sort_by(sighting => sighting.path[..])
  add_failures(edit seen.failures, again.failures)

  files = trace_file.merge(seen.entries)
  settle_lookups(edit seen.failures, files)
  Listing { entries: files, failures: seen.failures }
}

fn add_failures(edit failures: Map<Text, io.Error>, more: Map<Text, io.Error>) {
  claim every path: Text {
    failures.get(path) == (more.get(path) else (old failures).get(path))
  }

  for path, error in more { failures[path] = error }
}

// What one walk couldn't look up may have turned out to be a file in the other.
fn settle_lookups(edit failures: Map<Text, io.Error>, files: [TraceFile]) {
  claim every path: Text {
    failures.get(path) == if has_path(files, path) { none } else { (old failures).get(path) }
  }

  if failures.is_empty() { return }
  paths = Set.of(files.map(file => file.path))
  failures.retain((path, _) => not paths.has(path))
}

// `Readable.walk` would stop at the first subfolder that can't be listed.
fn walk_files(folder: grants.Readable) -> Listing<Sighting> fails io.Error {
  claim fails == (list_folder(path: ".") failed _ or fail_if_interrupted failed _)
  claim if succeeds { has_what_was_listed(result) }
  claim before follow(_, parent, entry) {
    should_be_replayed(entry)
      and any list_folder(_, path) returned listed { path == parent and listed.entries.has(entry) }
  }

  // The harm: no folder is passed over, whatever its name or depth.
  claim list_folder(path: ".") called
  claim if succeeds { has_tried_each_subfolder([]) }

  var walk = Listing<Sighting> {}, waiting: List<Text> = ["."]
  while waiting.pop() is some(path) {
    invariant has_what_was_listed(walk)
    invariant waiting == ["."] or list_folder(path: ".") called
    invariant has_tried_each_subfolder(waiting)

    listed = list_folder(folder, path) catch e {
      if path == "." { fail about_top_folder(e) }
      fail_if_interrupted(folder, e)
      if not (e.reason is :missing and is_gone(folder, path)) { walk.failures[path] = e }
      continue
    }

    walk.entries.append(follow_each(folder, path, listed.entries))
    add_failures(edit walk.failures, listed.failures)
    waiting.extend(subfolders_among(path, listed.entries))
  }

  walk
}

// Returns what's directly in one folder.
fn list_folder(folder: grants.Readable, path: Str) -> Listing<io.Entry> fails io.Error {
  claim grants.Readable.list.calls.size == 1
  claim before grants.Readable.list(_, name) { name == path }
  claim every grants.Readable.list returned entries {
    succeeds and result.entries == entries and result.failures.is_empty()
  }

  claim if succeeds {
    grants.Readable.list returned _
      or last look_up_each(_, path) returned some(listed) and identical(result, listed)
  }

  entries = folder.list(path) catch e {
    // One entry that can't be looked up, such as a dead mount, fails its whole folder's listing.
    if e.reason is :canceled | :busy or not can_enter(folder, path) { fail e }
    return look_up_each(folder, path) else fail e
  }

  Listing { entries }
}

// A folder may give its names and yet refuse every lookup inside it, and that's to be one failure
// and not one for each name. A handle can't look up "folder/.", and a real entry may be at fault
// itself. But a name that isn't there is just missing, unless the folder can't be entered.
fn can_enter(folder: grants.Readable, path: Str) -> Bool {
  _ = folder.stat(join(path, "a name that ringreplay made up")) catch _ { return false }
  true
}

// Returns none if every entry can be looked up, since then the folder itself was at fault.
fn look_up_each(folder: grants.Readable, path: Str) -> Listing<io.Entry>? fails io.Error {
  // Every name is looked up, and is only left out if it has gone.
  claim before grants.Readable.list_names(_, name) { name == path }
  claim if succeeds and result is some(listed) {
    last grants.Readable.list_names returned names and accounts_for(listed, path, names)
  }

  var listed = Listing<io.Entry> {}
  names = folder.list_names(path)
  for done, name in names {
    invariant accounts_for(listed, path, names[..done])

    below = join(path, name)
    found = folder.stat(below) catch e {
      listed.failures[below] = e
      continue
    }

    if found is some(stat) { listed.entries.push(io.Entry { name, stat }) }
  }

  if listed.failures.is_empty() { none } else { listed }
}

fn is_gone(folder: grants.Readable, path: Str) -> Bool {
  claim result == grants.Readable.stat(_, path) returned none

  (folder.stat(path) is none) catch _ { false }
}

fn subfolders_among(parent: Str, entries: [io.Entry]) -> List<Text> {
  entries.filter(entry => entry.stat.kind == :folder).map(entry => join(parent, entry.name))
}

// Returns the sightings of those entries that are traces.
fn follow_each(folder: grants.Readable, parent: Str, entries: [io.Entry]) -> List<Sighting> {
  claim has_followed_each_trace(parent, entries)
  claim before follow(_, path, entry) {
    path == parent and entries.has(entry) and should_be_replayed(entry)
  }

  claim has_just_what_was_followed(result)

  var sightings = List<Sighting>()
  for entry in entries {
    if is_trace(entry) and follow(folder, parent, entry) is some(seen) { sightings.push(seen) }
  }

  sightings
}

// An empty hidden file, such as .gitkeep, is only there to keep its folder.
fn is_trace(entry: io.Entry) -> Bool {
  is_placeholder = entry.stat.kind == :file and entry.stat.size == 0 and entry.name.starts_with(".")
  entry.stat.kind != :folder and not is_placeholder
}

// Returns none for a link to a folder, whose traces are found under their own paths. The handle
// only follows a link that stays inside it.
fn follow(folder: grants.Readable, parent: Str, entry: io.Entry) -> Sighting? {
  claim grants.Readable.read_bytes_at.calls.size == if entry.stat.kind is :link { 1 } else { 0 }
  claim before grants.Readable.read_bytes_at(_, name, at, size) {
    name == join(parent, entry.name) and at == 0 and size > 0
  }

  claim (result is none) == grants.Readable.read_bytes_at failed io.Error { reason: :is_folder, .. }
  claim if result is some(Sighting { path, stat, is_empty_link }) {
    path == join(parent, entry.name)
      and stat == entry.stat
      and is_empty_link
        == (grants.Readable.read_bytes_at returned []
          or grants.Readable.read_bytes_at failed io.Error { reason: :missing, .. })
  }

  path = join(parent, entry.name)
  if entry.stat.kind is not :link {
    return Sighting { path, stat: entry.stat, is_empty_link: false }
  }

  // Listing the link would tell a folder too, but would take as long as that folder is large.
  is_empty_link = folder.read_bytes_at(path, 0, 1).is_empty() catch e {
    if e.reason is :is_folder { return none }
    e.reason is :missing
  }

  Sighting { path, stat: entry.stat, is_empty_link }
}

fn join(parent: Str, name: Str) -> Text {
  if parent == "." { name } else { "{parent}/{name}" }
}

// The claims above are written in these terms.

spec fn has_path(files: [TraceFile], path: Str) -> Bool {
  any file in files { file.path == path }
}

// It has exactly the traces that were seen, and the subfolders that failed, unless they'd gone.
spec fn has_what_was_listed(walk: Listing<Sighting>) -> Bool {
  (after list_folder(_, parent) returned listed {
    has_followed_each_trace(parent, listed.entries)
      and every path, _ in listed.failures { walk.failures.has(path) }
  })
    and has_just_what_was_followed(walk.entries)
    and (after list_folder(_, path) failed _ {
      walk.failures.has(path) or is_gone(path: path) returned true
    })
    and every path, error in walk.failures {
      (any list_folder(_, tried) failed e { tried == path and e == error })
        or any list_folder returned listed { listed.failures.get(path) == error }
    }
}

spec fn has_followed_each_trace(parent: Str, entries: [io.Entry]) -> Bool {
  every entry in entries {
    if should_be_replayed(entry) { follow(_, parent, entry) called }
  }
}

spec fn has_just_what_was_followed(sightings: [Sighting]) -> Bool {
  (every follow returned kept {
    if kept is some(sighting) { sightings.has(sighting) }
  }) and every sighting in sightings { follow returned some(sighting) }
}

spec fn has_tried_each_subfolder(still_waiting: [Text]) -> Bool {
  after list_folder(_, parent) returned listed {
    every entry in listed.entries {
      below = join(parent, entry.name)
      entry.stat.kind is not :folder or still_waiting.has(below) or list_folder(path: below) called
    }
  }
}

spec fn accounts_for(listed: Listing<io.Entry>, parent: Str, names: [Text]) -> Bool {
  every name in names {
    below = join(parent, name)
    listed.failures.has(below) or any grants.Readable.stat(_, looked_up) returned found {
      looked_up == below and if found is some(stat) { listed.entries.has(io.Entry { name, stat }) }
    }
  }
}

// It's neither a folder, nor a regular file of zero bytes whose own name begins with a dot.
spec fn should_be_replayed(entry: io.Entry) -> Bool {
  entry.stat.kind is not :folder
    and not (entry.stat.kind is :file and entry.stat.size == 0 and entry.name.bytes.get(0) == '.')
}

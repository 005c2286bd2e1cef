// What stops the whole check, as against one trace or subfolder: a handle of the wrong kind, a top
// folder that can't be listed, a cancel or a deadline.
import grants
import io

// A handle that allows only certain names denies any other, even one that no file can have. One on
// a whole folder calls that name invalid. Neither asks the disk, so a locked folder can't mislead.
pub fn is_whole_folder(folder: grants.Readable) -> Bool {
  // No listing, argument or list of paths has this, so no handle allows it by accident.
  impossible_name = "\0".repeat(5_000)
  _ = folder.stat(impossible_name) catch e { return e.reason is not :denied }
  true
}

// A cancel or a deadline says nothing about one file or subfolder, and would fail the rest too.
pub fn fail_if_interrupted(folder: grants.Readable, error: io.Error) fails io.Error {
  claim fails == interrupts(error)

  if error.reason is :canceled { fail error }

  // If the caller's deadline passed during a call, that looks like a busy disk, but the next wait
  // fails. `tasks.is_canceled` would tell too, but every caller would have to grant `tasks`.
  if error.reason is :busy {
    _ = folder.list_names(".") catch e { fail about_top_folder(e) }
  }
}

// A handle calls its own folder ".", which a reader would take for their working folder.
pub fn about_top_folder(error: io.Error) -> io.Error {
  io.Error { ..error, path: "the folder of traces" }
}

// The claims above are written in these terms.

pub spec fn interrupts(error: io.Error) -> Bool {
  error.reason is :canceled or error.reason is :busy and grants.Readable.list_names failed _
}

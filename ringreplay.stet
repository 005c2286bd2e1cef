// Replays recorded ring traces, and checks that each timeout fired after N completions or T ticks,
// whichever came first, and exactly once.

pub module

part printing

must be proved
must only panic explicitly

import grants
import io
import ./file_check { check_contents, check_file }
import ./handle
import ./listing { Listing, list_files }
import ./recording
import ./replay
import ./trace_file { TraceFile, compare_with_listing }

pub type Violation = replay.Violation
pub type Fault = replay.Fault
pub type BadLine = recording.BadLine
pub type Flaw = recording.Flaw

// All is well exactly when `findings` is empty. They're sorted by file, and then by line.
pub data Report { trace_count: Size, findings: List<Finding> }

// `file` is a path inside the folder, as in "nightly/run-7.trace". It's a trace's, or else that of
// a subfolder which couldn't be listed or an entry which couldn't be looked up.
pub data Finding { file: Text, problem: Problem }

// A trace that couldn't be checked is a finding too, so that it can't be taken for a clean one.
pub type Problem =
  | violation(Violation)
  | rejected(BadLine)
  | unreadable(io.Error)
  | no_events
  | not_listed(count: Size)  // how many of the trace's violations `max_violations` left out
  | changed  // It was replaced or written to, between being listed and being read to its end.

// The folder has no traces. That's most likely the wrong folder, so it doesn't count as a pass.
pub data NoTraces {}

// The handle allows only certain names, as one from `grants.readable_files` does. Its listings
// silently leave out some of those, so a clean report couldn't be trusted.
pub data NotWholeFolder {}

// A typical trace takes four times its size in memory, so this needs about 4 GiB.
pub const default_max_trace_bytes: Size = 1 << 30

// Replays every file in the folder and below it, except an empty hidden one such as .gitkeep, or a
// link to a folder inside. One that's larger than `max_trace_bytes` is reported as unreadable,
// since running out of memory would end the caller's program. So is a subfolder that can't be
// listed. A trace that changes before it has been read is a finding too.
//
// Fails with an io.Error if the top folder can't be listed, or the task is canceled or out of time.
// A handle that allows only certain names is refused.
//
// With `max_violations`, each trace lists that many and counts the rest. But even past that, it
// lists a timeout that fired twice, one that never fired although its deadline passed, and a name
// that fired before it was armed.
pub fn check_folder(
  folder: grants.Readable,
  max_trace_bytes: Size = default_max_trace_bytes,
  max_violations: Size? = none,
) -> Report fails NoTraces | NotWholeFolder | io.Error uses files.read {
  // However a file is reached, it's read under the caller's limit, and under no lower one.
  claim before grants.Readable.read(_, _, max_bytes) { max_bytes == max_trace_bytes }
  claim never uses files except [
    grants.Readable.list,
    grants.Readable.list_names,
    grants.Readable.stat,
    grants.Readable.read,
    grants.Readable.read_bytes_at,
  ]

  // Nothing is listed unless the handle is on a whole folder.
  claim (fails NotWholeFolder) != handle.is_whole_folder returned true
  claim list_files.calls.size == if fails NotWholeFolder(_) { 0 } else { 1 }

  // Every file that's listed is checked once, in order, and all of its problems are reported.
  claim before check_file(_, file, _, limit) {
    last list_files returned listed
      and listed.entries.get(check_file.calls.size) == file
      and limit == max_violations
  }

  claim if succeeds {
    last list_files returned listed
      and check_file.calls.size == result.trace_count == listed.entries.size
      and (result.trace_count > 0 or not result.findings.is_empty())
      and is_sorted_by_file(
        result.findings,
        findings_so_far(listed.entries) + findings_for_failures(listed.failures.entry_list()),
      )
  }

  // No failure is swallowed, and none is made up.
  claim (fails io.Error) == (list_files failed _ or check_file failed _)
  claim if fails NoTraces(_) {
    last list_files returned listed and listed.entries.is_empty() and listed.failures.is_empty()
  }

  // The harm: nothing that's wrong with a trace that was read is missing from the report.
  claim if succeeds { has_all_that_was_read(result.findings, max_violations) }

  // And a report is only clean if each subfolder was listed, and each trace was read and clean.
  claim if succeeds and result.findings.is_empty() {
    last list_files returned listed
      and listed.failures.is_empty()
      and grants.Readable.read never failed
      and every grants.Readable.read returned contents {
        if check_contents(contents, max_violations) returns problems { problems.is_empty() }
      }
  }

  // What was read was what had been listed, too.
  claim if succeeds and result.findings.is_empty() {
    last list_files returned listed
      and every file in listed.entries { compare_with_listing(_, file) returned :unchanged }
  }

  if not handle.is_whole_folder(folder) { fail NotWholeFolder {} }
  Listing { entries: files, failures } = list_files(folder)
  if files.is_empty() and failures.is_empty() { fail NoTraces {} }

  var findings = List<Finding>()
  for at, file in files {
    invariant check_file.calls.size == at and check_file never failed
    invariant findings == findings_so_far(files)
    invariant has_all_that_was_read(findings, max_violations)
    invariant if findings.is_empty() { grants.Readable.read never failed }
    invariant if findings.is_empty() {
      every checked in files[..at] { compare_with_listing(_, checked) returned :unchanged }
    }

    problems = check_file(folder, file, max_trace_bytes, max_violations)
    spec earlier = findings
    for done, problem in problems {
      invariant findings == earlier + findings_in(file.path, problems[..done])

      findings.push(Finding { file: file.path, problem })
    }

    prove has_all(findings, file.path, problems)
    proof adding_loses_nothing(earlier, findings_in(file.path, problems))
    prove every grants.Readable.read(_, path) returned contents {
      if check_contents(contents, max_violations) returns found {
        has_all(earlier, path, found) or path == file.path and problems.starts_with(found)
      }
    }
  }

  spec of_files = findings
  for done, entry in failures.entry_list() {
    invariant findings == of_files + findings_for_failures(failures.entry_list()[..done])

    findings.push(Finding { file: entry.key, problem: :unreadable(entry.value) })
  }

  findings.sort_by(finding => finding.file[..])
  Report { trace_count: files.size, findings }
}

// The claims above are written in these terms.

spec fn findings_in(file: Text, problems: [Problem]) -> [Finding] {
  problems.map(problem => Finding { file, problem })
}

spec fn findings_for_failures(entries: [MapEntry<Text, io.Error>]) -> [Finding] {
  entries.map(entry => Finding { file: entry.key, problem: :unreadable(entry.value) })
}

// They're the same findings, by path, and each file's are still in their order.
spec fn is_sorted_by_file(sorted: [Finding], found: [Finding]) -> Bool {
  keeps_ties(sorted, found, (a, b) => a.file < b.file)
    and every at in 1..sorted.size { sorted[at - 1].file <= sorted[at].file }
}

// What the calls of `check_file` have returned, each under the name of its file.
spec fn findings_so_far(files: [TraceFile]) -> [Finding] {
  gathered(files, check_file.calls.map(call => call.result else []))
}

spec fn gathered(files: [TraceFile], results: [List<Problem>]) -> [Finding] {
  problems = results.last() else return []
  file = files.get(results.size - 1) else return []
  gathered(files, results[..results.size - 1]) + findings_in(file.path, problems)
}

spec fn has_all_that_was_read(findings: [Finding], max_violations: Size?) -> Bool {
  every grants.Readable.read(_, path) returned contents {
    if check_contents(contents, max_violations) returns problems {
      has_all(findings, path, problems)
    }
  }
}

spec fn has_all(findings: [Finding], file: Str, problems: [Problem]) -> Bool {
  opaque

  every problem in problems {
    any finding in findings { finding.file == file and finding.problem == problem }
  }
}

proof fn adding_loses_nothing(findings: [Finding], more: [Finding]) {
  claim every file: Text, problems: List<Problem> {
    if has_all(findings, file, problems) { has_all(findings + more, file, problems) }
  }
}

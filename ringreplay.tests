// The report as a whole. The files in tests/ each take one subject.
import system { FakeDisk }
import ./tests/fake_folder { check, messages, messages_for, put }
import ./tests/samples { good, late, late_in, unreadable }

with Fs, Disk, FileInfo, FileControl = FakeDisk.new()

test "a folder of good traces has no findings" {
  put("a.trace", good)
  put("idle.trace", "0 tick")
  expect check() == Report { trace_count: 2, findings: [] }
}

test "findings are sorted by their files' whole paths" {
  for file in ["a0", "a/x", "a.log", "a-b/y", "B"] { put(file, late) }
  expect check().findings.map(finding => finding.file) == ["B", "a-b/y", "a.log", "a/x", "a0"]
}

test "thousands of findings all reach the report, and don't crowd out a later file's" {
  put("a", "0 fire ghost\n".repeat(2_000))
  put("b", late)
  findings = check().findings
  expect findings.size == 2_001 and findings.last() == late_in("b")
}

test "blank lines and comments aren't events, however the comments end" {
  put("run", each("\u{feff}", " \r\n\n", "# run 7\u{2028}0 fire a\u{85}1 fire a\u{c}"))
  expect messages(check()) == ["run: trace has no events"]
}

test "a number may have leading zeros, and a name's case counts" {
  expect messages_for("007 timeout A completions=00 ticks=05 / 12 fire a / 12 fire A")
    == ["run:2: timeout a fired on tick 12, but hadn't been armed"]
}

// Files that can't be read

test "a file that's denied is a finding, and doesn't hide the others" {
  put("a", good)
  put("b", late)
  Fs.read.answer_next(:failed(:denied))
  expect check().findings == [unreadable("a", :denied), late_in("b")]
}

test "a file that's over the limit is a finding, and one that's just at it is replayed" {
  put("a", "{late}\n")
  put("b", late)
  expect check_folder(grants.readable("."), max_trace_bytes: late.size).findings
    == [unreadable("a", :too_large), late_in("b")]
}

test "a file that's too large for the handle's own limit is a finding" {
  put("a", good)
  put("b", late)
  expect check_folder(grants.fake_folder().with_max_file_size(late.size).readable)
    == Report { trace_count: 2, findings: [unreadable("a", :too_large), late_in("b")] }
}

test "whatever the disk does, a bad trace never passes" {
  put("a", late)
  put("b", late)
  report = simulate(() => check()) catch _ { return }
  expect report.findings.map(finding => finding.file) == ["a", "b"]
}

// A program that uses the package. It checks the folder that its argument names, and exits with 0
// if all is well, 1 if something was found, and 2 if the folder couldn't be checked. A second
// argument limits the violations that are listed for each trace.
import grants
import io
import ringreplay

fn main() -> u8 {
  args = Env.args()
  max_violations = if args is [_, limit] and limit.to_int() is some(n) { Size.of(n) } else { none }
  if args.size != 1 and max_violations is none {
    return io.report(2, "usage: demo FOLDER [MAX_VIOLATIONS]")
  }

  folder = grants.readable("{args[0]}")
  report = ringreplay.check_folder(folder, max_violations: max_violations) catch e {
    return io.report(2, "can't check the folder: {e}")
  }

  for finding in report.findings { Console.print("{finding}") }
  findings = report.findings.size.with_noun("finding", "findings")
  Console.print("{findings} in {report.trace_count.with_noun("trace", "traces")}")
  if report.findings.is_empty() { 0 } else { 1 }
}

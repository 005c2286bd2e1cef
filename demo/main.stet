// A program that uses the package. It checks the folder that its argument names, and exits with 0
// if all is well, 1 if something was found, and 2 if the folder couldn't be checked.
import grants
import io
import ringreplay

fn main() -> u8 {
  [folder] = Env.args() else return io.report(2, "usage: demo FOLDER")
  report = ringreplay.check_folder(grants.readable("{folder}")) catch e {
    return io.report(2, "can't check the folder: {e}")
  }

  for finding in report.findings { Console.print("{finding}") }
  findings = report.findings.size.with_noun("finding", "findings")
  Console.print("{findings} in {report.trace_count.with_noun("trace", "traces")}")
  if report.findings.is_empty() { 0 } else { 1 }
}

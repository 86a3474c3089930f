// `labels compare`, which shows what the two readers make of each template.

import cli
import ./compare
import ./exit
import ./load { read_file }
import ./report

pub fn run_compare(template_files: [cli.File]) -> u8 {
  // A disagreement is never hidden by another outcome, and 0 means that no file was passed over.
  claim (result == 3) == any compare.both_readers(_) returned both { both.by_new != both.by_old }
  claim result != 0 or compare.both_readers.calls.size == template_files.size

  // It's 0 just if every template was read, and both readers made the same boxes of it.
  claim (result == 0)
    == (read_file never failed and every compare.both_readers(_) returned both {
      both.by_new is :accepted(_) and both.by_old == both.by_new
    })

  // A bad file doesn't keep a later one from being compared.
  claim every file in template_files { read_file(file) called }
  claim after read_file(_) returned source { compare.both_readers(source) called }

  var exit_code = exit.all_clean
  for file in template_files {
    source = read_file(file) catch e {
      exit_code = max(exit_code, e.report())
      continue
    }

    comparison = compare.both_readers(source)
    report.print("{file}")
    for line in comparison.report() { report.print("  {line}") }
    if comparison.by_new is :refused(_) { exit_code = max(exit_code, exit.bad_input) }
    if not comparison.is_same() { exit_code = exit.readers_disagree }
  }

  exit_code
}

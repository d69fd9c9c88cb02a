// coating [--top N] [--seed N] BRIEF
import cli
import io
import system
import ./assessment
import ./brief { Brief, Count }
import ./report
import ./search
import ./stack { Stack }

// Searches for antireflection coatings that survive the factory's errors in thickness.
data Options {
  brief: cli.FileOrDash,  // a JSON file of materials, colors, angles and tolerance, or - for stdin
  top: Count = 3,         // how many of the best stacks to show
  seed: Int = 0,          // another seed makes another search, which may find other stacks
}

Options is cli.Cli { brief as "BRIEF" }

table Exit    | code: u8 {
  passed      | 0
  none_passed | 1
  bad_input   | 2
  lost_output | 3
}

data Failure { exit: Exit, message: Text }

fn read_brief(file: cli.FileOrDash) -> Brief {
  source = io.reader_or_stdin(file.path()).read_all() catch e {
    fail Failure { exit: :bad_input, message: "{e}" }
  }

  brief.parse(source) catch e {
    fail Failure { exit: :bad_input, message: "{file.text()}: {e.message}" }
  }
}

fn run(options: Options) -> Exit {
  claim if succeeds {
    result == if report.has_said_pass() { Exit.passed } else { Exit.none_passed }
  }

  claim if succeeds {
    any report.text returned text { io.printed() == text.bytes }
  }

  // The report is of the search's own findings, for the brief that was read.
  claim before search.search(given, seed) {
    seed == options.seed and last read_brief returned wanted and identical(given, wanted)
  }

  claim before report.text(given, _, shown, top) {
    top == options.top
      and last read_brief returned wanted
      and identical(given, wanted)
      and last search.search returned findings
      and identical(shown, findings)
  }

  wanted = read_brief(options.brief)
  findings = search.search(wanted, options.seed)
  bare: assessment.Assessment? = assessment.assess(wanted, Stack.bare()) catch _ { none }
  io.write_stdout(report.text(wanted, bare, findings, options.top)) catch e {
    fail Failure { exit: :lost_output, message: "the report is incomplete: {e}" }
  }

  has_passed = findings.ranked.any(each => each.passes(wanted.max_reflection_percent))
  if has_passed { :passed } else { :none_passed }
}

fn main() -> u8 {
  // Only a whole report ends with 0 or 1, and it's 0 just if a verdict in that report is PASS.
  claim if run returned _ {
    result == if report.has_said_pass() { 0 } else { 1 }
  }

  claim cli.read failed _ or run called
  claim if run failed _ { result == 2 or result == 3 }

  options = cli.read<Options>("coating") catch e { return cli.report(e) }
  exit = run(options) catch failure {
    return io.report(failure.exit.code, "coating: {system.unquoted_line(failure.message)}")
  }

  exit.code
}

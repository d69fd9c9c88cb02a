// coating [--top N] [--seed N] [--stacks FILE [--retune NM]] BRIEF
import cli
import io
import system
import ./assessment
import ./brief { Brief, Count, Thickness }
import ./recipes { Recipe }
import ./report
import ./search
import ./stack { Stack }
import ./standings

// Searches for antireflection coatings that survive the factory's errors in thickness.
data Options {
  brief: cli.FileOrDash,  // a JSON file of materials, colors, angles and tolerance, or - for stdin
  top: Count = 3,  // how many of the best stacks to show
  seed: Int = 0,  // another seed makes another search, which may find other stacks
  stacks: cli.FileOrDash?,  // test the stacks in this JSON file, in place of a search
  retune: Thickness?,  // improve those stacks, moving each layer by up to NM nanometers
}
  where retune is none or stacks is not none, "--retune needs --stacks",
    brief.text() != "-" or stacks?.text() != "-", "BRIEF and --stacks can't both be standard input"

Options is cli.Cli {
  brief as "BRIEF", stacks as "--stacks FILE", retune as "--retune NM"
}

// std/cli keeps the last of a repeated option, which would drop a file of stacks. It can only
// refuse repeats of every option, and a List's help would say that it can be repeated.
fn read_options() -> Options {
  options = cli.read<Options>("coating")
  var count = 0
  for word in Env.args() {
    if word == "--" { break }
    if word == "--stacks" or word.starts_with("--stacks=") { count += 1 }
  }

  if count > 1 {
    fail cli.invalid("coating", "--stacks can only be given once")
  }

  options
}

table Exit    | code: u8 {
  passed      | 0
  none_passed | 1
  bad_input   | 2
  lost_output | 3
}

data Failure { exit: Exit, message: Text }

fn read_source(file: cli.FileOrDash) -> List<u8> {
  io.reader_or_stdin(file.path()).read_all() catch e {
    fail Failure { exit: :bad_input, message: "{e}" }
  }
}

fn read_brief(file: cli.FileOrDash) -> Brief {
  source = read_source(file)
  brief.parse(source) catch e {
    fail Failure { exit: :bad_input, message: "{file.text()}: {e.message}" }
  }
}

fn read_stacks(file: cli.FileOrDash, wanted: Brief) -> List<Recipe> {
  source = read_source(file)
  recipes.parse(source, wanted) catch e {
    fail Failure { exit: :bad_input, message: "{file.text()}: {e.message}" }
  }
}

fn run(options: Options) -> Exit {
  claim succeeds or fails Failure { exit: :bad_input | :lost_output, .. }
  claim if succeeds {
    result == if report.has_said_pass() { Exit.passed } else { Exit.none_passed }
  }

  claim if succeeds {
    any report.text returned text { io.printed() == text.bytes }
  }

  claim before report.text(used, _, shown) {
    last read_brief returned wanted
      and identical(used, wanted)
      and if options.stacks is none {
        last report.of_search returned contents and identical(shown, contents)
      } else {
        last report.of_given returned contents and identical(shown, contents)
      }
  }

  // The report is of the search's own findings, for the brief that was read.
  claim before search.search(given, seed, _) {
    seed == options.seed and last read_brief returned wanted and identical(given, wanted)
  }

  claim before report.of_search(given, shown, top) {
    top == options.top
      and last read_brief returned wanted
      and identical(given, wanted)
      and last search.search returned findings
      and identical(shown, findings)
  }

  // Or it's of the stacks that were read, retuned only as the options say.
  claim if options.stacks is not none { search.search never called }
  claim before standings.of(used, stacks, reach, seed) {
    reach == options.retune
      and seed == options.seed
      and last read_brief returned wanted
      and identical(used, wanted)
      and last read_stacks returned accepted
      and identical(stacks, accepted)
  }

  claim before report.of_given(used, shown) {
    last read_brief returned wanted
      and identical(used, wanted)
      and last standings.of returned ranking
      and identical(shown, ranking)
  }

  wanted = read_brief(options.brief)
  contents = if options.stacks is some(file) {
    given = standings.of(wanted, read_stacks(file, wanted), options.retune, options.seed)
    report.of_given(wanted, given)
  } else {
    report.of_search(wanted, search.search(wanted, options.seed), options.top)
  }

  bare = assessment.unless_rejected(wanted, Stack.bare())
  io.write_stdout(report.text(wanted, bare, contents)) catch e {
    fail Failure { exit: :lost_output, message: "the report is incomplete: {e}" }
  }

  if contents.has_pass(wanted) { :passed } else { :none_passed }
}

fn main() -> u8 {
  // Only a whole report ends with 0 or 1, and it's 0 just if a verdict in that report is PASS.
  claim if run returned _ {
    result == if report.has_said_pass() { 0 } else { 1 }
  }

  claim read_options failed _ or run called
  claim if run failed _ { result == 2 or result == 3 }

  options = read_options() catch e { return cli.report(e) }
  exit = run(options) catch failure {
    return io.report(failure.exit.code, "coating: {system.unquoted_line(failure.message)}")
  }

  exit.code
}

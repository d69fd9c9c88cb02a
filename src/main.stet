// coating BRIEF
import cli
import io
import system
import ./brief { Brief }

// Searches for antireflection coatings that survive the factory's errors in thickness.
data Options {
  brief: cli.FileOrDash,  // a JSON file of materials, colors, angles and tolerance, or - for stdin
}

Options is cli.Cli { brief as "BRIEF" }

table Exit    | code: u8 {
  bad_input   | 2
  lost_output | 3
}

data Failure { exit: Exit, message: Text }

fn read_brief(file: cli.FileOrDash) -> Brief {
  source = io.reader_or_stdin(file.path()).read_all() catch e {
    fail Failure { exit: :bad_input, message: "{e}" }
  }

  brief.parse(source) catch e {
    fail Failure { exit: :bad_input, message: "{file.text()}: {e.message}" }
  }
}

fn run(options: Options) -> u8 {
  wanted = read_brief(options.brief)
  io.write_stdout("Goal: at most {wanted.max_reflection_percent}% reflected\n") catch e {
    fail Failure { exit: :lost_output, message: "the report is incomplete: {e}" }
  }

  0
}

fn main() -> u8 {
  options = cli.read<Options>("coating") catch e { return cli.report(e) }
  run(options) catch failure {
    io.report(failure.exit.code, "coating: {system.unquoted_line(failure.message)}")
  }
}

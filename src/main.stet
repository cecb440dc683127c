// inklimit: reads the command line, runs one of the commands in commands/, and picks the exit code.
import cli
import io
import ./commands/changes
import ./commands/compare
import ./commands/limit
import ./failure { Failure }
import ./profile_file { read_profile }
import ./sampling { Sampling }

// Limits the total ink in CMYK colors, and compares the results with the driver's old limiter.
type Command =
  // print each color as the new limiter leaves it
  | limit(profile: cli.File, limit.Options)
  // report the largest jumps and the ink saved
  | compare(profile: cli.File, compare.Options, Sampling)
  // list the colors that would print differently
  | changes(profile: cli.File, changes.Options, Sampling)

Command is cli.Cli

fn run(command: Command) {
  match command {
    :limit(file, options) => limit.run(read_profile(file), options)
    :compare(file, options, asked) => compare.run(read_profile(file), options, asked)
    :changes(file, options, asked) => changes.run(read_profile(file), options, asked)
  }
}

// std/cli adds a note on `-` to every FileOrDash, but here it's never standard output.
fn print_help(lines: [LogLine]) {
  for line in lines {
    Console.print(line.replace(" (- for standard input or output)", ""))
  }
}

pub fn main() -> u8 {
  command = cli.read<Command>("inklimit", reject_repeats: true, prints_help: false) catch e {
    if e.reason is not :help { return cli.report(e) }

    print_help(e.help)
    return 0
  }

  run(command) catch e {
    return match e {
      Failure(:bad_file(message)) => io.report(1, "inklimit: {message}")
      Failure(:unknown_paper(message)) => io.report(2, "inklimit: {message}")
      io.Error(error) => io.report(2, "inklimit: {error}")
    }
  }

  0
}

// The command line, the files and the exit codes. No other module uses a port.
import cli
import io
import system
import ./listings
import ./traces { BadLine, Trace }

// Finds the best moments to collect garbage in a recorded run. A file may be - for standard input.
type Command =
  | live(trace: cli.FileOrDash)  // list the live bytes at each point

Command is cli.Cli

// Each holds the message for the user.
type Failure = bad_input(Text) | lost_output(Text)

fn main() -> u8 {
  command = cli.read<Command>("moments") catch e { return cli.report(e) }
  run(command) catch failure {
    return match failure {
      :bad_input(message) => report_error(2, message)
      :lost_output(message) => report_error(3, message)
    }
  }

  0
}

fn run(command: Command) fails Failure {
  match command {
    :live(file) => {
      recorded = read_trace(file)
      print(add => listings.write_live(recorded, add))
    }
  }
}

fn read_trace(file: cli.FileOrDash) -> Trace fails Failure {
  var parser = traces.Parser()
  read_lines(file, line => parser.add_line(line))
  parser.finish()
}

fn read_lines(file: cli.FileOrDash, handle: fn([u8]) fails BadLine) fails Failure {
  io.reader_or_stdin(file.path()).each_line(line => handle(line)) catch e {
    fail :bad_input(match e {
      BadLine(bad) => "{file.text()}:{bad.line}: {bad.problem}"
      io.Error(error) => "{error}"
    })
  }
}

fn print(fill: fn(fn([u8]) fails io.Error) fails io.Error) fails Failure {
  io.with_stdout(fill) catch e { fail :lost_output("the output is incomplete: {e}") }
}

fn report_error(exit_code: u8, message: Str) -> u8 {
  io.report(exit_code, "moments: {system.unquoted_line(message)}")
}

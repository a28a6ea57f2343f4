// steady-speeds [--calls] [FILE]
//
// Exits with 1 if the voyage can't be sailed, with 2 if the command line or the file is wrong, and
// with 3 if the output was lost.
import cli
import io
import system
import ./comparison { compare }
import ./report
import ./voyage_file

// Plans a cruise's arrival times and speeds for the least fuel, and compares them with the old
// module's.
data Options {
  file: cli.FileOrDash?,  // the voyage, in JSON (default: standard input)
  calls: Bool,            // print the list of calls for the port agents, in place of the report
}

Options is cli.Cli { file as "FILE" }

fn read_options() -> Options { cli.read<Options>("steady-speeds", prints_help: false) }

fn complain(exit_code: u8, message: LogLine) -> u8 {
  io.report(exit_code, "steady-speeds: {message}")
}

fn lost_output(e: io.Error) -> u8 {
  complain(3, system.unquoted_line("the output is incomplete: {e}"))
}

fn print_help(lines: [LogLine]) -> u8 {
  io.write_stdout(lines.map(line => "{line}\n").join("")) catch e { return lost_output(e) }
  0
}

fn main() -> u8 {
  // It plans the voyage that it read, and writes what was asked for about that plan, or the help.
  claim before compare(asked) { last voyage_file.parse returned read and asked == read }
  claim before io.write_stdout(written) {
    (read_options failed cli.Error { reason: :help, .. }) or any compare(asked) returned compared {
      any read_options() returned options {
        written
          == if options.calls {
            report.render_calls(compared).bytes
          } else {
            report.render(asked.from, compared).bytes
          }
      }
    }
  }

  claim (result == 0) == (io.write_stdout returned _)
  claim (result == 1) == (compare failed _)

  // A voyage that was read is always planned, and only lost output keeps its plan from the ship.
  claim after voyage_file.parse(_) returned _ { compare called }
  claim after compare(_) returned _ { io.write_stdout called }
  claim (result == 3) == (io.write_stdout failed _)

  // Nothing is printed in a way that hides a failure.
  claim Console.print never called
  claim Console.line never called

  options = read_options() catch e {
    return if e.reason is :help { print_help(e.help) } else { cli.report(e) }
  }

  voyage = voyage_file.parse(io.reader_or_stdin(options.file?.path()).read_all()) catch e {
    return complain(2, system.unquoted_line("{e}"))
  }

  comparison = compare(voyage) catch e { return complain(1, report.explain(voyage, e)) }
  output = if options.calls {
    report.render_calls(comparison)
  } else {
    report.render(voyage.from, comparison)
  }

  io.write_stdout(output) catch e { return lost_output(e) }

  for cut in report.cut_warnings(comparison) { Log.line("steady-speeds: {cut}") }

  0
}

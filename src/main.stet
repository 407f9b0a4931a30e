// rqd [--workers N] [--unmarked] [--from MM] [--to MM] DOMAINS LOG...
import cli
import io
import system
import unix { Stderr }
import ./exit
import ./input { tally_files }
import ./mistake { Mistake }
import ./options { Options, read_options }
import ./output
import ./report { Tallied }

fn main() -> u8 {
  // Without a tally, the only output is the help.
  claim before io.with_stdout(_) {
    tally_files returned _ or read_options failed cli.Error { reason: :help, .. }
  }

  claim never uses Stdout except [io.with_stdout, cli.read, cli.report]

  // Exit code 0 means that the output and every note were written.
  claim if result == 0 { io.with_stdout returned _ }
  claim if result == 0 {
    every Stderr.write(_) returned outcome { outcome is :done }
  }

  // Stet's Log port doesn't say if a write to standard error fails, so only a refusal may use it.
  claim never uses Log except [io.report, cli.report, Stderr.write]

  options = read_options() catch e {
    if e.reason is not :help { return cli.report(e) }
    return output.print(e.help.map(line => "{line}\n").join(""))
  }

  report_on_project(options)
}

// Prints the grades and then the notes, or else why there are none. Returns the exit code.
fn report_on_project(options: Options) -> u8 {
  // No grades are printed unless the whole project was read and tallied.
  claim before io.with_stdout(_) { tally_files returned _ }
  claim before report.grades(given, _) { last tally_files returned all and all.domains == given }

  // Whenever they are, none of the project's notes is skipped.
  claim after io.with_stdout(_) returned _ { output.print_notes called }
  claim before Tallied.notes(given) { last tally_files returned all and all == given }
  claim before output.print_notes(given) { last Tallied.notes returned notes and notes == given }

  // A note that can't be written never costs the grades.
  claim before output.print_notes(_) { io.with_stdout returned _ }

  tallied = tally_files(options) catch e {
    return match e {
      Mistake(mistake) =>
        io.report(exit.mistake_in_input, "rqd: {system.unquoted_line(mistake.message)}")
      io.Error(reason) => io.report(exit.unreadable_file, "rqd: {reason}")
    }
  }

  exit_code = output.print(report.grades(tallied.domains, options.unmarked))
  if exit_code != exit.success { return exit_code }

  if output.print_notes(tallied.notes()) { exit.success } else { exit.lost_output }
}

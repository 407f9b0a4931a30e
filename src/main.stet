// rqd [--workers N] [--unmarked] [--from MM] [--to MM] DOMAINS LOG...
import cli
import cores
import io
import system
import unix { Stderr }
import ./domains
import ./logs
import ./mistake { Mistake }
import ./options { Options, read_options }
import ./report
import ./workers

// Reads a file, and puts its name on any mistake in it.
fn read<T: Owned>(file: cli.File, parse: fn(Str) -> T fails Mistake) -> T {
  claim if succeeds { io.read_text never failed }

  text = io.read_text(file.path())
  parse(text) catch e { fail Mistake { message: "{file.text()}: {e.message}" } }
}

data Tallied { domains: List<report.Domain>, unlogged: report.Unlogged }

fn tally_files(options: Options) -> Tallied {
  claim if succeeds { workers.tally returned _ and read never failed }

  // Every log is read, and no log, hole or total is dropped on its way to the next step.
  claim if succeeds { read.calls.size == 1 + options.logs.size }
  claim if succeeds {
    every log in options.logs { read(file: log) returned _ }
  }

  claim before logs.merge(given) { given.size == options.logs.size }
  claim before workers.tally(_, given, _) {
    last logs.merge returned merged and identical(merged, given)
  }

  claim before workers.tally(_, _, given) { given == options.range() }
  claim before report.by_name(_, given) { last workers.tally returned totals and totals == given }

  // Each hole in the domains file is either tallied or said to have no log, and never both.
  claim if succeeds {
    any workers.tally(listed, counted, _) returned _ {
      result.unlogged.hole_count == listed.by_hole.size and every name, _ in listed.by_hole {
        counted.any(hole => hole.name == name) != result.unlogged.names.has(name)
      }
    }
  }

  if options.workers is some(count) { cores.at_most(count) }
  project = read(options.domains, domains.parse)
  holes = logs.merge(cores.map(options.logs, file => read(file, logs.parse)))
  Tallied {
    domains: report.by_name(project.names, workers.tally(project, holes, options.range())),
    unlogged: report.unlogged(project, holes),
  }
}

// Returns whether the note was written.
fn print_note(note: Str) -> Bool { Stderr.write("rqd: {system.unquoted_line(note)}\n") is :done }

// Tries every note, and returns whether they were all written.
fn print_notes(notes: [Text]) -> Bool {
  claim every note in notes { print_note(note) called }
  claim Stderr.write.calls.size == notes.size
  claim result == every Stderr.write(_) returned outcome { outcome is :done }

  var has_lost_one = false
  for note in notes {
    // A later note that gets through doesn't make up for one that was lost.
    invariant has_lost_one != every Stderr.write(_) returned outcome { outcome is :done }

    if not print_note(note) { has_lost_one = true }
  }

  not has_lost_one
}

// Returns the exit code.
fn print_output(text: Str) -> u8 {
  claim result == if io.with_stdout returned _ { 0 } else { 3 }

  io.with_stdout(add => add(text)) catch e {
    return io.report(3, "rqd: the output is incomplete: {e}")
  }

  0
}

// Prints the grades and then the notes, and returns the exit code.
fn grade(options: Options) -> u8 {
  // No grades are printed unless the whole project was read and tallied.
  claim before io.with_stdout(_) { tally_files returned _ }
  claim before report.grades(given, _) { last tally_files returned all and all.domains == given }

  // Whenever they are, the holes with no log are pointed out, and no other note is skipped.
  claim before report.Unlogged.note(given) {
    last tally_files returned all and all.unlogged == given
  }

  claim before report.excess_notes(given) { last tally_files returned all and all.domains == given }
  claim after io.with_stdout(_) returned _ { print_notes called }
  claim before print_notes(given) {
    last report.excess_notes returned excess
      and last report.Unlogged.note returned unlogged
      and given == if unlogged is some(line) { excess + [line] } else { excess }
  }

  // A note that can't be written never costs the grades.
  claim before print_notes(_) { io.with_stdout returned _ }

  tallied = tally_files(options) catch e {
    return match e {
      Mistake(mistake) => io.report(1, "rqd: {system.unquoted_line(mistake.message)}")
      io.Error(reason) => io.report(2, "rqd: {reason}")
    }
  }

  exit_code = print_output(report.grades(tallied.domains, options.unmarked))
  if exit_code != 0 { return exit_code }

  var notes = report.excess_notes(tallied.domains)
  if tallied.unlogged.note() is some(note) { notes.push(note) }
  if print_notes(notes) { 0 } else { 3 }
}

fn main() -> u8 {
  // Without a tally, the only output is the help.
  claim before io.with_stdout(_) {
    tally_files returned _ or read_options failed cli.Error { reason: :help, .. }
  }

  claim never uses Stdout except [io.with_stdout, cli.read, cli.report]

  // Exit code 0 means that the output and every note were written. A log line can be lost
  // unnoticed, so only a refusal may use one.
  claim if result == 0 { io.with_stdout returned _ }
  claim if result == 0 {
    every Stderr.write(_) returned outcome { outcome is :done }
  }

  claim never uses Log except [io.report, cli.report, Stderr.write]

  options = read_options() catch e {
    if e.reason is not :help { return cli.report(e) }
    return print_output(e.help.map(line => "{line}\n").join(""))
  }

  grade(options)
}

// Writes to standard output and standard error.
import io
import system
import unix { Stderr }
import ./exit

// Prints the grades or the help, and returns the exit code.
pub fn print(text: Str) -> u8 {
  claim result == if io.with_stdout returned _ { 0 } else { 3 }

  io.with_stdout(add => add(text)) catch e {
    return io.report(exit.lost_output, "rqd: the output is incomplete: {e}")
  }

  exit.success
}

// Tries every note, and returns whether they were all written.
pub fn print_notes(notes: [Text]) -> Bool {
  claim every note in notes { print_note(note) called }
  claim Stderr.write.calls.size == notes.size
  claim result == every Stderr.write(_) returned outcome { outcome is :done }

  var has_lost_one = false
  for note in notes {
    // A later note that gets through doesn't make up for one that was lost.
    invariant has_lost_one != every Stderr.write(_) returned outcome { outcome is :done }

    if not print_note(note) { has_lost_one = true }
  }

  not has_lost_one
}

// Returns whether the note was written.
fn print_note(note: Str) -> Bool { Stderr.write("rqd: {system.unquoted_line(note)}\n") is :done }

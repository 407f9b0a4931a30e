// Helpers for the tests in this folder, which run the whole command on a simulated machine.
import server/scenarios { CommandResult, run_command }
import ../main

pub const domains_header = "hole,from_mm,to_mm,domain\n"
pub const log_header = "hole,run_from_mm,run_to_mm,piece_from_mm,piece_to_mm\n"

pub data File { name: Text, contents: List<u8> }

pub fn file(name: Str, contents: [u8]) -> File { File { name, contents } }

// These three put the usual header above the rows.
pub fn domains(rows: Str) -> File { file("domains", domains_header + rows) }

pub fn log(rows: Str, name: Str = "pieces") -> File { file(name, log_header + rows) }

pub fn marked_log(rows: Str) -> File {
  file("pieces", log_header.trim() + ",piece_sound,break_below\n" + rows)
}

const example_domains: [u8] = embed "../../example/domains.csv"
const example_pieces: [u8] = embed "../../example/pieces.csv"

// The project that README.md starts with.
pub const example: List<File> = [file("domains", example_domains), file("pieces", example_pieces)]
pub const example_grades = "fault,12.5,200,1600,3\ngranite,86.9,2520,2900,3\n"

// Runs the scene on a new machine that has just these files.
pub fn on_machine(files: [File], scene: fn()) {
  on_disk = files.map(each => (each.name[..], each.contents[..]))
  scenarios.run(main.main, autostart: false, files: on_disk, scene)
}

pub fn rqd(arguments: Str, files: [File]) -> CommandResult {
  var outcome = CommandResult {}
  on_machine(files, () => { outcome = run_command(arguments) })
  outcome
}

// The rest give what a test expects of `rqd`.

pub fn graded(rows: Str, notes: [Str] = []) -> CommandResult {
  CommandResult {
    stdout: "domain,rqd_percent,sound_mm,total_mm,runs\n{rows}",
    stderr: notes.map(note => "rqd: {note}\n").join(""),
  }
}

pub fn graded_with_unmarked(rows: Str, notes: [Str] = []) -> CommandResult {
  CommandResult {
    ..graded(rows, notes),
    stdout: "domain,rqd_percent,sound_mm,total_mm,runs,unmarked_percent\n{rows}",
  }
}

pub fn refused(exit_code: u8, message: Str) -> CommandResult {
  CommandResult { exit_code, stderr: "rqd: {message}\n" }
}

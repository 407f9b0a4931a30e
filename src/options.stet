// The command line. The comments on Options and on CommandLine's fields are printed by --help.
import big
import cli
import ./span { DepthRange }
import ./totals { Millimetres }

// Each option is declared just here. The type parameters let it be read in two ways, as below.
pub data CommandLine<Domains, Logs, Workers> {
  domains: Domains,  // CSV with the columns hole, from_mm, to_mm, domain
  // CSV with hole, run_from_mm, run_to_mm, piece_from_mm, piece_to_mm, and optionally piece_sound,
  // break_below
  logs: Logs,
  workers: Workers?,  // use at most N workers, instead of one for each core
  unmarked: Bool,     // add the grade that each domain would get without the logs' marks
  from: big.Nat?,     // grade only the core from this depth down, in whole millimetres
  to: big.Nat?,       // grade only the core above this depth, in whole millimetres
}

CommandLine<Domains: cli.Cli, Logs: cli.Cli, Workers: cli.Cli> is cli.Cli {
  domains as "DOMAINS",
  logs as "LOG",
  workers as "-w --workers N",
  from as "--from MM",
  to as "--to MM"
}

// Prints each geological domain's length-weighted RQD, total length and run count, as CSV.
pub type Options = CommandLine<cli.File, LogFiles, WorkerCount>
  where it.to is not some(end) or end.compare(it.from else big.Nat.zero()) > 0,
    "--to must be deeper than the range's start"

pub type LogFiles = List<cli.File> where it.size > 0
pub type WorkerCount = Int where it >= 1

// It takes any number of files, and only asks for a number after each option that needs one.
type LooseOptions = CommandLine<Text?, List<Text>, Int>

// Fails with the reason :help if that's what was asked for.
pub fn read_options() -> Options {
  cli.read<Options>("rqd", reject_repeats: true, prints_help: false) catch e {
    // An option whose number was forgotten takes a file's name, and the files are counted before
    // any number is read. So if there's such an option, fail with that mistake instead.
    if e.reason is :too_few {
      _ = cli.parse<LooseOptions>("rqd", Env.args().map(word => word[..]))
    }

    fail e
  }
}

pub fn Options.range(self) -> DepthRange {
  // Any millimetre that a file can describe is in the range just if the command line asks for it.
  claim every depth in 0..Int.max_value() {
    (result.from <= depth < result.to)
      == ((@from is not some(start) or start.value() <= depth)
        and (@to is not some(end) or depth < end.value()))
  }

  var range = DepthRange {}
  if @from is some(mm) { range.from = as_depth(mm) }
  if @to is some(mm) { range.to = as_depth(mm) }
  range
}

// No core lies below the deepest depth that a file can give, so any deeper one means the same.
fn as_depth(mm: big.Nat) -> Millimetres { mm.to_integer().to_int() else Int.max_value() }

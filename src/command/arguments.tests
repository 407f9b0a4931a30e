// What the command line may be, and what's said of a wrong one.
import server/scenarios { CommandResult }
import ./harness { example, graded_with_unmarked, refused, rqd }

with scenarios

fn wrong_usage(message: Str) -> CommandResult { refused(2, "{message} (see --help)") }

const too_few = "too few arguments for DOMAINS LOG...: expected at least 2"

test "the help gives the usage, what the command does, and both ends of the range" {
  line = each("usage: rqd [options] DOMAINS LOG...\nPrints each", "--from MM", "--to MM")
  expect rqd("--help", []).stdout.contains(line)
}

test "there has to be a log, and a worker" {
  expect rqd("{each("", "--to 5 ")}domains", example) == wrong_usage(too_few)
  expect rqd("-w 0 domains pieces", example) == wrong_usage("--workers must be at least 1")
}

test "a depth that isn't a whole number, 0 or more, is a wrong command line" {
  option = each("--from", "--to")
  expect rqd("{option} {each("1.5", "500.0", "-1", "+5", "1e3", "2m")} domains pieces", example)
    == wrong_usage("{option} must be a whole number, 0 or more")
}

test "a range has to end below its start" {
  huge = "1" + "0".repeat(40)  // It's too large for 128 bits.
  range =
    each("--from 2000 --to 2000", "--to 1999 --from 2000", "--to 0", "--from {huge}0 --to {huge}")
  expect rqd("{range} domains pieces", example)
    == wrong_usage("--to must be deeper than the range's start")
}

// Options that are given twice.

test "a second range doesn't silently replace the first" {
  options = each(
    "--from 0 --to 1000 --from 2000 --to 3000",
    "--from 0 --to 3000 --from 2000",
    "--from abc --from 5",
  )

  expect rqd("{options} domains pieces", example) == wrong_usage("--from was given twice")
}

// The ways to write an option, each of which only needs its value after it.
fn spellings(option: Str) -> List<Text> {
  long: List<Text> = ["{option} ", "{option}="]
  if option == "--workers" { long + ["-w ", "-w"] } else { long }
}

test "an option with a value can't be given twice, in any spelling" {
  option = each("--from", "--to", "--workers")
  (first, second) = (each(spellings(option)), each(spellings(option)))
  expect rqd("{first}2 domains pieces {second}{each(2, 3)}", example)
    == wrong_usage("{option} was given twice")
}

test "--unmarked may be given twice, since no value is lost" {
  expect rqd("--unmarked --unmarked domains pieces", example)
    == graded_with_unmarked("fault,12.5,200,1600,3,12.5\ngranite,86.9,2520,2900,3,86.9\n")
}

// Options whose numbers were forgotten.

test "a forgotten number is pointed out, even if that leaves too few files" {
  expect rqd("--to domains pieces", example)
    == wrong_usage("--to must be a whole number, 0 or more")
  expect rqd("-w domains pieces", example) == wrong_usage("--workers has to be an integer")
}

// Returns a command line on which the option `name` is typed somewhere among the files. It may
// start with all the other options.
fn among_files(typed: Str, name: Str, file_count: Int) -> Text {
  var words: List<Text> = ["domains", "pieces", "pieces"]
  words.truncate(file_count)
  words.insert(each(0..=file_count), typed)
  others = ["--unmarked ", "--from 1 ", "--to 9 ", "--workers 2 "].filter(
    other => not other.starts_with(name)
  )
  each("", others.join("")) + words.join(" ")
}

test "an option with no number is named, wherever it is and however many files there are" {
  (typed, name) =
    each(("--from", "--from"), ("--to", "--to"), ("--workers", "--workers"), ("-w", "--workers"))
  outcome = rqd(among_files(typed, name, each(0..=3)), example)
  expect outcome.exit_code == 2 and outcome.stdout == ""
  expect outcome.stderr.starts_with("rqd: {name} ")
}

test "an option that has its number isn't blamed for a missing file" {
  (name, number) = (each("--from", "--to", "--workers"), each("0", "5"))
  expect rqd(among_files("{name} {number}", name, each(0, 1)), example) == wrong_usage(too_few)
}

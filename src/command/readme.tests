// The examples in README.md, which has to show them just as they are.
import server/scenarios
import ./harness { File, example_grades, file, graded, graded_with_unmarked, rqd }

with scenarios

const readme: [u8] = embed "../../README.md"
const example_folder = embed "../../example/"

fn example_files() -> List<File> {
  example_folder.map(((name, contents)) => file("example/{name}", contents))
}

fn readme_shows(command: Str, output: Str) -> Bool {
  readme.contains("$ {command}\n{output}".lines().map(line => "    {line}\n").join(""))
}

// Runs the command, and checks that README.md shows what it printed.
fn run_as_shown(arguments: Str) -> scenarios.CommandResult {
  outcome = rqd(arguments, example_files())
  expect readme_shows("tmp/rqd {arguments}", outcome.stdout)
  outcome
}

test "the README shows each of the example's files" {
  for File { name, contents } in example_files() {
    expect readme_shows("cat {name}", contents.utf8_lossy())
  }
}

test "the README's example, with any number of workers" {
  files = "example/domains.csv example/pieces.csv"
  expect run_as_shown(files) == graded(example_grades)
  expect rqd("{each("-w 1", "--workers 3", "-w 1000")} {files}", example_files())
    == graded(example_grades)
}

test "the README's marked log" {
  expect run_as_shown("--unmarked example/domains.csv example/marked.csv")
    == graded_with_unmarked("fault,0.0,0,1600,3,12.5\ngranite,89.7,2600,2900,3,86.9\n")
}

test "the README's range of depths" {
  expect run_as_shown("--from 750 --to 2500 example/domains.csv example/pieces.csv")
    == graded("fault,40.0,200,500,1\ngranite,81.0,1620,2000,3\n")
}

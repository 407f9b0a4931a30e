// The examples in README.md.
import server/scenarios
import ./harness { example, example_grades, file, graded, graded_with_unmarked, rqd }

with scenarios

const example_marked: [u8] = embed "../../example/marked.csv"

test "the README's example, with any number of workers" {
  expect rqd("{each("", "-w 1 ", "--workers 3 ", "-w 1000 ")}domains pieces", example)
    == graded(example_grades)
}

test "the README's marked log" {
  expect rqd("--unmarked domains marked", example + [file("marked", example_marked)])
    == graded_with_unmarked("fault,0.0,0,1600,3,12.5\ngranite,89.7,2600,2900,3,86.9\n")
}

test "the README's range of depths" {
  expect rqd("--from 750 --to 2500 domains pieces", example)
    == graded("fault,40.0,200,500,1\ngranite,81.0,1620,2000,3\n")
}

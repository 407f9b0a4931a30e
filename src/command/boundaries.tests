// Runs and pieces that cross from one domain into another.
import server/scenarios
import ./harness { domains, graded, log, rqd }

with scenarios

test "sound pieces that a domain has no room for are left out, and reported" {
  files = [domains("A,0,900,upper\nA,900,1000,lower\n"), log("A,0,1000,0,1000\n")]
  expect rqd("domains pieces", files)
    == graded("lower,0.0,0,100,1\nupper,100.0,900,900,1\n", notes: [
      "upper: left out 100 mm of sound pieces, so that its grade isn't over 100%",
    ])
}

test "solid rock is 100% sound, wherever the boundaries cross its pieces" {
  // Each domain has 1000 mm of core, and the midpoint of one piece of 1000 mm.
  intervals = domains("A,0,600,dyke\nA,600,1600,granite\nA,1600,2000,dyke\n")
  pieces = log("A,0,1000,0,1000\nA,1000,2000,1000,2000\n")
  expect rqd("domains pieces", [intervals, pieces])
    == graded("dyke,100.0,1000,1000,2\ngranite,100.0,1000,1000,2\n")
}

test "a thin fault gains the whole of a piece whose midpoint it holds" {
  intervals = domains("A,0,475,granite\nA,475,525,fault\nA,525,1000,granite\nA,1000,2950,fault\n")
  pieces = log("A,0,1000,0,1000\nA,1000,2950,,\n")
  expect rqd("domains pieces", [intervals, pieces])
    == graded("fault,50.0,1000,2000,2\ngranite,0.0,0,950,1\n")
}

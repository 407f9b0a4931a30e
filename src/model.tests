// Compares the whole command with a slow model, which counts core a millimetre at a time.
import cores
import server/scenarios { CommandResult, run_command }
import ./main

type Rock = basalt | fault | granite

// Lengths are close to steps of 50 mm, so that ties and pieces of 99 to 101 mm are common.
data Length { steps: Steps, nudge: Nudge }
type Steps = Int where 1 <= it <= 6
type Nudge = Int where -1 <= it <= 1

fn Length.mm(self) -> Int { 50 * @steps + @nudge }

// A hole is a series of stretches, any of which may end its run.
type Core = piece | lost
data Stretch { length: Length, core: Core, ends_run: Bool }
data Layer { length: Length, rock: Rock }

data Drilled { stretches: List<Stretch>, layers: List<Layer>, bedrock: Rock }
  where stretches.size <= 10 and layers.size <= 8

type Project = List<Drilled> where 1 <= it.size <= 4

// Deeper than any generated run or layer.
const bottom = 10_000

data Range { from: Int, to: Int }
data LoggedRun { range: Range, pieces: List<Range> }

fn Drilled.runs(self) -> List<LoggedRun> {
  var runs = List<LoggedRun>(), pieces = List<Range>(), top = 0, depth = 0
  for at, stretch in @stretches {
    if stretch.core is :piece {
      pieces.push(Range { from: depth, to: depth + stretch.length.mm() })
    }

    depth += stretch.length.mm()
    if stretch.ends_run or at == @stretches.size - 1 {
      runs.push(LoggedRun { range: Range { from: top, to: depth }, pieces })
      pieces = []
      top = depth
    }
  }

  runs
}

fn Drilled.intervals(self) -> List<(Range, Rock)> {
  var intervals = List<(Range, Rock)>(), depth = 0
  for layer in @layers {
    intervals.push((Range { from: depth, to: depth + layer.length.mm() }, layer.rock))
    depth += layer.length.mm()
  }

  intervals + [(Range { from: depth, to: bottom }, @bedrock)]
}

fn rock_at(intervals: [(Range, Rock)], depth: F64) -> Rock {
  for (range, rock) in intervals {
    if F64(range.from) <= depth < F64(range.to) { return rock }
  }

  panic("the intervals cover the hole")
}

data Sums { sound: Int = 0, total: Int = 0, runs: Int = 0, left_out: Int = 0 }

fn sums_for(project: Project, rock: Rock) -> Sums {
  var sums = Sums {}
  for hole in project {
    intervals = hole.intervals()
    for run in hole.runs() {
      var total = 0, sound = 0
      for depth in run.range.from..run.range.to {
        if rock_at(intervals, F64(depth)) == rock { total += 1 }
      }

      for piece in run.pieces {
        midpoint = F64(piece.from + piece.to) / 2.0
        if piece.to - piece.from >= 100 and rock_at(intervals, midpoint) == rock {
          sound += piece.to - piece.from
        }
      }

      sums.total += total
      sums.sound += min(sound, total)
      sums.left_out += max(sound - total, 0)
      if total > 0 { sums.runs += 1 }
    }
  }

  sums
}

fn expected_result(project: Project) -> CommandResult {
  var stdout = "domain,rqd_percent,sound_mm,total_mm,runs\n", stderr = ""
  for rock in Rock.all {
    if not project.any(hole => hole.intervals().any(((_, each)) => each == rock)) { continue }
    sums = sums_for(project, rock)
    var grade = ""
    if sums.total > 0 {
      tenths = (2000 * sums.sound + sums.total) / (2 * sums.total)
      grade = "{tenths / 10}.{tenths % 10}"
    }

    stdout.add("{rock.name},{grade},{sums.sound},{sums.total},{sums.runs}\n")
    if sums.left_out > 0 {
      stderr.add("rqd: {rock.name}: left out {sums.left_out} mm of sound pieces, ")
      stderr.add("so that no part of a run is over 100%\n")
    }
  }

  CommandResult { stdout, stderr }
}

// Writes the rows from the bottom up, and deals the pieces out between two logs.
fn files_for(project: Project) -> List<Text> {
  var intervals = List<Text>(), pieces = List<Text>()
  for number, hole in project {
    for (range, rock) in hole.intervals() {
      intervals.push("H{number},{range.from},{range.to},{rock.name}\n")
    }

    for run in hole.runs() {
      start = "H{number},{run.range.from},{run.range.to}"
      if run.pieces.is_empty() { pieces.push("{start},,\n") }
      for piece in run.pieces { pieces.push("{start},{piece.from},{piece.to}\n") }
    }
  }

  var logs = List<Text>.filled(2, "hole,run_from_mm,run_to_mm,piece_from_mm,piece_to_mm\n")
  for at, row in reverse pieces { logs[at % 2].add(row) }
  ["hole,from_mm,to_mm,domain\n" + intervals.reversed().join("")] + logs
}

test "any number of workers matches the model" (project: Project) with scenarios {
  files = files_for(project)
  expected = expected_result(project)
  on_disk = [("domains", files[0].bytes), ("a", files[1].bytes), ("b", files[2].bytes)]
  scenarios.run(main.main, autostart: false, files: on_disk, () => {
    // A limit on cores outlasts the command in a scene, and can only fall, so the most come first.
    for workers in [4, 2, 1] {
      expect run_command("-w {workers} domains a b") == expected
      expect cores.count() == workers
    }
  })
}

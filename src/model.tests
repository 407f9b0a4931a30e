// Compares the whole command with a slow model, which counts core a millimetre at a time.
import cores
import server/scenarios { CommandResult, run_command }
import ./main
import ./projects { Project, Range, Rock, Rows }

// Returns each run once, with its hole.
fn runs_of(rows: Rows) -> List<(Int, Range)> {
  Set.of(rows.logged.map(row => (row.hole, row.run))).keys()
}

fn pieces_of(rows: Rows, hole: Int, run: Range) -> List<Range> {
  rows.logged.filter(row => row.hole == hole and row.run == run).filter_map(row => row.piece)
}

// It takes half millimetres, since a midpoint may fall on one.
fn rock_at(rows: Rows, hole: Int, halves: i128) -> Rock? {
  rows.intervals.first_where(
    row => row.hole == hole and 2 * i128(row.range.from) <= halves < 2 * i128(row.range.to)
  )?.rock
}

data Sums { sound: Int = 0, total: Int = 0, runs: Int = 0, left_out: Int = 0 }

fn sums_for(rows: Rows, rock: Rock) -> Sums {
  var sums = Sums {}
  for (hole, run) in runs_of(rows) {
    var total = 0, sound = 0
    for depth in run.from..run.to {
      if rock_at(rows, hole, 2 * i128(depth)) == rock { total += 1 }
    }

    for piece in pieces_of(rows, hole, run) {
      if piece.to - piece.from >= 100 and rock_at(rows, hole, i128(piece.from) + piece.to) == rock {
        sound += piece.to - piece.from
      }
    }

    sums.total += total
    sums.sound += min(sound, total)
    sums.left_out += max(sound - total, 0)
    if total > 0 { sums.runs += 1 }
  }

  sums
}

fn graded(rows: Rows) -> CommandResult {
  var stdout = "domain,rqd_percent,sound_mm,total_mm,runs\n", stderr = ""
  for rock in Rock.all {
    if not rows.intervals.any(row => row.rock == rock) { continue }
    sums = sums_for(rows, rock)
    var grade = ""
    if sums.total > 0 {
      tenths = (2000 * sums.sound + sums.total) / (2 * sums.total)
      grade = "{tenths / 10}.{tenths % 10}"
    }

    stdout.add("{rock.name},{grade},{sums.sound},{sums.total},{sums.runs}\n")
    if sums.left_out > 0 {
      stderr.add("rqd: {rock.name}: left out {sums.left_out} mm of sound pieces, ")
      stderr.add("so that no part of a run is over 100%\n")
    }
  }

  CommandResult { stdout, stderr }
}

// Runs the command with several numbers of workers.
fn expect_same_as_model(rows: Rows) {
  expected = graded(rows)
  domains = rows.domains_file()
  logs = rows.log_files()
  on_disk = [("domains", domains.bytes), ("a", logs[0].bytes), ("b", logs[1].bytes)]
  scenarios.run(main.main, autostart: false, files: on_disk, () => {
    // A limit on cores outlasts the command in a scene, and can only fall, so the most come first.
    for workers in [4, 2, 1] {
      expect run_command("-w {workers} domains a b") == expected
      expect cores.count() == workers
    }
  })
}

test "any number of workers matches the model" (project: Project) with scenarios {
  expect_same_as_model(projects.rows_of(project))
}

// Reads the files that the command line names, and has the workers tally them.
import cli
import cores
import io
import ./domains
import ./logs
import ./mistake { Mistake }
import ./options { Options }
import ./report { Tallied }
import ./workers

pub fn tally_files(options: Options) -> Tallied {
  claim if succeeds { workers.tally returned _ and read never failed }

  // Every log is read, and no log, hole or total is dropped on its way to the next step.
  claim if succeeds { read.calls.size == 1 + options.logs.size }
  claim if succeeds {
    every log in options.logs { read(file: log) returned _ }
  }

  claim before logs.merge(given) { given.size == options.logs.size }
  claim before workers.tally(_, given, _) {
    last logs.merge returned merged and identical(merged, given)
  }

  claim before workers.tally(_, _, given) { given == options.range() }
  claim before report.by_name(_, given) { last workers.tally returned totals and totals == given }

  // Each hole in the domains file is either tallied or said to have no log, and never both.
  claim if succeeds {
    any workers.tally(listed, counted, _) returned _ {
      result.unlogged.hole_count == listed.by_hole.size and every name, _ in listed.by_hole {
        counted.any(hole => hole.name == name) != result.unlogged.names.has(name)
      }
    }
  }

  if options.workers is some(count) { cores.at_most(count) }
  project = read(options.domains, domains.parse)
  holes = logs.merge(cores.map(options.logs, file => read(file, logs.parse)))
  Tallied {
    domains: report.by_name(project.names, workers.tally(project, holes, options.range())),
    unlogged: report.unlogged(project, holes),
  }
}

// Reads a file, and puts its name on any mistake in it.
fn read<T: Owned>(file: cli.File, parse: fn(Str) -> T fails Mistake) -> T {
  claim if succeeds { io.read_text never failed }

  text = io.read_text(file.path())
  parse(text) catch e { fail Mistake { message: "{file.text()}: {e.message}" } }
}

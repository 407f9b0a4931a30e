// Processes several holes at once.
import cores
import ./counting { countable_core, joined_for }
import ./domains { Domains }
import ./ledger { Ledger, gain, total_gain }
import ./logs { Hole }
import ./marks { LoggedRun }
import ./mistake { Mistake }
import ./names { Name }
import ./owed { cored_length, intervals_of, is_consistent, owed_by_hole }
import ./span { DepthRange, length_in_range, total_length }
import ./split { DomainId, Interval, Intervals, Run, is_covered, owed_by_run }
import ./totals { Column, PieceColumn, Totals }

// Returns the totals in the range for each of `domains.names`. Each worker has a core, and takes
// the next hole as soon as it's free.
pub fn tally(domains: Domains, holes: [Hole], range: DepthRange) -> List<Totals> {
  // The domains' lengths add up to all the core that was logged in the range.
  claim if succeeds {
    result.sum(totals => totals.length) == holes.sum(hole => cored_length(hole, range))
  }

  // Nothing is graded unless every hole is free of contradictions, at any depth.
  claim if succeeds {
    every hole in holes { is_consistent(hole, domains) }
  }

  // Nothing is refused but by one of the holes.
  claim if fails { process_all failed _ }

  // The result is the ledger's, which has an entry for each domain and is read after the last hole.
  claim before process_all(_, _, given) { given == range }
  claim before ledger.new(count) { count == domains.names.size }
  claim before ledger.snapshot(_) { process_all returned _ }
  claim if succeeds { ledger.snapshot(domains.names.size) returned result }

  tallied = with Ledger = ledger.new(domains.names.size) {
    process_all(domains, holes, range)
    ledger.snapshot(domains.names.size)
  }

  // No proof covers the ledger's locks, so this stops a lost update from becoming a wrong grade.
  if not has_all_core(tallied, holes, range) {
    panic("the domains' lengths don't add up to the core that was logged")
  }

  tallied
}

fn has_all_core(tallied: [Totals], holes: [Hole], range: DepthRange) -> Bool {
  claim result
    == (tallied.sum(totals => totals.length) == holes.sum(hole => cored_length(hole, range)))

  // Each domain's length fits in an Int, but their sum may not.
  tallied.sum(totals => i128(totals.length)) == holes.sum(
    hole => hole.pieces_by_run.keys().sum(run => i128(run.trimmed_to(range)?.length() else 0))
  )
}

fn process_all(domains: Domains, holes: [Hole], range: DepthRange) {
  // Each hole is processed exactly once.
  claim if succeeds { process.calls.size == holes.size }
  claim if succeeds {
    every each in holes { process(hole: each, range: range) returned _ }
  }

  claim never uses Ledger except [ledger.record]

  _ = cores.map(holes, hole => process(domains, hole, range))
}

fn process(domains: Domains, hole: Hole, range: DepthRange) {
  // The domains gain all of the hole's core in the range, and each gains just its own share.
  claim if succeeds { total_gain(:length) == cored_length(hole, range) }
  claim if succeeds {
    hole.runs() returns logged and has_added_hole(logged, intervals_of(hole, domains), range)
  }

  // A hole never gives more sound core than it has core in the range.
  claim if succeeds { total_gain(:sound_pieces) <= cored_length(hole, range) }

  // A hole that contradicts itself or the domains is refused, and any other only if it won't fit.
  claim if succeeds { is_consistent(hole, domains) }
  claim if fails { not is_consistent(hole, domains) or ledger.record failed _ }

  // Only the project's own domains are written to, so no key wraps around to another's entry.
  claim before Ledger.set(domain, _) { 0 <= domain < domains.names.size }

  intervals = domains.by_hole.get(hole.name)
    else fail Mistake { message: "hole {hole.name} has no domain intervals" }
  logged = hole.runs()
  runs = counting.runs_to_grade(logged, range)
  for done, run in runs {
    invariant has_added_runs(runs[..done], intervals, range)

    process_run(hole.name, run, intervals, range)
  }

  proof owed.runs_add_up(hole, logged, runs, intervals, range)
  proof counting.countable_core_fits_its_hole(logged, range)
}

fn process_run(hole: Name, run: Run, intervals: Intervals, range: DepthRange) {
  proved require run.is_trimmed_to(range)
  claim if succeeds { has_added_runs([run], intervals, range) }
  claim if fails {
    not is_covered(run.span, intervals) or ledger.record failed _
  }

  claim before Ledger.set(domain, _) { intervals.any(each => each.domain == domain) }

  // All of a run's parts go to the ledger together, since only one call of it is a single step.
  claim ledger.record.calls.size <= 1

  parts = run.split(intervals, range) catch gap {
    fail Mistake { message: "hole {hole}: {gap.span} of run {run.span} is in no domain" }
  }

  ledger.record(parts) catch _ {
    fail Mistake { message: "a domain's lengths add up to more than {Int.max_value()} mm" }
  }
}

// The claims' terms follow.

// Each domain has gained what the hole owes it. Between them, they've gained just the hole's sound
// core in the range.
spec fn has_added_hole(logged: [LoggedRun], intervals: [Interval], range: DepthRange) -> Bool {
  (every domain: DomainId, column: Column {
    gain(domain, column) == owed_by_hole(domain, column, logged, intervals, range)
  })
    and every column: PieceColumn {
      total_gain(column) == countable_core(joined_for(column, logged), range)
    }
}

// The runs lie in domains, and each domain has gained what they owe it. Between them, they've
// gained just the runs' core in the range, and the runs' pieces.
spec fn has_added_runs(runs: [Run], intervals: [Interval], range: DepthRange) -> Bool {
  runs.all(run => is_covered(run.span, intervals))
    and (every domain: DomainId, column: Column {
      gain(domain, column) == runs.sum(run => owed_by_run(domain, column, run, intervals, range))
    })
    and total_gain(:length) == runs.map(run => run.span).sum(span => length_in_range(span, range))
    and every column: PieceColumn {
      total_gain(column) == total_length(runs.flat_map(run => run.pieces_for(column)))
    }
}

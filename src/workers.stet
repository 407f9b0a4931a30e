// Processes several holes at once.
import cores
import ./counting { counted, counted_add_up, nothing_is_trimmed, countable_core, joined_for }
import ./domains { Domains }
import ./ledger { Ledger, gain, total_gain }
import ./logs { Hole }
import ./marks { LoggedRun, joined, pieces_in, without_marks }
import ./mistake { Mistake }
import ./names { Name }
import ./span { DepthRange, Span, are_apart, length_in_range, total_length }
import ./split {
  DomainId, Interval, Intervals, Run, is_covered, core_share, owed_by_run, piece_share,
}
import ./totals { Column, PieceColumn, Totals }

// Returns the totals in the range for each of `domains.names`. Each worker has a core, and takes
// the next hole as soon as it's free.
pub fn tally(domains: Domains, holes: [Hole], range: DepthRange) -> List<Totals> {
  // The domains' lengths add up to all the core that was logged in the range.
  claim if succeeds {
    result.sum(totals => totals.length) == holes.sum(hole => cored_length(hole, range))
  }

  // Nothing is graded unless every hole is free of contradictions, at any depth.
  claim if succeeds {
    every hole in holes { is_consistent(hole, domains) }
  }

  // Nothing is refused but by one of the holes.
  claim if fails { process_all failed _ }

  // The result is the ledger's, which has an entry for each domain and is read after the last hole.
  claim before process_all(_, _, given) { given == range }
  claim before ledger.new(count) { count == domains.names.size }
  claim before ledger.snapshot(_) { process_all returned _ }
  claim if succeeds { ledger.snapshot(domains.names.size) returned result }

  tallied = with Ledger = ledger.new(domains.names.size) {
    process_all(domains, holes, range)
    ledger.snapshot(domains.names.size)
  }

  // No proof covers the ledger's locks, so this stops a lost update from becoming a wrong grade.
  if not has_all_core(tallied, holes, range) {
    panic("the domains' lengths don't add up to the core that was logged")
  }

  tallied
}

fn has_all_core(tallied: [Totals], holes: [Hole], range: DepthRange) -> Bool {
  claim result
    == (tallied.sum(totals => totals.length) == holes.sum(hole => cored_length(hole, range)))

  // Each domain's length fits in an Int, but their sum may not.
  tallied.sum(totals => i128(totals.length)) == holes.sum(
    hole => hole.pieces_by_run.keys().sum(run => i128(run.trimmed_to(range)?.length() else 0))
  )
}

fn process_all(domains: Domains, holes: [Hole], range: DepthRange) {
  // Each hole is processed exactly once.
  claim if succeeds { process.calls.size == holes.size }
  claim if succeeds {
    every each in holes { process(hole: each, range: range) returned _ }
  }

  claim never uses Ledger except [ledger.record]

  _ = cores.map(holes, hole => process(domains, hole, range))
}

fn process(domains: Domains, hole: Hole, range: DepthRange) {
  // The domains gain all of the hole's core in the range, and each gains just its own share.
  claim if succeeds { total_gain(:length) == cored_length(hole, range) }
  claim if succeeds {
    hole.runs() returns logged and every domain: DomainId, column: Column {
      gain(domain, column)
        == owed_by_hole(domain, column, logged, intervals_of(hole, domains), range)
    }
  }

  // Between them they gain just the sound core that lies in the range, so a hole never gives more
  // than it has core there.
  claim if succeeds {
    hole.runs() returns logged and every column: PieceColumn {
      total_gain(column) == countable_core(joined_for(column, logged), range)
    }
  }

  claim if succeeds { total_gain(:sound_pieces) <= cored_length(hole, range) }

  // A hole that contradicts itself or the domains is refused, and any other only if it won't fit.
  claim if succeeds { is_consistent(hole, domains) }
  claim if fails { not is_consistent(hole, domains) or ledger.record failed _ }

  // Only the project's own domains are written to, so no key wraps around to another's entry.
  claim before Ledger.set(domain, _) { 0 <= domain < domains.names.size }

  intervals = domains.by_hole.get(hole.name)
    else fail Mistake { message: "hole {hole.name} has no domain intervals" }
  logged_runs = hole.runs()
  runs = counting.runs_to_grade(logged_runs, range)
  for done, run in runs {
    invariant every each in runs[..done] { is_covered(each.span, intervals) }
    invariant total_gain(:length)
      == runs[..done].map(each => each.span).sum(span => length_in_range(span, range))
    invariant every column: PieceColumn {
      total_gain(column) == total_length(runs[..done].flat_map(each => each.pieces_for(column)))
    }

    invariant every domain: DomainId, column: Column {
      gain(domain, column)
        == runs[..done].sum(each => owed_by_run(domain, column, each, intervals, range))
    }

    process_run(hole.name, run, intervals, range)
  }

  proof runs_add_up(logged_runs, runs, intervals, range)
  proof counted_add_up(joined(pieces_in(logged_runs)), range)
  proof counted_add_up(joined(without_marks(pieces_in(logged_runs))), range)
  proof counting.countable_core_fits_its_hole(logged_runs, range)
  prove logged_runs.map(run => run.span).sum(span => length_in_range(span, range))
    == cored_length(hole, range)
}

fn process_run(hole: Name, run: Run, intervals: Intervals, range: DepthRange) {
  proved require run.is_trimmed_to(range)

  claim if succeeds { total_gain(:length) == length_in_range(run.span, range) }
  claim if succeeds {
    every column: PieceColumn { total_gain(column) == total_length(run.pieces_for(column)) }
  }

  claim if succeeds {
    every domain: DomainId, column: Column {
      gain(domain, column) == owed_by_run(domain, column, run, intervals, range)
    }
  }

  claim if succeeds { is_covered(run.span, intervals) }
  claim if fails {
    not is_covered(run.span, intervals) or ledger.record failed _
  }

  claim before Ledger.set(domain, _) { intervals.any(each => each.domain == domain) }

  // All of a run's parts go to the ledger together, since only one call of it is a single step.
  claim ledger.record.calls.size <= 1

  parts = run.split(intervals, range) catch gap {
    fail Mistake { message: "hole {hole}: {gap.span} of run {run.span} is in no domain" }
  }

  ledger.record(parts) catch _ {
    fail Mistake { message: "a domain's lengths add up to more than {Int.max_value()} mm" }
  }
}

// The claims' terms follow.

spec fn cored_length(hole: Hole, range: DepthRange) -> Int {
  hole.pieces_by_run.keys().sum(run => length_in_range(run, range))
}

spec fn intervals_of(hole: Hole, domains: Domains) -> [Interval] {
  domains.by_hole.get(hole.name) else []
}

spec fn is_consistent(hole: Hole, domains: Domains) -> Bool {
  domains.by_hole.get(hole.name) is some(intervals)
    and are_apart(hole.pieces_by_run.keys())
    and every run, pieces in hole.pieces_by_run {
      are_apart(pieces.map(piece => piece.span)) and is_covered(run, intervals)
    }
}

spec fn owed_by_hole(
  domain: DomainId,
  column: Column,
  runs: [LoggedRun],
  intervals: [Interval],
  range: DepthRange,
) -> Int {
  match column {
    :length => runs.sum(run => core_share(domain, run.span, intervals, range))
    :runs => runs.count(run => core_share(domain, run.span, intervals, range) > 0)
    :sound_pieces | :unmarked_pieces =>
      piece_share(domain, counted(joined_for(column, runs), range), intervals)
  }
}

// Two ranges that meet lose none of a domain's core between them, and share none. The same goes for
// sound core over all the domains together, since a piece may go to a different one in each.
pub proof fn ranges_that_meet_add_up(
  runs: [LoggedRun],
  intervals: [Interval],
  upper: DepthRange,
  lower: DepthRange,
) {
  require upper.from <= upper.to, upper.to == lower.from, lower.from <= lower.to

  spec both = DepthRange { from: upper.from, to: lower.to }
  claim every domain: DomainId {
    owed_by_hole(domain, :length, runs, intervals, upper)
        + owed_by_hole(domain, :length, runs, intervals, lower)
      == owed_by_hole(domain, :length, runs, intervals, both)
  }

  claim every pieces: List<Span> {
    countable_core(pieces, upper) + countable_core(pieces, lower) == countable_core(pieces, both)
  }
}

// A range that takes in all of a hole's core gives each domain what no range does.
pub proof fn a_wide_range_changes_nothing(
  runs: [LoggedRun],
  intervals: [Interval],
  range: DepthRange,
) {
  require every run in runs { range.from <= run.span.from and run.span.to <= range.to }
  claim every domain: DomainId, column: Column {
    owed_by_hole(domain, column, runs, intervals, range)
      == owed_by_hole(domain, column, runs, intervals, DepthRange {})
  } by {
    cases column
    marks.joined_stay_between(runs, range.from, range.to)
    nothing_is_trimmed(joined(pieces_in(runs)), range)
    nothing_is_trimmed(joined(without_marks(pieces_in(runs))), range)
  }
}

proof fn runs_add_up(logged: [LoggedRun], runs: [Run], intervals: [Interval], range: DepthRange) {
  require runs.map(run => run.span) == logged.map(run => run.span)
  require every column: PieceColumn {
    runs.flat_map(run => run.pieces_for(column)) == counted(joined_for(column, logged), range)
  }

  claim every domain: DomainId, column: Column {
    runs.sum(run => owed_by_run(domain, column, run, intervals, range))
      == owed_by_hole(domain, column, logged, intervals, range)
  } by {
    prove runs.sum(run => core_share(domain, run.span, intervals, range))
      == runs.map(run => run.span).sum(span => core_share(domain, span, intervals, range))
    split.shares_add_up(runs, intervals)
  }
}

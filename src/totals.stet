// What is added up for a domain, and the grade that follows from it.

pub type Millimetres = Int where it >= 0
pub type Percent = Decimal(1)

type Count = Int where it >= 0

// `excess` is the length of sound pieces that didn't count, because the domain had no room for it.
pub type Totals {
  pub readonly sound: Millimetres = 0,
  pub readonly length: Millimetres = 0,
  pub readonly excess: Millimetres = 0,
  pub readonly runs: Count = 0,
}
  claim @sound <= @length
  // No sound core is left out of a domain that's less than 100% sound.
  claim @excess == 0 or @sound == @length

pub fn Totals.zero() -> Totals { Totals {} }

// Returns what one run adds to a domain that has `length` of it. A piece that crosses a boundary
// goes whole to one side, so `sound_pieces` can be the longer of the two (NOTES.md, question 1).
pub fn Totals.of_run(length: Millimetres, sound_pieces: Millimetres) -> Totals {
  claim result.length == length and result.runs == 1
  claim result.sound + result.excess == sound_pieces
  claim result.excess == 0 or result.sound == length

  sound = min(sound_pieces, length)
  Totals { sound, length, excess: sound_pieces - sound, runs: 1 }
}

// Returns none if a sum doesn't fit in an Int.
pub fn Totals.plus(self, other: Totals) -> Totals? {
  claim (result is none)
    == (@length + other.length > Int.max_value()
      or @excess + other.excess > Int.max_value()
      or @runs + other.runs > Int.max_value())
  claim if result is some(sum) {
    sum.sound == @sound + other.sound
      and sum.length == @length + other.length
      and sum.excess == @excess + other.excess
      and sum.runs == @runs + other.runs
  }

  length = try @length.checked_add(other.length)
  excess = try @excess.checked_add(other.excess)
  runs = try @runs.checked_add(other.runs)
  Totals { sound: @sound + other.sound, length, excess, runs }
}

// Workers add runs in any order, and it makes no difference, even to whether the sum fits.
pub proof fn order_is_ignored(start: Totals, runs: [Totals], reordered: [Totals]) {
  require is_permutation(runs, reordered)
  claim added_in_turn(start, runs) == added_in_turn(start, reordered)

  adding_is_exact(start, runs)
  adding_is_exact(start, reordered)
}

// However many runs are added, the totals are their sums, unless one of those doesn't fit.
pub proof fn adding_is_exact(start: Totals, runs: [Totals]) {
  spec length = start.length + runs.sum(run => run.length)
  spec excess = start.excess + runs.sum(run => run.excess)
  spec count = start.runs + runs.sum(run => run.runs)
  claim (added_in_turn(start, runs) is none) == (max(length, max(excess, count)) > Int.max_value())
  claim if added_in_turn(start, runs) is some(sum) {
    sum.sound == start.sound + runs.sum(run => run.sound)
      and sum.length == length
      and sum.excess == excess
      and sum.runs == count
  }

  if runs.size > 0 { adding_is_exact(start, runs[..runs.size - 1]) }
}

spec fn added_in_turn(start: Totals, runs: [Totals]) -> Totals? {
  last = runs.last() else return start
  added_in_turn(start, runs[..runs.size - 1])?.plus(last)
}

// Returns the RQD, with a half rounded up, or none for a domain that has no core. Dividing the sums
// is the same as averaging the runs' grades with their lengths as weights.
pub fn Totals.grade(self) -> Percent? {
  claim (result is none) == (@length == 0)
  claim if result is some(grade) { 0 <= grade <= 100 }
  claim if result is some(grade) {
    -@length < 2 * (grade.units * @length - 1000 * @sound) <= @length
  }

  if @length == 0 { return none }
  tenths = @sound.mul_div(1000, @length, :half_up) else panic("sound is at most length")
  Percent.units(tenths)
}

// What is added up for a domain, and the grade that follows from it.
part proofs/totals

pub type Millimetres = Int where it >= 0
pub type Percent = Decimal(1)

type Count = Int where it >= 0

// A piece that crosses a boundary goes whole to one side, so `sound_pieces` can be more than
// `length`. It's `sound` that's graded and printed.
pub type Totals {
  pub readonly sound_pieces: Millimetres = 0,
  pub readonly length: Millimetres = 0,
  pub readonly runs: Count = 0,

  // What `sound_pieces` would be if the logs had no marks. It's wide enough for any number of runs,
  // so that a project is never refused on its account.
  pub readonly unmarked_pieces: i128 = 0,
}
  claim 0 <= @unmarked_pieces <= @runs * Int.max_value()

pub fn Totals.zero() -> Totals { Totals {} }

// Returns what one run adds to a domain that has `length` of it.
pub fn Totals.of_run(
  length: Millimetres,
  sound_pieces: Millimetres,
  unmarked_pieces: Millimetres,
) -> Totals {
  claim result.sound_pieces == sound_pieces and result.length == length and result.runs == 1
  claim result.unmarked_pieces == unmarked_pieces

  Totals { sound_pieces, length, runs: 1, unmarked_pieces }
}

// Returns the domain's sound length, which stops at its total length.
pub fn Totals.sound(self) -> Millimetres {
  claim result <= @length and result <= @sound_pieces

  // No sound core is left out of a domain that's less than 100% sound.
  claim result == @sound_pieces or result == @length

  min(@sound_pieces, @length)
}

// Returns the length of sound pieces that don't count, because the domain has no room for them.
pub fn Totals.excess(self) -> Millimetres { @sound_pieces - @sound() }

// Returns none if a sum doesn't fit in an Int.
pub fn Totals.plus(self, other: Totals) -> Totals? {
  claim (result is none)
    == (@sound_pieces + other.sound_pieces > Int.max_value()
      or @length + other.length > Int.max_value()
      or @runs + other.runs > Int.max_value())
  claim if result is some(sum) {
    sum.sound_pieces == @sound_pieces + other.sound_pieces
      and sum.length == @length + other.length
      and sum.runs == @runs + other.runs
      and sum.unmarked_pieces == @unmarked_pieces + other.unmarked_pieces
  }

  sound_pieces = try @sound_pieces.checked_add(other.sound_pieces)
  length = try @length.checked_add(other.length)
  runs = try @runs.checked_add(other.runs)
  Totals { sound_pieces, length, runs, unmarked_pieces: @unmarked_pieces + other.unmarked_pieces }
}

// Returns the RQD, with a half rounded up, or none for a domain that has no core. Dividing the sums
// weights each run by its length.
pub fn Totals.grade(self) -> Percent? {
  claim (result is none) == (@length == 0)
  claim if result is some(grade) { 0 <= grade <= 100 }
  claim if result is some(grade) {
    -@length < 2 * (grade.units * @length - 1000 * @sound()) <= @length
  }

  if @length == 0 { return none }
  tenths = @sound().mul_div(1000, @length, :half_up) else panic("sound is at most length")
  Percent.units(tenths)
}

// Returns the grade that the domain would get if the logs had no marks.
pub fn Totals.unmarked_grade(self) -> Percent? {
  // It's the grade of any totals whose sound pieces are the unmarked ones.
  claim every other: Totals {
    if other.length == @length and other.sound_pieces == @unmarked_pieces {
      result == other.grade()
    }
  }

  claim if @unmarked_pieces >= @length > 0 { result == 100.0 }

  Totals { sound_pieces: Int(min(@unmarked_pieces, i128(@length))), length: @length }.grade()
}

// The claims' terms follow.

// One of the numbers in a domain's totals. With it, a claim can say one thing about all of them.
pub type Column = sound_pieces | length | runs | unmarked_pieces

// Either of the two that add up pieces.
pub type PieceColumn = Column where it is :sound_pieces | :unmarked_pieces

pub spec fn Totals.amount(self, column: Column) -> Int {
  match column {
    :sound_pieces => @sound_pieces
    :length => @length
    :runs => @runs
    :unmarked_pieces => @unmarked_pieces
  }
}

spec fn added_in_turn(start: Totals, runs: [Totals]) -> Totals? {
  last = runs.last() else return start
  added_in_turn(start, runs[..runs.size - 1])?.plus(last)
}

// The rules below are proved about those terms.

// Workers add runs in any order, and it makes no difference, even to whether the sum fits.
pub proof fn order_is_ignored(start: Totals, runs: [Totals], reordered: [Totals]) {
  require is_permutation(runs, reordered)
  claim added_in_turn(start, runs) == added_in_turn(start, reordered)

  adding_is_exact(start, runs)
  adding_is_exact(start, reordered)
}

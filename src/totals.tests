fn printed_grade(length: Millimetres, sound_pieces: Millimetres) -> Text? {
  Totals.of_run(length, sound_pieces, 0).grade()?.text()
}

test printed_grade {
  1000, 0    => "0.0"
  1000, 1000 => "100.0"
  3000, 1000 => "33.3"
  3000, 2000 => "66.7"
  2000, 101  => "5.1"
  0, 0       => none
}

test "a long run weighs more than a short one" {
  both = Totals.of_run(3000, 3000, 0).plus(Totals.of_run(1000, 0, 0))
  expect both == Totals { sound_pieces: 3000, length: 4000, runs: 2 }
  expect both?.grade() == 75.0
}

test "sound length stops at the domain's total length, and not at its part of one run" {
  overfull = Totals.of_run(900, 1000, 0)
  expect (overfull.sound(), overfull.excess()) == (900, 100)
  both = overfull.plus(Totals.of_run(500, 0, 0))
  expect (both?.sound(), both?.excess()) == (1000, 0)
}

test "the largest totals have a grade, and can't grow" {
  largest = Totals.of_run(Int.max_value(), Int.max_value(), 0)
  expect largest.grade() == 100.0
  expect largest.plus(Totals.of_run(1, 0, 0)) is none
  expect Totals.of_run(1, Int.max_value(), 0).plus(Totals.of_run(1, 1, 0)) is none
}

fn unmarked_grade(length: Millimetres, unmarked_pieces: Millimetres) -> Text? {
  Totals.of_run(length, 7, unmarked_pieces).unmarked_grade()?.text()
}

test unmarked_grade {
  1000, 0   => "0.0"
  2000, 101 => "5.1"
  900, 1000 => "100.0"
  0, 0      => none
}

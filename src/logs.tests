const header = "hole,run_from_mm,run_to_mm,piece_from_mm,piece_to_mm\n"

fn describe_hole(hole: Hole) -> Text {
  runs = hole.runs().map(run => "{run.span} [{run.pieces.map(piece => "{piece.span}").join(" ")}]")
  "{hole.name}: {runs.join(", ")}"
}

// Takes each file's rows.
fn describe(files: [Str]) -> Text {
  merge(files.map(rows => parse(header + rows))).map(describe_hole).join("; ") catch e { e.message }
}

test "rows come in any order, and a run may have no pieces" {
  expect describe(["A,900,1500,,\nA,0,900,500,900\nB,0,10,0,10\nA,0,900,0,500"])
    == "A: 0-900 [0-500 500-900], 900-1500 []; B: 0-10 [0-10]"
}

test "a hole, and even a run, may go on in another file" {
  expect describe(["A,0,900,0,500", "A,0,900,500,900\nA,900,1500,,"])
    == "A: 0-900 [0-500 500-900], 900-1500 []"
}

test "a log that's given twice is never counted twice" {
  expect describe(["A,0,900,0,500", "A,0,900,0,500"]) == "hole A: pieces 0-500 and 0-500 overlap"
  expect describe(["A,0,900,,", "A,0,900,,"]) == "A: 0-900 []"
}

test "a hole's name is compared exactly, once the spaces around it are dropped" {
  gap = each(" ", "\u{a0}")
  expect describe(["A,0,900,,\na,0,900,,", "{gap}A{gap},900,1500, , "])
    == "A: 0-900 [], 900-1500 []; a: 0-900 []"
}

test "a depth may end in .0, but not in .000, which may be metres or mark the thousands" {
  expect describe(["A,0,900.0,0.0,500.0"]) == "A: 0-900 [0-500]"
  expect describe(["A,0,3.000,,"]) == "run_to_mm: must be a whole number, on line 2"
}

fn mistake_in(rows: Str) -> Text { describe([rows]) }

test mistake_in {
  "A,0,900,,\nA,899,1500,,"        => "hole A: runs 0-900 and 899-1500 overlap"
  "A,0,900,499,600\nA,0,900,0,500" => "hole A: pieces 0-500 and 499-600 overlap"
  "A,0,900,800,901"                => "piece 800-901 isn't inside run 0-900, on line 2"
  "A,10,900,9,200"                 => "piece 9-200 isn't inside run 10-900, on line 2"
  "A,900,0,,"                      => "run 900-0 doesn't end below its start, on line 2"
  "A,0,900,5,5"                    => "piece 5-5 doesn't end below its start, on line 2"
  "A,0,900,5,"                     => "a piece needs both of its depths, on line 2"
  "A,0,900,,5"                     => "a piece needs both of its depths, on line 2"
  ",0,900,,"                       => "hole: can't be blank, on line 2"
  "A\u{200b},0,900,,"              => "hole: has the hidden character U+200B, on line 2"
}

const marked_header = "piece_sound,break_below," + header

// Describes the marks on a log's first piece.
fn marks_in(log: Str) -> Text {
  piece = parse(log)[0].runs()[0].pieces[0] catch e { return e.message }
  "{if piece.is_sound { "sound" } else { "unsound" }}, {piece.break_below.name}"
}

fn marks_of(cells: Str) -> Text { marks_in("{marked_header}{cells},A,0,900,0,500") }

test marks_of {
  ","                             => "sound, natural"
  "\u{a0} ,\u{a0}"                => "sound, natural"
  " Yes ,Natural\u{a0}"           => "sound, natural"
  "no,"                           => "unsound, natural"
  ",mechanical"                   => "sound, mechanical"
  "\"\u{3000}nO\t\n\",MECHANICAL" => "unsound, mechanical"
}

test "anything else in a mark's column is refused, and isn't shown" {
  cell = each("y", "n o", "0", "null", "mech", "no\u{200b}", "\u{1b}[2J", "ye\u{17f}")
  expect marks_of("{cell},") == "piece_sound: must be yes or no, on line 2"
  expect marks_of(",{cell}") == "break_below: must be natural or mechanical, on line 2"
}

fn mistake_in_marked(rows: Str) -> Text {
  parse(marked_header + rows).map(describe_hole).join("; ") catch e { e.message }
}

test mistake_in_marked {
  "natural,,A,0,900,0,500"               => "piece_sound: must be yes or no, on line 2"
  ",no,A,0,900,0,500"                    => "break_below: must be natural or mechanical, on line 2"
  "yes,,A,0,900,,"                       => "piece_sound: must be empty on a row with no piece, on line 2"
  "\u{a0},,A,0,900,,\nNO,,A,0,900,,"     => "piece_sound: must be empty on a row with no piece, on line 3"
  ",natural,A,0,900,,"                   => "break_below: must be empty on a row with no piece, on line 2"
  "n/a,,A,0,900,,"                       => "piece_sound: must be yes or no, on line 2"
  "no,,A,0,900,800,901"                  => "piece 800-901 isn't inside run 0-900, on line 2"
  ",mechanical,A,0,900,800,901"          => "piece 800-901 isn't inside run 0-900, on line 2"
  "no,,A,0,900,0,500\n,,A,0,900,499,600" => "hole A: pieces 0-500 and 499-600 overlap"
  "no,,A,0,900,0,500\n,,A,0,900,0,500"   => "hole A: pieces 0-500 and 0-500 overlap"
}

fn marks_under(headings: Str, cells: Str) -> Text {
  marks_in("{headings},{header}{cells},A,0,900,0,500")
}

test marks_under {
  "\u{a0}piece_sound ", "no"         => "unsound, natural"
  "break_below", "mechanical"        => "sound, mechanical"
  "PIECE_SOUND", "no"                => "the heading piece_sound must have no capitals"
  "\u{a0}break_beloW ", ""           => "the heading break_below must have no capitals"
  "piece_sound,Piece_sound", "no,no" => "the heading piece_sound must have no capitals"
  "piece_sound,piece_sound", "no,no" => "two columns have the same name, on line 1"
}

test "a mark's heading with capitals is refused even if the log has no rows" {
  expect parse("Break_Below," + header) fails Mistake {
    message: "the heading break_below must have no capitals",
  }
}

test "any other misspelling makes an ignored column" {
  heading =
    each("piece sound", "Piece-Sound", "piecesound", "piece_sound\u{200b}", "brea\u{212a}_below")
  expect marks_under(heading, each("no", "mechanical")) == "sound, natural"
}

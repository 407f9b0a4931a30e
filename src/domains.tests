pub const header = "hole,from_mm,to_mm,domain\n"

// Returns each hole's intervals, or the file's mistake. names.tests uses it too.
pub fn describe(text: Str) -> Text {
  domains = parse(text) catch e { return e.message }
  holes = domains.by_hole.map((hole, intervals) => {
    "{hole}: {intervals.map(each => "{each.span} {domains.names[each.domain]}").join(", ")}"
  })

  holes.join("; ")
}

test "intervals come in any order, and holes share domains by name" {
  text = header + "A,500,900,fault\nB,0,70,granite\nA,0,500,granite\n"
  expect describe(text) == "A: 0-500 granite, 500-900 fault; B: 0-70 granite"
  expect parse(text).names.map(name => name.trimmed) == ["fault", "granite"]
}

test "a spreadsheet's export is read" {
  text = "\u{feff}domain, hole ,note,from_mm,to_mm\r\n\"tuff, red\", A ,wet, 0,5\r\n,,,,\r\n\r\n"
  expect describe(text) == "A: 0-5 tuff, red"
}

pub fn mistake_in(rows: Str) -> Text { describe(header + rows) }

test mistake_in {
  "A,0,500,x\nA,499,900,y"    => "hole A: domain intervals 0-500 and 499-900 overlap"
  "A,0,500,x\nA,0,500,x"      => "hole A: domain intervals 0-500 and 0-500 overlap"
  "A,0,5,x\nA,5,5,x"          => "interval 5-5 doesn't end below its start, on line 3"
  "A,-1,5,x"                  => "from_mm: must be at least 0, on line 2"
  "A,0,1.500,x"               => "to_mm: must be a whole number, on line 2"
  "A,0,9223372036854775808,x" => "to_mm: must be a whole number, on line 2"
  "A,0,5, "                   => "domain: can't be blank, on line 2"
  "A,0,5"                     => "a row has a different number of cells than the header, on line 2"
}

test "a file without the header is refused" {
  expect describe("") == "there's no column hole"
  expect describe("hole,from_mm,to_m,domain\n") == "there's no column to_mm"
}

test "two columns with one name are refused, since they could disagree" {
  expect describe("hole,from_mm,to_mm,domain,{each("to_mm", " to_mm ")}\nA,0,10,x,5\n")
    == "two columns have the same name, on line 1"
}

test "a log's marks are ignored columns here" {
  expect describe("piece_sound,Break_Below,{header}maybe,x,A,0,5,tuff") == "A: 0-5 tuff"
}

test "a hidden character in a depth is still just a bad number" {
  expect mistake_in("A,0,5\u{200b},tuff") == "to_mm: must be a whole number, on line 2"
}

const header = "hole,from_mm,to_mm,domain\n"

fn describe(text: Str) -> Text {
  domains = parse(text) catch e { return e.message }
  holes = domains.by_hole.map((hole, intervals) => {
    "{hole}: {intervals.map(each => "{each.span} {domains.names[each.domain]}").join(", ")}"
  })

  holes.join("; ")
}

test "intervals come in any order, and holes share domains by name" {
  text = header + "A,500,900,fault\nB,0,70,granite\nA,0,500,granite\n"
  expect describe(text) == "A: 0-500 granite, 500-900 fault; B: 0-70 granite"
  expect parse(text).names.map(name => name.trimmed) == ["fault", "granite"]
}

test "a spreadsheet's export is read" {
  text = "\u{feff}domain, hole ,note,from_mm,to_mm\r\n\"tuff, red\", A ,wet, 0,5\r\n,,,,\r\n\r\n"
  expect describe(text) == "A: 0-5 tuff, red"
}

fn refusal(rows: Str) -> Text { describe(header + rows) }

test refusal {
  "A,0,500,x\nA,499,900,y"    => "hole A: domain intervals 0-500 and 499-900 overlap"
  "A,0,500,x\nA,0,500,x"      => "hole A: domain intervals 0-500 and 0-500 overlap"
  "A,0,5,x\nA,5,5,x"          => "interval 5-5 doesn't end below its start, on line 3"
  "A,-1,5,x"                  => "from_mm: must be at least 0, on line 2"
  "A,0,1.500,x"               => "to_mm: must be a whole number, on line 2"
  "A,0,9223372036854775808,x" => "to_mm: must be a whole number, on line 2"
  "A,0,5, "                   => "domain: can't be blank, on line 2"
  "A,0,5"                     => "a row has a different number of cells than the header, on line 2"
}

test "a file without the header is refused" {
  expect describe("") == "there's no column hole"
  expect describe("hole,from_mm,to_m,domain\n") == "there's no column to_mm"
}

test "two columns with one name are refused, since they could disagree" {
  expect describe("hole,from_mm,to_mm,domain,{each("to_mm", " to_mm ")}\nA,0,10,x,5\n")
    == "two columns have the same name, on line 1"
}

test "names that differ only in case are different names" {
  text = header + "A,0,5,tuff\nA,5,9,Tuff\na,0,5,tuff\n"
  expect describe(text) == "A: 0-5 tuff, 5-9 Tuff; a: 0-5 tuff"
  expect parse(text).names.map(name => name.trimmed) == ["tuff", "Tuff"]
}

test "any kind of space is dropped around a name or a heading, and kept inside a name" {
  gap = each(" ", "\t", "\u{a0}", "\u{2009}", "\u{202f}", "\u{3000}")
  text = "hole,from_mm,to_mm,{gap}domain{gap}\nA,0,5,red{gap}tuff\n{gap},,,\n"
    + "{gap}A{gap},5,9,{gap}red{gap}tuff{gap}\n"
  expect describe(text) == "A: 0-5 red{gap}tuff, 5-9 red{gap}tuff"
  expect refusal("A,0,5,{gap}") == "domain: can't be blank, on line 2"
}

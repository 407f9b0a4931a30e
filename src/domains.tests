const header = "hole,from_mm,to_mm,domain\n"

fn describe(text: Str) -> Text {
  domains = parse(text) catch e { return e.message }
  holes = domains.by_hole.map((hole, intervals) => {
    "{hole}: {intervals.map(each => "{each.span} {domains.names[each.domain]}").join(", ")}"
  })

  holes.join("; ")
}

test "intervals come in any order, and holes share domains by name" {
  text = header + "A,500,900,fault\nB,0,70,granite\nA,0,500,granite\n"
  expect describe(text) == "A: 0-500 granite, 500-900 fault; B: 0-70 granite"
  expect parse(text).names.map(name => name.trimmed) == ["fault", "granite"]
}

test "a spreadsheet's export is read" {
  text = "\u{feff}domain, hole ,note,from_mm,to_mm\r\n\"tuff, red\", A ,wet, 0,5\r\n,,,,\r\n\r\n"
  expect describe(text) == "A: 0-5 tuff, red"
}

fn mistake_in(rows: Str) -> Text { describe(header + rows) }

test mistake_in {
  "A,0,500,x\nA,499,900,y"    => "hole A: domain intervals 0-500 and 499-900 overlap"
  "A,0,500,x\nA,0,500,x"      => "hole A: domain intervals 0-500 and 0-500 overlap"
  "A,0,5,x\nA,5,5,x"          => "interval 5-5 doesn't end below its start, on line 3"
  "A,-1,5,x"                  => "from_mm: must be at least 0, on line 2"
  "A,0,1.500,x"               => "to_mm: must be a whole number, on line 2"
  "A,0,9223372036854775808,x" => "to_mm: must be a whole number, on line 2"
  "A,0,5, "                   => "domain: can't be blank, on line 2"
  "A,0,5"                     => "a row has a different number of cells than the header, on line 2"
}

test "a file without the header is refused" {
  expect describe("") == "there's no column hole"
  expect describe("hole,from_mm,to_m,domain\n") == "there's no column to_mm"
}

test "two columns with one name are refused, since they could disagree" {
  expect describe("hole,from_mm,to_mm,domain,{each("to_mm", " to_mm ")}\nA,0,10,x,5\n")
    == "two columns have the same name, on line 1"
}

test "a log's marks are ignored columns here" {
  expect describe("piece_sound,Break_Below,{header}maybe,x,A,0,5,tuff") == "A: 0-5 tuff"
}

test "names that differ only in case are different names" {
  text = header + "A,0,5,tuff\nA,5,9,Tuff\na,0,5,tuff\n"
  expect describe(text) == "A: 0-5 tuff, 5-9 Tuff; a: 0-5 tuff"
  expect parse(text).names.map(name => name.trimmed) == ["tuff", "Tuff"]
}

test "any kind of space is dropped around a name or a heading" {
  gap = each(" ", "\t", "\u{a0}", "\u{2009}", "\u{202f}", "\u{3000}")
  text = "hole,from_mm,to_mm,{gap}domain{gap}\nA,0,5,red tuff\n{gap},,,\n"
    + "{gap}A{gap},5,9,{gap}red tuff{gap}\n"
  expect describe(text) == "A: 0-5 red tuff, 5-9 red tuff"
  expect mistake_in("A,0,5,{gap}") == "domain: can't be blank, on line 2"
}

test "only the plain space may be inside a name" {
  (gap, code) = each(
    ("\t", "0009"),
    ("\u{a0}", "00A0"),
    ("\u{2009}", "2009"),
    ("\u{202f}", "202F"),
    ("\u{3000}", "3000"),
  )

  expect mistake_in("A,0,5,red{gap}tuff") == "domain: has the hidden character U+{code}, on line 2"
  expect mistake_in("DH{gap}1,0,5,tuff") == "hole: has the hidden character U+{code}, on line 2"
}

fn name_mistake(cell: Str) -> Text { mistake_in("A,0,5,{cell}").trim_suffix(", on line 2") }

test name_mistake {
  "\"red\ntuff\""              => "domain: has the hidden character U+000A"
  "\"red\r\ntuff\""            => "domain: has the hidden character U+000D"
  "tuff\u{0}"                  => "domain: has the hidden character U+0000"
  "\u{200b}"                   => "domain: has the hidden character U+200B"
  "tuff\u{e0001}"              => "domain: has the hidden character U+E0001"
  "\u{a0}t\u{ad}u\u{1b}ff"     => "domain: has the hidden character U+00AD"
  "\u{a0}tuff\u{2009}\u{200b}" => "domain: has the hidden character U+2009"
}

test "a byte order mark is hidden anywhere but at the start of the file" {
  expect mistake_in("\u{feff}A,0,5,tuff") == "hole: has the hidden character U+FEFF, on line 2"
}

test "a hidden character in a depth is still just a bad number" {
  expect mistake_in("A,0,5\u{200b},tuff") == "to_mm: must be a whole number, on line 2"
}

test "a hidden character is reported by its column, and the line on which its row starts" {
  text = "note,\u{a0}domain ,hole,from_mm,to_mm\n\"a\nb\",x,A,0,5\n\n\"c\nd\",x\u{ad},A,5,9\n"
  expect describe(text) == "domain: has the hidden character U+00AD, on line 5"
}

test "letters that look alike, and two encodings of an accent, make different names" {
  text = header + "A,0,1,gr\u{e8}s\nA,1,2,gre\u{300}s\nA,2,3,gr\u{450}s\n"
  expect parse(text).names.size == 3
}

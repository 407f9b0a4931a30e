import ./domains { describe, header, mistake_in, parse }

// Default_Ignorable_Code_Point, from Unicode's DerivedCoreProperties.txt.
fn is_ignorable(code: Int) -> Bool {
  code is 0xad | 0x34f | 0x61c | 0x115f | 0x1160 | 0x17b4 | 0x17b5 | 0x180b..=0x180f
    or code is 0x200b..=0x200f | 0x202a..=0x202e | 0x2060..=0x206f | 0x3164
    or code is 0xfe00..=0xfe0f | 0xfeff | 0xffa0 | 0xfff0..=0xfff8
    or code is 0x1bca0..=0x1bca3 | 0x1d173..=0x1d17a | 0xe0000..=0xe0fff
}

test "every character inside a name is judged as Unicode's own lists say" {
  for code in 0..=0x10ffff {
    c = Char.of(u32(code)) else continue
    is_odd =
      unicode.category(c) is :control | :space_separator | :line_separator | :paragraph_separator
    expect (Name.read("a{c}b") is none) == ((is_odd and c != ' ') or is_ignorable(code))
  }
}

// The rest read names from a domains file, since that has both kinds.

test "names that differ only in case are different names" {
  text = header + "A,0,5,tuff\nA,5,9,Tuff\na,0,5,tuff\n"
  expect describe(text) == "A: 0-5 tuff, 5-9 Tuff; a: 0-5 tuff"
  expect parse(text).names.map(name => name.trimmed) == ["tuff", "Tuff"]
}

test "any kind of space is dropped around a name or a heading" {
  gap = each(" ", "\t", "\u{a0}", "\u{2009}", "\u{202f}", "\u{3000}")
  text = "hole,from_mm,to_mm,{gap}domain{gap}\nA,0,5,red tuff\n{gap},,,\n"
    + "{gap}A{gap},5,9,{gap}red tuff{gap}\n"
  expect describe(text) == "A: 0-5 red tuff, 5-9 red tuff"
  expect mistake_in("A,0,5,{gap}") == "domain: can't be blank, on line 2"
}

test "only the plain space may be inside a name" {
  (gap, code) = each(
    ("\t", "0009"),
    ("\u{a0}", "00A0"),
    ("\u{2009}", "2009"),
    ("\u{202f}", "202F"),
    ("\u{3000}", "3000"),
  )

  expect mistake_in("A,0,5,red{gap}tuff") == "domain: has the hidden character U+{code}, on line 2"
  expect mistake_in("DH{gap}1,0,5,tuff") == "hole: has the hidden character U+{code}, on line 2"
}

fn name_mistake(cell: Str) -> Text { mistake_in("A,0,5,{cell}").trim_suffix(", on line 2") }

test name_mistake {
  "\"red\ntuff\""              => "domain: has the hidden character U+000A"
  "\"red\r\ntuff\""            => "domain: has the hidden character U+000D"
  "tuff\u{0}"                  => "domain: has the hidden character U+0000"
  "\u{200b}"                   => "domain: has the hidden character U+200B"
  "tuff\u{e0001}"              => "domain: has the hidden character U+E0001"
  "\u{a0}t\u{ad}u\u{1b}ff"     => "domain: has the hidden character U+00AD"
  "\u{a0}tuff\u{2009}\u{200b}" => "domain: has the hidden character U+2009"
}

test "a byte order mark is hidden anywhere but at the start of the file" {
  expect mistake_in("\u{feff}A,0,5,tuff") == "hole: has the hidden character U+FEFF, on line 2"
}

test "a hidden character is reported by its column, and the line on which its row starts" {
  text = "note,\u{a0}domain ,hole,from_mm,to_mm\n\"a\nb\",x,A,0,5\n\n\"c\nd\",x\u{ad},A,5,9\n"
  expect describe(text) == "domain: has the hidden character U+00AD, on line 5"
}

test "letters that look alike, and two encodings of an accent, make different names" {
  text = header + "A,0,1,gr\u{e8}s\nA,1,2,gre\u{300}s\nA,2,3,gr\u{450}s\n"
  expect parse(text).names.size == 3
}

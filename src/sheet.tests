// Default_Ignorable_Code_Point, from Unicode's DerivedCoreProperties.txt.
fn is_ignorable(code: Int) -> Bool {
  code is 0xad | 0x34f | 0x61c | 0x115f | 0x1160 | 0x17b4 | 0x17b5 | 0x180b..=0x180f
    or code is 0x200b..=0x200f | 0x202a..=0x202e | 0x2060..=0x206f | 0x3164
    or code is 0xfe00..=0xfe0f | 0xfeff | 0xffa0 | 0xfff0..=0xfff8
    or code is 0x1bca0..=0x1bca3 | 0x1d173..=0x1d17a | 0xe0000..=0xe0fff
}

test "every character inside a name is judged as Unicode's own lists say" {
  for code in 0..=0x10ffff {
    c = Char.of(u32(code)) else continue
    is_odd =
      unicode.category(c) is :control | :space_separator | :line_separator | :paragraph_separator
    expect (Name.read("a{c}b") is none) == ((is_odd and c != ' ') or is_ignorable(code))
  }
}

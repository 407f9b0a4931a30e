// What the name of a hole or a domain may be.
import unicode

// A name is kept without the spaces around it, which may be any of Unicode's.
pub type Name { pub readonly trimmed: Text }
  claim any c in @trimmed.chars { not c.is_space() }  // It's never blank.
  claim every c in @trimmed.chars { not is_ruled_out(c) }

Name is Ordered

pub Name is Shown {
  fn text(self) -> Text { @trimmed }
}

pub Name is FromText {
  fn read(text: Str) -> Name? {
    // Nothing else is refused, and nothing else is changed.
    claim (result is none)
      == (unicode.trim(text).is_empty() or any c in unicode.trim(text).chars { is_ruled_out(c) })
    claim if result is some(name) { name.trimmed == unicode.trim(text) }

    trimmed = unicode.trim(text)
    if trimmed.is_empty() or first_hidden(trimmed) is not none { none } else { Name { trimmed } }
  }
}

// Takes a text that `Name.read` refuses, and returns words to go after its column's heading.
pub fn why_not_a_name(text: Str) -> Text {
  hidden = first_hidden(unicode.trim(text)) else return "can't be blank"
  "has the hidden character U+{Int(hidden).hex(4).upper_ascii()}"
}

// Such a character can make two names look alike, or garble a terminal.
fn is_hidden(c: Char) -> Bool {
  claim result == is_ruled_out(c)

  is_control = c < ' ' or '\u{7f}' <= c <= '\u{9f}'
  is_control or (c.is_space() and c != ' ') or unicode.is_default_ignorable(c)
}

fn first_hidden(text: Str) -> Char? {
  claim (result is none) == every c in text.chars { not is_ruled_out(c) }

  for c in text.chars {
    invariant (every each in text.chars { not is_ruled_out(each) })
      == every each in _rest.chars { not is_ruled_out(each) }

    if is_hidden(c) { return c }
  }

  none
}

// The claims' terms follow.

// Unicode's control characters, its other spaces but the plain one, and what it calls ignorable.
spec fn is_ruled_out(c: Char) -> Bool {
  Int(c) is 0..=0x1f | 0x7f..=0x9f
    or Int(c) is 0xa0 | 0x1680 | 0x2000..=0x200a | 0x2028 | 0x2029 | 0x202f | 0x205f | 0x3000
    or unicode.is_default_ignorable(c)
}

// What the two kinds of input file have in common. Both are CSV with a header.
import csv
import unicode
import ./span { Span, are_apart, are_in_order }
import ./totals { Millimetres }

// Something that's wrong with the input, in words for whoever has to mend it.
pub data Mistake { message: Text }

// The name of a hole or a domain, without the spaces around it, which may be any of Unicode's.
pub type Name { pub readonly trimmed: Text }
  claim any c in @trimmed.chars { not c.is_space() }  // It's never blank.
  claim every c in @trimmed.chars { not is_ruled_out(c) }

Name is Ordered

pub Name is Shown {
  fn text(self) -> Text { @trimmed }
}

pub Name is FromText {
  misfit = bad_name

  fn read(text: Str) -> Name? {
    // Nothing else is refused, and nothing else is changed.
    claim (result is none)
      == (unicode.trim(text).is_empty() or any c in unicode.trim(text).chars { is_ruled_out(c) })
    claim if result is some(name) { name.trimmed == unicode.trim(text) }

    trimmed = unicode.trim(text)
    if trimmed.is_empty() or first_hidden(trimmed) is not none { none } else { Name { trimmed } }
  }
}

// What the decoder says of any cell that isn't a Name. `explain` corrects it if that's not why.
const bad_name = "can't be blank"

// Such a character can make two names look alike, or garble a terminal.
fn is_hidden(c: Char) -> Bool {
  claim result == is_ruled_out(c)

  is_control = c < ' ' or '\u{7f}' <= c <= '\u{9f}'
  is_control or (c.is_space() and c != ' ') or unicode.is_default_ignorable(c)
}

fn first_hidden(text: Str) -> Char? {
  claim (result is none) == every c in text.chars { not is_ruled_out(c) }

  for c in text.chars {
    invariant (every each in text.chars { not is_ruled_out(each) })
      == every each in _rest.chars { not is_ruled_out(each) }

    if is_hidden(c) { return c }
  }

  none
}

// Says why the reader's row couldn't be decoded.
fn explain(error: csv.RecordError, reader: csv.Reader) -> Text {
  if "{error.message}" == bad_name
      and reader.get(error.column) is some(cell)
      and first_hidden(unicode.trim(cell)) is some(hidden) {
    code = Int(hidden).hex(4).upper_ascii()
    return "{error.column}: has the hidden character U+{code}, on line {error.line}"
  }

  "{error}"
}

// Says why the row that starts on this line isn't CSV. The error's own line is where reading
// stopped, which may be in a good row far below a quote that wasn't closed.
fn malformed(error: csv.ParseError, row_line: Int) -> Mistake {
  if error.line == row_line { return Mistake { message: "{error}" } }
  Mistake { message: "in the row that starts on line {row_line}, {error}" }
}

// Returns the line on which the header starts, even if it's malformed. Blank lines may be above it.
fn header_line(text: Str) -> Int {
  var reader = csv.reader(text, ',')
  _ = reader.next() catch _ { false }
  reader.line
}

// Calls `handle` with each row that isn't blank. A mistake that it finds is given the row's line.
// The file may leave out the `optional` columns. `handle` gets those cells from the reader, since
// decoding a Row that lacks a column is slow.
pub fn each_row<Row: csv.Csv + Owned>(
  text: Str,
  optional: [Str],
  handle: fn(Row, csv.Reader) fails Mistake,
) {
  var reader = csv.named_reader(text, ',') catch e { fail malformed(e, header_line(text)) }
  reader.rename_columns(name => unicode.trim(name)) catch e { fail Mistake { message: "{e}" } }

  // Decoding would only miss a column once there's a row, so an empty file would pass.
  for column in csv.column_names<Row>() {
    if not reader.names.has(column) { fail Mistake { message: "there's no column {column}" } }
  }

  // An optional column that's misspelled isn't missed, so its cells would be ignored unnoticed.
  for column in optional {
    if reader.names.any(name => name != column and name.equals_no_case_ascii(column)) {
      fail Mistake { message: "the heading {column} must have no capitals" }
    }
  }

  while reader.next() catch e { fail malformed(e, reader.line) } {
    if reader.row.all(cell => unicode.trim(cell).is_empty()) { continue }
    row = reader.decode<Row>(csv.RecordOptions { trim_cells: true }) catch e {
      fail Mistake { message: explain(e, reader) }
    }

    handle(row, reader) catch e {
      fail Mistake { message: "{e.message}, on line {reader.line}" }
    }
  }
}

// `what` names the span in a message, as in "run".
pub fn span_of(what: Str, from: Millimetres, to: Millimetres) -> Span {
  if from >= to {
    fail Mistake { message: "{what} {from}-{to} doesn't end below its start" }
  }

  Span { from, to }
}

// Sorts one hole's items from the top down, and refuses two that overlap. `what` is their plural.
pub fn put_in_order<T>(hole: Name, what: Str, edit items: [T], span: fn(T) -> Span) {
  claim is_permutation(items, old items)
  claim succeeds == are_apart((old items).map(span))
  claim if succeeds { are_in_order(items.map(span)) }

  items.sort_by(item => (span(item).from, span(item).to))
  for at in 1..items.size {
    upper = span(items[at - 1])
    lower = span(items[at])
    if lower.from < upper.to {
      fail Mistake { message: "hole {hole}: {what} {upper} and {lower} overlap" }
    }
  }
}

// The claims' terms follow.

// Unicode's control characters, its other spaces but the plain one, and what it calls ignorable.
spec fn is_ruled_out(c: Char) -> Bool {
  Int(c) is 0..=0x1f | 0x7f..=0x9f
    or Int(c) is 0xa0 | 0x1680 | 0x2000..=0x200a | 0x2028 | 0x2029 | 0x202f | 0x205f | 0x3000
    or unicode.is_default_ignorable(c)
}

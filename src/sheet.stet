// What the two kinds of input file have in common. Both are CSV with a header.
import csv
import unicode
import ./span { Span, are_apart, are_in_order }
import ./totals { Millimetres }

// Something that's wrong with the input, in words for whoever has to mend it.
pub data Mistake { message: Text }

// The name of a hole or a domain, without the spaces around it, which may be any of Unicode's.
pub type Name { pub readonly trimmed: Text }
  claim any c in @trimmed.chars { not c.is_space() }  // It's never blank.

Name is Ordered

pub Name is Shown {
  fn text(self) -> Text { @trimmed }
}

pub Name is FromText {
  misfit = "can't be blank"

  fn read(text: Str) -> Name? {
    trimmed = unicode.trim(text)
    if trimmed.is_empty() { none } else { Name { trimmed } }
  }
}

// Calls `handle` with each row that isn't blank. A mistake that it finds is given the row's line.
pub fn each_row<Row: csv.Csv + Owned>(text: Str, handle: fn(Row) fails Mistake) {
  var reader = csv.named_reader(text, ',') catch e { fail Mistake { message: "{e}" } }
  reader.rename_columns(name => unicode.trim(name)) catch e { fail Mistake { message: "{e}" } }

  // Decoding would only miss a column once there's a row, so an empty file would pass.
  for column in csv.column_names<Row>() {
    if not reader.names.has(column) { fail Mistake { message: "there's no column {column}" } }
  }

  while reader.next() catch e { fail Mistake { message: "{e}" } } {
    if reader.row.all(cell => unicode.trim(cell).is_empty()) { continue }
    row = reader.decode<Row>(csv.RecordOptions { trim_cells: true }) catch e {
      fail Mistake { message: "{e}" }
    }

    handle(row) catch e {
      fail Mistake { message: "{e.message}, on line {reader.line}" }
    }
  }
}

// `what` names the span in a message, as in "run".
pub fn span_of(what: Str, from: Millimetres, to: Millimetres) -> Span {
  if from >= to {
    fail Mistake { message: "{what} {from}-{to} doesn't end below its start" }
  }

  Span { from, to }
}

// Sorts one hole's items from the top down, and refuses two that overlap. `what` is their plural.
pub fn put_in_order<T>(hole: Name, what: Str, edit items: [T], span: fn(T) -> Span) {
  claim is_permutation(items, old items)
  claim succeeds == are_apart((old items).map(span))
  claim if succeeds { are_in_order(items.map(span)) }

  items.sort_by(item => (span(item).from, span(item).to))
  for at in 1..items.size {
    upper = span(items[at - 1])
    lower = span(items[at])
    if lower.from < upper.to {
      fail Mistake { message: "hole {hole}: {what} {upper} and {lower} overlap" }
    }
  }
}

// Reads the CSV of either kind of input file, which has a header and then rows.
import csv
import unicode
import ./mistake { Mistake }
import ./names { why_not_a_name }

// Calls `handle` with each row that isn't blank. A mistake that it finds is given the row's line.
// `name_columns` are those that Row reads as a Name. The file may leave out the `optional` columns.
// `handle` gets those cells from the reader, since decoding a Row that lacks a column is slow.
pub fn each_row<Row: csv.Csv + Owned>(
  text: Str,
  name_columns: [Str],
  optional: [Str],
  handle: fn(Row, csv.Reader) fails Mistake,
) {
  var reader = csv.named_reader(text, ',') catch e { fail malformed(e, header_line(text)) }
  reader.rename_columns(name => unicode.trim(name)) catch e { fail Mistake { message: "{e}" } }

  // Decoding would only miss a column once there's a row, so an empty file would pass.
  for column in csv.column_names<Row>() {
    if not reader.names.has(column) { fail Mistake { message: "there's no column {column}" } }
  }

  // An optional column that's misspelled isn't missed, so its cells would be ignored unnoticed.
  for column in optional {
    if reader.names.any(name => name != column and name.equals_no_case_ascii(column)) {
      fail Mistake { message: "the heading {column} must have no capitals" }
    }
  }

  while reader.next() catch e { fail malformed(e, reader.line) } {
    if reader.row.all(cell => unicode.trim(cell).is_empty()) { continue }
    row = reader.decode<Row>(csv.RecordOptions { trim_cells: true }) catch e {
      fail undecoded(e, reader, name_columns)
    }

    handle(row, reader) catch e {
      fail Mistake { message: "{e.message}, on line {reader.line}" }
    }
  }
}

// Says why the reader's row couldn't be decoded. The decoder can't say what's wrong with a name.
fn undecoded(error: csv.RecordError, reader: csv.Reader, name_columns: [Str]) -> Mistake {
  if name_columns.has(error.column) and reader.get(error.column) is some(cell) {
    return Mistake { message: "{error.column}: {why_not_a_name(cell)}, on line {error.line}" }
  }

  Mistake { message: "{error}" }
}

// Says why the row that starts on this line isn't CSV. The error's own line is where reading
// stopped, which may be in a good row far below a quote that wasn't closed.
fn malformed(error: csv.ParseError, row_line: Int) -> Mistake {
  if error.line == row_line { return Mistake { message: "{error}" } }
  Mistake { message: "in the row that starts on line {row_line}, {error}" }
}

// Returns the line on which the header starts, even if it's malformed. Blank lines may be above it.
fn header_line(text: Str) -> Int {
  var reader = csv.reader(text, ',')
  _ = reader.next() catch _ { false }
  reader.line
}

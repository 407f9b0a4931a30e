import ./domains
import ./logs

table FileKind | header: Str                 | row: Str {
  domains_file | "hole,from_mm,to_mm,domain" | "A,0,5,tuff"
  log          | "hole,run_from_mm,run_to_mm,piece_from_mm,piece_to_mm" | "A,0,5,,"
}

// A cell that's written properly.
table Remark      | cell: Str {
  plain           | "clay"
  quoted          | "\"broken, wet\""
  doubled_quote   | "\"2\"\" thick\""
  two_lines       | "\"clay\nseam\""
  with_blank_line | "\"clay\r\n\r\nseam\""
  with_cr         | "\"clay\rseam\""
}

// A cell whose quotes or line endings are wrong.
table BadCell                   | cell: Str {
  unclosed                      | "\"clay"
  unopened                      | "clay\""
  text_after_quote              | "\"clay\" seam"
  text_after_quote_on_next_line | "\"clay\nseam\" wet"
  lone_cr                       | "clay\rseam"
}

type BlankLines = Int where 0 <= it <= 2

// A row ends with two remarks. In the header they're headings, of columns that are ignored.
data Written { blank_lines_above: BlankLines, first: Remark, second: Remark, ends_in_cr_lf: Bool }
type WrittenRows = List<Written> where 1 <= it.size <= 6

test "a bad quote or line ending is reported by the line on which its row starts" (
  kind: FileKind,
  has_byte_order_mark: Bool,
  rows: WrittenRows,
  bad: BadCell,
  position: u8,
) {
  var text = if has_byte_order_mark { "\u{feff}" } else { "" }, start = 0
  for at, row in rows {
    ending = if row.ends_in_cr_lf { "\r\n" } else { "\n" }
    text.add(ending.repeat(row.blank_lines_above))
    has_bad_cell = at == position % rows.size
    if has_bad_cell { start = text.count("\n") + 1 }

    // Two headings can't be the same.
    second = if has_bad_cell { bad.cell } else if at == 0 { "remarks" } else { row.second.cell }
    text.add("{if at == 0 { kind.header } else { kind.row }},{row.first.cell},{second}{ending}")
  }

  message = {
    match kind {
      :domains_file => _ = domains.parse(text)
      :log => _ = logs.parse(text)
    }

    "it's accepted"
  } catch e {
    e.message
  }

  // It may go on to give a later line too.
  (_, after) = message.cut_text("on line ")
  expect after?.split_in(ascii_set(", ")).first() == "{start}"
}

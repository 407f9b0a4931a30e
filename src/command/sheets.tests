// The CSV that's read and printed, and the names in it.
import server/scenarios
import ./harness { File, domains, file, graded, log, log_header, refused, rqd }

with scenarios

test "columns and rows may come in any order, as a spreadsheet writes them" {
  intervals = "domain,to_mm,from_mm,hole\r\n"
    + "granite,3000,1450,A\r\nfault,1450,1400,A\r\n,,,\r\ngranite,1400.0,0,A\r\n"
  pieces = "piece_to_mm,piece_from_mm,hole,run_from_mm,run_to_mm,remarks\r\n"
    + "1700,1500,A,1000,2000,\r\n,,A,2500,3000,\r\n"
    + "1300.00,1000,A,1000,2000,wet\r\n,,A,2500,3000,\r\n"
  expect rqd("domains pieces", [file("domains", intervals), file("pieces", pieces)])
    == graded("fault,0.0,0,50,1\ngranite,34.5,500,1450,2\n")
}

// Quotes.

// The log's first row has this remark, and its last has one that's properly quoted.
fn project_with_remark(remark: Str) -> List<File> {
  pieces = log_header.trim()
    + ",remarks\nA,0,1000,0,500,{remark}\nA,1000,2000,1000,1500,\n"
    + "A,2000,3000,2000,2500,\"broken, wet\"\n"
  [domains("A,0,3000,granite\n"), file("log", pieces)]
}

test "a quote that isn't closed is blamed on its own row" {
  expect rqd("domains log", project_with_remark("\"clay seam")) == refused(
    1,
    "log: in the row that starts on line 2, there's text after a cell's closing quote, on line 4 "
      + "(a quote inside a quoted cell has to be doubled)",
  )
}

test "a properly quoted cell may span lines" {
  expect rqd("domains log", project_with_remark("\"clay seam,\n2\"\" thick\""))
    == graded("granite,50.0,1500,3000,3\n")
}

// Names.

const half_sound = log("A,0,1000,0,500\n")

test "a no-break space after a name doesn't make a second domain" {
  intervals = domains("A,0,500,granite\nA,500,1000,granite\u{a0}\n")
  expect rqd("domains pieces", [intervals, half_sound]) == graded("granite,50.0,500,1000,1\n")
}

test "a name with a hidden character is refused, in either kind of file" {
  at_the_end = [domains("A,0,500,granite\nA,500,1000,granite\u{200b}\n"), half_sound]
  expect rqd("domains pieces", at_the_end)
    == refused(1, "domains: domain: has the hidden character U+200B, on line 3")
  two_inside = [domains("A,0,1000,gra\u{1b}[2Jni\u{ad}te\n"), half_sound]
  expect rqd("domains pieces", two_inside)
    == refused(1, "domains: domain: has the hidden character U+001B, on line 2")
  in_a_log = [domains("DH 1,0,1000,granite\n"), log("DH\u{a0}1,0,1000,0,500\n")]
  expect rqd("domains pieces", in_a_log)
    == refused(1, "pieces: hole: has the hidden character U+00A0, on line 2")
}

test "hidden characters may start a file, or be in an ignored column" {
  intervals = "DH 1,0,500,\u{a0}fault zone\t,\"gouge,\nwet\u{200b}\"\nDH 1,500,1000,fault zone,\n"
    + "DH 1,1000,1400,Fault zone,\nDH 1,1400,2000,gr\u{e8}s,\n"
  pieces = "DH 1\u{a0},0,2000,0,500\nDH 1,0,2000,1000,1100\nDH 1,0,2000,1400,1850\n"
  files = [
    file("domains", "\u{feff}hole,from_mm,to_mm,domain,remark\n" + intervals),
    file("pieces", "\u{feff}" + log_header + pieces),
  ]

  expect rqd("domains pieces", files)
    == graded("Fault zone,25.0,100,400,1\nfault zone,50.0,500,1000,1\ngr\u{e8}s,75.0,450,600,1\n")
}

test "a domain with no core has no grade, and its name is safe in a spreadsheet" {
  expect rqd("domains pieces", [domains("A,0,9,\"tuff, red\"\nA,9,20,=1+1\n"), log("")])
    == graded(`"'=1+1","","0","0","0"` + "\n\"tuff, red\",,0,0,0\n", notes: [
      "no log for 1 of 1 holes: A",
    ])
}

test "a name that's made safe for a spreadsheet keeps its grade" {
  intervals = domains("A,0,400,\"tuff, red\"\nA,400,1000,=1+1\n")
  expect rqd("domains pieces", [intervals, log("A,0,1000,0,300\nA,0,1000,400,550\n")])
    == graded(`"'=1+1","25.0","150","600","1"` + "\n\"tuff, red\",75.0,300,400,1\n")
}

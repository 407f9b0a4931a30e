// These tests run the real main on a simulated machine.
import server/scenarios { CommandResult, main_host, run_command, start_command, write_file }

const example_domains: [u8] = embed "../example/domains.csv"
const example_pieces: [u8] = embed "../example/pieces.csv"
const example_marked: [u8] = embed "../example/marked.csv"
const domains_header = "hole,from_mm,to_mm,domain\n"
const log_header = "hole,run_from_mm,run_to_mm,piece_from_mm,piece_to_mm\n"

const marked_header =
  "hole,run_from_mm,run_to_mm,piece_from_mm,piece_to_mm,piece_sound,break_below\n"

const grades_header = "domain,rqd_percent,sound_mm,total_mm,runs\n"
const unmarked_header = "domain,rqd_percent,sound_mm,total_mm,runs,unmarked_percent\n"

fn with_example(scene: fn()) {
  files = [("domains", example_domains), ("pieces", example_pieces)]
  scenarios.run(main, autostart: false, files: files, scene)
}

fn refusal(exit_code: u8, message: Str) -> CommandResult {
  CommandResult { exit_code, stderr: "rqd: {message}\n" }
}

test "the README's example, with any number of workers" with scenarios {
  with_example(() => {
    expect run_command("{each("", "-w 1 ", "--workers 3 ", "-w 1000 ")}domains pieces")
      == CommandResult {
        stdout: grades_header + "fault,12.5,200,1600,3\ngranite,86.9,2520,2900,3\n",
      }
  })
}

test "the README's marked log" with scenarios {
  with_example(() => {
    write_file("marked", example_marked)
    expect run_command("--unmarked domains marked") == CommandResult {
      stdout: unmarked_header + "fault,0.0,0,1600,3,12.5\ngranite,89.7,2600,2900,3,86.9\n",
    }
  })
}

test "the README's range of depths" with scenarios {
  with_example(() => {
    expect run_command("--from 750 --to 2500 domains pieces") == CommandResult {
      stdout: grades_header + "fault,40.0,200,500,1\ngranite,81.0,1620,2000,3\n",
    }
  })
}

test "a log that's left off the command line is pointed out" with scenarios {
  with_example(() => {
    write_file("domains", domains_header + "A,0,1000,granite\nB,0,1000,granite\n")
    write_file("a", log_header + "A,0,1000,0,1000\n")
    write_file("b", log_header + "B,0,1000,,\n")
    expect run_command("domains a b")
      == CommandResult { stdout: grades_header + "granite,50.0,1000,2000,2\n" }
    expect run_command("domains a") == CommandResult {
      stdout: grades_header + "granite,100.0,1000,1000,1\n",
      stderr: "rqd: no log for 1 of 2 holes: B\n",
    }
  })
}

test "holes with no log are named once each, in order of name" with scenarios {
  with_example(() => {
    intervals = "DH2,0,500,granite\nDH2,500,900,dyke\nDH1,0,1500,granite\nDH3,0,500,fault\n"
    write_file("domains", domains_header + intervals + "DH10,0,700,granite\n")
    write_file("one", log_header + "DH1,0,1500,0,600\nDH1,0,1500,600,699\n")
    write_file("two", log_header + "DH3,0,500,,\n")
    expect run_command("--workers {each(1, 3)} domains one two") == CommandResult {
      stdout: grades_header + "dyke,,0,0,0\nfault,0.0,0,500,1\ngranite,40.0,600,1500,1\n",
      stderr: "rqd: no log for 2 of 4 holes: DH10, DH2\n",
    }
  })
}

test "a log with no rows is no hole's log" with scenarios {
  with_example(() => {
    write_file("domains", domains_header + "B,0,1000,granite\nA,0,1000,granite\n")
    write_file("pieces", log_header)
    expect run_command("domains pieces") == CommandResult {
      stdout: grades_header + "granite,,0,0,0\n",
      stderr: "rqd: no log for 2 of 2 holes: A, B\n",
    }
  })
}

test "holes with no log come after the other notes, and are named as they are" with scenarios {
  with_example(() => {
    others = "\u{e9},0,9,x\n\"a, \"\"b\"\"\",0,9,x\nZ\\1,0,9,x\n=1,0,9,x\n"
    write_file("domains", domains_header + others + "A,0,900,x\nA,900,1000,y\n")
    write_file("pieces", log_header + "A,0,1000,0,1000\n")
    expect run_command("domains pieces") == CommandResult {
      stdout: grades_header + "x,100.0,900,900,1\ny,0.0,0,100,1\n",
      stderr: "rqd: x: left out 100 mm of sound pieces, so that its grade isn't over 100%\n"
        + "rqd: no log for 4 of 5 holes: =1, Z\\1, a, \"b\", \u{e9}\n",
    }
  })
}

test "a partly logged hole isn't pointed out, nor any hole of a refused project" with scenarios {
  with_example(() => {
    write_file("domains", domains_header + "A,0,1000,granite\nA,1000,2000,dyke\n")
    write_file("pieces", log_header + "A,0,500,0,500\n")
    expect run_command("domains pieces")
      == CommandResult { stdout: grades_header + "dyke,,0,0,0\ngranite,100.0,500,500,1\n" }
    write_file("pieces", log_header + "B,0,500,0,500\n")
    expect run_command("domains pieces") == refusal(1, "hole B has no domain intervals")
  })
}

test "a no-break space after a name doesn't make a second domain" with scenarios {
  with_example(() => {
    write_file("domains", domains_header + "A,0,500,granite\nA,500,1000,granite\u{a0}\n")
    write_file("pieces", log_header + "A,0,1000,0,500\n")
    expect run_command("domains pieces")
      == CommandResult { stdout: grades_header + "granite,50.0,500,1000,1\n" }
  })
}

test "a name with a hidden character is refused, in either kind of file" with scenarios {
  with_example(() => {
    write_file("pieces", log_header + "A,0,1000,0,500\n")
    write_file("domains", domains_header + "A,0,500,granite\nA,500,1000,granite\u{200b}\n")
    expect run_command("domains pieces")
      == refusal(1, "domains: domain: has the hidden character U+200B, on line 3")
    write_file("domains", domains_header + "A,0,1000,gra\u{1b}[2Jni\u{ad}te\n")
    expect run_command("domains pieces")
      == refusal(1, "domains: domain: has the hidden character U+001B, on line 2")
    write_file("domains", domains_header + "DH 1,0,1000,granite\n")
    write_file("pieces", log_header + "DH\u{a0}1,0,1000,0,500\n")
    expect run_command("domains pieces")
      == refusal(1, "pieces: hole: has the hidden character U+00A0, on line 2")
  })
}

test "hidden characters may start a file, or be in an ignored column" with scenarios {
  with_example(() => {
    intervals = "DH 1,0,500,\u{a0}fault zone\t,\"gouge,\nwet\u{200b}\"\nDH 1,500,1000,fault zone,\n"
      + "DH 1,1000,1400,Fault zone,\nDH 1,1400,2000,gr\u{e8}s,\n"
    pieces = "DH 1\u{a0},0,2000,0,500\nDH 1,0,2000,1000,1100\nDH 1,0,2000,1400,1850\n"
    write_file("domains", "\u{feff}hole,from_mm,to_mm,domain,remark\n" + intervals)
    write_file("pieces", "\u{feff}" + log_header + pieces)
    expect run_command("domains pieces") == CommandResult {
      stdout: grades_header
        + "Fault zone,25.0,100,400,1\nfault zone,50.0,500,1000,1\ngr\u{e8}s,75.0,450,600,1\n",
    }
  })
}

test "a domain with no core has no grade, and its name is safe in a spreadsheet" with scenarios {
  with_example(() => {
    write_file("domains", domains_header + "A,0,9,\"tuff, red\"\nA,9,20,=1+1\n")
    write_file("pieces", log_header)
    expect run_command("domains pieces") == CommandResult {
      stdout: grades_header + `"'=1+1","","0","0","0"` + "\n\"tuff, red\",,0,0,0\n",
      stderr: "rqd: no log for 1 of 1 holes: A\n",
    }
  })
}

test "a mistake in the input exits with 1, and prints no grades" with scenarios {
  with_example(() => {
    expect run_command("pieces domains") == refusal(1, "pieces: there's no column from_mm")
    expect run_command("domains pieces pieces")
      == refusal(1, "hole DH1: pieces 0-700 and 0-700 overlap")
    write_file("more", log_header + "DH2,1500,1.6,,\n")
    expect run_command("domains pieces more")
      == refusal(1, "more: run_to_mm: must be a whole number, on line 2")
    write_file("more", log_header + "DH2,1500,1600,,\n")
    expect run_command("domains pieces more")
      == refusal(1, "hole DH2: 1500-1600 of run 1500-1600 is in no domain")
  })
}

// The first row has this remark, and the last has one that's properly quoted.
fn log_with_remark(remark: Str) -> Text {
  log_header.trim()
    + ",remarks\nA,0,1000,0,500,{remark}\nA,1000,2000,1000,1500,\n"
    + "A,2000,3000,2000,2500,\"broken, wet\"\n"
}

test "a quote that isn't closed is blamed on its own row" with scenarios {
  with_example(() => {
    write_file("domains", domains_header + "A,0,3000,granite\n")
    write_file("log", log_with_remark("\"clay seam"))
    expect run_command("domains log") == refusal(
      1,
      "log: in the row that starts on line 2, there's text after a cell's closing quote, on line 4 "
        + "(a quote inside a quoted cell has to be doubled)",
    )
  })
}

test "a properly quoted cell may span lines" with scenarios {
  with_example(() => {
    write_file("domains", domains_header + "A,0,3000,granite\n")
    write_file("log", log_with_remark("\"clay seam,\n2\"\" thick\""))
    expect run_command("domains log")
      == CommandResult { stdout: grades_header + "granite,50.0,1500,3000,3\n" }
  })
}

test "a missing file exits with 2" with scenarios {
  with_example(() => {
    expect run_command("domains pieces x") == refusal(2, "\"x\": no such file or folder")
  })
}

test "a log that isn't UTF-8 exits with 2, and prints no grades" with scenarios {
  with_example(() => {
    write_file("more", concat([log_header, [0xe9], ",0,10,,\n"]))
    expect run_command("domains pieces more") == refusal(2, "\"more\": it isn't UTF-8 text")
  })
}

test "a file that can't be read exits with 2, and is never taken for an empty one" with scenarios {
  with_example(() => {
    write_file("more", log_header)
    file = each("domains", "pieces", "more")
    main_host().edit_disk(disk => { disk.denied = [file] })
    expect run_command("domains pieces more") == refusal(2, "\"{file}\": access is denied")
  })
}

test "a reader that goes away ends the tool with 141" with scenarios {
  with_example(() => {
    process = start_command("domains pieces")
    process.close_output()
    expect process.wait_for_exit(1m) == 141
  })
}

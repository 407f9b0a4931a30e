// These tests run the real main on a simulated machine.
import server/scenarios { CommandResult, main_host, run_command, start_command, write_file }

const example_domains: [u8] = embed "../example/domains.csv"
const example_pieces: [u8] = embed "../example/pieces.csv"
const example_marked: [u8] = embed "../example/marked.csv"
const domains_header = "hole,from_mm,to_mm,domain\n"
const log_header = "hole,run_from_mm,run_to_mm,piece_from_mm,piece_to_mm\n"

const marked_header =
  "hole,run_from_mm,run_to_mm,piece_from_mm,piece_to_mm,piece_sound,break_below\n"

const grades_header = "domain,rqd_percent,sound_mm,total_mm,runs\n"
const unmarked_header = "domain,rqd_percent,sound_mm,total_mm,runs,unmarked_percent\n"

fn with_example(scene: fn()) {
  files = [("domains", example_domains), ("pieces", example_pieces)]
  scenarios.run(main, autostart: false, files: files, scene)
}

fn refusal(exit_code: u8, message: Str) -> CommandResult {
  CommandResult { exit_code, stderr: "rqd: {message}\n" }
}

test "the README's example, with any number of workers" with scenarios {
  with_example(() => {
    expect run_command("{each("", "-w 1 ", "--workers 3 ", "-w 1000 ")}domains pieces")
      == CommandResult {
        stdout: grades_header + "fault,12.5,200,1600,3\ngranite,86.9,2520,2900,3\n",
      }
  })
}

test "the README's marked log" with scenarios {
  with_example(() => {
    write_file("marked", example_marked)
    expect run_command("--unmarked domains marked") == CommandResult {
      stdout: unmarked_header + "fault,0.0,0,1600,3,12.5\ngranite,89.7,2600,2900,3,86.9\n",
    }
  })
}

test "the README's range of depths" with scenarios {
  with_example(() => {
    expect run_command("--from 750 --to 2500 domains pieces") == CommandResult {
      stdout: grades_header + "fault,40.0,200,500,1\ngranite,81.0,1620,2000,3\n",
    }
  })
}

test "a mistake in the input exits with 1, and prints no grades" with scenarios {
  with_example(() => {
    expect run_command("pieces domains") == refusal(1, "pieces: there's no column from_mm")
    expect run_command("domains pieces pieces")
      == refusal(1, "hole DH1: pieces 0-700 and 0-700 overlap")
    write_file("more", log_header + "DH2,1500,1.6,,\n")
    expect run_command("domains pieces more")
      == refusal(1, "more: run_to_mm: must be a whole number, on line 2")
    write_file("more", log_header + "DH2,1500,1600,,\n")
    expect run_command("domains pieces more")
      == refusal(1, "hole DH2: 1500-1600 of run 1500-1600 is in no domain")
  })
}

// The first row has this remark, and the last has one that's properly quoted.
fn log_with_remark(remark: Str) -> Text {
  log_header.trim()
    + ",remarks\nA,0,1000,0,500,{remark}\nA,1000,2000,1000,1500,\n"
    + "A,2000,3000,2000,2500,\"broken, wet\"\n"
}

test "a missing file exits with 2" with scenarios {
  with_example(() => {
    expect run_command("domains pieces x") == refusal(2, "\"x\": no such file or folder")
  })
}

test "a log that isn't UTF-8 exits with 2, and prints no grades" with scenarios {
  with_example(() => {
    write_file("more", concat([log_header, [0xe9], ",0,10,,\n"]))
    expect run_command("domains pieces more") == refusal(2, "\"more\": it isn't UTF-8 text")
  })
}

test "a file that can't be read exits with 2, and is never taken for an empty one" with scenarios {
  with_example(() => {
    write_file("more", log_header)
    file = each("domains", "pieces", "more")
    main_host().edit_disk(disk => { disk.denied = [file] })
    expect run_command("domains pieces more") == refusal(2, "\"{file}\": access is denied")
  })
}

test "a reader that goes away ends the tool with 141" with scenarios {
  with_example(() => {
    process = start_command("domains pieces")
    process.close_output()
    expect process.wait_for_exit(1m) == 141
  })
}

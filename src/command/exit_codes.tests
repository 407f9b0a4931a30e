// Each way that the command can end without grades. test/lost_output.py tries exit code 3.
import server/scenarios { main_host, run_command, start_command }
import ./harness { domains, example, file, log, log_header, on_machine, refused, rqd }

with scenarios

test "a mistake in the input exits with 1, and prints no grades" {
  expect rqd("pieces domains", example) == refused(1, "pieces: there's no column from_mm")
  expect rqd("domains pieces more", example + [log("DH2,1500,1.6,,\n", "more")])
    == refused(1, "more: run_to_mm: must be a whole number, on line 2")
  expect rqd("domains pieces more", example + [log("DH2,1500,1600,,\n", "more")])
    == refused(1, "hole DH2: 1500-1600 of run 1500-1600 is in no domain")
}

test "a log that's given twice exits with 1" {
  expect rqd("domains pieces pieces", example)
    == refused(1, "hole DH1: pieces 0-700 and 0-700 overlap")
  expect rqd("domains pieces pieces", [domains("A,0,1000,granite\n"), log("A,0,1000,0,500\n")])
    == refused(1, "hole A: pieces 0-500 and 0-500 overlap")
}

test "a missing file exits with 2" {
  expect rqd("domains pieces x", example) == refused(2, "\"x\": no such file or folder")
}

test "a log that isn't UTF-8 exits with 2, and prints no grades" {
  more = file("more", concat([log_header, [0xe9], ",0,10,,\n"]))
  expect rqd("domains pieces more", example + [more]) == refused(2, "\"more\": it isn't UTF-8 text")
}

test "a file that can't be read exits with 2, and is never taken for an empty one" {
  on_machine(example + [log("", "more")], () => {
    name = each("domains", "pieces", "more")
    main_host().edit_disk(disk => { disk.denied = [name] })
    expect run_command("domains pieces more") == refused(2, "\"{name}\": access is denied")
  })
}

test "a reader that goes away ends the tool with 141" {
  on_machine(example, () => {
    process = start_command("domains pieces")
    process.close_output()
    expect process.wait_for_exit(1m) == 141
  })
}

#!/usr/bin/env python3
# Checks the built program's exit code when its grades, its notes or its help can't be written.
import os
import rqd

rqd.write_csv("domains", rqd.DOMAINS_HEADER, ["A,0,900,granite", "A,900,1000,fault", "B,0,1000,granite"])
for name, row in [("a", "A,0,1000,0,500"), ("solid", "A,0,1000,0,1000"), ("b", "B,0,10,,")]:
    rqd.write_csv(name, rqd.LOG_HEADER, [row])

reader, unread_pipe = os.pipe()
os.close(reader)

# A full disk, a closed stream, and one that's only open for reading.
BROKEN = [">/dev/full", ">&-", "</dev/null"] if os.path.exists("/dev/full") else [">&-", "</dev/null"]

# These give a forgotten log, a domain that's over 100%, both, and no note.
for logs, note_count in [(["a"], 1), (["solid", "b"], 1), (["solid"], 2), (["a", "b"], 0)]:
    code, grades, notes = rqd.run("domains", *logs)
    assert (code, notes.count("\n")) == (0, note_count), (logs, code, notes)
    for streams in [{"redirect": f"2{broken}"} for broken in BROKEN] + [{"stderr": unread_pipe}]:
        code, stdout, _ = rqd.run("domains", *logs, **streams)
        assert (code, stdout) == (3 if note_count else 0, grades), (logs, streams, code, stdout)

for arguments in [["--help"], ["-h"], ["domains", "a", "b"]]:
    for broken in BROKEN:
        code, _, stderr = rqd.run(*arguments, redirect=f"1{broken}")
        assert code == 3, (arguments, broken, code)
        assert stderr.startswith("rqd: the output is incomplete: "), (arguments, broken, stderr)

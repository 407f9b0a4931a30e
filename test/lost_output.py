#!/usr/bin/env python3
# Checks the built program's exit code when its notes or its help can't be written.
import os, subprocess

FILES = {
    "domains": "hole,from_mm,to_mm,domain\nA,0,900,granite\nA,900,1000,fault\nB,0,1000,granite\n",
    "a": "hole,run_from_mm,run_to_mm,piece_from_mm,piece_to_mm\nA,0,1000,0,500\n",
    "solid": "hole,run_from_mm,run_to_mm,piece_from_mm,piece_to_mm\nA,0,1000,0,1000\n",
    "b": "hole,run_from_mm,run_to_mm,piece_from_mm,piece_to_mm\nB,0,10,,\n",
}

for name, text in FILES.items():
    with open(name, "w") as file:
        file.write(text)

reader, unread_pipe = os.pipe()
os.close(reader)


def run(arguments, **streams):
    """Takes what would follow the program's name in a shell."""
    streams = {"stdout": subprocess.PIPE, "stderr": subprocess.PIPE, **streams}
    return subprocess.run(f'exec "$PROGRAM" {arguments}', shell=True, text=True, **streams)


# A full disk, a closed stream, and one that's only open for reading.
BROKEN = [">/dev/full", ">&-", "</dev/null"] if os.path.exists("/dev/full") else [">&-", "</dev/null"]

# These give a forgotten log, a domain that's over 100%, both, and no note.
for logs, note_count in [("a", 1), ("solid b", 1), ("solid", 2), ("a b", 0)]:
    whole = run(f"domains {logs}")
    assert (whole.returncode, whole.stderr.count("\n")) == (0, note_count), whole
    results = [run(f"domains {logs} 2{broken}") for broken in BROKEN]
    for result in results + [run(f"domains {logs}", stderr=unread_pipe)]:
        assert (result.returncode, result.stdout) == (3 if note_count else 0, whole.stdout), result

for arguments in ["--help", "-h", "domains a b"]:
    for broken in BROKEN:
        result = run(f"{arguments} 1{broken}")
        assert result.returncode == 3, result
        assert result.stderr.startswith("rqd: the output is incomplete: "), result

#!/usr/bin/env python3
# Checks the built program's exit codes 0, 1 and 2 with real files. lost_output.py checks 3.
import rqd

rqd.write_csv("domains", rqd.DOMAINS_HEADER, ["A,0,400,granite", "A,400,1000,fault"])
rqd.write_csv("pieces", rqd.LOG_HEADER, ["A,0,1000,350,500"])
grades = rqd.csv_text(rqd.GRADES_HEADER, ["fault,25.0,150,600,1", "granite,0.0,0,400,1"])

for logs, expected in [
    (["pieces"], (0, grades, "")),
    (["pieces", "pieces"], (1, "", "rqd: hole A: pieces 350-500 and 350-500 overlap\n")),
    (["missing"], (2, "", 'rqd: "missing": no such file or folder\n')),
]:
    result = rqd.run("domains", *logs)
    assert result == expected, (logs, result)

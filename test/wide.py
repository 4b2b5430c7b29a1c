#!/usr/bin/env python3
"""Files thousands of queries that differ only in a filter, on a narrow table and on a wide one.

Each is compared with all the others, so a table's width mustn't multiply the time of that.
"""
import os
import subprocess
import tempfile

QUERIES, NARROW, WIDE = 3_000, 3, 100


def seconds_to_file(width):
    columns = ", ".join(f"c{at} INT" for at in range(width))
    sql = f"CREATE TABLE t ({columns});\n"
    for number in range(QUERIES):
        sql += f"CREATE VIEW q{number} AS SELECT * FROM t WHERE c{number % width} = {number};\n"
    with open("in.sql", "w") as file:
        file.write(sql)

    start = os.times().children_user
    command = [os.environ["PROGRAM"], "add", "in.sql", "-c", tempfile.mkdtemp(dir=".")]
    output = subprocess.run(command, check=True, stdout=subprocess.PIPE, text=True).stdout
    assert output.endswith(f"has {QUERIES:,} queries in {QUERIES:,} groups.\n"), output
    return os.times().children_user - start


narrow, wide = seconds_to_file(NARROW), seconds_to_file(WIDE)
print(f"{narrow:.2f} s, and {wide:.2f} s when wide")
assert wide < 6 * narrow

#!/usr/bin/env python3
"""Files thousands of queries that differ only in a filter, on a narrow table and on a wide one.

Each is compared with all the others, so a table's width mustn't multiply the time of that.
"""
import os
import tempfile

from program import agree

QUERIES, NARROW, WIDE = 3_000, 3, 100

# Each has the columns' type, a query on them, and how many times as long the wide table may take.
# A NOT NULL column is a condition of each query, and so many of those outgrow a processor's cache.
SHAPES = [
    ("INT", "SELECT * FROM t WHERE {column} = {number}", 5),
    ("INT NOT NULL", "SELECT c0 FROM t WHERE {number} = {column}", 20),
    ("TEXT", "SELECT t.* FROM t JOIN u ON t.c0 = u.c0 WHERE u.{column} = 'v{number}'", 5),
]


def seconds_to_file(column_type, select, width):
    columns = ", ".join(f"c{at} {column_type}" for at in range(width))
    sql = f"CREATE TABLE t ({columns}); CREATE TABLE u ({columns});\n"
    for number in range(QUERIES):
        query = select.format(column=f"c{number % width}", number=number)
        sql += f"CREATE VIEW q{number} AS {query};\n"
    with open("in.sql", "w") as file:
        file.write(sql)

    start = os.times().children_user
    output = agree("add", "in.sql", "-c", tempfile.mkdtemp(dir=".")).stdout
    assert output.endswith(f"has {QUERIES:,} queries in {QUERIES:,} groups.\n"), output
    return os.times().children_user - start


for column_type, select, limit in SHAPES:
    narrow, wide = (seconds_to_file(column_type, select, width) for width in (NARROW, WIDE))
    print(f"{select}: {narrow:.2f} s, and {wide:.2f} s when wide")
    assert wide < limit * narrow

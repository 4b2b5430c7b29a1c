#!/usr/bin/env python3
"""Runs queries on large tables with stray rows, through layers that are costly to unfold.

The argument, for timing by hand, is the number of rows.
"""
import os
import sys

from program import timed

ROWS = int(sys.argv[1]) if sys.argv[1:] else 20_000
DEPTH, TALL = 24, 20_000


def write_people(folder, count):
    """A mother is one id up and a father two, so the last two rows lack one. Row 0 is there twice."""
    os.mkdir(folder)
    with open(f"{folder}/people.csv", "w") as file:
        file.write("id,mother,father,city\n")
        file.writelines(f"{row},{row + 1},{row + 2},Oslo\n" for row in [*range(count), 0])


def expect_ids(query, folder, count, expected):
    done = timed("run", query, folder, "--lenient")
    assert done.stdout.splitlines() == ["id"] + sorted(map(str, range(expected))), query
    assert done.stderr.splitlines() == [
        f"agree: {folder}/people.csv:{count}: no row of people matches (father); 2 rows break this key",
        f"agree: {folder}/people.csv:{count + 1}: no row of people matches (mother); 1 row breaks this key",
        f"agree: {folder}/people.csv:{count + 2}: the key (id) repeats line 2; 1 row breaks this key",
    ]


script = [
    """CREATE TABLE people (id INT PRIMARY KEY, mother INT NOT NULL REFERENCES people,
       father INT NOT NULL REFERENCES people, city TEXT)""",
    "CREATE VIEW tree0 AS SELECT id, mother, father FROM people",
    "CREATE VIEW tall0 AS SELECT a.id FROM people a, people m WHERE a.mother = m.id",
    # Run by itself, this would have the square of the rows.
    "CREATE VIEW pairs AS SELECT a.id AS one, b.id AS other FROM people a, people b WHERE a.city = b.city",
    "CREATE VIEW near AS SELECT p.other AS id FROM pairs p, pairs q WHERE p.one = 1 AND q.one = 2 AND p.other = q.other",
    f"CREATE VIEW tree AS SELECT id FROM tree{DEPTH}",
]

# The keys reduce each of these to one table. Without them, the tables double with each layer.
script += [
    f"""CREATE VIEW tree{at + 1} AS SELECT a.* FROM tree{at} a, tree{at} m, tree{at} f
        WHERE a.mother = m.id AND a.father = f.id"""
    for at in range(DEPTH)
]
script += [f"CREATE VIEW tall{at + 1} AS SELECT id FROM tall{at}" for at in range(TALL)]
with open("all.sql", "w") as file:
    file.write(";\n".join(script))
timed("add", "all.sql")

write_people("large", ROWS)
expect_ids("near", "large", ROWS, ROWS)
expect_ids(f"tall{TALL}", "large", ROWS, ROWS - 1)
write_people("small", ROWS // 20)
expect_ids("tree", "small", ROWS // 20, ROWS // 20 - 2 * DEPTH)

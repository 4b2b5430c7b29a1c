#!/usr/bin/env python3
"""Files an office's worth of queries, most of them copies in disguise, and runs one on large tables.

Each original is a different chain of joins with a different filter, so the right groups are known.
The arguments, for timing by hand, are the numbers of originals and of queries.
"""
import os
import random
import sys

from program import timed

rng = random.Random(1)
ORIGINALS, QUERIES = map(int, sys.argv[1:]) if sys.argv[1:] else (2_000, 10_000)
TABLE_COUNT, ROWS = 12, 100_000


def disguise(chain, status):
    """Renames and reorders the sources, and joins in second copies of some by their ids."""
    aliases = [f"x{number}" for number in rng.sample(range(100), len(chain))]
    sources = [f"t{table} {alias}" for table, alias in zip(chain, aliases)]
    conditions = [[f"{left}.parent", f"{right}.id"] for left, right in zip(aliases, aliases[1:])]
    if status:
        conditions.append([f"{aliases[0]}.status", f"'s{status}'"])
    for extra in range(rng.randint(1, 3)):
        at = rng.randrange(len(chain))
        sources.append(f"t{chain[at]} y{extra}")
        conditions.append([f"y{extra}.id", f"{aliases[at]}.id"])
    rng.shuffle(sources)
    rng.shuffle(conditions)
    where = " AND ".join(" = ".join(rng.sample(sides, 2)) for sides in conditions)
    return f"SELECT {aliases[0]}.id, {aliases[0]}.name FROM {', '.join(sources)} WHERE {where}"


originals = {((0, 1, 2), 0): []}
while len(originals) < ORIGINALS:
    chain = tuple(rng.randrange(TABLE_COUNT) for _ in range(rng.randint(1, 5)))
    originals[chain, rng.randrange(8)] = []

keys = list(originals)
with open("office.sql", "w") as file:
    for table in range(TABLE_COUNT):
        file.write(f"CREATE TABLE t{table} (id INT NOT NULL, parent INT, name TEXT, status TEXT);\n")
    for number, key in enumerate(keys + rng.choices(keys, k=QUERIES - ORIGINALS)):
        originals[key].append(f"q{number}")
        file.write(f"CREATE VIEW q{number} AS {disguise(*key)};\n")

assert timed("add", "office.sql").stdout.endswith(f"has {QUERIES:,} queries in {ORIGINALS:,} groups.\n")
expected = [", ".join(names) for names in originals.values() if len(names) > 1]
assert timed("duplicates").stdout.splitlines() == expected
assert len(timed("hierarchy").stdout.splitlines()) >= ORIGINALS
assert "Reduced: " in timed("show", "q0").stdout
assert timed("compare", "q0", "q1").stdout.count(" lacks the row ") >= 1

os.mkdir("data")
for table in range(3):
    with open(f"data/t{table}.csv", "w") as file:
        file.write("id,parent,name,status\n")
        file.writelines(f"{row},{row * 2},n{row},s1\n" for row in range(ROWS))
assert len(timed("run", "q0", "data").stdout.splitlines()) == 1 + ROWS // 4

removed = [f"q{number}" for number in range(0, QUERIES, 2)]
assert f"has {QUERIES - len(removed):,} queries" in timed("remove", *removed).stdout

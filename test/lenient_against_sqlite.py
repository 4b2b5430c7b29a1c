#!/usr/bin/env python3
"""On data that breaks many keys, a lenient run gives the written query's rows, even through layers.
SQLite judges its rows and its warnings. The argument is a seed."""
import os
import random
import sys

from keyed_samples import TABLES, copy_without_keys, draw_catalog
from program import agree
from sqlite_judge import file_in_both, parse_csv, rows

rng = random.Random(int(sys.argv[1]) if sys.argv[1:] else 1)


def fill_with_strays(folder):
    """Fills `loose`, which has no keys to enforce. A row's line in its file is its rowid plus 1."""
    os.makedirs(folder)
    for table, (required, _, _) in TABLES.items():
        loose.execute(f"DELETE FROM {table}")
        with open(f"{folder}/{table}.csv", "w") as file:
            file.write("a,b,c\n")
            for _ in range(rng.randint(0, 11)):
                row = [rng.choice([0, 1, 2, 3] + [None] * (column not in required)) for column in "abc"]
                loose.execute(f"INSERT INTO {table} VALUES (?, ?, ?)", row)
                file.write(",".join("" if cell is None else str(cell) for cell in row) + "\n")


def strays_by_key(table):
    """Yields SQL for each key, which gives the line and the message of every row that breaks it."""
    _, unique, foreign = TABLES[table]
    for key in unique:
        same = " AND ".join(f"x.{column} = y.{column}" for column in key)
        yield f"""SELECT x.rowid + 1, 'the key ({", ".join(key)}) repeats line ' || (min(y.rowid) + 1)
                  FROM {table} x, {table} y WHERE y.rowid < x.rowid AND {same} GROUP BY x.rowid"""
    for key, to, of in foreign:
        bound = " AND ".join(f"{column} IS NOT NULL" for column in key)
        same = " AND ".join(f"x.{column} = y.{other}" for column, other in zip(key, of))
        yield f"""SELECT rowid + 1, 'no row of {to} matches ({", ".join(key)})'
                  FROM {table} x WHERE {bound} AND NOT EXISTS (SELECT 1 FROM {to} y WHERE {same})"""


def expected_warnings(folder, tables):
    for _ in TABLES:
        tables = tables | {to for table in tables for _, to, _ in TABLES[table][2]}
    warnings = []
    for table in tables:
        for strays in filter(None, (sorted(loose.execute(sql)) for sql in strays_by_key(table))):
            count = "1 row breaks" if len(strays) == 1 else f"{len(strays)} rows break"
            warnings.append((table, strays[0][0], f"{strays[0][1]}; {count} this key"))
    return [f"agree: {folder}/{table}.csv:{line}: {text}" for table, line, text in sorted(warnings)]


queries, script = draw_catalog(rng)
loose = copy_without_keys(file_in_both(script))
names = list(queries)

tables_of, layers = {name: set(query[0].values()) for name, query in queries.items()}, []
for number in range(100):
    below = [rng.choice(list(tables_of)[-30:]), rng.choice(names)]
    tables_of[f"layer{number}"] = tables_of[below[0]] | tables_of[below[1]]
    join = rng.choice([" WHERE x.o = y.o", ""])
    layers.append(f"CREATE VIEW layer{number} AS SELECT DISTINCT x.o FROM {below[0]} x, {below[1]} y{join};")
with open("layers.sql", "w") as file:
    file.write("\n".join(layers))
agree("add", "layers.sql")
loose.executescript("\n".join(layers))

for turn in range(30):
    fill_with_strays(f"strays{turn}")
    for name in rng.sample(names, 5) + rng.sample(list(tables_of)[len(names) :], 5):
        done = agree("run", name, f"strays{turn}", "--lenient")
        assert set(parse_csv(done.stdout)) == rows(loose, name), name
        assert done.stderr.splitlines() == expected_warnings(f"strays{turn}", tables_of[name]), name

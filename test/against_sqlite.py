#!/usr/bin/env python3
"""Files random queries with the built program, and has SQLite judge what it says about them."""
import os
import random
import re
import shutil

from program import agree
from sqlite_judge import Listings, file_in_both, parse_csv, rows

rng = random.Random(1)
TABLES = {"r": ["a INT NOT NULL", "b INT", "c TEXT"], "s": ["a INT", "b INT", "c TEXT"]}
VALUES = {"a": [0, 1, 2], "b": [0, 1, 2], "c": ["x", "y"]}


def random_select(views):
    """Every query has the columns a, b and c, as the tables do, so it can stand in for one."""
    sources = [
        rng.choice(views) if views and rng.random() < 0.15 else rng.choice("rrs")
        for _ in range(rng.randint(1, 3))
    ]

    def cell(column):
        return f"t{rng.randrange(len(sources))}.{column}"

    def condition():
        column, kind = rng.choice("abc"), rng.random()
        if kind < 0.1:
            return f"{cell(column)} IS NOT NULL"
        if kind < 0.3:
            return f"{cell(column)} = {rng.choice(VALUES[column])!r}"
        return f"{cell(column)} = {cell('c' if column == 'c' else rng.choice('ab'))}"

    outputs = f"t0.a AS a, {rng.choice(['t0.b', cell('b'), '1', 'NULL'])} AS b, t0.c AS c"
    conditions = " AND ".join(condition() for _ in range(rng.randint(0, 3)))
    tables = ", ".join(f"{source} t{at}" for at, source in enumerate(sources))
    return f"SELECT DISTINCT {outputs} FROM {tables}" + (f" WHERE {conditions}" if conditions else "")


def write_random_data(folder):
    os.makedirs(folder)
    for table, columns in TABLES.items():
        lines = ["a,b,c"]
        for _ in range(rng.randint(0, 6)):
            choices = [VALUES[column[0]] + ([] if "NOT NULL" in column else [""]) for column in columns]
            lines.append(",".join(str(rng.choice(values)) for values in choices))
        with open(f"{folder}/{table}.csv", "w") as file:
            file.write("\n".join(lines) + "\n")


def read_cell(cell):
    return int(cell) if cell.isdigit() else cell


def load(folder):
    for table in TABLES:
        database.execute(f"DELETE FROM {table}")
        if os.path.exists(f"{folder}/{table}.csv"):
            with open(f"{folder}/{table}.csv") as file:
                database.executemany(f"INSERT INTO {table} VALUES (?, ?, ?)", parse_csv(file.read(), read_cell))


names = [f"q{number}" for number in range(250)]
script = [f"CREATE TABLE {table} ({', '.join(columns)});" for table, columns in TABLES.items()]
script += [f"CREATE VIEW {name} AS {random_select(names[:min(at, 40)])};" for at, name in enumerate(names)]
database = file_in_both(script)
listings = Listings(names)

for turn in range(40):
    write_random_data(f"data{turn}")
    load(f"data{turn}")
    listings.judge(database)
    for name in rng.sample(names, 6):
        assert set(parse_csv(agree("run", name, f"data{turn}").stdout, read_cell)) == rows(database, name), name

# Each direction of each comparison has a mapping, or a counterexample that SQLite confirms.
for first, second in rng.sample(listings.links, 100) + [rng.sample(names, 2) for _ in range(200)]:
    shutil.rmtree("why", ignore_errors=True)
    answer = agree("compare", first, second, "--save", "why").stdout
    for folder, giver, other in [("only-first", first, second), ("only-second", second, first)]:
        if f"\n{other} contains {giver}," in answer:
            continue
        row = re.search(rf"^{other} lacks the row (\(.*\)), which", answer, re.M)[1]
        load(f"why/{folder}")
        assert database.execute(f"VALUES {row}").fetchone() in rows(database, giver) - rows(database, other), answer

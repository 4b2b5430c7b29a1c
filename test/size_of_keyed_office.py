#!/usr/bin/env python3
"""Files an office's worth of queries on 30 tables with keys, and runs one on large tables.

Each original is a chain of joins whose last table has a filter, so none of them is redundant and
the right groups are known. The arguments, for timing by hand, are the numbers of originals and of
queries.
"""
import os
import random
import sys

from program import timed

ORIGINALS, QUERIES = map(int, sys.argv[1:]) if sys.argv[1:] else (2_000, 10_000)
TABLE_COUNT, ROWS = 30, 20_000
LINKS = ["a", "b", "c"]


def choose_parent(table):
    """In layers, what the keys promise triples with each table. In circles, it never ends."""
    if shape == "circles":
        return rng.randrange(TABLE_COUNT)
    return table - 1 if shape == "layers" else rng.randrange(table)


def table_sql(table):
    """With tenants, a foreign key has two columns, and refers to more than the primary key."""
    parts = ["id INT PRIMARY KEY", "tenant INT NOT NULL", "name TEXT", "status TEXT"]
    parts += [f"{link} INT NOT NULL" for link in LINKS]
    tenant = "tenant, " if shape == "tenants" else ""
    parts.append(f"UNIQUE ({tenant}id)")
    for link, parent in parents[table].items():
        parts.append(f"FOREIGN KEY ({tenant}{link}) REFERENCES t{parent} ({tenant}id)")
    return f"CREATE TABLE t{table} ({', '.join(parts)});\n"


def disguise(start, path, status):
    """Adds lookups, lookups from those, and second copies of rows, all in any order."""
    tables, conditions = [start], []

    def look_up(child, link):
        conditions.append(f"x{child}.{link} = x{len(tables)}.id")
        tables.append(parents[tables[child]][link])

    for at, link in enumerate(path):
        look_up(at, link)
    if status:
        conditions.append(f"x{len(path)}.status = 's{status}'")
    for _ in range(rng.randint(1, 3)):
        at = rng.randrange(len(tables))
        if parents[tables[at]] and rng.random() < 0.7:
            look_up(at, rng.choice(LINKS))
        else:
            conditions.append(f"x{at}.id = x{len(tables)}.id")
            tables.append(tables[at])
    sources = [f"t{table} x{at}" for at, table in enumerate(tables)]
    rng.shuffle(sources)
    rng.shuffle(conditions)
    return f"SELECT x0.id FROM {', '.join(sources)} WHERE {' AND '.join(conditions)}"


def draw_original():
    start, path, status = rng.randrange(TABLE_COUNT), [], rng.randrange(20)
    table = start
    while status and parents[table] and len(path) < 4 and rng.random() < 0.7:
        path.append(rng.choice(LINKS))
        table = parents[table][path[-1]]
    return start, tuple(path), status


for shape in ["random", "layers", "circles", "tenants"]:
    rng = random.Random(1)
    parents = [{link: choose_parent(at) for link in LINKS if at} for at in range(TABLE_COUNT)]
    originals = {(3, (), 0): []}
    while len(originals) < ORIGINALS:
        originals[draw_original()] = []

    keys = list(originals)
    with open("office.sql", "w") as file:
        file.writelines(table_sql(table) for table in range(TABLE_COUNT))
        for number, key in enumerate(keys + rng.choices(keys, k=QUERIES - ORIGINALS)):
            originals[key].append(f"q{number}")
            file.write(f"CREATE VIEW q{number} AS {disguise(*key)};\n")

    added = timed("-c", shape, "add", "office.sql").stdout
    assert added.endswith(f"has {QUERIES:,} queries in {ORIGINALS:,} groups.\n")
    expected = [", ".join(names) for names in originals.values() if len(names) > 1]
    assert timed("-c", shape, "duplicates").stdout.splitlines() == expected
    assert timed("-c", shape, "compare", "q1", "q2", "--save", f"{shape}/why").stdout.count(" lacks the row ") >= 1
    assert len(timed("-c", shape, "run", "q1", f"{shape}/why/only-first").stdout.splitlines()) >= 2

# Each row is its own parent in every table.
os.mkdir("data")
for table in range(TABLE_COUNT):
    with open(f"data/t{table}.csv", "w") as file:
        file.write("id,tenant,name,status,a,b,c\n")
        file.writelines(f"{row},1,n{row},s1,{row},{row},{row}\n" for row in range(ROWS))
assert len(timed("-c", shape, "run", "q0", "data").stdout.splitlines()) == 1 + ROWS

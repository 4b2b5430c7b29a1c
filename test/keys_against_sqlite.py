#!/usr/bin/env python3
"""Files random queries on tables with keys. SQLite judges the answers and enforces the keys, and
each printed mapping is checked as a reader would check it. The argument is a seed."""
import os
import random
import re
import shutil
import sqlite3
import sys

from program import agree
from sqlite_judge import Listings, file_in_both, parse_csv, rows

rng = random.Random(int(sys.argv[1]) if sys.argv[1:] else 1)

# Each table has the columns a, b and c. These are its NOT NULL columns, its unique keys and its
# foreign keys. u and v form a circle, and w has several keys on the same columns to one parent.
TABLES = {
    "r": ("a", ["a", "b", "ac"], [("c", "r", "a")]),
    "s": ("ab", ["ab"], [("a", "r", "a"), ("c", "r", "b")]),
    "t": ("a", [], [("ba", "s", "ab"), ("bc", "r", "ac"), ("c", "u", "a")]),
    "u": ("ab", ["a"], [("b", "v", "a")]),
    "v": ("abc", ["a"], [("b", "u", "a"), ("c", "v", "a")]),
    "w": ("ab", [], [("a", "r", "a"), ("a", "r", "b"), ("bc", "s", "ab"), ("cb", "s", "ab")]),
}


def table_sql(table):
    required, unique, foreign = TABLES[table]
    parts = [f"{column} INT{' NOT NULL' * (column in required)}" for column in "abc"]
    parts += [f"UNIQUE ({', '.join(key)})" for key in unique]
    parts += [f"FOREIGN KEY ({', '.join(key)}) REFERENCES {to} ({', '.join(of)})" for key, to, of in foreign]
    return f"CREATE TABLE {table} ({', '.join(parts)});"


def random_query():
    """Returns its sources' tables by alias, its outputs and its equalities."""
    sources, equalities = {"x0": rng.choice(list(TABLES))}, []
    for at in range(1, rng.randint(1, 3)):
        old, new = rng.choice(list(sources)), f"x{at}"
        _, unique, foreign = TABLES[sources[old]]
        joins = foreign + [(key, sources[old], key) for key in unique] + [("", rng.choice(list(TABLES)), "")]
        columns, sources[new], others = rng.choice(joins)
        equalities += [(f"{old}.{column}", f"{new}.{other}") for column, other in zip(columns, others)]

    def cell():
        return f"{rng.choice(list(sources))}.{rng.choice('abc')}"

    equalities += [(cell(), rng.choice([cell(), cell(), "0", "1"])) for _ in range(rng.randint(0, 2))]
    return sources, [rng.choice(["x0.a"] * 5 + [cell()] * 4 + ["NULL"])], equalities


def select_sql(sources, outputs, equalities):
    tables = ", ".join(f"{table} {alias}" for alias, table in sources.items())
    conditions = " AND ".join(["1 = 1"] + [" = ".join(sides) for sides in equalities])
    return f"SELECT DISTINCT {outputs[0]} AS o FROM {tables} WHERE {conditions}"


def check_mapping(broad, narrow, lines):
    """Follows the printed lines on the narrow query. A cell is filled if it's known not to be null."""
    tables, leaders, filled = dict(narrow[0]), {}, {"0", "1"}

    def find(term):
        return find(leaders[term]) if term in leaders else term

    def unite(left, right):
        kept, dropped = sorted([find(left), find(right)], key=lambda term: not term.isdigit())
        if kept != dropped:
            leaders[dropped] = kept

    def is_filled(term):
        return any(find(other) == find(term) for other in filled)

    def table_of(row):
        """Checks a promised row, such as s(x0.b, x0.a) or r(b = x0.a), the first time that it's named."""
        if row not in tables:
            parent, inside = row[0], re.sub(r"^\w = ", "", row[2:-1])
            child = next(inside[:end] for end in range(len(inside)) if inside[end] == "." and is_whole(inside[:end]))
            cells = row[2:-1].replace(f"{child}.", "").split(", ")
            columns, named = "".join(cell[-1] for cell in cells), "".join(cell[:-1].strip(" =") for cell in cells)
            keys = [(key, of) for key, to, of in TABLES[table_of(child)][2] if (set(key), to) == (set(columns), parent)]
            assert bool(named) == (len(keys) > 1), row
            [others] = [of for key, of in keys if key == columns and named in ("", of)]
            for column, other in zip(columns, others):
                assert is_filled(f"{child}.{column}"), row
                unite(f"{child}.{column}", f"{row}.{other}")
            tables[row] = parent
            filled.update(f"{row}.{column}" for column in TABLES[parent][0])
        return tables[row]

    filled.update(f"{alias}.{column}" for alias, table in tables.items() for column in TABLES[table][0])
    for sides in narrow[2]:
        unite(*sides)
        filled.update(sides)
    for first, second, key in re.findall(r"^  (x\d|.*\)) = (.*), by the key \((.*)\)$", lines, re.M):
        assert table_of(first) == table_of(second) and key.replace(", ", "") in TABLES[tables[first]][1]
        for column in key.split(", "):
            assert is_filled(f"{first}.{column}") and find(f"{first}.{column}") == find(f"{second}.{column}")
        for column in "abc":
            unite(f"{first}.{column}", f"{second}.{column}")
    if find("0") == find("1"):
        return

    mapping = dict(re.findall(r"^  \w AS (\w+) -> (.*)$", lines, re.M))
    assert {alias: table_of(row) for alias, row in mapping.items()} == broad[0]

    def image(term):
        return f"{mapping[term[:-2]]}{term[-2:]}" if "." in term else term

    assert find(image(broad[1][0])) == find(narrow[1][0])
    required = [(f"{alias}.{column}",) * 2 for alias, table in broad[0].items() for column in TABLES[table][0]]
    for left, right in broad[2] + required:
        assert is_filled(image(left)) and find(image(left)) == find(image(right))


def is_whole(name):
    return name.count("(") == name.count(")")


def clear():
    for table in TABLES:
        database.execute(f"DELETE FROM {table}")


def orphans():
    return database.execute("PRAGMA foreign_key_check").fetchall()


def fill_at_random(folder):
    """The keys are obeyed, as rows that break them are left out or deleted."""
    clear()
    for table in list(TABLES) * rng.randint(1, 8):
        database.execute(f"INSERT OR IGNORE INTO {table} VALUES (?, ?, ?)", rng.choices([0, 1, 2, None], k=3))
    while orphans():
        table, row, _, _ = orphans()[0]
        database.execute(f"DELETE FROM {table} WHERE rowid = ?", [row])
    os.makedirs(folder)
    for table in TABLES:
        with open(f"{folder}/{table}.csv", "w") as file:
            lines = [",".join("" if cell is None else str(cell) for cell in row) for row in rows(database, table)]
            file.write("\n".join(["a,b,c"] + lines) + "\n")


queries = {f"q{number}": random_query() for number in range(300)}
script = [table_sql(table) for table in TABLES]
script += [f"CREATE VIEW {name} AS {select_sql(*query)};" for name, query in queries.items()]
database = file_in_both(script)
names = list(queries)
listings = Listings(names)

for turn in range(40):
    fill_at_random(f"data{turn}")
    listings.judge(database)

    # With one more row, which may break a key, a run gives the written query's rows or stops.
    for name in rng.sample(names, 4):
        assert set(parse_csv(agree("run", name, f"data{turn}").stdout)) == rows(database, name), name
    table, row = rng.choice(list(TABLES)), rng.choices([0, 1, 2], k=3)
    with open(f"data{turn}/{table}.csv", "a") as file:
        file.write(",".join(map(str, row)) + "\n")
    loose = sqlite3.connect(":memory:")
    loose.executescript(re.sub(r", UNIQUE \(.*?\)", "", "\n".join(database.iterdump())))
    loose.execute(f"INSERT INTO {table} VALUES (?, ?, ?)", row)
    for name in rng.sample(names, 6):
        done = agree("run", name, f"data{turn}", exit_codes=[0, 2])
        if done.returncode == 0:
            assert set(parse_csv(done.stdout)) == rows(loose, name), name
        else:
            assert done.stdout == "" and f"data{turn}/{table}.csv:" in done.stderr

pairs = [rng.sample(group, 2) for group in listings.groups] + rng.sample(listings.links, 100)
pairs += [rng.sample(names, 2) for _ in range(100)]
for first, second in pairs:
    shutil.rmtree("why", ignore_errors=True)
    _, *parts = agree("compare", first, second, "--save", "why").stdout.split("\n\n")
    for part, (folder, other, giver) in zip(parts, [("only-second", first, second), ("only-first", second, first)]):
        if part.startswith(f"{other} contains {giver},"):
            check_mapping(queries[other], queries[giver], part)
            continue
        clear()
        for file_name in os.listdir(f"why/{folder}"):
            with open(f"why/{folder}/{file_name}") as file:
                database.executemany(f"INSERT INTO {file_name[0]} VALUES (?, ?, ?)", parse_csv(file.read()))
        row = database.execute("VALUES " + re.match(rf"{other} lacks the row (\(.*\)), which", part)[1]).fetchone()
        assert not orphans() and row in rows(database, giver) - rows(database, other), part
        assert row in parse_csv(agree("run", giver, f"why/{folder}").stdout), part


def fill_with_strays(folder):
    """Fills `loose`, which has no keys to enforce. A row's line in its file is its rowid plus 1."""
    os.makedirs(folder)
    for table, (required, _, _) in TABLES.items():
        loose.execute(f"DELETE FROM {table}")
        with open(f"{folder}/{table}.csv", "w") as file:
            file.write("a,b,c\n")
            for _ in range(rng.randint(0, 11)):
                row = [rng.choice([0, 1, 2, 3] + [None] * (column not in required)) for column in "abc"]
                loose.execute(f"INSERT INTO {table} VALUES (?, ?, ?)", row)
                file.write(",".join("" if cell is None else str(cell) for cell in row) + "\n")


def strays_by_key(table):
    """Yields SQL for each key, which gives the line and the message of every row that breaks it."""
    _, unique, foreign = TABLES[table]
    for key in unique:
        same = " AND ".join(f"x.{column} = y.{column}" for column in key)
        yield f"""SELECT x.rowid + 1, 'the key ({", ".join(key)}) repeats line ' || (min(y.rowid) + 1)
                  FROM {table} x, {table} y WHERE y.rowid < x.rowid AND {same} GROUP BY x.rowid"""
    for key, to, of in foreign:
        bound = " AND ".join(f"{column} IS NOT NULL" for column in key)
        same = " AND ".join(f"x.{column} = y.{other}" for column, other in zip(key, of))
        yield f"""SELECT rowid + 1, 'no row of {to} matches ({", ".join(key)})'
                  FROM {table} x WHERE {bound} AND NOT EXISTS (SELECT 1 FROM {to} y WHERE {same})"""


def expected_warnings(folder, tables):
    for _ in TABLES:
        tables = tables | {to for table in tables for _, to, _ in TABLES[table][2]}
    warnings = []
    for table in tables:
        for strays in filter(None, (sorted(loose.execute(sql)) for sql in strays_by_key(table))):
            count = "1 row breaks" if len(strays) == 1 else f"{len(strays)} rows break"
            warnings.append((table, strays[0][0], f"{strays[0][1]}; {count} this key"))
    return [f"agree: {folder}/{table}.csv:{line}: {text}" for table, line, text in sorted(warnings)]


# On data that breaks many keys, a lenient run gives the written query's rows, even through layers.
tables_of, layers = {name: set(query[0].values()) for name, query in queries.items()}, []
for number in range(100):
    below = [rng.choice(list(tables_of)[-30:]), rng.choice(names)]
    tables_of[f"layer{number}"] = tables_of[below[0]] | tables_of[below[1]]
    join = rng.choice([" WHERE x.o = y.o", ""])
    layers.append(f"CREATE VIEW layer{number} AS SELECT DISTINCT x.o FROM {below[0]} x, {below[1]} y{join};")
with open("layers.sql", "w") as file:
    file.write("\n".join(layers))
agree("add", "layers.sql")
loose.executescript("\n".join(layers))

for turn in range(30):
    fill_with_strays(f"strays{turn}")
    for name in rng.sample(names, 5) + rng.sample(list(tables_of)[len(names) :], 5):
        done = agree("run", name, f"strays{turn}", "--lenient")
        assert set(parse_csv(done.stdout)) == rows(loose, name), name
        assert done.stderr.splitlines() == expected_warnings(f"strays{turn}", tables_of[name]), name

#!/usr/bin/env python3
"""Files random queries on tables with keys. SQLite judges the answers and enforces the keys, and
each printed mapping is checked as a reader would check it. The argument is a seed."""
import os
import random
import re
import shutil
import sys

from keyed_samples import TABLES, copy_without_keys, draw_catalog
from program import agree
from sqlite_judge import Listings, file_in_both, parse_csv, rows

rng = random.Random(int(sys.argv[1]) if sys.argv[1:] else 1)


def check_mapping(broad, narrow, lines):
    """Follows the printed lines on the narrow query. A cell is filled if it's known not to be null."""
    tables, leaders, filled = dict(narrow[0]), {}, {"0", "1"}

    def find(term):
        return find(leaders[term]) if term in leaders else term

    def unite(left, right):
        kept, dropped = sorted([find(left), find(right)], key=lambda term: not term.isdigit())
        if kept != dropped:
            leaders[dropped] = kept

    def is_filled(term):
        return any(find(other) == find(term) for other in filled)

    def table_of(row):
        """Checks a promised row, such as s(x0.b, x0.a) or r(b = x0.a), the first time that it's named."""
        if row not in tables:
            parent, inside = row[0], re.sub(r"^\w = ", "", row[2:-1])
            child = next(inside[:end] for end in range(len(inside)) if inside[end] == "." and is_whole(inside[:end]))
            cells = row[2:-1].replace(f"{child}.", "").split(", ")
            columns, named = "".join(cell[-1] for cell in cells), "".join(cell[:-1].strip(" =") for cell in cells)
            keys = [(key, of) for key, to, of in TABLES[table_of(child)][2] if (set(key), to) == (set(columns), parent)]
            assert bool(named) == (len(keys) > 1), row
            [others] = [of for key, of in keys if key == columns and named in ("", of)]
            for column, other in zip(columns, others):
                assert is_filled(f"{child}.{column}"), row
                unite(f"{child}.{column}", f"{row}.{other}")
            tables[row] = parent
            filled.update(f"{row}.{column}" for column in TABLES[parent][0])
        return tables[row]

    filled.update(f"{alias}.{column}" for alias, table in tables.items() for column in TABLES[table][0])
    for sides in narrow[2]:
        unite(*sides)
        filled.update(sides)
    for first, second, key in re.findall(r"^  (x\d|.*\)) = (.*), by the key \((.*)\)$", lines, re.M):
        assert table_of(first) == table_of(second) and key.replace(", ", "") in TABLES[tables[first]][1]
        for column in key.split(", "):
            assert is_filled(f"{first}.{column}") and find(f"{first}.{column}") == find(f"{second}.{column}")
        for column in "abc":
            unite(f"{first}.{column}", f"{second}.{column}")
    if find("0") == find("1"):
        return

    mapping = dict(re.findall(r"^  \w AS (\w+) -> (.*)$", lines, re.M))
    assert {alias: table_of(row) for alias, row in mapping.items()} == broad[0]

    def image(term):
        return f"{mapping[term[:-2]]}{term[-2:]}" if "." in term else term

    assert find(image(broad[1][0])) == find(narrow[1][0])
    required = [(f"{alias}.{column}",) * 2 for alias, table in broad[0].items() for column in TABLES[table][0]]
    for left, right in broad[2] + required:
        assert is_filled(image(left)) and find(image(left)) == find(image(right))


def is_whole(name):
    return name.count("(") == name.count(")")


def clear():
    for table in TABLES:
        database.execute(f"DELETE FROM {table}")


def orphans():
    return database.execute("PRAGMA foreign_key_check").fetchall()


def fill_at_random(folder):
    """The keys are obeyed, as rows that break them are left out or deleted."""
    clear()
    for table in list(TABLES) * rng.randint(1, 8):
        database.execute(f"INSERT OR IGNORE INTO {table} VALUES (?, ?, ?)", rng.choices([0, 1, 2, None], k=3))
    while orphans():
        table, row, _, _ = orphans()[0]
        database.execute(f"DELETE FROM {table} WHERE rowid = ?", [row])
    os.makedirs(folder)
    for table in TABLES:
        with open(f"{folder}/{table}.csv", "w") as file:
            lines = [",".join("" if cell is None else str(cell) for cell in row) for row in rows(database, table)]
            file.write("\n".join(["a,b,c"] + lines) + "\n")


queries, script = draw_catalog(rng)
database = file_in_both(script)
names = list(queries)
listings = Listings(names)

for turn in range(40):
    fill_at_random(f"data{turn}")
    listings.judge(database)

    # With one more row, which may break a key, a run gives the written query's rows or stops.
    for name in rng.sample(names, 4):
        assert set(parse_csv(agree("run", name, f"data{turn}").stdout)) == rows(database, name), name
    table, row = rng.choice(list(TABLES)), rng.choices([0, 1, 2], k=3)
    with open(f"data{turn}/{table}.csv", "a") as file:
        file.write(",".join(map(str, row)) + "\n")
    loose = copy_without_keys(database)
    loose.execute(f"INSERT INTO {table} VALUES (?, ?, ?)", row)
    for name in rng.sample(names, 6):
        done = agree("run", name, f"data{turn}", exit_codes=[0, 2])
        if done.returncode == 0:
            assert set(parse_csv(done.stdout)) == rows(loose, name), name
        else:
            assert done.stdout == "" and f"data{turn}/{table}.csv:" in done.stderr

pairs = [rng.sample(group, 2) for group in listings.groups] + rng.sample(listings.links, 100)
pairs += [rng.sample(names, 2) for _ in range(100)]
for first, second in pairs:
    shutil.rmtree("why", ignore_errors=True)
    _, *parts = agree("compare", first, second, "--save", "why").stdout.split("\n\n")
    for part, (folder, other, giver) in zip(parts, [("only-second", first, second), ("only-first", second, first)]):
        if part.startswith(f"{other} contains {giver},"):
            check_mapping(queries[other], queries[giver], part)
            continue
        clear()
        for file_name in os.listdir(f"why/{folder}"):
            with open(f"why/{folder}/{file_name}") as file:
                database.executemany(f"INSERT INTO {file_name[0]} VALUES (?, ?, ?)", parse_csv(file.read()))
        row = database.execute("VALUES " + re.match(rf"{other} lacks the row (\(.*\)), which", part)[1]).fetchone()
        assert not orphans() and row in rows(database, giver) - rows(database, other), part
        assert row in parse_csv(agree("run", giver, f"why/{folder}").stdout), part

#!/usr/bin/env python3
"""Refuses the bottom of a tall stack of queries, and shares and alters a table in many files.

The argument, for timing by hand, is the number of layers.
"""
import sys

from program import timed

LAYERS = int(sys.argv[1]) if sys.argv[1:] else 50_000
FILES = 2_000
TABLE = "CREATE TABLE q0 (id INT);"


def write(name, statements):
    with open(name, "w") as file:
        file.write("\n".join(statements))
    return name


def add(exit_code, *files):
    done = timed("add", *files, exit_codes=[exit_code])
    return done.stdout.splitlines()[0], done.stderr.splitlines()


layers = [f"CREATE VIEW q{at + 1} AS SELECT id FROM q{at};" for at in range(LAYERS)]
assert add(0, write("up.sql", [TABLE] + layers))[0] == f"Added 1 table and {LAYERS:,} queries."

summary, _ = add(0, write("down.sql", layers[::-1] + [TABLE]))
assert summary == f"Added 0 tables and 0 queries. Already there: {LAYERS + 1:,}."

summary, refusals = add(1, write("other.sql", layers[::-1] + ["CREATE TABLE q0 (id TEXT);"]))
assert summary == f"Added 0 tables and 0 queries. Refused: {LAYERS + 1:,}."
assert sum(line.endswith(", which was refused") for line in refusals) == LAYERS

users = write("users.sql", [f"CREATE VIEW u{at} AS SELECT id FROM q0;" for at in range(LAYERS)])
summary, _ = add(0, users, *[write(f"{at}.sql", [TABLE]) for at in range(FILES)])
assert summary == f"Added 0 tables and {LAYERS:,} queries. Already there: {FILES:,}."

alters = write("alters.sql", [f"ALTER TABLE q0 ADD c{at} INT;" for at in range(LAYERS)])
summary, refusals = add(1, alters, users, *[f"{at}.sql" for at in range(FILES)])
assert summary == f"Added 0 tables and 0 queries. Refused: {2 * LAYERS + FILES:,}."
assert sum(line.endswith("it is changed at alters.sql:1") for line in refusals) == FILES

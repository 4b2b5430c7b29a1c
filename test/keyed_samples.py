"""Tables with keys, and random queries on them, for the scripts that SQLite judges."""
import re
import sqlite3

# Each table has the columns a, b and c. These are its NOT NULL columns, its unique keys and its
# foreign keys. u and v form a circle, and w has several keys on the same columns to one parent.
TABLES = {
    "r": ("a", ["a", "b", "ac"], [("c", "r", "a")]),
    "s": ("ab", ["ab"], [("a", "r", "a"), ("c", "r", "b")]),
    "t": ("a", [], [("ba", "s", "ab"), ("bc", "r", "ac"), ("c", "u", "a")]),
    "u": ("ab", ["a"], [("b", "v", "a")]),
    "v": ("abc", ["a"], [("b", "u", "a"), ("c", "v", "a")]),
    "w": ("ab", [], [("a", "r", "a"), ("a", "r", "b"), ("bc", "s", "ab"), ("cb", "s", "ab")]),
}


def table_sql(table):
    required, unique, foreign = TABLES[table]
    parts = [f"{column} INT{' NOT NULL' * (column in required)}" for column in "abc"]
    parts += [f"UNIQUE ({', '.join(key)})" for key in unique]
    parts += [f"FOREIGN KEY ({', '.join(key)}) REFERENCES {to} ({', '.join(of)})" for key, to, of in foreign]
    return f"CREATE TABLE {table} ({', '.join(parts)});"


def random_query(rng):
    """Returns its sources' tables by alias, its outputs and its equalities."""
    sources, equalities = {"x0": rng.choice(list(TABLES))}, []
    for at in range(1, rng.randint(1, 3)):
        old, new = rng.choice(list(sources)), f"x{at}"
        _, unique, foreign = TABLES[sources[old]]
        joins = foreign + [(key, sources[old], key) for key in unique] + [("", rng.choice(list(TABLES)), "")]
        columns, sources[new], others = rng.choice(joins)
        equalities += [(f"{old}.{column}", f"{new}.{other}") for column, other in zip(columns, others)]

    def cell():
        return f"{rng.choice(list(sources))}.{rng.choice('abc')}"

    equalities += [(cell(), rng.choice([cell(), cell(), "0", "1"])) for _ in range(rng.randint(0, 2))]
    return sources, [rng.choice(["x0.a"] * 5 + [cell()] * 4 + ["NULL"])], equalities


def select_sql(sources, outputs, equalities):
    tables = ", ".join(f"{table} {alias}" for alias, table in sources.items())
    conditions = " AND ".join(["1 = 1"] + [" = ".join(sides) for sides in equalities])
    return f"SELECT DISTINCT {outputs[0]} AS o FROM {tables} WHERE {conditions}"


def draw_catalog(rng):
    """Returns the queries by name, and the statements that define them and their tables."""
    queries = {f"q{number}": random_query(rng) for number in range(300)}
    views = [f"CREATE VIEW {name} AS {select_sql(*query)};" for name, query in queries.items()]
    return queries, [table_sql(table) for table in TABLES] + views


def copy_without_keys(database):
    """The copy takes stray rows. SQLite enforces no foreign key unless it's asked to."""
    loose = sqlite3.connect(":memory:")
    loose.executescript(re.sub(r", UNIQUE \(.*?\)", "", "\n".join(database.iterdump())))
    return loose

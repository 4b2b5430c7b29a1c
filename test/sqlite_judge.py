"""Reads the program's answers back, and sets them beside SQLite's."""
import re
import sqlite3

from program import agree


def file_in_both(statements):
    """Adds the statements to the catalog, and returns a SQLite database that has them too."""
    with open("all.sql", "w") as file:
        file.write("\n".join(statements))
    database = sqlite3.connect(":memory:")
    database.executescript("\n".join(statements))
    assert "undecided" not in agree("add", "all.sql").stdout
    return database


def rows(database, view):
    return set(database.execute(f"SELECT * FROM {view}"))


def parse_csv(text, read_cell=int):
    """Returns the rows below the header. No cell may need quotes."""
    return [tuple(read_cell(cell) if cell else None for cell in line.split(",")) for line in text.splitlines()[1:]]


class Listings:
    """What `show`, `duplicates` and `hierarchy` say of these queries."""

    def __init__(self, names):
        self.reduced = {name: re.search("^Reduced: (.*)$", agree("show", name).stdout, re.M)[1] for name in names}
        self.groups = [line.split(", ") for line in agree("duplicates").stdout.splitlines()]
        self.links, path = [], []
        for line in agree("hierarchy").stdout.splitlines():
            path[(len(line) - len(line.lstrip())) // 2 :] = [line.split()[0]]
            if len(path) > 1:
                self.links.append(tuple(path[-2:]))
        assert len(self.groups) > 10 and len(self.links) > 100

    def judge(self, database):
        """Checks all of that on the rows that the database has now."""
        answers = {name: rows(database, name) for name in self.reduced}
        for name, sql in self.reduced.items():
            assert set(database.execute(sql)) == answers[name], name
        for group in self.groups:
            assert all(answers[name] == answers[group[0]] for name in group), group
        for broad, narrow in self.links:
            assert answers[broad] >= answers[narrow], (broad, narrow)

# Notes

## Rules that always hold
1. Two queries are called duplicates only with a mapping in each direction that anyone can check, and then they give the same rows on every database that obeys the declared keys, even one with nulls. A query is filed as narrower than another only if the other gives every row that it gives.
2. Evidence is true as it's printed. A counterexample really gives a row in one query that the other lacks, on a database that its tables could hold and that obeys every key. In a mapping, one name means one row.
3. A search that runs out of steps, or that a circle of foreign keys leaves open, is recorded as undecided, and never as a yes or a no. A pair stays on record until it's decided or removed.
4. A query's reduced form uses only its own tables, and gives the same rows if the keys hold.
5. `run` prints exactly the rows that the query as written gives on my data, or stops, and the same goes for the queries that it's built on. No row of my data is skipped or altered. Without `--lenient`, a broken key stops the run. With it, each key that `run` checks and my data breaks gets its warning, and no other key does.
6. What I was told is filed stays filed. A refusal never changes it, and a filed table's keys never change. A crash, a full disk or another run never leaves half a change, and a damaged catalog is refused and not written over.
7. A query is never filed as something simpler than, or on something other than, what my files gave it. So one that uses more than joins and equalities is refused by name, and none is filed on a definition that the same `add` changes.
8. A statement counts as already there only if it gives the filed query's rows on any data, even with strays.
9. One `--save` folder holds one comparison.

## Other rules
### Reading SQL
- Names are the same whatever their case, and tables and queries share them. On the command line a name has no brackets.
- A column's type only says whether it holds numbers or text. Dates are text and yes/no is a number. `TRUE` and `#1/2/2020#` aren't read.
- A line of SQL ends in LF, CR LF or CR, and so does a `--` comment.
- `/* Comments */` don't nest. A `*/` outside any comment, quotes or brackets stops the whole `add`, since it's usually the end of a comment that held another. `*/*` is a star and then a comment.
- Semicolons don't end a statement if the next word, in any case and after any comments, is `UNION`, `INTERSECT`, `EXCEPT` or `MINUS`. That's so after any statement, even a `CREATE TABLE`. Any other semicolon ends one, and so does the file's end.
- A file that isn't UTF-8, or has an unclosed quote or comment, stops the whole `add`.
- A query that compares a number with text is refused. So is double-quoted text that's also the name of one of its columns, and parentheses nested more than 1,000 deep.
- The names after `ORDER BY` aren't looked up.

### Filing
- Statements can come in any order, across all the files of one `add`. It goes round them in order, filing each whose sources are ready. That decides which of two statements gets a name, and which query is older. A source that's already there holds nothing up. A table takes its name at its own turn, or at that of an earlier table whose foreign keys lead to it.
- Every query in a circle is refused, even one that's filed in those very words.
- A definition differs from the filed query even if it only has other aliases or column names, or the same sources or conditions in another order, or an equality's sides swapped. `*` is the same as its columns, `ON` as `WHERE`, and `x IS NOT NULL` as `x = x`. A table can't be changed or removed.
- A query that selects from another takes in that one's reduced form, and mappings list those tables. The other can't be removed without it.
- A group goes by the name of its oldest query.

### Refused statements
- A refused statement defines a name if it's a `CREATE` of a table, view or procedure or an `ALTER VIEW … SELECT`, even in an unsupported form such as `CREATE OR REPLACE VIEW dbo.Query1`, or after a missing semicolon. There, and in an `ALTER TABLE`, a name without brackets or quotes is one run of letters, digits, `_`, `$`, `#`, `@` and any characters beyond ASCII other than spaces. So it's the whole of `Orders$` or `2020Sales`, though such names need brackets to be accepted.
- A refused definition of `dbo.Orders` or `archive.Orders` counts as one of Orders.
- In finding a refused statement's names, every kind of space separates words. Keywords are whole runs too, so `ADD Unique$ INT` adds a column, but `CREATE` and `ALTER` count even at the end of a run, as after `$$` or a byte-order mark.
- An `ALTER TABLE` changes nothing if it's `ADD CONSTRAINT`, `ADD PRIMARY KEY`, `ADD FOREIGN KEY`, `ADD UNIQUE` or `OWNER TO`, with no comma outside parentheses.
- An `ALTER TABLE` is found wherever it is in a statement, as after `GO` or a missing semicolon, and may be MySQL's `ALTER IGNORE TABLE` or `ALTER ONLINE TABLE`. The comma that keeps one from being harmless may be anywhere in the statement, up to the semicolon that ends it.
- Of the faults of a statement that could be read, a change is reported first, and then a refused source. A query in a circle gets the catalog's own reason, such as a missing source or a taken name, and names a refused source only if there's no such reason.

### Keys
- A table has at most one primary key, whose columns become NOT NULL. A foreign key refers to the whole of a primary or unique key, by default the primary, with matching kinds. Its parent is found as a name in FROM is. A bad key or a refused parent refuses the statement.
- A key is the same whatever the order of its columns, and stating it twice is harmless. So is a unique key on the primary key's columns. Messages and mappings list a key's columns as they were first declared.
- A key that names a column twice is bad. `CONSTRAINT name` is read only before a key.
- An `ALTER` gives its key to the definitions that its name stands for, in any order, and is refused if any of them is. An accepted one isn't counted, and a refused one holds nothing back.
- A refused `ALTER` gives its key to no definition. Of two that give a table different primary keys, the later is refused.
- A definition that's refused for its other keys stays refused, even if it's only its `ALTER`s that give it those.
- If a definition differs from the filed table in both its columns and its keys, the columns are reported. The NOT NULL that a primary key brings counts as part of the key.

### Comparing
- The order of a query's columns matters, and their names don't. Two queries that give the same columns in another order aren't duplicates.
- Where a table has several foreign keys on the same columns to one parent, a promised row's name also has each column that's referred to, as in `Parts(ID = l.Part)` or `Bins(Aisle = l.A, Shelf = l.S)`. Keys on (A, S) and on (S, A) are on the same columns.
- A query whose conditions contradict each other is filed below all others with as many columns. Its reduced form has no tables, so its mapping is empty. If the contradiction rests on keys, `compare` lists the mergings that show it.
- `compare` never changes the catalog. It reports a search of its own that runs out of steps as undecided, and only `retry` records a new answer for an undecided pair.
- A circle of foreign keys leaves a question open only if neither a mapping nor a finite database is found that settles it. `undecided` lists such a pair, and more steps may not decide it. If no finite database is found for a query at all, that's every pair of its width in which it's the narrower and no mapping is found.
- `--save` never replaces a file, and makes no folder if there's nothing to save. Anything named only-first or only-second counts as an earlier comparison, even an empty folder or what an interrupted save left. Then it prints the comparison, writes nothing and exits with 2, even if there's nothing to save.

### Running
- In CSV, the header names the columns, in any order, and others are ignored. An empty cell is a null, and in a file of several columns, blank lines are skipped. Numbers are plain decimals, compared exactly, so 1.50 equals 1.5.
- `run` sorts its lines as text. A lenient run that stops prints its reason, and no warnings.
- A row breaks a primary or unique key if an earlier row has the same values in it, and the message names the earliest. It breaks a foreign key if no row of the parent matches it, not even a stray. A row that breaks two keys counts for both. Warnings are sorted by file name, then by line number, and then as text.
- A warning's count has commas, as other counts do: `1,200 rows break this key`. File names are sorted by their bytes, so capitals come first. Two keys whose warnings read the same each get a line.

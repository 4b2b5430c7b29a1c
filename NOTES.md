# Notes

## Rules that always hold
1. Two queries are called duplicates only with a mapping in each direction that anyone can check, and then they give the same rows on every database that obeys the declared keys, even one with nulls. A query is filed as narrower than another only if the other gives every row that it gives.
2. Evidence is true as it's printed. A counterexample really gives a row in one query that the other lacks, on a database that its tables could hold and that obeys every key. In a mapping, one name means one row.
3. A search that runs out of steps, or that a circle of foreign keys leaves open, is recorded as undecided, and never as a yes or a no. A pair stays on record until it's decided or removed.
4. A query's reduced form uses only its own tables, and gives the same rows if the keys hold.
5. `run` prints exactly the rows that the query as written gives on my data, or stops, and the same goes for the queries that it's built on. No row of my data is skipped or altered. Without `--lenient`, a broken key stops the run. With it, each key that `run` checks and my data breaks gets its warning, and no other key does.
6. What I was told is filed stays filed. A refusal never changes it, and a filed table's keys never change. A crash, a full disk or another run never leaves half a change, and a damaged catalog is refused and not written over.
7. A query is never filed as something simpler than, or on something other than, what my files gave it. So one that uses more than joins and equalities is refused by name, and none is filed on a definition that the same `add` changes.
8. A statement counts as already there only if it gives the filed query's rows on any data, even with strays.
9. One `--save` folder holds one comparison.

## Other rules
- Queries arrive as SQL text, in the style that desktop databases write it. The program doesn't open their own files.
- The order of a query's columns matters, and their names don't. Two queries that give the same columns in another order aren't duplicates.
- A key is the same whatever the order of its columns, and stating it twice is harmless. So is a unique key on the primary key's columns. Messages and mappings list a key's columns as they were first declared. Foreign keys on (A, S) and on (S, A) are on the same columns, so if they have one parent, the rows that they promise both name its columns.
- A key that names a column twice is bad. `CONSTRAINT name` is read only before a key.
- A table that's filed without its keys can't get them later. So an export whose key `ALTER`s an earlier version refused is now refused as having other keys, with its queries, and needs a new catalog.
- A table doesn't wait for a key whose `ALTER` is refused. It's filed without that key, for good, so the mended export needs a new catalog too.
- A refused `ALTER` gives its key to no definition. Of two that give a table different primary keys, the later is refused.
- A definition that's refused for its other keys stays refused, even if it's only its `ALTER`s that give it those.
- If a definition differs from the filed table in both its columns and its keys, the columns are reported. The NOT NULL that a primary key brings counts as part of the key.
- Text is compared with regard to case, as in standard SQL.
- A column holds any number or any text, and its type only says which. Dates are text and yes/no is a number. `TRUE` and `#1/2/2020#` aren't read.
- A containment that no one mapping shows has no link in the hierarchy and no warning, and `undecided` doesn't list it. Only `compare` calls it undecided and says why.
- Names are the same whatever their case, and tables and queries share them. On the command line a name has no brackets.
- Statements can come in any order, across all the files of one `add`.
- An `add` goes round its statements in order, filing each whose sources are ready. That decides which of two statements gets a name, and which query is older. A source that's already there holds nothing up. A table takes its name at its own turn, or at that of an earlier table whose foreign keys lead to it.
- A later `add` doesn't remember a refusal, so a database that's exported as one file for each query has to be added in one go.
- Every query in a circle is refused, even one that's filed in those very words.
- A refused definition of `dbo.Orders` or `archive.Orders` counts as one of Orders.
- In finding a refused statement's names, every kind of space separates words. Keywords are whole runs too, so `ADD Unique$ INT` adds a column, but `CREATE` and `ALTER` count even at the end of a run, as after `$$` or a byte-order mark.
- An `ALTER TABLE` is found wherever it is in a statement, as after `GO` or a missing semicolon, and may be MySQL's `ALTER IGNORE TABLE` or `ALTER ONLINE TABLE`. The comma that keeps one from being harmless may be anywhere in the statement, up to the semicolon that ends it.
- An `ALTER TABLE` doesn't hold back a new query that reaches its table only through a filed query, which the `add` doesn't define. That's filed on the old columns.
- MySQL's `RENAME TABLE a TO b` and SQL Server's `sp_rename` change no name, and `ALTER TABLE a RENAME AS b` changes only a.
- Of the faults of a statement that could be read, a change is reported first, and then a refused source. A query in a circle gets the catalog's own reason, such as a missing source or a taken name, and names a refused source only if there's no such reason.
- A definition is also different if it has other aliases or column names, or the same sources or conditions in another order, or an equality's sides swapped. `*` is the same as its columns, `ON` as `WHERE`, and `x IS NOT NULL` as `x = x`. A table can't be changed or removed.
- An early version let a `--` comment run on past a CR, and a query that it misread is compared as it was filed. If a filed statement mixes CR and LF so that it reads both ways, and a `retry` has since reduced one of its sources, it's unknown which was filed. Any definition is then refused as different.
- Several semicolons in a row before `UNION` and its like count as one, and end nothing. That's so after any statement, even a `CREATE TABLE`.
- A line of SQL ends in LF, CR LF or CR, and so does a `--` comment.
- A file that isn't UTF-8, or has an unclosed quote or comment, stops the whole `add`.
- A query that compares a number with text is refused. So is double-quoted text that's also the name of one of its columns, and parentheses nested more than 1,000 deep.
- The names after `ORDER BY` aren't looked up.
- A query whose conditions contradict each other is filed below all others with as many columns. Its reduced form has no tables, so its mapping is empty. If the contradiction rests on keys, `compare` lists the mergings that show it.
- A query that selects from another takes in that one's reduced form, and mappings list those tables. The other can't be removed without it.
- A group goes by the name of its oldest query.
- `compare` never changes the catalog. It reports a search of its own that runs out of steps as undecided, and only `retry` records a new answer for an undecided pair.
- `duplicates` and `hierarchy` warn on standard error while any pair is undecided.
- A counterexample has at most one row for each table in the reduced query's FROM, and the rows that foreign keys need. Outside foreign keys' columns, it has nulls only if it wouldn't work without them.
- A circle of foreign keys leaves a question open only if neither a mapping nor a finite database is found that settles it. `undecided` lists such a pair, and more steps may not decide it. If no finite database is found for a query at all, that's every pair of its width in which it's the narrower and no mapping is found.
- `--save` never replaces a file, and makes no folder if there's nothing to save. Anything named only-first or only-second counts as an earlier comparison, even an empty folder or what an interrupted save left.
- In CSV, the header names the columns, in any order, and others are ignored. An empty cell is a null and `""` is an empty text. Numbers are plain decimals, compared exactly, so 1.50 equals 1.5. A null in a NOT NULL column stops the run.
- In a CSV file of one column, a blank line is a row with a null, even if it's the last. In a wider file, blank lines are skipped.
- `run` prints each row once, with the lines sorted as text.
- If a key is broken, `--lenient` also needs the file of a table without keys that the reduced form had dropped, as when only the keys kept the query from giving a row.
- A lenient run that stops prints its reason, and no warnings.
- A warning's count has commas, as other counts do: `1,200 rows break this key`. File names are sorted by their bytes, so capitals come first. Two keys whose warnings read the same each get a line.
- `CHAR(n)` is only for values. In a counterexample's heading, a column's name has U+FFFD for a control character, and lacks any mark of direction.
- An invisible character stuck to a keyword or a name can hide what a refused statement defines, so that it holds nothing back.
- A query that an older version filed wrongly stays until it's removed.

# Reviews

## 2027-01-09, at 5f5aa84

### What I tried
- 2,000 random schemas with composite keys, circles and layered queries, half of them filed with few `--steps` and then retried. SQLite and a separate key check judged the links, reduced forms, saved counterexamples, and lenient rows and warnings. There was no wrong answer and no panic.
- 42 office-like schemas of up to 120 tables, a circle of 3,000 tables, tables of 200 columns, and runs with up to 30 lookups.
- By hand: bad keys, two exports with the same names, redefined queries, odd names and text, odd and cut CSV, a cut catalog, links, 30 adds at once, and adding what `show` prints.

### Bugs, worst first

**1. A different definition counts as already there, and `run --lenient` then prints the other one's rows.**

    shop.sql:
    CREATE TABLE Customers (ID INT PRIMARY KEY);
    CREATE TABLE Orders (ID INT PRIMARY KEY, Customer INT NOT NULL REFERENCES Customers);
    CREATE VIEW Valid AS SELECT o.* FROM Orders o JOIN Customers c ON c.ID = o.Customer;
    CREATE VIEW Billed AS SELECT o.ID FROM Orders o;

    new.sql:
    CREATE VIEW Billed AS SELECT o.ID FROM Valid o;
    CREATE VIEW Report AS SELECT ID FROM Billed;

    data/Customers.csv:    data/Orders.csv:
    ID                     ID,Customer
    1                      10,1
                           11,7

    agree add shop.sql; agree add new.sql; agree run Report data --lenient

- Right: the second Billed is refused, and Report with it, since NOTES.md says that a different definition under the same name is refused. Failing that, Report gives only 10, as it does in SQLite, and in `agree` if the first Billed is left out (rules 5 and 8).
- Seen: the second `add` says "Already there: 1" and exits with 0. Report gives 10 and 11, with only the usual warning about the key. One `add` of both files does the same. So someone who points a query at Valid to leave out the strays still gets them.

**2. One stray row makes a lenient run's time and memory grow with the square of the rows.** L0 to L15 are each `(ID INT PRIMARY KEY, Name TEXT)`, with the row `1,x`, which L0.csv has twice. Staff has 6,000 rows, each with its own ID, the City Oslo and 1 in every k.

    CREATE TABLE Staff (ID INT PRIMARY KEY, City TEXT, k0 INT NOT NULL REFERENCES L0, … k15 …);
    CREATE VIEW Details AS SELECT s.ID, s.City, L0.Name AS n0, … L15.Name AS n15
      FROM Staff s JOIN L0 ON s.k0 = L0.ID … JOIN L15 ON s.k15 = L15.ID;
    CREATE VIEW Pairs AS SELECT a.ID AS One, b.ID AS Other FROM Details a JOIN Details b ON a.City = b.City;
    CREATE VIEW Near AS SELECT Other FROM Pairs WHERE One = 1;

    agree run Near data --lenient

- Right: 6,000 rows in well under a second. Without the stray, `run` takes 0.03 s and 16 MB. With the stray and 15 lookups in place of 16, even 100,000 rows take under 3 s.
- Seen: 32 s and 9 GB. It's 1 GB at 2,000 rows and 4 GB at 4,000, so 10,000 would need about 25 GB. README.md says only that a lenient run "takes longer".

**3. A lenient run takes minutes if many lookup tables each repeat an ID.** Take Staff and Details from bug 2, with 30 lookups of 500 rows each, and 100,000 rows of Staff with random k's. Add a second row with ID 1 and another Name to each lookup, and run `agree run Details data --lenient`.
- Right: seconds, since the strays add only 6% to the answer. SQLite loads the files and gives the 106,119 rows in under 4 s.
- Seen: 127 s. It's 25 s if only one lookup has the repeat, and a plain `run` on clean data takes 22 s.

**4. A printed counterexample is false if a query's text has a line break or a tab.**

    CREATE TABLE T (ID INT, Address TEXT);
    CREATE VIEW A AS SELECT ID FROM T WHERE Address = '1 High St
    Leeds';
    CREATE VIEW B AS SELECT ID FROM T WHERE ID = 5;

    agree compare B A

- Right: a database on which A really gives the row (SPEC.md, and rule 3).
- Seen: "B lacks the row (1), which A gives on this database", whose one Address is `'1 High St�Leeds'`, with U+FFFD for the line break. A gives nothing on that. A tab or a CR is replaced likewise, and a right-to-left mark is dropped. The verdict and the files of `--save` are right.

### For the owner to decide
README.md or NOTES.md names each of these. I tried them, and they could mislead someone.
- **A refused statement can leave false duplicates.** After `ALTER TABLE T ADD CONSTRAINT p PRIMARY KEY (ID) ADD Y INT`, which has no comma, `SELECT *` is called a duplicate of a query on T's old columns. The same follows `DROP TABLE O; RENAME TABLE Staging TO O`. A foreign key is still relied on after `DROP TABLE Customers CASCADE`. Only the `add` complains.
- **A later `add` forgets a refusal,** so a query from a second export is filed on the first export's Query1, with exit code 0.
- **One refused key is lost for good.** With `GO` in place of the semicolons between two key `ALTER`s, both tables are filed without keys, and mending the file needs a new catalog.
- **`a = 'Paris' AND a = 'paris'`** is called a duplicate of an unrelated query that gives no rows, though it gives rows in a database that ignores case.
- **`hierarchy` omits a true containment that depends on nulls,** with no warning, and `undecided` is empty.
- **A counterexample may put 3 in a yes/no column and `'t4'` in a date.**

These aren't named there:
- **A query with no join "may have a redundant join",** however many steps `retry` gets. Take `T0 (ID INT PRIMARY KEY, a INT NOT NULL UNIQUE REFERENCES T1)`, a T1 with two such columns that refer to T0, and `SELECT ID FROM T0`. It errs on the safe side, but the catalog's count of undecided searches never clears.
- **A promised row's name doubles with each step along a key of two columns.** A mapping is 29 KB for a chain of 10 lookups and 1.8 MB for 16, which nobody can check by hand.
- **A CSV file that's a link out of the data folder is refused,** with advice about package.stet that a user can't follow. A link to the whole folder works.
- **`[A/B]` and `[A%2FB]` share one CSV file,** so `--save` stops halfway if it needs both.

## 2027-01-09, at 4f53f7e

The code is the same as in the review above, so its four bugs are still open. I looked elsewhere.

### What I tried
- 7,000 random schemas, each put through adds, removals and retries with few `--steps`, and then compared with a catalog filed in one go. With 490,000 comparisons on them, there was no panic, and no hierarchy that depended on the history where all was decided.
- 12,000 random sets of files with clashing names, `ALTER`s and stray tokens, each added twice. There was no panic, and the second `add` never filed more.
- 407 random joins on clean data of 260,000 rows. Each gave SQLite's rows in under 5 s.
- 39 office-like schemas with circles, one-to-one keys and composite keys, with 500 to 10,000 queries. Also wide tables, 128 joins in a query, and a hierarchy of 8,192 groups.
- By hand: names in other scripts, SQL in other dialects or inside other SQL, a cut SQL file, CSV with stray CRs and quotes, pipes, a full output, catalogs from three earlier versions, and 150 kills of an `add`.

### Bugs, worst first

**1. An `ALTER TABLE` holds nothing back if its table's name has a `$`, or a Thai or Hindi vowel sign, outside brackets. That leaves false duplicates.**

    CREATE TABLE [Orders$] (ID INT);
    ALTER TABLE Orders$ ADD Note TEXT;
    CREATE VIEW Everything AS SELECT * FROM [Orders$];
    CREATE VIEW IDs AS SELECT ID FROM [Orders$];

    agree add shop.sql; agree duplicates

- Right: the table and both queries are refused, as they are if it's named Größe (rule 10, and "Tables that the export alters" in README.md). SQLite runs this file, and gives Everything two columns and IDs one.
- Seen: only the `ALTER` is refused, and `duplicates` prints "Everything, IDs". It's the same for `ลูกค้า` and `ग्राहक` (both mean customer), which SQLite also reads, and for `Orders#2` and `2020Sales`.
- It can also hit the wrong table. `ALTER TABLE Orders$Old ADD x INT` gets a table Orders refused, as "it is changed at" that line.

**2. A refused definition with such a name is reported under another name, and what's built on it is filed on another file's query.**

    a.sql:
    CREATE TABLE T (ID INT);
    CREATE VIEW [Sales$] AS SELECT ID FROM T;

    b.sql:
    CREATE TABLE T (ID INT);
    CREATE VIEW Sales$ AS SELECT ID FROM T WHERE ID = 5;
    CREATE VIEW Report AS SELECT ID FROM [Sales$];

    agree add a.sql b.sql; agree duplicates; agree run Report data

- Right: b.sql's Sales$ is refused, and Report with it (rule 8). In SQLite, with 1 and 5 in T, b.sql's Report gives only 5.
- Seen: "Sales was refused", though nothing has that name. Report is filed, is called a duplicate of a.sql's [Sales$], and gives 1 and 5.
- It can also refuse a good query. After `CREATE TABLE Orders (ID INT); CREATE TABLE Orders$Old (ID INT);`, a query on Orders is refused as "it selects from Orders, which was refused", though Orders is filed.

**3. Filing takes minutes if a circle with a unique key has other foreign keys beside it.**

    CREATE TABLE Staff (ID INT PRIMARY KEY, Name TEXT, Mentor INT NOT NULL UNIQUE REFERENCES Staff,
      CreatedBy INT NOT NULL REFERENCES Staff, ChangedBy INT NOT NULL REFERENCES Staff);
    CREATE VIEW Mentors AS SELECT m.ID FROM Staff m JOIN Staff s ON s.Mentor = m.ID;
    CREATE VIEW Seniors AS SELECT m.ID FROM Staff m JOIN Staff s ON s.Mentor = m.ID
      JOIN Staff t ON t.Mentor = s.ID;
    CREATE VIEW q0 AS SELECT ID FROM Staff WHERE Name = 'n0';   -- and so on, to q9999

    agree add staff.sql; agree retry

- Right: seconds. Without CreatedBy and ChangedBy, which no query uses, `add` takes 6.5 s and `retry` 0.4 s, for the same hierarchy and undecided pairs. `add --steps 10000` gets those in under 10 s too. README.md says that such a circle leaves questions undecided, but not that it's slow.
- Seen: 128 s for the `add`, and 116 s for a `retry` that decides one search of 20,003.
- With 10,000 random queries of up to three joins, on such a Staff with Customers and Orders, it's 65 s, against 2 s without UNIQUE. If Staff's only foreign keys are two like Mentor, I stopped the `add` at 280 s, with nothing saved.

### For the owner to decide
README.md or NOTES.md names each of these, or it follows from them.
- **A query that its own file goes on to change stays filed as it first was.** After `CREATE VIEW Big AS SELECT ID FROM T; ALTER VIEW Big AS SELECT ID FROM T WHERE ID > 5;`, the `add` says that Big was refused, but `duplicates` lists it with a query on all of T. `CREATE OR REPLACE VIEW` does the same. An altered table is held back, so should a query be (rule 7)?
- **A later `add` forgets an `ALTER TABLE`.** Add a table, then a file that gives it a column, and then `SELECT *` on it. The last `add` exits with 0, and calls that a duplicate of a query on the old columns.
- **An export that quotes every cell has no null text,** so `Email IS NOT NULL` keeps the row `"1",""`.
- **A blank last line in a CSV file of one column adds a null** to the answer, with no warning.

These aren't named there:
- **A SQL file that's cut short can file a simpler query,** since its last statement needs no semicolon. Cut before its WHERE, a query is called a duplicate of one with no filter, and the `add` exits with 0.
- **A semicolon before `UNION` files the first half under the query's name.** The second half is refused as "a statement", and `duplicates` lists the query with others that equal its first half.
- **A `CREATE VIEW` inside a function's `$$` body, or in a `#` comment, is filed** if a semicolon comes before it there. It takes the name, so a real query of that name further down is refused.
- **Some MySQL queries are lost without being named:** one in `/*!50001 … */`, with exit code 0, and any between two `INSERT`s that each have a `\'`.

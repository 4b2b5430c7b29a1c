// What `add` reads and files, and what counts as already there.
import tasks
import server/scenarios { CommandResult, run_command, write_file }
import ../batch { Script }
import ../catalog { Catalog }
import ../intake
import ../main { office, output_of, refusing, trouble, with_office, with_tool }
import ../problem { BrokenFile }
import ../search { default_steps }
import ./fixtures { add_in_a_hurry }

test "queries are filed, in any order of files, and stay filed" with scenarios {
  with_tool(() => {
    expect output_of("add more.sql office.sql")
      == "Added 1 table and 6 queries.\nThe catalog has 6 queries in 4 groups."
    expect output_of("add more.sql")
      == "Added 0 tables and 0 queries. Already there: 2.\nThe catalog has 6 queries in 4 groups."
    expect output_of("duplicates") == "everyone, roster\nin_oslo, [Oslo copy]"
  })
}

test "a query keeps its turn when a later file repeats its source" with scenarios {
  with_tool(() => {
    write_file("early.sql", "CREATE VIEW in_oslo AS SELECT name FROM everyone;")
    write_file("base.sql", office.lines()[..2].join("\n"))
    expect refusing("base.sql early.sql office.sql")
      .starts_with("office.sql:3: in_oslo was refused: a different query has that name")
    expect output_of("duplicates") == "everyone, in_oslo"
  })
}

test "a refused statement is named, and the rest are filed" with scenarios {
  with_office(() => {
    write_file(
      "odd.sql",
      """
        CREATE VIEW counts AS SELECT city FROM staff
          GROUP BY city;
        DROP TABLE staff;
        CREATE VIEW typo AS SELECT nmae FROM staff;
        CREATE VIEW cities AS SELECT city FROM staff;
        """,
    )

    expect run_command("add odd.sql") == CommandResult {
      exit_code: 1,
      stdout: "Added 0 tables and 1 query. Refused: 3.\nThe catalog has 5 queries in 4 groups.\n",
      stderr: """
        odd.sql:2: counts was refused: found GROUP, but only inner joins and equalities are supported
        odd.sql:3: a statement was refused: expected CREATE, but found DROP
        odd.sql:4: typo was refused: there's no column nmae

        """,
    }
  })
}

test "a comment ends with its line, in a file whose lines end in CR" with scenarios {
  with_office(() => {
    write_file(
      "mac.sql",
      "CREATE VIEW romans AS SELECT name FROM staff -- just Rome\rWHERE city = 'Rome';\r"
        + "CREATE VIEW cities AS SELECT city FROM staff;\r",
    )

    expect output_of("add mac.sql").starts_with("Added 0 tables and 2 queries.")
    expect output_of("duplicates") == "in_oslo, [Oslo copy]"
  })
}

test "a comment that holds another stops the add, and a star before one doesn't" with scenarios {
  old_sql = """
    CREATE TABLE Orders (ID INT NOT NULL, City TEXT);
    /* Retired /* see the memo */ in 2019;
    CREATE VIEW Local AS SELECT ID FROM Orders;
    */
    CREATE VIEW Local AS SELECT ID FROM Orders WHERE City = 'Oslo';
    CREATE VIEW Everyone AS SELECT ID FROM Orders;
    """

  stars = """
    CREATE TABLE Orders (ID INT NOT NULL, City TEXT);
    /* from old/*.sql */
    CREATE VIEW Everyone AS SELECT */* all */ FROM Orders; -- */
    CREATE VIEW Odd AS SELECT * FROM Orders WHERE City = '*/';
    """

  with_tool(() => {
    write_file("old.sql", old_sql)
    expect run_command("add old.sql") == trouble("old.sql:4: a */ closes no comment")
    write_file("stars.sql", stars)
    expect output_of("add stars.sql")
      == "Added 1 table and 2 queries.\nThe catalog has 2 queries in 2 groups."
  })
}

test "each definition that a missing semicolon runs together is refused by name" with scenarios {
  with_office(() => {
    write_file(
      "odd.sql",
      "CREATE VIEW a AS SELECT 1\nCREATE VIEW b AS SELECT 2\nCREATE TABLE c (x INT)",
    )
    expect refusing("odd.sql") == """
      odd.sql:2: a was refused: found CREATE, but only inner joins and equalities are supported
      odd.sql:2: b was refused: a semicolon is missing before it
      odd.sql:3: c was refused: a semicolon is missing before it
      Added 0 tables and 0 queries. Refused: 3.
      The catalog has 4 queries in 3 groups.
      """
  })
}

test "a union is refused whole, even with a semicolon after each SELECT" with scenarios {
  mail = """
    CREATE TABLE Customers (Name TEXT);
    CREATE TABLE Suppliers (Name TEXT);
    CREATE VIEW Every AS SELECT Name FROM Customers;
    CREATE VIEW Both AS SELECT Name FROM Customers; -- and those we buy from
    UNION SELECT Name FROM Suppliers;
    CREATE VIEW Labels AS SELECT Name FROM Both;
    CREATE VIEW Others AS SELECT Name FROM Customers; except SELECT Name FROM Suppliers;
    """

  with_tool(() => {
    write_file("mail.sql", mail)
    expect refusing("mail.sql") == """
      mail.sql:5: Both was refused: found UNION, but only inner joins and equalities are supported
      mail.sql:7: Others was refused: found except, but only inner joins and equalities are supported
      mail.sql:6: Labels was refused: it selects from Both, which was refused
      Added 2 tables and 1 query. Refused: 3.
      The catalog has 1 query in 1 group.
      """
  })
}

test "a definition is already there, whatever the case of its names" with scenarios {
  sql = """
    CREATE TABLE Staff (ID INT NOT NULL, Name TEXT, City TEXT, Boss INT);
    CREATE VIEW Everyone AS SELECT Name FROM Staff;
    CREATE VIEW Romans AS SELECT Name FROM Staff WHERE City = 'Rome';
    """

  with_office(() => {
    write_file("other.sql", sql)
    expect output_of("add other.sql").starts_with("Added 0 tables and 1 query. Already there: 2.")
  })
}

test "a definition is already there, even if a retry has reduced its source since" with scenarios {
  with_office(() => {
    _ = add_in_a_hurry()
    write_file("upper.sql", "CREATE VIEW upper AS SELECT name FROM twice")
    _ = output_of("add upper.sql")
    _ = output_of("retry")
    write_file("upper.sql", "CREATE VIEW upper AS\nSELECT name FROM twice")
    expect output_of("add upper.sql").starts_with("Added 0 tables and 0 queries. Already there: 1.")
  })
}

const billing = """
  CREATE TABLE Customers (ID INT PRIMARY KEY, Name TEXT);
  CREATE TABLE Orders (ID INT PRIMARY KEY, Customer INT NOT NULL REFERENCES Customers);
  CREATE VIEW Valid AS SELECT o.* FROM Orders o JOIN Customers c ON c.ID = o.Customer;
  CREATE VIEW Billed AS SELECT o.ID FROM Orders o;
  CREATE VIEW Pairs AS SELECT a.Name AS X, b.Name AS Y FROM Customers a JOIN Customers b ON a.ID = b.ID;
  CREATE VIEW Names AS SELECT X AS One, X AS Two FROM Pairs;
  """

const new_billing = """
  CREATE VIEW Billed AS SELECT o.ID FROM Valid o;
  CREATE VIEW Report AS SELECT ID FROM Billed;
  CREATE VIEW Names AS SELECT X AS One, Y AS Two FROM Pairs;
  create view VALID as select O.*
    from [orders] as O join customers C on C.id = customer;
  """

test "a definition with other sources or columns is refused, even if it's equivalent"
    with scenarios {
  refusals = """
    new.sql:1: Billed was refused: a different query has that name, so remove it first
    new.sql:3: Names was refused: a different query has that name, so remove it first
    new.sql:2: Report was refused: it selects from Billed, which was refused
    """

  with_tool(() => {
    write_file("shop.sql", billing)
    write_file("new.sql", new_billing)
    totals = "Already there: 1. Refused: 3.\nThe catalog has 4 queries in 3 groups."
    expect output_of("add shop.sql")
      == "Added 2 tables and 4 queries.\nThe catalog has 4 queries in 3 groups."
    expect refusing("new.sql") == "{refusals}\nAdded 0 tables and 0 queries. {totals}"
    expect refusing("shop.sql new.sql -c at_once")
      == "{refusals}\nAdded 2 tables and 4 queries. {totals}"
  })
}

// Changes one byte of valid SQL, or truncates it there.
test "damaged input doesn't hang or crash the program" (position: u16, new_byte: u8?) {
  var input = copy office.bytes
  index = Int(position) % input.size
  if new_byte is some(byte) { input[index] = byte } else { input.truncate(index) }
  script = Script { file: "in", sql: input.utf8_lossy() }
  expect tasks.isolated(limits: tasks.Limits { cpu: :total(1s), memory: 1 << 28 }, () => {
    var catalog = Catalog()
    _ = intake.add_scripts(edit catalog, [script], default_steps) catch BrokenFile(_) {
      return true
    }

    catalog.check()
  })
}

// What an ALTER TABLE that changes its table holds back.
import server/scenarios { write_file }
import ../main { refusing, with_tool }

const shop = """
  CREATE TABLE Orders (ID INT NOT NULL, City TEXT);
  ALTER TABLE Orders ADD Note TEXT;
  CREATE VIEW Everything AS SELECT * FROM Orders;
  CREATE VIEW Short AS SELECT ID, City FROM Orders;
  """

test "a table that the export alters is refused, so a corrected file can be added" with scenarios {
  with_tool(() => {
    write_file("shop.sql", shop)
    expect refusing("shop.sql") == """
      shop.sql:2: a statement was refused: expected CREATE, but found ALTER
      shop.sql:1: Orders was refused: it is changed at shop.sql:2
      shop.sql:3: Everything was refused: it selects from Orders, which was refused
      shop.sql:4: Short was refused: it selects from Orders, which was refused
      Added 0 tables and 0 queries. Refused: 4.
      The catalog has 0 queries in 0 groups.
      """

    write_file(
      "mended.sql",
      """
        DROP TABLE IF EXISTS Orders;
        CREATE TABLE Orders (ID INT NOT NULL, City TEXT, Note TEXT);
        ALTER TABLE Orders ADD CONSTRAINT pk PRIMARY KEY (ID, City);
        ALTER TABLE Orders OWNER TO bo;
        CREATE VIEW Everything AS SELECT * FROM Orders;
        CREATE VIEW Short AS SELECT ID, City FROM Orders;
        """,
    )
    expect refusing("mended.sql") == """
      mended.sql:1: a statement was refused: expected CREATE, but found DROP
      mended.sql:4: a statement was refused: expected CREATE, but found ALTER
      Added 1 table and 2 queries. Refused: 2.
      The catalog has 2 queries in 2 groups.
      """

    // This time, only the catalog has the table.
    write_file(
      "later.sql",
      """
        CREATE VIEW Numbered AS SELECT ID, City FROM Orders WHERE ID IS NOT NULL;
        ALTER TABLE ONLY public.orders ADD UNIQUE (Note), ALTER COLUMN ID DROP NOT NULL;
        """,
    )
    expect refusing("later.sql") == """
      later.sql:2: a statement was refused: expected CREATE, but found ALTER
      later.sql:1: Numbered was refused: it selects from Orders, which was refused
      Added 0 tables and 0 queries. Refused: 2.
      The catalog has 2 queries in 2 groups.
      """
  })
}

test "a rename changes both names, and spares another file's table" with scenarios {
  north = """
    CREATE TABLE Orders (ID INT NOT NULL, City TEXT);
    CREATE VIEW North AS SELECT City FROM Orders;
    """

  south = """
    CREATE TABLE Orders (ID INT NOT NULL, City TEXT);
    CREATE TABLE Staging (ID INT NOT NULL, City TEXT);
    DROP TABLE Orders;
    ALTER TABLE Staging RENAME TO Orders;
    CREATE VIEW South AS SELECT City FROM Orders;
    """

  with_tool(() => {
    write_file("north.sql", north)
    write_file("south.sql", south)
    expect refusing("north.sql south.sql") == """
      south.sql:3: a statement was refused: expected CREATE, but found DROP
      south.sql:4: a statement was refused: expected CREATE, but found ALTER
      south.sql:1: Orders was refused: it is changed at south.sql:4
      south.sql:2: Staging was refused: it is changed at south.sql:4
      south.sql:5: South was refused: it selects from Orders, which was refused
      Added 1 table and 1 query. Refused: 5.
      The catalog has 1 query in 1 group.
      """
  })
}

test "a change can be in another file, and the first is named" with scenarios {
  stock = """
    CREATE TABLE Parts (ID INT, Bin INT);
    CREATE TABLE Bins (ID INT);
    CREATE VIEW Stock AS SELECT * FROM Parts;
    CREATE VIEW Shelves AS SELECT ID FROM Bins;
    """

  changes = """
    ALTER TABLE Parts ADD FOREIGN KEY (Bin) REFERENCES Bins (ID);
    ALTER TABLE IF EXISTS [Parts] ADD Weight INT;
    ALTER TABLE Parts ADD Color TEXT;
    """

  with_tool(() => {
    write_file("stock.sql", stock)
    write_file("changes.sql", changes)
    expect refusing("stock.sql changes.sql") == """
      changes.sql:2: a statement was refused: expected CREATE, but found ALTER
      changes.sql:3: a statement was refused: expected CREATE, but found ALTER
      stock.sql:1: Parts was refused: it is changed at changes.sql:2
      changes.sql:1: a statement was refused: it refers to Parts, which was refused
      stock.sql:3: Stock was refused: it selects from Parts, which was refused
      Added 1 table and 1 query. Refused: 5.
      The catalog has 1 query in 1 group.
      """
  })
}

test "an ALTER TABLE changes the whole of a name that needs brackets" with scenarios {
  sheets = """
    CREATE TABLE Orders (ID INT);
    CREATE TABLE [Orders$] (ID INT);
    CREATE TABLE [ลูกค้า] (ID INT);
    CREATE TABLE [2020Sales] (ID INT);
    ALTER TABLE Orders$ ADD Note TEXT;
    ALTER TABLE ลูกค้า ADD Note TEXT;
    ALTER TABLE 2020Sales ADD Note TEXT;
    CREATE VIEW Everything AS SELECT * FROM [Orders$];
    CREATE VIEW IDs AS SELECT ID FROM [Orders$];
    CREATE VIEW Plain AS SELECT ID FROM Orders;
    """

  with_tool(() => {
    write_file("sheets.sql", sheets)
    expect refusing("sheets.sql") == """
      sheets.sql:5: a statement was refused: expected CREATE, but found ALTER
      sheets.sql:6: a statement was refused: expected CREATE, but found ALTER
      sheets.sql:7: a statement was refused: expected CREATE, but found ALTER
      sheets.sql:2: [Orders$] was refused: it is changed at sheets.sql:5
      sheets.sql:3: [ลูกค้า] was refused: it is changed at sheets.sql:6
      sheets.sql:4: [2020Sales] was refused: it is changed at sheets.sql:7
      sheets.sql:8: Everything was refused: it selects from [Orders$], which was refused
      sheets.sql:9: IDs was refused: it selects from [Orders$], which was refused
      Added 1 table and 1 query. Refused: 8.
      The catalog has 1 query in 1 group.
      """
  })
}

// What a refused statement holds back.
import server/scenarios { write_file }
import ../main { output_of, refusing, with_office, with_tool }

const sales = """
  CREATE TABLE Orders (ID INT NOT NULL, City TEXT, Freight INT);
  CREATE VIEW Query1 AS SELECT ID FROM Orders;
  CREATE VIEW AllOrders AS SELECT ID FROM Query1;
  """

const shipping = """
  CREATE TABLE Orders (ID INT NOT NULL, City TEXT, Freight INT);
  CREATE VIEW Query1 AS SELECT ID FROM Orders WHERE Freight > 100;
  CREATE VIEW Heavy AS SELECT ID FROM Query1;
  """

test "a query that's built on a refused statement is refused too" with scenarios {
  with_tool(() => {
    write_file("sales.sql", sales)
    write_file("shipping.sql", shipping)
    expect refusing("sales.sql shipping.sql") == """
      shipping.sql:2: Query1 was refused: expected = or IS NOT NULL, but found >
      shipping.sql:3: Heavy was refused: it selects from Query1, which was refused
      Added 1 table and 2 queries. Already there: 1. Refused: 2.
      The catalog has 2 queries in 1 group.
      """
    expect output_of("duplicates") == "Query1, AllOrders"

    // A query's name is taken, and the layers above it come first.
    write_file(
      "oslo.sql",
      """
        CREATE VIEW Summary AS SELECT ID FROM Local;
        CREATE VIEW Local AS SELECT ID FROM Query1;
        CREATE VIEW QUERY1 AS SELECT ID FROM Orders WHERE City = 'Oslo';
        CREATE VIEW Direct AS SELECT ID FROM Orders WHERE City = 'Oslo';
        """,
    )
    expect refusing("oslo.sql") == """
      oslo.sql:3: QUERY1 was refused: a different query has that name, so remove it first
      oslo.sql:1: Summary was refused: it selects from Local, which was refused
      oslo.sql:2: Local was refused: it selects from Query1, which was refused
      Added 0 tables and 1 query. Refused: 3.
      The catalog has 3 queries in 2 groups.
      """

    // A table's name is taken.
    write_file(
      "archive.sql",
      """
        CREATE TABLE Orders (ID INT, City TEXT, Freight INT);
        CREATE VIEW Numbered AS SELECT ID FROM Orders WHERE ID IS NOT NULL;
        CREATE VIEW Archived AS SELECT ID FROM Orders;
        """,
    )
    expect refusing("archive.sql") == """
      archive.sql:1: Orders was refused: a table of that name has other columns
      archive.sql:2: Numbered was refused: it selects from Orders, which was refused
      archive.sql:3: Archived was refused: it selects from Orders, which was refused
      Added 0 tables and 0 queries. Refused: 3.
      The catalog has 3 queries in 2 groups.
      """

    // This file has no Query1 of its own, so both of the others count, but only in this add.
    write_file("report.sql", "CREATE VIEW Report AS SELECT ID FROM Query1;")
    expect refusing("report.sql sales.sql shipping.sql") == """
      shipping.sql:2: Query1 was refused: expected = or IS NOT NULL, but found >
      report.sql:1: Report was refused: it selects from Query1, which was refused
      shipping.sql:3: Heavy was refused: it selects from Query1, which was refused
      Added 0 tables and 0 queries. Already there: 4. Refused: 3.
      The catalog has 3 queries in 2 groups.
      """
    expect output_of("add report.sql")
      == "Added 0 tables and 1 query.\nThe catalog has 4 queries in 2 groups."

    // AllOrders is filed in these very words, and stays as it is.
    write_file(
      "edited.sql",
      """
        CREATE VIEW Query1 AS SELECT ID FROM Orders WHERE Freight = 0;
        CREATE VIEW AllOrders AS SELECT ID FROM Query1;
        """,
    )
    expect refusing("edited.sql") == """
      edited.sql:1: Query1 was refused: a different query has that name, so remove it first
      edited.sql:2: AllOrders was refused: it selects from Query1, which was refused
      Added 0 tables and 0 queries. Refused: 2.
      The catalog has 4 queries in 2 groups.
      """
    expect output_of("hierarchy") == "Query1 = AllOrders = Report\n  Direct"
  })
}

test "a refused statement holds back what's built on it, however it begins" with scenarios {
  start = each(
    "CREATE OR REPLACE VIEW Query1",
    "CREATE VIEW IF NOT EXISTS Query1",
    "CREATE VIEW dbo.Query1",
    `CREATE VIEW "Query1"`,
    "CREATE VIEW `Query1`",
    "ALTER VIEW Query1",
    "GO CREATE VIEW Query1",
    "CREATE VIEW Unfinished AS SELECT City FROM Orders CREATE VIEW Query1",
  )

  with_tool(() => {
    write_file("sales.sql", sales)
    write_file(
      "heavy.sql",
      "{start} AS SELECT ID FROM Orders WHERE Freight = 100;\nCREATE VIEW Heavy AS SELECT ID FROM Query1;",
    )

    messages = refusing("sales.sql heavy.sql")
    expect output_of("duplicates") == "Query1, AllOrders"
    expect messages.contains("heavy.sql:1: Query1 was refused: ")
    expect messages.contains("heavy.sql:2: Heavy was refused: it selects from Query1,")
  })
}

test "a definition whose name lacks its brackets is refused by that whole name" with scenarios {
  with_tool(() => {
    write_file("a.sql", "CREATE TABLE T (ID INT);\nCREATE VIEW [Sales$] AS SELECT ID FROM T;")
    write_file(
      "b.sql",
      """
        CREATE TABLE T (ID INT);
        CREATE VIEW Sales$ AS SELECT ID FROM T WHERE ID = 5;
        CREATE VIEW Report AS SELECT ID FROM [Sales$];
        """,
    )

    expect refusing("a.sql b.sql") == """
      b.sql:2: [Sales$] was refused: expected AS, but found $
      b.sql:3: Report was refused: it selects from [Sales$], which was refused
      Added 1 table and 1 query. Already there: 1. Refused: 2.
      The catalog has 1 query in 1 group.
      """
  })
}

test "the first refused source is named, before anything else that's wrong" with scenarios {
  sql = """
    CREATE VIEW v AS SELECT nmae FROM absent, staff, [oslo copy], managed;
    CREATE VIEW managed AS SELECT name FROM staff GROUP BY name;
    CREATE VIEW [Oslo copy] AS SELECT name FROM nowhere;
    CREATE OR REPLACE VIEW everyone AS SELECT city FROM staff;
    CREATE VIEW roster AS SELECT name FROM everyone;
    """

  with_office(() => {
    write_file("odd.sql", sql)
    expect refusing("odd.sql") == """
      odd.sql:2: managed was refused: found GROUP, but only inner joins and equalities are supported
      odd.sql:4: everyone was refused: expected TABLE or VIEW, but found OR
      odd.sql:1: v was refused: it selects from [oslo copy], which was refused
      odd.sql:3: [Oslo copy] was refused: there's no table or query named nowhere
      odd.sql:5: roster was refused: it selects from everyone, which was refused
      Added 0 tables and 0 queries. Refused: 5.
      The catalog has 4 queries in 3 groups.
      """
  })
}

test "a circle is refused for the catalog's reasons, even if it has one of the names"
    with scenarios {
  sql = """
    CREATE VIEW above AS SELECT * FROM hen;
    CREATE VIEW hen AS SELECT * FROM egg;
    CREATE VIEW egg AS SELECT * FROM hen;
    CREATE VIEW everyone AS SELECT name FROM roster;
    CREATE VIEW roster AS SELECT name FROM everyone;
    CREATE VIEW in_oslo AS SELECT name FROM in_oslo AS staff;
    CREATE VIEW staff AS SELECT * FROM staff;
    """

  with_office(() => {
    write_file("round.sql", sql)
    expect refusing("round.sql") == """
      round.sql:1: above was refused: it selects from hen, which was refused
      round.sql:2: hen was refused: there's no table or query named egg
      round.sql:3: egg was refused: there's no table or query named hen
      round.sql:4: everyone was refused: a different query has that name, so remove it first
      round.sql:5: roster was refused: it selects from everyone, which was refused
      round.sql:6: in_oslo was refused: a different query has that name, so remove it first
      round.sql:7: staff was refused: a table has that name
      Added 0 tables and 0 queries. Refused: 7.
      The catalog has 4 queries in 3 groups.
      """
  })
}

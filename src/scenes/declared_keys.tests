// How `add` gives tables their keys, and files queries under them.
import server/scenarios { write_file }
import ../main { output_of, refusing, with_filed, with_tool }
import ./fixtures { keyed_shop, later_shop }

test "keys decide the groups and the links" with scenarios {
  with_filed(keyed_shop, () => {
    expect output_of("hierarchy") == "Plain = Joined\n  Taken\nContacts = ByID\n  ByEmail"
  })
}

test "a lookup by a key that may be null leaves its test for null" with scenarios {
  with_filed(keyed_shop, () => {
    expect output_of("show Taken") == """
      CREATE VIEW Taken AS SELECT o.ID FROM Orders o JOIN Staff s ON s.ID = o.Taker;

      Reduced: SELECT DISTINCT o.ID FROM Orders AS o WHERE o.Taker IS NOT NULL;
      Redundant: Staff AS s
      Just broader: Plain
      """
  })
}

test "a later add can't change a table's keys, and is judged under them" with scenarios {
  with_filed(keyed_shop, () => {
    write_file("later.sql", later_shop)
    expect refusing("later.sql") == """
      later.sql:2: Staff was refused: a table of that name has other keys
      later.sql:4: a statement was refused: it would change the keys of Orders
      later.sql:3: Bosses was refused: it selects from Staff, which was refused
      Added 0 tables and 2 queries. Already there: 1. Refused: 3.
      The catalog has 8 queries in 5 groups.
      """
    expect output_of("show Clash").contains("Its conditions can never all hold.\nSame as: Never")
  })
}

const keyed_stock = """
  CREATE TABLE Lines (Invoice INT, Line INT, Part INT NOT NULL);
  CREATE TABLE Parts (ID INT PRIMARY KEY, Code TEXT);
  CREATE TABLE Refunds (ID INT, Invoice INT NOT NULL, Line INT NOT NULL, FOREIGN KEY (Line, Invoice) REFERENCES Lines (Line, Invoice));
  CREATE TABLE Labels (Code TEXT REFERENCES Parts (Code));
  CREATE VIEW Back AS SELECT ID FROM Refunds;
  CREATE VIEW BackLines AS SELECT r.ID FROM Refunds r, Lines l WHERE l.Invoice = r.Invoice AND l.Line = r.Line;
  CREATE VIEW BackParts AS SELECT r.ID FROM Refunds r, Lines l, Parts p WHERE l.Invoice = r.Invoice AND l.Line = r.Line AND p.ID = l.Part;
  CREATE VIEW Labeled AS SELECT Code FROM Labels;
  """

const stock_keys = """
  ALTER TABLE Lines ADD PRIMARY KEY (Invoice, Line);
  ALTER TABLE Lines ADD FOREIGN KEY (Part) REFERENCES Parts NOT VALID;
  """

test "a key may have several columns, and one that's refused doesn't count" with scenarios {
  with_tool(() => {
    write_file("stock.sql", keyed_stock)
    write_file("keys.sql", stock_keys)
    expect refusing("stock.sql keys.sql") == """
      keys.sql:2: a statement was refused: expected CREATE, but found ALTER
      stock.sql:4: Labels was refused: Parts has no key (Code)
      stock.sql:8: Labeled was refused: it selects from Labels, which was refused
      Added 3 tables and 3 queries. Refused: 3.
      The catalog has 3 queries in 2 groups.
      """

    write_file("keys.sql", stock_keys.replace("NOT VALID", ""))
    _ = refusing("stock.sql keys.sql -c mended")
    expect output_of("compare Back BackParts -c mended").ends_with("""
      BackParts contains Back, by this mapping:
        Refunds AS r -> Refunds
        Lines AS l -> Lines(Refunds.Line, Refunds.Invoice)
        Parts AS p -> Parts(Lines(Refunds.Line, Refunds.Invoice).Part)
      """)
  })
}

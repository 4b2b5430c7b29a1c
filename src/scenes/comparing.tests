// The mappings and counterexamples that `compare` prints.
import server/scenarios { write_file }
import ../main { Sample, output_of, refusing, with_filed, with_office, with_tool }
import ./fixtures { keyed_shop, later_shop }

test "equivalent queries get a mapping in each direction" with scenarios {
  with_office(() => {
    expect output_of("compare in_oslo 'Oslo copy'") == """
      in_oslo and [Oslo copy] are equivalent.

      in_oslo contains [Oslo copy], by this mapping:
        staff -> b

      [Oslo copy] contains in_oslo, by this mapping:
        staff AS a -> staff
        staff AS b -> staff
      """
  })
}

test "a mapping may lead to a promised row, and lists the merges that it needs" with scenarios {
  with_filed(keyed_shop, () => {
    expect output_of("compare Plain Joined") == """
      Plain and Joined are equivalent.

      Plain contains Joined, by this mapping:
        Orders AS o -> o

      Joined contains Plain, by this mapping:
        Orders AS o -> o
        Customers AS c -> Customers(o.Customer)
      """
    expect output_of("compare Contacts ByID") == """
      Contacts and ByID are equivalent.

      Contacts contains ByID, by this mapping:
        Customers -> a
        a = b, by the key (ID)

      ByID contains Contacts, by this mapping:
        Customers AS a -> Customers
        Customers AS b -> Customers
      """
    expect not output_of("compare ByID ByID").contains("by the key")
    expect not output_of("compare Joined Joined").contains("Customers(")
  })
}

const twice_keyed = Sample {
  sql: """
    CREATE TABLE Parts (ID INT PRIMARY KEY, Code INT UNIQUE);
    CREATE TABLE Lines (Part INT NOT NULL REFERENCES Parts (ID) REFERENCES Parts (Code));
    CREATE VIEW Plain AS SELECT l.Part FROM Lines l;
    CREATE VIEW Twice AS SELECT l.Part FROM Lines l, Parts p, Parts q WHERE p.ID = l.Part AND q.Code = l.Part;
    """,
  summary: "Added 2 tables and 2 queries.\nThe catalog has 2 queries in 1 group.",
}

test "two keys on the same columns promise rows with different names" with scenarios {
  with_filed(twice_keyed, () => {
    expect output_of("compare Plain Twice") == """
      Plain and Twice are equivalent.

      Plain contains Twice, by this mapping:
        Lines AS l -> l

      Twice contains Plain, by this mapping:
        Lines AS l -> l
        Parts AS p -> Parts(ID = l.Part)
        Parts AS q -> Parts(Code = l.Part)
      """
  })
}

test "only such keys name their parent's columns, whatever their order" with scenarios {
  sql = """
    CREATE TABLE Zones (ID INT PRIMARY KEY);
    CREATE TABLE Bins (Aisle INT, Shelf INT, Zone INT NOT NULL REFERENCES Zones, PRIMARY KEY (Aisle, Shelf));
    CREATE TABLE Lines (A INT NOT NULL REFERENCES Zones, S INT NOT NULL, T INT NOT NULL,
      FOREIGN KEY (A, S) REFERENCES Bins, FOREIGN KEY (S, A) REFERENCES Bins, FOREIGN KEY (A, T) REFERENCES Bins);
    CREATE VIEW Plain AS SELECT l.A FROM Lines l;
    CREATE VIEW Placed AS SELECT l.A FROM Lines l, Bins b, Bins c, Bins d, Zones z
      WHERE b.Aisle = l.A AND b.Shelf = l.S AND c.Aisle = l.S AND c.Shelf = l.A
      AND d.Aisle = l.A AND d.Shelf = l.T AND z.ID = b.Zone;
    """

  with_tool(() => {
    write_file("bins.sql", sql)
    _ = output_of("add bins.sql")
    expect output_of("compare Plain Placed").ends_with("""
      Placed contains Plain, by this mapping:
        Lines AS l -> l
        Bins AS b -> Bins(Aisle = l.A, Shelf = l.S)
        Bins AS c -> Bins(Aisle = l.S, Shelf = l.A)
        Bins AS d -> Bins(l.A, l.T)
        Zones AS z -> Zones(Bins(Aisle = l.A, Shelf = l.S).Zone)
      """)
  })
}

test "a query that the keys leave no rows is contained by the merge that shows it" with scenarios {
  with_filed(keyed_shop, () => {
    write_file("later.sql", later_shop)
    _ = refusing("later.sql")
    expect output_of("compare Never Clash") == """
      Never and Clash are equivalent.

      Never contains Clash, whose conditions can never all hold.
        a = b, by the key (ID)

      Clash contains Never, whose conditions can never all hold.
      """
    expect output_of("compare Contacts Clash").contains("Clash never gives a row, but")
  })
}

test "a failed containment gets a counterexample" with scenarios {
  with_office(() => {
    expect output_of("compare in_oslo managed") == """
      Neither of in_oslo and managed contains the other.

      in_oslo lacks the row ('t2'), which managed gives on this database:
        staff
          id  name  city  boss
          1   't2'  't3'  4
          4   't5'  't6'  7

      managed lacks the row ('t2'), which in_oslo gives on this database:
        staff
          id  name  city    boss
          1   't2'  'Oslo'  3
      """
    expect output_of("compare everyone managed").starts_with("everyone is broader than managed.")
    expect output_of("compare managed everyone").starts_with("managed is narrower than everyone.")
    expect output_of("compare everyone managed --steps 0")
      .starts_with("How everyone and managed compare is undecided.")
  })
}

const addresses = Sample {
  sql: """
    CREATE TABLE Sites (ID INT, Address TEXT);
    CREATE VIEW Leeds AS SELECT Address FROM Sites WHERE Address = '1 High St\nLeeds';
    CREATE VIEW Hull AS SELECT Address FROM Sites WHERE Address = '\tKing''s Dock';
    """,
  summary: "Added 1 table and 2 queries.\nThe catalog has 2 queries in 2 groups.",
}

test "a counterexample spells out a line break or a tab, and nothing else does" with scenarios {
  with_filed(addresses, () => {
    expect output_of("compare Hull Leeds --save why") == """
      Neither of Hull and Leeds contains the other.

      Hull lacks the row ('1 High St' || CHAR(10) || 'Leeds'), which Leeds gives on this database:
        Sites
          ID  Address
          1   '1 High St' || CHAR(10) || 'Leeds'

      Leeds lacks the row (CHAR(9) || 'King''s Dock'), which Hull gives on this database:
        Sites
          ID  Address
          1   CHAR(9) || 'King''s Dock'
      """
    expect output_of("run Leeds why/only-second") == "Address\n\"1 High St\nLeeds\""
    expect output_of("show Hull").count("'\tKing''s Dock'") == 2
  })
}

test "queries of different widths are unrelated, even if one has no rows" with scenarios {
  with_office(() => {
    write_file("wide.sql", "CREATE VIEW wide AS SELECT name, city FROM staff WHERE 1 = 2")
    _ = output_of("add wide.sql")
    answer = output_of("compare everyone wide")
    expect answer.starts_with("Neither of") and answer.contains("a different number of columns")
  })
}

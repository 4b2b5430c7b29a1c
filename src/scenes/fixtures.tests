// The catalogs and data that several subjects start from.
import server/scenarios { write_file }
import ../main { Sample, output_of }

// Files a copy of `managed` with no steps to spare, so that nothing about its joins is decided.
pub fn add_in_a_hurry() -> Text {
  write_file(
    "twice.sql",
    "CREATE VIEW twice AS SELECT s.name FROM staff s, staff b, staff c WHERE s.boss = b.id AND b.id = c.id",
  )

  output_of("add twice.sql --steps 0")
}

pub const keyed_shop = Sample {
  sql: """
    CREATE TABLE Customers (ID COUNTER CONSTRAINT PrimaryKey PRIMARY KEY, Name TEXT, Email TEXT UNIQUE);
    CREATE TABLE Orders (ID INT, Customer INT NOT NULL, Taker INT REFERENCES Staff, PRIMARY KEY (ID));
    CREATE TABLE Staff (ID INT PRIMARY KEY NOT NULL, Name TEXT, Boss INT REFERENCES Staff (ID) ON DELETE SET NULL);
    CREATE VIEW Plain AS SELECT o.ID FROM Orders o;
    CREATE VIEW Joined AS SELECT o.ID FROM Orders o JOIN Customers c ON c.ID = o.Customer;
    CREATE VIEW Taken AS SELECT o.ID FROM Orders o JOIN Staff s ON s.ID = o.Taker;
    CREATE VIEW Contacts AS SELECT * FROM Customers;
    CREATE VIEW ByID AS SELECT a.ID, a.Name, b.Email FROM Customers a, Customers b WHERE a.ID = b.ID;
    CREATE VIEW ByEmail AS SELECT a.ID, b.Name, b.Email FROM Customers a, Customers b WHERE a.Email = b.Email;
    ALTER TABLE ONLY Orders ADD CONSTRAINT fk FOREIGN KEY (Customer) REFERENCES Customers (ID) ON UPDATE CASCADE;
    """,
  summary: "Added 3 tables and 6 queries.\nThe catalog has 6 queries in 4 groups.",
}

pub fn write_keyed_shop_data() {
  write_file("data/Customers.csv", "ID,Name,Email\n1,Ada,\n2,Bo,\n")
  write_file("data/Staff.csv", "ID,Name,Boss\n7,Cy,8\n8,Di,\n")
  write_file("data/Orders.csv", "ID,Customer,Taker\n10,1,7\n11,2,\n12,1.0,8\n")
}

pub const later_shop = """
  CREATE TABLE Customers (ID INT NOT NULL, Name TEXT, Email TEXT, UNIQUE (Email), PRIMARY KEY (ID));
  CREATE TABLE Staff (ID INT NOT NULL, Name TEXT, Boss INT);
  CREATE VIEW Bosses AS SELECT Boss FROM Staff;
  ALTER TABLE Orders ADD UNIQUE (Customer);
  CREATE VIEW Clash AS SELECT a.ID FROM Customers a, Customers b WHERE a.ID = b.ID AND a.Name = 'Ada' AND b.Name = 'Bo';
  CREATE VIEW Never AS SELECT ID FROM Customers WHERE ID = 1 AND ID = 2;
  """

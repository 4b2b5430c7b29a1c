// `run`, on data that obeys its keys and on data with strays.
import server/scenarios { CommandResult, read_file_bytes, run_command, write_file }
import ../main { Sample, output_of, trouble, with_filed, with_office, with_tool }
import ./fixtures { keyed_shop, write_keyed_shop_data }

test "a reduced form runs on CSV files" with scenarios {
  with_office(() => {
    expect run_command("run managed data") == trouble("data/staff.csv: no such file or folder")
    write_file(
      "data/staff.csv",
      "id,name,city,boss\n1,Cy,Oslo,\n2,Bo,Oslo,1\n3,Bo,Rome,1\n4,\"A, Jr\",,2\n",
    )
    expect output_of("run managed data") == "name\n\"A, Jr\"\nBo"
    expect output_of("run 'Oslo copy' data") == "name\nBo\nCy"

    write_file("data/staff.csv", "id,name,city,boss\n,Cy,Oslo,\n")
    expect run_command("run managed data") == trouble("data/staff.csv:2: id can't be null")
  })
}

test "a run stops at a row that breaks a key, in any table that keys lead to" with scenarios {
  with_filed(keyed_shop, () => {
    write_keyed_shop_data()
    expect output_of("run Taken data") == "ID\n10\n12"
    write_file("data/Orders.csv", "ID,Customer,Taker\n10,1,7\n11,3,\n")
    expect run_command("run Joined data")
      == trouble("data/Orders.csv:3: no row of Customers matches (Customer)")

    write_file("data/Orders.csv", "ID,Customer,Taker\n10,1,7\n")
    write_file("data/Staff.csv", "ID,Name,Boss\n7,Cy,8\n8,Di,\n7.0,Ed,\n")
    expect run_command("run Plain data") == trouble("data/Staff.csv:4: the key (ID) repeats line 2")
    expect output_of("run Contacts data") == "ID,Name,Email\n1,Ada,\n2,Bo,"
  })
}

test "a run checks the keys of a table that a query below it has reduced away" with scenarios {
  sql = """
    CREATE VIEW Clash AS SELECT a.ID FROM Customers a, Customers b WHERE a.ID = b.ID AND a.Name = 'Ada' AND b.Name = 'Bo';
    CREATE VIEW Middle AS SELECT ID FROM Clash;
    CREATE VIEW Upper AS SELECT s.Name FROM Middle, Staff s;
    """

  with_filed(keyed_shop, () => {
    write_keyed_shop_data()
    write_file("more.sql", sql)
    _ = output_of("add more.sql")
    expect output_of("run Upper data") == "Name"
    write_file("data/Customers.csv", "ID,Name,Email\n1,Ada,\n1,Bo,\n")
    expect run_command("run Upper data")
      == trouble("data/Customers.csv:3: the key (ID) repeats line 2")
  })
}

const regional_shop = Sample {
  sql: """
    CREATE TABLE Regions (ID INT PRIMARY KEY, Name TEXT);
    CREATE TABLE Customers (ID INT PRIMARY KEY, Name TEXT, Email TEXT UNIQUE, Region INT REFERENCES Regions);
    CREATE TABLE Orders (ID INT PRIMARY KEY, Customer INT NOT NULL REFERENCES Customers, Item TEXT);
    CREATE VIEW Items AS SELECT ID, Item FROM Orders;
    CREATE VIEW Bought AS SELECT c.Name, o.Item FROM Orders o JOIN Customers c ON c.ID = o.Customer;
    """,
  summary: "Added 3 tables and 2 queries.\nThe catalog has 2 queries in 2 groups.",
}

fn write_regional_data(customers: Str, orders: Str) {
  write_file("data/Regions.csv", "ID,Name\n1,North\n")
  write_file("data/Customers.csv", "ID,Name,Email,Region\n{customers}")
  write_file("data/Orders.csv", "ID,Customer,Item\n{orders}")
}

fn warned(stdout: Str, warnings: [Text]) -> CommandResult {
  CommandResult { stdout, stderr: warnings.map(line => "agree: {line}\n").join("") }
}

test "a stray row stops a run, but a lenient one only warns" with scenarios {
  with_filed(regional_shop, () => {
    write_regional_data("1,Ada,,1\n2,Bo,,9\n3,Cy,,\n", "10,1,pen\n11,2,ink\n")
    saved = read_file_bytes("catalog/catalog")
    stray = "data/Customers.csv:3: no row of Regions matches (Region)"
    expect run_command("run Items data --lenient")
      == warned("ID,Item\n10,pen\n11,ink\n", ["{stray}; 1 row breaks this key"])
    expect run_command("run Items data") == trouble(stray)
    expect read_file_bytes("catalog/catalog") == saved
  })
}

test "each broken key gets one warning, which counts its rows" with scenarios {
  with_filed(regional_shop, () => {
    write_regional_data("1,Ada,,1\n2,Bo,,9\n", "10,1,pen\n11,7,ink\n12,2,nib\n10,7,pad\n")
    expect run_command("run Items data --lenient")
      == warned("ID,Item\n10,pad\n10,pen\n11,ink\n12,nib\n", [
        "data/Customers.csv:3: no row of Regions matches (Region); 1 row breaks this key",
        "data/Orders.csv:3: no row of Customers matches (Customer); 2 rows break this key",
        "data/Orders.csv:5: the key (ID) repeats line 2; 1 row breaks this key",
      ])

    write_regional_data("1,Ada,,1\n2,Bo,,1\n1.0,Ava,,1\n1,Ada,,1\n", "10,1,pen\n11,2,ink\n")
    expect run_command("run Bought data --lenient")
      == warned("Name,Item\nAda,pen\nAva,pen\nBo,ink\n", [
        "data/Customers.csv:4: the key (ID) repeats line 2; 2 rows break this key",
      ])

    write_regional_data("1,Ada,ada@shop,1\n2,Bo,,\n", "10,1,pen\n11,2,ink\n12,1,pen\n")
    expect output_of("run Bought data --lenient") == "Name,Item\nAda,pen\nBo,ink"
  })
}

test "warnings are sorted by file, then by line as a number, and then as text" with scenarios {
  with_filed(regional_shop, () => {
    write_regional_data(
      "1,Ada,a,1\n{"\n".repeat(7)}1,Bo,a,9\n",
      "10,1,pen\n10,1,ink\n{"\n".repeat(6)}11,7,nib\n",
    )
    expect run_command("run Bought data --lenient")
      == warned("Name,Item\nAda,ink\nAda,pen\nBo,ink\nBo,pen\n", [
        "data/Customers.csv:10: no row of Regions matches (Region); 1 row breaks this key",
        "data/Customers.csv:10: the key (Email) repeats line 2; 1 row breaks this key",
        "data/Customers.csv:10: the key (ID) repeats line 2; 1 row breaks this key",
        "data/Orders.csv:3: the key (ID) repeats line 2; 1 row breaks this key",
        "data/Orders.csv:10: no row of Customers matches (Customer); 1 row breaks this key",
      ])
  })
}

test "a warning is one whole line, whatever the key's columns are called" with scenarios {
  with_tool(() => {
    name = "a\n{"b".repeat(1200)}"
    write_file(
      "odd.sql",
      "CREATE TABLE t ([{name}] INT UNIQUE); CREATE VIEW v AS SELECT 1 AS n FROM t",
    )
    _ = output_of("add odd.sql")
    write_file("data/t.csv", "\"{name}\"\n1\n1\n")
    stop = run_command("run v data").stderr.trim_suffix("\n")
    expect not stop.contains("\n") and stop.ends_with("repeats line 3")
    expect run_command("run v data --lenient")
      == CommandResult { stdout: "n\n1\n", stderr: "{stop}; 1 row breaks this key\n" }
  })
}

test "all else still stops a lenient run, and no other command is lenient" with scenarios {
  with_filed(regional_shop, () => {
    expect run_command("run Items data --lenient")
      == trouble("data/Orders.csv: no such file or folder")
    write_regional_data("1,Ada,,1\n", "10,1,pen\n,1,ink\n")
    expect run_command("run Items data --lenient") == trouble("data/Orders.csv:3: ID can't be null")
    write_regional_data("1,Ada,,x\n", "10,7,pen\n")
    expect run_command("run Items data --lenient")
      == trouble("data/Customers.csv:2: Region isn't a plain decimal number")

    command = each("duplicates", "add sample.sql", "show Items", "compare Items Bought", "retry")
    expect run_command("{command} --lenient") is CommandResult { exit_code: 2, stdout: "", .. }
  })
}

test "a lenient run makes the joins that the keys had made redundant" with scenarios {
  with_filed(keyed_shop, () => {
    write_keyed_shop_data()
    write_file("more.sql", "CREATE VIEW Upper AS SELECT ID FROM Joined")
    _ = output_of("add more.sql")
    write_file("data/Orders.csv", "ID,Customer,Taker\n10,1,7\n11,3,\n")
    stray = "data/Orders.csv:3: no row of Customers matches (Customer); 1 row breaks this key"
    expect run_command("run Plain data --lenient") == warned("ID\n10\n11\n", [stray])
    expect run_command("run Joined data --lenient") == warned("ID\n10\n", [stray])
    expect run_command("run Upper data --lenient") == warned("ID\n10\n", [stray])

    // No key leads from Customers to Orders.
    expect output_of("run Contacts data --lenient") == "ID,Name,Email\n1,Ada,\n2,Bo,"
  })
}

test "a table that the keys had ruled out is needed only once one is broken" with scenarios {
  sql = """
    CREATE TABLE Notes (Note TEXT);
    CREATE VIEW Clash AS SELECT Note FROM Notes, Customers a, Customers b WHERE a.ID = b.ID AND a.Name = 'Ada' AND b.Name = 'Bo';
    """

  with_filed(keyed_shop, () => {
    write_keyed_shop_data()
    write_file("more.sql", sql)
    _ = output_of("add more.sql")
    expect output_of("run Clash data --lenient") == "Note"
    write_file("data/Customers.csv", "ID,Name,Email\n1,Ada,\n1,Bo,\n")
    expect run_command("run Clash data --lenient")
      == trouble("data/Notes.csv: no such file or folder")
    write_file("data/Notes.csv", "Note\nhi\n")
    expect run_command("run Clash data --lenient") == warned("Note\nhi\n", [
      "data/Customers.csv:3: the key (ID) repeats line 2; 1 row breaks this key",
    ])
  })
}

// Helpers that run the real main on a simulated machine, and the tests that span its commands. Each
// subject's own tests are in scenes/.
import server/scenarios {
  CommandResult, check_all_or_nothing, check_concurrent, read_file, read_file_bytes, run_command,
  start_command, write_file,
}
import ./parser
import ./scenes/fixtures { add_in_a_hurry, keyed_shop, later_shop, write_keyed_shop_data }

pub const office = """
  CREATE TABLE staff (id INT NOT NULL, name TEXT, city TEXT, boss INT);
  CREATE VIEW everyone AS SELECT name FROM staff;
  CREATE VIEW in_oslo AS SELECT name FROM staff WHERE city = 'Oslo';
  CREATE VIEW [Oslo copy] AS SELECT b.name FROM staff a JOIN staff b ON a.city = b.city WHERE a.city = "Oslo";
  CREATE VIEW managed AS SELECT s.name FROM staff s JOIN staff b ON s.boss = b.id;
  """

const more = """
  CREATE VIEW roster AS SELECT a.name FROM staff a, staff b;
  CREATE VIEW managed_in_oslo AS SELECT s.name FROM staff s, staff b WHERE b.id = s.boss AND s.city = 'Oslo';
  """

pub fn with_tool(scene: fn()) {
  scenarios.run(main, autostart: false, files: [("office.sql", office), ("more.sql", more)], scene)
}

pub fn with_office(scene: fn()) {
  with_tool(() => {
    _ = output_of("add office.sql")
    scene()
  })
}

// Some SQL that's accepted whole, and what adding it prints.
pub data Sample { sql: Text, summary: Text }

// Starts with a catalog of the sample, which is in sample.sql.
pub fn with_filed(sample: Sample, scene: fn()) {
  with_tool(() => {
    write_file("sample.sql", sample.sql)
    expect output_of("add sample.sql") == sample.summary
    scene()
  })
}

// Runs a command that has to succeed quietly. The output's last line break is dropped.
pub fn output_of(arguments: Str) -> Text {
  outcome = run_command(arguments)
  expect outcome.exit_code == 0 and outcome.stderr == ""
  outcome.stdout.trim_suffix("\n")
}

// Runs an `add` that has to refuse something. It returns the refusals, and then the summary.
pub fn refusing(files: Str) -> Text {
  outcome = run_command("add {files}")
  expect outcome.exit_code == 1
  outcome.stderr + outcome.stdout.trim_suffix("\n")
}

pub fn refusal(message: Str) -> CommandResult { CommandResult { ..trouble(message), exit_code: 1 } }

pub fn trouble(message: Str) -> CommandResult {
  CommandResult { exit_code: 2, stderr: "agree: {message}\n" }
}

test "trouble with a file adds nothing" with scenarios {
  with_tool(() => {
    write_file("open.sql", "CREATE VIEW v AS\nSELECT 'a;")
    expect run_command("add office.sql open.sql") == trouble("open.sql:2: a closing ' is missing")
    expect run_command("add office.sql x") == trouble("x: no such file or folder")
    expect run_command("duplicates") == trouble("catalog: there's no catalog here yet")

    _ = output_of("-c other add office.sql")
    write_file("other/catalog", "agree catalog 1\nnonsense")
    expect run_command("-c other add more.sql")
      == trouble("other: the catalog is damaged, or is from a newer version")
  })
}

test "equivalent queries get a mapping in each direction" with scenarios {
  with_office(() => {
    expect output_of("compare in_oslo 'Oslo copy'") == """
      in_oslo and [Oslo copy] are equivalent.

      in_oslo contains [Oslo copy], by this mapping:
        staff -> b

      [Oslo copy] contains in_oslo, by this mapping:
        staff AS a -> staff
        staff AS b -> staff
      """
  })
}

test "a failed containment gets a counterexample" with scenarios {
  with_office(() => {
    expect output_of("compare in_oslo managed") == """
      Neither of in_oslo and managed contains the other.

      in_oslo lacks the row ('t2'), which managed gives on this database:
        staff
          id  name  city  boss
          1   't2'  't3'  4
          4   't5'  't6'  7

      managed lacks the row ('t2'), which in_oslo gives on this database:
        staff
          id  name  city    boss
          1   't2'  'Oslo'  3
      """
    expect output_of("compare everyone managed").starts_with("everyone is broader than managed.")
    expect output_of("compare managed everyone").starts_with("managed is narrower than everyone.")
    expect output_of("compare everyone managed --steps 0")
      .starts_with("How everyone and managed compare is undecided.")
  })
}

const addresses = Sample {
  sql: """
    CREATE TABLE Sites (ID INT, Address TEXT);
    CREATE VIEW Leeds AS SELECT Address FROM Sites WHERE Address = '1 High St\nLeeds';
    CREATE VIEW Hull AS SELECT Address FROM Sites WHERE Address = '\tKing''s Dock';
    """,
  summary: "Added 1 table and 2 queries.\nThe catalog has 2 queries in 2 groups.",
}

test "a counterexample spells out a line break or a tab, and nothing else does" with scenarios {
  with_filed(addresses, () => {
    expect output_of("compare Hull Leeds --save why") == """
      Neither of Hull and Leeds contains the other.

      Hull lacks the row ('1 High St' || CHAR(10) || 'Leeds'), which Leeds gives on this database:
        Sites
          ID  Address
          1   '1 High St' || CHAR(10) || 'Leeds'

      Leeds lacks the row (CHAR(9) || 'King''s Dock'), which Hull gives on this database:
        Sites
          ID  Address
          1   CHAR(9) || 'King''s Dock'
      """
    expect output_of("run Leeds why/only-second") == "Address\n\"1 High St\nLeeds\""
    expect output_of("show Hull").count("'\tKing''s Dock'") == 2
  })
}

test "queries of different widths are unrelated, even if one has no rows" with scenarios {
  with_office(() => {
    write_file("wide.sql", "CREATE VIEW wide AS SELECT name, city FROM staff WHERE 1 = 2")
    _ = output_of("add wide.sql")
    answer = output_of("compare everyone wide")
    expect answer.starts_with("Neither of") and answer.contains("a different number of columns")
  })
}

test "a reduced form runs on CSV files" with scenarios {
  with_office(() => {
    expect run_command("run managed data") == trouble("data/staff.csv: no such file or folder")
    write_file(
      "data/staff.csv",
      "id,name,city,boss\n1,Cy,Oslo,\n2,Bo,Oslo,1\n3,Bo,Rome,1\n4,\"A, Jr\",,2\n",
    )
    expect output_of("run managed data") == "name\n\"A, Jr\"\nBo"
    expect output_of("run 'Oslo copy' data") == "name\nBo\nCy"

    write_file("data/staff.csv", "id,name,city,boss\n,Cy,Oslo,\n")
    expect run_command("run managed data") == trouble("data/staff.csv:2: id can't be null")
  })
}

test "a saved counterexample tells the queries apart when they're run" with scenarios {
  with_office(() => {
    _ = output_of("compare in_oslo managed --save why")
    expect output_of("run in_oslo why/only-first") == "name\nt2"
    expect output_of("run managed why/only-first") == "name"
    expect output_of("run in_oslo why/only-second") == "name"
    expect output_of("run managed why/only-second") == "name\nt2"

    again = run_command("compare everyone managed --save why")
    expect again.exit_code == 2 and again.stderr == "agree: why/only-first: it already exists\n"
  })
}

test "a folder that has an earlier comparison isn't saved in" with scenarios {
  sql = """
    CREATE TABLE Orders (ID INT NOT NULL, City TEXT);
    CREATE VIEW Everyone AS SELECT * FROM Orders;
    CREATE VIEW Local AS SELECT * FROM Orders WHERE City = 'Oslo';
    """

  with_tool(() => {
    write_file("orders.sql", sql)
    _ = output_of("add orders.sql")
    write_file("why/only-second/Parts.csv", "ID,Bin\n1,2\n")
    expect run_command("compare Everyone Local --save why") == CommandResult {
      ..trouble("why/only-second: it already exists"),
      stdout: """
        Everyone is broader than Local.

        Everyone contains Local, by this mapping:
          Orders -> Orders

        Local lacks the row (1, 't2'), which Everyone gives on this database:
          Orders
            ID  City
            1   't2'

        """,
    }

    expect read_file("why/only-first/Orders.csv") is none
  })
}

table Pair   | arguments: Str {
  equivalent | "in_oslo 'Oslo copy'"
  broader    | "everyone in_oslo"
  narrower   | "managed everyone"
  unrelated  | "in_oslo managed"
}

fn Pair.saving_in(self, folder: Str) -> Text { "compare {@arguments} --save {folder}" }

fn saved_in(folder: Str) -> List<Text?> {
  ["only-first", "only-second"].map(side => read_file("{folder}/{side}/staff.csv"))
}

test "a folder holds just the first comparison that was saved in it" with scenarios {
  (first, second) = (each(Pair.all), each(Pair.all))
  with_office(() => {
    write_file("why/notes.txt", "This doesn't matter.")
    _ = output_of(first.saving_in("why"))
    earlier = saved_in("why")
    stdout = "{output_of(second.saving_in("alone"))}\n"
    outcome = run_command(second.saving_in("why"))
    if first == :equivalent {
      expect outcome == CommandResult { stdout } and saved_in("why") == saved_in("alone")
    } else {
      side = if first == :narrower { "only-second" } else { "only-first" }
      expect saved_in("why") == earlier
      expect outcome == CommandResult { ..trouble("why/{side}: it already exists"), stdout }
    }
  })
}

test "two comparisons at once save as if one ran after the other" with scenarios {
  (first, second) = (each(Pair.all), each(Pair.all))
  with_office(() => check_concurrent(first.saving_in("why"), second.saving_in("why")))
}

test "a table with a slash in its name has a CSV file too" with scenarios {
  sql = """
    CREATE TABLE [Sales/Returns] (id INT, city TEXT);
    CREATE VIEW all_ids AS SELECT id FROM [Sales/Returns];
    CREATE VIEW oslo_ids AS SELECT id FROM [Sales/Returns] WHERE city = 'Oslo';
    """

  with_tool(() => {
    write_file("slash.sql", sql)
    _ = output_of("add slash.sql")
    write_file("data/Sales%2FReturns.csv", "id,city\n7,Oslo\n8,Rome\n")
    expect output_of("run oslo_ids data") == "id\n7"
    _ = output_of("compare all_ids oslo_ids --save why")
    expect output_of("run all_ids why/only-first") == "id\n1"
  })
}

const awkward: List<Text> = ["/", ".", "..", "\\", "%", " ", "]", "é", "a"]
type Pieces = List<u8> where 1 <= it.size <= 4

test "whatever a table is called, what's saved for it can be run" (pieces: Pieces) with scenarios {
  table = parser.name_sql(pieces.map(piece => awkward[Int(piece) % awkward.size]).join(""))
  with_tool(() => {
    write_file(
      "odd.sql",
      """
        CREATE TABLE {table} (id INT);
        CREATE VIEW all_ids AS SELECT id FROM {table};
        CREATE VIEW sevens AS SELECT id FROM {table} WHERE id = 7;
        """,
    )

    _ = output_of("add odd.sql")
    _ = output_of("compare all_ids sevens --save why")
    expect output_of("run all_ids why/only-first") == "id\n1"
  })
}

test "whatever fails, a removal is made whole or not at all" with scenarios {
  with_office(() => check_all_or_nothing("remove everyone in_oslo", reads: reads))
}

test "a mapping may lead to a promised row, and lists the merges that it needs" with scenarios {
  with_filed(keyed_shop, () => {
    expect output_of("compare Plain Joined") == """
      Plain and Joined are equivalent.

      Plain contains Joined, by this mapping:
        Orders AS o -> o

      Joined contains Plain, by this mapping:
        Orders AS o -> o
        Customers AS c -> Customers(o.Customer)
      """
    expect output_of("compare Contacts ByID") == """
      Contacts and ByID are equivalent.

      Contacts contains ByID, by this mapping:
        Customers -> a
        a = b, by the key (ID)

      ByID contains Contacts, by this mapping:
        Customers AS a -> Customers
        Customers AS b -> Customers
      """
    expect not output_of("compare ByID ByID").contains("by the key")
    expect not output_of("compare Joined Joined").contains("Customers(")
  })
}

const twice_keyed = Sample {
  sql: """
    CREATE TABLE Parts (ID INT PRIMARY KEY, Code INT UNIQUE);
    CREATE TABLE Lines (Part INT NOT NULL REFERENCES Parts (ID) REFERENCES Parts (Code));
    CREATE VIEW Plain AS SELECT l.Part FROM Lines l;
    CREATE VIEW Twice AS SELECT l.Part FROM Lines l, Parts p, Parts q WHERE p.ID = l.Part AND q.Code = l.Part;
    """,
  summary: "Added 2 tables and 2 queries.\nThe catalog has 2 queries in 1 group.",
}

test "two keys on the same columns promise rows with different names" with scenarios {
  with_filed(twice_keyed, () => {
    expect output_of("compare Plain Twice") == """
      Plain and Twice are equivalent.

      Plain contains Twice, by this mapping:
        Lines AS l -> l

      Twice contains Plain, by this mapping:
        Lines AS l -> l
        Parts AS p -> Parts(ID = l.Part)
        Parts AS q -> Parts(Code = l.Part)
      """
  })
}

test "only such keys name their parent's columns, whatever their order" with scenarios {
  sql = """
    CREATE TABLE Zones (ID INT PRIMARY KEY);
    CREATE TABLE Bins (Aisle INT, Shelf INT, Zone INT NOT NULL REFERENCES Zones, PRIMARY KEY (Aisle, Shelf));
    CREATE TABLE Lines (A INT NOT NULL REFERENCES Zones, S INT NOT NULL, T INT NOT NULL,
      FOREIGN KEY (A, S) REFERENCES Bins, FOREIGN KEY (S, A) REFERENCES Bins, FOREIGN KEY (A, T) REFERENCES Bins);
    CREATE VIEW Plain AS SELECT l.A FROM Lines l;
    CREATE VIEW Placed AS SELECT l.A FROM Lines l, Bins b, Bins c, Bins d, Zones z
      WHERE b.Aisle = l.A AND b.Shelf = l.S AND c.Aisle = l.S AND c.Shelf = l.A
      AND d.Aisle = l.A AND d.Shelf = l.T AND z.ID = b.Zone;
    """

  with_tool(() => {
    write_file("bins.sql", sql)
    _ = output_of("add bins.sql")
    expect output_of("compare Plain Placed").ends_with("""
      Placed contains Plain, by this mapping:
        Lines AS l -> l
        Bins AS b -> Bins(Aisle = l.A, Shelf = l.S)
        Bins AS c -> Bins(Aisle = l.S, Shelf = l.A)
        Bins AS d -> Bins(l.A, l.T)
        Zones AS z -> Zones(Bins(Aisle = l.A, Shelf = l.S).Zone)
      """)
  })
}

test "a query that the keys leave no rows is contained by the merge that shows it" with scenarios {
  with_filed(keyed_shop, () => {
    write_file("later.sql", later_shop)
    _ = refusing("later.sql")
    expect output_of("compare Never Clash") == """
      Never and Clash are equivalent.

      Never contains Clash, whose conditions can never all hold.
        a = b, by the key (ID)

      Clash contains Never, whose conditions can never all hold.
      """
    expect output_of("compare Contacts Clash").contains("Clash never gives a row, but")
  })
}

test "a saved counterexample obeys the keys, and has each table that a run reads" with scenarios {
  with_filed(keyed_shop, () => {
    expect output_of("compare Plain Taken --save why").ends_with("""
      Taken lacks the row (1), which Plain gives on this database:
        Orders
          ID  Customer  Taker
          1   2         NULL
        Customers
          ID  Name  Email
          2   't3'  't4'
      """)
    expect output_of("run Plain why/only-first") == "ID\n1"
    expect output_of("run Taken why/only-first") == "ID"
  })
}

test "a run stops at a row that breaks a key, in any table that keys lead to" with scenarios {
  with_filed(keyed_shop, () => {
    write_keyed_shop_data()
    expect output_of("run Taken data") == "ID\n10\n12"
    write_file("data/Orders.csv", "ID,Customer,Taker\n10,1,7\n11,3,\n")
    expect run_command("run Joined data")
      == trouble("data/Orders.csv:3: no row of Customers matches (Customer)")

    write_file("data/Orders.csv", "ID,Customer,Taker\n10,1,7\n")
    write_file("data/Staff.csv", "ID,Name,Boss\n7,Cy,8\n8,Di,\n7.0,Ed,\n")
    expect run_command("run Plain data") == trouble("data/Staff.csv:4: the key (ID) repeats line 2")
    expect output_of("run Contacts data") == "ID,Name,Email\n1,Ada,\n2,Bo,"
  })
}

test "a run checks the keys of a table that a query below it has reduced away" with scenarios {
  sql = """
    CREATE VIEW Clash AS SELECT a.ID FROM Customers a, Customers b WHERE a.ID = b.ID AND a.Name = 'Ada' AND b.Name = 'Bo';
    CREATE VIEW Middle AS SELECT ID FROM Clash;
    CREATE VIEW Upper AS SELECT s.Name FROM Middle, Staff s;
    """

  with_filed(keyed_shop, () => {
    write_keyed_shop_data()
    write_file("more.sql", sql)
    _ = output_of("add more.sql")
    expect output_of("run Upper data") == "Name"
    write_file("data/Customers.csv", "ID,Name,Email\n1,Ada,\n1,Bo,\n")
    expect run_command("run Upper data")
      == trouble("data/Customers.csv:3: the key (ID) repeats line 2")
  })
}

const regional_shop = Sample {
  sql: """
    CREATE TABLE Regions (ID INT PRIMARY KEY, Name TEXT);
    CREATE TABLE Customers (ID INT PRIMARY KEY, Name TEXT, Email TEXT UNIQUE, Region INT REFERENCES Regions);
    CREATE TABLE Orders (ID INT PRIMARY KEY, Customer INT NOT NULL REFERENCES Customers, Item TEXT);
    CREATE VIEW Items AS SELECT ID, Item FROM Orders;
    CREATE VIEW Bought AS SELECT c.Name, o.Item FROM Orders o JOIN Customers c ON c.ID = o.Customer;
    """,
  summary: "Added 3 tables and 2 queries.\nThe catalog has 2 queries in 2 groups.",
}

fn write_regional_data(customers: Str, orders: Str) {
  write_file("data/Regions.csv", "ID,Name\n1,North\n")
  write_file("data/Customers.csv", "ID,Name,Email,Region\n{customers}")
  write_file("data/Orders.csv", "ID,Customer,Item\n{orders}")
}

fn warned(stdout: Str, warnings: [Text]) -> CommandResult {
  CommandResult { stdout, stderr: warnings.map(line => "agree: {line}\n").join("") }
}

test "a stray row stops a run, but a lenient one only warns" with scenarios {
  with_filed(regional_shop, () => {
    write_regional_data("1,Ada,,1\n2,Bo,,9\n3,Cy,,\n", "10,1,pen\n11,2,ink\n")
    saved = read_file_bytes("catalog/catalog")
    stray = "data/Customers.csv:3: no row of Regions matches (Region)"
    expect run_command("run Items data --lenient")
      == warned("ID,Item\n10,pen\n11,ink\n", ["{stray}; 1 row breaks this key"])
    expect run_command("run Items data") == trouble(stray)
    expect read_file_bytes("catalog/catalog") == saved
  })
}

test "each broken key gets one warning, which counts its rows" with scenarios {
  with_filed(regional_shop, () => {
    write_regional_data("1,Ada,,1\n2,Bo,,9\n", "10,1,pen\n11,7,ink\n12,2,nib\n10,7,pad\n")
    expect run_command("run Items data --lenient")
      == warned("ID,Item\n10,pad\n10,pen\n11,ink\n12,nib\n", [
        "data/Customers.csv:3: no row of Regions matches (Region); 1 row breaks this key",
        "data/Orders.csv:3: no row of Customers matches (Customer); 2 rows break this key",
        "data/Orders.csv:5: the key (ID) repeats line 2; 1 row breaks this key",
      ])

    write_regional_data("1,Ada,,1\n2,Bo,,1\n1.0,Ava,,1\n1,Ada,,1\n", "10,1,pen\n11,2,ink\n")
    expect run_command("run Bought data --lenient")
      == warned("Name,Item\nAda,pen\nAva,pen\nBo,ink\n", [
        "data/Customers.csv:4: the key (ID) repeats line 2; 2 rows break this key",
      ])

    write_regional_data("1,Ada,ada@shop,1\n2,Bo,,\n", "10,1,pen\n11,2,ink\n12,1,pen\n")
    expect output_of("run Bought data --lenient") == "Name,Item\nAda,pen\nBo,ink"
  })
}

test "warnings are sorted by file, then by line as a number, and then as text" with scenarios {
  with_filed(regional_shop, () => {
    write_regional_data(
      "1,Ada,a,1\n{"\n".repeat(7)}1,Bo,a,9\n",
      "10,1,pen\n10,1,ink\n{"\n".repeat(6)}11,7,nib\n",
    )
    expect run_command("run Bought data --lenient")
      == warned("Name,Item\nAda,ink\nAda,pen\nBo,ink\nBo,pen\n", [
        "data/Customers.csv:10: no row of Regions matches (Region); 1 row breaks this key",
        "data/Customers.csv:10: the key (Email) repeats line 2; 1 row breaks this key",
        "data/Customers.csv:10: the key (ID) repeats line 2; 1 row breaks this key",
        "data/Orders.csv:3: the key (ID) repeats line 2; 1 row breaks this key",
        "data/Orders.csv:10: no row of Customers matches (Customer); 1 row breaks this key",
      ])
  })
}

test "all else still stops a lenient run, and no other command is lenient" with scenarios {
  with_filed(regional_shop, () => {
    expect run_command("run Items data --lenient")
      == trouble("data/Orders.csv: no such file or folder")
    write_regional_data("1,Ada,,1\n", "10,1,pen\n,1,ink\n")
    expect run_command("run Items data --lenient") == trouble("data/Orders.csv:3: ID can't be null")
    write_regional_data("1,Ada,,x\n", "10,7,pen\n")
    expect run_command("run Items data --lenient")
      == trouble("data/Customers.csv:2: Region isn't a plain decimal number")

    command = each("duplicates", "add sample.sql", "show Items", "compare Items Bought", "retry")
    expect run_command("{command} --lenient") is CommandResult { exit_code: 2, stdout: "", .. }
  })
}

test "a lenient run makes the joins that the keys had made redundant" with scenarios {
  with_filed(keyed_shop, () => {
    write_keyed_shop_data()
    write_file("more.sql", "CREATE VIEW Upper AS SELECT ID FROM Joined")
    _ = output_of("add more.sql")
    write_file("data/Orders.csv", "ID,Customer,Taker\n10,1,7\n11,3,\n")
    stray = "data/Orders.csv:3: no row of Customers matches (Customer); 1 row breaks this key"
    expect run_command("run Plain data --lenient") == warned("ID\n10\n11\n", [stray])
    expect run_command("run Joined data --lenient") == warned("ID\n10\n", [stray])
    expect run_command("run Upper data --lenient") == warned("ID\n10\n", [stray])

    // No key leads from Customers to Orders.
    expect output_of("run Contacts data --lenient") == "ID,Name,Email\n1,Ada,\n2,Bo,"
  })
}

test "a table that the keys had ruled out is needed only once one is broken" with scenarios {
  sql = """
    CREATE TABLE Notes (Note TEXT);
    CREATE VIEW Clash AS SELECT Note FROM Notes, Customers a, Customers b WHERE a.ID = b.ID AND a.Name = 'Ada' AND b.Name = 'Bo';
    """

  with_filed(keyed_shop, () => {
    write_keyed_shop_data()
    write_file("more.sql", sql)
    _ = output_of("add more.sql")
    expect output_of("run Clash data --lenient") == "Note"
    write_file("data/Customers.csv", "ID,Name,Email\n1,Ada,\n1,Bo,\n")
    expect run_command("run Clash data --lenient")
      == trouble("data/Notes.csv: no such file or folder")
    write_file("data/Notes.csv", "Note\nhi\n")
    expect run_command("run Clash data --lenient") == warned("Note\nhi\n", [
      "data/Customers.csv:3: the key (ID) repeats line 2; 1 row breaks this key",
    ])
  })
}

test "a warning is one whole line, whatever the key's columns are called" with scenarios {
  with_tool(() => {
    name = "a\n{"b".repeat(1200)}"
    write_file(
      "odd.sql",
      "CREATE TABLE t ([{name}] INT UNIQUE); CREATE VIEW v AS SELECT 1 AS n FROM t",
    )
    _ = output_of("add odd.sql")
    write_file("data/t.csv", "\"{name}\"\n1\n1\n")
    stop = run_command("run v data").stderr.trim_suffix("\n")
    expect not stop.contains("\n") and stop.ends_with("repeats line 3")
    expect run_command("run v data --lenient")
      == CommandResult { stdout: "n\n1\n", stderr: "{stop}; 1 row breaks this key\n" }
  })
}

test "whatever fails, a retry is made whole or not at all" with scenarios {
  with_office(() => {
    _ = add_in_a_hurry()
    check_all_or_nothing("retry", reads: reads)
  })
}

const reads: List<Text> = ["hierarchy", "undecided"]

table Concurrent | arguments: Str {
  add_more       | "add more.sql"
  add_other      | "add other.sql"
  retry          | "retry"
  remove         | "remove everyone in_oslo"
  read           | "duplicates"
}

test "two commands at once act as if one ran after the other" (
  first: Concurrent,
  second: Concurrent,
) with scenarios {
  with_office(() => {
    write_file("other.sql", "CREATE VIEW names AS SELECT s.name FROM staff s")
    check_concurrent(first.arguments, second.arguments, reads)
  })
}

test "whatever fails, the first import is made whole or not at all" with scenarios {
  with_tool(() => check_all_or_nothing("add office.sql", reads: reads))
}

test "whatever fails, a later import is made whole or not at all" with scenarios {
  with_office(() => check_all_or_nothing("add more.sql", reads: reads))
}

test "a reader that goes away ends the tool with 141" with scenarios {
  with_office(() => {
    process = start_command("duplicates")
    process.close_output()
    expect process.wait_for_exit(1m) == 141
  })
}

test "what an add files beside its refusals can be compared, saved and run" with scenarios {
  sound = """
    ALTER TABLE [In/Out] ADD PRIMARY KEY (ID);
    CREATE VIEW Notes AS SELECT Note, Price FROM [In/Out];
    CREATE VIEW Priced AS SELECT a.Note, a.Price FROM [In/Out] a, [In/Out] b WHERE a.Price = b.Price;
    CREATE TABLE [In/Out] (ID INT, Note TEXT, Price CURRENCY);
    CREATE TABLE Bins (ID INT);
    """

  flawed = """
    CREATE TABLE Bins (ID TEXT);
    CREATE VIEW Shelves AS SELECT ID FROM Bins;
    CREATE VIEW Hen AS SELECT * FROM Egg;
    CREATE VIEW Egg AS SELECT * FROM Hen;
    CREATE VIEW One AS SELECT 1
    CREATE VIEW Two AS SELECT 2;
    """

  with_tool(() => {
    write_file("a.sql", sound)
    write_file("b.sql", flawed)
    expect refusing("a.sql b.sql") == """
      b.sql:6: One was refused: found CREATE, but only inner joins and equalities are supported
      b.sql:6: Two was refused: a semicolon is missing before it
      b.sql:1: Bins was refused: a table of that name has other columns
      b.sql:2: Shelves was refused: it selects from Bins, which was refused
      b.sql:3: Hen was refused: there's no table or query named Egg
      b.sql:4: Egg was refused: there's no table or query named Hen
      Added 2 tables and 2 queries. Refused: 6.
      The catalog has 2 queries in 2 groups.
      """
    expect output_of("compare Notes Priced --save why") == """
      Notes is broader than Priced.

      Notes contains Priced, by this mapping:
        [In/Out] -> a

      Priced lacks the row ('t2', NULL), which Notes gives on this database:
        [In/Out]
          ID  Note  Price
          1   't2'  NULL
      """
    expect read_file("why/only-first/In%2FOut.csv") == "ID,Note,Price\n1,t2,\n"
    expect output_of("run Notes why/only-first") == "Note,Price\nt2,"

    write_file(
      "data/In%2FOut.csv",
      """
        price,Extra,ID,Note
        1.50,x,1,"a, b"
        1.5,y,2,"a, b"
        ,z,3,lost

        2,w,4,""
        3,v,5,

        """,
    )
    expect output_of("run Priced data") == "Note,Price\n\"\",2\n\"a, b\",1.5\n,3"
  })
}

// What `compare --save` writes, and where it refuses to.
import server/scenarios { CommandResult, check_concurrent, read_file, run_command, write_file }
import ../main { output_of, trouble, with_filed, with_office, with_tool }
import ../parser
import ./fixtures { keyed_shop }

test "a saved counterexample tells the queries apart when they're run" with scenarios {
  with_office(() => {
    _ = output_of("compare in_oslo managed --save why")
    expect output_of("run in_oslo why/only-first") == "name\nt2"
    expect output_of("run managed why/only-first") == "name"
    expect output_of("run in_oslo why/only-second") == "name"
    expect output_of("run managed why/only-second") == "name\nt2"

    again = run_command("compare everyone managed --save why")
    expect again.exit_code == 2 and again.stderr == "agree: why/only-first: it already exists\n"
  })
}

test "a saved counterexample obeys the keys, and has each table that a run reads" with scenarios {
  with_filed(keyed_shop, () => {
    expect output_of("compare Plain Taken --save why").ends_with("""
      Taken lacks the row (1), which Plain gives on this database:
        Orders
          ID  Customer  Taker
          1   2         NULL
        Customers
          ID  Name  Email
          2   't3'  't4'
      """)
    expect output_of("run Plain why/only-first") == "ID\n1"
    expect output_of("run Taken why/only-first") == "ID"
  })
}

test "a table with a slash in its name has a CSV file too" with scenarios {
  sql = """
    CREATE TABLE [Sales/Returns] (id INT, city TEXT);
    CREATE VIEW all_ids AS SELECT id FROM [Sales/Returns];
    CREATE VIEW oslo_ids AS SELECT id FROM [Sales/Returns] WHERE city = 'Oslo';
    """

  with_tool(() => {
    write_file("slash.sql", sql)
    _ = output_of("add slash.sql")
    write_file("data/Sales%2FReturns.csv", "id,city\n7,Oslo\n8,Rome\n")
    expect output_of("run oslo_ids data") == "id\n7"
    _ = output_of("compare all_ids oslo_ids --save why")
    expect output_of("run all_ids why/only-first") == "id\n1"
  })
}

const awkward: List<Text> = ["/", ".", "..", "\\", "%", " ", "]", "é", "a"]
type Pieces = List<u8> where 1 <= it.size <= 4

test "whatever a table is called, what's saved for it can be run" (pieces: Pieces) with scenarios {
  table = parser.name_sql(pieces.map(piece => awkward[Int(piece) % awkward.size]).join(""))
  with_tool(() => {
    write_file(
      "odd.sql",
      """
        CREATE TABLE {table} (id INT);
        CREATE VIEW all_ids AS SELECT id FROM {table};
        CREATE VIEW sevens AS SELECT id FROM {table} WHERE id = 7;
        """,
    )

    _ = output_of("add odd.sql")
    _ = output_of("compare all_ids sevens --save why")
    expect output_of("run all_ids why/only-first") == "id\n1"
  })
}

test "a folder that has an earlier comparison isn't saved in" with scenarios {
  sql = """
    CREATE TABLE Orders (ID INT NOT NULL, City TEXT);
    CREATE VIEW Everyone AS SELECT * FROM Orders;
    CREATE VIEW Local AS SELECT * FROM Orders WHERE City = 'Oslo';
    """

  with_tool(() => {
    write_file("orders.sql", sql)
    _ = output_of("add orders.sql")
    write_file("why/only-second/Parts.csv", "ID,Bin\n1,2\n")
    expect run_command("compare Everyone Local --save why") == CommandResult {
      ..trouble("why/only-second: it already exists"),
      stdout: """
        Everyone is broader than Local.

        Everyone contains Local, by this mapping:
          Orders -> Orders

        Local lacks the row (1, 't2'), which Everyone gives on this database:
          Orders
            ID  City
            1   't2'

        """,
    }

    expect read_file("why/only-first/Orders.csv") is none
  })
}

table Pair   | arguments: Str {
  equivalent | "in_oslo 'Oslo copy'"
  broader    | "everyone in_oslo"
  narrower   | "managed everyone"
  unrelated  | "in_oslo managed"
}

fn Pair.saving_in(self, folder: Str) -> Text { "compare {@arguments} --save {folder}" }

fn saved_in(folder: Str) -> List<Text?> {
  ["only-first", "only-second"].map(side => read_file("{folder}/{side}/staff.csv"))
}

test "a folder holds just the first comparison that was saved in it" with scenarios {
  (first, second) = (each(Pair.all), each(Pair.all))
  with_office(() => {
    write_file("why/notes.txt", "This doesn't matter.")
    _ = output_of(first.saving_in("why"))
    earlier = saved_in("why")
    stdout = "{output_of(second.saving_in("alone"))}\n"
    outcome = run_command(second.saving_in("why"))
    if first == :equivalent {
      expect outcome == CommandResult { stdout } and saved_in("why") == saved_in("alone")
    } else {
      side = if first == :narrower { "only-second" } else { "only-first" }
      expect saved_in("why") == earlier
      expect outcome == CommandResult { ..trouble("why/{side}: it already exists"), stdout }
    }
  })
}

test "two comparisons at once save as if one ran after the other" with scenarios {
  (first, second) = (each(Pair.all), each(Pair.all))
  with_office(() => check_concurrent(first.saving_in("why"), second.saving_in("why")))
}

// Helpers that run the real main on a simulated machine, and the tests that span its commands. Each
// subject's own tests are in scenes/.
import server/scenarios { CommandResult, read_file, run_command, start_command, write_file }

pub const office = """
  CREATE TABLE staff (id INT NOT NULL, name TEXT, city TEXT, boss INT);
  CREATE VIEW everyone AS SELECT name FROM staff;
  CREATE VIEW in_oslo AS SELECT name FROM staff WHERE city = 'Oslo';
  CREATE VIEW [Oslo copy] AS SELECT b.name FROM staff a JOIN staff b ON a.city = b.city WHERE a.city = "Oslo";
  CREATE VIEW managed AS SELECT s.name FROM staff s JOIN staff b ON s.boss = b.id;
  """

const more = """
  CREATE VIEW roster AS SELECT a.name FROM staff a, staff b;
  CREATE VIEW managed_in_oslo AS SELECT s.name FROM staff s, staff b WHERE b.id = s.boss AND s.city = 'Oslo';
  """

pub fn with_tool(scene: fn()) {
  scenarios.run(main, autostart: false, files: [("office.sql", office), ("more.sql", more)], scene)
}

pub fn with_office(scene: fn()) {
  with_tool(() => {
    _ = output_of("add office.sql")
    scene()
  })
}

// Some SQL that's accepted whole, and what adding it prints.
pub data Sample { sql: Text, summary: Text }

// Starts with a catalog of the sample, which is in sample.sql.
pub fn with_filed(sample: Sample, scene: fn()) {
  with_tool(() => {
    write_file("sample.sql", sample.sql)
    expect output_of("add sample.sql") == sample.summary
    scene()
  })
}

// Runs a command that has to succeed quietly. The output's last line break is dropped.
pub fn output_of(arguments: Str) -> Text {
  outcome = run_command(arguments)
  expect outcome.exit_code == 0 and outcome.stderr == ""
  outcome.stdout.trim_suffix("\n")
}

// Runs an `add` that has to refuse something. It returns the refusals, and then the summary.
pub fn refusing(files: Str) -> Text {
  outcome = run_command("add {files}")
  expect outcome.exit_code == 1
  outcome.stderr + outcome.stdout.trim_suffix("\n")
}

pub fn refusal(message: Str) -> CommandResult { CommandResult { ..trouble(message), exit_code: 1 } }

pub fn trouble(message: Str) -> CommandResult {
  CommandResult { exit_code: 2, stderr: "agree: {message}\n" }
}

test "trouble with a file adds nothing" with scenarios {
  with_tool(() => {
    write_file("open.sql", "CREATE VIEW v AS\nSELECT 'a;")
    expect run_command("add office.sql open.sql") == trouble("open.sql:2: a closing ' is missing")
    expect run_command("add office.sql x") == trouble("x: no such file or folder")
    expect run_command("duplicates") == trouble("catalog: there's no catalog here yet")

    _ = output_of("-c other add office.sql")
    write_file("other/catalog", "agree catalog 1\nnonsense")
    expect run_command("-c other add more.sql")
      == trouble("other: the catalog is damaged, or is from a newer version")
  })
}

test "a reader that goes away ends the tool with 141" with scenarios {
  with_office(() => {
    process = start_command("duplicates")
    process.close_output()
    expect process.wait_for_exit(1m) == 141
  })
}

test "what an add files beside its refusals can be compared, saved and run" with scenarios {
  sound = """
    ALTER TABLE [In/Out] ADD PRIMARY KEY (ID);
    CREATE VIEW Notes AS SELECT Note, Price FROM [In/Out];
    CREATE VIEW Priced AS SELECT a.Note, a.Price FROM [In/Out] a, [In/Out] b WHERE a.Price = b.Price;
    CREATE TABLE [In/Out] (ID INT, Note TEXT, Price CURRENCY);
    CREATE TABLE Bins (ID INT);
    """

  flawed = """
    CREATE TABLE Bins (ID TEXT);
    CREATE VIEW Shelves AS SELECT ID FROM Bins;
    CREATE VIEW Hen AS SELECT * FROM Egg;
    CREATE VIEW Egg AS SELECT * FROM Hen;
    CREATE VIEW One AS SELECT 1
    CREATE VIEW Two AS SELECT 2;
    """

  with_tool(() => {
    write_file("a.sql", sound)
    write_file("b.sql", flawed)
    expect refusing("a.sql b.sql") == """
      b.sql:6: One was refused: found CREATE, but only inner joins and equalities are supported
      b.sql:6: Two was refused: a semicolon is missing before it
      b.sql:1: Bins was refused: a table of that name has other columns
      b.sql:2: Shelves was refused: it selects from Bins, which was refused
      b.sql:3: Hen was refused: there's no table or query named Egg
      b.sql:4: Egg was refused: there's no table or query named Hen
      Added 2 tables and 2 queries. Refused: 6.
      The catalog has 2 queries in 2 groups.
      """
    expect output_of("compare Notes Priced --save why") == """
      Notes is broader than Priced.

      Notes contains Priced, by this mapping:
        [In/Out] -> a

      Priced lacks the row ('t2', NULL), which Notes gives on this database:
        [In/Out]
          ID  Note  Price
          1   't2'  NULL
      """
    expect read_file("why/only-first/In%2FOut.csv") == "ID,Note,Price\n1,t2,\n"
    expect output_of("run Notes why/only-first") == "Note,Price\nt2,"

    write_file(
      "data/In%2FOut.csv",
      """
        price,Extra,ID,Note
        1.50,x,1,"a, b"
        1.5,y,2,"a, b"
        ,z,3,lost

        2,w,4,""
        3,v,5,

        """,
    )
    expect output_of("run Priced data") == "Note,Price\n\"\",2\n\"a, b\",1.5\n,3"
  })
}

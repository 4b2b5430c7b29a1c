// What `hierarchy` and `show` print, and what `remove` does to that.
import server/scenarios { run_command, write_file }
import ../main { output_of, refusal, with_office }

test "the hierarchy shows each group below its nearest broader ones" with scenarios {
  with_office(() => {
    _ = output_of("add more.sql")
    expect output_of("hierarchy") == """
      everyone = roster
        in_oslo = [Oslo copy]
          managed_in_oslo
        managed
          managed_in_oslo (see above)
      """
  })
}

test "show gives a query's reduced form and its neighbors" with scenarios {
  with_office(() => {
    _ = output_of("add more.sql")
    expect output_of("show 'oslo COPY'") == """
      CREATE VIEW [Oslo copy] AS SELECT b.name FROM staff a JOIN staff b ON a.city = b.city WHERE a.city = "Oslo";

      Reduced: SELECT DISTINCT b.name FROM staff AS b WHERE b.city = 'Oslo';
      Redundant: staff AS a
      Same as: in_oslo
      Just broader: everyone
      Just narrower: managed_in_oslo
      """
    expect run_command("show x") == refusal("there's no query named x")
  })
}

test "a query that can't give a row is below every other of its width" with scenarios {
  with_office(() => {
    write_file("none.sql", "CREATE VIEW nobody AS SELECT name FROM staff WHERE id = 1 AND id = 2")
    _ = output_of("add none.sql")
    expect output_of("show nobody").ends_with("""
      Reduced: SELECT DISTINCT NULL AS name WHERE 1 = 0;
      Redundant: staff
      Its conditions can never all hold.
      Just broader: in_oslo, managed
      """)
  })
}

test "removing queries closes up the hierarchy" with scenarios {
  with_office(() => {
    _ = output_of("add more.sql")
    expect run_command("remove managed x") == refusal("there's no query named x")
    expect output_of("remove everyone managed") == "The catalog has 4 queries in 3 groups."
    expect output_of("hierarchy") == "roster\n  in_oslo = [Oslo copy]\n    managed_in_oslo"
    _ = output_of("remove in_oslo 'Oslo copy'")
    expect output_of("hierarchy") == "roster\n  managed_in_oslo"
  })
}

test "a query can be built on others, which then can't be removed alone" with scenarios {
  sql = """
    CREATE VIEW upper AS SELECT who FROM lower WHERE place = 'Oslo';
    CREATE VIEW lower AS SELECT s.name AS who, s.city AS place FROM staff s, everyone;
    CREATE VIEW both AS SELECT m.name FROM managed m, staff m_s WHERE m_s.city = 'Rome';
    CREATE VIEW circle AS SELECT * FROM circle;
    """

  with_office(() => {
    write_file("layers.sql", sql)
    expect run_command("add layers.sql").stderr
      == "layers.sql:4: circle was refused: there's no table or query named circle\n"
    expect output_of("duplicates") == "in_oslo, [Oslo copy], upper"
    expect output_of("show both").contains("FROM staff AS m_s, staff AS m_b, staff AS m_s_ WHERE")

    expect run_command("remove lower") == refusal("upper is built on lower")
    expect output_of("remove lower upper") == "The catalog has 5 queries in 4 groups."
  })
}

// The questions that are left undecided, and `retry`.
import server/scenarios { CommandResult, run_command, write_file }
import ../main { output_of, refusal, with_office, with_tool }
import ./fixtures { add_in_a_hurry }

test "searches that run out of steps stay undecided until a retry decides them" with scenarios {
  with_office(() => {
    expect add_in_a_hurry().ends_with("5 queries in 4 groups, with 7 searches undecided.")
    expect run_command("duplicates") == CommandResult {
      stdout: "in_oslo, [Oslo copy]\n",
      stderr: "agree: some pairs are undecided, so this may be incomplete\n",
    }

    expect output_of("undecided") == """
      twice may have a redundant join
      twice may contain everyone
      twice may contain in_oslo
      twice may contain managed
      everyone may contain twice
      in_oslo may contain twice
      managed may contain twice
      """
    expect output_of("show managed")
      .ends_with("Undecided, may contain it: twice\nUndecided, may be contained in it: twice")
    expect output_of("compare managed twice --steps 0").count("ran out of steps") == 2
    expect output_of("compare managed twice").starts_with("managed and twice are equivalent.")
    expect output_of("retry --steps 0").ends_with("with 7 searches undecided.")

    expect output_of("retry") == "The catalog has 5 queries in 3 groups."
    expect output_of("undecided") == ""
    expect output_of("duplicates") == "in_oslo, [Oslo copy]\nmanaged, twice"
    expect output_of("show twice").contains("Redundant: staff AS c")
  })
}

test "a containment that no one mapping shows is undecided" with scenarios {
  // If x.v isn't null, one mapping works. If it is, another works, depending on whether y.v is.
  sql = """
    CREATE TABLE r (v INT, node INT);
    CREATE TABLE e (tail INT, head INT);
    CREATE VIEW broad AS SELECT p.v FROM r p, e, r q
      WHERE p.node = e.tail AND e.head = q.node AND q.v IS NOT NULL;
    CREATE VIEW narrow AS SELECT x.v FROM r x, r y, r z, e xx, e xy, e yz
      WHERE xx.tail = x.node AND xx.head = x.node AND xy.tail = x.node AND xy.head = y.node
      AND yz.tail = y.node AND yz.head = z.node AND z.v IS NOT NULL;
    """

  with_tool(() => {
    write_file("cases.sql", sql)
    _ = output_of("add cases.sql")
    answer = output_of("compare broad narrow")
    expect answer.starts_with("How broad and narrow compare is undecided.")
    expect answer.contains("the mapping depends on which cells are null")
  })
}

test "a question that a circle leaves open is undecided, and stays so" with scenarios {
  // Everyone is someone's mentor, but only because the table is finite.
  sql = """
    CREATE TABLE Staff (ID INT PRIMARY KEY, Mentor INT NOT NULL UNIQUE REFERENCES Staff);
    CREATE VIEW Everyone AS SELECT ID FROM Staff;
    CREATE VIEW Mentors AS SELECT Mentor FROM Staff;
    """

  with_tool(() => {
    write_file("circle.sql", sql)
    expect output_of("add circle.sql").ends_with("2 groups, with 1 search undecided.")
    expect output_of("retry").ends_with("with 1 search undecided.")
    expect output_of("undecided") == "Mentors may contain Everyone"
    expect output_of("compare Everyone Mentors") == """
      How Everyone and Mentors compare is undecided.

      Everyone contains Mentors, by this mapping:
        Staff -> Staff(Staff.Mentor)

      Whether Mentors contains Everyone is undecided: a circle of foreign keys leaves it open.
      """
  })
}

test "an undecided pair leaves the record with a query that's removed" with scenarios {
  sql = """
    CREATE TABLE Staff (ID INT PRIMARY KEY, Mentor INT NOT NULL UNIQUE REFERENCES Staff);
    CREATE VIEW Everyone AS SELECT ID FROM Staff;
    CREATE VIEW Mentors AS SELECT Mentor FROM Staff;
    CREATE VIEW Coaches AS SELECT Mentor FROM Mentors;
    """

  with_tool(() => {
    write_file("staff.sql", sql)
    expect output_of("add staff.sql --catalog books") == """
      Added 1 table and 3 queries.
      The catalog has 3 queries in 2 groups, with 1 search undecided.
      """
    expect run_command("remove Everyone Mentors -c books") == refusal("Coaches is built on Mentors")
    expect output_of("undecided -c books") == "Mentors may contain Everyone"
    expect output_of("remove mentors COACHES -c books") == "The catalog has 1 query in 1 group."
  })
}

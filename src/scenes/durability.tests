// A change is made whole or not at all, whatever fails and whoever else is running.
import server/scenarios { check_all_or_nothing, check_concurrent, write_file }
import ../main { with_office, with_tool }
import ./fixtures { add_in_a_hurry }

const reads: List<Text> = ["hierarchy", "undecided"]

test "whatever fails, the first import is made whole or not at all" with scenarios {
  with_tool(() => check_all_or_nothing("add office.sql", reads: reads))
}

test "whatever fails, a later import is made whole or not at all" with scenarios {
  with_office(() => check_all_or_nothing("add more.sql", reads: reads))
}

test "whatever fails, a removal is made whole or not at all" with scenarios {
  with_office(() => check_all_or_nothing("remove everyone in_oslo", reads: reads))
}

test "whatever fails, a retry is made whole or not at all" with scenarios {
  with_office(() => {
    _ = add_in_a_hurry()
    check_all_or_nothing("retry", reads: reads)
  })
}

table Concurrent | arguments: Str {
  add_more       | "add more.sql"
  add_other      | "add other.sql"
  retry          | "retry"
  remove         | "remove everyone in_oslo"
  read           | "duplicates"
}

test "two commands at once act as if one ran after the other" (
  first: Concurrent,
  second: Concurrent,
) with scenarios {
  with_office(() => {
    write_file("other.sql", "CREATE VIEW names AS SELECT s.name FROM staff s")
    check_concurrent(first.arguments, second.arguments, reads)
  })
}

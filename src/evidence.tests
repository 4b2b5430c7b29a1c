import random
import ./samples {
  filed, model_answer, random_keyed_query, random_keyed_tables, random_obeying_rows, shop_tables,
}

fn shows(evidence: Evidence, broad: Str, narrow: Str) -> Bool {
  catalog = filed(shop_tables, [broad, narrow])
  evidence.holds(
    catalog.entry("q0").written.query.select,
    catalog.entry("q1").written.query,
    catalog.tables,
  )
}

const orders = "SELECT id FROM orders"

test "a foreign key promises a row, which may promise another" {
  joined =
    "SELECT o.id FROM orders o, customers c, regions r WHERE c.id = o.customer AND r.id = c.region"
  evidence = Evidence {
    mapping: [:source(0), :promised(0), :promised(1)],
    deductions: [:promise(:source(0), 0), :promise(:promised(0), 0)],
  }

  expect shows(evidence, joined, orders)
  expect not shows(Evidence { ..evidence, deductions: [] }, joined, orders)
  expect not shows(evidence, "{joined} AND r.name IS NOT NULL", orders)
}

test "a foreign key that may be null promises nothing" {
  taken = "SELECT o.id FROM orders o, staff s WHERE s.id = o.taker"
  evidence = Evidence { mapping: [:source(0), :promised(0)], deductions: [:promise(:source(0), 1)] }
  expect not shows(evidence, taken, orders)
  expect shows(evidence, taken, "{orders} WHERE taker IS NOT NULL")
}

test "rows are merged only by a key that they share, and then even their nulls agree" {
  (whole, halves) =
    ("SELECT id, email FROM customers", "SELECT a.id, b.email FROM customers a, customers b")
  evidence = Evidence { mapping: [:source(0)], deductions: [:merge(:source(0), :source(1), 0)] }
  expect shows(evidence, whole, "{halves} WHERE a.id = b.id")
  expect not shows(evidence, whole, "{halves} WHERE a.region = b.region")
  expect not shows(evidence, "{whole} WHERE email IS NOT NULL", "{halves} WHERE a.id = b.id")
}

// Makes deductions at random, and returns those that follow with the query that they leave.
fn random_deductions(edit rng: random.Rng, query: Query, tables: [Table]) -> (Evidence, Query) {
  var places = List.filled_by(query.select.tables.size, at => Place.source(at))
  var deductions = List<Deduction>(), deduced = copy query
  for _ in 0..12 {
    (place, key) = (places[rng.below(places.size)], rng.below(2))
    is_promise = places.size < 4 and rng.below(2) == 0
    next: Deduction = if is_promise {
      :promise(place, key)
    } else {
      :merge(place, places[rng.below(places.size)], key)
    }

    further = deduce(query, deductions + [next], tables) else continue
    if deduced.is_impossible() { break }
    if is_promise {
      places.push(:promised(places.size - query.select.tables.size))
    }

    deductions.push(next)
    deduced = further.query
  }

  (Evidence { mapping: if deduced.is_impossible() { [] } else { places }, deductions }, deduced)
}

test "deductions change no answer on a database that obeys the keys, and they compose" (seed: Int) {
  var rng = random.new(seed)
  tables = random_keyed_tables(edit rng)
  query = random_keyed_query(edit rng, tables, 2)
  (first, middle) = random_deductions(edit rng, query, tables)
  (second, last) = random_deductions(edit rng, middle, tables)
  expect second.then(first).holds(last.select, query, tables)
  for _ in 0..3 {
    database = random_obeying_rows(edit rng, tables)
    expect model_answer(last.select, database) == model_answer(query.select, database)
  }
}

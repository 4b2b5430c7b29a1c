import random
import ./batch { Script }
import ./intake { add_scripts }
import ./samples { model_answer, random_sql, typed_tables }
import ./search { default_steps }
import ./select { Row }
import ./value { Value }

// Each query may select from the first one, as well as from the tables.
fn random_catalog(edit rng: random.Rng) -> Catalog {
  var sql = "{typed_tables} CREATE VIEW q AS {random_sql(edit rng, ["r", "s"])};"
  for at in 0..5 {
    sql.add("CREATE VIEW q{at} AS {random_sql(edit rng, ["r", "r", "r", "s", "q"])};")
  }

  var catalog = Catalog()
  expect add_scripts(edit catalog, [Script { file: "drawn", sql }], default_steps).queries == 6
  catalog
}

// Puts a value that's nowhere else in place of each null.
fn without_nulls(database: [Row]) -> List<Row> {
  var count = 0
  database.map(row => Row {
    ..row,
    values: row.values.map(value => {
      count += 1
      if value == :null { Value.text("filler {count}") } else { value }
    }),
  })
}

test "a counterexample is found that fits its tables, with nulls only if it needs them" (
  seed: Int,
) {
  var rng = random.new(seed)
  catalog = random_catalog(edit rng)
  for _, broad in catalog.entries {
    for _, narrow in catalog.entries {
      found = verdict(catalog, broad, narrow, default_steps)
      expect found != :out_of_steps
      :not_contained(example) = found else continue
      expect example.database.size <= narrow.written.query.select.tables.size
      for row in example.database {
        expect row.values[[0, 2][row.table]] != :null
        expect row.values is [:null | :number(_), :null | :number(_), :null | :text(_)]
      }

      filled = without_nulls(example.database)
      if filled != example.database {
        expect model_answer(broad.reduction.core.select, filled)
          .has_all(model_answer(narrow.reduction.core.select, filled))
      }
    }
  }
}

// Why copying in a query's sources keeps its rows. The picks for a product are its sources' picks,
// end to end.
part of layering

spec fn is_shifted(term: Term, by: Int, moved: Term) -> Bool {
  match term {
    :constant(_) => moved == term
    :cell(cell) =>
      moved is :cell(other) and other.source == cell.source + by and other.column == cell.column
  }
}

spec fn Product.extends(self, before: Product, source: Select) -> Bool {
  first = before.tables.size
  count = before.conditions.size
  @tables == before.tables + source.tables
    and @conditions.size == count + source.conditions.size
    and (every at, condition in before.conditions { @conditions[at] == condition })
    and (every at in count..@conditions.size {
      is_shifted(source.conditions[at - count].left, first, @conditions[at].left)
        and is_shifted(source.conditions[at - count].right, first, @conditions[at].right)
    })
    and @columns.size == before.columns.size + 1
    and (every at, terms in before.columns { @columns[at] == terms })
    and @columns[before.columns.size].size == source.outputs.size
    and every at, output in source.outputs {
      is_shifted(output, first, @columns[before.columns.size][at])
    }
}

spec fn Product.replaces(self, term: Term, replacement: Term) -> Bool {
  match term {
    :constant(_) => replacement == term
    :cell(cell) => cell.source < @columns.size
      and cell.column < @columns[cell.source].size
      and replacement == @columns[cell.source][cell.column]
  }
}

spec fn Product.is_closed(self) -> Bool {
  (every terms in @columns {
    every term in terms { term.is_within(@tables.size) }
  })
    and every condition in @conditions {
      condition.left.is_within(@tables.size) and condition.right.is_within(@tables.size)
    }
}

spec fn are_values(row: [Value], terms: [Term], database: [Row], picks: [Size]) -> Bool {
  row.size == terms.size and every at, term in terms { row[at] == value_of(term, database, picks) }
}

spec fn Product.yields(self, database: [Row], picks: [Size], rows: [List<Value>]) -> Bool {
  picks.size == @tables.size
    and (every source, pick in picks {
      pick < database.size and database[pick].table == @tables[source]
    })
    and all_hold(@conditions, database, picks)
    and rows.size == @columns.size
    and every at, terms in @columns { are_values(rows[at], terms, database, picks) }
}

spec fn Product.gives(self, database: [Row], rows: [List<Value>]) -> Bool {
  any picks: List<Size> { @yields(database, picks, rows) }
}

spec fn Product.is_of(self, sources: [Select]) -> Bool {
  @columns.size == sources.size and every database: List<Row> {
    every rows: List<List<Value>> {
      @gives(database, rows) == each_gives(sources, database, rows)
    }
  }
}

proof fn picks_split(
  before: Product,
  after: Product,
  source: Select,
  database: List<Row>,
  start: List<Size>,
  end: List<Size>,
  picks: List<Size>,
  rows: List<List<Value>>,
) {
  require before.is_closed(), after.extends(before, source)
  require picks == start + end, start.size == before.tables.size, rows.size == after.columns.size
  claim after.yields(database, picks, rows)
    == (before.yields(database, start, rows[..rows.size - 1])
      and yields(source, database, end, rows[rows.size - 1]))
}

proof fn product_grows(
  before: Product,
  after: Product,
  earlier: [Select],
  source: Select,
  sources: [Select],
) {
  require before.is_closed(),
    source.is_closed(),
    before.is_of(earlier),
    after.extends(before, source)
  require sources == earlier + [source], after.tables.size <= 1 << 48
  claim after.is_closed()
  claim after.is_of(sources)

  prove every database: List<Row> {
    every rows: List<List<Value>> {
      after.gives(database, rows) == each_gives(sources, database, rows)
    }
  } by {
    if rows.size == sources.size {
      most = rows[..rows.size - 1]
      last = rows[rows.size - 1]
      prove every picks: List<Size> {
        if after.yields(database, picks, rows) {
          before.gives(database, most) and gives(source, database, last)
        }
      } by {
        picks_split(
          before,
          after,
          source,
          database,
          picks[..before.tables.size],
          picks[before.tables.size..],
          picks,
          rows,
        )
      }

      prove every start: List<Size> {
        every end: List<Size> {
          if before.yields(database, start, most) and yields(source, database, end, last) {
            after.gives(database, rows)
          }
        }
      } by {
        picks_split(before, after, source, database, start, end, start + end, rows)
      }
    }
  }
}

spec fn Product.applies(self, layer: Layer, flat: Select) -> Bool {
  count = @conditions.size
  flat.tables == @tables
    and flat.outputs.size == layer.outputs.size
    and (every at, output in layer.outputs { @replaces(output, flat.outputs[at]) })
    and flat.conditions.size == count + layer.conditions.size
    and (every at, condition in @conditions { flat.conditions[at] == condition })
    and every at in count..flat.conditions.size {
      @replaces(layer.conditions[at - count].left, flat.conditions[at].left)
        and @replaces(layer.conditions[at - count].right, flat.conditions[at].right)
    }
}

proof fn rows_apply(
  flat: Select,
  product: Product,
  layer: Layer,
  database: List<Row>,
  picks: List<Size>,
  rows: List<List<Value>>,
  row: List<Value>,
) {
  require product.applies(layer, flat), rows.size == product.columns.size
  require every at, terms in product.columns { are_values(rows[at], terms, database, picks) }
  claim yields(flat, database, picks, row)
    == (product.yields(database, picks, rows) and layer.makes(rows, row))
}

proof fn layer_applies(flat: Select, product: Product, layer: Layer, sources: [Select]) {
  require product.is_of(sources), product.applies(layer, flat)
  claim is_layering(flat, layer, sources)

  prove every database: List<Row> {
    every row: List<Value> {
      every picks: List<Size> {
        if yields(flat, database, picks, row) { layer.gives(sources, database, row) }
      }
    }
  } by {
    rows = product.columns.map(terms => terms.map(term => value_of(term, database, picks)))
    rows_apply(flat, product, layer, database, picks, rows, row)
    prove product.gives(database, rows)
  }

  prove every database: List<Row> {
    every row: List<Value> {
      every rows: List<List<Value>> {
        every picks: List<Size> {
          if product.yields(database, picks, rows) and layer.makes(rows, row) {
            gives(flat, database, row)
          }
        }
      }
    }
  } by {
    rows_apply(flat, product, layer, database, picks, rows, row)
  }
}

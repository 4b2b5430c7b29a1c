// A query that selects from other queries, and the one query on tables that gives the same rows.
import ./select { Cell, Equality, Row, Select, Term, all_hold, gives, value_of, yields }
import ./value { Value }

part proofs/layering

// Here a cell's `source` is a position in FROM, and its `column` is one of that query's outputs.
pub data Layer { outputs: List<Term>, conditions: List<Equality> }

// `rows` has a row of each source's answer.
pub spec fn value_among(term: Term, rows: [List<Value>]) -> Value {
  match term {
    :constant(constant) => constant
    :cell(cell) => if cell.source < rows.size {
      rows[cell.source].get(cell.column) else :null
    } else {
      :null
    }
  }
}

pub spec fn Layer.makes(self, rows: [List<Value>], row: [Value]) -> Bool {
  (every condition in @conditions {
    value_among(condition.left, rows) != :null
      and value_among(condition.left, rows) == value_among(condition.right, rows)
  })
    and row.size == @outputs.size
    and every at, output in @outputs { row[at] == value_among(output, rows) }
}

pub spec fn each_gives(sources: [Select], database: [Row], rows: [List<Value>]) -> Bool {
  rows.size == sources.size and every at, source in sources { gives(source, database, rows[at]) }
}

// What SQL means by it: run each source, and then run the layer on their answers.
pub spec fn Layer.gives(self, sources: [Select], database: [Row], row: [Value]) -> Bool {
  any rows: List<List<Value>> { each_gives(sources, database, rows) and @makes(rows, row) }
}

pub spec fn is_layering(flat: Select, layer: Layer, sources: [Select]) -> Bool {
  every database: List<Row> {
    every row: List<Value> {
      gives(flat, database, row) == layer.gives(sources, database, row)
    }
  }
}

// Copies in each source's tables and conditions, and puts its outputs where the layer uses them.
pub fn flatten(layer: Layer, sources: [Select]) -> Select {
  require sources.all(source => source.is_closed())
  claim is_layering(result, layer, sources)

  var product = Product { tables: [], conditions: [], columns: [] }
  for at, source in sources {
    // The product gives just the combinations of the earlier sources' rows.
    invariant product.is_closed() and product.is_of(sources[..at])

    spec before = product
    product.add(source)
    proof product_grows(before, product, sources[..at], source, sources[..at + 1])
  }

  flat = Select {
    tables: copy product.tables,
    outputs: layer.outputs.map(output => product.term_for(output)),
    conditions: product.conditions[..] + layer.conditions.map(condition => Equality {
      left: product.term_for(condition.left),
      right: product.term_for(condition.right),
    }),
  }

  prove is_layering(flat, layer, sources) by { layer_applies(flat, product, layer, sources) }
  flat
}

// Every combination of some queries' rows. `columns` has each of those queries' outputs.
data Product { tables: List<Size>, conditions: List<Equality>, columns: List<List<Term>> }

fn Product.add(edit self, source: Select) {
  claim @extends(old self, source)

  first = @tables.size
  @tables.extend(source.tables)
  @conditions.append(source.conditions.map(condition => Equality {
    left: shifted(condition.left, first),
    right: shifted(condition.right, first),
  }))

  @columns.push(source.outputs.map(output => shifted(output, first)))
}

fn Product.term_for(self, term: Term) -> Term {
  claim @replaces(term, result)

  if term is :cell(cell) { @columns[cell.source][cell.column] } else { term }
}

fn shifted(term: Term, by: Size) -> Term {
  claim is_shifted(term, by, result)

  if term is :cell(cell) { :cell(Cell { ..cell, source: cell.source + by }) } else { term }
}

// Looks up the names in a SELECT. Each name after FROM stands for a query, even if it's just a
// table's, so every SELECT is a layer on other queries.
import ./layering { Layer, flatten }
import ./named_query { NamedQuery }
import ./parser { name_sql }
import ./query { Query }
import ./schema { Table, are_same_names, name_key }
import ./scoping { From, comes_before, is_flat_form }
import ./select { Cell, Equality, Term }
import ./syntax { Comparison, Item, Operand, SelectSyntax, Source }
import ./value { Kind }

pub data Unresolved { message: Text }

// Returns the query that each name in a FROM stands for.
pub fn find_sources(sources: [Source], look_up: fn(Str) -> NamedQuery?) -> List<NamedQuery> {
  claim if succeeds {
    result.size == sources.size and every at, source in sources {
      look_up(source.name) is some(query) and identical(query, result[at])
    }
  }

  var queries = List<NamedQuery>(), seen = Set<Text>()
  for source in sources {
    query = look_up(source.name)
      else fail Unresolved { message: "there's no table or query named {name_sql(source.name)}" }
    if not seen.add(name_key(source.alias)) {
      fail Unresolved {
        message: "{name_sql(source.alias)} is in FROM twice, so one needs an alias",
      }
    }

    queries.push(query)
  }

  queries
}

// `queries` has one for each source.
pub fn resolve(syntax: SelectSyntax, queries: List<NamedQuery>, tables: [Table]) -> NamedQuery {
  require queries.size == syntax.sources.size
  claim if succeeds { is_flat_form(result.query.select, syntax, queries) }

  (layer, labels) = read_layer(syntax, queries, tables)
  flat = flatten(layer, queries.map(query => query.query.select))
  NamedQuery { query: Query(flat), aliases: aliases_for(syntax.sources, queries), labels }
}

// Returns what the SELECT does with its sources' columns, and the labels of its own.
pub fn read_layer(
  syntax: SelectSyntax,
  queries: List<NamedQuery>,
  tables: [Table],
) -> (Layer, List<Text>) {
  require queries.size == syntax.sources.size
  claim if succeeds {
    From { sources: syntax.sources, queries }.reads_as(syntax, result.0)
  }

  spec from = From { sources: syntax.sources, queries }
  scope = Scope(syntax.sources, queries)
  var parts = List<List<Term>>(), labels = List<Text>()
  for at, item in syntax.items {
    invariant from.selects_all(syntax.items[..at], parts)

    terms = scope.terms_for(item, proof_only(from))
    add_labels(edit labels, item, terms, queries)
    parts.push(terms)
  }

  var conditions = List<Equality>()
  for at, comparison in syntax.comparisons {
    invariant conditions.size == at
    invariant every earlier, condition in conditions {
      from.means(syntax.comparisons[earlier].left, condition.left)
        and from.means(syntax.comparisons[earlier].right, condition.right)
    }

    left = scope.term_for(comparison.left, proof_only(from))
    right = scope.term_for(comparison.right, proof_only(from))
    if kind_of(left, queries, tables) is some(first)
        and kind_of(right, queries, tables) is some(second)
        and first != second {
      // Each database converts between the two in its own way.
      fail Unresolved { message: "a number is compared with text" }
    }

    conditions.push(Equality { left, right })
  }

  layer = Layer { outputs: parts.flat_map(part => part), conditions }
  prove from.reads_as(syntax, layer)
  (layer, labels)
}

// Returns whether two SELECTs from these queries have the same outputs and conditions, in the same
// order, and give the same names to their columns and tables.
pub fn read_alike(
  first: SelectSyntax,
  second: SelectSyntax,
  queries: List<NamedQuery>,
  tables: [Table],
) -> Bool {
  require queries.size == first.sources.size and queries.size == second.sources.size

  (layer, labels) = read_layer(first, queries, tables)
  (other_layer, other_labels) = read_layer(second, queries, tables)
  layer == other_layer
    and are_same_names(labels, other_labels)
    and are_same_names(aliases_for(first.sources, queries), aliases_for(second.sources, queries))
}

fn kind_of(term: Term, queries: [NamedQuery], tables: [Table]) -> Kind? {
  match term {
    :constant(constant) => constant.kind()
    :cell(cell) => queries[cell.source].kind_of(cell.column, tables)
  }
}

fn add_labels(edit labels: List<Text>, item: Item, terms: [Term], queries: [NamedQuery]) {
  match item {
    :every_column(_) => for term in terms {
      :cell(cell) = term else panic("a star selects only columns")
      labels.push(queries[cell.source].labels[cell.column])
    }
    :single(operand, label) => {
      own_name = if operand is :column(_, name) { name } else { "column{labels.size + 1}" }
      labels.push(label else own_name)
    }
  }
}

// The aliases that are made up for an inner query's sources may clash with others.
fn aliases_for(sources: [Source], queries: [NamedQuery]) -> List<Text> {
  var aliases = List<Text>(), taken = Set<Text>()
  for at, source in sources {
    for name in queries[at].aliases {
      var alias = if queries[at].aliases.size == 1 {
        copy source.alias
      } else {
        "{source.alias}_{name}"
      }

      while not taken.add(name_key(alias)) { alias.add("_") }
      aliases.push(alias)
    }
  }

  aliases
}

// The columns that a SELECT can name. `aliases` has each source's `name_key`, `cells` has every
// column in order, and `by_name` finds them by their `name_key`.
type Scope { aliases: List<Text>, cells: List<Cell>, by_name: Map<Text, List<Cell>> }

spec fn is_ascending(cells: [Cell]) -> Bool {
  every at, cell in cells {
    every earlier in 0..at { comes_before(:cell(cells[earlier]), :cell(cell)) }
  }
}

spec fn Scope.lists(self, from: From, source: Int, column: Int) -> Bool {
  is_ascending(@cells)
    and (every cell: Cell {
      @cells.has(cell)
        == (from.has_column(cell, none)
          and (cell.source < source or (cell.source == source and cell.column < column)))
    })
    and (every key, cells in @by_name {
      every cell in cells {
        @cells.has(cell)
          and from.has_column(cell, none)
          and key == name_key(from.queries[cell.source].labels[cell.column])
      }
    })
    and every cell in @cells {
      from.has_column(cell, none)
        and @by_name.get(name_key(from.queries[cell.source].labels[cell.column])) is some(cells)
        and cells.has(cell)
    }
}

spec fn Scope.shows(self, from: From) -> Bool {
  @aliases.size == from.sources.size
    and (every at, source in from.sources { @aliases[at] == name_key(source.alias) })
    and @lists(from, from.sources.size, 0)
}

fn Scope.new(sources: List<Source>, queries: List<NamedQuery>) -> Scope {
  require queries.size == sources.size
  claim result.shows(From { sources, queries })

  spec from = From { sources, queries }
  var scope = Scope {
    aliases: sources.map(source => name_key(source.alias)),
    cells: [],
    by_name: Map(),
  }

  for source, query in queries {
    invariant scope.lists(from, source, 0)

    for column, label in query.labels {
      invariant scope.lists(from, source, column)

      cell = Cell { source, column }
      scope.cells.push(cell)
      scope.by_name.get_or_insert(name_key(label), []).push(cell)
    }
  }

  scope
}

fn Scope.terms_for(self, item: Item, from: ProofOnly<From>) -> List<Term> {
  proved require @shows(from)
  claim if succeeds { from.selects(item, result) }

  match item {
    :single(operand, _) => [@term_for(operand, from)]
    :every_column(alias) => {
      cells = @in_source(@cells, alias)
      if cells.is_empty() {
        fail Unresolved { message: "nothing in FROM matches {written(alias, "*")}" }
      }

      cells.map(cell => Term.cell(cell))
    }
  }
}

fn Scope.term_for(self, operand: Operand, from: ProofOnly<From>) -> Term {
  proved require @shows(from)
  claim if succeeds { from.means(operand, result) }

  match operand {
    :literal(constant) => :constant(constant)
    :double_quoted(text) => {
      if @by_name.has(name_key(text)) {
        fail Unresolved {
          message: "\"{text}\" could be a text or a column, so write it in '…' or […]",
        }
      }

      :constant(:text(text))
    }
    :column(alias, name) => match @columns_named(alias, name) {
      [cell] => :cell(cell)
      [] => fail Unresolved { message: "there's no column {written(alias, name_sql(name))}" }
      else => fail Unresolved {
        message: "more than one column is named {written(alias, name_sql(name))}",
      }
    }
  }
}

fn Scope.columns_named(self, alias: Text?, name: Str) -> List<Cell> {
  key = name_key(name)
  @in_source(@by_name.get(key) else return [], alias)
}

fn Scope.in_source(self, cells: [Cell], alias: Text?) -> List<Cell> {
  name = alias else return copy cells
  key = name_key(name)
  cells.filter(cell => @aliases[cell.source] == key)
}

fn written(source: Text?, column: Str) -> Text {
  if source is some(alias) { "{name_sql(alias)}.{column}" } else { column }
}

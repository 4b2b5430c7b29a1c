// Looks up the names in a SELECT. Each name after FROM stands for a query, even if it's just a
// table's, so every SELECT is a layer on other queries.
import ./layering { Layer, flatten }
import ./named { NamedQuery }
import ./parser { name_sql }
import ./query { Query }
import ./schema { Table, name_key }
import ./select { Cell, Equality, Term }
import ./syntax { Comparison, Item, Operand, SelectSyntax }
import ./value { Kind }

pub data Unresolved { message: Text }

// A column that the SELECT can name, as `source.name`.
data Visible { source: Text, name: Text, term: Term }

// The layer so far. `by_name` finds positions in `visible` by a column's `name_key`.
type Scope {
  layer: Layer = Layer { outputs: [], conditions: [] },
  sources: List<NamedQuery> = [],
  aliases: List<Text> = [],
  labels: List<Text> = [],
  visible: List<Visible> = [],
  by_name: Map<Text, List<Size>> = Map(),
}

pub fn resolve(
  syntax: SelectSyntax,
  tables: [Table],
  look_up: fn(Str) -> NamedQuery?,
) -> NamedQuery {
  var scope = Scope {}, seen = Set<Text>()
  for source in syntax.sources {
    inner = look_up(source.name)
      else fail Unresolved { message: "there's no table or query named {name_sql(source.name)}" }
    if not seen.add(name_key(source.alias)) {
      fail Unresolved {
        message: "{name_sql(source.alias)} is in FROM twice, so one needs an alias",
      }
    }

    scope.add_source(source.alias, inner)
  }

  for item in syntax.items { scope.add_item(item) }
  for comparison in syntax.comparisons { scope.add_condition(comparison, tables) }
  NamedQuery {
    query: Query(flatten(scope.layer, scope.sources.map(source => source.query.select))),
    aliases: made_distinct(scope.aliases),
    labels: scope.labels,
  }
}

fn Scope.add_source(edit self, alias: Str, take inner: NamedQuery) {
  for name in inner.aliases {
    @aliases.push(if inner.aliases.size == 1 { alias } else { "{alias}_{name}" })
  }

  for column, name in inner.labels {
    @by_name.get_or_insert(name_key(name), []).push(@visible.size)
    @visible.push(Visible {
      source: name_key(alias),
      name,
      term: :cell(Cell { source: @sources.size, column }),
    })
  }

  @sources.push(inner)
}

// The aliases that are made up for an inner query's sources may clash with others.
fn made_distinct(aliases: [Text]) -> List<Text> {
  var taken = Set<Text>()
  aliases.map(alias => {
    var distinct = copy alias
    while not taken.add(name_key(distinct)) { distinct.add("_") }
    distinct
  })
}

fn Scope.add_item(edit self, item: Item) {
  match item {
    :every_column(source) => {
      key = source.map(name => name_key(name))
      columns = @visible.filter(column => key is none or key == column.source)
      if columns.is_empty() {
        fail Unresolved { message: "nothing in FROM matches {written(source, "*")}" }
      }

      @layer.outputs.append(columns.map(column => column.term))
      @labels.append(columns.map(column => column.name))
    }
    :single(operand, label) => {
      @layer.outputs.push(@term_for(operand))
      own_name = if operand is :column(_, name) { name } else { "column{@layer.outputs.size}" }
      @labels.push(label else own_name)
    }
  }
}

fn Scope.add_condition(edit self, comparison: Comparison, tables: [Table]) {
  (left, right) = (@term_for(comparison.left), @term_for(comparison.right))
  if @kind_of(left, tables) is some(first)
      and @kind_of(right, tables) is some(second)
      and first != second {
    // Each database converts between the two in its own way.
    fail Unresolved { message: "a number is compared with text" }
  }

  @layer.conditions.push(Equality { left, right })
}

fn Scope.kind_of(self, term: Term, tables: [Table]) -> Kind? {
  match term {
    :constant(constant) => constant.kind()
    :cell(cell) => @sources[cell.source].kind_of(cell.column, tables)
  }
}

fn Scope.term_for(self, operand: Operand) -> Term {
  match operand {
    :literal(constant) => :constant(constant)
    :double_quoted(text) => {
      if @by_name.has(name_key(text)) {
        fail Unresolved {
          message: "\"{text}\" could be a text or a column, so write it in '…' or […]",
        }
      }

      :constant(:text(text))
    }
    :column(source, name) => match @columns_named(source, name) {
      [column] => @visible[column].term
      [] => fail Unresolved { message: "there's no column {written(source, name_sql(name))}" }
      else => fail Unresolved {
        message: "more than one column is named {written(source, name_sql(name))}",
      }
    }
  }
}

fn Scope.columns_named(self, source: Text?, name: Str) -> List<Size> {
  key = source.map(alias => name_key(alias))
  columns = @by_name.get(name_key(name)) else return []
  columns.filter(at => key is none or key == @visible[at].source)
}

fn written(source: Text?, column: Str) -> Text {
  if source is some(alias) { "{name_sql(alias)}.{column}" } else { column }
}

// Looks up the names in a SELECT. Each name after FROM stands for a query, even if it's just a
// table's, and that query's sources and conditions are copied in.
import ./named { NamedQuery, column_of }
import ./parser { name_sql }
import ./query { Query }
import ./schema { Table, name_key }
import ./select { Cell, Equality, Select, Term }
import ./syntax { Comparison, Item, Operand, SelectSyntax }
import ./value { Kind }

pub data Unresolved { message: Text }

// A column that the SELECT can name, as `source.name`.
data Visible { source: Text, name: Text, term: Term }

// The query so far. `by_name` finds positions in `visible` by a column's `name_key`.
type Scope {
  select: Select = Select { tables: [], outputs: [], conditions: [] },
  aliases: List<Text> = [],
  labels: List<Text> = [],
  visible: List<Visible> = [],
  by_name: Map<Text, List<Size>> = Map(),
}

pub fn resolve(
  syntax: SelectSyntax,
  tables: [Table],
  look_up: fn(Str) -> NamedQuery?,
) -> NamedQuery {
  var scope = Scope {}, seen = Set<Text>()
  for source in syntax.sources {
    inner = look_up(source.name)
      else fail Unresolved { message: "there's no table or query named {name_sql(source.name)}" }
    if not seen.add(name_key(source.alias)) {
      fail Unresolved {
        message: "{name_sql(source.alias)} is in FROM twice, so one needs an alias",
      }
    }

    scope.add_source(source.alias, inner)
  }

  for item in syntax.items { scope.add_item(item) }
  for comparison in syntax.comparisons { scope.add_condition(comparison, tables) }
  NamedQuery {
    query: Query(scope.select),
    aliases: made_distinct(scope.aliases),
    labels: scope.labels,
  }
}

fn Scope.add_source(edit self, alias: Str, inner: NamedQuery) {
  first = @select.tables.size
  @select.tables.extend(inner.query.select.tables)
  for name in inner.aliases {
    @aliases.push(if inner.aliases.size == 1 { alias } else { "{alias}_{name}" })
  }

  for condition in inner.query.select.conditions {
    @select.conditions.push(Equality {
      left: shifted(condition.left, first),
      right: shifted(condition.right, first),
    })
  }

  for at, name in inner.labels {
    @by_name.get_or_insert(name_key(name), []).push(@visible.size)
    @visible.push(Visible {
      source: name_key(alias),
      name,
      term: shifted(inner.query.select.outputs[at], first),
    })
  }
}

fn shifted(term: Term, by: Size) -> Term {
  if term is :cell(cell) { :cell(Cell { ..cell, source: cell.source + by }) } else { term }
}

// The aliases that are made up for an inner query's sources may clash with others.
fn made_distinct(aliases: [Text]) -> List<Text> {
  var taken = Set<Text>()
  aliases.map(alias => {
    var distinct = copy alias
    while not taken.add(name_key(distinct)) { distinct.add("_") }
    distinct
  })
}

fn Scope.add_item(edit self, item: Item) {
  match item {
    :every_column(source) => {
      key = source.map(name => name_key(name))
      columns = @visible.filter(column => key is none or key == column.source)
      if columns.is_empty() {
        fail Unresolved { message: "nothing in FROM matches {written(source, "*")}" }
      }

      @select.outputs.append(columns.map(column => column.term))
      @labels.append(columns.map(column => column.name))
    }
    :single(operand, label) => {
      @select.outputs.push(@term_for(operand))
      own_name = if operand is :column(_, name) { name } else { "column{@select.outputs.size}" }
      @labels.push(label else own_name)
    }
  }
}

fn Scope.add_condition(edit self, comparison: Comparison, tables: [Table]) {
  (left, right) = (@term_for(comparison.left), @term_for(comparison.right))
  if @kind_of(left, tables) is some(first)
      and @kind_of(right, tables) is some(second)
      and first != second {
    // Each database converts between the two in its own way.
    fail Unresolved { message: "a number is compared with text" }
  }

  @select.conditions.push(Equality { left, right })
}

fn Scope.kind_of(self, term: Term, tables: [Table]) -> Kind? {
  match term {
    :constant(constant) => constant.kind()
    :cell(cell) => column_of(cell, @select, tables).kind
  }
}

fn Scope.term_for(self, operand: Operand) -> Term {
  match operand {
    :literal(constant) => :constant(constant)
    :double_quoted(text) => {
      if @by_name.has(name_key(text)) {
        fail Unresolved {
          message: "\"{text}\" could be a text or a column, so write it in '…' or […]",
        }
      }

      :constant(:text(text))
    }
    :column(source, name) => match @columns_named(source, name) {
      [column] => @visible[column].term
      [] => fail Unresolved { message: "there's no column {written(source, name_sql(name))}" }
      else => fail Unresolved {
        message: "more than one column is named {written(source, name_sql(name))}",
      }
    }
  }
}

fn Scope.columns_named(self, source: Text?, name: Str) -> List<Size> {
  key = source.map(alias => name_key(alias))
  columns = @by_name.get(name_key(name)) else return []
  columns.filter(at => key is none or key == @visible[at].source)
}

fn written(source: Text?, column: Str) -> Text {
  if source is some(alias) { "{name_sql(alias)}.{column}" } else { column }
}

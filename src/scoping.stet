// What the names in a SELECT mean. These definitions follow SQL's, and resolve is proved against
// them.
import ./layering { Layer, is_layering }
import ./named_query { NamedQuery }
import ./schema { name_key }
import ./select { Cell, Select, Term }
import ./syntax { Item, Operand, SelectSyntax, Source }

// What a SELECT can see: the sources in its FROM, and the query that each stands for.
pub spec data From { sources: List<Source>, queries: List<NamedQuery> }

// The cell is a column of the source with this alias, or of any source if there's no alias.
pub spec fn From.has_column(self, cell: Cell, alias: Text?) -> Bool {
  cell.source < @sources.size
    and cell.source < @queries.size
    and cell.column < @queries[cell.source].labels.size
    and if alias is some(name) { name_key(name) == name_key(@sources[cell.source].alias) }
}

pub spec fn From.is_called(self, cell: Cell, alias: Text?, name: Text) -> Bool {
  @has_column(cell, alias) and name_key(name) == name_key(@queries[cell.source].labels[cell.column])
}

// A column's name means the one column that has it.
pub spec fn From.means(self, operand: Operand, term: Term) -> Bool {
  match operand {
    :literal(constant) => term == :constant(constant)
    :double_quoted(text) => term == :constant(:text(text))
    :column(alias, name) => term is :cell(cell)
      and @is_called(cell, alias, name)
      and every other: Cell {
        if @is_called(other, alias, name) { other == cell }
      }
  }
}

pub spec fn comes_before(first: Term, second: Term) -> Bool {
  first is :cell(a)
    and second is :cell(b)
    and (a.source < b.source or (a.source == b.source and a.column < b.column))
}

// A star means all of its columns, in order.
pub spec fn From.selects(self, item: Item, terms: [Term]) -> Bool {
  match item {
    :single(operand, _) => terms.size == 1 and @means(operand, terms[0])
    :every_column(alias) => {
      (every term in terms { term is :cell(cell) and @has_column(cell, alias) })
        and (every cell: Cell {
          if @has_column(cell, alias) { terms.has(:cell(cell)) }
        })
        and every at, term in terms {
          every earlier in 0..at { comes_before(terms[earlier], term) }
        }
    }
  }
}

pub spec fn From.selects_all(self, items: [Item], parts: [List<Term>]) -> Bool {
  parts.size == items.size and every at, item in items { @selects(item, parts[at]) }
}

// The layer has each of the SELECT's outputs and conditions, and no others.
pub spec fn From.reads_as(self, syntax: SelectSyntax, layer: Layer) -> Bool {
  (any parts: List<List<Term>> {
    @selects_all(syntax.items, parts) and layer.outputs == parts.flat_map(part => part)
  })
    and layer.conditions.size == syntax.comparisons.size
    and every at, comparison in syntax.comparisons {
      @means(comparison.left, layer.conditions[at].left)
        and @means(comparison.right, layer.conditions[at].right)
    }
}

// On every database, `flat` gives the rows that the SELECT makes of these queries' answers.
pub spec fn is_flat_form(flat: Select, syntax: SelectSyntax, queries: List<NamedQuery>) -> Bool {
  any layer: Layer {
    From { sources: syntax.sources, queries }.reads_as(syntax, layer)
      and is_layering(flat, layer, queries.map(query => query.query.select))
  }
}

// Which statements of one `add` depend on which. A name in FROM, REFERENCES or ALTER TABLE stands
// for the statements that define it in the same file or, if that file has none, in all of the
// files.
import graph { Graph }
import ./schema { name_key }

// A name that a statement defines, in the file at this position.
pub data Defined { file: Size, name: Text }

// A name that an ALTER TABLE changes. It goes by its position among these.
pub data Change { file: Size, name: Text, location: Text }

// A statement that was read, with the names in its FROM. It goes by its position among these.
pub data StatementNames { defined: Defined, sources: List<Text> }

// The statements that define a name, in one file or in all, and the queries that mean those by it.
// The counts include the ones that couldn't be read, so with any, `unaccepted` never reaches 0.
data Meaning {
  definers: List<Size> = [],
  users: List<Size> = [],
  unaccepted: Size = 0,
  definer_count: Size = 0,
  first_change: Size? = none,
}

// A `Use` is a name in a query's FROM. `meaning`, `in_file` and `in_all` are positions in
// `meanings`.
data Use { name: Text, meaning: Size }
data Node { in_file: Size, in_all: Size, sources: List<Use> = [], is_accepted: Bool = false }

pub type Dependencies {
  nodes: List<Node> = [],
  meanings: List<Meaning> = [],
  positions: Map<(Size?, Text), Size> = Map(),  // by file, which is none for all, and `name_key`
}

pub fn Dependencies.new(
  statements: [StatementNames],
  unreadable: [Defined],
  changes: [Change],
) -> Dependencies {
  var all = Dependencies {}
  for defined in unreadable { _ = all.define(defined) }
  for at, statement in statements {
    node = all.define(statement.defined)
    for meaning in [node.in_file, node.in_all] { all.meanings[meaning].definers.push(at) }
    all.nodes.push(node)
  }

  for at, change in changes {
    // What only the catalog defines is held back as if a file had a refused statement for it.
    meaning =
      all.meaning_of(change.name, change.file) else all.count_definer(none, name_key(change.name))
    if all.meanings[meaning].first_change is none { all.meanings[meaning].first_change = at }
  }

  for at, statement in statements {
    if all.first_change(at) is not none { continue }  // It's refused, whatever its sources.
    for name in statement.sources {
      // A name that no file defines is left to the catalog.
      meaning = all.meaning_of(name, statement.defined.file) else continue
      all.nodes[at].sources.push(Use { name, meaning })
      all.meanings[meaning].users.push(at)
    }
  }

  all
}

fn Dependencies.define(edit self, defined: Defined) -> Node {
  key = name_key(defined.name)
  Node { in_file: @count_definer(defined.file, key), in_all: @count_definer(none, key) }
}

fn Dependencies.count_definer(edit self, file: Size?, key: Text) -> Size {
  meaning = @positions.get_or_insert((file, key), @meanings.size)
  if meaning == @meanings.size { @meanings.push(Meaning {}) }
  @meanings[meaning].unaccepted += 1
  @meanings[meaning].definer_count += 1
  meaning
}

fn Dependencies.meaning_of(self, name: Str, file: Size) -> Size? {
  key = name_key(name)
  @positions.get((file, key)) else @positions.get((none, key))
}

// Returns the statements that a name in this file stands for, or none if one couldn't be read. With
// an empty list, it's left to the catalog.
pub fn Dependencies.readable_definers(self, name: Str, file: Size) -> List<Size>? {
  meaning = @meanings[@meaning_of(name, file) else return []]
  if meaning.definers.size == meaning.definer_count { meaning.definers } else { none }
}

pub fn Dependencies.is_accepted(self, at: Size) -> Bool { @nodes[at].is_accepted }

// Returns the first change whose name stands for this statement.
pub fn Dependencies.first_change(self, at: Size) -> Size? {
  [@nodes[at].in_file, @nodes[at].in_all]
    .filter_map(meaning => @meanings[meaning].first_change)
    .min()
}

// Returns the first name in a statement's FROM that stands for one that hasn't been accepted.
pub fn Dependencies.unaccepted_source(self, at: Size) -> Str? {
  source = try @nodes[at].sources.first_where(source => @meanings[source.meaning].unaccepted > 0)
  source.name
}

// Returns the queries that now have one source less to wait for.
pub fn Dependencies.accept(edit self, at: Size) -> List<Size> {
  require not @is_accepted(at) and @first_change(at) is none

  @nodes[at].is_accepted = true
  var users = List<Size>()
  for position in [@nodes[at].in_file, @nodes[at].in_all] {
    edit meaning = @meanings[position]
    meaning.unaccepted -= 1
    if meaning.unaccepted == 0 { users.extend(meaning.users) }
  }

  users
}

// Returns the statements that define the same name as this one, in any file.
pub fn Dependencies.namesakes(self, at: Size) -> List<Size> {
  @meanings[@nodes[at].in_all].definers
}

// Returns the queries that select from themselves, directly or through others.
pub fn Dependencies.in_circles(self) -> List<Size> {
  // The meanings are nodes too, after the statements, so the edges don't multiply with the files.
  count = @nodes.size
  needs = Graph.filled_by(count + @meanings.size, (edit edges, at) => {
    if at < count {
      for source in @nodes[at].sources { edges.add(count + source.meaning) }
    } else {
      for definer in @meanings[at - count].definers { edges.add(definer) }
    }
  })

  components = needs.strongly_connected_components()
  List.filled_by(count, at => Size(at)).filter(at => needs.is_on_cycle(components, at))
}

// These tests read the printed lists back, as a user would, and set them beside a direct search
// between each two queries as they were written.
import random
import tasks
import ./batch { Script }
import ./intake { add_scripts }
import ./keyed_search { find_evidence }
import ./samples { filed, keyed_tables, random_sql, typed_tables }
import ./search { default_steps }

// What the hierarchy says of each name: its group's names, and the groups that it's indented below.
data Reading { groups: Map<Text, List<Text>> = Map(), parents: Map<Text, List<Text>> = Map() }

fn read_outline(text: Str) -> Reading {
  var reading = Reading {}, path = List<Text>()
  for line in text.lines() {
    names = line.trim().trim_suffix(" (see above)").split_text(" = ").map(name => Text(name))
    for name in names {
      expect reading.groups.has(name) == line.ends_with("(see above)")
      _ = reading.groups.get_or_insert(name, copy names)
    }

    path.truncate((line.size - line.trim().size) / 2)
    reading.parents.get_or_insert(names[0], []).extend(path.last_items(1))
    path.push(names[0])
  }

  reading
}

fn Reading.leader(self, name: Str) -> Text { @groups[name][0] }

fn Reading.says_contains(self, broad: Str, narrow: Str) -> Bool {
  @leader(broad) == @leader(narrow)
    or @parents[@leader(narrow)].any(parent => @says_contains(broad, parent))
}

fn expect_true_lists(catalog: Catalog) {
  (reading, open) = (read_outline(outline(catalog)), undecided(catalog))
  expect reading.groups.size == catalog.entries.size
  expect open.lines().size == catalog.undecided_count()

  crowds = reading.groups.values().filter(names => names.size > 1)
  expect Set.of(duplicates(catalog).lines().map(line => Text(line)))
    == Set.of(crowds.map(names => names.join(", ")))

  for a, broad in catalog.entries {
    for b, narrow in catalog.entries {
      finding = find_evidence(
        broad.written.query.select, narrow.written.query, catalog.tables, default_steps,
      )
      if reading.says_contains(a, b) {
        expect finding is :found(_)
      } else if not open.lines().has("{reading.leader(a)} may contain {reading.leader(b)}") {
        expect finding == :no_mapping
      }
    }
  }
}

test "through any changes, a containment is listed or else is listed as undecided" (seed: Int) {
  var rng = random.new(seed), catalog = Catalog()
  tables = each(typed_tables, keyed_tables)
  selects = List.filled_by(6, _ => random_sql(edit rng, ["r", "r", "r", "s"]))
  for turn in 0..14 {
    steps = Size([0, 10, 20, 40, default_steps][rng.below(5)])
    names = catalog.entries.keys()
    match rng.below(6) {
      0 => catalog.retry(steps)
      1 if not names.is_empty() => catalog.remove([names[rng.below(names.size)]])
      else => {
        sql = "{tables} CREATE VIEW q{turn} AS {selects[rng.below(selects.size)]}"
        expect add_scripts(edit catalog, [Script { file: "drawn", sql }], steps).queries == 1
      }
    }

    expect catalog.check()
    expect_true_lists(catalog)
  }

  catalog.retry(default_steps)
  expect undecided(catalog) == ""
  expect_true_lists(catalog)
}

const column_count = 60

fn filed_on_wide_table(selects: [Text]) -> Catalog {
  columns = List.filled_by(column_count, at => "c{at} INT")
  filed("CREATE TABLE t (id INT, a INT, {columns.join(", ")});", selects)
}

// There's room for a few copies of each name and of each printed line, and no more.
fn expect_little_memory(catalog: Catalog) {
  text = outline(catalog)
  limits = tasks.Limits { memory: (1 << 18) + 400 * (catalog.entries.size + text.lines().size) }
  expect tasks.isolated(limits: limits, () => outline(catalog) == text)
}

test "a large group below many others takes little memory to list" {
  filters = List.filled_by(400, number => "SELECT id FROM t WHERE a = {number}")
  expect_little_memory(
    filed_on_wide_table(filters + List.filled(400, Text("SELECT id FROM t WHERE a = 1 AND a = 2")))
  )
}

// Each query filters on some of the columns, so it's below those that filter on fewer of them.
test "the hierarchy's memory grows only with its names and lines, in any shape" (seed: Int) {
  var rng = random.new(seed)
  filters = List.filled_by(column_count, at => " AND c{at} = 1")
  var selects = filters.map(filter => "SELECT id FROM t WHERE 1 = 1{filter}")
  for _ in 0..6 {
    share = 1 + rng.below(4)
    chosen = filters.filter(_ => rng.below(4) < share)
    copies = [1, 1, 20, 200][rng.below(4)]
    selects.grow_by(copies, "SELECT id FROM t WHERE 1 = {1 + rng.below(5) / 4}{chosen.join("")}")
  }

  rng.shuffle(edit selects)
  expect_little_memory(filed_on_wide_table(selects))
}

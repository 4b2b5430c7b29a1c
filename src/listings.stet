// The lists that `duplicates` and `hierarchy` print, and what each tells its reader about rows.
import ./catalog { Catalog }
import ./hierarchy { GroupId, Hierarchy }
import ./keys { contains }
import ./schema { Table }

// Both names are in the catalog, and the first query gives every row that the second does.
pub spec fn covers(catalog: Catalog, broad: Text, narrow: Text) -> Bool {
  any _, above in catalog.entries {
    above.name == broad and any _, below in catalog.entries {
      below.name == narrow
        and contains(above.written.query.select, below.written.query.select, catalog.tables)
    }
  }
}

pub spec fn all_cover(catalog: Catalog, broad: [Text], narrow: [Text]) -> Bool {
  every first in broad {
    every second in narrow { covers(catalog, first, second) }
  }
}

// The queries on a line give the same rows, and any two that are filed together share a line.
pub spec fn are_duplicates(lines: [List<Text>], catalog: Catalog) -> Bool {
  (every names in lines { all_cover(catalog, names, names) })
    and every _, first in catalog.entries {
      every _, second in catalog.entries {
        if first.name != second.name and first.place.group == second.place.group {
          any names in lines { names.has(first.name) and names.has(second.name) }
        }
      }
    }
}

pub fn duplicates(catalog: Catalog) -> List<List<Text>> {
  claim if catalog.is_true() { are_duplicates(result, catalog) }

  catalog.members().values().filter(names => names.size > 1)
}

// A line of the hierarchy. `is_repeat` says that an earlier line has the same group, and then only
// its first name is given, since a large group may be below thousands of others.
pub data Line { group: GroupId, names: List<Text>, depth: Size, is_repeat: Bool }

// After the first `end` lines, another at this depth would be indented below the one at `above`.
pub spec fn encloses(lines: [Line], above: Int, end: Int, depth: Int) -> Bool {
  0 <= above < end <= lines.size
    and lines[above].depth < depth
    and every between in above + 1..end { lines[above].depth < lines[between].depth }
}

// The queries on a line give the same rows, and every query on a line that they're indented below,
// however far, gives those rows too. Every query is listed.
pub spec fn is_outline(lines: [Line], catalog: Catalog) -> Bool {
  (every at, line in lines {
    all_cover(catalog, line.names, line.names) and every above in 0..at {
      if encloses(lines, above, at, line.depth) {
        all_cover(catalog, lines[above].names, line.names)
      }
    }
  })
    and every _, entry in catalog.entries {
      any line in lines { not line.is_repeat and line.names.has(entry.name) }
    }
}

pub fn outline(catalog: Catalog) -> List<Line> {
  claim if catalog.is_true() { is_outline(result, catalog) }

  members = catalog.members()
  lines = walk(catalog.hierarchy, members, proof_only(catalog.tables))
  prove every first in lines {
    every second in lines {
      if catalog.is_true()
          and is_above(catalog.hierarchy, catalog.tables, first.group, second.group) {
        all_cover(catalog, first.names, second.names)
      }
    }
  }

  lines
}

spec fn is_above(hierarchy: Hierarchy, tables: [Table], broad: GroupId, narrow: GroupId) -> Bool {
  hierarchy.groups.get(broad) is some(above)
    and hierarchy.groups.get(narrow) is some(below)
    and contains(above.core.select, below.core.select, tables)
}

spec fn may_follow(
  lines: [Line],
  end: Int,
  group: GroupId,
  depth: Int,
  hierarchy: Hierarchy,
  tables: [Table],
) -> Bool {
  every above in 0..end {
    if encloses(lines, above, end, depth) { is_above(hierarchy, tables, lines[above].group, group) }
  }
}

spec fn is_nested(lines: [Line], hierarchy: Hierarchy, tables: [Table]) -> Bool {
  every at, line in lines {
    may_follow(lines, at, line.group, line.depth, hierarchy, tables)
  }
}

spec fn has_its_names(line: Line, members: Map<GroupId, List<Text>>) -> Bool {
  members.get(line.group) is some(names)
    and if line.is_repeat {
      names.size > 0 and line.names == [names[0]]
    } else {
      line.names == names
    }
}

// Puts each group below its nearest broader ones. What's below a group is only given the first
// time, which keeps the outline to a line for each link.
fn walk(
  hierarchy: Hierarchy,
  members: Map<GroupId, List<Text>>,
  tables: ProofOnly<List<Table>>,
) -> List<Line> {
  claim every line in result { has_its_names(line, members) }
  claim if hierarchy.is_true(tables) { is_nested(result, hierarchy, tables) }
  claim every id, _ in hierarchy.groups {
    any line in result { line.group == id and not line.is_repeat }
  }

  below = hierarchy.nearest_narrower()
  var pending = List<(GroupId, Size)>()
  for id, group in hierarchy.groups {
    invariant every item in pending { item.1 == 0 }

    if group.broader.is_empty() { pending.push((id, 0)) }
  }

  pending.reverse()
  var lines = List<Line>(), shown = Set<GroupId>()
  while pending.pop() is some((id, depth)) {
    // The deepest group comes off first, so it doesn't enclose any of those that are left.
    invariant every at, item in pending {
      every earlier in 0..at { pending[earlier].1 <= item.1 }
    }

    invariant every group in shown {
      any line in lines { line.group == group and not line.is_repeat }
    }

    invariant if hierarchy.is_true(tables) { is_nested(lines, hierarchy, tables) }
    invariant if hierarchy.is_true(tables) {
      every item in pending {
        may_follow(lines, lines.size, item.0, item.1, hierarchy, tables)
      }
    }

    is_repeat = not shown.add(id)
    names = if is_repeat { members[id][..1] } else { members[id][..] }
    lines.push(Line { group: id, names, depth, is_repeat })
    if is_repeat { continue }
    for narrower in reverse below[id] { pending.push((narrower, depth + 1)) }
  }

  if hierarchy.groups.any((id, _) => not shown.has(id)) { panic("the hierarchy has a circle") }
  lines
}

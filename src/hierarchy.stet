// Groups of equivalent queries, ordered by containment.
//
// Each group lists every group that's known to contain it, and not just the nearest, so removing
// one needs no new search. If a group is in neither of another's lists, there's no mapping.
import bytes { Bytes }
import ./chase { Chase }
import ./containment { Finding }
import ./evidence { Equivalence, Evidence }
import ./keyed_search { find_evidence, find_prepared, prepare }
import ./keys { contains }
import ./mapping { has_no_mapping, identity }
import ./query { Query }
import ./schema { Table }

pub type GroupId = distinct Int

// `broader` has the evidence that each broader group's core contains this one's. `undecided` has
// the groups for which that search was undecided.
pub data Group {
  core: Query,
  broader: Map<GroupId, Evidence> = Map(),
  undecided: Set<GroupId> = Set(),
}

// `chases` saves preparing a core for each search. It has those of the groups with ids below
// `prepared_count`, unless the keys add nothing to them.
pub type Hierarchy {
  pub readonly groups: Map<GroupId, Group> = Map(),
  next_id: Int = 0,
  chases: Map<GroupId, Chase> = Map(),
  prepared_count: Int = 0,
}
  claim every method {
    if (old self).is_complete() { @is_complete() }
  }

pub Hierarchy is Bytes {
  is_saved = true
  skip chases
  skip prepared_count
}

// `evidence` leads from a query to its group's core.
pub data Placement { group: GroupId, evidence: Equivalence }

// Every pair of groups is linked, or is on record as undecided, or really has no mapping that works
// without keys. So a pair can't leave the record until it has been decided.
pub spec fn Hierarchy.is_complete(self) -> Bool {
  every narrow, below in @groups {
    every broad, above in @groups { broad == narrow or below.accounts_for(broad, above.core) }
  }
}

pub spec fn Group.accounts_for(self, other: GroupId, other_core: Query) -> Bool {
  @broader.has(other) or @undecided.has(other) or has_no_mapping(other_core.select, @core)
}

pub fn Hierarchy.new() -> Hierarchy {
  claim result.is_complete() and result.groups.is_empty()

  Hierarchy {}
}

// Finds the group that's equivalent to this core, or else adds one.
pub fn Hierarchy.file(edit self, core: Query, tables: [Table], steps: Size) -> Placement {
  @prepare_groups(tables, steps)
  chase = prepare(core, tables, steps)
  var group = Group { core }, below = List<(GroupId, Finding<Evidence>)>()
  for id, other in @groups {
    invariant every done, above in @groups {
      _rest.has(done) or group.accounts_for(done, above.core)
    }

    invariant every done, lower in @groups {
      _rest.has(done)
        or has_no_mapping(core.select, lower.core)
        or any entry in below { entry.0 == done }
    }

    invariant every entry in below { entry.1 is not :no_mapping }

    up = find_prepared(other.core.select, core, chase, tables, steps)
    down = find_prepared(core.select, other.core, @chases.get(id), tables, steps)
    if up is :found(back) and down is :found(forward) {
      return Placement { group: id, evidence: Equivalence { forward, back } }
    }

    group.record(id, up)
    if down is not :no_mapping { below.push((id, down)) }
  }

  new_id = GroupId(@next_id)
  @next_id += 1
  @groups[new_id] = group
  spec filed = @groups
  for at, (id, finding) in below {
    invariant has_grown(filed, @groups)
    invariant every entry in below[..at] {
      @groups.get(entry.0) is some(lower) and lower.lists(new_id)
    }

    @groups[id].record(new_id, finding)
  }

  Placement {
    group: new_id,
    evidence: Equivalence { forward: Evidence(identity(core)), back: Evidence(identity(core)) },
  }
}

fn Hierarchy.prepare_groups(edit self, tables: [Table], steps: Size) {
  for id in @prepared_count..@next_id {
    group = @groups.get(GroupId(id)) else continue
    if prepare(group.core, tables, steps) is some(chase) { @chases[GroupId(id)] = chase }
  }

  @prepared_count = @next_id
}

spec fn Group.lists(self, other: GroupId) -> Bool { @broader.has(other) or @undecided.has(other) }

// The groups are the same, and each still lists those that it did.
spec fn has_grown(before: Map<GroupId, Group>, after: Map<GroupId, Group>) -> Bool {
  (every id, _ in after { before.has(id) }) and every id, was in before {
    after.get(id) is some(now) and identical(now.core, was.core) and every other: GroupId {
      if was.lists(other) { now.lists(other) }
    }
  }
}

// Records what a search found about whether `other` contains this group.
fn Group.record(edit self, other: GroupId, finding: Finding<Evidence>) {
  claim @undecided.has(other) == (finding is :undecided)
  claim if finding is :found(evidence) {
    @broader.get(other) == evidence
  } else {
    identical(@broader, old @broader)
  }

  claim identical(@core, old @core)
  claim every rest: GroupId { rest == other or @lists(rest) == (old self).lists(rest) }

  if finding is :undecided { @undecided.add(other) } else { _ = @undecided.swap_remove(other) }
  if finding is :found(evidence) { @broader[other] = evidence }
}

// Runs each undecided search again.
pub fn Hierarchy.retry(edit self, tables: [Table], steps: Size) {
  for (broad, narrow) in @undecided_pairs() {
    finding = find_evidence(@groups[broad].core.select, @groups[narrow].core, tables, steps)
    @groups[narrow].record(broad, finding)
  }
}

// Each pair is a group that may be broader, and the one that it may contain.
pub fn Hierarchy.undecided_pairs(self) -> List<(GroupId, GroupId)> {
  claim every narrow, group in @groups {
    every broad in group.undecided { result.has((broad, narrow)) }
  }

  claim every pair in result {
    @groups.get(pair.1) is some(group) and group.undecided.has(pair.0)
  }

  var pairs = List<(GroupId, GroupId)>()
  for narrow, group in @groups {
    for broad in group.undecided { pairs.push((broad, narrow)) }
  }

  pairs
}

// Decides the undecided pairs that follow from others, and merges groups that turn out to contain
// each other. After this the links are transitive and have no cycles. Returns the place of each
// group that was merged away.
pub fn Hierarchy.settle(edit self) -> Map<GroupId, Placement> {
  while @link_through_others() {}

  var merged = Map<GroupId, Placement>()
  for id, group in @groups {
    twins = group.broader.keys().filter(other => @groups[other].broader.has(id))
    oldest = twins.min_by(twin => Int(twin)) else continue
    if Int(oldest) > Int(id) { continue }
    evidence = Equivalence { forward: @groups[oldest].broader[id], back: group.broader[oldest] }
    merged[id] = Placement { group: oldest, evidence }
  }

  for id, _ in merged { @remove(id) }
  merged
}

// Returns whether it added a link.
fn Hierarchy.link_through_others(edit self) -> Bool {
  var has_added = false
  for (broad, narrow) in @undecided_pairs() {
    links = @groups[narrow].broader
    middle = links.keys().first_where(id => @groups[id].broader.has(broad)) else continue
    evidence = @groups[middle].broader[broad].then(links[middle])
    @groups[narrow].record(broad, :found(evidence))
    has_added = true
  }

  has_added
}

pub fn Hierarchy.remove(edit self, removed: GroupId) {
  @groups.retain((id, _) => id != removed)
  for _, edit group in @groups {
    _ = group.broader.swap_remove(removed)
    _ = group.undecided.swap_remove(removed)
  }
}

// Returns what's known about whether one group's core contains another's.
pub fn Hierarchy.finding(self, broad: GroupId, narrow: GroupId) -> Finding<Evidence> {
  claim if @is_complete() and result is :no_mapping and @groups.get(broad) is some(above) {
    @groups.get(narrow) is some(below) and has_no_mapping(above.core.select, below.core)
  }

  group = @groups[narrow]
  if broad == narrow { return :found(Evidence(identity(group.core))) }
  if group.broader.get(broad) is some(evidence) { return :found(evidence) }
  if group.undecided.has(broad) { :undecided } else { :no_mapping }
}

pub spec fn Hierarchy.is_linked(self, broad: GroupId, narrow: GroupId) -> Bool {
  @groups.get(narrow) is some(group) and group.broader.has(broad)
}

// Returns the broader groups that have no other between them and this one. The hierarchy
// has to be settled.
pub fn Hierarchy.nearest_broader(self, id: GroupId) -> List<GroupId> {
  claim every above in result { @is_linked(above, id) }

  // A group has more above it than any of those has, so this order comes to the lower one first.
  lowest_first = @groups[id].broader.keys().sorted_by(other => -@groups[other].broader.size)
  var nearest = List<GroupId>(), farther = Set<GroupId>()
  for other in lowest_first {
    if farther.has(other) { continue }
    nearest.push(other)
    for above, _ in @groups[other].broader { farther.add(above) }
  }

  nearest
}

// Returns the groups that have each group among their nearest broader ones.
pub fn Hierarchy.nearest_narrower(self) -> Map<GroupId, List<GroupId>> {
  claim every above, ids in result {
    every id in ids { @is_linked(above, id) }
  }

  var below = Map.of(@groups.keys(), id => (id, List<GroupId>()))
  for id, _ in @groups {
    for above in @nearest_broader(id) { below[above].push(id) }
  }

  below
}

pub spec fn Hierarchy.is_true(self, tables: [Table]) -> Bool {
  every _, group in @groups {
    every id, _ in group.broader {
      @groups.get(id) is some(other) and contains(other.core.select, group.core.select, tables)
    }
  }
}

// Checks every link's evidence.
pub fn Hierarchy.check(self, tables: [Table]) -> Bool {
  claim if result { @is_true(tables) }

  for _, group in @groups {
    for id, evidence in group.broader {
      other = @groups.get(id) else return false
      if not evidence.holds(other.core.select, group.core, tables) { return false }
    }
  }

  true
}

// Sets of rows whose columns are a query's classes, and the hash join of two of them.
import ./select { Row, Term, value_of }
import ./value { Value }

part proofs/relation

// Distinct rows, with a value for each of `classes`. A class is a term's representative.
pub data Relation { classes: List<Term>, rows: Set<List<Value>> }

// A value for every class: the one that some picked rows give it, or else the one that it has in a
// relation's row. A relation means the bindings that it allows.
pub spec type Binding =
  | picked(database: List<Row>, picks: List<Size>)
  | rebound(classes: List<Term>, row: List<Value>, others: Binding)

pub spec fn Binding.value(self, class: Term) -> Value {
  match self {
    :picked(database, picks) => value_of(class, database, picks)
    :rebound(classes, row, others) => {
      if classes.has(class) { value_in(classes, row, class) } else { others.value(class) }
    }
  }
}

pub spec fn value_in(classes: [Term], row: [Value], class: Term) -> Value {
  if classes.find(class) is some(at) and at < row.size { row[at] } else { :null }
}

pub spec fn Binding.matches(self, classes: [Term], row: [Value]) -> Bool {
  row.size == classes.size and every at, class in classes { row[at] == @value(class) }
}

pub spec fn Relation.allows(self, binding: Binding) -> Bool {
  any row in @rows { binding.matches(@classes, row) }
}

pub spec fn Relation.is_well_formed(self) -> Bool {
  (every at, class in @classes { @classes.find(class) == at })
    and every row in @rows { row.size == @classes.size }
}

// The two relations allow some binding that's the same as this one in the needed classes.
pub spec fn can_complete(
  binding: Binding,
  left: Relation,
  right: Relation,
  needed: Set<Term>,
) -> Bool {
  any whole: Binding {
    left.allows(whole)
      and right.allows(whole)
      and every class in needed { whole.value(class) == binding.value(class) }
  }
}

// Keeps only the needed classes.
pub fn join(left: Relation, right: Relation, needed: Set<Term>) -> Relation {
  proved require left.is_well_formed() and right.is_well_formed()
  claim result.is_well_formed()
  claim every class in result.classes {
    needed.has(class) and (left.classes.has(class) or right.classes.has(class))
  }

  claim every binding: Binding {
    if left.allows(binding) and right.allows(binding) { result.allows(binding) }
  }

  claim every binding: Binding {
    if result.allows(binding) { can_complete(binding, left, right, needed) }
  }

  plan = Plan(left, right, needed)
  left_groups = left.grouped(plan.shared, plan.from_left)
  right_groups = right.grouped(plan.shared, plan.from_right)
  joined = Relation { classes: plan.kept(), rows: paired(left_groups, right_groups) }

  prove every binding: Binding {
    if left.allows(binding) and right.allows(binding) { joined.allows(binding) }
  } by {
    pairing_loses_nothing(binding, plan, left_groups, right_groups, joined)
  }

  prove every binding: Binding {
    if joined.allows(binding) { can_complete(binding, left, right, needed) }
  } by {
    pairing_adds_nothing(binding, left, right, needed, plan, left_groups, right_groups, joined)
  }

  joined
}

// Returns how many rows `join` would put together, counting repeats, without making them.
pub fn join_size(left: Relation, right: Relation, needed: Set<Term>) -> Int {
  plan = Plan(left, right, needed)
  right_groups = right.grouped(plan.shared, plan.from_right)
  var count = 0
  for key, starts in left.grouped(plan.shared, plan.from_left) {
    if right_groups.get(key) is some(ends) { count += starts.size * ends.size }
  }

  count
}

// The classes that a join matches on, and those that it keeps from each side.
data Plan { shared: List<Term>, from_left: List<Term>, from_right: List<Term> }

fn Plan.new(left: Relation, right: Relation, needed: Set<Term>) -> Plan {
  shared = left.classes.filter(class => right.classes.has(class))
  Plan {
    from_left: left.classes.filter(class => needed.has(class)),
    from_right: right.classes.filter(class => needed.has(class) and not shared.has(class)),
    shared,
  }
}

fn Plan.kept(self) -> List<Term> { @from_left + @from_right }

type Groups = Map<List<Value>, Set<List<Value>>>

// Puts each part on the left before each part on the right that has the same key.
fn paired(left: Groups, right: Groups) -> Set<List<Value>> {
  claim are_paired(result, left, right)

  var rows = Set<List<Value>>()
  for key, starts in left {
    ends = right.get(key) else continue
    for start in starts {
      for end in ends { rows.add((copy start) + end) }
    }
  }

  rows
}

// Returns the distinct values of the `kept` classes for each value of the `key` classes.
fn Relation.grouped(self, key: [Term], kept: [Term]) -> Groups {
  claim @has_rows_for(result, key, kept)
  claim every _, parts in result {
    every part in parts { part.size == kept.size }
  }

  claim every row in @rows { @is_filed(row, key, kept, result) }

  (key_positions, kept_positions) = (@positions(key), @positions(kept))
  var groups = Groups()
  for row in @rows {
    groups
      .get_or_insert_by(picked(row, key_positions), () => Set())
      .add(picked(row, kept_positions))
  }

  groups
}

fn Relation.positions(self, classes: [Term]) -> List<Size> {
  claim result.size == classes.size
  claim every at, class in classes { @classes.find(class) == result[at] }

  classes.map(
    class => @classes.find(class) else panic("a relation is asked only for its own classes")
  )
}

fn picked(row: [Value], positions: [Size]) -> List<Value> {
  claim result.size == positions.size
  claim every at, position in positions { position < row.size and result[at] == row[position] }

  positions.map(at => row[at])
}

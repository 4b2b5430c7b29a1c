// Why grouping both sides by their shared classes, and pairing the groups, makes their join.
part of relation

// `part` has the values that this row of the relation gives the wanted classes.
spec fn Relation.projects(self, row: [Value], wanted: [Term], part: [Value]) -> Bool {
  part.size == wanted.size and every at, class in wanted {
    @classes.has(class) and part[at] == value_in(@classes, row, class)
  }
}

spec fn Relation.has_row_for(
  self,
  key: [Term],
  values: [Value],
  kept: [Term],
  part: [Value],
) -> Bool {
  any row in @rows { @projects(row, key, values) and @projects(row, kept, part) }
}

spec fn Relation.has_rows_for(self, groups: Groups, key: [Term], kept: [Term]) -> Bool {
  every values, parts in groups {
    every part in parts { @has_row_for(key, values, kept, part) }
  }
}

spec fn Relation.is_filed(self, row: [Value], key: [Term], kept: [Term], groups: Groups) -> Bool {
  any values, parts in groups {
    @projects(row, key, values) and any part in parts { @projects(row, kept, part) }
  }
}

spec fn is_pair(row: [Value], left: Groups, right: Groups) -> Bool {
  any key, starts in left {
    right.get(key) is some(ends) and any start in starts {
      any end in ends { row == start + end }
    }
  }
}

spec fn has_pair(rows: Set<List<Value>>, start: [Value], end: [Value]) -> Bool {
  any row in rows { row == start + end }
}

spec fn are_paired(rows: Set<List<Value>>, left: Groups, right: Groups) -> Bool {
  (every row in rows { is_pair(row, left, right) }) and every key, starts in left {
    if right.get(key) is some(ends) {
      every start in starts {
        every end in ends { has_pair(rows, start, end) }
      }
    }
  }
}

spec fn has_match(groups: Groups, binding: Binding, key: [Term], kept: [Term]) -> Bool {
  any values, parts in groups {
    binding.matches(key, values) and any part in parts { binding.matches(kept, part) }
  }
}

proof fn pairing_loses_nothing(
  binding: Binding,
  plan: Plan,
  left: Groups,
  right: Groups,
  joined: Relation,
) {
  require has_match(left, binding, plan.shared, plan.from_left)
  require has_match(right, binding, plan.shared, plan.from_right)
  require joined.classes == plan.from_left + plan.from_right, are_paired(joined.rows, left, right)
  claim joined.allows(binding)
}

// The plan matches on every shared class, and keeps every needed one.
spec fn Plan.covers(self, left: Relation, right: Relation, needed: Set<Term>) -> Bool {
  left.is_well_formed()
    and right.is_well_formed()
    and (every class in left.classes {
      if right.classes.has(class) { @shared.has(class) }
    })
    and (every class in left.classes {
      if needed.has(class) { @from_left.has(class) }
    })
    and every class in right.classes {
      if needed.has(class) and not left.classes.has(class) { @from_right.has(class) }
    }
}

proof fn pairing_adds_nothing(
  binding: Binding,
  left: Relation,
  right: Relation,
  needed: Set<Term>,
  plan: Plan,
  left_groups: Groups,
  right_groups: Groups,
  joined: Relation,
) {
  require plan.covers(left, right, needed), joined.allows(binding)
  require joined.classes == plan.from_left + plan.from_right
  require are_paired(joined.rows, left_groups, right_groups)
  require left.has_rows_for(left_groups, plan.shared, plan.from_left)
  require right.has_rows_for(right_groups, plan.shared, plan.from_right)
  claim can_complete(binding, left, right, needed)

  prove every values, starts in left_groups {
    every other_values, ends in right_groups {
      every start in starts {
        every end in ends {
          if other_values == values and binding.matches(joined.classes, start + end) {
            can_complete(binding, left, right, needed)
          }
        }
      }
    }
  } by {
    rows_complete(binding, left, right, needed, plan, values, start, end)
  }
}

// The two rows that a pair came from supply the classes that the join left out.
proof fn rows_complete(
  binding: Binding,
  left: Relation,
  right: Relation,
  needed: Set<Term>,
  plan: Plan,
  values: [Value],
  start: [Value],
  end: [Value],
) {
  require plan.covers(left, right, needed)
  require left.has_row_for(plan.shared, values, plan.from_left, start)
  require right.has_row_for(plan.shared, values, plan.from_right, end)
  require binding.matches(plan.from_left, start), binding.matches(plan.from_right, end)
  claim can_complete(binding, left, right, needed)

  prove every first in left.rows {
    every second in right.rows {
      if left.projects(first, plan.shared, values)
          and left.projects(first, plan.from_left, start)
          and right.projects(second, plan.shared, values)
          and right.projects(second, plan.from_right, end) {
        can_complete(binding, left, right, needed)
      }
    }
  } by {
    whole = Binding.rebound(left.classes, first, Binding.rebound(right.classes, second, binding))

    // Where the left row overrides the right one, the two have the same key.
    prove whole.matches(right.classes, second)
  }
}

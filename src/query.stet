// A query together with what follows from its conditions: which cells have to be equal, which
// can't be null, and whether it can give a row at all.
import ./select { Cell, Equality, Row, Select, Term, all_hold, are_equal, value_of }

// Each cell that a condition mentions, with the one term that stands for all that it has to equal.
// That's a constant, if any of them is.
pub type Classes = Map<Cell, Term>

// `classes` is none if the conditions contradict each other.
pub type Query { pub readonly select: Select, pub readonly classes: Classes? }
  claim if @classes is some(classes) { are_exact(classes, @select) }
  claim every database: List<Row> {
    every picks: List<Size> {
      if all_hold(@select.conditions, database, picks) {
        @classes is some(classes) and are_true(classes, database, picks)
      }
    }
  }

// Only the query itself is saved. The rest is worked out again.
pub Query is StandIn {
  fn stand_in(self) -> Select { @select }
  fn from_stand_in(take select: Select) -> Query? { Query(select) }
}

pub spec fn are_true(classes: Classes, database: [Row], picks: [Size]) -> Bool {
  every cell, term in classes { are_equal(:cell(cell), term, database, picks) }
}

// A cell that stands for others also stands for itself, and a null stands for nothing.
pub spec fn are_well_formed(classes: Classes) -> Bool {
  every _, term in classes { is_representative(term, classes) }
}

pub spec fn is_representative(term: Term, classes: Classes) -> Bool {
  match term {
    :cell(cell) => classes.get(cell) == term
    :constant(constant) => constant != :null
  }
}

// The classes leave nothing out, so they can be tested in place of the conditions.
pub spec fn are_exact(classes: Classes, select: Select) -> Bool {
  are_well_formed(classes)
    and (if select.is_closed() {
      every cell, _ in classes { cell.source < select.tables.size }
    })
    and every database: List<Row> {
      every picks: List<Size> {
        all_hold(select.conditions, database, picks) == are_true(classes, database, picks)
      }
    }
}

pub fn Query.new(take select: Select) -> Query {
  claim result.select == old select

  var classes = Classes()
  for at, condition in select.conditions {
    invariant every database: List<Row> {
      every picks: List<Size> {
        all_hold(select.conditions[..at], database, picks) == are_true(classes, database, picks)
      }
    }

    if not unite(edit classes, condition) { return Query { select, classes: none } }
  }

  Query { select, classes }
}

// Returns false if the condition can't hold.
fn unite(edit classes: Classes, condition: Equality) -> Bool {
  proved require are_well_formed(classes)
  claim if result { are_well_formed(classes) }
  claim every cell, _ in classes {
    (old classes).has(cell) or condition.left == :cell(cell) or condition.right == :cell(cell)
  }

  claim every database: List<Row> {
    every picks: List<Size> {
      (are_true(old classes, database, picks)
          and are_equal(condition.left, condition.right, database, picks))
        == (result and are_true(classes, database, picks))
    }
  }

  left = enter(edit classes, condition.left)
  right = enter(edit classes, condition.right)
  if left == :constant(:null) or right == :constant(:null) { return false }
  if left == right { return true }
  if left is :constant(_) and right is :constant(_) { return false }

  (kept, dropped) = if right is :constant(_) { (right, left) } else { (left, right) }
  for _, edit term in classes {
    if term == dropped { term = kept }
  }

  true
}

// Gives a new cell a class of its own, and returns what stands for the term.
fn enter(edit classes: Classes, term: Term) -> Term {
  :cell(cell) = term else return term
  classes.get_or_insert(cell, term)
}

pub fn Query.is_impossible(self) -> Bool { @classes is none }

// Returns what stands for the term, or none if the conditions allow it to be null.
pub fn Query.class_of(self, term: Term) -> Term? {
  match term {
    :constant(:null) => none
    :constant(_) => term
    :cell(cell) => (try @classes).get(cell)
  }
}

// Two terms with the same representative have the same value, which may be null.
pub fn Query.representative(self, term: Term) -> Term { @class_of(term) else term }

// Returns whether the conditions imply `left = right`.
pub fn Query.implies(self, left: Term, right: Term) -> Bool {
  class = @class_of(left)
  class is not none and class == @class_of(right)
}

// The cells that the conditions mention, each with its representative.
pub fn Query.constrained_cells(self) -> List<(Cell, Term)> {
  classes = @classes else return []
  classes.map((cell, term) => (cell, term))
}

pub proof fn classes_are_true(query: Query, database: List<Row>, picks: List<Size>, term: Term) {
  require all_hold(query.select.conditions, database, picks)
  claim not query.is_impossible()
  claim if query.class_of(term) is some(class) { are_equal(term, class, database, picks) }
  claim value_of(query.representative(term), database, picks) == value_of(term, database, picks)
}

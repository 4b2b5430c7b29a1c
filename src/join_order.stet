// Chooses which two relations to join next. That never changes the answer, only the time and the
// memory that it takes.
import ./relation { Relation, join_size }
import ./select { Term }

// Positions in a list of relations. `first` is the lower.
pub data Pair { first: Size, second: Size }

// Returns the smallest pair whose join doesn't grow, as with a lookup by id, or else the one that
// grows to the fewest rows. Size alone would mislead, since two small tables may match on a
// country.
pub fn next_pair(relations: [Relation], outputs: [Term]) -> Pair {
  require relations.size >= 2

  pairs = candidates(relations).sorted_by(pair => pair.sizes(relations))
  if pairs is [only] { return only }

  var counts = List<Int>()
  for pair in pairs {
    count = pair.joined_size(relations, outputs)
    if count <= pair.sizes(relations).1 { return pair }
    counts.push(count)
  }

  pairs[counts.find_min_by(count => count) else panic("two relations make a pair")]
}

// Two that share no class are joined only at the end, unless one is empty and so settles the
// answer.
fn candidates(relations: [Relation]) -> List<Pair> {
  var pairs = List<Pair>()
  for second in 0..relations.size {
    for first in 0..second { pairs.push(Pair { first, second }) }
  }

  linked = pairs.filter(pair => pair.shares_a_class(relations) or pair.sizes(relations).0 == 0)
  if linked.is_empty() { pairs } else { linked }
}

fn Pair.shares_a_class(self, relations: [Relation]) -> Bool {
  relations[@first].classes.any(class => relations[@second].classes.has(class))
}

// Returns their numbers of rows, the smaller first.
fn Pair.sizes(self, relations: [Relation]) -> (Int, Int) {
  (first, second) = (relations[@first].rows.size, relations[@second].rows.size)
  (min(first, second), max(first, second))
}

fn Pair.joined_size(self, relations: [Relation], outputs: [Term]) -> Int {
  var needed = Set.of(outputs)
  for at, other in relations {
    if at != @first and at != @second { needed.extend(other.classes) }
  }

  join_size(relations[@first], relations[@second], needed)
}

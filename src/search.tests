import random
import ./samples { all_lists, number }

fn random_side(edit rng: random.Rng) -> Side {
  Side { source: rng.below(4), keys: List.filled_by(4, _ => number(rng.below(3))) }
}

test "the search finds a solution just when trying everything does" (seed: Int) {
  var rng = random.new(seed)
  options = List.filled_by(4, _ => [Size(0), 1, 2, 3].filter(_ => rng.below(5) > 0))
  joins = List.filled_by(rng.below(7), _ => Join {
    left: random_side(edit rng),
    right: random_side(edit rng),
  })

  solutions = all_lists(4, 4).filter(picks => {
    every source in 0..4 { options[source].has(picks[source]) } and joins.all(join => {
      join.left.keys[picks[join.left.source]] == join.right.keys[picks[join.right.source]]
    })
  })

  var budget = Budget(default_steps)
  match solve(options, joins, edit budget) {
    some(picks) => expect solutions.has(picks)
    none => expect solutions.is_empty()
  }
}

test "with too few steps, the search gives no answer" {
  // The two sources have to be both the same and different, which only guessing shows.
  (a, b) = (number(0), number(1))
  joins = [
    Join { left: Side { source: 0, keys: [a, b] }, right: Side { source: 1, keys: [a, b] } },
    Join { left: Side { source: 0, keys: [a, b] }, right: Side { source: 1, keys: [b, a] } },
  ]

  var small = Budget(20), large = Budget(100)
  expect solve([[0, 1], [0, 1]], joins, edit small) fails OutOfSteps {}
  expect solve([[0, 1], [0, 1]], joins, edit large) is none
}

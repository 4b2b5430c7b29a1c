import random
import ./samples { model_answer, path, random_database, random_query }

test "the joins give the model's rows, once each" (seed: Int) {
  var rng = random.new(seed)
  for _ in 0..5 {
    (query, database) = (random_query(edit rng, rng.below(4)), random_database(edit rng))
    answer = evaluate(query, database)
    expect Set.of(answer) == model_answer(query.select, database)
      and Set.of(answer).size == answer.size
  }
}

test "a long chain doesn't list every way along it" {
  // There are 10^21 paths of 20 edges here.
  edges = List.filled_by(100, at => Row {
    table: 0,
    values: [:number("{at / 10}"), :number("{at % 10}")],
  })

  expect evaluate(path(20), edges).size == 10
}

import random
import ./samples { all_lists, model_answer, random_database, random_query }
import ./search { default_steps }

test "a row has a witness just when the model gives it" (seed: Int) {
  var rng = random.new(seed)
  (select, database) = (random_query(edit rng, 2).select, random_database(edit rng))
  answer = model_answer(select, database)
  values: List<Value> = [:null, :number("0"), :number("1"), :number("2")]
  for choice in all_lists(2, values.size) {
    row = choice.map(at => values[at])
    var budget = Budget(default_steps)
    expect (find_witness(select, database, row, edit budget) is not none) == answer.has(row)
  }
}

import json
import ./batch { Batch }
import ./picture { Picture }

test "every step of an example can be taken, and it reads back from its saved form" {
  made = each(Example.all).recipe()
  expect recipe.follow(Batch(made.drawings.map(it => Picture(it).weigh())), made.moves).size
    == made.moves.size
  expect json.decode<Recipe>(json.encode(made)) == made
}

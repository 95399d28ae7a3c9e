import json
import ./picture { Picture }

test "every step of an example can be taken, and it reads back from its saved form" {
  made = each(Example.all).recipe()
  expect recipe.follow(recipe.start_of(made.drawings.map(it => Picture(it).weigh()), made.moves), made.moves).size
    == made.moves.size
  expect json.decode<Recipe>(json.encode(made)) == made
}

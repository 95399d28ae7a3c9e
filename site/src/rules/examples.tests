import json
import ./picture { Picture }
import ./tracer

test "every step of an example can be taken, and it reads back from its saved form" {
  made = each(Example.all).recipe()
  expect recipe.follow(
    recipe.start_of(made.drawings.map(it => Picture(it).weigh()), made.moves),
    made.moves,
  ).size == made.moves.size
  expect json.decode<Recipe>(json.encode(made)) == made
}

test "the flower's face has sugar from the drawings of three rods" {
  made = Example.flower.recipe()
  arts = made.drawings.map(it => Picture(it))
  stages = recipe.follow(recipe.start_of(arts.map(art => art.weigh()), made.moves), made.moves)
  seen = Set.of(tracer.specks(stages[stages.size - 1].face(), arts).map(speck => speck.1))
  expect made.drawings.size == 3 and made.drawings.all(it => seen.has(it.filler))
}

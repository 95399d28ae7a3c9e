import json
import ./picture { Picture }
import ./stages { follow }
import ./tracer
import ./weighing { start_of }

test "every step of an example can be taken, and it reads back from its saved form" {
  made = each(Example.all).recipe()
  pads = made.drawings.map(it => Picture(it).weigh())
  expect follow(start_of(pads, made.moves), made.moves).stages.size == made.moves.size
  expect json.decode<Recipe>(json.encode(made)) == made
}

test "the flower's face has sugar from the drawings of three rods" {
  made = Example.flower.recipe()
  arts = made.drawings.map(it => Picture(it))
  stages = follow(start_of(arts.map(art => art.weigh()), made.moves), made.moves).stages
  seen = Set.of(tracer.specks(stages[stages.size - 1].face(), arts).map(speck => speck.1))
  expect made.drawings.size == 3 and made.drawings.all(it => seen.has(it.filler))
}

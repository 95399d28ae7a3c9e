import ./drawing { Drawing }

fn entry(name: Str, length: Int) -> Entry {
  candy = Candy {
    recipe: recipe.one_rod(steps: [:roll(200 + length)]),
    thumbnail: ".".repeat(thumbnail.side * thumbnail.side),
  }

  Entry { name, candy: Frozen.of(candy) }
}

test "a full shelf drops its oldest for a new candy, but not for one that it has" {
  var full = Shelf()
  for number in 1..=21 { full.put(entry("{number}", number)) }
  full.put(entry("again", 7))
  expect full.entries.map(it => it.name).join(" ")
    == "again 21 20 19 18 17 16 15 14 13 12 11 10 9 8 6 5 4 3 2"
}

test "an example isn't worth keeping until something in it has been changed" {
  made = each(Example.all).recipe()
  expect not is_worth_keeping(made)
  expect is_worth_keeping(Recipe { ..made, moves: [] })
  expect is_worth_keeping(Recipe { ..made, drawings: made.drawings + [Drawing {}] })
  expect is_worth_keeping(Recipe {
    ..made,
    drawings: [Drawing { ..made.drawings[0], ropes: [] }] + made.drawings[1..],
  })

  expect is_worth_keeping(Recipe {
    ..made,
    drawings: [Drawing { ..made.drawings[0], filler: :cherry }] + made.drawings[1..],
  })
}

expect not is_worth_keeping(recipe.one_rod(drawing: Drawing { filler: :mint }))

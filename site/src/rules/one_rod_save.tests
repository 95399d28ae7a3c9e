import test_tabs { css }
import ../helpers { choose_earlier, earlier_candies, measures, open_with_text, saved_in }
import ./drawing { Cell, Rope }
import ./recipe { Recipe, one_rod }

const ropes = `"drawing":{"ropes":[{"flavor":"cherry","thickness":"fine","path":[{"x":80,"y":199}]}],"filler":"mint"}`

fn with_ropes(steps: [Step]) -> Recipe {
  dot = Rope { flavor: :cherry, thickness: :fine, path: [Cell { x: 80, y: 199 }] }
  one_rod(drawing: Drawing { ropes: [dot], filler: :mint }, steps: steps)
}

test "every kind of step and piece is read as it was meant, on rod A" {
  ring = `"ring":[{"cut":"upside_down"},{"plain":"lime"},{"cut":"mirrored"}]`
  steps = `[{"roll":900},{"pinch":"star"},{"bundle":{`
    + ring
    + `,"center":{"cut":"upright"}}},`
    + `{"wrap":{"flavor":"lemon","stripe":"grape"}},{"pack":"orange"},{"slice":2}]`
  expect json.decode<Recipe>("\{{ropes},\"steps\":{steps}}") == with_ropes([
    :roll(900),
    :pinch(:star),
    :bundle(Bundle {
      ring: [:cut(:a, :upside_down), :plain(:lime), :cut(:a, :mirrored)],
      center: :cut(:a, :upright),
    }),
    :wrap(Jacket { flavor: :lemon, stripe: :grape }),
    :pack(:orange),
    :slice(2),
  ])
}

fn old_recipe(steps: Str) -> Text { "\{{ropes},\"steps\":[{steps}]}" }

fn old_candy(steps: Str) -> Text {
  `{"recipe":` + old_recipe(steps) + `,"thumbnail":"` + "m".repeat(128 * 128) + `"}`
}

test "an old save, an old earlier candy and one that was waiting all open" with test_tabs {
  set_time_limit(120s)
  tab = open_with_text(old_recipe(`{"roll":240},{"slice":6}`))
  tab.store_file("earlier/0000000001-test", old_candy("").bytes)
  tab.store(:session, "waiting", "[{old_candy(`{"pinch":"star"}`)}]", is_heard: false)
  tab.reload()
  expect measures(tab) == "59 mm across, 19.2 cm long, 800 g"
  expect tab.count(css(".rods canvas")) == 1
  expect tab.texts(css(".tray-panel p")) == ["6 sweets, 200 g"]
  expect tab.texts(css(".diagram li")) == [
    "Draw 1 rope, packed in mint",
    "Roll from 84 mm to 59 mm, and 24 cm long",
    "Slice 6 sweets, 59 mm across",
  ]
  expect earlier_candies(tab) == ["1 rope, 1 step", "1 rope, 0 steps"]
  choose_earlier(tab, 1)
  expect saved_in(tab) == with_ropes([])
  choose_earlier(tab, 1)
  expect saved_in(tab) == with_ropes([:pinch(:star)])
}

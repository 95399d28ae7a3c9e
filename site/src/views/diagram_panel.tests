import test_tabs { css }
import ../helpers { flavor_at, measures, open_with }
import ../rules/bundle { Bundle }
import ../rules/face { Jacket }
import ../rules/recipe { Recipe, one_rod }

with test_tabs

fn one_of_each() -> Recipe {
  one_rod(steps: [
    :roll(1920),
    :pinch(:heart),
    :bundle(Bundle {
      ring: [:cut(:a, :upright), :plain(:grape), :cut(:a, :mirrored)],
      center: :plain(:lemon),
    }),
    :wrap(Jacket { flavor: :cherry, stripe: :mint }),
    :slice(2),
    :pack(:lime),
  ])
}

test "the diagram has every step in order, each with the face that it left" {
  tab = open_with(one_of_each())
  expect tab.texts(css(".diagram li")) == [
    "Draw 0 ropes, packed in vanilla",
    "Roll from 84 mm to 21 mm, and 192 cm long",
    "Pinch into a heart",
    "Bundle copy, grape, mirrored, around lemon",
    "Wrap in cherry and mint",
    "Slice 2 sweets, 46 mm across",
    "Pack the gaps with lime",
  ]
  expect flavor_at(tab, ".diagram li:nth-child(3) canvas", 50.0, 50.0) == :vanilla
  expect flavor_at(tab, ".diagram li:nth-child(4) canvas", 50.0, 50.0) == :lemon
  expect flavor_at(tab, ".diagram li:nth-child(4) canvas", 67.5, 60.0) == :grape

  // The face had a radius of 40, and was rolled to a quarter of that.
  expect flavor_at(tab, ".diagram li:nth-child(2) canvas", 58.0, 50.0) == :vanilla
  expect flavor_at(tab, ".diagram li:nth-child(2) canvas", 63.0, 50.0) is none
}

test "going back to a step drops the later ones, and can be undone" {
  tab = open_with(one_of_each())
  tab.click("Go back to step 2")
  expect tab.texts(css(".diagram b")) == ["Draw", "Roll"]
  expect measures(tab) == "21 mm across, 192 cm long, 1,000 g"
  tab.click("Undo")
  expect tab.count(css(".diagram li")) == 7
}

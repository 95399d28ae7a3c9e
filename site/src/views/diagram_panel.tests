import test_tabs { css }
import ../helpers { flavor_at, make_the_pair, measures, open_with }
import ../rules/bundle { Bundle }
import ../rules/drawing { Drawing }
import ../rules/face { Jacket }
import ../rules/recipe { Recipe, moves_on, one_rod }
import ../rules/samples { bundle_of }

with test_tabs

fn one_of_each() -> Recipe {
  one_rod(steps: [
    :roll(1920),
    :pinch(:heart),
    :bundle(Bundle {
      ring: [:cut(:a, :upright), :plain(:grape), :cut(:a, :mirrored)],
      center: :plain(:lemon),
    }),
    :wrap(Jacket { flavor: :cherry, stripe: :mint }),
    :slice(2),
    :pack(:lime),
  ])
}

test "the diagram has every step in order, each with the face that it left" {
  tab = open_with(one_of_each())
  expect tab.texts(css(".diagram li")) == [
    "Draw 0 ropes, packed in vanilla",
    "Roll from 84 mm to 21 mm, and 192 cm long",
    "Pinch into a heart",
    "Bundle copy, grape, mirrored, around lemon",
    "Wrap in cherry and mint",
    "Slice 2 sweets, 46 mm across",
    "Pack the gaps with lime",
  ]
  expect flavor_at(tab, ".diagram li:nth-child(3) canvas", 50.0, 50.0) == :vanilla
  expect flavor_at(tab, ".diagram li:nth-child(4) canvas", 50.0, 50.0) == :lemon
  expect flavor_at(tab, ".diagram li:nth-child(4) canvas", 67.5, 60.0) == :grape

  // The face had a radius of 40, and was rolled to a quarter of that.
  expect flavor_at(tab, ".diagram li:nth-child(2) canvas", 58.0, 50.0) == :vanilla
  expect flavor_at(tab, ".diagram li:nth-child(2) canvas", 63.0, 50.0) is none
}

test "going back to a step drops the later ones, and can be undone" {
  tab = open_with(one_of_each())
  tab.click("Go back to step 2")
  expect tab.texts(css(".diagram b")) == ["Draw", "Roll"]
  expect measures(tab) == "21 mm across, 192 cm long, 1,000 g"
  tab.click("Undo")
  expect tab.count(css(".diagram li")) == 7
}

test "the steps of two rods are in one order, each named by its rod, and are dropped together" {
  set_time_limit(120s)
  tab = open_with(Recipe {})
  make_the_pair(tab)
  for rod in ["Rod A", "Rod B", "Rod A"] {
    tab.click(rod)
    tab.click("Twice as long")
  }

  expect tab.texts(css(".diagram li")) == [
    "Draw A 0 ropes, packed in cherry",
    "Draw B 0 ropes, packed in mint",
    "Roll A from 84 mm to 59 mm, and 24 cm long",
    "Roll B from 84 mm to 59 mm, and 24 cm long",
    "Roll A from 59 mm to 42 mm, and 48 cm long",
  ]
  expect List.filled_by(5, i => flavor_at(tab, ".diagram li:nth-child({i + 1}) canvas", 50.0, 50.0))
    == [:cherry, :mint, :cherry, :mint, :cherry]
  expect measures(tab) == "42 mm across, 48 cm long, 1,000 g"
  tab.click("Go back to step 3")
  expect measures(tab) == "59 mm across, 24 cm long, 1,000 g"
  tab.click("Rod B")
  expect measures(tab) == "84 mm across, 12 cm long, 1,000 g"
  tab.click("Go back to step 1")
  expect tab.texts(css(".diagram b")) == ["Draw A", "Draw B"]
}

test "with several rods, a bundle's caption names the rod of each piece" {
  mixed = Bundle {
    ring: [:cut(:b, :upright), :plain(:grape), :cut(:a, :mirrored), :cut(:b, :upside_down)],
    center: :plain(:lemon),
  }

  tab = open_with(Recipe {
    drawings: [Drawing {}, Drawing {}],
    moves: moves_on(:a, [:roll(2000), bundle_of("AAAA", center: :cut(:b, :upright))])
      + moves_on(:b, [:roll(500), :bundle(mixed)]),
  })

  captions = tab.texts(css(".diagram li"))
  expect captions[3] == "Bundle A 4 of A, around B"
  expect captions[5] == "Bundle B B, grape, A mirrored, B upturned, around lemon"
}

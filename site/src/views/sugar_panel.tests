import test_tabs { css }
import ../helpers { drag, open_with, sugar_table }
import ../rules/recipe { Recipe, moves_on }
import ../rules/samples { bundle_of, trio }

with test_tabs

test "the table has just the flavors in use, and keeps up with the drawing" {
  tab = open_with(Recipe {})
  expect sugar_table(tab) == ["Flavor Put in Rod A Tray Offcuts", "Vanilla 1,000 g 1,000 g 0 g 0 g"]

  // A jumbo dot has a radius of 44 cells, which leaves 95.14% of the pad to the filler.
  tab.click("Jumbo")
  drag(tab, "#pad", [(50.0, 50.0)])
  tab.click("Filler: Lime")
  expect sugar_table(tab)[1..] == ["Lime 951 g 951 g 0 g 0 g", "Blueberry 49 g 49 g 0 g 0 g"]
}

test "the table follows each flavor into the rods, the tray and the offcuts, and fits a phone" {
  // A piece is 200 g, and the bundle is 20 cm long. Five sweets are a fifth of it.
  bundled = bundle_of("ABBBBBC", center: :plain(:lemon))
  tab = open_with(Recipe { drawings: trio, moves: moves_on(:a, [:roll(1000), bundled, :slice(5)]) })

  expect sugar_table(tab) == [
    "Flavor Put in Rod A Rod B Rod C Tray Offcuts",
    "Cherry 1,000 g 160 g 0 g 0 g 40 g 800 g",
    "Lemon 200 g 160 g 0 g 0 g 40 g 0 g",
    "Mint 1,000 g 800 g 0 g 0 g 200 g 0 g",
    "Grape 1,000 g 160 g 0 g 800 g 40 g 0 g",
  ]
  tab.resize(320, 568)
  expect not tab.overflows_horizontally(css("html"))
}

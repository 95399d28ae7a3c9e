// Which rod is chosen when a recipe opens, and after Undo and Redo.
import test_tabs
import ./helpers { choose_earlier, chosen_rod, flavor_at, open_with, press_each, saved_in }
import ./rules/drawing { Drawing }
import ./rules/flavor { Flavor }
import ./rules/recipe { Recipe, moves_on }
import ./rules/samples { pair, trio }

with test_tabs

test "the rod of the last step is chosen when a recipe opens, and pictured among the earlier ones" {
  set_time_limit(120s)
  made = Recipe { drawings: pair + [Drawing {}], moves: moves_on(:b, [:roll(240)]) }
  tab = open_with(made)
  expect chosen_rod(tab) == "Rod B"
  press_each(tab, "Rod C, Start blank, Earlier candies")
  expect flavor_at(tab, ".candies canvas", 50.0, 50.0) == :mint
  tab.press("escape")
  choose_earlier(tab, 0)
  expect saved_in(tab) == made and chosen_rod(tab) == "Rod B"
  tab.click("Fresh rod")
  tab.reload()
  expect saved_in(tab) == Recipe { ..made, moves: [] } and chosen_rod(tab) == "Rod A"
}

test "the chosen rod stays chosen when Undo or Redo moves its letter" {
  set_time_limit(120s)
  tab = open_with(Recipe { drawings: trio })
  press_each(tab, "Remove this rod, Rod B, Rod A, Undo")
  expect chosen_rod(tab) == "Rod B" and flavor_at(tab, "#face", 50.0, 50.0) == :mint
  tab.click("Redo")
  expect chosen_rod(tab) == "Rod A" and flavor_at(tab, "#face", 50.0, 50.0) == :mint
}

test "when Redo removes the chosen rod, the one that takes the letter that it had by then is chosen" {
  set_time_limit(120s)
  tab = open_with(Recipe { drawings: trio })
  press_each(tab, "Add a rod, Filler: Lemon, Add a rod, Filler: Lime")
  press_each(tab, "Rod B, Remove this rod, Remove this rod, Undo, Undo, Rod A, Rod C, Redo")
  expect chosen_rod(tab) == "Rod B" and flavor_at(tab, "#face", 50.0, 50.0) == :grape
  tab.click("Redo")
  expect saved_in(tab).drawings.map(it => it.filler) == [Flavor.cherry, :lemon, :lime]
  expect chosen_rod(tab) == "Rod B" and flavor_at(tab, "#face", 50.0, 50.0) == :lemon
}

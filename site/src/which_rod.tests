// Whole sessions in which one rod could be taken for another, whose figures were worked out by
// hand.
import test_tabs { BrowserTab }
import ./helpers {
  choose_earlier, chosen_rod, drag, flavor_at, forecast, measures, open_example, open_with, pieces,
  point, press_each, preview, remove_rod, saved_in, six_of_a, toasts_shown, weights,
}
import ./rules/examples { Example }
import ./rules/flavor { Flavor }
import ./rules/recipe { Recipe }
import ./rules/samples { trio }

with test_tabs

const gone_piece = "A piece is from a rod that's gone. Take it out of the bundle first."
const other_candy = "This is a different candy, so the Bundle tool has started over."

// The seventh piece is of a mint rod, which Undo has taken away.
fn open_with_undone_piece() -> BrowserTab {
  tab = open_with(Recipe {})
  press_each(tab, "Half as wide, Add a rod, Filler: Mint, Rod A, Bundle, Add: B, Undo, Undo")
  tab
}

test "a piece of a rod that Undo took away isn't taken from the next rod that's added" {
  set_time_limit(120s)
  tab = open_with_undone_piece()
  expect pieces(tab) == "Gone"
  press_each(tab, "Add a rod, Filler: Grape, Rod A, Squeeze together")
  expect pieces(tab) == "A, A, A, A, A, A, Gone" and forecast(tab) == gone_piece
  expect toasts_shown(tab) == [gone_piece] and weights(tab) == ["1,000 g", "1,000 g"]
  press_each(tab, "Rod A, Remove piece 7, Add: B, Squeeze together")
  expect measures(tab) == "119 mm across, 8 cm long, 1,333 g"
}

test "that piece has its rod again after Redo" {
  set_time_limit(120s)
  tab = open_with_undone_piece()
  press_each(tab, "Redo, Redo")
  expect pieces(tab) == "A, A, A, A, A, A, B"
  tab.click("Squeeze together")
  expect weights(tab) == ["1,333 g", "833 g"]
}

fn open_with_pieces_of_the_trio() -> BrowserTab {
  tab = open_with(Recipe { drawings: trio })
  press_each(tab, "Rod A, Half as wide, Bundle, Add: B, Add: C")
  tab
}

test "opening an earlier candy starts the Bundle tool over, and says why" {
  set_time_limit(120s)
  tab = open_with_pieces_of_the_trio()
  tab.click("Plain rope: Lime")
  tab.type("Center", "Rod C")
  remove_rod(tab, "Rod B")
  choose_earlier(tab, 0)
  expect preview(tab) == six_of_a and toasts_shown(tab) == [other_candy]
  tab.click("Squeeze together")
  expect measures(tab) == "111 mm across, 8 cm long, 1,167 g"
  expect weights(tab) == ["1,167 g", "1,000 g", "1,000 g"]
}

test "a fresh rod or a cleared pad is the same candy, and leaves the pieces alone" {
  set_time_limit(120s)
  tab = open_with_pieces_of_the_trio()
  drag(tab, "#pad", [(50.0, 50.0)])
  for button in ["Fresh rod", "Clear the pad", "Undo", "Undo"] {
    tab.click(button)
    expect pieces(tab) == "A, A, A, A, A, A, B, C" and toasts_shown(tab) == []
  }
}

test "an example that's already open leaves the pieces alone" {
  set_time_limit(120s)
  tab = open_with(Example.flower.recipe())
  press_each(tab, "Bundle, Add: B")
  arranged = preview(tab)
  open_example(tab, Example.flower.label)
  expect preview(tab) == arranged and toasts_shown(tab) == []
}

test "if no rod has been named for a piece, another candy leaves the Bundle tool as it is" {
  set_time_limit(120s)
  tab = open_with(Recipe {})
  press_each(tab, "Bundle, Add: Mirrored, Plain rope: Lime, Add a rod, Start blank, Undo, Rod B")
  expect preview(tab) == "A preview of B, B, B, B, B, B, B\u{a0}mirrored, around lime"
  expect toasts_shown(tab) == []
}

fn rub_through_undo(tab: BrowserTab) {
  point(tab, "#rod", 25.0, 50.0)
  tab.pointer_down()
  point(tab, "#rod", 75.0, 50.0)
  tab.press("ctrl+z")
}

test "a rub stays with its rod when Undo brings back another under that letter" {
  set_time_limit(120s)
  tab = open_with(Recipe { drawings: trio })
  remove_rod(tab, "Rod B")
  rub_through_undo(tab)
  expect (chosen_rod(tab), measures(tab)) == ("Rod B", "84 mm across, 12 cm long, 1,000 g")
  tab.pointer_up()
  expect saved_in(tab).moves == recipe.moves_on(:c, [:roll(170)]) and toasts_shown(tab) == []
  expect (chosen_rod(tab), measures(tab)) == ("Rod B", "84 mm across, 12 cm long, 1,000 g")
}

test "a rub is refused if Undo takes its own rod away" {
  set_time_limit(120s)
  tab = open_with(Recipe {})
  tab.click("Add a rod")
  rub_through_undo(tab)
  tab.pointer_up()
  expect saved_in(tab) == Recipe {} and toasts_shown(tab) == ["That rod is gone from this recipe."]
}

test "when Redo removes the chosen rod, the one that takes the letter that it had by then is chosen" {
  set_time_limit(120s)
  tab = open_with(Recipe { drawings: trio })
  press_each(tab, "Add a rod, Filler: Lemon, Add a rod, Filler: Lime")
  press_each(tab, "Rod B, Remove this rod, Remove this rod, Undo, Undo, Rod A, Rod C, Redo")
  expect chosen_rod(tab) == "Rod B" and flavor_at(tab, "#face", 50.0, 50.0) == :grape
  tab.click("Redo")
  expect saved_in(tab).drawings.map(it => it.filler) == [Flavor.cherry, :lemon, :lime]
  expect chosen_rod(tab) == "Rod B" and flavor_at(tab, "#face", 50.0, 50.0) == :lemon
}

// Long sessions of steps that are chosen at random.
import random
import test_tabs { BrowserTab, TestColor, css }
import ./helpers { drag, measures, open_with, saved_in }
import ./rules/examples { Example }
import ./rules/flavor { Flavor }
import ./rules/recipe { Recipe }
import ./shapes/mold { Mold }

with test_tabs

test "clicking, typing and reloading at random never breaks the page" {
  set_time_limit(480s)
  tab = open_with(each(Recipe {}, Example.kaleidoscope.recipe()))
  tab.run_random_steps(60)
  expect tab.count(css(".diagram li")) == saved_in(tab).steps.size + 1
}

fn use_tool(tab: BrowserTab, tool: Str, button: Str) {
  tab.click(tool)
  tab.click(button)
}

// Random clicks don't draw, and seldom get far with a rod, so these are a candy maker's moves.
fn make_a_move(tab: BrowserTab, edit dice: random.Rng) {
  flavor = Flavor.all[dice.below(Flavor.all.size)].label
  match dice.below(14) {
    0 | 1 => {
      tab.click("Rope: {flavor}")
      drag(
        tab,
        "#pad",
        List.filled_by(3, _ => (20.0 + 60.0 * dice.float(), 20.0 + 60.0 * dice.float())),
      )
    }
    2 => tab.click("Filler: {flavor}")
    3 | 4 => use_tool(tab, "Roll", "Half as wide")
    5 => use_tool(tab, "Pinch", Mold.all[dice.below(Mold.all.size)].label)
    6 => use_tool(tab, "Bundle", "Squeeze together")
    7 => use_tool(tab, "Wrap", "Striped jacket")
    8 => use_tool(tab, "Wrap", "Pack the gaps")
    9 | 10 => use_tool(tab, "Slice", "Cut six")
    11 | 12 => tab.press("ctrl+z")
    else => tab.press("ctrl+shift+z")
  }
}

// Some pixels, in a spiral from the middle.
fn glance_at(tab: BrowserTab, canvas: Str) -> List<TestColor> {
  side = tab.bounding_box(css(canvas))
  List.filled_by(16, i => {
    (angle, reach) = (2.4 * F64(i), 0.09 * F64(i).sqrt())
    x = side.width * (0.5 + reach * angle.cos())
    tab.color_at(css(canvas), x, side.height * (0.5 + reach * angle.sin()))
  })
}

test "after any session, the page looks as it does when its recipe is opened afresh" {
  set_time_limit(480s)
  var dice = random.new(each(1..=4))
  tab = open_with(Example.panda.recipe())
  tab.click("Thick")
  for round in 0..2 {
    for _ in 0..15 { make_a_move(tab, edit dice) }
    fresh = open_with(saved_in(tab), browser: "fresh {round}")
    expect tab.texts(css(".diagram li")) == fresh.texts(css(".diagram li"))
    expect tab.texts(css(".tray-panel p")) == fresh.texts(css(".tray-panel p"))
    expect measures(tab) == measures(fresh)

    // No step that the page recorded has been skipped.
    figures = tab.count(css(".diagram li"))
    expect figures == saved_in(tab).steps.size + 1

    for canvas in ["#pad", "#face", "#rod", "#tray"].map(id => Text(id))
        + List.filled_by(figures, i => ".diagram li:nth-child({i + 1}) canvas") {
      expect (canvas, glance_at(tab, canvas)) == (canvas, glance_at(fresh, canvas))
    }

    fresh.close()
  }
}

// Each way to act on a rod, against each kind of change that another tab can make.
import test_tabs { BrowserTab }
import ./helpers {
  chosen_rod, drag, open_with, point, save_from_another_tab, saved_in, toasts_shown,
}
import ./rules/drawing { Drawing }
import ./rules/flavor { Flavor }
import ./rules/letter { Letter }
import ./rules/recipe { Recipe }
import ./rules/samples { jumbo_dot }

with test_tabs

const rods_changed = "Another tab has changed the rods. Check them, and try again."

// Every tool can work each of these rods, and nothing tells them apart.
fn alike(rods: Int, filler: Flavor) -> Recipe {
  Recipe {
    drawings: List.filled(rods, Drawing { ropes: [jumbo_dot(:lime)], filler }),
    moves: Letter.all[..rods].flat_map(named => recipe.moves_on(named, [:roll(480)])),
  }
}

// How many rods there are before the other tab's change, and after it.
fn any_counts() -> (Int, Int) { each((1, 1), (1, 2), (2, 1), (2, 2), (3, 2)) }

fn show_last_of(tab: BrowserTab, rods: Int) {
  save_from_another_tab(tab, alike(rods, :cherry))
  tab.click("Rod {Letter.all[rods - 1].label}")
}

fn expect_outcome(tab: BrowserTab, act: Str, before: Int, after: Int) {
  is_refused = before > 1 or after > 1
  expect (act, saved_in(tab) == alike(after, :mint)) == (act, is_refused)
  expect (act, toasts_shown(tab)) == (act, List.filled(Int(is_refused), Text(rods_changed)))
  expect chosen_rod(tab) == "Rod {Letter.all[min(before, after) - 1].label}"
}

test "with several rods, a press is refused if this tab hadn't shown the change, and with one it's made" {
  set_time_limit(480s)
  (before, after) = any_counts()
  tab = open_with(Recipe {})
  for (tool, act) in [
    ("Roll", "Twice as long"), ("Pinch", "Star"), ("Bundle", "Squeeze together"),
    ("Wrap", "Plain jacket"), ("Slice", "Cut one"), ("Roll", "Filler: Grape"),
    ("Roll", "Clear the pad"), ("Lift a rope", "#pad"), ("Roll", "Go back to step 1"),
    ("Roll", "Remove this rod"),
  ] {
    if act == "Remove this rod" and (before, after) == (1, 1) { continue }
    show_last_of(tab, before)
    tab.click(tool)
    save_from_another_tab(tab, alike(after, :mint), is_heard: false)
    if act == "#pad" { drag(tab, act, [(50.0, 50.0)]) } else { tab.click(act) }
    expect_outcome(tab, act, before, after)
  }
}

test "so is a stroke or a rub that's under way, whether or not the change is heard" {
  set_time_limit(480s)
  (before, after) = any_counts()
  tab = open_with(Recipe {})
  for (canvas, is_heard) in [("#pad", true), ("#pad", false), ("#rod", true), ("#rod", false)] {
    show_last_of(tab, before)
    point(tab, canvas, 30.0, 50.0)
    tab.pointer_down()
    point(tab, canvas, 70.0, 50.0)
    save_from_another_tab(tab, alike(after, :mint), is_heard: is_heard)
    tab.pointer_up()
    expect_outcome(tab, canvas, before, after)
  }
}

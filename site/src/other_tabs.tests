// The rule for other tabs: what becomes of this tab's presses, strokes, rubs, choice of rod, Bundle
// tool and Undo when another changes the recipe.
import test_tabs { BrowserTab, css, wait }
import ./helpers {
  arrange, choose_earlier, chosen_rod, drag, earlier_candies, flavor_at, forecast, make_the_pair,
  measures, open_second_tab, open_with, other_candy, pieces, point, press_each, preview, remove_rod,
  save_from_another_tab, saved_in, six_of_a, sugar_table, toasts_shown, weights,
}
import ./rules/batch { Step }
import ./rules/drawing { Drawing }
import ./rules/flavor { Flavor }
import ./rules/letter { Letter }
import ./rules/recipe { Recipe, moves_on, one_rod }
import ./rules/samples { jumbo_dot, pair, trio }

with test_tabs

const rods_changed = "Another tab has changed the rods. Check them, and try again."
const started_over = "Another tab has changed the recipe, so the Bundle tool has started over."

fn dotted(filler: Flavor) -> Drawing { Drawing { ropes: [jumbo_dot(:lime)], filler } }

// Every tool can work each of these rods, and only their fillers tell them apart.
fn workable(fillers: [Flavor]) -> Recipe {
  Recipe {
    drawings: fillers.map(dotted),
    moves: Letter.all[..fillers.size].flat_map(named => moves_on(named, [:roll(480)])),
  }
}

// The rods' fillers before the other tab's change and after it, and the rod that this tab has
// chosen.
data Change { before: List<Flavor>, after: List<Flavor>, chosen: Letter }

fn any_change() -> Change {
  each(
    Change { before: [:cherry], after: [:mint], chosen: :a },
    Change { before: [:cherry], after: [:mint, :mint], chosen: :a },
    Change { before: [:cherry, :cherry], after: [:mint], chosen: :b },
    Change { before: [:cherry, :cherry], after: [:mint, :mint], chosen: :b },
    Change { before: [:cherry, :cherry, :cherry], after: [:mint, :mint], chosen: :c },

    // The chosen rod is removed, and its twin is left.
    Change { before: [:cherry, :cherry], after: [:cherry], chosen: :b },

    // The chosen rod is removed, and another takes its letter.
    Change { before: [:cherry, :mint, :grape], after: [:cherry, :grape], chosen: :b },

    // The chosen rod is still there, under another letter.
    Change { before: [:cherry, :mint, :grape], after: [:mint, :grape], chosen: :b },
  )
}

fn Change.has_several(self) -> Bool { @before.size > 1 or @after.size > 1 }

fn show_before(tab: BrowserTab, change: Change) {
  save_from_another_tab(tab, workable(change.before))
  tab.click("Rod {change.chosen.label}")
}

fn expect_outcome(tab: BrowserTab, act: Str, change: Change) {
  is_refused = change.has_several()
  expect (act, saved_in(tab) == workable(change.after)) == (act, is_refused)
  expect (act, toasts_shown(tab)) == (act, List.filled(Int(is_refused), Text(rods_changed)))
  expect chosen_rod(tab) == "Rod {Letter.all[min(Int(change.chosen), change.after.size - 1)].label}"
}

test "a press in a tab that's behind is refused with several rods, and made with one" {
  set_time_limit(480s)
  change = any_change()
  tab = open_with(Recipe {})
  for (tool, act) in [
    ("Roll", "Twice as long"), ("Pinch", "Star"), ("Bundle", "Squeeze together"),
    ("Wrap", "Plain jacket"), ("Slice", "Cut one"), ("Roll", "Filler: Lemon"),
    ("Roll", "Clear the pad"), ("Lift a rope", "#pad"), ("Fine", "#pad"),
    ("Roll", "Go back to step 1"), ("Roll", "Remove this rod"),
  ] {
    if act == "Remove this rod" and not change.has_several() { continue }
    show_before(tab, change)
    tab.click(tool)
    save_from_another_tab(tab, workable(change.after), is_heard: false)
    if act == "#pad" { drag(tab, act, [(50.0, 50.0)]) } else { tab.click(act) }
    expect_outcome(tab, "{tool}, {act}", change)
  }
}

test "a stroke or a rub that's under way when another tab saves is refused with several rods, and made with one" {
  set_time_limit(480s)
  change = any_change()
  tab = open_with(Recipe {})
  for (canvas, is_heard) in [("#pad", true), ("#pad", false), ("#rod", true), ("#rod", false)] {
    show_before(tab, change)
    point(tab, canvas, 30.0, 50.0)
    tab.pointer_down()
    point(tab, canvas, 70.0, 50.0)
    save_from_another_tab(tab, workable(change.after), is_heard: is_heard)
    tab.pointer_up()
    expect_outcome(tab, canvas, change)
  }
}

// This tab has drawn one dot on its only rod, and has missed the save in which another put a dot
// under it and rolled the rod.
fn open_behind() -> BrowserTab {
  tab = open_with(Recipe {})
  tab.click("Jumbo")
  drag(tab, "#pad", [(50.0, 50.0)])
  ropes = [jumbo_dot(:cherry, x: 80)] + saved_in(tab).drawings[0].ropes
  newer = one_rod(drawing: Drawing { ropes }, steps: [:roll(480)])
  save_from_another_tab(tab, newer, is_heard: false)
  tab
}

fn summary(tab: BrowserTab) -> (List<Flavor>, List<Step>) {
  made = saved_in(tab)
  (made.drawings[0].ropes.map(rope => rope.flavor), made.moves.map(move => move.step))
}

test "a stroke is added to what another tab has saved, even if that wasn't heard" {
  tab = open_behind()
  drag(tab, "#pad", [(80.0, 50.0)])
  expect summary(tab) == ([:cherry, :blueberry, :blueberry], [:roll(480)])
  tab.click("Undo")
  expect summary(tab) == ([:cherry, :blueberry], [:roll(480)]) and tab.is_disabled("Undo")
}

test "a tab that's behind adds its step after the other's" {
  tab = open_behind()
  tab.click("Pinch")
  tab.click("Star")
  expect summary(tab) == ([:cherry, :blueberry], [:roll(480), :pinch(:star)])
}

test "a tab that's behind lifts the rope that was pressed" {
  tab = open_behind()
  tab.click("Lift a rope")
  drag(tab, "#pad", [(50.0, 50.0)])
  expect summary(tab) == ([:cherry], [:roll(480)])
}

test "Undo in a tab that's behind doesn't erase the other's work" {
  tab = open_behind()
  tab.click("Undo")
  expect summary(tab) == ([:cherry, :blueberry], [:roll(480)])
}

test "Undo doesn't erase what another tab has drawn" {
  first = open_with(Recipe {})
  drag(first, "#pad", [(50.0, 50.0)])
  drag(open_second_tab(), "#pad", [(30.0, 30.0)])
  expect first.name_of(css("#pad")) == "The pad, with 2 ropes" and first.is_disabled("Undo")
}

test "a tab that missed a save while it was hidden says what will happen to the newer rod" {
  tab = open_with(Recipe {})
  tab.click("Bundle")
  tab.hide()
  tab.store(:local, "recipe", `{"steps":[{"roll":240}]}`, is_heard: false)
  tab.show()
  expect forecast(tab) == "157 mm × 4 cm"
  tab.click("Squeeze together")
  expect measures(tab) == "157 mm across, 4 cm long, 1,167 g"
}

test "another tab keeps its chosen letter through a removal and its Undo, and its tool starts over" {
  set_time_limit(120s)
  tab = open_with(Recipe { drawings: trio })
  other = open_second_tab()
  other.click("Rod B")
  arrange(other, "B, C, B", "Nothing")
  for button in ["Remove this rod", "Undo"] {
    tab.click(button)
    expect chosen_rod(other) == "Rod B" and pieces(other) == "B, B, B, B, B, B"
  }
}

test "a letter that was chosen by a removal stays chosen when another tab moves its rod" {
  set_time_limit(120s)
  tab = open_with(Recipe { drawings: trio + [Drawing { filler: :lemon }] })
  press_each(tab, "Rod B, Remove this rod")
  save_from_another_tab(tab, Recipe { drawings: saved_in(tab).drawings[1..] })
  expect chosen_rod(tab) == "Rod B" and flavor_at(tab, "#face", 50.0, 50.0) == :lemon
}

test "another tab's going back to a step leaves the same letter chosen" {
  set_time_limit(120s)
  tab = open_with(Recipe {})
  press_each(tab, "Add a rod, Twice as long, Rod A, Twice as long, Rod B, Slice, Cut one")
  press_each(tab, "Rod A, Bundle, Add: B")
  open_second_tab().click("Go back to step 3")
  expect (chosen_rod(tab), measures(tab)) == ("Rod A", "84 mm across, 12 cm long, 1,000 g")
  expect preview(tab) == six_of_a and toasts_shown(tab) == [started_over]
}

test "another tab's removal of one of two rods that are alike starts the Bundle tool over" {
  set_time_limit(240s)
  tab = open_with(Recipe {})
  tab.click("Half as wide")
  for center in ["Cherry", "Mint"] {
    press_each(tab, "Add a rod, Roll, Half as wide, Bundle, Plain rope: {center}, Squeeze together")
  }

  press_each(tab, "Rod A, Add: B")
  other = open_second_tab()
  tab.hide()
  remove_rod(other, "Rod B")
  is_undone = each(false, true)
  if is_undone { other.click("Undo") }

  // The reason is still there for someone who takes their time in the other tab.
  wait(20s)
  tab.show()
  expect (chosen_rod(tab), preview(tab), pieces(tab)) == ("Rod A", six_of_a, "A, A, A, A, A, A")
  expect toasts_shown(tab) == [started_over]
  tab.click("Squeeze together")
  expect weights(tab) == List.filled(if is_undone { 3 } else { 2 }, "1,167 g")
  expect sugar_table(tab).any(row => row.starts_with("Mint 167 g 0 g"))
}

test "a squeeze is refused if this tab hadn't shown that another had put a new rod under a letter" {
  set_time_limit(120s)
  tab = open_with(Recipe {})
  make_the_pair(tab)
  press_each(tab, "Half as wide, Bundle, Add: B")
  newer = Recipe {
    ..saved_in(tab),
    drawings: [Flavor.cherry, :lime].map(filler => Drawing { filler }),
  }

  save_from_another_tab(tab, newer, is_heard: false)
  tab.click("Squeeze together")
  expect saved_in(tab) == newer and preview(tab) == six_of_a
  expect toasts_shown(tab) == [started_over, rods_changed]
  tab.click("Squeeze together")
  expect weights(tab) == ["1,167 g", "1,000 g"]
}

test "a tab that's behind refuses a bundle with a piece whose letter has moved, and says why" {
  set_time_limit(120s)
  tab = open_with(Recipe { drawings: [Flavor.cherry, :mint, :grape].map(dotted) })
  newer = Recipe { drawings: [dotted(:cherry), dotted(:grape), Drawing {}] }
  arrange(tab, "A, C, A", "Nothing")
  save_from_another_tab(tab, newer, is_heard: false)
  tab.click("Squeeze together")
  expect toasts_shown(tab).count(it => it == rods_changed) == 1
  expect saved_in(tab) == newer and pieces(tab) == "A, A, A, A, A, A"
}

// This tab has rolled A of the pair, and has missed the save in which another added a grape rod.
fn open_missing_a_third_rod() -> BrowserTab {
  tab = open_with(Recipe {})
  make_the_pair(tab)
  tab.click("Twice as long")
  save_from_another_tab(tab, Recipe { ..saved_in(tab), drawings: trio }, is_heard: false)
  tab
}

const rolled_trio = Recipe { drawings: trio, moves: moves_on(:a, [:roll(240)]) }

test "Add a rod goes ahead in a tab that's behind, and Undo takes back only that" {
  set_time_limit(120s)
  tab = open_missing_a_third_rod()
  tab.click("Add a rod")
  expect toasts_shown(tab) == [] and chosen_rod(tab) == "Rod D"
  expect saved_in(tab) == Recipe { ..rolled_trio, drawings: trio + [Drawing { filler: :vanilla }] }
  tab.click("Undo")
  expect saved_in(tab) == rolled_trio and chosen_rod(tab) == "Rod C" and tab.is_disabled("Undo")
}

test "Fresh rod goes ahead in a tab that's behind, and lists the candy as the other tab left it" {
  set_time_limit(120s)
  tab = open_missing_a_third_rod()
  tab.click("Fresh rod")
  expect toasts_shown(tab) == [] and saved_in(tab) == Recipe { drawings: trio }
  expect earlier_candies(tab) == ["0 ropes, 1 step"]
  choose_earlier(tab, 0)
  expect saved_in(tab) == rolled_trio
}

test "the Bundle tool blames another candy and not another tab, if the candy came later" {
  set_time_limit(120s)
  tab = open_with(Recipe { drawings: pair })
  press_each(tab, "Bundle, Add: B")
  save_from_another_tab(tab, Recipe { drawings: trio }, is_heard: false)
  tab.click("Start blank")
  expect toasts_shown(tab) == [other_candy]

  // This goes back to the rods that the other tab left.
  press_each(tab, "Add a rod, Add: A, Undo, Undo")
  expect saved_in(tab) == Recipe { drawings: trio } and toasts_shown(tab) == [other_candy]
}

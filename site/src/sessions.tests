// Long sessions of steps that are chosen at random.
import random
import test_tabs { BrowserTab, TestColor, css }
import ./helpers {
  choose_earlier, chosen_rod, drag, earlier_candies, measures, open_example, open_second_tab,
  open_with, press_each, saved_in, sugar_table, toasts_shown, use_tool,
}
import ./rules/examples { Example }
import ./rules/flavor { Flavor }
import ./rules/letter { Letter }
import ./rules/recipe { Recipe }
import ./shapes/mold { Mold }

with test_tabs

fn figure_count(made: Recipe) -> Int { made.drawings.size + made.moves.size }

test "clicking, typing and reloading at random never breaks the page" {
  set_time_limit(480s)
  tab = open_with(each(Recipe {}, Example.kaleidoscope.recipe(), Example.flower.recipe()))
  tab.run_random_steps(60)
  expect tab.count(css(".diagram li")) == figure_count(saved_in(tab))
}

// Random clicks don't draw, and seldom get far with a rod, so these are a candy maker's moves.
fn make_a_move(tab: BrowserTab, edit dice: random.Rng) {
  flavor = Flavor.all[dice.below(Flavor.all.size)].label
  match dice.below(14) {
    0 | 1 => {
      tab.click("Rope: {flavor}")
      drag(
        tab,
        "#pad",
        List.filled_by(3, _ => (20.0 + 60.0 * dice.float(), 20.0 + 60.0 * dice.float())),
      )
    }
    2 => tab.click("Filler: {flavor}")
    3 | 4 => use_tool(tab, "Roll", "Half as wide")
    5 => use_tool(tab, "Pinch", Mold.all[dice.below(Mold.all.size)].label)
    6 => use_tool(tab, "Bundle", "Squeeze together")
    7 => use_tool(tab, "Wrap", "Striped jacket")
    8 => use_tool(tab, "Wrap", "Pack the gaps")
    9 | 10 => use_tool(tab, "Slice", "Cut six")
    11 | 12 => tab.press("ctrl+z")
    else => tab.press("ctrl+shift+z")
  }
}

// Some pixels, in a spiral from the middle.
fn glance_at(tab: BrowserTab, canvas: Str) -> List<TestColor> {
  side = tab.bounding_box(css(canvas))
  List.filled_by(16, i => {
    (angle, reach) = (2.4 * F64(i), 0.09 * F64(i).sqrt())
    x = side.width * (0.5 + reach * angle.cos())
    tab.color_at(css(canvas), x, side.height * (0.5 + reach * angle.sin()))
  })
}

fn expect_to_look_as_if_opened_afresh(tab: BrowserTab, browser: Str) {
  fresh = open_with(saved_in(tab), browser: browser)
  fresh.click(chosen_rod(tab))
  expect tab.texts(css(".diagram li")) == fresh.texts(css(".diagram li"))
  expect tab.texts(css(".tray-panel p")) == fresh.texts(css(".tray-panel p"))
  expect measures(tab) == measures(fresh) and sugar_table(tab) == sugar_table(fresh)

  // No step that the page recorded has been skipped.
  figures = tab.count(css(".diagram li"))
  expect figures == figure_count(saved_in(tab))

  for canvas in ["#pad", "#face", "#rod", "#tray"].map(id => Text(id))
      + List.filled_by(figures, i => ".diagram li:nth-child({i + 1}) canvas") {
    expect (canvas, glance_at(tab, canvas)) == (canvas, glance_at(fresh, canvas))
  }

  fresh.close()
}

test "after any session, the page looks as it does when its recipe is opened afresh" {
  set_time_limit(480s)
  var dice = random.new(each(1..=4))
  tab = open_with(Example.panda.recipe())
  tab.click("Thick")
  for round in 0..2 {
    for _ in 0..15 { make_a_move(tab, edit dice) }
    expect_to_look_as_if_opened_afresh(tab, "fresh {round}")
  }
}

test "after a session among several rods, the page looks as it does when its recipe is opened afresh" {
  set_time_limit(480s)
  var dice = random.new(each(1..=2))
  tab = open_with(Recipe {})
  press_each(tab, "Thick, Add a rod, Add a rod")
  for _ in 0..5 {
    letters = Letter.all[..saved_in(tab).drawings.size]
    tab.click(css(".rods [role=tab]:nth-child({dice.below(letters.size) + 1})"))
    press_each(tab, "Roll, Half as wide, Bundle, Remove piece 1")
    tab.click("Add: {letters[dice.below(letters.size)].label} mirrored")
    tab.type("Center", chosen_rod(tab).cut(',').0)
    tab.click("Squeeze together")
    for _ in 0..2 { make_a_move(tab, edit dice) }
  }

  expect saved_in(tab).moves.count(move => move.step is :bundle(_)) >= 2
  expect_to_look_as_if_opened_afresh(tab, "fresh")
}

fn figures_shown(tab: BrowserTab) -> List<Text> {
  tab.texts(css(".diagram li, .tray-panel p")) + sugar_table(tab)
}

test "in any session, a removal is refused and changes nothing, or else Undo takes it back exactly" {
  set_time_limit(480s)
  var dice = random.new(1), removed = 0, refused = 0
  tab = open_with(Example.flower.recipe())
  for round in 0..6 {
    for button in ["Add a rod", "Roll", "Half as wide"] { click_if_enabled(tab, button) }
    for _ in 0..2 { make_a_move(tab, edit dice) }
    before = saved_in(tab)
    tab.click(css(".rods [role=tab]:nth-child({(round + 1) % before.drawings.size + 1})"))
    (shown, chosen, listed) = (figures_shown(tab), chosen_rod(tab), earlier_candies(tab))
    tab.click("Remove this rod")
    if saved_in(tab) == before {
      refused += 1
      expect toasts_shown(tab).any(it => it.contains("can't be removed"))
      expect (figures_shown(tab), chosen_rod(tab), earlier_candies(tab)) == (shown, chosen, listed)
      continue
    }

    removed += 1
    expect_to_look_as_if_opened_afresh(tab, "fresh {round}")
    tab.click("Undo")
    expect saved_in(tab) == before and (figures_shown(tab), chosen_rod(tab)) == (shown, chosen)
    tab.click("Redo")
  }

  expect removed >= 2 and refused >= 1
}

fn click_if_enabled(tab: BrowserTab, button: Str) {
  if tab.is_enabled(button) { tab.click(button) }
}

// None of these may change the earlier candies.
fn work_on_candy(tab: BrowserTab, edit dice: random.Rng) {
  match dice.below(10) {
    0..=2 => drag(tab, "#pad", [(30.0 + 20.0 * F64(dice.below(3)), 50.0)])
    3 => tab.click("Filler: {["Vanilla", "Mint"][dice.below(2)]}")
    4 | 5 => use_tool(tab, "Slice", "Cut one")
    6 => if tab.is_visible("Go back to step 1") { tab.click("Go back to step 1") }
    7 => click_if_enabled(tab, "Undo")
    8 => click_if_enabled(tab, "Redo")
    else => tab.reload()
  }
}

fn replace_candy(tab: BrowserTab, earlier: [Recipe], edit dice: random.Rng) {
  match dice.below(if earlier.is_empty() { 4 } else { 7 }) {
    0 => tab.click("Start blank")
    1 => click_if_enabled(tab, "Clear the pad")
    2 => click_if_enabled(tab, "Fresh rod")
    3 => open_example(tab, "Panda")
    else => {
      position = dice.below(earlier.size)
      choose_earlier(tab, position)
      expect saved_in(tab) == earlier[position]
    }
  }
}

test "in any session, in either of two tabs, each candy that's replaced can be had back exactly" {
  set_time_limit(480s)
  var dice = random.new(each(1..=2)), earlier = List<Recipe>()
  tabs = [open_with(Recipe {}), open_second_tab()]
  for _ in 0..16 {
    tab = tabs[dice.below(2)]
    for _ in 0..dice.below(4) { work_on_candy(tab, edit dice) }
    was = saved_in(tab)
    replace_candy(tab, earlier, edit dice)
    is_blank = was.drawings[0].ropes.is_empty() and was.moves.is_empty()
    if saved_in(tab) != was and not is_blank and was != Example.panda.recipe() {
      earlier = [was] + earlier.filter(other => other != was)
    }

    expect earlier_candies(tabs[dice.below(2)]) == earlier.map(it => {
      "{it.drawings[0].ropes.size.with_noun("rope", "ropes")}, {it.moves.size.with_noun("step", "steps")}"
    })
  }

  expect earlier.size >= 3
}

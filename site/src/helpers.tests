// Steps and questions that the page's tests share.
import json
import test_tabs { BrowserTab, TestColor, css, open_blank_tab, open_tab, wait }
import ./rules/flavor { Flavor }
import ./rules/recipe { Recipe }

pub fn open_with(saved: Recipe, browser: Str = "tab") -> BrowserTab {
  open_with_text(json.encode(saved), browser: browser)
}

pub fn open_with_text(saved: Str, browser: Str = "tab") -> BrowserTab {
  tab = open_blank_tab(browser: browser)
  tab.set_frame_rate(5)
  tab.store(:local, "recipe", saved)
  tab.visit("/")
  tab
}

// A browser that has nothing saved.
pub fn open_new() -> BrowserTab {
  tab = open_blank_tab()
  tab.set_frame_rate(5)
  tab.visit("/")
  tab
}

// It shares the first tab's storage.
pub fn open_second_tab() -> BrowserTab {
  other = open_tab("/")
  other.set_frame_rate(5)
  other
}

// A tab that doesn't hear of the save is behind, as one that was frozen would be.
pub fn save_from_another_tab(tab: BrowserTab, newer: Recipe, is_heard: Bool = true) {
  tab.store(:local, "recipe", json.encode(newer), is_heard: is_heard)
}

pub fn saved_in(tab: BrowserTab) -> Recipe {
  json.decode<Recipe>(tab.stored(:local, "recipe") else panic("nothing has been saved"))
}

// How many ropes each rod has.
pub fn rope_counts(tab: BrowserTab) -> List<Int> { saved_in(tab).drawings.map(it => it.ropes.size) }

pub fn press_each(tab: BrowserTab, buttons: Str) {
  for button in buttons.split_text(", ") { tab.click(button) }
}

// The newest comes first. This dismisses them too, so that each is seen once, unless it's told to
// leave them.
pub fn toasts_shown(tab: BrowserTab, leaves_them: Bool = false) -> List<Text> {
  shown = tab.texts(css(".toast")).map(text => Text(text.replace("×", "").trim()))
  if leaves_them { return shown }
  for _ in shown { tab.press_in(css(".toast:first-child button"), "enter") }
  shown
}

// Here and below, a position is in hundredths of the canvas's width and height.
pub fn point(tab: BrowserTab, canvas: Str, x: F64, y: F64) {
  box = tab.bounding_box(css(canvas))
  tab.point_at(css(canvas), box.width * x / 100.0, box.height * y / 100.0)
}

pub fn drag(tab: BrowserTab, canvas: Str, path: [(F64, F64)]) {
  point(tab, canvas, path[0].0, path[0].1)
  tab.pointer_down()
  for (x, y) in path[1..] { point(tab, canvas, x, y) }
  tab.pointer_up()
}

// Waits until everything has stopped moving.
pub fn settle() { wait(3s) }

pub fn color_at(tab: BrowserTab, canvas: Str, x: F64, y: F64) -> TestColor {
  box = tab.bounding_box(css(canvas))
  tab.color_at(css(canvas), box.width * x / 100.0, box.height * y / 100.0)
}

// The flavor that a pixel looks like, allowing for gloss and shade.
pub fn flavor_at(tab: BrowserTab, canvas: Str, x: F64, y: F64) -> Flavor? {
  seen = color_at(tab, canvas, x, y)
  if seen.a < 250 { return none }
  Flavor.all.first_where(taste => {
    (seen.r - taste.red).abs() + (seen.g - taste.green).abs() + (seen.b - taste.blue).abs() < 60
  })
}

// The same for the top of a cut face too, whose gloss is up to 26% white.
pub fn flavor_under_gloss(seen: TestColor) -> Flavor? {
  if seen.a < 250 { return none }
  Flavor.all.first_where(taste => {
    channels = [(seen.r, taste.red), (seen.g, taste.green), (seen.b, taste.blue)]
    [0, 5, 10, 15, 20, 25].any(white => {
      channels.all(((found, bare)) => (found - bare - (255 - Int(bare)) * white / 100).abs() <= 16)
    })
  })
}

pub fn measures(tab: BrowserTab) -> Text { tab.texts(css(".measures li")).join(", ") }

// Each rod's weight. It leaves the last rod chosen.
pub fn weights(tab: BrowserTab) -> List<Text> {
  List.filled_by(tab.count(css(".rods canvas")), i => {
    tab.click(css(".rods [role=tab]:nth-child({i + 1})"))
    tab.texts(css(".measures b"))[2]
  })
}

// One stroke, rolled and sliced.
pub fn make_the_v(tab: BrowserTab) {
  tab.click("Start blank")
  drag(tab, "#pad", [(30.0, 30.0), (50.0, 70.0), (70.0, 30.0)])
  press_each(tab, "Roll, Twice as long, Slice, Cut six")
}

pub fn open_example(tab: BrowserTab, label: Str) {
  tab.click("Examples")
  tab.click(label)
}

// What each of the earlier candies says, from the top.
pub fn earlier_candies(tab: BrowserTab) -> List<Text> {
  tab.click("Earlier candies")
  entries = tab.texts(css(".candies button"))
  tab.press("escape")
  entries
}

pub fn choose_earlier(tab: BrowserTab, position: Int) {
  tab.click("Earlier candies")
  tab.click(css(".candies li:nth-child({position + 1}) button"))
}

// Rod A has cherry filler and rod B mint, and A is chosen.
pub fn make_the_pair(tab: BrowserTab) {
  press_each(tab, "Start blank, Filler: Cherry, Add a rod, Filler: Mint, Rod A")
}

pub fn remove_rod(tab: BrowserTab, rod: Str) {
  tab.click(rod)
  tab.click("Remove this rod")
}

pub fn chosen_rod(tab: BrowserTab) -> Text { tab.name_of(css(`.rods [aria-selected="true"]`)) }

pub fn use_tool(tab: BrowserTab, tool: Str, button: Str) {
  tab.click(tool)
  tab.click(button)
}

// Opens the Bundle tool, and puts these pieces in place of those in its ring.
pub fn arrange(tab: BrowserTab, ring: Str, center: Str) {
  tab.click("Bundle")
  var stale = tab.count(css(".seat"))
  for piece in ring.split_text(", ") {
    if stale > 0 and tab.is_enabled("Remove piece 1") {
      tab.click("Remove piece 1")
      stale -= 1
    }

    tab.click("Add: {piece}")
  }

  for _ in 0..stale { tab.click("Remove piece 1") }
  tab.type("Center", center)
}

// What the preview says once the Bundle tool has started over, with several rods and A chosen.
pub const six_of_a = "A preview of 6 of A, around lemon"

pub const other_candy = "This is a different candy, so the Bundle tool has started over."
pub const rod_gone = "That rod is gone from this recipe."

pub fn preview(tab: BrowserTab) -> Text { tab.name_of(css("#preview")) }

pub fn forecast(tab: BrowserTab) -> Text { tab.texts(css(".squeeze p")).join(" ") }

pub fn sugar_table(tab: BrowserTab) -> List<Text> { tab.texts(css(".sugar-panel tr")) }

// The rod that each piece in the Bundle tool's ring names, if it names one.
pub fn pieces(tab: BrowserTab) -> Text { tab.texts(css(".seat i")).join(", ") }

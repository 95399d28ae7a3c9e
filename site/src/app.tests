import test_tabs { css, wait }
import ./helpers { drag, flavor_at, forecast, measures, open_new, open_with, press_each, preview }
import ./rules/recipe { Recipe, one_rod }

with test_tabs

test "the first candy in README.md comes out as it says" {
  set_time_limit(120s)
  tab = open_new()
  tab.click("Start blank")
  expect measures(tab) == "84 mm across, 12 cm long, 1,000 g"
  press_each(tab, "Rope: Cherry, Jumbo")
  drag(tab, "#pad", [(50.0, 50.0)])
  expect flavor_at(tab, "#face", 50.0, 49.0) == :cherry
  tab.click("Half as wide")
  expect measures(tab) == "42 mm across, 48 cm long, 1,000 g"
  tab.click("Bundle")
  expect preview(tab) == "A preview of 6 copies, around lemon" and forecast(tab) == "111 mm × 8 cm"
  tab.click("Squeeze together")
  expect measures(tab) == "111 mm across, 8 cm long, 1,167 g"
  press_each(tab, "Roll, Half as wide")
  expect measures(tab) == "56 mm across, 32 cm long, 1,167 g"
  press_each(tab, "Slice, Cut six")
  expect tab.texts(css(".tray-panel p")) == ["6 sweets, 175 g"]
  expect measures(tab) == "56 mm across, 27.2 cm long, 992 g"
}

test "an example replaces the recipe, and a fresh rod keeps only its drawing" {
  tab = open_with(Recipe {})
  tab.click("Examples")
  tab.click("Orange wheel")
  expect tab.has_text(css(".tray-panel p"), "27 sweets")
  tab.click("Fresh rod")
  expect tab.texts(css(".diagram li")) == ["Draw 5 ropes, packed in orange"]
  expect measures(tab) == "84 mm across, 12 cm long, 1,000 g"
  tab.click("Start blank")
  expect tab.texts(css(".diagram li")) == ["Draw 0 ropes, packed in vanilla"]
}

test "the canvases that are only for painting on don't show" {
  tab = open_with(Recipe {})
  expect ["#pad", "#finished", "#poster"].map(id => tab.is_visible(css(id))) == [true, false, false]
}

test "the page fits a phone" {
  tab = open_with(one_rod(steps: [:roll(500), :slice(3)]))
  tab.resize(360, 800)
  for tool in ["Roll", "Pinch", "Bundle", "Wrap", "Slice"] {
    tab.click(tool)
    expect not tab.overflows_horizontally(css("html"))
  }
}

test "the tray and the diagram can be saved as a picture" {
  set_time_limit(120s)
  tab = open_with(one_rod(steps: [:roll(500), :slice(3)]))
  tab.click("Save picture")

  // The browser encodes it in real time, which the page's simulated clock outruns. So the deadline
  // here is the test's own time limit.
  while tab.downloads().is_empty() { wait(10ms) }
  expect tab.downloads().size == 1
  saved = tab.downloads()[0]

  // A PNG has its width and height at these offsets.
  expect (saved.name, saved.body.be32(16), saved.body.be32(20)) == ("candy.png", 2000, 2410)
}

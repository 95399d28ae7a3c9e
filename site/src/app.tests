import test_tabs { css, wait }
import ./helpers { measures, open_with }
import ./rules/recipe { Recipe, one_rod }

with test_tabs

test "an example replaces the recipe, and a fresh rod keeps only its drawing" {
  tab = open_with(Recipe {})
  tab.click("Examples")
  tab.click("Orange wheel")
  expect tab.has_text(css(".tray-panel p"), "27 sweets")
  tab.click("Fresh rod")
  expect tab.texts(css(".diagram li")) == ["Draw 5 ropes, packed in orange"]
  expect measures(tab) == "84 mm across, 12 cm long, 1,000 g"
  tab.click("Start blank")
  expect tab.texts(css(".diagram li")) == ["Draw 0 ropes, packed in vanilla"]
}

test "the canvases that are only for painting on don't show" {
  tab = open_with(Recipe {})
  expect ["#pad", "#finished", "#poster"].map(id => tab.is_visible(css(id))) == [true, false, false]
}

test "the page fits a phone" {
  tab = open_with(one_rod(steps: [:roll(500), :slice(3)]))
  tab.resize(360, 800)
  for tool in ["Roll", "Pinch", "Bundle", "Wrap", "Slice"] {
    tab.click(tool)
    expect not tab.overflows_horizontally(css("html"))
  }
}

test "the tray and the diagram can be saved as a picture" {
  set_time_limit(120s)
  tab = open_with(one_rod(steps: [:roll(500), :slice(3)]))
  tab.click("Save picture")

  // The browser encodes it in real time, which the page's simulated clock outruns. So the deadline
  // here is the test's own time limit.
  while tab.downloads().is_empty() { wait(10ms) }
  expect tab.downloads().size == 1
  saved = tab.downloads()[0]

  // A PNG has its width and height at these offsets.
  expect (saved.name, saved.body.be32(16), saved.body.be32(20)) == ("candy.png", 2000, 2410)
}

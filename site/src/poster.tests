import test_tabs { BrowserTab, TestColor, css, wait }
import ./helpers { flavor_under_gloss, open_with }
import ./png_reader { Image, read_png }
import ./rules/batch { Step }
import ./rules/drawing { Drawing }
import ./rules/face { Jacket }
import ./rules/flavor { Flavor }
import ./rules/recipe { Recipe, moves_on, one_rod }
import ./rules/samples { bundle_of, jumbo_dot }

with test_tabs

// The browser encodes it in real time, so the deadline here is the test's own time limit.
fn save_picture(tab: BrowserTab) -> Image {
  earlier = tab.downloads().size
  tab.click("Save picture")
  while tab.downloads().size == earlier { wait(10ms) }
  read_png(tab.downloads()[earlier].body)
}

// Here and below, a position is in hundredths of the tray or the figure, as on the page.
fn in_tray(saved: Image, x: F64, y: F64) -> TestColor {
  saved.color_at(200 + (16.0 * x).to_int_clamped(), 220 + (16.0 * y).to_int_clamped())
}

// There are six figures to a row.
fn corner_of(figure: Int) -> (Int, Int) { (100 + figure % 6 * 300, 1900 + figure / 6 * 470) }

fn in_figure(saved: Image, figure: Int, x: F64, y: F64) -> TestColor {
  (left, top) = corner_of(figure)
  saved.color_at(left + (2.8 * x).to_int_clamped(), top + (2.8 * y).to_int_clamped())
}

fn has_caption(saved: Image, figure: Int) -> Bool {
  (left, top) = corner_of(figure)
  List.filled_by(280, x => saved.color_at(left + x, top + 308)).any(color => color.r < 120)
}

test "the saved picture has the sweet and every step, with the drawing as it is now" {
  set_time_limit(240s)
  jackets: List<Flavor> = [:mint, :grape, :orange, :blueberry, :licorice, :lime]
  tab = open_with(
    one_rod(
      drawing: Drawing { ropes: [jumbo_dot(:cherry)], filler: :lemon },
      steps: jackets.map(flavor => Step.wrap(Jacket { flavor, stripe: flavor })) + [:slice(1)],
    )
  )

  saved = save_picture(tab)
  expect (saved.width, saved.height) == (2000, 2880)

  // The sweet fills the tray, and each jacket's outside is 9.5% further out than the last one's.
  expect [50.0, 68.0, 76.0, 78.5, 81.5, 84.5, 87.5, 91.5].map(
    x => flavor_under_gloss(in_tray(saved, x, 49.0))
  ) == ([Flavor.cherry, :lemon] + jackets).map(flavor => some(flavor))
  for figure, outside in [Flavor.lemon] + jackets {
    expect flavor_under_gloss(in_figure(saved, figure, 88.0, 50.0)) == outside
  }

  for figure in 0..8 {
    expect flavor_under_gloss(in_figure(saved, figure, 50.0, 50.0)) == :cherry
    expect has_caption(saved, figure)
  }

  expect not has_caption(saved, 8)

  tab.click("Clear the pad")
  tab.click("Go back to step 2")
  tab.click("Slice")
  tab.click("Cut one")
  again = save_picture(tab)
  expect again.height == 2410 and not has_caption(again, 3)
  expect flavor_under_gloss(in_tray(again, 50.0, 49.0)) == :lemon
  for figure in 0..3 {
    expect flavor_under_gloss(in_figure(again, figure, 50.0, 50.0)) == :lemon
  }
}

// The pixels of the words below a figure's heading. test/captions.py reads the words themselves.
fn detail_of(saved: Image, figure: Int) -> List<Bool> {
  (left, top) = corner_of(figure)
  List.filled_by(280 * 140, i => saved.color_at(left + i % 280, top + 328 + i / 280).r < 170)
}

test "two figures of the saved picture have the same words just when they do on the page" {
  set_time_limit(240s)
  tab = open_with(one_rod(steps: [
    :roll(240), :slice(6), :pinch(:star), :pinch(:heart), :pinch(:star), :slice(6),
  ]))

  on_page = tab.texts(css(".diagram small"))
  saved = save_picture(tab)
  in_picture = List.filled_by(on_page.size, figure => detail_of(saved, figure))
  expect on_page.map(words => on_page.find(words)) == in_picture.map(it => in_picture.find(it))
}

test "the saved picture has each rod's drawing, and then each step with its own rod's face" {
  set_time_limit(240s)
  fillers: List<Flavor> = [:cherry, :mint, :grape, :lemon, :lime]
  saved = save_picture(open_with(Recipe {
    drawings: fillers.map(filler => Drawing { filler }),
    moves: moves_on(:b, [:roll(480), bundle_of("BBB", center: :cut(:c, :upright)), :slice(1)]),
  }))

  expect saved.height == 2880 and flavor_under_gloss(in_tray(saved, 50.0, 49.0)) == :grape
  for figure, middle in fillers + [:mint, :grape, :grape] {
    expect flavor_under_gloss(in_figure(saved, figure, 50.0, 50.0)) == middle
  }
}

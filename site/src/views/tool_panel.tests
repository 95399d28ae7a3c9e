import random
import test_tabs { BrowserTab, css }
import ../helpers { open_with, saved_in, toasts_shown }
import ../rules/batch { Step }
import ../rules/recipe { one_rod }
import ../rules/samples { pinches }

with test_tabs

// Presses the button, and gives the rod's new size, or else the reason why nothing changed.
fn outcome_of(tab: BrowserTab, button: Str) -> Text {
  was = saved_in(tab)
  tab.click(button)
  if saved_in(tab) != was { return tab.texts(css(".measures b"))[..2].join(" × ") }
  toasts_shown(tab).join(" ")
}

// There's a short, a thick and a thin rod, and recipes that are full or nearly so.
fn any_steps() -> List<Step> {
  each(
    [Step.slice(12)],
    [Step.roll(200), :pinch(:star), :pack(:mint)],
    [Step.roll(4000)],
    [Step.roll(900)] + pinches(28),
    [Step.roll(900)] + pinches(29),
    pinches(29) + [Step.roll(900)],
  )
}

test "whatever the rod and the pieces, squeezing does what the Bundle tool said" {
  set_time_limit(480s)
  steps = any_steps()
  var dice = random.new(u64(steps.size))
  tab = open_with(one_rod(steps: steps))
  tab.click("Bundle")
  for round in 0..6 {
    // By the last round, every copy has given way to a plain rope.
    tab.click("Add: Lemon")
    tab.click("Remove piece 1")
    tab.type(
      "Center",
      if round == 5 { "Nothing" } else { ["A copy", "A plain rope", "Nothing"][dice.below(3)] },
    )
    said = tab.texts(css(".squeeze p"))
    expect said == [outcome_of(tab, "Squeeze together")]
    if tab.is_enabled("Undo") and dice.below(3) > 0 { tab.click("Undo") }
  }
}

test "whatever the rod, a Roll button that would stretch it does what it said" {
  set_time_limit(480s)
  tab = open_with(one_rod(steps: any_steps()))
  for i, button in ["A little", "Twice as long", "Half as wide"] {
    said = tab.texts(css(".sizes small"))[i]
    expect said == outcome_of(tab, button)
    if tab.is_enabled("Undo") { tab.click("Undo") }
  }
}

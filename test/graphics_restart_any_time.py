#!/usr/bin/env -S python3 -B
"""Whatever is going on when the browser's graphics restart, every canvas ends up as it would have without that."""
from lib.chromium import button, open_site
from lib.graphics import AS_WITH_A_GPU, are_alike, expect_pictures, restart_graphics, saved_picture, settled_pictures

DOT = {"flavor": "lime", "thickness": "jumbo", "path": [{"x": 150, "y": 150}]}
STEPS = [{"roll": 480}, {"bundle": {"ring": [{"cut": [letter, "upright"]} for letter in "aaab"]}}, {"slice": 2}]
RECIPE = {
    "stet_version": 2,
    "drawings": [{"ropes": [DOT], "filler": filler} for filler in ["cherry", "mint"]],
    "moves": [{"rod": "a", "step": step} for step in STEPS],
}


def expect_to_come_back(tab, when):
    shown = settled_pictures(tab)
    restart_graphics(tab)
    expect_pictures(tab, shown, when)


def open_every_picture(tab, address):
    tab.save_recipe(RECIPE)
    tab.visit(address)
    for label in ["Fresh rod", "Undo", "Bundle", "Earlier candies"]:
        tab.click(label)
    tab.wait_until("document.querySelector('.candies canvas') !== null")


with open_site() as (tab, address):
    open_every_picture(tab, address)
    expect_to_come_back(tab, "With no GPU")

with open_site(AS_WITH_A_GPU) as (tab, address):
    open_every_picture(tab, address)
    expect_to_come_back(tab, "With every picture open")
    tab.click("Earlier candies")

    tab.mouse("Pressed", (100, 250))
    tab.mouse("Moved", (300, 250))
    expect_to_come_back(tab, "In the middle of a stroke")
    tab.mouse("Released", (300, 250))

    for event in ["contextlost", "contextrestored"]:
        tab.click("Filler: Grape")
        changed = settled_pictures(tab)
        tab.click("Undo")
        restart_graphics(tab, **{event: f"{button('Filler: Grape')}.click()"})
        expect_pictures(tab, changed, f"After a change at {event}")
        tab.click("Undo")

        shown, saved = settled_pictures(tab), saved_picture(tab)
        pressing = {event: f"{button('Save picture')}.click()"}
        at_once = saved_picture(tab, lambda tab: restart_graphics(tab, **pressing))
        assert at_once is None or are_alike(at_once, saved), f"The picture that's saved at {event} is wrong, with no warning"
        expect_pictures(tab, shown, f"After a save at {event}")
        assert are_alike(saved_picture(tab), saved), f"The picture that's saved after {event} is wrong"

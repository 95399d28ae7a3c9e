#!/usr/bin/env -S python3 -B
"""A change or a save may come just as the browser takes its canvases away, or gives them back."""
from lib.chromium import button, open_site
from lib.graphics import (
    AS_WITH_A_GPU, RECIPE, are_alike, expect_pictures, restart_graphics, saved_picture, settled_pictures,
)

with open_site(AS_WITH_A_GPU) as (tab, address):
    tab.save_recipe(RECIPE)
    tab.visit(address)
    tab.click("Bundle")
    for event in ["contextlost", "contextrestored"]:
        tab.click("Filler: Grape")
        changed = settled_pictures(tab)
        tab.click("Undo")
        restart_graphics(tab, **{event: f"{button('Filler: Grape')}.click()"})
        expect_pictures(tab, changed, f"After a change at {event}")
        tab.click("Undo")

        shown, saved = settled_pictures(tab), saved_picture(tab)
        pressing = {event: f"{button('Save picture')}.click()"}
        at_once = saved_picture(tab, lambda tab: restart_graphics(tab, **pressing))
        assert at_once is None or are_alike(at_once, saved), f"The picture that's saved at {event} is wrong, with no warning"
        expect_pictures(tab, shown, f"After a save at {event}")
        assert are_alike(saved_picture(tab), saved), f"The picture that's saved after {event} is wrong"

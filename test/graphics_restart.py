#!/usr/bin/env -S python3 -B
"""A restart of the browser's graphics wipes every canvas. The pictures have to come back unasked."""
from lib.chromium import open_site
from lib.graphics import AS_WITH_A_GPU, are_alike, expect_pictures, restart_graphics, saved_picture, settled_pictures

with open_site(AS_WITH_A_GPU) as (tab, _):
    tab.click("Twice as long")
    rolled = settled_pictures(tab)
    tab.click("Undo")
    first, saved = settled_pictures(tab), saved_picture(tab)

    # The pad, the rod's small picture, its face, the rod, the tray and 11 figures.
    assert len(first) == 16 and saved, first

    for when in ["After a restart", "After a second restart"]:
        restart_graphics(tab)
        expect_pictures(tab, first, when)
        assert are_alike(saved_picture(tab), saved), f"{when}, the saved picture is wrong"
        tab.click("Twice as long")
        expect_pictures(tab, rolled, f"{when} and a roll")
        assert "145.6\N{NO-BREAK SPACE}cm long" in tab.run("document.querySelector('.measures').textContent")
        tab.click("Undo")
        expect_pictures(tab, first, f"{when} and Undo")

#!/usr/bin/env -S python3 -B
"""Whatever is going on when the browser's graphics restart, every canvas ends up as it would have without that."""
from lib.chromium import open_site
from lib.graphics import AS_WITH_A_GPU, RECIPE, expect_pictures, restart_graphics, settled_pictures


def expect_to_come_back(tab, when):
    shown = settled_pictures(tab)
    restart_graphics(tab)
    expect_pictures(tab, shown, when)


def open_every_picture(tab, address):
    tab.save_recipe(RECIPE)
    tab.visit(address)
    for label in ["Fresh rod", "Undo", "Bundle", "Earlier candies"]:
        tab.click(label)
    tab.wait_until("document.querySelector('.candies canvas') !== null")


with open_site() as (tab, address):
    open_every_picture(tab, address)
    expect_to_come_back(tab, "With no GPU")

with open_site(AS_WITH_A_GPU) as (tab, address):
    open_every_picture(tab, address)
    expect_to_come_back(tab, "With every picture open")
    tab.click("Earlier candies")

    tab.mouse("Pressed", (100, 250))
    tab.mouse("Moved", (300, 250))
    expect_to_come_back(tab, "In the middle of a stroke")
    tab.mouse("Released", (300, 250))

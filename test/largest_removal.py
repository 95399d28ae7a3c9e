#!/usr/bin/env -S python3 -B
"""Removing a rod mustn't freeze the page for long, even with every rope, step and sweet in use."""
from lib.chromium import open_site
from lib.load import expect_to_be_quick, scribble


def steps_of(letter):
    bundle = {"bundle": {"ring": [{"cut": [letter, "mirrored"]}] * 12}}
    return [{"roll": 5000}, bundle, {"roll": 5000}, bundle, {"slice": 20}]


with open_site() as (tab, address):
    moves = [{"rod": letter, "step": step} for letter in "bcdefa" for step in steps_of(letter)]
    drawing = {"ropes": [scribble(i) for i in range(25)]}
    tab.save_recipe({"stet_version": 2, "drawings": [drawing] * 6, "moves": moves})
    tab.visit(address)
    tab.call("Performance.enable", timeDomain="threadTicks")
    for name, button, ropes, figures in [("Removing A", "Remove this rod", 125, 30), ("Undo", "Undo", 150, 36)]:
        expect_to_be_quick(tab, name, lambda: tab.click(button), ropes)
        assert tab.run("document.querySelectorAll('.diagram li').length") == figures

#!/usr/bin/env -S python3 -B
"""Nothing may freeze the page for long, even with the fullest pad or the longest recipe."""
from lib.chromium import open_site
from lib.load import expect_to_be_quick, scribble

ENTRIES = "document.querySelectorAll('.candies button')"


def tangle(number):
    """It takes as much room as a rope can, but is quick to lay out."""
    path = [{"x": 100 + i % 2, "y": 100 + number} for i in range(600)]
    return {"flavor": "bubblegum", "thickness": "fine", "path": path}


# Each is a rod, and then a length to roll it to or a ring to bundle. Written out as a tree, the
# deepest face would have 70,000 parts.
NESTED_MOVES = """
    a5000 c5000 e5000 f5000 fffffffdba aaaaace eeeefdb bbbbdf ddddab d5000 ddddbfa ccccbed
    aaaaaaadce fffffdae ddddddaf ddddfca a5000 aaaacdf ccccad eeeeefca f4668 ffffed aaaaaafde
    ffffda d5000 dddddddcfe dddddddfac ccccfde ffffdce e5000
"""


def nested_rods(ropes):
    moves = []
    for word in NESTED_MOVES.split():
        rod, rest = word[0], word[1:]
        ring = [{"cut": [letter, "mirrored"]} for letter in rest]
        moves.append({"rod": rod, "step": {"roll": int(rest)} if rest.isdigit() else {"bundle": {"ring": ring}}})
    return {"stet_version": 2, "drawings": [{"ropes": ropes}] * 6, "moves": moves}


def press_middle():
    tab.mouse("Pressed", (199, 199))
    tab.mouse("Released", (199, 199))


def draw_slowly():
    """The page paints after each of these moves."""
    tab.mouse("Pressed", (40, 199))
    for x in range(45, 360, 5):
        tab.mouse("Moved", (x, 199))
        tab.wait_for_paint()
    tab.mouse("Released", (355, 199))


def open_with(recipe):
    tab.save_recipe(recipe)
    tab.visit(address)
    tab.call("Performance.enable", timeDomain="threadTicks")


def replace_and_wait(entries):
    tab.click("Start blank")
    tab.wait_until(f"{ENTRIES}.length == {entries}")


def open_full_list():
    tab.click("Earlier candies")
    tab.wait_until(f"{ENTRIES}.length == 20")


with open_site() as (tab, address):
    steps = [{"roll": 5000}]
    for flavor in ["cherry", "mint", "grape", "lime", "lemon", "orange", "licorice"] * 2:
        steps += [{"wrap": {"flavor": flavor, "stripe": "vanilla"}}, {"slice": 8}]
    open_with({"steps": steps})
    assert tab.run("document.querySelectorAll('.diagram li').length") == 30
    expect_to_be_quick(tab, "A stroke through 112 sweets", draw_slowly, ropes=1)

    open_with({"drawing": {"ropes": [scribble(i) for i in range(149)]}})
    expect_to_be_quick(tab, "A stroke on a full pad", draw_slowly, ropes=150)
    expect_to_be_quick(tab, "Undo", lambda: tab.click("Undo"), ropes=149)
    expect_to_be_quick(tab, "A new filler", lambda: tab.click("Filler: Lime"), ropes=149)
    tab.click("Lift a rope")
    expect_to_be_quick(tab, "Lifting a rope", press_middle, ropes=148)

    open_with(nested_rods([tangle(0)] * 24))
    assert tab.run("document.querySelectorAll('.diagram li').length") == 36
    expect_to_be_quick(tab, "A stroke through six nested rods", draw_slowly, ropes=145)
    choose_a = "document.querySelector('.rods [role=tab]').click()"
    expect_to_be_quick(tab, "Choosing another of them", lambda: tab.run(choose_a), ropes=145)

    # Together, these are several times what a browser keeps as text.
    tab.click("Earlier candies")
    for number in range(20):
        tab.save_recipe({"drawing": {"ropes": [tangle(number)] * 150}})
        expect_to_be_quick(tab, f"Keeping candy {number + 1}", lambda: replace_and_wait(number + 1), ropes=0)
    tab.visit(address)
    expect_to_be_quick(tab, "Opening a full list after a reload", open_full_list, ropes=0)
    expect_to_be_quick(tab, "Choosing the oldest", lambda: tab.run(f"{ENTRIES}[19].click()"), ropes=150)
    assert tab.saved_ropes() == [tangle(0)] * 150

#!/usr/bin/env -S python3 -B
"""Two tabs that store an earlier candy at the same moment mustn't write over each other's."""
import json

from lib.chromium import button, open_site
from lib.samples import jumbo_dot

with open_site() as (tab, address):
    # A page may open another only once it has been touched.
    tab.mouse("Pressed", (1, 1))
    tab.mouse("Released", (1, 1))
    tab.run("void (window.other = open(location.href))")
    tab.wait_until("other.document.querySelector('#pad') !== null")

    script = ""
    for count, window in enumerate(["window", "other"] * 2, start=1):
        recipe = json.dumps({"drawing": {"ropes": [jumbo_dot()] * count}})
        script += f"localStorage.recipe = {json.dumps(recipe)};"
        script += f"{button('Start blank', window)}.click();"
    tab.run(script)

    lists = []
    for window in ["window", "other"]:
        tab.run(f"{button('Earlier candies', window)}.click()")
        entries = f"[...{window}.document.querySelectorAll('.candies button')]"
        tab.wait_until(f"{entries}.length == 4")
        lists.append(tab.run(f"{entries}.map(it => parseInt(it.textContent))"))
    assert lists[0] == lists[1] and sorted(lists[0]) == [1, 2, 3, 4], lists

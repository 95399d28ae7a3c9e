#!/usr/bin/env -S python3 -B
"""A busy page is given all of a frame's pointer moves as one event. Each has to be in the rope."""
import math
import time

from lib.chromium import open_site

angles = [math.tau * i / 60 for i in range(61)]
circle = [(round(199 + 140 * math.sin(a)), round(199 - 140 * math.cos(a))) for a in angles]

with open_site() as (tab, _):
    tab.mouse("Pressed", circle[0])

    # This stands in for a slow frame, so that the test doesn't depend on the machine's speed.
    tab.run("setTimeout(() => { for (const end = Date.now() + 400; Date.now() < end; ); })")
    for cell in circle[1:]:
        tab.mouse("Moved", cell, waits=False)
        time.sleep(0.008)
    tab.mouse("Released", circle[-1])

    path = [(cell["x"], cell["y"]) for cell in tab.saved_ropes()[-1]["path"]]
    assert path == circle, f"a circle of {len(circle)} points became {len(path)}: {path}"

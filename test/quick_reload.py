#!/usr/bin/env -S python3 -B
"""The browser takes a moment to store an earlier candy. Leaving just then mustn't lose it."""
import time

from lib.chromium import open_site
from lib.samples import jumbo_dot

ENTRIES = "[...document.querySelectorAll('.candies button')].map(it => it.textContent)"


def expect_entries(wanted):
    tab.click("Earlier candies")
    deadline = time.monotonic() + 30
    while (found := tab.run(ENTRIES)) != wanted:
        assert time.monotonic() < deadline, f"the list has {found}, and not {wanted}"
        time.sleep(0.05)


with open_site() as (tab, address):
    tab.save_recipe({"drawing": {"ropes": [jumbo_dot()]}, "steps": [{"roll": 240}]})
    tab.visit(address)

    # This stands in for a slow disk, so that the test doesn't depend on the machine's speed.
    tab.run("""(async () => {
        for (const { name } of await indexedDB.databases()) {
            const opening = indexedDB.open(name)
            await new Promise(done => opening.onsuccess = done)
            const names = [...opening.result.objectStoreNames]
            const store = opening.result.transaction(names, 'readwrite').objectStore(names[0])
            const stay_busy = () => store.count().onsuccess = stay_busy
            stay_busy()
        }
    })()""")

    # A browser asks before leaving only if the page has been touched.
    tab.mouse("Pressed", (1, 1))
    tab.mouse("Released", (1, 1))
    tab.click("Fresh rod")
    tab.click("Start blank")
    tab.visit(address)
    assert tab.saved_ropes() == []
    expect_entries(["1 rope, 0 steps", "1 rope, 1 step"])

    # Closing the tab would have lost them, so the browser had to ask. Now it has no need to.
    assert tab.dialogs == ["beforeunload"], tab.dialogs
    tab.mouse("Pressed", (1, 1))
    tab.mouse("Released", (1, 1))
    tab.visit(address)
    assert tab.dialogs == ["beforeunload"], tab.dialogs
    expect_entries(["1 rope, 0 steps", "1 rope, 1 step"])

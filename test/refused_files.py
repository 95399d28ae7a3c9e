#!/usr/bin/env -S python3 -B
"""A browser may refuse the earlier candies and still save the recipe, which a page test's can't."""
from lib.chromium import open_site
from lib.samples import jumbo_dot

REFUSALS = {
    "to write": "IDBObjectStore.prototype.put = () => { throw new DOMException('', 'QuotaExceededError') }",
    "to open": "IDBFactory.prototype.open = () => { throw new DOMException('', 'SecurityError') }",
}

with open_site() as (tab, address):
    tab.save_recipe({"drawing": {"ropes": [jumbo_dot()]}})
    for refusal, script in REFUSALS.items():
        tab.call("Page.addScriptToEvaluateOnNewDocument", source=script)
        tab.visit(address)
        tab.click("Start blank")
        assert tab.saved_ropes() == []
        tab.wait_until("document.body.innerText.includes('Only Undo can bring it back.')")
        tab.click("Undo")
        assert tab.saved_ropes() == [jumbo_dot()]

        # A list that couldn't be read mustn't pass for an empty one.
        tab.click("Earlier candies")
        wanted = "it's kept here" if refusal == "to write" else "won't let the page read"
        tab.wait_until(f"document.querySelector('.earlier')?.innerText.includes({wanted!r})")

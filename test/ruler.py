#!/usr/bin/env -S python3 -B
"""The ruler's numbers have to be readable on any screen. A page test can't see a canvas's text."""
from lib.chromium import open_site

# This keeps the numbers of the latest painting, measured in the screen's pixels.
RECORD_NUMBERS = """{
    const { fillText } = CanvasRenderingContext2D.prototype
    CanvasRenderingContext2D.prototype.fillText = function (text, x) {
        if (this.canvas.id == 'rod') {
            const scale = this.getTransform().a * this.canvas.clientWidth / this.canvas.width
            const half = this.measureText(text).width / 2, size = parseFloat(this.font) * scale
            if (text == '0 cm') window.numbers = []
            numbers.push({ text, size, left: (x - half) * scale, right: (x + half) * scale })
        }
        return fillText.apply(this, arguments)
    }
}"""

with open_site() as (tab, address):
    tab.call("Page.addScriptToEvaluateOnNewDocument", source=RECORD_NUMBERS)
    thick = [{"roll": 5000}] + [{"wrap": {"flavor": "mint", "stripe": "lime"}}] * 20
    for steps in [[], [{"slice": 13}, {"roll": 1000}], [{"roll": 5000}], thick]:
        tab.save_recipe({"steps": steps})
        tab.visit(address)
        for width in [1400, 320, 390, 600, 800]:
            tab.resize(width)
            tab.wait_for_paint()
            tab.wait_for_paint()
            numbers = tab.run("numbers")
            room = tab.run("document.querySelector('#rod').clientWidth")
            where = f"at {width} pixels, after {len(steps)} steps: {numbers}"
            assert len(numbers) >= 2 and all(it["size"] > 10.9 for it in numbers), where
            assert numbers[0]["left"] > -0.1 and numbers[-1]["right"] < room + 0.1, where
            assert all(a["right"] + 2 < b["left"] for a, b in zip(numbers, numbers[1:])), where

#!/usr/bin/env -S python3 -B
"""Reads the lines of text on the page and in the saved picture, which a page test can't see."""
import re

from lib.chromium import open_site

# The picture's figures, in its own pixels. There are six to a row.
LEFT, TOP, FIGURE_SIZE, COLUMN_WIDTH, ROW_HEIGHT = 100, 1900, 280, 300, 470

RECORD_WRITING = """{
    window.written = []
    const { fillText } = CanvasRenderingContext2D.prototype
    CanvasRenderingContext2D.prototype.fillText = function (text, x, y, most = Infinity) {
        const size = this.measureText(text), half = Math.min(size.width, most) / 2
        const at = (x, y) => this.getTransform().transformPoint({ x, y })
        const from = at(x - half, y - size.actualBoundingBoxAscent)
        const to = at(x + half, y + size.actualBoundingBoxDescent)
        if (this.canvas.id == 'poster') written.push({ text, box: [from.x, from.y, to.x, to.y] })
        return fillText.apply(this, arguments)
    }
}"""

# Each block of text, as the browser has broken it into lines.
READ_LINES = """[...document.querySelectorAll('main :is(p, small, .measures li)')].flatMap(block => {
    const lines = [], range = new Range(), nodes = document.createTreeWalker(block, NodeFilter.SHOW_TEXT)
    for (let node, bottom = -Infinity; node = nodes.nextNode(); ) {
        for (let i = 0; i < node.length; i++) {
            range.setStart(node, i), range.setEnd(node, i + 1)
            const box = range.getClientRects()[0]
            if (!box) continue
            if (box.top + box.height / 2 > bottom) lines.push(''), bottom = box.bottom
            lines[lines.length - 1] += node.data[i]
        }
    }
    return lines
})"""

CAPTIONS_FIT = """[...document.querySelectorAll('.diagram :is(b, small)')].every(
    it => it.scrollWidth <= it.clientWidth && it.scrollHeight <= it.clientHeight + 1
)"""


def open_with(recipe):
    tab.save_recipe(recipe)
    tab.visit(address)


def saved_captions():
    """For each figure of the saved picture, the lines that begin below it."""
    tab.run(RECORD_WRITING)
    tab.click("Save picture")
    tab.wait_until("written.length > 0")
    captions = {}
    for line in tab.run("written"):
        left, top, right, _ = line["box"]
        row, down = divmod(top - TOP, ROW_HEIGHT)
        is_badge = line["text"].isdigit()
        if row >= 0 and not is_badge:
            column = ((left + right) / 2 - LEFT) // COLUMN_WIDTH
            captions.setdefault(int(6 * row + column), []).append(line)
    return captions


def expect_whole_measures(lines, where):
    assert any(re.search(r"\d\s[mc]m\b", line) for line in lines), f"{where} has no measures"
    for line in lines:
        assert not re.match(r"\s*(mm|cm|g)\b", line), f"{where}, a line begins with a unit: {line!r}"


def expect_whole_measures_in(captions):
    expect_whole_measures([line["text"] for lines in captions.values() for line in lines], "In the picture")


def expect_to_fit(captions):
    for figure, lines in captions.items():
        x, y = LEFT + figure % 6 * COLUMN_WIDTH, TOP + figure // 6 * ROW_HEIGHT
        for line in lines:
            left, top, right, bottom = line["box"]
            assert x <= left and right <= x + FIGURE_SIZE, f"{line} runs sideways"
            assert y + FIGURE_SIZE <= top and bottom <= y + ROW_HEIGHT, f"{line} runs up or down"


def words_in(captions):
    """Each figure's heading and the words below it."""
    texts = [[line["text"] for line in captions[figure]] for figure in range(len(captions))]
    return [(lines[0], " ".join(" ".join(lines[1:]).split())) for lines in texts]


def words_on_page():
    figures = tab.run("[...document.querySelectorAll('.diagram li')].map(it => it.innerText)")
    texts = [text.split("\n", 1) for text in figures]
    return [(f"{i + 1}. {title}", " ".join(detail.split())) for i, (title, detail) in enumerate(texts)]


def wordy_steps():
    """Every kind of step, with the longest words and with measures of each length."""
    rope = {"plain": "bubblegum"}
    ring = [{"cut": "upside_down"}] + [rope] * 11
    steps = [{"roll": 125}, {"slice": 1}, {"roll": 4995}, {"slice": 100}, {"pinch": "triangle"}]
    steps += [{"bundle": {"ring": ring, "center": rope}}, {"pack": "bubblegum"}]
    steps += [{"wrap": {"flavor": "bubblegum", "stripe": "blueberry"}}, {"roll": 5000}, {"slice": 10}]
    return steps + [{"pinch": "star"}, {"pinch": "round"}]


def wordy_rods():
    """Six rods, and a bundle whose every piece has the longest name."""
    ring = [{"cut": [letter, "upside_down"]} for letter in "abcdef" * 2]
    steps = [{"roll": 5000}, {"bundle": {"ring": ring, "center": {"plain": "bubblegum"}}}, {"slice": 1}]
    return {"stet_version": 2, "drawings": [{}] * 6, "moves": [{"rod": "d", "step": it} for it in steps]}


with open_site() as (tab, address):
    tab.call("Browser.setDownloadBehavior", behavior="deny")
    tab.resize(1280)
    tab.click("Examples")
    tab.click("Kaleidoscope")
    tab.wait_for_paint()
    expect_whole_measures(tab.run(READ_LINES), "On the page")

    path = [{"x": 120, "y": 120}, {"x": 199, "y": 280}, {"x": 280, "y": 120}]
    stroke = {"flavor": "blueberry", "thickness": "medium", "path": path}
    open_with({"drawing": {"ropes": [stroke]}, "steps": [{"roll": 240}, {"slice": 6}]})
    captions = saved_captions()
    expect_whole_measures_in(captions)
    assert words_in(captions) == [
        ("1. Draw", "1 rope, packed in vanilla"),
        ("2. Roll", "from 84 mm to 59 mm, and 24 cm long"),
        ("3. Slice", "6 sweets, 59 mm across"),
    ], words_in(captions)

    for recipe, figures in [({"steps": wordy_steps()}, 13), (wordy_rods(), 9)]:
        open_with(recipe)
        assert tab.run("document.querySelectorAll('.diagram li').length") == figures
        for tool in ["Slice", "Roll", "Bundle"]:
            tab.click(tool)
            for width in range(320, 1500, 12):
                tab.resize(width)
                expect_whole_measures(tab.run(READ_LINES), f"With {tool} open, at {width} pixels")
                assert tab.run(CAPTIONS_FIT), f"at {width} pixels, a caption spills out of its figure"

        captions = saved_captions()
        expect_whole_measures_in(captions)
        expect_to_fit(captions)
        assert words_in(captions) == words_on_page(), words_in(captions)

    steps = [("a", 240, 6), ("b", 480, 6), ("c", 240, 1)]
    moves = [{"rod": rod, "step": it} for rod, long, cut in steps for it in [{"roll": long}, {"slice": cut}]]
    open_with({"stet_version": 2, "drawings": [{"filler": it} for it in ["cherry", "mint", "grape"]], "moves": moves})
    tab.run("document.querySelectorAll('.rods [role=tab]')[1].click()")
    tab.click("Remove this rod")
    words = words_in(saved_captions())
    titles = [" ".join(title.split()[1:]) for title, _ in words]
    assert titles == ["Draw A", "Draw B", "Roll A", "Slice A", "Roll B", "Slice B"], words
    assert words == words_on_page() and words[1][1] == "0 ropes, packed in grape", words

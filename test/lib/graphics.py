"""For the scripts that restart the browser's graphics, as a reset of the driver would."""
import base64
import pathlib
import tempfile
import time

from lib.samples import jumbo_dot

# With these, Chromium keeps its canvases as it does with a GPU.
AS_WITH_A_GPU = """
    --enable-gpu --use-gl=angle --use-angle=swiftshader --enable-unsafe-swiftshader
    --ignore-gpu-blocklist --enable-gpu-rasterization --disable-gpu-process-crash-limit
""".split()

# This leaves room for a slower machine.
MOST_SECONDS = 60

# A GPU smooths edges a little differently from one painting to the next, restart or none. So a
# picture is compared by the average color in each of 20 by 20 squares, to within this much of 255.
SHADE = 4

SQUARES_OF = """image => {
    const { width, height } = image, sums = Array(20 * 20 * 4).fill(0)
    const pen = new OffscreenCanvas(width, height).getContext('2d', { willReadFrequently: true })
    pen.drawImage(image, 0, 0)
    const { data } = pen.getImageData(0, 0, width, height)
    for (let i = 0; i < width * height; i++) {
        const square = Math.floor(20 * Math.floor(i / width) / height) * 20 + Math.floor(20 * (i % width) / width)
        for (let c = 0; c < 4; c++) sums[4 * square + c] += data[4 * i + 3] * (c < 3 ? data[4 * i + c] / 255 : 1)
    }
    return sums.map(sum => Math.round(sum * 20 * 20 / width / height))
}"""

# Two rods, a bundle of both and two sweets, which are quick to paint.
STEPS = [{"roll": 480}, {"bundle": {"ring": [{"cut": [letter, "upright"]} for letter in "aaab"]}}, {"slice": 2}]
RECIPE = {
    "stet_version": 2,
    "drawings": [{"ropes": [jumbo_dot("lime", x=150, y=150)], "filler": filler} for filler in ["cherry", "mint"]],
    "moves": [{"rod": "a", "step": step} for step in STEPS],
}


def are_alike(one, other):
    return all(abs(a - b) <= SHADE for a, b in zip(one, other, strict=True))


def pictures(tab):
    """Every canvas that shows."""
    shown = tab.run(f"""[...document.querySelectorAll('canvas')].filter(it => it.checkVisibility())
        .map(it => [it.id || it.closest('[class]').className, ({SQUARES_OF})(it)])""")
    return {f"{i}: {name}": squares for i, (name, squares) in enumerate(shown)}


def settled_pictures(tab):
    seen = None
    while seen != (seen := pictures(tab)):
        time.sleep(0.5)
    return seen


def expect_pictures(tab, wanted, when):
    deadline = time.monotonic() + MOST_SECONDS
    while True:
        seen = pictures(tab)
        wrong = [name for name in wanted if name not in seen or not are_alike(seen[name], wanted[name])]
        if not wrong:
            return
        assert time.monotonic() < deadline, f"{when}, these pictures are wrong: {wrong}"
        time.sleep(0.5)


def saved_picture(tab, save=lambda tab: tab.click("Save picture")):
    """It's None if the page says that the picture couldn't be made."""
    with tempfile.TemporaryDirectory() as folder:
        tab.call("Browser.setDownloadBehavior", behavior="allow", downloadPath=folder)
        save(tab)
        saved = pathlib.Path(folder, "candy.png")
        while not saved.exists():
            if "The picture couldn't be made" in tab.run("document.querySelector('.toast')?.textContent ?? ''"):
                tab.run("document.querySelector('.toast button').click()")
                tab.wait_until("document.querySelector('.toast') === null")
                return None
            time.sleep(0.1)
        address = "data:image/png;base64," + base64.b64encode(saved.read_bytes()).decode()
    return tab.run(f"""new Promise(done => Object.assign(new Image(), {{
        src: '{address}',
        onload() {{ done(({SQUARES_OF})(this)) }},
    }}))""")


def restart_graphics(tab, **scripts):
    """Returns once the browser has given the pad back, wiped. Each script is run at the event that it's named for."""
    for event, script in scripts.items():
        tab.run(f"document.querySelector('#pad').addEventListener('{event}', () => {script}, {{ once: true }})")
    tab.run("""void (window.restored = new Promise(done => {
        document.querySelector('#pad').addEventListener('contextrestored', () => done())
    }))""")
    tab.call("Browser.crashGpuProcess")
    tab.run("restored")

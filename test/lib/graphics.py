"""For the scripts that restart the browser's graphics, as a reset of the driver would."""
import hashlib
import pathlib
import tempfile
import time

# With these, Chromium keeps its canvases as it does with a GPU.
AS_WITH_A_GPU = """
    --enable-gpu --use-gl=angle --use-angle=swiftshader --enable-unsafe-swiftshader
    --ignore-gpu-blocklist --enable-gpu-rasterization --disable-gpu-process-crash-limit
""".split()

# This leaves room for a slower machine.
MOST_SECONDS = 60


def digest(contents):
    return hashlib.sha256(contents).hexdigest()[:8]


def pictures(tab):
    """Every canvas that shows."""
    shown = tab.run("""[...document.querySelectorAll('canvas')].filter(it => it.checkVisibility())
        .map(it => [it.id || it.closest('[class]').className, it.toDataURL()])""")
    return {f"{i}: {name}": digest(image.encode()) for i, (name, image) in enumerate(shown)}


def settled_pictures(tab):
    seen = None
    while seen != (seen := pictures(tab)):
        time.sleep(0.5)
    return seen


def expect_pictures(tab, wanted, when):
    deadline = time.monotonic() + MOST_SECONDS
    while (seen := pictures(tab)) != wanted:
        wrong = [name for name in wanted | seen if seen.get(name) != wanted.get(name)]
        assert time.monotonic() < deadline, f"{when}, these pictures are wrong: {wrong}"
        time.sleep(0.5)


def saved_picture(tab, save=lambda tab: tab.click("Save picture")):
    """It's None if the page says that the picture couldn't be made."""
    with tempfile.TemporaryDirectory() as folder:
        tab.call("Browser.setDownloadBehavior", behavior="allow", downloadPath=folder)
        save(tab)
        saved = pathlib.Path(folder, "candy.png")
        while not saved.exists():
            if "The picture couldn't be made" in tab.run("document.querySelector('.toast')?.textContent ?? ''"):
                tab.run("document.querySelector('.toast button').click()")
                tab.wait_until("document.querySelector('.toast') === null")
                return None
            time.sleep(0.1)
        return digest(saved.read_bytes())


def restart_graphics(tab, **scripts):
    """Returns once the browser has given the pad back, wiped. Each script is run at the event that it's named for."""
    for event, script in scripts.items():
        tab.run(f"document.querySelector('#pad').addEventListener('{event}', () => {script}, {{ once: true }})")
    tab.run("""void (window.restored = new Promise(done => {
        document.querySelector('#pad').addEventListener('contextrestored', () => done())
    }))""")
    tab.call("Browser.crashGpuProcess")
    tab.run("restored")

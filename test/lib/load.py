"""For the scripts that time the page on its largest recipes."""

# This is the page's processor time, which doesn't depend on what else is running. It leaves room
# for a slower machine.
MOST_SECONDS = 20


def scribble(number):
    path = [{"x": 40 + abs(i * 8 % 640 - 320), "y": 50 + (i // 2 + number) % 300} for i in range(600)]
    return {"flavor": ["cherry", "mint", "grape"][number % 3], "thickness": "jumbo", "path": path}


def busy_seconds(tab):
    metrics = tab.call("Performance.getMetrics")["metrics"]
    return next(metric["value"] for metric in metrics if metric["name"] == "ThreadTime")


def expect_to_be_quick(tab, name, act, ropes):
    start = busy_seconds(tab)
    act()
    tab.wait_for_paint()
    seconds = busy_seconds(tab) - start
    print(f"{name}: {seconds:.1f} s")
    assert 0 <= seconds < MOST_SECONDS, f"{name} took {seconds:.0f} s"
    assert len(tab.saved_ropes()) == ropes

#!/usr/bin/env python3
"""Gives Chromium text that's slow to lay out, and expects each step to take five seconds at most.

This is a script because a page test's clock is simulated.
"""
import sys
import tempfile

sys.dont_write_bytecode = True
from chromium import Browser, serve_site

COLUMNS = "year month item group weight product size unit price features note".split()
TEXTS = ["item", "group", "product", "features", "note"]
ROOM = 2_000_000

# Chromium's time for a run of each of these grows faster than its length.
SLOW = {
    "accents out of order": "\u0301\u0316",
    "accents kept apart": "\u0301\u200c",
    "skin tones": "\U0001f3fd",
    "Arabic": "\u0628",
    "Thai vowels": "\u0e33",
    "both directions": "a\u05d0",
}


def run_of(unit, size):
    return unit * (size // len(unit.encode()))


def as_file(rows, columns=COLUMNS):
    lines = [columns] + [[row.get(column, "") for column in columns] for row in rows]
    return "".join(",".join(map(str, cells)) + "\n" for cells in lines)


def rows_for(item, is_case=True, **texts):
    """An item's two rows. Only the base has its group, and only December its other `texts`."""
    base = dict(year=2026, month=11, item=item, group=texts.pop("group", "Grains"), weight=1,
                product="Perla", size=1000, unit="grams", price=30)
    return [base, dict(base, month=12, group="", size=900 if is_case else 1000, **texts)]


def beside_beans(**texts):
    return rows_for(**{"item": "Rice", **texts}) + rows_for("Beans", is_case=False)


def work_through(browser, what, rows, columns=COLUMNS):
    """Takes a file with one case through every screen and a refused update, and then starts over."""
    def step(name, act, shown):
        browser.timed(f"{what}, {name}", 5, act, shown)

    def click(label, shown):
        step(label, lambda: browser.click(label), shown)

    step("loading", lambda: browser.load_file(as_file(rows, columns)), "December 2026")
    step("a reload", browser.reload, "December 2026")
    click("Too different", "Averaged from")
    click("Publish December 2026", "Not yet")
    click("Publish", "Prices moved")
    click("See your report", "Every verdict")
    click("Price links", "Download every month")
    click("Try your own", "Similar goods")
    changed = [dict(row, group=row["group"] and "G", product="P", features="", note="") for row in rows]
    step("an update", lambda: browser.load_file(as_file(changed)), "must stay")
    for label in ["Close", "Start over", "Throw it away"]:
        browser.click(label)
    browser.see("Potato chips")


def refuse(browser, what, rows, shown):
    browser.timed(what, 5, lambda: browser.load_file(as_file(rows)), shown)
    browser.click("Close")


def main():
    address = serve_site()
    with tempfile.TemporaryDirectory(ignore_cleanup_errors=True) as profile:
        with Browser(profile, address) as browser:
            browser.see("Load fieldwork")
            for column in ["note", "product"]:
                work_through(browser, f"100,000 accents in the {column}",
                             beside_beans(**{column: "less rice" + "\u0301" * 100_000}))

            for kind, unit in SLOW.items():
                texts = dict.fromkeys(TEXTS, run_of(unit, ROOM // 6))
                work_through(browser, f"{kind} in every text", beside_beans(**texts))

            # This kind is the slowest, even in short pieces.
            slowest = SLOW["both directions"]
            work_through(browser, "a note of 2 MB", beside_beans(note=run_of(slowest, ROOM)))
            name = run_of(slowest, ROOM // 920)
            work_through(browser, "300 long names", [
                row for at in range(300) for row in rows_for(f"{name}{at}", at == 0, group=name)])

            rows = rows_for(run_of(slowest, ROOM))[:1] + [
                dict(rows_for("Beans")[0], year=2027, month=month) for month in range(1, 13)]
            rows[0].update(year=2027, month=1)
            refuse(browser, "a name of 2 MB in ten problems", rows, "more problems than these")

            marks = run_of(SLOW["accents out of order"], ROOM // 2)
            work_through(browser, "an ignored column", beside_beans(**{marks: marks}), COLUMNS + [marks])
            for column in [it for it in COLUMNS if it not in TEXTS[1:]]:
                rows = beside_beans()
                rows[1][column] = marks * 2
                refuse(browser, f"accents that spoil the {column}", rows, "Line 3")


main()

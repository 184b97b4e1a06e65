#!/usr/bin/env python3
"""Gives Chromium text that's slow to lay out, and expects each step to take five seconds at most.

This is a script because a page test's clock is simulated.
"""
import sys
import tempfile

sys.dont_write_bytecode = True
from chromium import Browser, serve_site

COLUMNS = "year month item group weight product size unit price features note".split()


def as_file(rows, columns=COLUMNS):
    lines = [columns] + [[row.get(column, "") for column in columns] for row in rows]
    return "".join(",".join(map(str, cells)) + "\n" for cells in lines)


def rows_for(item, is_case):
    base = dict(year=2026, month=11, item=item, group="Grains", weight=1, product="Perla",
                size=1000, unit="grams", price=30)
    return [base, dict(base, month=12, group="", size=900 if is_case else 1000, note="less rice")]


def work_through(browser, what, text):
    """Loads a file that has cases, rules on one and reloads, and then starts over."""
    def step(name, act, shown):
        browser.timed(f"{what}, {name}", 5, act, shown)

    step("loading", lambda: browser.load_file(text), "December 2026")
    step("a verdict", lambda: browser.click("Too different"), "Averaged from")
    step("a reload", browser.reload, "December 2026")
    browser.click("Start over")
    browser.click("Throw it away")
    browser.see("Potato chips")


def main():
    address = serve_site()
    with tempfile.TemporaryDirectory(ignore_cleanup_errors=True) as profile:
        with Browser(profile, address) as browser:
            browser.see("Load fieldwork")
            for column in ["note", "product"]:
                rows = rows_for("Rice", True) + rows_for("Beans", False)
                rows[1][column] += "\u0301" * 100_000
                work_through(browser, f"100,000 accents in a {column}", as_file(rows))


main()

#!/usr/bin/env python3
"""Times the largest files in Chromium: five seconds to load one, and one to show a verdict.

This is a script because a page test's clock is simulated.
"""
import json
import sys
import tempfile

sys.dont_write_bytecode = True
from chromium import Browser, serve_site

HEADER = "year,month,item,group,weight,product,features,size,unit,price,note\n"


def largest_file(cases, blanks, months):
    """Nearly 2 MB for 300 items in one group. The first `cases` shrink every month, and the last
    `blanks` are out of stock from the base on, until they're replaced in the 24th month."""
    rows = [HEADER]
    for at in range(months + 1):
        for item in range(300):
            size, price = (100_000 - at, 99_000) if item < cases else (100_000, 99_000 + at)
            tag = "" if 0 < at < 24 and item >= 300 - blanks else f"{price}.99"
            if at == 24 and item >= 300 - blanks:
                size -= 1
            rows.append(f"{2025 + at // 12},{at % 12 + 1},Artículo {item},Despensa,{item + 1},"
                        f"Marca {item},Tamaño único,{size},grams,{tag},"
                        f"\"Nota {at}, {'según el señor ' * 10}\"\n")
    return "".join(rows)


def load(browser, what, text, shown):
    browser.timed(what, 5, lambda: browser.load_file(text), shown)


def publish_by_hand(browser, cases, months, verdict):
    """Writes published months into the save, as thousands of clicks would."""
    verdicts = [{f"Artículo {item}": verdict for item in range(cases)}] * months
    browser.wait_for(f"""{{
        const key = Object.keys(localStorage).find(it => it.endsWith("survey"))
        const saved = localStorage[key]
        localStorage[key] = '{{"verdicts":{json.dumps(verdicts)},"published":{months},'
            + saved.slice(saved.indexOf('"sheet":'))
        true
    }}""", "the save")
    browser.call("Page.reload", browser.session)


def main():
    address = serve_site()

    # With half of the items replaced, the estimates take the most work.
    for cases, blanks, verdict in [(150, 0, "different"), (300, 0, "quantity"),
                                   (100, 150, "different")]:
        with tempfile.TemporaryDirectory(ignore_cleanup_errors=True) as profile:
            with Browser(profile, address) as browser:
                browser.see("Load fieldwork")
                load(browser, f"A first file, with {cases} cases and {blanks} blanks a month",
                     largest_file(cases, blanks, 23), f"{cases} verdicts to go")
                publish_by_hand(browser, cases, 23, verdict)
                browser.see("December 2026 is published")
                waiting = cases + blanks
                load(browser, "An update", largest_file(cases, blanks, 24),
                     f"{waiting} verdicts to go")
                browser.timed("A verdict in the last month", 1,
                              lambda: browser.click("Comparable"), f"{waiting - 1} verdicts to go")
                browser.timed("The report", 5, lambda: browser.click("Report"), "Every verdict")
                browser.call("Page.reload", browser.session)
                browser.see(f"{waiting - 1} verdicts to go")


main()

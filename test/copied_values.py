#!/usr/bin/env python3
"""Copies a published note out of its refusal, and expects an update with that text to be taken.

This is a script because a page test doesn't see what styles and the clipboard do to spaces.
"""
import sys
import tempfile

sys.dont_write_bytecode = True
from chromium import Browser, serve_site

NOTES = [
    ("Two  spaces, and a\nline break. " + "Restocked on Tuesday. " * 20)[:300],
    'A "quoted"\ttab, a no-break\u00a0space, a lone\rreturn and “curly” quotes',
    "Más  pequeño\n" * 9_000 + "that's all",
]

COPY = """(async () => {
    getSelection().selectAllChildren(document.querySelector(".refused li"))
    await new Promise(requestAnimationFrame)
    document.execCommand("copy")
    return navigator.clipboard.readText()
})()"""


def file_with(note, last_month):
    quoted = note.replace('"', '""')
    return "year,month,item,group,weight,product,size,unit,price,note\n" + "".join(
        f'2026,{month},Rice,Grains,1,Perla,1000,grams,30,"{quoted if month == 2 else ""}"\n'
        for month in range(1, last_month + 1))


def main():
    address = serve_site()
    for note in NOTES:
        with tempfile.TemporaryDirectory(ignore_cleanup_errors=True) as profile:
            with Browser(profile, address) as browser:
                browser.call("Browser.grantPermissions", permissions=["clipboardReadWrite"])
                browser.call("Emulation.setFocusEmulationEnabled", browser.session, enabled=True)
                browser.see("Load fieldwork")
                browser.load_file(file_with(note, 2))
                for button in ["Publish February 2026", "Publish", "See your report"]:
                    browser.click(button)

                browser.load_file(file_with("Reworded", 3))
                browser.see("Line 3: February 2026 is published")
                refusal = browser.call("Runtime.evaluate", browser.session, expression=COPY,
                                       awaitPromise=True, userGesture=True)["result"]["value"]
                copied = refusal[refusal.index("“") + 1:refusal.rindex("”")]
                if copied != note.replace("\u00a0", " "):
                    sys.exit(f"{note[:60]!r} was copied as {copied[:60]!r}")

                browser.click("Close")
                browser.load_file(file_with(copied, 3))
                browser.see("No cases in March 2026")


main()

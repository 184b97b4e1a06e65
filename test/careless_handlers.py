#!/usr/bin/env python3
"""Adds handlers that throw the survey away without asking, and expects each to be refused.

This is a script because it tests what the compiler says about a copy of the page.
"""
import os
import pathlib
import re
import shutil
import subprocess
import sys
import tempfile

DESK = pathlib.Path("site/src/desk.stet").read_text()
APP = pathlib.Path("site/src/app.stet").read_text()


def check(copy, handler):
    """What `stet check` says of the page with a button that runs `handler` in desk.stet."""
    (copy / "site/src/desk.stet").write_text(f"{DESK}\npub fn planted() {{ {handler} }}\n")
    (copy / "site/src/app.stet").write_text(APP.replace(
        "<SaveWarning/>", '<SaveWarning/>\n    <button on.click={desk.planted()}>"Go"</button>'))
    run = subprocess.run(["stet", "check"], cwd=copy, capture_output=True, text=True)
    return run.returncode == 0, run.stdout + run.stderr


def main():
    if not shutil.which("stet"):
        with open(os.environ["SKIP_FILE"], "w") as reason:
            reason.write("stet isn't on the PATH")
        return

    # Each handler, and the error that it has to get. No var of the desk's can hold a survey.
    careless = {
        "write(Work.fresh())": "other-route",
        "@writer.set(first_visit())": "other-route",
        "@writer.found = Work.fresh()": "immutable",
        **{f"@{name} = Work.fresh()": "type-mismatch"
           for name in re.findall(r"^(?:pub )?var (\w+)", DESK, re.MULTILINE)},
    }

    with tempfile.TemporaryDirectory() as folder:
        copy = pathlib.Path(folder)
        shutil.copy("package.stet", copy)
        shutil.copytree("site", copy / "site",
                        ignore=shutil.ignore_patterns("*.tests", "dist", "node_modules", ".*"))

        passed, said = check(copy, "show_screen(:report)")
        if not passed:
            sys.exit(f"a harmless handler was refused:\n{said}")

        for handler, error in careless.items():
            passed, said = check(copy, handler)
            if passed or f"error: {error}:" not in said:
                sys.exit(f"`{handler}` wasn't refused with {error}:\n{said}")


main()

#!/usr/bin/env python3
"""Adds handlers that throw the survey away without asking, and expects each to be refused.

This is a script because it tests what the compiler says about a copy of the page.
"""
import os
import pathlib
import re
import shutil
import subprocess
import sys
import tempfile

SOURCES = {name: pathlib.Path(f"site/src/{name}.stet").read_text()
           for name in ["app", "desk", "saving"]}


def check(copy, module, handler):
    """What `stet check` says of the page with a button that runs `handler` in a module."""
    button = f'<button on.click={{{module}.planted()}}>"Go"</button>'
    planted = {
        **SOURCES,
        "app": SOURCES["app"].replace("<SaveWarning/>", f"<SaveWarning/>\n    {button}"),
        module: f"{SOURCES[module]}\npub fn planted() {{ {handler} }}\n",
    }
    for name, source in planted.items():
        (copy / f"site/src/{name}.stet").write_text(source)
    run = subprocess.run(["stet", "check"], cwd=copy, capture_output=True, text=True)
    return run.returncode == 0, run.stdout + run.stderr


def main():
    if not shutil.which("stet"):
        with open(os.environ["SKIP_FILE"], "w") as reason:
            reason.write("stet isn't on the PATH")
        return

    # Each handler, where it is, and the error that it has to get. No var can hold a survey.
    careless = [
        ("saving", "write(Work.fresh())", "other-route"),
        ("saving", "@writer.set(first_visit())", "other-route"),
        ("saving", "@writer.found = Work.fresh()", "immutable"),
        *[(module, f"@{name} = work.Work.fresh()", "type-mismatch")
          for module in ["desk", "saving"]
          for name in re.findall(r"^(?:pub )?var (\w+)", SOURCES[module], re.MULTILINE)],
    ]

    with tempfile.TemporaryDirectory() as folder:
        copy = pathlib.Path(folder)
        shutil.copy("package.stet", copy)
        shutil.copytree("site", copy / "site",
                        ignore=shutil.ignore_patterns("*.tests", "dist", "node_modules", ".*"))

        for module, handler in [("desk", "show_screen(:report)"), ("saving", "catch_up()")]:
            passed, said = check(copy, module, handler)
            if not passed:
                sys.exit(f"a harmless handler was refused:\n{said}")

        for module, handler, error in careless:
            passed, said = check(copy, module, handler)
            if passed or f"error: {error}:" not in said:
                sys.exit(f"`{handler}` wasn't refused with {error}:\n{said}")


main()

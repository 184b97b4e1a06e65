#!/usr/bin/env python3
"""Publishes January in Chromium, kills the browser, and expects the month to be there afterward.

This is a script because a page test can't kill its browser.
"""
import sys
import tempfile
import time

sys.dont_write_bytecode = True
from chromium import Browser, serve_site


def main():
    address = serve_site()
    with tempfile.TemporaryDirectory(ignore_cleanup_errors=True) as profile:
        with Browser(profile, address) as browser:
            for label in ["Quantity change", "Next case", "Comparable", "Next case",
                          "Too different", "Publish January", "Publish"]:
                browser.click(label)
            browser.see("Prices moved +1.12%, to 101.12")
            time.sleep(3)  # Chromium holds an ordinary save for five seconds or more.

        with Browser(profile, address) as browser:
            browser.see("Oaxaca cheese")
            browser.click("January")
            browser.see("January is published, and can't be changed.")
            browser.see("101.12")


main()

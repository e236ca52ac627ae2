#!/usr/bin/env python3
"""With forced colors, in both themes, words can be read and pressed buttons stand out."""
import os
import pathlib
import sys

sys.dont_write_bytecode = True
sys.path.insert(0, str(pathlib.Path(__file__).parent / "support"))
import chromium

FIND_FAULTS = (pathlib.Path(__file__).parent / "support/contrast.js").read_text()
faults = []


def check(tab, screen, selector):
    tab.settle()
    found = tab.run(f"({FIND_FAULTS})('{tab.screenshot()}', '{selector}')")
    faults.extend(f"{screen}: {fault}" for fault in found)


def cross(tab, theme):
    tab.open()
    tab.type("input", "4")
    tab.click("Set out", "Says who, Wren?", "Doubt Jorun", "Believe Yusra")
    check(tab, f"{theme} camp", ".judgment, .lineage")
    while not tab.has(".journal"):
        tab.click_on("button.primary")
    check(tab, f"{theme} journal", ".lineage")


if not chromium.find():
    pathlib.Path(os.environ["SKIP_FILE"]).write_text("it needs Chromium")
    sys.exit()

with chromium.Tab(os.environ["SITE"]) as tab:
    tab.resize(1280, 2400)
    for theme in ["light", "dark"]:
        tab.set_media({"forced-colors": "active", "prefers-color-scheme": theme, "prefers-reduced-motion": "reduce"})
        cross(tab, theme)

sys.exit("\n".join(faults) or None)

#!/usr/bin/env python3
"""With forced colors, in both themes, every screen's words can be read, and pressed buttons stand out."""
import os
import pathlib
import sys

sys.dont_write_bytecode = True
sys.path.insert(0, str(pathlib.Path(__file__).parent / "support"))
import chromium

FIND_FAULTS = (pathlib.Path(__file__).parent / "support/contrast.js").read_text()
faults = []


def check(tab, screen):
    """Checks an open dialog or else the page, at rest, and on a wide screen with every control pointed at."""
    tab.fit_height()
    part = "dialog[open]" if tab.has("dialog[open]") else "body"
    controls = tab.nodes("button, tr")
    for states in [["hover"], []] if tab.run("innerWidth > 640") else [[]]:
        tab.force_states(controls, states)
        found = tab.run(f"({FIND_FAULTS})('{tab.screenshot()}', '{part}')")
        faults.extend(" ".join([screen, *states]) + f": {fault}" for fault in found)


def cross(tab, setting):
    tab.open()
    tab.type("input", "0")
    check(tab, f"{setting} welcome")
    tab.type("input", "4")
    tab.click("Set out", "Says who, Wren?", "Doubt Jorun", "Believe Yusra")
    check(tab, f"{setting} first camp")
    for opener, closer in [("How to play", "Understood"), ("Give up", "Keep going")]:
        tab.click(opener)
        check(tab, f"{setting} {opener}")
        tab.click(closer)

    # This catches Anselm lying, and breaks two timbers.
    tab.click("Says who, Hanno?", "Says who, Yusra?", "Sail for Widow’s Cairn")
    check(tab, f"{setting} passage")
    tab.click("Make camp", "Travelers", "Be wary of Anselm")
    check(tab, f"{setting} book")
    tab.click("Close")

    # Once the evening is spent, what's left to press is disabled.
    while tab.has(".question:not(.asked):enabled"):
        tab.click_on(".question:not(.asked):enabled")
    check(tab, f"{setting} spent camp")
    while not tab.has(".journal"):
        tab.click_on("button.primary")
    check(tab, f"{setting} journal")


if not chromium.find():
    pathlib.Path(os.environ["SKIP_FILE"]).write_text("it needs Chromium")
    sys.exit()

with chromium.Tab(os.environ["SITE"]) as tab:
    for theme in ["light", "dark"]:
        tab.set_media({"forced-colors": "active", "prefers-color-scheme": theme, "prefers-reduced-motion": "reduce"})
        for width in [1280, 375]:
            tab.resize(width, 600)
            cross(tab, f"{theme} {width}")

sys.exit("\n".join(faults) or None)

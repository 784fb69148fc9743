#!/usr/bin/env python3
# Only the mouse's left button marks. A page test can't press the middle one, so this drives Chromium.
import signal, sys

sys.dont_write_bytecode = True
from chromium import open_tab

READ_MARKS = """() => [document.querySelectorAll(".verdict").length, localStorage.getItem("zellige")]"""

signal.alarm(120)
with open_tab() as (tab, site):
    tab.send("Emulation.setDeviceMetricsOverride", width=1280, height=1000, deviceScaleFactor=1, mobile=False)
    tab.send("Page.navigate", url=site)
    tab.press("Quarter turn")
    board = tab.wait_for("#board")
    for button in ["right", "middle"]:
        tab.click(board, button=button)
        assert tab.run(READ_MARKS) == [0, None], f"the {button} button made a mark"

    tab.click(board)
    tab.wait_for(".verdict h3", "Quarter turn +10")
    cards, saved = tab.run(READ_MARKS)
    assert cards == 1 and '"quarter"' in saved, saved

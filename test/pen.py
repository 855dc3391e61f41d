#!/usr/bin/env -S python3 -B
"""A pen works as a mouse does, but marks with any button. A page test has no pen."""
from chromium import expect, open_tab

with open_tab() as tab:
    tab.device = "pen"
    tab.start_afresh()
    tab.click("B2")
    tab.drag("left", "A4", "C4")
    tab.click("C3", "right")
    expect(tab.marks(), "B2:P C3:x A4:P B4:P C4:P", "a tap, a drag and the side button")
    tab.click("2")
    notice = tab.run("document.querySelector('.notice p').textContent")
    expect((notice, tab.balls()), ("Row 2 knocked over 5 pins.", 25), "one tap on an arrow")

    # Chromium can't be sent an eraser, so this stands for any other button.
    tab.drag("middle", "A5", "B5")
    expect(tab.marks(), "B2:P C3:x A4:P B4:P C4:P A5:x B5:x", "another button")

#!/usr/bin/env -S python3 -B
"""Only a mouse's left and right buttons mark. A page test has no others to press."""
from chromium import expect, open_tab


def other_buttons_leave_the_marks(tab):
    tab.start_afresh()
    tab.click("B2")
    for button in ["middle", "forward", "back"]:
        for square in ["B2", "C3"]:
            tab.click(square, button)
            expect(tab.marks(), "B2:P", f"{button} on {square}")
    tab.drag("middle", "A4", "E4")
    expect(tab.marks(), "B2:P", "a middle drag")
    tab.click("B2", "right")
    expect(tab.marks(), "B2:x", "a right click")


with open_tab() as tab:
    other_buttons_leave_the_marks(tab)

#!/usr/bin/env -S python3 -B
"""Only a mouse's left and right buttons mark. A page test has no others to press."""
from chromium import BITS, expect, open_tab


def other_buttons_leave_the_marks(tab):
    tab.start_afresh()
    tab.click("B2")
    for button in ["middle", "forward", "back"]:
        for square in ["B2", "C3"]:
            tab.click(square, button)
            expect(tab.marks(), "B2:P", f"{button} on {square}")
    tab.drag("middle", "A4", "E4")
    expect(tab.marks(), "B2:P", "a middle drag")
    tab.click("B2", "right")
    expect(tab.marks(), "B2:x", "a right click")


# What each button makes of a blank, a pin and an empty square.
RESULTS = {"left": "Px.", "right": "xx.", "middle": ".Px", "back": ".Px", "forward": ".Px"}


def each_button_does_just_its_own_job(tab):
    for button, results in RESULTS.items():
        for clicks, result in enumerate(results):
            tab.start_afresh()
            for _ in range(clicks):
                tab.drag("left", "A2", "B2")
                tab.click("C4")
            tab.drag(button, "A2", "B2")
            tab.click("C4", button)
            tab.click("3", button)
            marks = "" if result == "." else f"A2:{result} B2:{result} C4:{result}"
            expect((tab.marks(), tab.balls()), (marks, 25 if button == "left" else 26), button)


def a_drag_marks_only_while_left_or_right_is_held(tab):
    for first in ["left", "right"]:
        for second in [button for button in BITS if button != first]:
            tab.start_afresh()
            tab.mouse("mousePressed", "A2", first, BITS[first])
            tab.mouse("mousePressed", "A2", second, BITS[first] | BITS[second])
            tab.mouse("mouseMoved", "B2", first, BITS[first] | BITS[second])
            tab.mouse("mouseReleased", "B2", first, BITS[second])
            tab.mouse("mouseMoved", "C2", second, BITS[second])
            tab.mouse("mouseReleased", "C2", second)
            squares = ["A2", "B2", "C2"] if second in ["left", "right"] else ["A2", "B2"]
            marks = " ".join(f"{square}:{RESULTS[first][0]}" for square in squares)
            expect(tab.marks(), marks, f"{first} and then {second}")


with open_tab() as tab:
    each_button_does_just_its_own_job(tab)
    a_drag_marks_only_while_left_or_right_is_held(tab)
    other_buttons_leave_the_marks(tab)

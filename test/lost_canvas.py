#!/usr/bin/env -S python3 -B
"""The stage comes back after the browser restarts its graphics, which a page test can't cause."""
from chromium import expect, open_tab


def restart_graphics(tab):
    tab.run("""
      window.isRestored = false
      document.querySelector('#stage').addEventListener('contextrestored', () => isRestored = true)
    """)
    tab.call("Browser.crashGpuProcess")
    tab.wait_until("isRestored")
    tab.settle()


def resize_and_back(tab):
    for width in [500, 1280]:
        tab.resize(width, 800)


def picture(tab):
    return tab.run("document.querySelector('#stage').toDataURL()")


def play(tab):
    tab.start_afresh()
    tab.click("2")
    tab.click("B2")

    # That's off the stage.
    tab.mouse("mouseMoved", "H1")


with open_tab() as tab:
    play(tab)
    restart_graphics(tab)
    expect((tab.marks(), tab.balls()), ("B2:P", 25), "row 2 and a pin")

# Whatever the stage shows, and whatever wipes it, it comes back to the pixel. Each scene has its own
# browser, since Chromium stops restarting a GPU process that keeps ending.
ending = ["Give up", "Raise the curtain"]
for buttons in [[], ["Hint"], ending, [*ending, "Watch the house", "Next"]]:
    with open_tab() as tab:
        play(tab)
        for label in buttons:
            tab.press(label)
        before = picture(tab)
        for wipe in [resize_and_back, restart_graphics, restart_graphics]:
            wipe(tab)
            expect(picture(tab) == before, True, f"{wipe.__name__} after {buttons}")

#!/usr/bin/env -S python3 -B
"""The stage comes back after the browser restarts its graphics, which a page test can't cause."""
from chromium import expect, open_tab


def restart_graphics(tab):
    tab.run("""
      window.isRestored = false
      document.querySelector('#stage').addEventListener('contextrestored', () => isRestored = true)
    """)
    tab.call("Browser.crashGpuProcess")
    tab.wait_until("isRestored")
    tab.settle()


def a_game_comes_back(tab):
    tab.start_afresh()
    tab.click("2")
    tab.click("B2")
    tab.mouse("mouseMoved", "H1")
    restart_graphics(tab)
    expect((tab.marks(), tab.balls()), ("B2:P", 25))


with open_tab() as tab:
    a_game_comes_back(tab)

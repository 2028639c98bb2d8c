#!/usr/bin/env -S python3 -B
"""One drag wins a chapter in each of several windows. A page test's tabs take turns, and these don't."""
from chromium import SHORT_SNAKE, Window, expect_soon, open_browser

UNSENT = {"Sinai": "1850 BC", "Byblos": "1000 BC", "Tyre": "900 BC", "Euboea": "750 BC", "Rome": "AD 100"}
SENT = {"Byblos": "Best 4 of 6", "Euboea": "Best 5 of 7", "Rome": "Best 6 of 8"}
WON = {"Byblos": "Best 6 of 6", "Euboea": "Best 7 of 7", "Rome": "Best 8 of 8"}


def expect_bests(windows, bests):
    labels = [bests[place] if place in windows else date for place, date in UNSENT.items()]
    for window in windows.values():
        expect_soon(lambda: window.texts(".stop small")[:5], labels)
        assert len(window.texts(".seal.won")) == (len(windows) if bests is WON else 0)


def play(browser, places):
    """The drag is made in the first chapter's window."""
    player = Window(browser)
    player.start_afresh(SHORT_SNAKE)
    windows = {places[0]: player} | {place: Window(browser) for place in places[1:]}
    for place, window in windows.items():
        window.send(place)
    expect_bests(windows, SENT)

    player.click(".tile-title", "Snake")
    player.click("button", "Reshape")
    player.drag((300, 600), (300, 800))
    expect_bests(windows, WON)

    player.click("button", "Undo")
    expect_soon(lambda: len(player.texts(".score.perfect")), 0)
    expect_bests(windows, WON)

    for window in windows.values():
        window.visit()
    expect_bests(windows, WON)
    for window in windows.values():
        window.close()


with open_browser() as browser:
    play(browser, ["Rome", "Byblos"])
    play(browser, ["Byblos", "Rome"])
    play(browser, ["Rome", "Byblos", "Euboea"])

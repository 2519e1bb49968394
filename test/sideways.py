#!/usr/bin/env -S python3 -B
"""The page never scrolls sideways. Page tests can't show that, since they skip animations, and a
phone keeps the page as wide as it has been at any moment."""
import time

from support.chromium import Tab, browser

WIDTH = "Math.max(innerWidth, document.documentElement.scrollWidth)"


def expect_fixed_in_place(tab):
    width = tab.run(WIDTH)
    assert width == tab.width, f"the page is {width} px wide, on a screen of {tab.width}"
    tab.swipe_left(".chart")
    assert tab.run("visualViewport.pageLeft") == 0, "a swipe moved the page sideways"


def after_a_toss(chromium):
    tabs = []
    for width in [390, 360, 320]:
        for code, unit, label in [
            ("glove_300_0_0_0_0", "miles", ["164.7 million mi, day 1825", "Too far"]),
            ("marmalade_3000_30_50_110_390_190", "km", ["5.8 million km, day 422", "Express"]),
        ]:
            tab = Tab(chromium, code, width)
            tab.click(unit)
            tab.toss_and_skip()
            assert tab.texts("dd:first-of-type .entry, .postmark") == label
            expect_fixed_in_place(tab)
            tabs.append(tab)
    time.sleep(5)
    for tab in tabs:
        expect_fixed_in_place(tab)
        tab.close()


with browser() as chromium:
    after_a_toss(chromium)

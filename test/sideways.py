#!/usr/bin/env -S python3 -B
"""The page never scrolls sideways. Page tests can't show that, since they skip animations, and a
phone keeps the page as wide as it has been at any moment."""
import time

from support.chromium import Tab, browser

WIDTH = "Math.max(innerWidth, document.documentElement.scrollWidth)"


def expect_fixed_in_place(tab):
    width = tab.run(WIDTH)
    assert width == tab.width, f"the page is {width} px wide, on a screen of {tab.width}"
    tab.swipe_left(".chart")
    assert tab.run("visualViewport.pageLeft") == 0, "a swipe moved the page sideways"


def after_a_toss(chromium):
    tabs = []
    for width in [390, 360, 320]:
        for code, unit, label in [
            ("glove_300_0_0_0_0", "miles", ["164.7 million mi, day 1825", "Too far"]),
            ("marmalade_3000_30_50_110_390_190", "km", ["5.8 million km, day 422", "Express"]),
        ]:
            tab = Tab(chromium, code, width)
            tab.click(unit)
            tab.toss_and_skip()
            assert tab.texts("dd:first-of-type .entry, .postmark") == label
            expect_fixed_in_place(tab)
            tabs.append(tab)
    time.sleep(5)
    for tab in tabs:
        expect_fixed_in_place(tab)
        tab.close()


def at_every_frame(chromium):
    """Goes through all that can appear on the page, with each postmark, on screens of each layout."""
    for width, plan, postmark in [
        (320, "800_60_35_65_650", "Delivered"),
        (344, "0_0_-35_0_1460", "Scorched"),
        (600, "2000_-90_35_100_800", "Too fast"),
        (740, "2000_30_35_20_1460", "Lost"),
        (768, "3000_30_50_110_390_190", "Express"),
        (1120, "500_30_35_20_520", "Too far"),
    ]:
        tab = Tab(chromium, f"marmalade_{plan}", width)
        tab.run(f"""var widest = 0;
            (function measure() {{ widest = Math.max(widest, {WIDTH}); requestAnimationFrame(measure) }})()""")
        for button in [
            "How to play", "Back to the station", "Copy a link", "Toss the suitcase", "Pause",
            "miles", "Skip to the end", "Play", "Skip to the end",
        ]:
            tab.click(button)
            tab.run("Promise.allSettled(document.getAnimations().map(it => it.finished))")
            widest = tab.run("widest")
            assert widest == width, f"after {button}, the page was {widest} px wide, and not {width}"
        assert tab.texts(".postmark") == [postmark]
        tab.close()


with browser() as chromium:
    after_a_toss(chromium)
    at_every_frame(chromium)

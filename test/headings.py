#!/usr/bin/env -S python3 -B
"""Every figure in the logbook has a heading that can be seen. Page tests can't show that, since
the headings on a card are drawn by a style sheet."""
from support.chromium import Tab, browser

# For each figure, the heading that shows beside it on a card, or above it in a table. Both have to
# be whole, and inside the logbook without scrolling it.
READ_HEADINGS = """(() => {
  const frame = document.querySelector(".data-table").getBoundingClientRect()
  const words = element => {
    const range = document.createRange()
    range.selectNodeContents(element.querySelector("span") ?? element)
    return range.getBoundingClientRect()
  }
  const is_within = (box, outer) => outer.left - 1 <= box.left && box.right <= outer.right + 1
  const shows = element => element.offsetHeight > 8 && is_within(words(element), frame)
    && is_within(words(element), element.getBoundingClientRect())
    && [...element.querySelectorAll("span")].every(it => it.scrollWidth <= it.clientWidth)
  const heading = cell => {
    const style = getComputedStyle(cell, "::before"), above = document.querySelectorAll("th")[cell.cellIndex]
    if (!shows(cell)) return "a figure that's cut off"
    if (style.content != "none") {
      const left = cell.getBoundingClientRect().left + parseFloat(getComputedStyle(cell).paddingLeft)
        + parseFloat(style.marginLeft)
      return left >= frame.left - 1 && words(cell).left > left + 20 ? style.content.split('"')[1].trim() : null
    }
    return shows(above) && is_within(words(above), cell.getBoundingClientRect()) ? above.textContent : null
  }
  return [...document.querySelectorAll("tbody td:not(:last-child)")].map(it => [heading(it), it.textContent])
})()"""

VENUS = [
    ["Toss", "No. 1"], ["Postmark", "Too far"], ["Throw", "1500 m/s at 150°"], ["Left on", "day 0"],
    ["Sail tilt", "-35°"], ["Open after", "40 to 200 days"], ["Closest", "11.4 million km"],
    ["Speed", "1.94 km/s"], ["Day", "318"],
]


def on_a_tablet(chromium, has_touch):
    tab = Tab(chromium, "ice_1500_150_-35_40_200", 768, 1024, has_touch)
    tab.toss_and_skip()
    for width in [768, 390, 741, 820]:
        tab.resize(width, 1024)
        tab.next_frames()
        seen = tab.run(READ_HEADINGS)
        assert seen == VENUS, f"at {width} px, the logbook reads {seen}"
    tab.close()


def at_any_width(chromium, has_touch, code, unit):
    tab = Tab(chromium, code, 320, has_touch=has_touch)
    tab.click(unit)
    tab.toss_and_skip()
    for width in [*range(320, 1400, 20), 741, 768, 769, 1101, 1920]:
        tab.resize(width, 800)
        tab.next_frames()
        seen = [heading for heading, _ in tab.run(READ_HEADINGS)]
        assert seen == [heading for heading, _ in VENUS], f"at {width} px, the headings are {seen}"
    tab.close()


with browser() as chromium:
    for has_touch in [True, False]:
        on_a_tablet(chromium, has_touch)
        # Between them, these have the longest figure of each kind.
        at_any_width(chromium, has_touch, "cake_3000_-175_-80_1000_4380_800", "km")
        at_any_width(chromium, has_touch, "glove_3000_-175_-80_1000_1825_800", "miles")

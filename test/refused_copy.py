#!/usr/bin/env -S python3 -B
"""If the browser won't copy a link, the page shows it until it's dismissed. Page tests can't show
that, since their browser always copies."""
import time

from support.chromium import Tab, browser

CODE = "marmalade_3000_30_50_110_390_190"

with browser() as chromium:
    tab = Tab(chromium, CODE, 1280, has_touch=False)
    chromium.call("Browser.setPermission",
                  {"permission": {"name": "clipboard-write"}, "setting": "denied", **tab.context})
    tab.click("Copy a link")
    message = f"This browser wouldn't copy the link: {chromium.address}?toss={CODE}"
    for seconds in [2, 10]:
        time.sleep(seconds)
        seen = tab.texts(".toast")
        assert any(text.rstrip("× ") == message for text in seen), f"the messages are {seen}"

import test_tabs { css, open_tab, wait }

import ./helpers { set_plan, text_of, to_mars }

with test_tabs

test "holding T makes one toss, and leaves its label to be read" {
  tab = open_tab("/")
  tab.set_frame_rate(8)
  set_plan(tab, to_mars)
  tab.click("3 yr")
  tab.key_down("t")
  for _ in 0..3 {
    wait(1s)
    tab.key_repeat("t")
  }

  expect text_of(tab, "tbody td:first-child") == "No. 1"
  expect tab.texts(css(".postmark")) == ["Delivered"]
}

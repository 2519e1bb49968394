import test_tabs { css, open_tab }

import ./helpers { enter, is_at, place_of, settings }

with test_tabs

test "sliders and number fields follow each other" {
  tab = open_tab("/")
  tab.type("Strength slider", "1200")
  tab.type("Direction slider", "-45")
  tab.type("Tilt slider", "-20")
  tab.type("Opening slider", "60")
  tab.type("Folding slider", "700")
  expect settings(tab) == "1200 -45 -20 60 700" and tab.is_visible("640 days")

  enter(tab, "Tilt", "12")
  enter(tab, "Folds after", "900")
  expect tab.value("Tilt slider") == "12" and tab.value("Folding slider") == "900"
}

test "a number that's too large stops at the limit, and a blank changes nothing" {
  tab = open_tab("/")
  enter(tab, "Tilt", "200")
  enter(tab, "Tilt", "300")
  enter(tab, "Strength", "")
  enter(tab, "Folds after", "99999")
  expect settings(tab) == "500 30 80 20 1460" and tab.is_disabled("Both later")
}

test "the sail can't be set to fold before it opens" {
  tab = open_tab("/")
  enter(tab, "Opens after", "800")
  expect settings(tab) == "500 30 35 800 800" and tab.count(css(".pin")) == 0
}

test "Both later and Both earlier move the two ends of the timer together" {
  tab = open_tab("/")
  tab.click("Both later")
  expect settings(tab) == "500 30 35 30 530"
  for _ in 0..3 { tab.click("Both earlier") }
  expect settings(tab) == "500 30 35 0 500" and tab.is_disabled("Both earlier")
}

// A separate integration has the suitcase 1.3613 AU out on day 300, at 234.32 degrees.
test "the pencil line shows where the sail would fold, and warns of a mishap" {
  tab = open_tab("/")
  enter(tab, "Folds after", "300")
  expect is_at(place_of(tab, ".pin.folds"), -150.6, 209.8)
  expect tab.texts(css(".pin")) == ["opens", "folds"]

  enter(tab, "Strength", "2000")
  enter(tab, "Folds after", "1460")
  expect tab.texts(css(".pin")) == ["opens", "lost"]
  enter(tab, "Tilt", "-35")
  expect tab.texts(css(".pin")) == ["opens", "scorched"]
}

test "moving one of the timer's thumbs leaves the other alone, even between the slider's steps" {
  tab = open_tab("/")
  enter(tab, "Opens after", "23")
  tab.type("Folding slider", "700")
  expect settings(tab) == "500 30 35 23 700"
}

test "a number that's typed but not entered still goes with the toss" {
  tab = open_tab("/")
  tab.type("Tilt", "-12")
  tab.click("Toss the suitcase")
  expect tab.attribute(css(".craft"), "transform") == "rotate(12)"
}

test "the leaving day starts at 0, stops at its limits, and moves no other setting" {
  tab = open_tab("/")
  expect tab.value("Leaves day") == "0" and tab.value("Leaves day slider") == "0"
  tab.type("Leaves day slider", "41")
  expect settings(tab) == "500 30 35 20 520 41"
  enter(tab, "Folds after", "1460")
  enter(tab, "Leaves day", "801")
  expect settings(tab) == "500 30 35 20 1460 800" and tab.value("Leaves day slider") == "800"
  enter(tab, "Leaves day", "-1")
  expect settings(tab) == "500 30 35 20 1460"
}

test "a direction goes round, and Both later stops short at the parcel's last day" {
  tab = open_tab("/")
  enter(tab, "Direction", "270")
  enter(tab, "Folds after", "1455")
  expect settings(tab) == "500 -90 35 20 1455"
  tab.click("Both later")
  expect settings(tab) == "500 -90 35 25 1460" and tab.is_disabled("Both later")
}

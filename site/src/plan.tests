const usual = Plan { speed: 500, heading: 0, tilt: 35, opens: 100, folds: 400 }

test "a setting stops at its limit, and a heading goes round" {
  expect usual.changed(:speed, 9999, 1000) == Plan { ..usual, speed: 3000 }
  expect usual.changed(:tilt, -90, 1000) == Plan { ..usual, tilt: -80 }
  expect usual.changed(:folds, 1001, 1000) == Plan { ..usual, folds: 1000 }
  expect usual.changed(:heading, 270, 1000) == Plan { ..usual, heading: -90 }
  expect usual.changed(:heading, 180, 1000) == Plan { ..usual, heading: 180 }
}

test "either end of the timer pushes the other ahead of it" {
  expect usual.changed(:opens, 600, 1000) == Plan { ..usual, opens: 600, folds: 600 }
  expect usual.changed(:folds, 50, 1000) == Plan { ..usual, opens: 50, folds: 50 }
}

test "any number makes a plan, which then reads back" (plan: Plan, setting: Setting, value: Int) {
  changed = plan.changed(setting, value, max_day)
  expect plan.changed(setting, changed.get(setting), max_day) == changed
}

test "a shift moves both ends of the timer, as far as it goes" {
  expect usual.timer_shifted(10, 1000) == Plan { ..usual, opens: 110, folds: 410 }
  expect usual.timer_shifted(-150, 1000) == Plan { ..usual, opens: 0, folds: 300 }
  expect usual.timer_shifted(700, 1000) == Plan { ..usual, opens: 700, folds: 1000 }
}

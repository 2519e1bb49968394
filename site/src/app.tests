import test_tabs { open_tab }

with test_tabs

test "clicking about at random breaks nothing" {
  set_time_limit(120s)
  open_tab("/").run_random_steps(150)
}

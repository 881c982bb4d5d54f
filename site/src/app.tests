// The page as a whole. Each subject has a file of tests beside this one.
import test_tabs { open_tab }

with test_tabs

test "clicking and typing at random breaks nothing" {
  set_time_limit(120s)
  open_tab("/").run_random_steps(150)
}

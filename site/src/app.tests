import test_tabs
import ./testing/player { open_game }

with test_tabs

test "clicking about at random breaks nothing" {
  set_time_limit(120s)
  open_game().run_random_steps(40)
}

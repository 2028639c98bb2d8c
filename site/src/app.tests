import test_tabs
import ./helpers/alphabets { simple_signs }
import ./helpers/saves { open_with }

with test_tabs

test "no run of clicks breaks the page" {
  set_time_limit(2m)
  open_with(simple_signs).run_random_steps(120)
}
